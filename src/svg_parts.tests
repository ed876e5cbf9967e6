expect ink_on(colors.rgb(0, 0, 128)) == "white" and ink_on(colors.rgb(255, 255, 240)) == "black"
