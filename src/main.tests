// These tests run the real main on a simulated machine. Those of drawings and of sheets are in
// command_drawings.tests and command_sheets.tests.
import server/scenarios { CommandResult, check_all_or_nothing, read_file, run_command, write_file }
import ./samples { cross_drawing, uneven_ears_drawing }

const tile = `<svg><g transform="scale(2)"><path d="M0 0h10v10q-5 1-10 0z"/></g></svg>`
const tin = "diameter,color,count,paint\n10,red,7,\n30,pearl,2,#f2ead8\n"
pub const command = "tile.svg tin.csv --width 15 -o plan.svg"

pub fn with_tool(scene: fn()) {
  scenarios.run(main, autostart: false, files: [("tile.svg", tile), ("tin.csv", tin)], scene)
}

// Each of the jar's rows is a diameter, a color and a count.
pub fn run_drawing(svg: Str, rows: Str = "10,red,200", options: Str = "-w 100") -> CommandResult {
  write_file("outline.svg", svg)
  write_file("jar.csv", "diameter,color,count\n{rows}\n")
  run_command("outline.svg jar.csv -o plan.svg {options}")
}

pub fn refused(exit_code: Int, message: Str) -> CommandResult {
  CommandResult { exit_code, stderr: "buttons: {message}\n" }
}

test "it saves the plan, and lists what stays in the jar" with scenarios {
  with_tool(() => {
    expect run_command(command) == CommandResult {
      stdout: """
        mm  color  had  used  left
        10  red      7     1     6
        30  pearl    2     0     2
            total    9     1     8

        Buttons by stage: narrow parts 0, edge 1, filling 0.

        """,
    }

    expect (read_file("plan.svg") else "").contains("10 mm red: use 1, 6 left")
  })
}

test "a spreadsheet's jar is listed by size, with its rows of one kind added up" with scenarios {
  with_tool(() => {
    write_file("square.svg", `<svg viewBox="0 0 100 100"><rect width="100" height="100"/></svg>`)
    write_file(
      "saved.csv",
      "Count;Colour;Diameter;Paint\r\n25;Pearl;14,5;#f2ead8\r\n;;;\r\n15;pearl;14.5;\r\n90;light blue;9;\r\n",
    )
    expect run_command("square.svg saved.csv -w 100 -o plan.svg") == CommandResult {
      stdout: """
          mm  color       had  used  left
           9  light blue   90    27    63
        14.5  Pearl        40    35     5
              total       130    62    68

        Buttons by stage: narrow parts 0, edge 30, filling 32.

        """,
    }
  })
}

test "it says when the picture is too small or too large for the jar" with scenarios {
  with_tool(() => {
    expect run_command("tile.svg tin.csv -w 9 -o plan.svg").stdout
      .ends_with("\nNo button fits. Try a larger --width.\n")

    // The buttons cover 1,963 square mm, and the tile is 10,333.
    expect run_command("tile.svg tin.csv -w 100 -o plan.svg").stdout
      .ends_with("\nThe jar ran out with 19% of the picture covered. Try --width 52.\n")
  })
}

test "the width that it suggests for a thin wreath takes the jar's buttons" with scenarios {
  with_tool(() => {
    (wreath, few) = ("<svg><circle r='100'/><circle r='90'/></svg>", "15,red,30")
    advice = run_drawing(wreath, few, "-w 400").stdout.cut_text("Try ").1 else ""
    again = run_drawing(wreath, few, advice.trim().trim_suffix("."))
    expect again.stdout.contains("total   30    30     0")
  })
}

test "--narrow says what counts as a narrow part" with scenarios {
  with_tool(() => {
    expect run_command("{command} --narrow 20").stdout.contains("narrow parts 1, edge 0")
  })
}

test "a thin ear and a wide one take all of a small jar" with scenarios {
  with_tool(() => {
    expect run_drawing(uneven_ears_drawing, "5,red,50\n20,navy,5", "-w 300 --narrow 80")
      == CommandResult {
        stdout: """
          mm  color  had  used  left
           5  red     50    50     0
          20  navy     5     5     0
              total   55    55     0

          Buttons by stage: narrow parts 55, edge 0, filling 0.
          The jar ran out with 4% of the picture covered. Try --width 69.

          """,
      }
  })
}

test "a thin ear and a wide one take all the small buttons from a large jar" with scenarios {
  with_tool(() => {
    expect run_drawing(uneven_ears_drawing, "5,red,70\n20,navy,200", "-w 300") == CommandResult {
      stdout: """
        mm  color  had  used  left
         5  red     70    70     0
        20  navy   200   148    52
            total  270   218    52

        Buttons by stage: narrow parts 84, edge 40, filling 94.

        """,
    }
  })
}

test "a cross's arms take all of a small jar of two near sizes" with scenarios {
  with_tool(() => {
    expect run_drawing(cross_drawing, "11.4,red,30\n11.5,navy,29", "-w 400") == CommandResult {
      stdout: """
          mm  color  had  used  left
        11.4  red     30    30     0
        11.5  navy    29    29     0
              total   59    59     0

        Buttons by stage: narrow parts 59, edge 0, filling 0.
        The jar ran out with 22% of the picture covered. Try --width 221.

        """,
    }
  })
}

test "a cross uses three near sizes in about the jar's proportions" with scenarios {
  with_tool(() => {
    expect run_drawing(cross_drawing, "10,red,300\n11,navy,250\n12,gold,200", "-w 400")
      == CommandResult {
        stdout: """
          mm  color  had  used  left
          10  red    300    83   217
          11  navy   250    66   184
          12  gold   200    60   140
              total  750   209   541

          Buttons by stage: narrow parts 103, edge 31, filling 75.

          """,
      }
  })
}

test "a mistake is named, and no plan is saved" with scenarios {
  with_tool(() => {
    write_file("empty.csv", "diameter,color,count\n")
    expect run_command("tile.svg empty.csv -w 24 -o plan.svg")
      == refused(1, "empty.csv: the jar has no buttons")
    expect run_command("tin.csv tile.svg -w 24 -o plan.svg")
      == refused(1, "tin.csv: it isn't a complete SVG drawing")
    expect run_command("x.svg tin.csv -w 24 -o plan.svg")
      == refused(2, `"x.svg": no such file or folder`)
    expect run_command("tile.svg tin.csv -w 0 -o plan.svg").exit_code == 2
    expect run_command("tile.svg tin.csv -w 24 -o nowhere/plan.svg").exit_code == 3
    expect read_file("plan.svg") is none
  })
}

test "a jar of one row and no header is told that it needs one" with scenarios {
  with_tool(() => {
    write_file("bare.csv", "9,red,10\n")
    expect run_command("tile.svg bare.csv -w 100 -o plan.svg") == refused(
      1,
      "bare.csv: the jar needs a header that names its columns: diameter, color and count",
    )
  })
}

test "the plan never replaces an input" with scenarios {
  with_tool(() => {
    expect run_command("tile.svg tin.csv -w 24 -o ./tile.svg")
      == refused(2, "the plan would overwrite tile.svg")
    expect read_file("tile.svg") == tile
  })
}

test "whatever fails, the saved plan is the old one or the new one" with scenarios {
  with_tool(() => {
    write_file("plan.svg", "an older plan")
    check_all_or_nothing(command)
  })
}
