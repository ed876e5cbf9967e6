import html
import ./samples { frame, point }

fn sample_plan() -> Plan {
  stock = jar.parse("diameter,color,count,paint\n10,red,3,\n12.25,<b> & navy,1,navy\n30,tan,4,")
  var plan = Plan.new(frame(), stock)
  plan.glue(0, point(5, 6), :edge)
  plan.glue(1, geometry.Point { x: 8050, y: 2001 }, :fill)
  plan.glue(0, point(20, 90), :fill)
  plan
}

test "the page is at true size, with the outline and its hole" {
  page = svg(sample_plan())
  expect page.contains(`width="200mm" height="152mm" viewBox="-10 -10 200 152"`)
  expect page.contains(`d="M0 0L100 0L100 100L0 100L0 0M35 35L65 35L65 65L35 65L35 35"`)
}

test "each button is drawn in its place, at its size and in its color" {
  var drawn = List<Text>(), place = ""
  buttons = svg(sample_plan()).cut_text(`id="key"`).0
  for token in html.tokens(buttons) {
    :start(tag) = token else continue
    if tag.get("transform") is some(moved) { place = moved }
    if tag.name == "circle" and tag.get("fill") is some(paint) {
      drawn.push("{place} {tag.get("r") else "?"} {paint}")
    }
  }

  expect drawn == [
    "translate(5 6) 5 #ff0000",
    "translate(80.5 20.01) 6.125 #000080",
    "translate(20 90) 5 #ff0000",
  ]
}

test "buttons are numbered in order, and the key lists the numbers of each kind that's used" {
  texts = html.tokens(svg(sample_plan())).filter_map(token => {
    if token is :text(text) and not text.is_blank() { text } else { none }
  })

  expect texts == [
    "Gluing plan",
    "1: 10 mm red, edge",
    "1",
    "2: 12.25 mm <b> & navy, filling",
    "2",
    "3: 10 mm red, filling",
    "3",
    "100 mm when printed at full size",
    "10 mm red: use 2, 1 left",
    "1, 3",
    "12.25 mm <b> & navy: use 1, 0 left",
    "2",
  ]
}

expect ink_on(colors.rgb(0, 0, 128)) == "white" and ink_on(colors.rgb(255, 255, 240)) == "black"
