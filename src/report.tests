import ./layout
import ./outline
import ./samples { jar_of, red_jar }

type Band = Int where 8 <= it <= 45
type Diameter = Int where 5 <= it <= 15
type Count = Int where 1 <= it <= 9
type Rows = List<(Diameter, Count)> where 1 <= it.size <= 3

test "a width that's suggested is smaller, and has room for every size in the jar" (
  band: Band,
  rows: Rows,
) {
  wreath = "<svg><circle r='50'/><circle r='{50 - band}'/></svg>"
  stock = red_jar(rows)
  said = verdict(layout.make(outline.parse(wreath, 20_000), stock))
  advice = said.cut_text("Try --width ").1 else panic("no advice in: {said}")
  width = advice.trim_suffix(".\n").to_int() else panic("no width in: {said}")
  expect width < 200
  for kind in stock {
    expect not layout.make(outline.parse(wreath, width * 100), [kind]).buttons.is_empty()
  }
}

test "no width is suggested if the buttons only just fit already" {
  strip = outline.parse("<svg><rect width='200' height='{each("10.11", "10.25")}'/></svg>", 20_000)
  expect verdict(layout.make(strip, jar_of("10,red,2"))).ends_with("8% of the picture covered.\n")
}
