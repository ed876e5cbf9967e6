fn summary(text: Str) -> List<Text> {
  parse(text).map(kind => "{kind.count} {kind.color} {kind.diameter} {kind.paint}")
}

fn refusal(text: Str) -> Text {
  _ = parse(text) catch e { return e.message }
  "accepted"
}

test "kinds are sorted by size, and rows of one kind are added up" {
  expect summary("diameter,color,count\n20,Red,3\n12.5,light blue,4\n20.0, red ,2\n9,RED,0\n")
    == ["0 Red 900 #ff0000", "4 light blue 1250 #add8e6", "5 Red 2000 #ff0000"]
}

test "a color of her own needs its paint only once" {
  expect summary("diameter,color,count,paint\n10,pearl,1,#f2ead8\n15,Pearl,2,\n")
    == ["1 pearl 1000 #f2ead8", "2 pearl 1500 #f2ead8"]
}

// With so few sizes and spellings, many rows are of the same kind.
table Spelling | written: Str | color: Str {
  red          | "red"        | "red"
  shouted      | " RED "      | "red"
  navy         | "Navy"       | "navy"
  tan          | "tan"        | "tan"
}

table Width | written: Str | diameter: Int {
  large     | "20"         | 2000
  small     | "9.5"        | 950
  padded    | "9.50"       | 950
  nearly    | "9.51"       | 951
}

test "each size and color is listed once, with all that its rows add up to" (
  rows: List<(Width, Spelling, u8)>,
) {
  var text = "diameter,color,count\n1,gold,1\n", had = Map<(Int, Text), Int>()
  had[(100, "gold")] = 1
  for (width, spelling, count) in rows {
    text.add("{width.written},{spelling.written},{count}\n")
    had.get_or_insert((width.diameter, spelling.color), 0) += count
  }

  kinds = parse(text)
  expect kinds.size == had.size
  expect Map.of(kinds, kind => ((Int(kind.diameter), kind.color.lower_ascii()), Int(kind.count)))
    == had
}

test "a spreadsheet's semicolons, decimal commas, capitals and empty rows are read" {
  expect summary("\u{feff}Count;Colour;Diameter\r\n7;tan;11,5\r\n;;\r\n") == ["7 tan 1150 #d2b48c"]
}

test "a comma in a paint doesn't make a decimal point a mistake" {
  expect summary("diameter;color;count;paint\n11.5;pearl;5;rgb(1,2,3)\n")
    == ["5 pearl 1150 #010203"]
}

test "how a row is read doesn't depend on the punctuation of any other cell" (
  rows: List<(Width, Bool, Bool)>,
) {
  separator = each(",", ";", "\t")
  var text = "diameter|color|count|note\n1|gold|1|\n", had = Map<Int, Int>()
  had[100] = 1
  for (width, has_decimal_comma, has_note) in rows {
    mark = if has_decimal_comma and separator == ";" { "," } else { "." }
    note = if has_note { `"old, c. 1950; chipped"` } else { "" }
    text.add("{width.written.replace(".", mark)}|red|1|{note}\n")
    had.increment(width.diameter)
  }

  kinds = parse(text.replace("|", separator))
  expect Map.of(kinds, kind => (Int(kind.diameter), Int(kind.count))) == had
}

const full_header = "diameter,color,count,paint\n"

test refusal {
  ""                                      => "the jar has no buttons"
  ",,\n"                                  => "the jar has no buttons"
  "diameter,color\n9,red\n"               => "count: there's no column with this name, on line 2"
  "{full_header}"                         => "the jar has no buttons"
  "{full_header}10,red,0,"                => "the jar has no buttons"
  "{full_header}0,red,1,"                 => "diameter: must be from 0.01 to 100000 mm, on line 2"
  "{full_header}10.125,red,1,"            => "diameter: must be a number with at most 2 decimal places, on line 2"
  "{full_header}10,red,-1,"               => "count: must be from 0 to 4294967295, on line 2"
  "{full_header}10,red"                   => "a row has a different number of cells than the header, on line 2"
  "{full_header}10, ,1,"                  => "the color is blank, on line 2"
  "{full_header}10,pearl,1,"              => "pearl isn't a CSS color, so it needs one such as #f2ead8 in a paint column, on line 2"
  "{full_header}10,pearl,1,shiny"         => "the paint shiny isn't a CSS color, on line 2"
  "{full_header}10,red,1,\n12,red,1,blue" => "red is given a second paint, on line 3"
  "{full_header}10,red,4294967295,\n10,red,1," => "there are too many red buttons to count, on line 3"
}

type Few = Int where 8 <= it <= 10
type BareRows = List<(Few, Spelling, Few)> where 1 <= it.size <= 3

// With so few numbers, a row's diameter and count are often the same.
test "any jar that's right but for its header is told what a header needs" (rows: BareRows) {
  (separator, end) = (each(",", ";", "\t"), each("", "\n", "\r\n\r\n"))
  lines = rows.map(((diameter, spelling, count)) => "{diameter}|{spelling.written}|{count}")
  text = (lines.join("\n") + end).replace("|", separator)
  expect refusal("diameter|color|count\n".replace("|", separator) + text) == "accepted"
  expect ["header", "diameter", "color", "count"].all(word => refusal(text).contains(word))
}

test "a jar with no rows is told that it has no buttons just when its header is right" (
  columns: [Bool; 4],
) {
  names = ["Count", " colour", "diameter", "paint"]
  header = List.filled_by(4, at => if columns[at] { names[at] } else { "note {at}" }).join(",")
  said = refusal(header + each("", "\n", "\n,,,\n"))
  if columns[..3].has(false) {
    expect said.contains("header")
  } else {
    expect said == "the jar has no buttons"
  }
}
