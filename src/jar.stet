// Reads the crafter's button counts from CSV.
import colors
import csv
import unicode
import ./geometry { Length, Millimeters }

// All the buttons of one size and color. `paint` is how the plan draws that color.
pub data Kind { diameter: Length, color: Text, paint: colors.Color, count: u32 }

pub data BadJar { message: Text }

data Row { diameter: Millimeters, color: Text, count: u32, paint: Text? }
Row is csv.Csv

// Returns each kind once, from the smallest to the largest. Rows of the same kind are added up.
pub fn parse(text: Str) -> List<Kind> {
  kinds = read_rows(text) catch e {
    match e {
      BadJar(problem) => fail problem
      csv.ParseError(problem) => fail BadJar { message: "{problem}" }
      csv.RecordError(problem) => fail BadJar { message: "{problem}" }
    }
  }

  if kinds.all(kind => kind.count == 0) { fail BadJar { message: "the jar has no buttons" } }
  kinds.sorted_by(kind => kind.diameter)
}

fn read_rows(text: Str) -> List<Kind> {
  separator = csv.guess_separator(text)
  check_header(text, separator)
  var reader = csv.named_reader(text, separator), kinds = List<Kind>()
  reader.rename_columns(column_name)
  while reader.next() {
    if is_blank(reader.row) { continue }
    has_comma = (reader.get("diameter") else "").has(',')
    row = reader.decode<Row>(csv.RecordOptions {
      allow_missing: ["paint"],
      trim_cells: true,
      decimal_mark: if separator == ';' and has_comma { :comma } else { :point },
    })

    add_row(edit kinds, row) catch e {
      fail BadJar { message: "{e.message}, on line {reader.line}" }
    }
  }

  kinds
}

fn check_header(text: Str, separator: csv.Separator) {
  var reader = csv.reader(text, separator)
  if not reader.next() or is_blank(reader.row) { return }
  names = reader.row.map(column_name)
  has_columns = ["diameter", "color", "count"].map(column => names.has(column))
  if not has_columns.has(false) { return }

  // A header that only lacks some columns is left to the next row, whose message says which.
  if has_columns.has(true) and skip_to_row(edit reader) { return }

  fail BadJar {
    message: "the jar needs a header that names its columns: diameter, color and count",
  }
}

// Moves on to the next row that isn't blank, and says whether there is one.
fn skip_to_row(edit reader: csv.Reader) -> Bool {
  while reader.next() {
    if not is_blank(reader.row) { return true }
  }

  false
}

fn column_name(heading: Str) -> Text { heading.trim().lower_ascii().replace("colour", "color") }

fn is_blank(row: [Text]) -> Bool { row.all(cell => cell.is_blank()) }

fn add_row(edit kinds: List<Kind>, row: Row) {
  (color, paint) = color_of(row, kinds)
  diameter = row.diameter.units
  if edit kinds.first_where(kind => kind.diameter == diameter and kind.color == color)
      is some(kind) {
    kind.count = kind.count.checked_add(row.count)
      else fail BadJar { message: "there are too many {color} buttons to count" }
    return
  }

  kinds.push(Kind { diameter, color, paint, count: row.count })
}

// A color keeps the spelling and the paint of its first row.
fn color_of(row: Row, earlier: [Kind]) -> (Text, colors.Color) {
  key = unicode.name_key(row.color)
  if key.is_empty() { fail BadJar { message: "the color is blank" } }
  given: colors.Color? = if row.paint is some(paint) { parse_paint(paint) } else { none }

  if earlier.first_where(kind => unicode.name_key(kind.color) == key) is some(known) {
    if given is some(paint) and paint != known.paint {
      fail BadJar { message: "{known.color} is given a second paint" }
    }

    return (known.color, known.paint)
  }

  paint = given else css_color(row.color) else fail BadJar {
    message: "{row.color} isn't a CSS color, so it needs one such as #f2ead8 in a paint column",
  }

  (row.color, paint)
}

fn parse_paint(text: Str) -> colors.Color {
  css_color(text) else fail BadJar { message: "the paint {text} isn't a CSS color" }
}

// Also accepts a name that's written with spaces, such as "light blue".
fn css_color(text: Str) -> colors.Color? {
  colors.parse(text) else colors.parse(text.replace(" ", ""))
}
