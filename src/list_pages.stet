// Writes each sheet's list of buttons, on as many pages as that takes. One unit is a millimeter.
import colors { Color }
import markup
import unicode/wrapping
import ./counting { SheetList }
import ./jar { Kind }
import ./svg_parts { bold_width }

const line_height = 5
const font_size = 3.2
const name_left = 8
const name_width = 56
const numbers_left = 70

// One size and color. Its name and count are on the left, and its numbers on the right.
data Entry { paint: Color, name: List<Text>, numbers: List<Text> }

fn Entry.of(kind: Kind, numbers: [Int], page_width: Int) -> Entry {
  Entry {
    paint: kind.paint,
    name: wrapped("{svg_parts.name_of(kind)}: use {numbers.size}", name_width),
    numbers: wrapped(numbers.map(number => "{number}").join(", "), page_width - numbers_left),
  }
}

fn Entry.line_count(self) -> Int { max(@name.size, @numbers.size) }

// A word that's too long for a line of its own is broken.
fn wrapped(text: Str, width: Int) -> List<Text> {
  room = F64(width) / font_size
  var broken = ""
  for word in text.words() {
    var piece = ""
    for character in word.chars {
      if bold_width("{piece}{character}") > room { broken.add("{replace(edit piece, "")} ") }
      piece.push_char(character)
    }

    broken.add("{piece} ")
  }

  wrapping.at_spaces(broken.trim(), room, bold_width)
}

// `line` is the next free one on the last page.
type Flow { pages: List<List<Html>>, line: Int, lines_per_page: Int }

// Returns what's on each page. The first is left empty down to `top`.
pub fn draw(
  stock: [Kind],
  lists: [SheetList],
  left_out: [Int],
  width: Int,
  height: Int,
  top: Int,
) -> List<List<Html>> {
  var flow = Flow { pages: [[]], line: top / line_height + 1, lines_per_page: height / line_height }
  for sheet, list in lists {
    if left_out.has(sheet) { continue }
    var entries = List<Entry>()
    for kind, numbers in list.numbers {
      if not numbers.is_empty() { entries.push(Entry.of(stock[kind], numbers, width)) }
    }

    _ = flow.turns_for(1 + (entries.first().map(entry => flow.lines_together(entry)) else 0))
    flow.add_heading("Sheet {sheet + 1}: {list.total().with_noun("button", "buttons")}")
    for entry in entries { flow.add_entry(entry, "Sheet {sheet + 1}, continued") }
    flow.line += 1
  }

  flow.pages
}

// An entry is only split if it's too long for a page of its own, under a heading.
fn Flow.lines_together(self, entry: Entry) -> Int {
  if entry.line_count() < @lines_per_page { entry.line_count() } else { 1 }
}

// Starts a new page if this one hasn't that many lines left, and says whether it did.
fn Flow.turns_for(edit self, lines: Int) -> Bool {
  if @line + lines <= @lines_per_page { return false }
  @pages.push([])
  @line = 0
  true
}

fn Flow.baseline(self) -> Int { (@line + 1) * line_height - 1 }

fn Flow.put(edit self, take part: Html) { @pages[@pages.size - 1].push(part) }

fn Flow.add_heading(edit self, heading: Str) {
  @put("<text x='1' y='{@baseline()}' font-size='4' font-weight='bold'>{heading}</text>\n")
  @line += 1
}

fn Flow.add_entry(edit self, entry: Entry, running_heading: Str) {
  for at in 0..entry.line_count() {
    has_turned = @turns_for(if at == 0 { @lines_together(entry) } else { 1 })
    if has_turned { @add_heading(running_heading) }
    y = @baseline()
    if at == 0 or has_turned {
      @put(
        "<circle cx='4' cy='{y - 1}' r='1.8' fill='{entry.paint.text()}' stroke='#555' stroke-width='0.2'/>"
      )
    }

    for (x, line) in [(name_left, entry.name.get(at)), (numbers_left, entry.numbers.get(at))] {
      if line is some(text) {
        @put("<text x='{x}' y='{y}' font-size='{font_size}'>{text}</text>\n")
      }
    }

    @line += 1
  }
}
