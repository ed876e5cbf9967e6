// Reads the plan and the sheets, as someone would off the paper. Lengths are in millimeters.
import html { Tag }
import vectors { vec2 }
import ./booklet
import ./counting
import ./curves { Bounds }
import ./marks { Mark }
import ./path_data
import ./plan { Plan }
import ./sheets { SheetSize }

pub data Writing { text: Text, x: F64, y: F64, size: F64 }

// A button, or an entry of the plan's key. Its writing is placed from `x` and `y`.
pub data Face { x: F64, y: F64, radius: F64 = 0.0, paint: Text = "", writing: List<Writing> = [] }

pub fn Face.texts(self) -> List<Text> { @writing.map(writing => writing.text) }

pub fn Face.box(self) -> Bounds { Bounds.of([vec2(@x, @y)]).grown(@radius) }

// `window` is the left, top, width and height of what it shows of the picture, if it's a sheet.
// `writing` is all that isn't on a button.
pub data PrintedPage {
  tags: List<Tag> = [],
  window: List<F64> = [],
  faces: List<Face> = [],
  marks: List<Mark> = [],
  writing: List<Writing> = [],
}

pub fn numbers_of(tag: Tag, name: Str) -> List<F64> {
  text = (tag.get(name) else "0").trim_chars(ascii_set("translate()"))
  path_data.numbers(text) catch e { panic("{e}") }
}

pub fn pages_of(plan: Plan, size: SheetSize = :a4, left_out: [Int] = []) -> List<PrintedPage> {
  grid = sheets.cut(plan, size) catch refusal { panic("{refusal}") }
  booklet.html(plan, grid, counting.lists(plan, grid), marks.place(plan, grid), left_out)
    .split_text("<section>")
    .list()[1..]
    .map(read_page)
}

pub fn read_page(source: Str) -> PrintedPage {
  (before, rest) = source.cut_text(`<g class="buttons"`)
  buttons = (rest else "").cut_text("<rect").0
  var page = PrintedPage { faces: faces_in(buttons) }
  for token in html.tokens(before + (rest else "")[buttons.size..]) {
    if writing_in(token, page.tags.last()) is some(writing) { page.writing.push(writing) }
    :start(tag) = token else continue
    if tag.get("class") == "window" { page.window = numbers_of(tag, "viewbox") }
    if page.tags.last() is some(group) and group.get("class") == "mark" {
      place = numbers_of(group, "transform")
      radius = numbers_of(tag, "r")[0] + numbers_of(tag, "stroke-width")[0] / 2.0
      page.marks.push(Mark { center: vec2(place[0], place[1]), radius })
    }

    page.tags.push(tag)
  }

  page
}

// Each face starts at a group that's moved to its place.
pub fn faces_in(part: Str) -> List<Face> {
  var faces = List<Face>(), last_tag: Tag? = none
  for token in html.tokens(part) {
    if token is :start(tag) {
      if numbers_of(tag, "transform") is [x, y] { faces.push(Face { x, y }) }
      if tag.name == "circle" and tag.get("fill") is some(paint) {
        edit face = faces.last() else panic("a filled circle is in a group")
        face.radius = numbers_of(tag, "r")[0]
        face.paint = paint
      }

      last_tag = tag
    } else if writing_in(token, last_tag) is some(writing) {
      edit face = faces.last() else panic("writing is in a group")
      face.writing.push(writing)
    }
  }

  faces
}

fn writing_in(token: html.Token, last_tag: Tag?) -> Writing? {
  :text(text) = token else return none
  tag = try last_tag
  if tag.name != "text" or text.is_blank() { return none }
  [x, y, size] = ["x", "y", "font-size"].map(name => numbers_of(tag, name)[0]) else return none
  Writing { text, x, y, size }
}

pub fn PrintedPage.of_class(self, name: Str) -> List<Tag> {
  @tags.filter(tag => tag.get("class") == name)
}

pub fn PrintedPage.texts(self) -> List<Text> { @writing.map(writing => writing.text) }

pub fn PrintedPage.window_box(self) -> Bounds {
  low = vec2(@window[0], @window[1])
  Bounds { low, high: low + vec2(@window[2], @window[3]) }
}

pub fn PrintedPage.whole_marks(self) -> List<Mark> {
  @marks.filter(mark => @window_box().holds(mark.box()))
}
