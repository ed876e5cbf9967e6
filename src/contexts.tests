// Tries which parts of a drawing are shown.
import ./outline
import ./samples { frame, framed, hole_or_refusal, in_svg, point, reading, refusal }

test "a hidden part is ignored, however the editor hid it" {
  sketch = "<circle cx='3' cy='3' r='2'/>"
  part = each(
    "<style>.st0\{display:none;}</style><g class='st0'>{sketch}</g>",
    "<g id='a'>{sketch}</g><style><![CDATA[ /* old */ #b, g#a \{ display : none } ]]></style>",
    "<g visibility='hidden'>{sketch}<text>Sketch</text></g>",
    "<g style='visibility:collapse'>{sketch}</g>",
    "<g style='display:\n\tNONE'>{sketch}</g>",
    "<g opacity='0'>{sketch}</g>",
    "<editor:guides>{sketch}</editor:guides>",
  )
  expect outline.parse(in_svg("{framed}{part}"), 10_000) == frame()
}

// The places that can style an element, from the weakest to the strongest.
table Source | selector: Str? {
  attribute  | none
  everything | "*"
  tag        | "a"
  class      | ".layer"
  both       | ".other, a.layer"
  id         | "#hole"
  inline     | none
  important  | "a"
}

table Switch | off: Str | on: Str {
  display    | "none"   | "inline"
  visibility | "hidden" | "visible"
  opacity    | "0.0"    | "0.5"
}

test "a part is in the silhouette just when the strongest style that it has shows it" (
  switch: Switch,
  styles: Map<Source, Bool>,
) {
  var css = "", attributes = ""
  for source, is_on in styles {
    value = if is_on { switch.on } else { switch.off }
    weight = if source == :important { " !important" } else { "" }
    if source.selector is some(selector) {
      css.add("{selector} \{ fill: red; {switch.name}: {value}{weight} }\n")
    } else if source == :inline {
      attributes.add(" style='{switch.name}:{value}'")
    } else {
      attributes.add(" {switch.name}='{value}'")
    }
  }

  shown = "style='{switch.name}:{switch.on}'"
  svg = """
    <svg {shown}><defs><style>{css} .unused \{ {switch.name}: {switch.off} }</style></defs>
      <rect width='20' height='20' {shown}/>
      <a id='hole' class='red layer' {attributes}>
        <circle cx='10' cy='10' r='3' style='display:inline; opacity:1; visibility:inherit'/>
      </a>
    </svg>
    """
  has_hole = Source.all.filter_map(source => styles.get(source)).last() else true
  expect outline.parse(svg, 10_000).surrounds(point(50, 50)) != has_hole
}

test "a part may be visible in an invisible group, but not in one that isn't displayed" {
  inner = "<g visibility='visible' display='inline'>{framed}</g>"
  expect outline.parse(in_svg("<g visibility='hidden'>{inner}</g>"), 10_000) == frame()
  expect refusal(in_svg("<g display='none'>{inner}</g>")) == "it has no shapes"
}

fn refusal_of_css(css: Str) -> Text { refusal(in_svg("<style>{css}</style>{framed}")) }

test refusal_of_css {
  `rect{fill:none}`                              => "it has no shapes"
  `rect{fill:none} g > rect{stroke:red}`         => "the style for g > rect has to be saved on the shapes themselves"
  `@charset "UTF-8"; rect{display:none}`         => "it has no shapes"
  `@media print{g{fill:red}} g>rect:hover{content:"display:none"}` => "accepted"
  `g > rect{display:none}`                       => "the style for g > rect has to be saved on the shapes themselves"
  `@media print{g{fill:red} rect{display:none}}` => "the style for @media print has to be saved on the shapes themselves"
}

test "an icon's invisible box doesn't turn the picture inside out" {
  expect outline.parse(in_svg("<path d='M-2-2h24v24H-2z' fill='none'/>{framed}"), 10_000) == frame()
}

// The ways to write a fill or a stroke. A "|" stands for either word. A viewer ignores a value that
// isn't a paint.
table Paint | style: Str                   | shows: Bool? {
  unset     | ""                           | none
  inherited | "|:inherit"                  | none
  blank     | "|:"                         | none
  null      | "|:null"                     | none
  misspelt  | "|:#12"                      | none
  empty     | "|:none"                     | false
  clear     | "|:transparent"              | false
  current   | "|:currentColor;color:#0000" | false
  faded     | "|:red;|-opacity:0"          | false
  negative  | "|:red;|-opacity:-1"         | false
  red       | "|:red;|-opacity:0.5"        | true
  system    | "|:CanvasText;|-opacity:1"   | true
  gradient  | "|:url(#sky);|-opacity:1"    | true
}

table Weight | style: Str             | shows: Bool? {
  unset      | ""                     | none
  inherited  | "stroke-width:inherit" | none
  zero       | "stroke-width:0"       | false
  zero_mm    | "stroke-width: 0.0MM"  | false
  hairline   | "stroke-width:.001px"  | true
  initial    | "stroke-width:initial" | true
}

// Each group is inside the one before, and has a fill, a stroke and a width for that.
test "a part is in the silhouette just when it has a fill or a stroke that shows" (
  groups: List<(Paint, Paint, Weight)>,
) {
  var opening = each("<g>", "<g fill='none'>", "<g fill='none' stroke='red'>")
  var has_fill = not opening.contains("fill"), has_stroke = opening.contains("stroke")
  var has_width = true
  for (fill, stroke, weight) in groups {
    paints = "{fill.style.replace("|", "fill")};{stroke.style.replace("|", "stroke")}"
    opening.add("<g style='{paints};{weight.style}'>")
    has_fill = fill.shows else has_fill
    has_stroke = stroke.shows else has_stroke
    has_width = weight.shows else has_width
  }

  closing = "</g>".repeat(groups.size + 1)
  expect hole_or_refusal("{opening}<circle cx='10' cy='10' r='3'/>{closing}")
    == if has_fill or (has_stroke and has_width) { "hole" } else { "solid" }
}

const unseen_frame = "x='-5' y='-5' width='30' height='30'"

test "a shape that no viewer draws changes nothing, before the paper or after it" {
  unseen = each(
    "<rect {unseen_frame} fill='none' stroke='red' stroke-width='0'/>",
    "<rect {unseen_frame} fill='none' stroke=''/>",
    "<g stroke='red'><rect {unseen_frame} fill='none' stroke='initial'/></g>",
    "<style>.a\{fill:none;stroke:red;stroke-width:0px}</style><rect class='a' {unseen_frame}/>",
    "<guides><rect {unseen_frame}/></guides>",
    "<filter><g><rect {unseen_frame}/></g></filter>",
    "<circle><rect {unseen_frame}/></circle>",
  )
  paper = each("", "<rect width='100%' height='100%' fill='white' stroke='null'/>")
  body = each(unseen + paper + framed, paper + framed + unseen)
  expect outline.parse(in_svg(body), 10_000) == frame()
}

test "a shape that may or may not be seen is refused, unless it's a scrap" {
  (css, attributes) = each(
    (`#guides rect{fill:none}`, ""),
    (`#guides > *{fill-opacity:0}`, ""),
    (`rect[id=a]{fill:none}`, "id='a'"),
    (`#guides rect{stroke-width:0}`, "fill='none' stroke='red'"),
    (`#guides rect{stroke-width:1}`, "fill='none' stroke='red' stroke-width='0'"),
    ("", "systemLanguage='xx'"),
    ("", "requiredExtensions='urn:example:editor'"),
  )
  start = "<svg viewBox='0 0 20 20'><style>{css}</style><circle cx='10' cy='10' r='5'/>"
  guide = "<rect {unseen_frame} {attributes}/>"
  expect refusal("{start}<g id='guides'>{guide}</g></svg>").contains("may or may not be shown")
  expect reading("{start}<g id='guides' transform='translate(50)'>{guide}</g></svg>")
    == reading("{start}</svg>")
}
