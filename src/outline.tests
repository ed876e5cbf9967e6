import ./samples { frame, framed, point, reading, refusal }

fn drawing(body: Str) -> Text { "<svg xmlns='http://www.w3.org/2000/svg'>{body}</svg>" }

test "an editor's file is scaled to the width, without its hidden parts" {
  svg = """
    <?xml version="1.0" encoding="UTF-8"?>
    <!DOCTYPE svg PUBLIC "-//W3C//DTD SVG 1.1//EN" "svg11.dtd">
    <svg width="210mm" viewBox="0 0 210 297" xmlns="http://www.w3.org/2000/svg">
      <title>Frame</title>
      <sodipodi:namedview id="view"/>
      <defs><clipPath><rect width="900" height="900"/></clipPath></defs>
      <g style="fill:red; display: none"><text>Sketch</text></g>
      <g transform="translate(-7 3)">
        <g transform="scale(2)"><rect width="10px" height="10"></rect></g>
        <polygon points="7,7 13,7 13,13 7,13"/>
      </g>
    </svg>
    """
  expect parse(svg, 10_000) == frame()
}

test "a second loop in a path is a hole" {
  shape = parse(drawing("<path d='M0 0H9V9H0z M3 3H6V6H3z'/>"), 9000)
  expect shape.surrounds(point(10, 45)) and not shape.surrounds(point(45, 45))
}

test refusal {
  "hare"                                => "it isn't a complete SVG drawing"
  "<svg><circle r='1'/>"                => "it isn't a complete SVG drawing"
  "<svg><circle r='0'/></svg>"          => "it has no shapes"
  "<svg><path d='M0 0H5'/></svg>"       => "its shapes have no area"
  "<svg><path d='M0 0H5V'/></svg>"      => "in a <path>: expected a number"
  "<svg><path d='M0 0H1e300V5'/></svg>" => "it has a number that's too large"
  "<svg><path d='M0 0H1V1001'/></svg>"  => "at this width it would be over 100 m tall"
  "<svg><circle r='5%'/></svg>"         => "in a <circle>: r has to be a number with no unit"
  "<svg><use href='#ear'/></svg>"       => "a <use> in the drawing has to be converted to a path first"
  "<svg><svg x='5'></svg></svg>"        => "a <svg> in the drawing has to be converted to a path first"
}

test "a line is ignored, whichever element draws it, and so is a stray point" {
  mark = each(
    "<line x1='5' y1='5' x2='60' y2='5'/>",
    "<path d='M5 5H60'/>",
    "<polyline points='5,5 60,5'/>",
    "<path d='M60 60h0'/>",
    "<polygon points=''/>",
  )
  expect parse(drawing("{framed}{mark}"), 10_000) == frame()
}

test "nothing that's drawn along one straight line changes the silhouette" (
  start: (i8, i8),
  step: (i8, i8),
  strokes: List<(Bool, i8, i8)>,
  turn: u8,
) {
  var path = "M{start.0} {start.1}"
  for (is_curve, first, second) in strokes {
    path.add(if is_curve { "q" } else { "l" })
    for count in [first, second] {
      path.add(" {F64(count) * F64(step.0) / 10.0} {F64(count) * F64(step.1) / 10.0}")
    }
  }

  expect parse(drawing("<path transform='rotate({turn})' d='{path}'/>{framed}"), 10_000) == frame()
}

test "a hidden part is ignored, however the editor hid it" {
  sketch = "<circle cx='3' cy='3' r='2'/>"
  part = each(
    "<style>.st0\{display:none;}</style><g class='st0'>{sketch}</g>",
    "<g id='a'>{sketch}</g><style><![CDATA[ /* old */ #b, g#a \{ display : none } ]]></style>",
    "<g visibility='hidden'>{sketch}<text>Sketch</text></g>",
    "<g style='visibility:collapse'>{sketch}</g>",
    "<g style='display:\n\tNONE'>{sketch}</g>",
    "<g opacity='0'>{sketch}</g>",
    "<editor:guides>{sketch}</editor:guides>",
  )
  expect parse(drawing("{framed}{part}"), 10_000) == frame()
}

// The places that can style an element, from the weakest to the strongest.
table Source | selector: Str? {
  attribute  | none
  everything | "*"
  tag        | "a"
  class      | ".layer"
  both       | ".other, a.layer"
  id         | "#hole"
  inline     | none
  important  | "a"
}

table Switch | off: Str | on: Str {
  display    | "none"   | "inline"
  visibility | "hidden" | "visible"
  opacity    | "0.0"    | "0.5"
}

test "a part is in the silhouette just when the strongest style that it has shows it" (
  switch: Switch,
  styles: Map<Source, Bool>,
) {
  var css = "", attributes = ""
  for source, is_on in styles {
    value = if is_on { switch.on } else { switch.off }
    weight = if source == :important { " !important" } else { "" }
    if source.selector is some(selector) {
      css.add("{selector} \{ fill: red; {switch.name}: {value}{weight} }\n")
    } else if source == :inline {
      attributes.add(" style='{switch.name}:{value}'")
    } else {
      attributes.add(" {switch.name}='{value}'")
    }
  }

  shown = "style='{switch.name}:{switch.on}'"
  svg = """
    <svg {shown}><defs><style>{css} .unused \{ {switch.name}: {switch.off} }</style></defs>
      <rect width='20' height='20' {shown}/>
      <a id='hole' class='red layer' {attributes}>
        <circle cx='10' cy='10' r='3' style='display:inline; opacity:1; visibility:inherit'/>
      </a>
    </svg>
    """
  has_hole = Source.all.filter_map(source => styles.get(source)).last() else true
  expect parse(svg, 10_000).surrounds(point(50, 50)) != has_hole
}

test "a part may be visible in an invisible group, but not in one that isn't displayed" {
  inner = "<g visibility='visible' display='inline'>{framed}</g>"
  expect parse(drawing("<g visibility='hidden'>{inner}</g>"), 10_000) == frame()
  expect refusal(drawing("<g display='none'>{inner}</g>")) == "it has no shapes"
}

fn refusal_of_css(css: Str) -> Text { refusal(drawing("<style>{css}</style>{framed}")) }

test refusal_of_css {
  `rect{fill:none}`                              => "it has no shapes"
  `rect{fill:none} g > rect{stroke:red}`         => "the style for g > rect has to be saved on the shapes themselves"
  `@charset "UTF-8"; rect{display:none}`         => "it has no shapes"
  `@media print{g{fill:red}} g>rect:hover{content:"display:none"}` => "accepted"
  `g > rect{display:none}`                       => "the style for g > rect has to be saved on the shapes themselves"
  `@media print{g{fill:red} rect{display:none}}` => "the style for @media print has to be saved on the shapes themselves"
}

fn hole_or_refusal(body: Str) -> Text {
  shape = parse(drawing("<rect width='20' height='20'/>{body}"), 10_000) catch e {
    return e.message
  }

  if shape.surrounds(point(50, 50)) { "solid" } else { "hole" }
}

test hole_or_refusal {
  "<svg:circle cx='10' cy='10' r='3'/>"                                     => "hole"
  "</g><circle cx='10' cy='10' r='3'/>"                                     => "its </g> doesn't match the <svg> that's open"
  "<flowRoot><flowRegion><rect width='12' height='12'/></flowRegion></flowRoot>" => "a <flowroot> in the drawing has to be converted to a path first"
  "<circle r='3' style='transform:translate(10px,10px)'/>"                  => "in a <circle>: only a plain transform attribute can move a shape, and not a style with transform"
  "<circle r='3' transform='rotate(180)' transform-origin='5 5'/>"          => "in a <circle>: only a plain transform attribute can move a shape, and not a style with transform-origin"
  "<circle cx='10' cy='10' r='3' transform='none' transform-origin='5 5'/>" => "hole"
}

type Wrapper = g | a

test "a drawing reads the same however it's spelled, and is refused if a start tag is lost" (
  wrappers: List<(Bool, Wrapper)>,
  has_prefix: Bool,
  lost: u8,
) {
  var body = framed.replace("<", if has_prefix { "<svg:" } else { "<" })
  for at, (is_prefixed, wrapper) in wrappers {
    name = if is_prefixed { "svg:{wrapper.name}" } else { "{wrapper.name}" }
    body = if at == lost { "</{name}>{body}" } else { "<{name}>{body}</{name}>" }
  }

  root = each("svg", "svg:svg")
  svg = "<{root} xmlns:svg='http://www.w3.org/2000/svg'>{body}</{root}>"
  if lost < wrappers.size {
    expect refusal(svg).contains("doesn't match")
  } else {
    expect parse(svg, 10_000) == frame()
  }
}

test "an icon's invisible box doesn't turn the picture inside out" {
  expect parse(drawing("<path d='M-2-2h24v24H-2z' fill='none'/>{framed}"), 10_000) == frame()
}

// The ways to write a fill or a stroke. A "|" stands for either word. A viewer ignores a value that
// isn't a paint.
table Paint | style: Str                   | shows: Bool? {
  unset     | ""                           | none
  inherited | "|:inherit"                  | none
  blank     | "|:"                         | none
  null      | "|:null"                     | none
  misspelt  | "|:#12"                      | none
  empty     | "|:none"                     | false
  clear     | "|:transparent"              | false
  current   | "|:currentColor;color:#0000" | false
  faded     | "|:red;|-opacity:0"          | false
  negative  | "|:red;|-opacity:-1"         | false
  red       | "|:red;|-opacity:0.5"        | true
  system    | "|:CanvasText;|-opacity:1"   | true
  gradient  | "|:url(#sky);|-opacity:1"    | true
}

table Weight | style: Str             | shows: Bool? {
  unset      | ""                     | none
  inherited  | "stroke-width:inherit" | none
  zero       | "stroke-width:0"       | false
  zero_mm    | "stroke-width: 0.0MM"  | false
  hairline   | "stroke-width:.001px"  | true
  initial    | "stroke-width:initial" | true
}

// Each group is inside the one before, and has a fill, a stroke and a width for that.
test "a part is in the silhouette just when it has a fill or a stroke that shows" (
  groups: List<(Paint, Paint, Weight)>,
) {
  var opening = each("<g>", "<g fill='none'>", "<g fill='none' stroke='red'>")
  var has_fill = not opening.contains("fill"), has_stroke = opening.contains("stroke")
  var has_width = true
  for (fill, stroke, weight) in groups {
    paints = "{fill.style.replace("|", "fill")};{stroke.style.replace("|", "stroke")}"
    opening.add("<g style='{paints};{weight.style}'>")
    has_fill = fill.shows else has_fill
    has_stroke = stroke.shows else has_stroke
    has_width = weight.shows else has_width
  }

  closing = "</g>".repeat(groups.size + 1)
  expect hole_or_refusal("{opening}<circle cx='10' cy='10' r='3'/>{closing}")
    == if has_fill or (has_stroke and has_width) { "hole" } else { "solid" }
}

const unseen_frame = "x='-5' y='-5' width='30' height='30'"

test "a shape that no viewer draws changes nothing, before the paper or after it" {
  unseen = each(
    "<rect {unseen_frame} fill='none' stroke='red' stroke-width='0'/>",
    "<rect {unseen_frame} fill='none' stroke=''/>",
    "<g stroke='red'><rect {unseen_frame} fill='none' stroke='initial'/></g>",
    "<style>.a\{fill:none;stroke:red;stroke-width:0px}</style><rect class='a' {unseen_frame}/>",
    "<guides><rect {unseen_frame}/></guides>",
    "<filter><g><rect {unseen_frame}/></g></filter>",
    "<circle><rect {unseen_frame}/></circle>",
  )
  paper = each("", "<rect width='100%' height='100%' fill='white' stroke='null'/>")
  body = each(unseen + paper + framed, paper + framed + unseen)
  expect parse(drawing(body), 10_000) == frame()
}

test "a shape that may or may not be seen is refused, unless it's a scrap" {
  (css, attributes) = each(
    (`#guides rect{fill:none}`, ""),
    (`#guides > *{fill-opacity:0}`, ""),
    (`rect[id=a]{fill:none}`, "id='a'"),
    (`#guides rect{stroke-width:0}`, "fill='none' stroke='red'"),
    (`#guides rect{stroke-width:1}`, "fill='none' stroke='red' stroke-width='0'"),
    ("", "systemLanguage='xx'"),
    ("", "requiredExtensions='urn:example:editor'"),
  )
  start = "<svg viewBox='0 0 20 20'><style>{css}</style><circle cx='10' cy='10' r='5'/>"
  guide = "<rect {unseen_frame} {attributes}/>"
  expect refusal("{start}<g id='guides'>{guide}</g></svg>").contains("may or may not be shown")
  expect reading("{start}<g id='guides' transform='translate(50)'>{guide}</g></svg>")
    == reading("{start}</svg>")
}

test "the only choice of a switch counts, whatever language it's for" {
  expect parse(drawing("<switch><g systemLanguage='en'>{framed}</g></switch>"), 10_000) == frame()
}

const cut_refusal = "a clip or a mask may cut a <rect>, so it has to be applied or removed first"

test "a hole that's cut by a mask or a clip isn't filled in" {
  cut = each(
    "<mask id='a'><rect width='20' height='20' fill='white'/><circle cx='10' cy='10' r='3'/></mask><g mask='url(#a)'>",
    "<clipPath id='a'><path d='M0 0H20V20H0z M7 7V13H13V7z'/></clipPath><g style='clip-path:url(#a)'>",
  )
  expect refusal(drawing("{cut}<rect width='20' height='20'/></g>")) == cut_refusal
}

type Margin = Int where -2 <= it <= 9

// Editors often clip a whole drawing to its page, which is harmless.
test "a clipped drawing is read whole if the clip cuts nothing, and is refused otherwise" (
  margins: [Margin; 4],
  shift: i8,
  turn: u8,
  is_defined_first: Bool,
) {
  [left, top, right, bottom] = margins
  box = each(
    "<rect x='{shift - left}' y='{-top}' width='{20 + left + right}' height='{20 + top + bottom}'",
    "<path d='M{shift - left} {-top}V{20 + bottom}h{20 + left + right}V{-top}'",
  )
  clip = "<defs><clipPath id='Page'>{box} transform='translate({-Int(shift)})'/></clipPath></defs>"
  clipped = "<g transform='rotate({turn})' clip-path='url(#Page)'><g>{framed}</g></g>"
  svg = drawing(if is_defined_first { clip + clipped } else { clipped + clip })
  if margins.all(margin => margin >= 0) {
    expect parse(svg, 10_000)
      == parse(drawing("<g transform='rotate({turn})'>{framed}</g>"), 10_000)
  } else {
    expect refusal(svg) == cut_refusal
  }
}

test "a mask or a clip on something that's ignored does no harm" {
  ignored = "<g mask='url(#a)' clip-path='url(#b)'><image href='a.png'/><path d='M5 5H60'/></g>"
  expect parse(drawing("{ignored}<g mask='none' clip-path='none'>{framed}</g>"), 10_000) == frame()
}

test "a hole that's drawn twice, as a fill and as a stroke, is still a hole" {
  eye = "<circle cx='10' cy='10' r='3'"
  expect hole_or_refusal("{eye} fill='white'/>{eye} fill='none' stroke='black'/>") == "hole"
}

// Each copy is of the outline or the hole, and is drawn from any corner, in either direction.
test "copies of a shape don't change the silhouette" (copies: List<(Bool, u8, Bool)>) {
  var body: Text = framed
  for (is_hole, start, is_reversed) in copies {
    corners = if is_hole {
      ["7,7", "13,7", "13,13", "7,13"]
    } else {
      ["0,0", "20,0", "20,20", "0,20"]
    }

    points = List.filled_by(4, i => corners[(start + if is_reversed { 4 - i } else { i }) % 4])
    body.add("<polygon points='{points.join(" ")}'/>")
  }

  expect parse(drawing(body), 10_000) == frame()
}

test "two shapes with the same corners in another order aren't copies" {
  svg = drawing("<polygon points='0,0 9,0 9,9 0,9'/><polygon points='0,0 9,9 9,0 0,9'/>")
  expect parse(svg, 10_000).edges.size == 8
}

test "a hole is found, and a hidden layer isn't one, when XML's short names are used" {
  eye = "cx='10' cy='10' r='3'/>"
  expect hole_or_refusal("<s:circle xmlns:s='http://www.w3.org/2000/svg' {eye}") == "hole"

  // Illustrator can save its styles this way.
  entities = `<!DOCTYPE svg [<!ENTITY st0 "display:none;">]>`
  expect parse(entities + drawing("{framed}<circle style='&st0;' {eye}"), 10_000) == frame()
}

type Prefix = svg | s | ns0

test "a drawing reads the same under any prefix, and with any of its parts in entities" (
  prefix: Prefix,
  are_entities: [Bool; 4],
) {
  hole = "<rect x='3.5' y='3.5' width='3' height='3'/>"
  var entities = "", body = """
    <{prefix.name}:rect width='20' height='20'/>
    <{prefix.name}:g transform='scale(2)'>{hole}<circle r='1' style='display:none'/></{prefix.name}:g>
    <editor:circle r='1'/><title>R &amp; D</title>
    """
  for at, part in ["scale(2)", "display:none", "20", hole] {
    if not are_entities[at] { continue }
    entities.add("\n\t<!ENTITY  st{at} \"{part}\">")
    body = body.replace(part, "&st{at};")
  }

  svg = """
    <!DOCTYPE svg [{entities} <!ENTITY ns_svg 'http://www.w3.org/2000/svg'>]>
    <{prefix.name}:svg xmlns="&ns_svg;" xmlns:{prefix.name}="&ns_svg;" xmlns:editor="urn:editor">
    {body}</{prefix.name}:svg>
    """
  expect parse(svg, 10_000) == frame()
}

// Such a box ends a rounding error away from where it starts.
test "a page's clip is accepted wherever its corners fall" (left: u8, top: u8) {
  box = "<rect x='-0.{left}' y='-0.{top}' width='210.3' height='297.7'/>"
  svg = drawing("<clipPath id='a'>{box}</clipPath><g clip-path='url(#a)'>{framed}</g>")
  expect parse(svg, 10_000) == frame()
}

// A "|" stands for a small circle that's apart from the others.
table Choice | markup: Str                             | has_shapes: Bool {
  shape      | "<circle |/>"                           | true
  closed     | "<circle |><title>Eye</title></circle>" | true
  group      | "<g><a><circle |/></a><circle | transform='translate(0 3)'/></g>" | true
  inner      | "<switch><g/><circle |/></switch>"      | true
  editors    | "<foreignObject width='1' height='1'></foreignObject>" | false
  hidden     | "<g display='none'><switch><circle |/><circle |/></switch></g>" | false
  unpainted  | "<circle | fill='none'/>"               | false
  line       | "<path d='M0 0H9'/>"                    | false
}

test "a switch reads as a group, unless more than one choice has shown shapes" (
  choices: List<Choice>,
) {
  var body = ""
  for at, choice in choices {
    body.add(choice.markup.replace("|", "cx='{30 + at * 3}' r='1'"))
  }

  said = reading(drawing("<switch><g>{framed}</g></switch><switch id='top'>{body}</switch>"))
  if choices.count(choice => choice.has_shapes) > 1 {
    expect said.contains(`<switch id="top">`)
  } else {
    expect said == reading(drawing(framed + body.replace("switch", "g")))
  }
}
