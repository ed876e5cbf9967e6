import ./samples { framed, reading, refusal }

table Part | markup: Str                        | geometry: Str {
  rect     | "x='2' y='2' width='3' height='3'" | "x y width height rx ry"
  circle   | "cx='3' cy='3' r='2'"              | "cx cy r"
  ellipse  | "cx='3' cy='3' rx='2' ry='1'"      | "cx cy rx ry"
  path     | "d='M2 2H5V5z'"                    | "d"
  polygon  | "points='2,2 5,2 5,5'"             | ""
}

const sizes = "x y width height rx ry cx cy r d"
const moves = "translate rotate scale transform -webkit-transform offset offset-path zoom"

// The ways to give a declaration, "|", to the element whose id is "it". It's in a layer.
table Route | css: Str {
  inline    | ""
  id        | `#it { | }`
  list      | `a, #it{fill:red;|!important}`
  child     | `.layer > #it { | }`
  inner     | `:root [class] #it:not(a) { | }`
  sibling   | `title + #it { | }`
  media     | `@media screen { a { fill: red } #it { | } }`
  nested    | `svg { & #it { | } }`
}

fn styled(route: Route, declaration: Str, element: Str, content: Str) -> Text {
  inline = if route == :inline { declaration } else { "" }
  """
    <svg><style>{route.css.replace("|", declaration)}</style>{framed}<g class='layer'><title/>
    <{element} id='it' style='{inline}'>{content}</{element.cut(' ').0}></g></svg>
    """
}

fn names(message: Str, property: Str) -> Bool {
  message.contains("style") and message.replace(",", "").words().has(property)
}

test "CSS is refused just when it sizes, places or moves a shape, however it gets there" {
  (route, part) = (each(Route.all), each(Part.all))
  element = "{part.name} {part.markup}"
  for property in "{sizes} {moves} font-size stroke-width --r".words() {
    said = reading(styled(route, "{property.upper_ascii()} : 2", element, ""))
    if "{part.geometry} {moves}".words().has(property) {
      expect names(said, property)
    } else {
      expect said == reading(styled(route, "", element, ""))
    }
  }
}

test "CSS on a group is refused just when it moves a shown shape" {
  route = each(Route.all)
  (content, is_shown) = each(
    ("<a><circle cx='3' cy='3' r='2'/></a>", true),
    (
      "<circle r='2' fill='none'/><circle r='2' visibility='hidden'/><path d='M0 0H9'/><image/>",
      false,
    ),
  )
  for property in "{sizes} {moves}".words().filter(property => property != "transform") {
    said = reading(styled(route, "{property}:2", "g", content))
    if is_shown and moves.words().has(property) {
      expect names(said, property)
    } else {
      expect said == reading(styled(route, "", "g", content))
    }
  }
}

test "CSS that changes no shown shape is harmless" {
  css = each(
    `svg, :root, body > svg { width: 100%; height: auto }`,
    `@media (max-width: 9px) { svg { width: 50% } } @page { width: 1px }`,
    `.legend rect, .unused, div > p { width: 1px; rotate: 5deg }`,
    `rect { translate: 0 0px; rotate: 0deg; scale: 1 100% } g { translate: none }`,
    `rect { scale: 2 } #a, rect { scale: none }`,
    `circle { r: 5px }`,
  )
  hidden = "<circle display='none'/><circle fill='none'/><defs><circle/></defs><g scale='2'/>"
  expect reading("<svg style='width:9px;height:9px'><style>{css}</style>{hidden}{framed}</svg>")
    == reading("<svg>{framed}</svg>")
}

test "CSS is refused when it comes by an animation, or when only a doubtful rule undoes it" {
  css = each(
    `@keyframes a { 50% { scale: 2 } }`,
    `svg > * { scale: 2 } svg > :hover { scale: none }`,
  )
  expect names(refusal("<svg><style>{css}</style>{framed}</svg>"), "scale")
}

test "a clip that CSS sizes may cut anything" {
  clip = "<clipPath id='a'><rect width='20' height='20' style='width:9px'/></clipPath>"
  expect refusal("<svg>{clip}<g clip-path='url(#a)'>{framed}</g></svg>").contains("may cut")
}
