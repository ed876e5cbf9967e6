// The little of CSS that says whether a part of a drawing is shown, and where.
import colors
import html { Tag }
import html/css_syntax
import html/specificity

// What a property decides: whether a part is drawn and where, whether it has paint that shows, or
// a detail of that paint. The last two are only looked for in CSS, which isn't followed in them:
// they give one shape its geometry, or move all that's in an element.
type Role = layout | paint | detail | geometry | motion

// All other properties are ignored.
pub table Property | written: Str        | is_inherited: Bool | role: Role {
  display          | "display"           | false              | :layout
  visibility       | "visibility"        | true               | :layout
  opacity          | "opacity"           | false              | :layout
  fill             | "fill"              | true               | :paint
  fill_opacity     | "fill-opacity"      | true               | :paint
  stroke           | "stroke"            | true               | :paint
  stroke_opacity   | "stroke-opacity"    | true               | :paint
  stroke_width     | "stroke-width"      | true               | :detail
  fill_rule        | "fill-rule"         | true               | :detail
  color            | "color"             | true               | :detail
  clip_path        | "clip-path"         | false              | :layout
  mask             | "mask"              | false              | :layout
  transform        | "transform"         | false              | :layout
  transform_origin | "transform-origin"  | false              | :layout
  transform_box    | "transform-box"     | false              | :layout
  x                | "x"                 | false              | :geometry
  y                | "y"                 | false              | :geometry
  width            | "width"             | false              | :geometry
  height           | "height"            | false              | :geometry
  cx               | "cx"                | false              | :geometry
  cy               | "cy"                | false              | :geometry
  r                | "r"                 | false              | :geometry
  rx               | "rx"                | false              | :geometry
  ry               | "ry"                | false              | :geometry
  d                | "d"                 | false              | :geometry
  translate        | "translate"         | false              | :motion
  rotate           | "rotate"            | false              | :motion
  scale            | "scale"             | false              | :motion
  zoom             | "zoom"              | false              | :motion
  offset           | "offset"            | false              | :motion
  offset_path      | "offset-path"       | false              | :motion
  webkit_transform | "-webkit-transform" | false              | :motion
}

// The geometry that CSS can give each element. Any other has no effect on it.
table geometry_of(element: Str) -> List<Property> {
  "rect"    => [:x, :y, :width, :height, :rx, :ry]
  "circle"  => [:cx, :cy, :r]
  "ellipse" => [:cx, :cy, :rx, :ry]
  "path"    => [:d]
  else      => []
}

// In lower case.
pub type Values = Map<Property, Text>

// An element's `values` come from the rules that plainly apply to it, and its `possible` ones from
// all that may. `names` are those that it and the elements around it answer to.
pub data Style { values: Values = Map(), possible: Values = Map(), names: Set<Text> = Set() }

// A rule sets one of those properties, and there's no telling which elements it's for.
pub data UnknownSelector { selector: Text, transform: Property? = none }

const declaration_ends = ascii_set(";\{}")
const combinators = ascii_set(" \t\r\n>+~")
const units = ascii_set_where(c => c is 'a'..='z' | '%')

// What a paint may be, besides a plain color or a function: a keyword, or a color of the system.
const paint_words = """
  none currentcolor context-fill context-stroke inherit initial unset revert revert-layer
  accentcolor accentcolortext activeborder activecaption activetext appworkspace background
  buttonborder buttonface buttonhighlight buttonshadow buttontext canvas canvastext captiontext
  field fieldtext graytext highlight highlighttext inactiveborder inactivecaption
  inactivecaptiontext infobackground infotext linktext mark marktext menu menutext scrollbar
  selecteditem selecteditemtext threeddarkshadow threedface threedhighlight threedlightshadow
  threedshadow visitedtext window windowframe windowtext
  """

data Declaration { property: Property, value: Text, is_important: Bool }

// `names` are all that an element has to answer to, as in ["g", ".layer", "#ears"]. The
// elements around it have to answer to `outer_names`.
data Rule {
  names: List<Text>,
  outer_names: List<Text> = [],
  specificity: Int,
  declarations: List<Declaration>,
}

// The rules go from the weakest to the strongest. `unknown_paint` is the selector of one that was
// left out, since it only paints.
pub type StyleSheet { rules: List<Rule>, possible_rules: List<Rule>, unknown_paint: Text? }

pub fn parse(css: Str) -> StyleSheet {
  text = css_syntax.strip_comments(css)
  var rules = List<Rule>(), rest = text[..], unknown_paint: Text? = none
  while css_syntax.cut_outside(rest, "\{") is (head, some(body)) {
    (block, after) = css_syntax.cut_outside(body, "}")
    rest = after else ""
    declarations = declarations_in(block)
    if declarations.is_empty() { continue }

    // A statement such as `@charset "UTF-8";` may come before the selectors.
    for selector in css_syntax.split_outside(head.cut_last(';').1 else head, ",") {
      names = names_in(selector) else {
        if declarations.any(each => each.property.role == :layout) {
          transform = declarations.map(each => each.property).first_where(property => {
            property is :transform | :transform_origin | :transform_box
          })

          fail UnknownSelector { selector, transform }
        }

        if declarations.any(each => each.property.role == :paint) { unknown_paint = selector }
        continue
      }

      rules.push(Rule { names, specificity: specificity.of(selector), declarations })
    }
  }

  StyleSheet {
    rules: rules.sorted_by(rule => rule.specificity),
    possible_rules: possible_rules(text),
    unknown_paint,
  }
}

// Reads every block, however it's nested, and whatever its conditions are.
fn possible_rules(css: Str) -> List<Rule> {
  var rules = List<Rule>(), open = List<Str>(), rest = css
  while not rest.is_empty() {
    end = css_syntax.find_outside(rest, declaration_ends)
    (text, mark) = (rest[..end].trim(), rest.get(end))
    rest = rest[min(end + 1, rest.size)..]
    selectors = open.last() else ""
    if mark == '{' {
      open.push(if text.starts_with("@") { selectors } else { text })
      continue
    }

    for found in declarations_in(text) {
      for selector in css_syntax.split_outside(selectors, ",") {
        // A rule that may not apply can't be trusted to undo a move.
        is_plain = open.size == 1 and names_in(selector) is not none
        if not selector.is_empty() and (is_plain or not is_still(found.property, found.value)) {
          rules.push(possible_rule(selector, found))
        }
      }
    }

    if mark == '}' { _ = open.pop() }
  }

  rules.sorted_by(rule => rule.specificity)
}

// It asks only for names that the selector can't match without. A step of an animation may be
// for anything.
fn possible_rule(selector: Str, found: Declaration) -> Rule {
  is_step = selector is "from" | "to" or selector.ends_with("%")
  parts = css_syntax.split_outside(if is_step { "*" } else { selector }, combinators)
  has_siblings = selector.has('+') or selector.has('~')
  Rule {
    names: needed_names(parts[parts.size - 1]),
    outer_names: if has_siblings { [] } else { parts[..parts.size - 1].flat_map(needed_names) },
    specificity: specificity.of(selector),
    declarations: [found],
  }
}

fn needed_names(part: Str) -> List<Text> {
  if part.starts_with(":root") { return ["svg"] }
  names_in(part.cut(':').0.cut('[').0) else []
}

pub fn StyleSheet.style_for(self, tag: Tag, outer: Style) -> Style {
  var names = (tag.get("class") else "").words().map(class => ".{class}")
  names.push(tag.name)
  if tag.get("id") is some(id) { names.push("#{id}") }

  Style {
    values: cascade(tag, matching(@rules, names, outer.names), outer.values),
    possible: cascade(tag, matching(@possible_rules, names, outer.names), outer.possible),
    names: outer.names.union(Set.of(names)),
  }
}

fn matching(rules: [Rule], names: [Text], outer_names: Set<Text>) -> List<Declaration> {
  var declarations = List<Declaration>()
  for rule in rules {
    if rule.names.all(name => names.has(name))
        and rule.outer_names.all(name => outer_names.has(name)) {
      declarations.extend(rule.declarations)
    }
  }

  declarations
}

// The element's values, from the one that it's in, its attributes, the style sheet and its `style`.
fn cascade(tag: Tag, from_rules: [Declaration], outer: Values) -> Values {
  var declarations = Property.all.filter_map(property => {
    if property.role is :geometry | :motion { return none }
    declaration(property, try tag.get(property.written))
  })

  declarations.extend(from_rules)
  declarations.append(declarations_in(css_syntax.strip_comments(tag.get("style") else "")))

  var values = Map<Property, Text>()
  for stronger in declarations.sorted_by(each => each.is_important) {
    values[stronger.property] = stronger.value
  }

  values.retain((property, value) => not (property.is_inherited and value is "inherit" | "unset"))
  for property, value in outer {
    if property.is_inherited and not values.has(property) { values[property] = value }
  }

  values
}

// A property by which CSS may give this element's shape its size, place or path.
pub fn Style.geometry(self, element: Str) -> Property? {
  geometry_of(element).first_where(property => @possible.has(property))
}

// A property by which CSS may move the element, and all that's in it.
pub fn Style.motion(self) -> Property? {
  for property, value in @possible {
    if property.role == :motion and not is_still(property, value) { return property }
  }

  none
}

// Whether that motion may change how thick a shape is.
pub fn Style.may_resize(self) -> Bool {
  @possible.any((property, value) => {
    property is :scale | :zoom | :webkit_transform and not is_still(property, value)
  })
}

// Whether it's a property of motion, with a value that moves nothing.
fn is_still(property: Property, value: Str) -> Bool {
  property.role == :motion and value.words().all(word => {
    word is "none" | "normal" | "initial" | "inherit" | "unset" | "revert"
      or if property is :scale | :zoom {
        word == "100%" or word.to_float() == 1.0
      } else {
        is_zero(word)
      }
  })
}

// Whether the shape has a fill or a stroke that can be seen. It's none if that depends on a rule
// that may not apply.
pub fn StyleSheet.paints(self, own: Style) -> Bool? {
  is_painted = has_paint(own.values)
  if not is_painted and @unknown_paint is some(selector) { fail UnknownSelector { selector } }
  if is_painted == has_paint(own.possible) { is_painted } else { none }
}

// Whether the shape is filled pure white, however faintly, and has no stroke. It's none if that
// depends on a rule that may not apply.
pub fn Style.is_plain_white(self) -> Bool? {
  is_white = is_plain_white(@values)
  if is_white == is_plain_white(@possible) { is_white } else { none }
}

fn is_plain_white(values: Values) -> Bool {
  color_of(values.get(:fill) else "black", values)?.with_alpha(255) == colors.rgb(255, 255, 255)
    and not has_stroke(values)
}

fn has_paint(values: Values) -> Bool {
  shows(values.get(:fill) else "black", :fill_opacity, values) or has_stroke(values)
}

fn has_stroke(values: Values) -> Bool {
  paint = values.get(:stroke) else "initial"
  paint != "initial"
    and shows(paint, :stroke_opacity, values)
    and not is_zero(values.get(:stroke_width) else "1")
}

fn is_zero(amount: Str) -> Bool { amount.trim_chars(units).to_float() == 0.0 }

fn shows(paint: Str, opacity: Property, values: Values) -> Bool {
  paint != "none" and color_of(paint, values)?.alpha() != 0 and not is_clear(values.get(opacity))
}

fn color_of(paint: Str, values: Values) -> colors.Color? {
  colors.parse(if paint == "currentcolor" { values.get(:color) else "black" } else { paint })
}

pub fn is_clear(opacity: Str?) -> Bool {
  (opacity else "1").trim_suffix("%").to_float() is some(amount) and amount <= 0.0
}

// This includes those in any inner blocks, as of `@media`.
fn declarations_in(block: Str) -> List<Declaration> {
  css_syntax.split_outside(block, declaration_ends).filter_map(text => {
    (name, value) = text.cut(':')
    property = try Property.all.first_where(known => known.written == name.trim().lower_ascii())
    declaration(property, try value)
  })
}

// A viewer ignores a fill or a stroke that isn't a paint, such as the "null" that some editors
// save.
fn declaration(property: Property, text: Str) -> Declaration? {
  (written, weight) = text.cut('!')
  value = written.trim().lower_ascii()
  if property is :fill | :stroke and not may_be_paint(value) { return none }
  Declaration { property, value, is_important: weight is not none }
}

fn may_be_paint(value: Str) -> Bool {
  colors.parse(value) is not none or value.has('(') or paint_words.words().has(value)
}

// Returns none for a selector that depends on more than an element's own name, classes and id.
fn names_in(selector: Str) -> List<Text>? {
  var names = List<Text>(), rest = selector.trim_prefix("*")
  while not rest.is_empty() {
    mark = if rest[0] is '.' | '#' { 1 } else { 0 }
    end = mark + css_syntax.name_size(rest[mark..])
    if end == mark or rest.has('\\') { return none }
    names.push(if mark == 0 { rest[..end].lower_ascii() } else { rest[..end] })
    rest = rest[end..]
  }

  names
}
