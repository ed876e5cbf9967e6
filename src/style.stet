// The little of CSS that says whether a part of a drawing is shown, and where.
import colors
import html { Tag }
import html/css_syntax
import html/specificity

// What a property decides: whether a part is drawn and where, whether it has paint that shows, or
// a detail of that paint.
type Role = layout | paint | detail

// All other properties are ignored.
pub table Property | written: Str       | is_inherited: Bool | role: Role {
  display          | "display"          | false              | :layout
  visibility       | "visibility"       | true               | :layout
  opacity          | "opacity"          | false              | :layout
  fill             | "fill"             | true               | :paint
  fill_opacity     | "fill-opacity"     | true               | :paint
  stroke           | "stroke"           | true               | :paint
  stroke_opacity   | "stroke-opacity"   | true               | :paint
  stroke_width     | "stroke-width"     | true               | :detail
  fill_rule        | "fill-rule"        | true               | :detail
  color            | "color"            | true               | :detail
  clip_path        | "clip-path"        | false              | :layout
  mask             | "mask"             | false              | :layout
  transform        | "transform"        | false              | :layout
  transform_origin | "transform-origin" | false              | :layout
  transform_box    | "transform-box"    | false              | :layout
}

// In lower case.
pub type Values = Map<Property, Text>

// A rule sets one of those properties, and there's no telling which elements it's for.
pub data UnknownSelector { selector: Text }

const declaration_ends = ascii_set(";\{}")
const units = ascii_set_where(c => c is 'a'..='z' | '%')

data Declaration { property: Property, value: Text, is_important: Bool }

// `names` are all that an element has to answer to, as in ["g", ".layer", "#ears"].
data Rule { names: List<Text>, specificity: Int, declarations: List<Declaration> }

// The rules go from the weakest to the strongest. `unknown_paint` is the selector of one that was
// left out, since it only paints.
pub type Sheet { rules: List<Rule>, unknown_paint: Text? }

pub fn parse(css: Str) -> Sheet {
  text = css_syntax.strip_comments(css)
  var rules = List<Rule>(), rest = text[..], unknown_paint: Text? = none
  while css_syntax.cut_outside(rest, "\{") is (head, some(body)) {
    (block, after) = css_syntax.cut_outside(body, "}")
    rest = after else ""
    declarations = declarations_in(block)
    if declarations.is_empty() { continue }

    // A statement such as `@charset "UTF-8";` may come before the selectors.
    for selector in css_syntax.split_outside(head.cut_last(';').1 else head, ",") {
      names = names_in(selector) else {
        if declarations.any(each => each.property.role == :layout) {
          fail UnknownSelector { selector }
        }

        if declarations.any(each => each.property.role == :paint) { unknown_paint = selector }
        continue
      }

      rules.push(Rule { names, specificity: specificity.of(selector), declarations })
    }
  }

  Sheet { rules: rules.sorted_by(rule => rule.specificity), unknown_paint }
}

// The element's values, from the one that it's in, its attributes, the sheet and its `style`.
pub fn Sheet.values_for(self, tag: Tag, outer: Values) -> Values {
  var names = (tag.get("class") else "").words().map(class => ".{class}")
  names.push(tag.name)
  if tag.get("id") is some(id) { names.push("#{id}") }

  var declarations =
    Property.all.filter_map(property => { declaration(property, try tag.get(property.written)) })

  for rule in @rules {
    if rule.names.all(name => names.has(name)) { declarations.extend(rule.declarations) }
  }

  declarations.append(declarations_in(css_syntax.strip_comments(tag.get("style") else "")))

  var values = Map<Property, Text>()
  for stronger in declarations.sorted_by(each => each.is_important) {
    values[stronger.property] = stronger.value
  }

  values.retain((property, value) => not (property.is_inherited and value is "inherit" | "unset"))
  for property, value in outer {
    if property.is_inherited and not values.has(property) { values[property] = value }
  }

  values
}

// Whether a shape with these values has a fill or a stroke that can be seen.
pub fn Sheet.paints(self, values: Values) -> Bool {
  if shows(values.get(:fill) else "black", values.get(:fill_opacity))
      or shows(values.get(:stroke) else "none", values.get(:stroke_opacity)) {
    return true
  }

  if @unknown_paint is some(selector) { fail UnknownSelector { selector } }
  false
}

// Whether a shape with these values is filled pure white, however faintly, and has no stroke.
pub fn is_plain_white(values: Values) -> Bool {
  fill = values.get(if values.get(:fill) == "currentcolor" { :color } else { :fill }) else "black"
  has_stroke = shows(values.get(:stroke) else "none", values.get(:stroke_opacity))
    and not is_zero(values.get(:stroke_width) else "1")
  colors.parse(fill)?.with_alpha(255) == colors.rgb(255, 255, 255) and not has_stroke
}

fn is_zero(amount: Str) -> Bool { amount.trim_chars(units).to_float() == 0.0 }

fn shows(paint: Str, opacity: Str?) -> Bool {
  paint != "none" and colors.parse(paint)?.alpha() != 0 and not is_clear(opacity)
}

pub fn is_clear(opacity: Str?) -> Bool { (opacity else "1").trim_suffix("%").to_float() == 0.0 }

// This includes those in any inner blocks, as of `@media`.
fn declarations_in(block: Str) -> List<Declaration> {
  css_syntax.split_outside(block, declaration_ends).filter_map(text => {
    (name, value) = text.cut(':')
    property = try Property.all.first_where(known => known.written == name.trim().lower_ascii())
    declaration(property, try value)
  })
}

fn declaration(property: Property, text: Str) -> Declaration {
  (value, weight) = text.cut('!')
  Declaration { property, value: value.trim().lower_ascii(), is_important: weight is not none }
}

// Returns none for a selector that depends on more than an element's own name, classes and id.
fn names_in(selector: Str) -> List<Text>? {
  var names = List<Text>(), rest = selector.trim_prefix("*")
  while not rest.is_empty() {
    mark = if rest[0] is '.' | '#' { 1 } else { 0 }
    end = mark + css_syntax.name_size(rest[mark..])
    if end == mark or rest.has('\\') { return none }
    names.push(if mark == 0 { rest[..end].lower_ascii() } else { rest[..end] })
    rest = rest[end..]
  }

  names
}
