// Reads the geometry of one element of a drawing, from its attributes.
import html { Tag }
import vectors { vec2 }
import ./curves { Contour, Ellipse, Vector }
import ./path_data
import ./shapes { BadOutline }
import ./style { Property, Values }
import ./transform { Transform }

pub fn contours_of(tag: Tag, placement: Transform) -> List<Contour> {
  own_contours(tag).map(contour => contour.map(curve => placement.move_curve(curve)))
}

pub fn own_transform(tag: Tag, values: Values) -> Transform {
  in_force = values.get(:transform) else "none"
  if in_force == "none" { return Transform {} }
  attribute = (tag.get("transform") else "").trim()
  styled: Property? = if in_force != attribute.lower_ascii() {
    :transform
  } else {
    [Property.transform_origin, :transform_box].first_where(property => values.has(property))
  }

  if styled is some(property) {
    fail BadOutline {
      message: "in a <{tag.name}>: only a plain transform attribute can move a shape, and not a style with {property.written}",
    }
  }

  transform.parse(attribute)
}

fn own_contours(tag: Tag) -> List<Contour> {
  match tag.name {
    "path" => path_data.parse(tag.get("d") else "")
    "polygon" | "polyline" => {
      points = tag.get("points") else ""
      if points.is_blank() { [] } else { path_data.parse("M{points}") }
    }
    "circle" => ellipse(tag, vec2(length(tag, "r"), length(tag, "r")))
    "ellipse" => ellipse(tag, radii(tag))
    "rect" => rectangle(tag)
    "use" | "text" | "flowroot" => fail unsupported(tag)
    else => []
  }
}

fn ellipse(tag: Tag, radii: Vector) -> List<Contour> {
  if radii.x <= 0.0 or radii.y <= 0.0 { return [] }
  [Ellipse { center: vec2(length(tag, "cx"), length(tag, "cy")), radii }.whole()]
}

fn rectangle(tag: Tag) -> List<Contour> {
  size = vec2(length(tag, "width"), length(tag, "height"))
  if size.x <= 0.0 or size.y <= 0.0 { return [] }
  round = radii(tag).abs().min(size * 0.5)
  side = size - round * 2.0
  (x, y) = (round.x, round.y)
  arc = "a{x} {y} 0 0 1"
  path_data.parse("""
    M{length(tag, "x") + x} {length(tag, "y")}
    h{side.x} {arc} {x} {y} v{side.y} {arc} {-x} {y}
    h{-side.x} {arc} {-x} {-y} v{-side.y} {arc} {x} {-y}
    """)
}

// If only one radius is given, it stands for both.
fn radii(tag: Tag) -> Vector {
  vec2(
    length(tag, if tag.get("rx") is none { "ry" } else { "rx" }),
    length(tag, if tag.get("ry") is none { "rx" } else { "ry" }),
  )
}

// SVG takes a missing length as 0.
fn length(tag: Tag, name: Str) -> F64 {
  text = tag.get(name) else return 0.0
  [number] = (path_data.numbers(text.trim().trim_suffix("px")) catch _ { [] })
    else fail unit_mistake(tag, name)
  number
}

pub fn name_of(tag: Tag) -> Text {
  if tag.get("id") is some(id) { "<{tag.name} id=\"{id}\">" } else { "<{tag.name}>" }
}

pub fn unsupported(tag: Tag) -> BadOutline {
  BadOutline { message: "a <{tag.name}> in the drawing has to be converted to a path first" }
}

pub fn unit_mistake(tag: Tag, attribute: Str) -> BadOutline {
  BadOutline { message: "in a <{tag.name}>: {attribute} has to be a number with no unit" }
}
