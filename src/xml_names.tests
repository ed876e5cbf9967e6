import ./outline
import ./samples { frame, framed, hole_or_refusal, in_svg, refusal }

type Wrapper = g | a

test "a drawing reads the same however it's spelled, and is refused if a start tag is lost" (
  wrappers: List<(Bool, Wrapper)>,
  has_prefix: Bool,
  lost: u8,
) {
  var body = framed.replace("<", if has_prefix { "<svg:" } else { "<" })
  for at, (is_prefixed, wrapper) in wrappers {
    name = if is_prefixed { "svg:{wrapper.name}" } else { "{wrapper.name}" }
    body = if at == lost { "</{name}>{body}" } else { "<{name}>{body}</{name}>" }
  }

  root = each("svg", "svg:svg")
  svg = "<{root} xmlns:svg='http://www.w3.org/2000/svg'>{body}</{root}>"
  if lost < wrappers.size {
    expect refusal(svg).contains("doesn't match")
  } else {
    expect outline.parse(svg, 10_000) == frame()
  }
}

test "a hole is found, and a hidden layer isn't one, when XML's short names are used" {
  eye = "cx='10' cy='10' r='3'/>"
  expect hole_or_refusal("<s:circle xmlns:s='http://www.w3.org/2000/svg' {eye}") == "hole"

  // Illustrator can save its styles this way.
  entities = `<!DOCTYPE svg [<!ENTITY st0 "display:none;">]>`
  expect outline.parse(entities + in_svg("{framed}<circle style='&st0;' {eye}"), 10_000) == frame()
}

type Prefix = svg | s | ns0

test "a drawing reads the same under any prefix, and with any of its parts in entities" (
  prefix: Prefix,
  are_entities: [Bool; 4],
) {
  hole = "<rect x='3.5' y='3.5' width='3' height='3'/>"
  var entities = "", body = """
    <{prefix.name}:rect width='20' height='20'/>
    <{prefix.name}:g transform='scale(2)'>{hole}<circle r='1' style='display:none'/></{prefix.name}:g>
    <editor:circle r='1'/><title>R &amp; D</title>
    """
  for at, part in ["scale(2)", "display:none", "20", hole] {
    if not are_entities[at] { continue }
    entities.add("\n\t<!ENTITY  st{at} \"{part}\">")
    body = body.replace(part, "&st{at};")
  }

  svg = """
    <!DOCTYPE svg [{entities} <!ENTITY ns_svg 'http://www.w3.org/2000/svg'>]>
    <{prefix.name}:svg xmlns="&ns_svg;" xmlns:{prefix.name}="&ns_svg;" xmlns:editor="urn:editor">
    {body}</{prefix.name}:svg>
    """
  expect outline.parse(svg, 10_000) == frame()
}
