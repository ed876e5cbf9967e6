// Drawings are read with an HTML tokenizer, which doesn't know XML's entities and prefixes.
import html

const svg_namespace = "http://www.w3.org/2000/svg"

// Writes out the drawing's own entities, and takes the prefixes off SVG's elements.
pub fn resolve(source: Str) -> Text {
  var svg = with_entities_written_out(source)
  for prefix in svg_prefixes(svg) {
    svg = svg.replace("<{prefix}:", "<").replace("</{prefix}:", "</")
  }

  svg
}

// It makes one pass, so entities that name each other can't multiply.
fn with_entities_written_out(source: Str) -> Text {
  entities = Map.of_pairs(source.split_text("<!ENTITY").list()[1..].filter_map(entity))
  parts = source.split('&').list()
  var written = "{parts[0]}"
  for part in parts[1..] {
    if part.cut(';') is (name, some(rest)) and entities.get(name) is some(value) {
      written.add("{value}{rest}")
    } else {
      written.add("&{part}")
    }
  }

  written
}

// Reads a name and the quoted value that follows it.
fn entity(declaration: Str) -> (Text, Text)? {
  name = try declaration.words().first()
  quoted = declaration.trim_start()[name.size..].trim_start()
  if quoted.strip_prefix("\"") is some(rest) { return (name, rest.cut('"').0) }
  (name, (try quoted.strip_prefix("'")).cut('\'').0)
}

fn svg_prefixes(svg: Str) -> Set<Text> {
  var prefixes = Set<Text>()
  prefixes.add("svg")
  for token in html.tokenizer(svg) {
    :start(tag) = token else continue
    for (name, value) in tag.attributes {
      if value == svg_namespace and name.strip_prefix("xmlns:") is some(prefix) {
        prefixes.add(prefix)
      }
    }
  }

  prefixes
}
