import ./outline
import ./samples { frame, framed, in_svg, reading }

test "the only choice of a switch counts, whatever language it's for" {
  expect outline.parse(in_svg("<switch><g systemLanguage='en'>{framed}</g></switch>"), 10_000)
    == frame()
}

// A "|" stands for a small circle that's apart from the others.
table Content | markup: Str                             | has_shapes: Bool {
  shape       | "<circle |/>"                           | true
  closed      | "<circle |><title>Eye</title></circle>" | true
  group       | "<g><a><circle |/></a><circle | transform='translate(0 3)'/></g>" | true
  inner       | "<switch><g/><circle |/></switch>"      | true
  editors     | "<foreignObject width='1' height='1'></foreignObject>" | false
  hidden      | "<g display='none'><switch><circle |/><circle |/></switch></g>" | false
  unpainted   | "<circle | fill='none'/>"               | false
  line        | "<path d='M0 0H9'/>"                    | false
}

test "a switch reads as a group, unless more than one choice has shown shapes" (
  choices: List<Content>,
) {
  var body = ""
  for at, choice in choices {
    body.add(choice.markup.replace("|", "cx='{30 + at * 3}' r='1'"))
  }

  said = reading(in_svg("<switch><g>{framed}</g></switch><switch id='top'>{body}</switch>"))
  if choices.count(choice => choice.has_shapes) > 1 {
    expect said.contains(`<switch id="top">`)
  } else {
    expect said == reading(in_svg(framed + body.replace("switch", "g")))
  }
}
