import html
import ./printed { Face, faces_in, numbers_of, read_page }
import ./samples { HareWidth, frame, mixed_plan, point }

fn sample_plan() -> Plan {
  stock = jar.parse("diameter,color,count,paint\n10,red,3,\n12.25,<b> & navy,1,navy\n30,tan,4,")
  var plan = Plan.new(frame(), stock)
  plan.glue(0, point(5, 6), :edge)
  plan.glue(1, geometry.Point { x: 8050, y: 2001 }, :fill)
  plan.glue(0, point(20, 90), :fill)
  plan
}

fn buttons_and_key(page: Str) -> (List<Face>, List<Face>) {
  (picture, some(legend)) = page.cut_text(`<g id="key"`) else panic("there's a key")
  (faces_in(picture), faces_in(legend))
}

fn view_box(page: Str) -> List<F64> { numbers_of(read_page(page).tags[0], "viewbox") }

test "the page is at true size, with the outline and its hole" {
  page = draw(sample_plan())
  expect page.contains(`width="200mm" height="152mm" viewBox="-10 -10 200 152"`)
  expect page.contains(`d="M0 0L100 0L100 100L0 100L0 0M35 35L65 35L65 65L35 65L35 35"`)
}

test "each button is drawn in its place, at its size and in its color" {
  (buttons, _) = buttons_and_key(draw(sample_plan()))
  expect buttons.map(drawn => (drawn.x, drawn.y, drawn.radius, drawn.paint))
    == [(5.0, 6.0, 5.0, "#ff0000"), (80.5, 20.01, 6.125, "#000080"), (20.0, 90.0, 5.0, "#ff0000")]
}

test "buttons are numbered in order, and the key lists the numbers of each kind that's used" {
  texts = html.tokens(draw(sample_plan())).filter_map(token => {
    if token is :text(text) and not text.is_blank() { text } else { none }
  })

  expect texts == [
    "Gluing plan",
    "1: 10 mm red, edge",
    "1",
    "2: 12.25 mm <b> & navy, filling",
    "2",
    "3: 10 mm red, filling",
    "3",
    "100 mm when printed at full size",
    "10 mm red: use 2, 1 left",
    "1, 3",
    "12.25 mm <b> & navy: use 1, 0 left",
    "2",
  ]
}

test "a whole plan shows each button once, and its key names the same ones" (
  seed: u32,
  width: HareWidth,
) {
  plan = mixed_plan(seed, width)
  (buttons, entries) = buttons_and_key(draw(plan))
  expect buttons.size == plan.buttons.size
  for at, button in plan.buttons {
    drawn = buttons[at]
    expect (drawn.x, drawn.y)
      == (F64(button.disc.center.x) / 100.0, F64(button.disc.center.y) / 100.0)
    expect drawn.radius * 2.0 == F64(button.disc.diameter) / 100.0
    expect drawn.paint == plan.stock[button.kind].paint.text()
    expect drawn.texts()[0] == "{at + 1}"
  }

  // What the key should say is worked out from the picture.
  var expected = List<(Text, Text, Text)>()
  for kind in plan.stock {
    size = F64(kind.diameter) / 100.0
    alike = buttons.filter(drawn => drawn.radius * 2.0 == size and drawn.paint == kind.paint.text())
    if alike.is_empty() { continue }
    heading = "{size} mm {kind.color}: use {alike.size}, {Int(kind.count) - alike.size} left"
    expected.push((kind.paint.text(), heading, alike.map(drawn => drawn.texts()[0]).join(", ")))
  }

  expect entries.map(entry => (entry.paint, entry.texts()[0], entry.texts()[1..].join(" ")))
    == expected
}

test "the key's entries are on the page, clear of the picture and of each other" (
  seed: u32,
  width: HareWidth,
) {
  plan = mixed_plan(seed, width)
  page = draw(plan)
  box = view_box(page)
  picture_bottom = F64(plan.shape.edges.map(edge => edge.from.y).max() else 0) / 100.0
  (_, entries) = buttons_and_key(page)
  for at, entry in entries {
    depth = entry.writing[entry.writing.size - 1].y

    // A digit of the key is 1.6 mm wide, a line begins 9 mm in, and a heading is 3.5 mm tall.
    right = entry.x + 9.0 + 1.6 * F64(entry.texts()[1..].map(line => line.size).max() else 0)
    expect right <= box[0] + box[2] and entry.y + depth <= box[1] + box[3]
    expect entry.y - 3.5 > picture_bottom
    expect depth >= 2.8 * F64(entry.writing.size - 1)
    for later in entries[at + 1..] { expect later.x >= right or later.y - 3.5 > entry.y + depth }
  }
}

// About how wide a character is in Arial Bold, as a fraction of the font's size.
table in_arial(character: Char) -> F64 {
  ' ' or ',' or '.' or ':' or 'i' or 'l' => 0.28
  'm' or 'M'                             => 0.89
  'W'                                    => 0.95
  'A'..='Z'                              => 0.75
  '貝'                                   => 1.0
  else                                   => 0.58
}

// The one button's entry has to say all that it should, and keep to its column of 90 mm.
fn check_entry_for(color: Str) {
  var plan = Plan.new(frame(), jar.parse("diameter,color,count,paint\n12.5,{color},100,tan"))
  plan.glue(0, point(10, 10), :edge)
  page = draw(plan)
  entry = buttons_and_key(page).1[0]
  var y = -9.0
  for writing in entry.writing {
    // A line with no size of its own has the key's.
    size = if writing.size > 0.0 { writing.size } else { 2.8 }
    expect writing.y >= y + size
    expect 9.0 + size * writing.text.char_list().sum(in_arial) <= 90.0
    y = writing.y
  }

  expect entry.texts().join(" ") == "12.5 mm {color}: use 1, 99 left 1"
  box = view_box(page)
  expect entry.y + y <= box[1] + box[3]
}

test "a color with a long name doesn't push its counts out of the key" {
  check_entry_for("Grandma's hand-painted wooden flowers")
}

table Syllable | written: Str {
  plain        | "pearl"
  spaced       | " of"
  shouted      | " BRASS"
  wide         | "WmM"
  japanese     | "貝貝"
}

test "an entry of the key keeps to its column, whatever its color is called" (
  name: List<Syllable>,
) {
  check_entry_for("red{name.map(syllable => syllable.written).join("")}")
}
