import ./printed { pages_of, read_page }
import ./samples { plan_of, point }

test "after the sheets, each has a list of its sizes and colors, how many, and their numbers" {
  buttons = [
    (point(10, 10), 9_00),
    (point(400, 10), 9_00),
    (point(30, 10), 12_50),
    (point(50, 10), 9_00),
  ]
  texts = pages_of(plan_of(530_00, 260_00, buttons))[3..].flat_map(page => page.texts())
  expect texts[texts.find("Sheet 1: 3 buttons") else panic("there's a list")..] == [
    "Sheet 1: 3 buttons",
    "9 mm red: use 2",
    "1, 4",
    "12.5 mm red: use 1",
    "3",
    "Sheet 2: 0 buttons",
    "Sheet 3: 1 button",
    "9 mm red: use 1",
    "2",
  ]
}

test "a sheet that's left out has no list, and the others keep their numbers" {
  plan = plan_of(530_00, 260_00, [(point(200, 10), 9_00)])
  texts = pages_of(plan, left_out: [0])[2].texts()
  expect texts[1..]
    == ["1", "2", "3", "Sheet 2: 1 button", "9 mm red: use 1", "1", "Sheet 3: 0 buttons"]
}

// About how wide a character is in DejaVu Sans, as a fraction of the font's size.
table in_dejavu(character: Char) -> F64 {
  ' ' or ',' or '.' or ':' => 0.34
  'm' or 'W' or '貝'       => 1.0
  else                     => 0.64
}

// Lists these counts of a color with this name, on sheet after sheet, and reads them back.
fn check_lists(color: Str, counts: [(Int, Int)], width: Int, height: Int) -> Int {
  stock = jar.parse("diameter,color,count,paint\n9,{color},9,tan\n11.25,{color},9,")
  var lists = List<SheetList>(), next = 99_000, names = "", numbers = ""
  for sheet, (small, large) in counts {
    lists.push(SheetList { numbers: [] })
    names.add("Sheet {sheet + 1}: {(small + large).with_noun("button", "buttons")}")
    for (size, count) in [("9", small), ("11.25", large)] {
      listed = List.filled_by(count, at => next + at)
      next += count
      lists[sheet].numbers.push(listed)
      if count > 0 { names.add("{size} mm {color}: use {count}") }
      numbers.add(listed.map(number => "{number}").join(","))
    }
  }

  pages = draw(stock, lists, [], width, height, 0).map(parts => read_page(Html.join(parts).text()))
  var sheet = 0, read_names = "", read_numbers = ""
  for page in pages {
    // Every page says whose list it has, and none ends with the heading of one that it hasn't.
    expect page.writing[0].text.starts_with("Sheet ")
    last = page.writing[page.writing.size - 1]
    expect last.x > 1.0 or last.text.ends_with(" 0 buttons")
    for at, writing in page.writing {
      right = writing.x + writing.size * writing.text.char_list().sum(in_dejavu)
      expect writing.size >= 3.2 and right <= F64(width)
      expect writing.size <= writing.y and writing.y + writing.size / 4.0 <= F64(height)
      if page.writing.get(at + 1) is some(later) {
        expect later.y - later.size > writing.y or (later.y == writing.y and later.x > right)
      }

      if writing.text.ends_with(", continued") {
        expect at == 0 and writing.text == "Sheet {sheet}, continued"
      } else if writing.x < 70.0 {
        if writing.x == 1.0 { sheet += 1 }
        read_names.add(writing.text)
      } else {
        read_numbers.add(writing.text)
      }
    }
  }

  expect read_names.replace(" ", "") == names.replace(" ", "")
  expect read_numbers.replace(" ", "") == numbers
  pages.size
}

type Count = Int where 0 <= it <= 300
type Counts = List<(Count, Count)> where 1 <= it.size <= 8

test "lists run on to further pages, whole and at full size" (counts: Counts, is_upright: Bool) {
  (width, height) = if is_upright { (190, 277) } else { (277, 190) }
  _ = check_lists("red", counts.map(((small, large)) => (Int(small), Int(large))), width, height)
}

test "one size and color that's longer than a page runs on, and so do the lists of 200 blank sheets" {
  expect check_lists("red", [(3, 2000), (1, 1)], 190, 277) > 3
  expect check_lists("red", List.filled(200, (0, 0)), 277, 190) > 3
}

test "a color's long name is neither cut off nor shrunk" {
  name = each("mother of pearl ", "W", "貝", "<b>&").repeat(each(9, 1500))
  _ = check_lists(name.trim(), [(1, 40), (2, 0)], 190, 277)
}
