import ./printed { numbers_of, pages_of }
import ./samples { plan_of }

test "the page after the sheets has a map of them over the silhouette, and then the lists" {
  (across, down) =
    each((100, 100), (530, 500), (2400, 3400), (52_415, 100), (100, 49_415), (700, 9000))
  plan = plan_of(across * mm, down * mm, [])
  grid = sheets.cut(plan, :a4)
  pages = pages_of(plan)
  page = pages[grid.count()]
  expect page.texts()[0] == "Map of the sheets: {grid.summary()}"
  expect page.tags.any(tag => tag.get("d") == svg_parts.path_of(plan.shape.edges))

  windows = page.tags.filter(tag => tag.name == "rect").map(tag => {
    ["x", "y", "width", "height"].map(name => numbers_of(tag, name)[0])
  })

  expect windows == pages[..grid.count()].map(sheet => sheet.window)

  placement = page.of_class("map")[0].get("transform") else ""
  scale = placement.trim_prefix("translate(1 8) scale(").trim_suffix(")").to_float()
    else panic("{placement}")
  for at, window in windows {
    (left, top_edge) = (1.0 + window[0] * scale, 8.0 + window[1] * scale)
    (right, bottom) = (left + window[2] * scale, top_edge + window[3] * scale)
    expect right + 0.1 <= pages[0].window[2] and bottom + 0.1 <= pages[0].window[3] + 15.0

    number = page.writing[at + 1]
    half_width = 0.35 * number.size * F64(number.text.size)
    expect number.text == "{at + 1}"
    expect left < number.x - half_width and number.x + half_width < right
    expect top_edge < number.y - 0.73 * number.size and number.y < bottom
    expect page.writing[windows.size + 1..].all(line => line.y - line.size > bottom)
  }

  expect pages[grid.count()..].flat_map(each => each.texts())[windows.size + 1]
    == "Sheet 1: 0 buttons"
}

test "the map still shows a sheet that's left out, with its number, and crosses it out" {
  plan = plan_of(530_00, 500_00, [])
  (whole, map) = (pages_of(plan)[6], pages_of(plan, left_out: [2, 3])[4])
  expect map.writing[..7] == whole.writing[..7]
  expect map.tags.filter(tag => tag.name == "rect") == whole.tags.filter(tag => tag.name == "rect")
  expect map.of_class("cross").map(tag => tag.get("d") else "")
    == ["M350 0L540 262M540 0L350 262", "M0 247L190 509M190 247L0 509"]
  expect whole.of_class("cross").is_empty()
}
