// Draws a small map of the sheets over the silhouette. One unit is a millimeter.
import markup
import ./geometry { mm }
import ./sheets { Grid, Window }
import ./silhouette { Silhouette }
import ./svg_parts { short }

const top = 8
const largest_scale = 0.15
const largest_font = 6.0

// It fits in the width and the height. Also returns where it ends.
pub fn draw(
  shape: Silhouette,
  grid: Grid,
  left_out: [Int],
  width: Int,
  height: Int,
) -> (Html, Int) {
  whole = grid.window(grid.count() - 1)
  fitting =
    min(F64(width - 2) / F64(whole.right / mm), F64(height - top - 1) / F64(whole.bottom / mm))
  scale = min(largest_scale, (fitting * 1e6).floor() / 1e6)
  on_map = scale / F64(mm)

  // A number has to keep clear of those beside it and below it.
  digits = F64("{grid.count()}".size)
  room = min(F64(grid.across.start(1)) / digits, F64(grid.down.start(1))) * on_map
  font_size = short(min(largest_font, room))

  var windows = List<Html>(), numbers = List<Html>()
  for sheet in 0..grid.count() {
    window = grid.window(sheet)
    windows.push(
      "<rect x='{window.left / mm}' y='{window.top / mm}' width='{grid.across.window / mm}' height='{grid.down.window / mm}'/>\n"
    )
    x = F64(window.left + window.right) / 2.0 * on_map
    y = F64(window.top + window.bottom) / 2.0 * on_map + font_size * 0.36
    numbers.push(
      "<text x='{short(1.0 + x)}' y='{short(F64(top) + y)}' font-size='{font_size}'>{sheet + 1}</text>\n"
    )
  }

  crosses = left_out.map(sheet => cross_over(grid.window(sheet)))
  map: Html = """
    <text x="1" y="4" font-size="4" font-weight="bold">Map of the sheets: {grid.summary()}</text>
    <g class="map" transform="translate(1 {top}) scale({scale})" stroke-width="{short(0.2 / scale)}" stroke-linejoin="round">
    <path d="{svg_parts.path_of(shape.edges)}" fill="#d9d2c3" fill-rule="evenodd" stroke="#555"/>
    <g fill="none" stroke="#2a62a8">
    {windows}</g>{crosses}</g>
    <g text-anchor="middle" font-weight="bold">
    {numbers}</g>

    """
  depth = (F64(whole.bottom) * on_map).ceil().to_int() else panic("it fits on the page")
  (map, top + depth)
}

fn cross_over(window: Window) -> Html {
  (left, right) = (window.left / mm, window.right / mm)
  (upper, lower) = (window.top / mm, window.bottom / mm)
  "<path class='cross' d='M{left} {upper}L{right} {lower}M{right} {upper}L{left} {lower}' fill='none' stroke='#c0392b'/>\n"
}
