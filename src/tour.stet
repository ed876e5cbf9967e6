// A Hilbert curve, which visits every point, and finishes each neighborhood before it moves on.
import ./geometry { Point }

// The curve fills a square of 2^24 units, which is more than the largest silhouette.
const levels = 24

// How far along the curve the point is.
pub fn position(point: Point) -> Int {
  var x = Int(point.x), y = Int(point.y), distance = 0
  for level in reverse 0..levels {
    half = 1 << level
    (is_right, is_lower) = (x >= half, y >= half)
    (x, y) = (x % half, y % half)
    quarter = match (is_right, is_lower) {
      (false, false) => 0
      (false, true) => 1
      (true, true) => 2
      (true, false) => 3
    }

    // The curve's first and last quarters are mirrored, so that they join the other two.
    if quarter == 0 { (x, y) = (y, x) }
    if quarter == 3 { (x, y) = (half - 1 - y, half - 1 - x) }
    distance = distance * 4 + quarter
  }

  distance
}

test "each step of the tour goes to a neighboring point" {
  points = List.filled_by(256, i => Point { x: i % 16, y: i / 16 }).sorted_by(position)
  for i in 1..points.size {
    expect (points[i].x - points[i - 1].x).abs() + (points[i].y - points[i - 1].y).abs() == 1
  }
}
