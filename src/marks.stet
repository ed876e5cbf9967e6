// The marks that sheets are laid together by. They're placed once, on the picture, so they coincide
// on every sheet that shows them. Lengths are in millimeters.
import markup
import vectors { vec2 }
import ./curves { Bounds, Vector }
import ./figures { Figures }
import ./geometry { mm }
import ./plan { Plan }
import ./sheets { Grid }
import ./svg_parts { short }

const full_radius = 3.0

// How far a mark keeps from the edge of a window, and how far apart the places are that it tries.
const inset = 0.5
const pitch = 0.25

pub data Mark { center: Vector, radius: F64 }

pub fn Mark.box(self) -> Bounds { Bounds { low: @center, high: @center }.grown(@radius) }

// Each shared corner of a window gets two. So an overlap has marks at both its ends, and so does
// the square where four sheets meet.
pub fn place(plan: Plan, grid: Grid) -> List<Mark> {
  var taken = List<Bounds>(), marks = List<Mark>()
  for at, button in plan.buttons {
    center = button.disc.center.vector() / F64(mm)
    taken.push(Figures.of(at + 1, button.disc.diameter).box(center))
  }

  for square in shared_corners(grid) {
    for direction in [1.0, -1.0] {
      mark = roomiest(square.grown(-inset), direction, taken)
      marks.push(mark)
      taken.push(mark.box())
    }
  }

  marks
}

// They're squares, as wide as the overlap.
fn shared_corners(grid: Grid) -> List<Bounds> {
  side = F64(grid.across.overlap / mm)
  var squares = List<Bounds>()
  for row in 0..=grid.down.count {
    for column in 0..=grid.across.count {
      if 0 < column < grid.across.count or 0 < row < grid.down.count {
        low = vec2(F64(grid.across.start(column) / mm), F64(grid.down.start(row) / mm))
        squares.push(Bounds { low, high: low + vec2(side, side) })
      }
    }
  }

  squares
}

// The largest mark in the square that keeps off what's taken. On a tie it's toward the top left, or
// the bottom right if `direction` is -1.
fn roomiest(square: Bounds, direction: F64, taken: [Bounds]) -> Mark {
  near = taken.filter(box => box.meets(square))
  start = if direction > 0.0 { square.low } else { square.high }
  steps = (square.size().x / pitch).to_int() else panic("an overlap is at most 100 mm")
  var best = Mark { center: start, radius: 0.0 }
  for row in 1..steps {
    y = start.y + direction * F64(row) * pitch
    beside = near.filter(box => box.low.y - full_radius < y < box.high.y + full_radius)
    for column in 1..steps {
      center = vec2(start.x + direction * F64(column) * pitch, y)
      to_edge = F64(min(min(row, steps - row), min(column, steps - column))) * pitch
      var radius = min(full_radius, to_edge)
      for box in beside {
        if radius <= best.radius { break }
        radius = min(radius, (center - center.max(box.low).min(box.high)).length())
      }

      if radius > best.radius { best = Mark { center, radius } }
    }
  }

  if best.radius == 0.0 {
    panic("figures cover under half of a button, so there's room between")
  }

  best
}

// A disc in black and white quarters, which shows on any color and has an exact center.
pub fn Mark.svg(self) -> Html {
  r = short(@radius * 0.94)
  """
    <g class="mark" transform="translate({@center.x} {@center.y})"><circle r="{r}" fill="white" stroke="black" stroke-width="{short(@radius * 0.1)}"/><path d="M0 {-r}A{r} {r} 0 0 1 {r} 0H{-r}A{r} {r} 0 0 0 0 {r}z"/></g>

    """
}
