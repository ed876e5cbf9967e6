// What's written on a button of a sheet: its number, and under that its diameter. Lengths are in
// millimeters, and go from the button's center.
import markup
import vectors { vec2 }
import ./curves { Bounds, Vector }
import ./geometry { Length, in_mm, radius_in_mm }
import ./svg_parts { short }

// As a multiple of the font's size. The viewer chooses the font, so these allow for a large one.
const digit_width = 0.65
const digit_height = 0.73
const ascent = 0.93
const descent = 0.24
const line_gap = 0.2

data Line { text: Text, size: F64, baseline: F64 }
pub type Figures { number: Line, diameter: Line }

pub fn Figures.of(number: Int, diameter: Length) -> Figures {
  radius = radius_in_mm(diameter)
  written = in_mm(diameter)
  large = svg_parts.number_size(number, radius)
  small = min(0.65 * large, 1.7 * radius / F64(written.size))
  half_height = (large * (digit_height + line_gap) + small * digit_height) / 2.0
  Figures {
    number: Line { text: "{number}", size: large, baseline: large * digit_height - half_height },
    diameter: Line { text: written, size: small, baseline: half_height },
  }
}

// Where they are, on a button that's at `center`.
pub fn Figures.box(self, center: Vector) -> Bounds {
  half_width = max(@number.width(), @diameter.width()) / 2.0
  Bounds {
    low: center + vec2(-half_width, @number.baseline - ascent * @number.size),
    high: center + vec2(half_width, @diameter.baseline + descent * @diameter.size),
  }
}

fn Line.width(self) -> F64 { F64(@text.size) * digit_width * @size }

pub fn Figures.svg(self, ink: Str) -> List<Html> { [@number.svg(ink), @diameter.svg(ink)] }

fn Line.svg(self, ink: Str) -> Html {
  "<text y='{short(@baseline)}' font-size='{short(@size)}' fill='{ink}'>{@text}</text>"
}
