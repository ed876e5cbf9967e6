import ./outline
import ./samples { frame, framed, in_svg, refusal }

const cut_refusal = "a clip or a mask may cut a <rect>, so it has to be applied or removed first"

test "a hole that's cut by a mask or a clip isn't filled in" {
  cut = each(
    "<mask id='a'><rect width='20' height='20' fill='white'/><circle cx='10' cy='10' r='3'/></mask><g mask='url(#a)'>",
    "<clipPath id='a'><path d='M0 0H20V20H0z M7 7V13H13V7z'/></clipPath><g style='clip-path:url(#a)'>",
  )
  expect refusal(in_svg("{cut}<rect width='20' height='20'/></g>")) == cut_refusal
}

type Margin = Int where -2 <= it <= 9

// Editors often clip a whole drawing to its page, which is harmless.
test "a clipped drawing is read whole if the clip cuts nothing, and is refused otherwise" (
  margins: [Margin; 4],
  shift: i8,
  turn: u8,
  is_defined_first: Bool,
) {
  [left, top, right, bottom] = margins
  box = each(
    "<rect x='{shift - left}' y='{-top}' width='{20 + left + right}' height='{20 + top + bottom}'",
    "<path d='M{shift - left} {-top}V{20 + bottom}h{20 + left + right}V{-top}'",
  )
  clip = "<defs><clipPath id='Page'>{box} transform='translate({-Int(shift)})'/></clipPath></defs>"
  clipped = "<g transform='rotate({turn})' clip-path='url(#Page)'><g>{framed}</g></g>"
  svg = in_svg(if is_defined_first { clip + clipped } else { clipped + clip })
  if margins.all(margin => margin >= 0) {
    expect outline.parse(svg, 10_000)
      == outline.parse(in_svg("<g transform='rotate({turn})'>{framed}</g>"), 10_000)
  } else {
    expect refusal(svg) == cut_refusal
  }
}

// Such a box ends a rounding error away from where it starts.
test "a page's clip is accepted wherever its corners fall" (left: u8, top: u8) {
  box = "<rect x='-0.{left}' y='-0.{top}' width='210.3' height='297.7'/>"
  svg = in_svg("<clipPath id='a'>{box}</clipPath><g clip-path='url(#a)'>{framed}</g>")
  expect outline.parse(svg, 10_000) == frame()
}

test "a mask or a clip on something that's ignored does no harm" {
  ignored = "<g mask='url(#a)' clip-path='url(#b)'><image href='a.png'/><path d='M5 5H60'/></g>"
  expect outline.parse(in_svg("{ignored}<g mask='none' clip-path='none'>{framed}</g>"), 10_000)
    == frame()
}
