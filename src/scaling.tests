import vectors { vec2 }
import ./outline { parse }

test "a circle's edges stay within the tolerance, however large it's made" {
  width = each(1000, 30_000, max_length)
  body = each(
    "<circle cx='9' cy='4' r='3'/>",
    "<ellipse rx='1' ry='2' transform='scale(2 1)'/>",
    "<rect width='8' height='8' rx='9'/>",
    "<path d='M0 0 a5 5 0 0 0 10 0 a5 5 0 0 0 -10 0'/>",
  )
  radius = F64(width) / 2.0
  for edge in parse("<svg>{body}</svg>", width).edges {
    middle = vec2(F64(edge.from.x + edge.to.x), F64(edge.from.y + edge.to.y)) * 0.5
    expect ((middle - vec2(radius, radius)).length() - radius).abs() <= curve_tolerance + 1.0
  }
}
