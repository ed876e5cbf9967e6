// Reads the `d` attribute of an SVG path, and the lists of numbers in other attributes.
import scan { Scanner }
import vectors { vec2 }
import ./curves { Arc, Contour, Curve, Vector }

const digits = ascii_set("0123456789")
const separators = ascii_set(" \t\r\n,")

pub fn parse(text: Str) -> List<Contour> {
  var input = scan.new(text), pen = Pen {}, command: Char? = none
  while has_more(edit input) {
    start = input.offset()
    if input.peek() is some(letter) and letter is 'a'..='z' | 'A'..='Z' { command = input.next() }

    letter = command else fail input.error_at(start, "expected a command")
    pen.obey(letter, edit input)

    // A command repeats for as long as numbers follow it, and a move repeats as a line.
    command = match letter {
      'M' => 'L'
      'm' => 'l'
      'Z' | 'z' => none
      else => letter
    }
  }

  pen.lift()
  pen.finished
}

pub fn numbers(text: Str) -> List<F64> {
  var input = scan.new(text), found = List<F64>()
  while has_more(edit input) { found.push(number(edit input)) }
  found
}

// `cubic_control` and `quadratic_control` are the last control point of the previous command, if
// it was of that kind. A smooth curve mirrors it.
type Pen {
  at: Vector = vec2(0.0, 0.0),
  start: Vector = vec2(0.0, 0.0),
  cubic_control: Vector? = none,
  quadratic_control: Vector? = none,
  contour: Contour = [],
  finished: List<Contour> = [],
}

fn Pen.obey(edit self, command: Char, edit input: Scanner) {
  origin = if command is 'a'..='z' { @at } else { vec2(0.0, 0.0) }
  smooth_cubic = @at * 2.0 - (@cubic_control.take() else @at)
  smooth_quadratic = @at * 2.0 - (@quadratic_control.take() else @at)
  letter = command.lower_ascii()
  match letter {
    'm' => {
      @lift()
      @start = origin + pair(edit input)
      @at = @start
    }
    'z' => {
      @lift()
      @at = @start
    }
    'l' => @draw(curves.line(@at, origin + pair(edit input)))
    'h' => @draw(curves.line(@at, vec2(origin.x + number(edit input), @at.y)))
    'v' => @draw(curves.line(@at, vec2(@at.x, origin.y + number(edit input))))
    'c' | 's' => {
      first = if letter == 'c' { origin + pair(edit input) } else { smooth_cubic }
      second = origin + pair(edit input)
      @draw(Curve { from: @at, first, second, to: origin + pair(edit input) })
      @cubic_control = second
    }
    'q' | 't' => {
      control = if letter == 'q' { origin + pair(edit input) } else { smooth_quadratic }
      @draw(curves.quadratic(@at, control, origin + pair(edit input)))
      @quadratic_control = control
    }
    'a' => {
      radii = pair(edit input)
      tilt = curves.direction(number(edit input).to_radians())
      arc = Arc { radii, tilt, is_large: flag(edit input), is_clockwise: flag(edit input) }
      to = origin + pair(edit input)
      @contour.append(arc.between(@at, to))
      @at = to
    }
    else => fail input.error_at(input.offset() - 1, "unknown command {command}")
  }
}

fn Pen.draw(edit self, curve: Curve) {
  @contour.push(curve)
  @at = curve.to
}

fn Pen.lift(edit self) {
  if not @contour.is_empty() { @finished.push(replace(edit @contour, [])) }
}

fn has_more(edit input: Scanner) -> Bool {
  input.skip_while(separators)
  not input.is_at_end()
}

// Numbers need nothing between them where the next one's start is plain, as in "1-2" or ".5.5".
fn number(edit input: Scanner) -> F64 {
  input.skip_while(separators)
  start = input.offset()
  _ = input.eat("-") or input.eat("+")
  input.skip_while(digits)
  if input.eat(".") { input.skip_while(digits) }
  if input.eat("e") or input.eat("E") {
    _ = input.eat("-") or input.eat("+")
    input.skip_while(digits)
  }

  input.text_since(start).to_float() else fail input.error_at(start, "expected a number")
}

fn pair(edit input: Scanner) -> Vector { vec2(number(edit input), number(edit input)) }

fn flag(edit input: Scanner) -> Bool {
  input.skip_while(separators)
  if input.eat("1") { return true }
  if input.eat("0") { return false }
  fail input.error("expected 0 or 1")
}
