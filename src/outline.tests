import ./samples { frame, hole_or_refusal, in_svg, point, refusal }

test "an editor's file is scaled to the width, without its hidden parts" {
  svg = """
    <?xml version="1.0" encoding="UTF-8"?>
    <!DOCTYPE svg PUBLIC "-//W3C//DTD SVG 1.1//EN" "svg11.dtd">
    <svg width="210mm" viewBox="0 0 210 297" xmlns="http://www.w3.org/2000/svg">
      <title>Frame</title>
      <sodipodi:namedview id="view"/>
      <defs><clipPath><rect width="900" height="900"/></clipPath></defs>
      <g style="fill:red; display: none"><text>Sketch</text></g>
      <g transform="translate(-7 3)">
        <g transform="scale(2)"><rect width="10px" height="10"></rect></g>
        <polygon points="7,7 13,7 13,13 7,13"/>
      </g>
    </svg>
    """
  expect parse(svg, 10_000) == frame()
}

test "a second loop in a path is a hole" {
  shape = parse(in_svg("<path d='M0 0H9V9H0z M3 3H6V6H3z'/>"), 9000)
  expect shape.surrounds(point(10, 45)) and not shape.surrounds(point(45, 45))
}

test refusal {
  "hare"                                => "it isn't a complete SVG drawing"
  "<svg><circle r='1'/>"                => "it isn't a complete SVG drawing"
  "<svg><circle r='0'/></svg>"          => "it has no shapes"
  "<svg><path d='M0 0H5'/></svg>"       => "its shapes have no area"
  "<svg><path d='M0 0H5V'/></svg>"      => "in a <path>: expected a number"
  "<svg><path d='M0 0H1e300V5'/></svg>" => "it has a number that's too large"
  "<svg><path d='M0 0H1V1001'/></svg>"  => "at this width it would be over 100 m tall"
  "<svg><circle r='5%'/></svg>"         => "in a <circle>: r has to be a number with no unit"
  "<svg><use href='#ear'/></svg>"       => "a <use> in the drawing has to be converted to a path first"
  "<svg><svg x='5'></svg></svg>"        => "a <svg> in the drawing has to be converted to a path first"
}

test hole_or_refusal {
  "<svg:circle cx='10' cy='10' r='3'/>"                                     => "hole"
  "</g><circle cx='10' cy='10' r='3'/>"                                     => "its </g> doesn't match the <svg> that's open"
  "<flowRoot><flowRegion><rect width='12' height='12'/></flowRegion></flowRoot>" => "a <flowroot> in the drawing has to be converted to a path first"
  "<circle r='3' style='transform:translate(10px,10px)'/>"                  => "in a <circle>: only a plain transform attribute can move a shape, and not a style with transform"
  "<circle r='3' transform='rotate(180)' transform-origin='5 5'/>"          => "in a <circle>: only a plain transform attribute can move a shape, and not a style with transform-origin"
  "<circle cx='10' cy='10' r='3' transform='none' transform-origin='5 5'/>" => "hole"
}
