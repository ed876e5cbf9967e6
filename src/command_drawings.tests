// Runs the command on drawings, to try which of their shapes are the picture.
import server/scenarios { CommandResult, read_file, run_command, write_file }
import ./main { refused, run_drawing, with_tool }
import ./samples { hare_drawing }

const hare_jar: Str = embed "../examples/jar.csv"

fn listed(edge: Int, filling: Int) -> CommandResult {
  used = edge + filling
  CommandResult {
    stdout: """
      mm  color  had  used  left
      10  red    200    {used}   {200 - used}
          total  200    {used}   {200 - used}

      Buttons by stage: narrow parts 0, edge {edge}, filling {filling}.

      """,
  }
}

test "a frame with no fill and a stroke of no width is hidden" with scenarios {
  with_tool(() => {
    expect run_drawing("""
      <svg viewBox="0 0 100 100">
      <rect width="100" height="100" style="fill:none;stroke:#000;stroke-width:0"/>
      <circle cx="50" cy="50" r="40"/></svg>
      """)
      == listed(edge: 27, filling: 40)
  })
}

test "a frame that a style sheet may hide is refused" with scenarios {
  with_tool(() => {
    expect run_drawing("""
      <svg viewBox="0 0 100 100"><style>#guides rect\{fill:none}</style>
      <g id="guides"><rect width="100" height="100"/></g><circle cx="50" cy="50" r="40"/></svg>
      """)
      == refused(
        1,
        "outline.svg: a <rect> may or may not be shown, so delete it, or save it with a plain fill and no conditions",
      )
  })
}

test "a hole that CSS sizes or moves is refused" with scenarios {
  with_tool(() => {
    (hole, property) = each(
      (`cx="50" cy="50" fill="white" style="r:30px"`, "r"),
      (`cx="20" cy="20" r="15" style="translate:30px 30px"`, "translate"),
    )
    expect run_drawing(`<svg><rect width="100" height="100"/><circle ` + hole + "/></svg>")
      == refused(
        1,
        "outline.svg: a style sets {property} for a <circle>, but only attributes can size or move a shape",
      )
    expect read_file("plan.svg") is none
  })
}

test "a scrap that CSS moves is refused, and so is a speck that it scales" with scenarios {
  with_tool(() => {
    (stray, property) = each(
      (`<circle cx="300" cy="50" r="5" style="translate:-250px"/>`, "translate"),
      (`<circle r="0.001" style="scale:999"/>`, "scale"),
    )
    expect run_drawing("<svg viewBox='0 0 100 100'><circle cx='50' cy='50' r='40'/>{stray}</svg>")
      == refused(
        1,
        "outline.svg: a style sets {property} for a <circle>, but only attributes can size or move a shape",
      )
  })
}

test "a switch's second choice doesn't become a hole" with scenarios {
  with_tool(() => {
    expect run_drawing(
      `<svg><switch><rect width="100" height="100"/><circle cx="50" cy="50" r="30"/></switch></svg>`
    )
      == refused(
        1,
        "outline.svg: a <switch> has shapes in more than one choice, so delete all but one",
      )
    expect read_file("plan.svg") is none

    // Drawing programs export one with a single choice of shapes.
    expect run_drawing("""
      <svg viewBox="0 0 100 100" style="width:100px;height:100px"><switch>
      <foreignObject requiredExtensions="urn:example:editor" width="1" height="1"/>
      <g><rect width="50" height="100"/><rect x="50" width="50" height="100"/></g></switch></svg>
      """)
      == listed(edge: 44, filling: 46)
  })
}

test "a line may be moved by CSS or be a switch's choice, and a scrap may be masked"
    with scenarios {
  with_tool(() => {
    expect run_drawing("""
      <svg viewBox="0 0 100 100"><switch>
      <path d="M0 10L33.333 13.333L100 20" style="translate:9px"/><circle cx="50" cy="50" r="40"/>
      </switch><circle cx="300" r="5" mask="url(#a)"/></svg>
      """)
      == listed(edge: 27, filling: 40)
  })
}

test "a ground line that was saved with rounded numbers doesn't shrink the picture" with scenarios {
  set_time_limit(120s)
  with_tool(() => {
    expect run_drawing("""
      <svg viewBox="0 0 100 100"><circle cx="50" cy="50" r="20"/>
      <path d="M0 10L33.333 13.333L100 20" fill="none" stroke="black"/></svg>
      """)
      == listed(edge: 27, filling: 40)

    ground = `<path d="M5 510C148.333 511.667 291.667 513.333 435 515" fill="none" stroke="black"/>`
    write_file("hare.svg", hare_drawing.replace("</svg>", "{ground}</svg>"))
    write_file("jar.csv", hare_jar)
    expect run_command("hare.svg jar.csv -w 360 -o plan.svg").stdout.ends_with(
      "total   514   480    34\n\nButtons by stage: narrow parts 169, edge 75, filling 236.\n"
    )
  })
}

test "a scrap beside the page doesn't shrink the picture" with scenarios {
  with_tool(() => {
    expect run_drawing("""
      <svg viewBox="0 0 100 100"><rect width="100" height="100"/>
      <rect x="300" width="5" height="5"/></svg>
      """)
      == listed(edge: 32, filling: 57)
  })
}

test "a scrap that lies on the paper doesn't shrink the picture" with scenarios {
  with_tool(() => {
    expect run_drawing("""
      <svg viewBox="0 0 100 100"><rect x="-100" y="-100" width="500" height="300" fill="white"/>
      <rect width="100" height="100"/><rect x="300" width="5" height="5"/></svg>
      """)
      == listed(edge: 32, filling: 57)
  })
}

test "a white background doesn't turn the picture inside out" with scenarios {
  with_tool(() => {
    expect run_drawing(
      `<svg><rect x="-50" y="-50" width="100" height="100" fill="white"/><circle r="40"/></svg>`
    ) == listed(edge: 27, filling: 40)

    expect run_drawing("""
      <svg viewBox="0 0 100 100"><rect width="100%" height="100%" fill="#FFF"/>
      <circle cx="50" cy="50" r="40"/><circle cx="50" cy="50" r="12" fill="white"/></svg>
      """)
      == listed(edge: 39, filling: 21)
  })
}

test "what lies on the paper is the picture, if only the paper is on the page" with scenarios {
  with_tool(() => {
    expect run_drawing("""
      <svg viewBox="0 0 100 100"><rect width="300" height="100" fill="white"/>
      <circle cx="200" cy="50" r="40"/></svg>
      """)
      == listed(edge: 27, filling: 40)
  })
}

test "a shape and its copy don't cancel out, if they're written in different ways" with scenarios {
  with_tool(() => {
    expect run_drawing("""
      <svg viewBox="0 0 100 100"><rect width="100" height="100"/>
      <circle cx="50" cy="50" r="30" fill="white"/>
      <path d="M20 50A30 30 0 0 1 80 50A30 30 0 0 1 20 50" fill="none" stroke="red"/></svg>
      """)
      == listed(edge: 53, filling: 10)

    expect run_drawing(
      `<svg viewBox="0 0 100 100"><rect width="100" height="100"/><path d="M0 0H50H100V100H0z"/></svg>`
    ) == listed(edge: 32, filling: 57)
  })
}

test "a copy of the paper that isn't white counts as a shape" with scenarios {
  with_tool(() => {
    expect run_drawing("""
      <svg viewBox="0 0 100 100"><rect width="100" height="100" fill="white"/>
      <rect width="100" height="100"/></svg>
      """)
      == listed(edge: 32, filling: 57)
  })
}

test "a head that's laid over a body is refused, and so is a hole that pokes out" with scenarios {
  with_tool(() => {
    advice = "overlap, so merge or subtract them first"
    expect run_drawing(`<svg><circle id="body" r="40"/><circle id="head" cx="40" r="40"/></svg>`)
      == refused(1, `outline.svg: a <circle id="body"> and a <circle id="head"> ` + advice)
    expect run_drawing(`<svg><circle r="40"/><circle cx="40" r="20" fill="white"/></svg>`)
      == refused(1, "outline.svg: a <circle> and a <circle> {advice}")
    expect read_file("plan.svg") is none
  })
}
