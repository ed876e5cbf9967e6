// These tests run the real main on a simulated machine.
import server/scenarios { CommandResult, check_all_or_nothing, read_file, run_command, write_file }

const tile = `<svg><g transform="scale(2)"><path d="M0 0h10v10q-5 1-10 0z"/></g></svg>`
const tin = "diameter,color,count,paint\n10,red,7,\n30,pearl,2,#f2ead8\n"
const command = "tile.svg tin.csv --width 15 -o plan.svg"

fn with_tool(scene: fn()) {
  scenarios.run(main, autostart: false, files: [("tile.svg", tile), ("tin.csv", tin)], scene)
}

fn refused(exit_code: Int, message: Str) -> CommandResult {
  CommandResult { exit_code, stderr: "buttons: {message}\n" }
}

test "it saves the plan, and lists what stays in the jar" with scenarios {
  with_tool(() => {
    expect run_command(command) == CommandResult {
      stdout: """
        mm  color  had  used  left
        10  red      7     1     6
        30  pearl    2     0     2
            total    9     1     8

        Buttons by stage: narrow parts 0, edge 1, filling 0.

        """,
    }

    expect (read_file("plan.svg") else "").contains("10 mm red: use 1, 6 left")
  })
}

test "it says when the picture is too small or too large for the jar" with scenarios {
  with_tool(() => {
    expect run_command("tile.svg tin.csv -w 9 -o plan.svg").stdout
      .ends_with("\nNo button fits. Try a larger --width.\n")

    // The buttons cover 1,963 square mm, and the tile is 10,333.
    expect run_command("tile.svg tin.csv -w 100 -o plan.svg").stdout
      .ends_with("\nThe jar ran out with 19% of the picture covered. Try --width 52.\n")
  })
}

test "--narrow says what counts as a narrow part" with scenarios {
  with_tool(() => {
    expect run_command("{command} --narrow 20").stdout.contains("narrow parts 1, edge 0")
  })
}

test "a mistake is named, and no plan is saved" with scenarios {
  with_tool(() => {
    write_file("empty.csv", "diameter,color,count\n")
    expect run_command("tile.svg empty.csv -w 24 -o plan.svg")
      == refused(1, "empty.csv: the jar has no buttons")
    expect run_command("tin.csv tile.svg -w 24 -o plan.svg")
      == refused(1, "tin.csv: it isn't a complete SVG drawing")
    expect run_command("x.svg tin.csv -w 24 -o plan.svg")
      == refused(2, `"x.svg": no such file or folder`)
    expect run_command("tile.svg tin.csv -w 0 -o plan.svg").exit_code == 2
    expect run_command("tile.svg tin.csv -w 24 -o nowhere/plan.svg").exit_code == 3
    expect read_file("plan.svg") is none
  })
}

test "the plan never replaces an input" with scenarios {
  with_tool(() => {
    expect run_command("tile.svg tin.csv -w 24 -o ./tile.svg")
      == refused(2, "the plan would overwrite tile.svg")
    expect read_file("tile.svg") == tile
  })
}

test "whatever fails, the saved plan is the old one or the new one" with scenarios {
  with_tool(() => {
    write_file("plan.svg", "an older plan")
    check_all_or_nothing(command)
  })
}

test "the width that it suggests for a thin wreath takes the jar's buttons" with scenarios {
  with_tool(() => {
    write_file("wreath.svg", "<svg><circle r='100'/><circle r='90'/></svg>")
    write_file("few.csv", "diameter,color,count\n15,red,30\n")
    advice = run_command("wreath.svg few.csv -w 400 -o plan.svg").stdout.cut_text("Try ").1 else ""
    again = run_command("wreath.svg few.csv {advice.trim().trim_suffix(".")} -o plan.svg")
    expect again.stdout.contains("total   30    30     0")
  })
}

// Runs a drawing at 100 mm, with 200 red buttons of 10 mm.
fn run_drawing(svg: Str) -> CommandResult {
  write_file("outline.svg", svg)
  write_file("red.csv", "diameter,color,count\n10,red,200\n")
  run_command("outline.svg red.csv -w 100 -o plan.svg")
}

fn listed(edge: Int, filling: Int) -> CommandResult {
  used = edge + filling
  CommandResult {
    stdout: """
      mm  color  had  used  left
      10  red    200    {used}   {200 - used}
          total  200    {used}   {200 - used}

      Buttons by stage: narrow parts 0, edge {edge}, filling {filling}.

      """,
  }
}

test "a white background doesn't turn the picture inside out" with scenarios {
  with_tool(() => {
    expect run_drawing(
      `<svg><rect x="-50" y="-50" width="100" height="100" fill="white"/><circle r="40"/></svg>`
    ) == listed(edge: 27, filling: 40)

    expect run_drawing("""
      <svg viewBox="0 0 100 100"><rect width="100%" height="100%" fill="#FFF"/>
      <circle cx="50" cy="50" r="40"/><circle cx="50" cy="50" r="12" fill="white"/></svg>
      """)
      == listed(edge: 39, filling: 21)
  })
}

test "a head that's laid over a body is refused, and so is a hole that pokes out" with scenarios {
  with_tool(() => {
    advice = "overlap, so merge or subtract them first"
    expect run_drawing(`<svg><circle id="body" r="40"/><circle id="head" cx="40" r="40"/></svg>`)
      == refused(1, `outline.svg: a <circle id="body"> and a <circle id="head"> ` + advice)
    expect run_drawing(`<svg><circle r="40"/><circle cx="40" r="20" fill="white"/></svg>`)
      == refused(1, "outline.svg: a <circle> and a <circle> {advice}")
    expect read_file("plan.svg") is none
  })
}

test "a scrap beside the page doesn't shrink the picture" with scenarios {
  with_tool(() => {
    expect run_drawing("""
      <svg viewBox="0 0 100 100"><rect width="100" height="100"/>
      <rect x="300" width="5" height="5"/></svg>
      """)
      == listed(edge: 32, filling: 57)
  })
}

test "nor does a scrap that lies on the paper" with scenarios {
  with_tool(() => {
    expect run_drawing("""
      <svg viewBox="0 0 100 100"><rect x="-100" y="-100" width="500" height="300" fill="white"/>
      <rect width="100" height="100"/><rect x="300" width="5" height="5"/></svg>
      """)
      == listed(edge: 32, filling: 57)
  })
}

test "a hole that CSS sizes or moves is refused" with scenarios {
  with_tool(() => {
    (hole, property) = each(
      (`cx="50" cy="50" fill="white" style="r:30px"`, "r"),
      (`cx="20" cy="20" r="15" style="translate:30px 30px"`, "translate"),
    )
    expect run_drawing(`<svg><rect width="100" height="100"/><circle ` + hole + "/></svg>")
      == refused(
        1,
        "outline.svg: a style sets {property} for a <circle>, but only attributes can size or move a shape",
      )
    expect read_file("plan.svg") is none
  })
}

test "a switch's second choice doesn't become a hole" with scenarios {
  with_tool(() => {
    expect run_drawing(
      `<svg><switch><rect width="100" height="100"/><circle cx="50" cy="50" r="30"/></switch></svg>`
    )
      == refused(
        1,
        "outline.svg: a <switch> has shapes in more than one choice, so delete all but one",
      )
    expect read_file("plan.svg") is none

    // Drawing programs export one with a single choice of shapes.
    expect run_drawing("""
      <svg viewBox="0 0 100 100" style="width:100px;height:100px"><switch>
      <foreignObject requiredExtensions="urn:example:editor" width="1" height="1"/>
      <g><rect width="50" height="100"/><rect x="50" width="50" height="100"/></g></switch></svg>
      """)
      == listed(edge: 44, filling: 46)
  })
}
