// These tests run the real main on a simulated machine.
import server/scenarios { CommandResult, check_all_or_nothing, read_file, run_command, write_file }
import ./samples { cross_drawing, hare_drawing, uneven_ears_drawing }

const tile = `<svg><g transform="scale(2)"><path d="M0 0h10v10q-5 1-10 0z"/></g></svg>`
const tin = "diameter,color,count,paint\n10,red,7,\n30,pearl,2,#f2ead8\n"
const command = "tile.svg tin.csv --width 15 -o plan.svg"

fn with_tool(scene: fn()) {
  scenarios.run(main, autostart: false, files: [("tile.svg", tile), ("tin.csv", tin)], scene)
}

fn refused(exit_code: Int, message: Str) -> CommandResult {
  CommandResult { exit_code, stderr: "buttons: {message}\n" }
}

test "it saves the plan, and lists what stays in the jar" with scenarios {
  with_tool(() => {
    expect run_command(command) == CommandResult {
      stdout: """
        mm  color  had  used  left
        10  red      7     1     6
        30  pearl    2     0     2
            total    9     1     8

        Buttons by stage: narrow parts 0, edge 1, filling 0.

        """,
    }

    expect (read_file("plan.svg") else "").contains("10 mm red: use 1, 6 left")
  })
}

test "it says when the picture is too small or too large for the jar" with scenarios {
  with_tool(() => {
    expect run_command("tile.svg tin.csv -w 9 -o plan.svg").stdout
      .ends_with("\nNo button fits. Try a larger --width.\n")

    // The buttons cover 1,963 square mm, and the tile is 10,333.
    expect run_command("tile.svg tin.csv -w 100 -o plan.svg").stdout
      .ends_with("\nThe jar ran out with 19% of the picture covered. Try --width 52.\n")
  })
}

test "--narrow says what counts as a narrow part" with scenarios {
  with_tool(() => {
    expect run_command("{command} --narrow 20").stdout.contains("narrow parts 1, edge 0")
  })
}

test "a mistake is named, and no plan is saved" with scenarios {
  with_tool(() => {
    write_file("empty.csv", "diameter,color,count\n")
    expect run_command("tile.svg empty.csv -w 24 -o plan.svg")
      == refused(1, "empty.csv: the jar has no buttons")
    expect run_command("tin.csv tile.svg -w 24 -o plan.svg")
      == refused(1, "tin.csv: it isn't a complete SVG drawing")
    expect run_command("x.svg tin.csv -w 24 -o plan.svg")
      == refused(2, `"x.svg": no such file or folder`)
    expect run_command("tile.svg tin.csv -w 0 -o plan.svg").exit_code == 2
    expect run_command("tile.svg tin.csv -w 24 -o nowhere/plan.svg").exit_code == 3
    expect read_file("plan.svg") is none
  })
}

test "the plan never replaces an input" with scenarios {
  with_tool(() => {
    expect run_command("tile.svg tin.csv -w 24 -o ./tile.svg")
      == refused(2, "the plan would overwrite tile.svg")
    expect read_file("tile.svg") == tile
  })
}

test "whatever fails, the saved plan is the old one or the new one" with scenarios {
  with_tool(() => {
    write_file("plan.svg", "an older plan")
    check_all_or_nothing(command)
  })
}

test "the width that it suggests for a thin wreath takes the jar's buttons" with scenarios {
  with_tool(() => {
    (wreath, few) = ("<svg><circle r='100'/><circle r='90'/></svg>", "15,red,30")
    advice = run_drawing(wreath, few, "-w 400").stdout.cut_text("Try ").1 else ""
    again = run_drawing(wreath, few, advice.trim().trim_suffix("."))
    expect again.stdout.contains("total   30    30     0")
  })
}

// Each of the jar's rows is a diameter, a color and a count.
fn run_drawing(svg: Str, rows: Str = "10,red,200", options: Str = "-w 100") -> CommandResult {
  write_file("outline.svg", svg)
  write_file("jar.csv", "diameter,color,count\n{rows}\n")
  run_command("outline.svg jar.csv -o plan.svg {options}")
}

fn listed(edge: Int, filling: Int) -> CommandResult {
  used = edge + filling
  CommandResult {
    stdout: """
      mm  color  had  used  left
      10  red    200    {used}   {200 - used}
          total  200    {used}   {200 - used}

      Buttons by stage: narrow parts 0, edge {edge}, filling {filling}.

      """,
  }
}

test "a white background doesn't turn the picture inside out" with scenarios {
  with_tool(() => {
    expect run_drawing(
      `<svg><rect x="-50" y="-50" width="100" height="100" fill="white"/><circle r="40"/></svg>`
    ) == listed(edge: 27, filling: 40)

    expect run_drawing("""
      <svg viewBox="0 0 100 100"><rect width="100%" height="100%" fill="#FFF"/>
      <circle cx="50" cy="50" r="40"/><circle cx="50" cy="50" r="12" fill="white"/></svg>
      """)
      == listed(edge: 39, filling: 21)
  })
}

test "a head that's laid over a body is refused, and so is a hole that pokes out" with scenarios {
  with_tool(() => {
    advice = "overlap, so merge or subtract them first"
    expect run_drawing(`<svg><circle id="body" r="40"/><circle id="head" cx="40" r="40"/></svg>`)
      == refused(1, `outline.svg: a <circle id="body"> and a <circle id="head"> ` + advice)
    expect run_drawing(`<svg><circle r="40"/><circle cx="40" r="20" fill="white"/></svg>`)
      == refused(1, "outline.svg: a <circle> and a <circle> {advice}")
    expect read_file("plan.svg") is none
  })
}

test "a scrap beside the page doesn't shrink the picture" with scenarios {
  with_tool(() => {
    expect run_drawing("""
      <svg viewBox="0 0 100 100"><rect width="100" height="100"/>
      <rect x="300" width="5" height="5"/></svg>
      """)
      == listed(edge: 32, filling: 57)
  })
}

test "nor does a scrap that lies on the paper" with scenarios {
  with_tool(() => {
    expect run_drawing("""
      <svg viewBox="0 0 100 100"><rect x="-100" y="-100" width="500" height="300" fill="white"/>
      <rect width="100" height="100"/><rect x="300" width="5" height="5"/></svg>
      """)
      == listed(edge: 32, filling: 57)
  })
}

test "what lies on the paper is the picture, if only the paper is on the page" with scenarios {
  with_tool(() => {
    expect run_drawing("""
      <svg viewBox="0 0 100 100"><rect width="300" height="100" fill="white"/>
      <circle cx="200" cy="50" r="40"/></svg>
      """)
      == listed(edge: 27, filling: 40)
  })
}

test "a hole that CSS sizes or moves is refused" with scenarios {
  with_tool(() => {
    (hole, property) = each(
      (`cx="50" cy="50" fill="white" style="r:30px"`, "r"),
      (`cx="20" cy="20" r="15" style="translate:30px 30px"`, "translate"),
    )
    expect run_drawing(`<svg><rect width="100" height="100"/><circle ` + hole + "/></svg>")
      == refused(
        1,
        "outline.svg: a style sets {property} for a <circle>, but only attributes can size or move a shape",
      )
    expect read_file("plan.svg") is none
  })
}

test "a switch's second choice doesn't become a hole" with scenarios {
  with_tool(() => {
    expect run_drawing(
      `<svg><switch><rect width="100" height="100"/><circle cx="50" cy="50" r="30"/></switch></svg>`
    )
      == refused(
        1,
        "outline.svg: a <switch> has shapes in more than one choice, so delete all but one",
      )
    expect read_file("plan.svg") is none

    // Drawing programs export one with a single choice of shapes.
    expect run_drawing("""
      <svg viewBox="0 0 100 100" style="width:100px;height:100px"><switch>
      <foreignObject requiredExtensions="urn:example:editor" width="1" height="1"/>
      <g><rect width="50" height="100"/><rect x="50" width="50" height="100"/></g></switch></svg>
      """)
      == listed(edge: 44, filling: 46)
  })
}

const to_sheets = "--sheets sheets.html"
const square = "<svg><rect width='100' height='100'/></svg>"

test "a wide picture goes sideways, and a button that stays in the jar doesn't widen the overlap"
    with scenarios {
  with_tool(() => {
    result = run_drawing(
      "<svg><rect width='277' height='100'/></svg>",
      "10,red,200\n120,navy,1",
      "-w 277 {to_sheets}",
    )
    expect result == CommandResult {
      stdout: """
         mm  color  had  used  left
         10  red    200   200     0
        120  navy     1     0     1
             total  201   200     1

        Buttons by stage: narrow parts 0, edge 68, filling 132.
        Sheets: 1 across, 1 down, A4 sideways, overlap 15 mm.
        Buttons by sheet: 200.

        """,
    }
  })
}

test "a sheet that no button belongs to is kept, without --skip-blank" with scenarios {
  with_tool(() => {
    result = run_drawing(square, "12,red,300", "-w 190.01 --sheet-size a4 {to_sheets}")
    expect result == CommandResult {
      stdout: """
        mm  color  had  used  left
        12  red    300   209    91
            total  300   209    91

        Buttons by stage: narrow parts 0, edge 56, filling 153.
        Sheets: 2 across, 1 down, A4 upright, overlap 15 mm.
        Buttons by sheet: 209, 0.

        """,
    }
  })
}

test "sheets can be Letter, and overlap by the largest button" with scenarios {
  with_tool(() => {
    result = run_drawing(
      "<svg><circle r='50'/><circle r='15' fill='white'/></svg>",
      "11,red,200\n11,ivory,200\n18,navy,120\n27.5,gold,40",
      "-w 360 --sheet-size letter {to_sheets}",
    )
    expect result == CommandResult {
      stdout: """
          mm  color  had  used  left
          11  red    200    88   112
          11  ivory  200    88   112
          18  navy   120   120     0
        27.5  gold    40    40     0
              total  560   336   224

        Buttons by stage: narrow parts 0, edge 111, filling 225.
        Sheets: 2 across, 2 down, Letter upright, overlap 28 mm.
        Buttons by sheet: 119, 103, 62, 52.

        """,
    }
  })
}

test "the lines about sheets come after the advice" with scenarios {
  with_tool(() => {
    result = run_drawing(square, "20,red,60", "-w 400 {to_sheets}")
    expect result == CommandResult {
      stdout: """
        mm  color  had  used  left
        20  red     60    60     0
            total   60    60     0

        Buttons by stage: narrow parts 0, edge 60, filling 0.
        The jar ran out with 12% of the picture covered. Try --width 162.
        Sheets: 3 across, 2 down, A4 upright, overlap 20 mm.
        Buttons by sheet: 9, 8, 14, 13, 9, 7.

        """,
    }
  })
}

test "sheets replace an older file, and change neither the plan nor the list" with scenarios {
  with_tool(() => {
    (width, total) = each((9, 0), (15, 1))
    plain = run_command("tile.svg tin.csv -w {width} -o plain.svg")
    write_file("sheets.html", "older sheets")
    expect run_command("tile.svg tin.csv -w {width} -o plan.svg --sheets sheets.html")
      == CommandResult {
        stdout: "{plain.stdout}Sheets: 1 across, 1 down, A4 upright, overlap 15 mm.\nButtons by sheet: {total}.\n",
      }

    expect read_file("plan.svg") == read_file("plain.svg")
    expect (read_file("sheets.html") else "").contains("Sheet 1 of 1")
  })
}

test "too many sheets, or too wide an overlap, save neither file" with scenarios {
  with_tool(() => {
    expect run_drawing(square, "10,red,200", "-w 3000 {to_sheets}")
      == refused(2, "the picture needs over 200 sheets")
    expect run_drawing(square, "100.01,red,1", "-w 150 {to_sheets}")
      == refused(2, "the largest button would make the sheets overlap by over 100 mm")
    expect read_file("plan.svg") is none and read_file("sheets.html") is none
  })
}

test "--sheet-size has to be a4 or letter, and needs --sheets" with scenarios {
  with_tool(() => {
    options = each(
      "--sheet-size a4",
      "--sheet-size letter",
      "--sheets sheets.html --sheet-size a3",
      "--sheets sheets.html --sheet-size A4",
    )
    result = run_command("{command} {options}")
    expect result.exit_code == 2 and result.stdout == "" and result.stderr.contains("--sheet-size")
    expect read_file("plan.svg") is none and read_file("sheets.html") is none
  })
}

test "the sheets never replace an input or the plan" with scenarios {
  with_tool(() => {
    name = each("tile.svg", "tin.csv", "plan.svg")
    if each(true, false) { write_file("plan.svg", "an older plan") }
    write_file("folder/note", "")
    before = (read_file(name), read_file("plan.svg"))
    expect run_command("{command} --sheets {each("", "./", "folder/../")}{name}")
      == refused(2, "the sheets would overwrite {name}")
    expect (read_file(name), read_file("plan.svg")) == before
  })
}

test "nor a new plan whose name differs only in case, on a disk that ignores that" with scenarios {
  with_tool(() => {
    scenarios.main_host().edit_disk(disk => { disk.ignores_case = true })
    expect run_command("{command} --sheets PLAN.svg")
      == refused(2, "the sheets would overwrite plan.svg")
    expect read_file("plan.svg") is none and read_file("PLAN.svg") is none
  })
}

test "it exits with 3 and prints no list if the sheets can't be written" with scenarios {
  with_tool(() => {
    write_file("folder/note", "")
    result = run_command("{command} --sheets {each("nowhere/sheets.html", "folder", "tin.csv/a")}")
    expect result.exit_code == 3 and result.stdout == ""
  })
}

// Checks the last three lines, and that the file has just these sheets and their lists.
fn check_skipping(svg: Str, width: Int, lines: [Str; 3], saved: [Int]) {
  whole = run_drawing(svg, "20,red,400", "-w {width} {to_sheets}")
  plan = read_file("plan.svg")
  result = run_drawing(svg, "20,red,400", "-w {width} --skip-blank {to_sheets}")
  expect result == CommandResult { stdout: "{whole.stdout}{lines[2]}\n" }
  expect result.stdout.ends_with("\n{lines.join("\n")}\n") and read_file("plan.svg") == plan

  file = read_file("sheets.html") else panic("it's saved")
  numbers = List.filled_by(9, at => at + 1)
  expect numbers.filter(number => file.contains(">Sheet {number} of ")) == saved
  expect numbers.filter(number => file.contains(">Sheet {number}: ")) == saved
}

test "--skip-blank leaves out the middle of a frame, and the inside of a corner" with scenarios {
  with_tool(() => {
    check_skipping(
      "<svg><rect width='520' height='740'/><rect x='50' y='50' width='420' height='640'/></svg>",
      520,
      [
        "Sheets: 3 across, 3 down, A4 upright, overlap 20 mm.",
        "Buttons by sheet: 38, 16, 39, 24, 0, 24, 38, 17, 36.",
        "Sheets left out: 5.",
      ],
      saved: [1, 2, 3, 4, 6, 7, 8, 9],
    )
    check_skipping(
      "<svg><path d='M460 0H520V740H0V680H460z'/></svg>",
      520,
      [
        "Sheets: 3 across, 3 down, A4 upright, overlap 20 mm.",
        "Buttons by sheet: 0, 0, 37, 0, 0, 36, 25, 26, 50.",
        "Sheets left out: 1, 2, 4, 5.",
      ],
      saved: [3, 6, 7, 8, 9],
    )
  })
}

test "a sheet that shows only a bare part of the outline is left out" with scenarios {
  with_tool(() => {
    check_skipping(
      "<svg><path d='M0 0H150V98H340V102H150V200H0z'/></svg>",
      340,
      [
        "Sheets: 2 across, 1 down, A4 upright, overlap 20 mm.",
        "Buttons by sheet: 70, 0.",
        "Sheets left out: 2.",
      ],
      saved: [1],
    )
  })
}

test "a blank sheet that joins the two ends of a bar is saved, and isn't named" with scenarios {
  with_tool(() => {
    check_skipping(
      "<svg><path d='M0 0H150V98H380V0H530V200H380V102H150V200H0z'/></svg>",
      530,
      [
        "Sheets: 3 across, 1 down, A4 upright, overlap 20 mm.",
        "Buttons by sheet: 70, 0, 68.",
        "Sheets left out: none.",
      ],
      saved: [1, 2, 3],
    )
  })
}

test "no sheet is left out if no button fits" with scenarios {
  with_tool(() => {
    check_skipping(
      "<svg><rect width='500' height='10'/></svg>",
      500,
      [
        "Sheets: 2 across, 1 down, A4 sideways, overlap 15 mm.",
        "Buttons by sheet: 0, 0.",
        "Sheets left out: none.",
      ],
      saved: [1, 2],
    )
  })
}

test "blank sheets count toward the limit of 200" with scenarios {
  with_tool(() => {
    expect run_drawing(square, "10,red,1", "-w 3000 --skip-blank {to_sheets}")
      == refused(2, "the picture needs over 200 sheets")
  })
}

test "--skip-blank needs --sheets" with scenarios {
  with_tool(() => {
    result = run_command("{command} --skip-blank")
    expect result.exit_code == 2 and result.stdout == ""
    expect result.stderr.contains("--skip-blank needs --sheets") and read_file("plan.svg") is none
  })
}

test "a jar of one row and no header is told that it needs one" with scenarios {
  with_tool(() => {
    write_file("bare.csv", "9,red,10\n")
    expect run_command("tile.svg bare.csv -w 100 -o plan.svg") == refused(
      1,
      "bare.csv: the jar needs a header that names its columns: diameter, color and count",
    )
  })
}

test "a frame with no fill and a stroke of no width is hidden" with scenarios {
  with_tool(() => {
    expect run_drawing("""
      <svg viewBox="0 0 100 100">
      <rect width="100" height="100" style="fill:none;stroke:#000;stroke-width:0"/>
      <circle cx="50" cy="50" r="40"/></svg>
      """)
      == listed(edge: 27, filling: 40)
  })
}

test "a shape and its copy don't cancel out, if they're written in different ways" with scenarios {
  with_tool(() => {
    expect run_drawing("""
      <svg viewBox="0 0 100 100"><rect width="100" height="100"/>
      <circle cx="50" cy="50" r="30" fill="white"/>
      <path d="M20 50A30 30 0 0 1 80 50A30 30 0 0 1 20 50" fill="none" stroke="red"/></svg>
      """)
      == listed(edge: 53, filling: 10)

    expect run_drawing(
      `<svg viewBox="0 0 100 100"><rect width="100" height="100"/><path d="M0 0H50H100V100H0z"/></svg>`
    ) == listed(edge: 32, filling: 57)
  })
}

const hare_jar: Str = embed "../examples/jar.csv"

test "a ground line that was saved with rounded numbers doesn't shrink the picture" with scenarios {
  set_time_limit(120s)
  with_tool(() => {
    expect run_drawing("""
      <svg viewBox="0 0 100 100"><circle cx="50" cy="50" r="20"/>
      <path d="M0 10L33.333 13.333L100 20" fill="none" stroke="black"/></svg>
      """)
      == listed(edge: 27, filling: 40)

    ground = `<path d="M5 510C148.333 511.667 291.667 513.333 435 515" fill="none" stroke="black"/>`
    write_file("hare.svg", hare_drawing.replace("</svg>", "{ground}</svg>"))
    write_file("jar.csv", hare_jar)
    expect run_command("hare.svg jar.csv -w 360 -o plan.svg").stdout.ends_with(
      "total   514   480    34\n\nButtons by stage: narrow parts 169, edge 75, filling 236.\n"
    )
  })
}

test "a thin ear and a wide one take all of a small jar" with scenarios {
  with_tool(() => {
    expect run_drawing(uneven_ears_drawing, "5,red,50\n20,navy,5", "-w 300 --narrow 80")
      == CommandResult {
        stdout: """
          mm  color  had  used  left
           5  red     50    50     0
          20  navy     5     5     0
              total   55    55     0

          Buttons by stage: narrow parts 55, edge 0, filling 0.
          The jar ran out with 4% of the picture covered. Try --width 69.

          """,
      }
  })
}

test "a cross's arms take all of a small jar of two near sizes" with scenarios {
  with_tool(() => {
    expect run_drawing(cross_drawing, "11.4,red,30\n11.5,navy,29", "-w 400") == CommandResult {
      stdout: """
          mm  color  had  used  left
        11.4  red     30    30     0
        11.5  navy    29    29     0
              total   59    59     0

        Buttons by stage: narrow parts 59, edge 0, filling 0.
        The jar ran out with 22% of the picture covered. Try --width 221.

        """,
    }
  })
}
