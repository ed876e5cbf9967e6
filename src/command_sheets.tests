// Runs the command with --sheets, and then with --skip-blank too.
import server/scenarios { CommandResult, read_file, run_command, write_file }
import ./main { command, refused, run_drawing, with_tool }

const to_sheets = "--sheets sheets.html"
const square = "<svg><rect width='100' height='100'/></svg>"

test "a wide picture goes sideways, and a button that stays in the jar doesn't widen the overlap"
    with scenarios {
  with_tool(() => {
    result = run_drawing(
      "<svg><rect width='277' height='100'/></svg>",
      "10,red,200\n120,navy,1",
      "-w 277 {to_sheets}",
    )
    expect result == CommandResult {
      stdout: """
         mm  color  had  used  left
         10  red    200   200     0
        120  navy     1     0     1
             total  201   200     1

        Buttons by stage: narrow parts 0, edge 68, filling 132.
        Sheets: 1 across, 1 down, A4 sideways, overlap 15 mm.
        Buttons by sheet: 200.

        """,
    }
  })
}

test "a sheet that no button belongs to is kept, without --skip-blank" with scenarios {
  with_tool(() => {
    result = run_drawing(square, "12,red,300", "-w 190.01 --sheet-size a4 {to_sheets}")
    expect result == CommandResult {
      stdout: """
        mm  color  had  used  left
        12  red    300   209    91
            total  300   209    91

        Buttons by stage: narrow parts 0, edge 56, filling 153.
        Sheets: 2 across, 1 down, A4 upright, overlap 15 mm.
        Buttons by sheet: 209, 0.

        """,
    }
  })
}

test "sheets can be Letter, and overlap by the largest button" with scenarios {
  with_tool(() => {
    result = run_drawing(
      "<svg><circle r='50'/><circle r='15' fill='white'/></svg>",
      "11,red,200\n11,ivory,200\n18,navy,120\n27.5,gold,40",
      "-w 360 --sheet-size letter {to_sheets}",
    )
    expect result == CommandResult {
      stdout: """
          mm  color  had  used  left
          11  red    200    88   112
          11  ivory  200    88   112
          18  navy   120   120     0
        27.5  gold    40    40     0
              total  560   336   224

        Buttons by stage: narrow parts 0, edge 111, filling 225.
        Sheets: 2 across, 2 down, Letter upright, overlap 28 mm.
        Buttons by sheet: 119, 103, 62, 52.

        """,
    }
  })
}

test "the lines about sheets come after the advice" with scenarios {
  with_tool(() => {
    result = run_drawing(square, "20,red,60", "-w 400 {to_sheets}")
    expect result == CommandResult {
      stdout: """
        mm  color  had  used  left
        20  red     60    60     0
            total   60    60     0

        Buttons by stage: narrow parts 0, edge 60, filling 0.
        The jar ran out with 12% of the picture covered. Try --width 162.
        Sheets: 3 across, 2 down, A4 upright, overlap 20 mm.
        Buttons by sheet: 9, 8, 14, 13, 9, 7.

        """,
    }
  })
}

test "too many sheets, or too wide an overlap, save neither file" with scenarios {
  with_tool(() => {
    expect run_drawing(square, "10,red,200", "-w 3000 {to_sheets}")
      == refused(2, "the picture needs over 200 sheets")
    expect run_drawing(square, "100.01,red,1", "-w 150 {to_sheets}")
      == refused(2, "the largest button would make the sheets overlap by over 100 mm")
    expect read_file("plan.svg") is none and read_file("sheets.html") is none
  })
}

test "--sheet-size has to be a4 or letter, and needs --sheets" with scenarios {
  with_tool(() => {
    options = each(
      "--sheet-size a4",
      "--sheet-size letter",
      "--sheets sheets.html --sheet-size a3",
      "--sheets sheets.html --sheet-size A4",
    )
    result = run_command("{command} {options}")
    expect result.exit_code == 2 and result.stdout == "" and result.stderr.contains("--sheet-size")
    expect read_file("plan.svg") is none and read_file("sheets.html") is none
  })
}

test "sheets replace an older file, and change neither the plan nor the list" with scenarios {
  with_tool(() => {
    (width, total) = each((9, 0), (15, 1))
    plain = run_command("tile.svg tin.csv -w {width} -o plain.svg")
    write_file("sheets.html", "older sheets")
    expect run_command("tile.svg tin.csv -w {width} -o plan.svg --sheets sheets.html")
      == CommandResult {
        stdout: "{plain.stdout}Sheets: 1 across, 1 down, A4 upright, overlap 15 mm.\nButtons by sheet: {total}.\n",
      }

    expect read_file("plan.svg") == read_file("plain.svg")
    expect (read_file("sheets.html") else "").contains("Sheet 1 of 1")
  })
}

test "the sheets never replace an input or the plan" with scenarios {
  with_tool(() => {
    name = each("tile.svg", "tin.csv", "plan.svg")
    if each(true, false) { write_file("plan.svg", "an older plan") }
    write_file("folder/note", "")
    before = (read_file(name), read_file("plan.svg"))
    expect run_command("{command} --sheets {each("", "./", "folder/../")}{name}")
      == refused(2, "the sheets would overwrite {name}")
    expect (read_file(name), read_file("plan.svg")) == before
  })
}

test "the sheets never replace a new plan whose name differs only in case, if the disk ignores that"
    with scenarios {
  with_tool(() => {
    scenarios.main_host().edit_disk(disk => { disk.ignores_case = true })
    expect run_command("{command} --sheets PLAN.svg")
      == refused(2, "the sheets would overwrite plan.svg")
    expect read_file("plan.svg") is none and read_file("PLAN.svg") is none
  })
}

test "it exits with 3 and prints no list if the sheets can't be written" with scenarios {
  with_tool(() => {
    write_file("folder/note", "")
    result = run_command("{command} --sheets {each("nowhere/sheets.html", "folder", "tin.csv/a")}")
    expect result.exit_code == 3 and result.stdout == ""
  })
}

// Checks the last three lines, and that the file has just these sheets and their lists.
fn check_skipping(svg: Str, width: Int, lines: [Str; 3], saved: [Int]) {
  whole = run_drawing(svg, "20,red,400", "-w {width} {to_sheets}")
  plan = read_file("plan.svg")
  result = run_drawing(svg, "20,red,400", "-w {width} --skip-blank {to_sheets}")
  expect result == CommandResult { stdout: "{whole.stdout}{lines[2]}\n" }
  expect result.stdout.ends_with("\n{lines.join("\n")}\n") and read_file("plan.svg") == plan

  file = read_file("sheets.html") else panic("it's saved")
  numbers = List.filled_by(9, at => at + 1)
  expect numbers.filter(number => file.contains(">Sheet {number} of ")) == saved
  expect numbers.filter(number => file.contains(">Sheet {number}: ")) == saved
}

test "--skip-blank leaves out the middle of a frame, and the inside of a corner" with scenarios {
  with_tool(() => {
    check_skipping(
      "<svg><rect width='520' height='740'/><rect x='50' y='50' width='420' height='640'/></svg>",
      520,
      [
        "Sheets: 3 across, 3 down, A4 upright, overlap 20 mm.",
        "Buttons by sheet: 38, 16, 39, 24, 0, 24, 38, 17, 36.",
        "Sheets left out: 5.",
      ],
      saved: [1, 2, 3, 4, 6, 7, 8, 9],
    )
    check_skipping(
      "<svg><path d='M460 0H520V740H0V680H460z'/></svg>",
      520,
      [
        "Sheets: 3 across, 3 down, A4 upright, overlap 20 mm.",
        "Buttons by sheet: 0, 0, 37, 0, 0, 36, 25, 26, 50.",
        "Sheets left out: 1, 2, 4, 5.",
      ],
      saved: [3, 6, 7, 8, 9],
    )
  })
}

test "a sheet that shows only a bare part of the outline is left out" with scenarios {
  with_tool(() => {
    check_skipping(
      "<svg><path d='M0 0H150V98H340V102H150V200H0z'/></svg>",
      340,
      [
        "Sheets: 2 across, 1 down, A4 upright, overlap 20 mm.",
        "Buttons by sheet: 70, 0.",
        "Sheets left out: 2.",
      ],
      saved: [1],
    )
  })
}

test "a blank sheet that joins the two ends of a bar is saved, and isn't named" with scenarios {
  with_tool(() => {
    check_skipping(
      "<svg><path d='M0 0H150V98H380V0H530V200H380V102H150V200H0z'/></svg>",
      530,
      [
        "Sheets: 3 across, 1 down, A4 upright, overlap 20 mm.",
        "Buttons by sheet: 70, 0, 68.",
        "Sheets left out: none.",
      ],
      saved: [1, 2, 3],
    )
  })
}

test "no sheet is left out if no button fits" with scenarios {
  with_tool(() => {
    check_skipping(
      "<svg><rect width='500' height='10'/></svg>",
      500,
      [
        "Sheets: 2 across, 1 down, A4 sideways, overlap 15 mm.",
        "Buttons by sheet: 0, 0.",
        "Sheets left out: none.",
      ],
      saved: [1, 2],
    )
  })
}

test "blank sheets count toward the limit of 200" with scenarios {
  with_tool(() => {
    expect run_drawing(square, "10,red,1", "-w 3000 --skip-blank {to_sheets}")
      == refused(2, "the picture needs over 200 sheets")
  })
}

test "--skip-blank needs --sheets" with scenarios {
  with_tool(() => {
    result = run_command("{command} --skip-blank")
    expect result.exit_code == 2 and result.stdout == ""
    expect result.stderr.contains("--skip-blank needs --sheets") and read_file("plan.svg") is none
  })
}
