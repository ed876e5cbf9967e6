// buttons OUTLINE JAR --width MM --out PLAN [--narrow MM]
//   [--sheets FILE [--sheet-size SIZE] [--skip-blank]]
//
// Exits with 1 for a mistake in the outline or the jar, with 2 for a wrong option, a file that
// can't be read or sheets that are refused, and with 3 if the output couldn't be written.
import cli
import file_details
import io
import system
import ./blanks
import ./booklet
import ./counting
import ./geometry { Millimeters, mm }
import ./jar
import ./layout
import ./marks
import ./outline
import ./plan { Plan }
import ./plan_svg
import ./report
import ./sheets { Grid, SheetSize }

// Packs a jar of buttons into a silhouette. Saves a numbered gluing plan, and lists what stays in
// the jar.
data Options {
  outline: cli.File,       // an SVG drawing of the silhouette and its holes
  jar: cli.File,           // a CSV file with the columns diameter, color and count
  width: Millimeters,      // how wide the finished silhouette is
  out: cli.File,           // where to save the plan, as SVG
  narrow: Millimeters?,    // parts thinner than this get the small buttons first
  sheets: cli.File?,       // also save the plan as HTML, to print on sheets and tape together
  sheet_size: SheetSize?,  // the paper for those sheets, which is a4 by default
  skip_blank: Bool,        // leave out the sheets that no button belongs to
}
  where sheet_size is none or sheets is not none, "--sheet-size needs --sheets",
    not skip_blank or sheets is not none, "--skip-blank needs --sheets"

Options is cli.Cli {
  outline as "OUTLINE"
  jar as "JAR"
  width as "-w --width MM"
  out as "-o --out PLAN"
  narrow as "--narrow MM"
  sheets as "--sheets FILE"
  sheet_size as "--sheet-size SIZE"
  skip_blank as "--skip-blank"
}

data Failure { exit_code: u8, message: Text }

fn read_input(file: cli.File, out: cli.File) -> Text {
  text = io.read_text(file.path()) catch e { fail Failure { exit_code: 2, message: "{e}" } }
  is_output = io.is_same_file(file.path(), out.path()) catch e {
    fail Failure { exit_code: 3, message: "{e}" }
  }

  if is_output {
    fail Failure { exit_code: 2, message: "the plan would overwrite {file.text()}" }
  }

  text
}

fn check_sheets_file(options: Options) {
  file = options.sheets else return
  for other in [options.outline, options.jar, options.out] {
    is_taken = are_one_file(file.path(), other.path()) catch e {
      fail Failure { exit_code: 3, message: "{e}" }
    }

    if is_taken { fail overwrite_of(other) }
  }
}

// Neither has to exist yet, and either may be a link to where the other will be.
fn are_one_file(first: Path, second: Path) -> Bool {
  if io.exists(first) or io.exists(second) { return io.is_same_file(first, second) }
  (one, other) = (file_details.resolve_link(first), file_details.resolve_link(second))
  io.is_within(one, other) and io.is_within(other, one)
}

// On a disk that ignores case, two new names only turn out to be one file once the plan is saved.
fn save_sheets(pages: Str, file: cli.File, out: cli.File) {
  if io.is_same_file(file.path(), out.path()) {
    io.remove(file_details.resolve_link(out.path()))
    fail overwrite_of(out)
  }

  io.save_or_print(file.path(), add => add(pages))
}

fn overwrite_of(file: cli.File) -> Failure {
  Failure { exit_code: 2, message: "the sheets would overwrite {file.text()}" }
}

fn cut_into_sheets(plan: Plan, size: SheetSize) -> Grid {
  sheets.cut(plan, size) catch refusal {
    message = match refusal {
      :overlap_too_wide =>
        "the largest button would make the sheets overlap by over {sheets.max_overlap / mm} mm"
      :too_many_sheets => "the picture needs over {sheets.max_sheets} sheets"
    }

    fail Failure { exit_code: 2, message }
  }
}

fn mistake_in(file: cli.File, message: Str) -> Failure {
  Failure { exit_code: 1, message: "{file.text()}: {message}" }
}

fn run(options: Options) {
  svg = read_input(options.outline, options.out)
  csv = read_input(options.jar, options.out)
  check_sheets_file(options)
  shape = outline.parse(svg, options.width.units) catch e {
    fail mistake_in(options.outline, e.message)
  }

  stock = jar.parse(csv) catch e { fail mistake_in(options.jar, e.message) }

  plan = layout.make(shape, stock, options.narrow.map(width => width.units))
  var listing = report.text(plan), pages = ""
  if options.sheets is not none {
    grid = cut_into_sheets(plan, options.sheet_size else :a4)
    lists = counting.lists(plan, grid)
    placed = marks.place(plan, grid)
    left_out: List<Int> = if options.skip_blank {
      blanks.to_leave_out(grid, lists, placed)
    } else {
      []
    }

    listing.add(report.of_sheets(grid, lists))
    if options.skip_blank { listing.add(report.of_left_out(left_out)) }
    pages = booklet.html(plan, grid, lists, placed, left_out)
  }

  {
    io.save_or_print(options.out.path(), add => add(plan_svg.draw(plan)))
    if options.sheets is some(file) { save_sheets(pages, file, options.out) }
    io.with_stdout(add => add(listing))
  } catch io.Error(e) {
    fail Failure { exit_code: 3, message: "{e}" }
  }
}

fn main() -> u8 {
  options = cli.read<Options>("buttons") catch e { return cli.report(e) }
  run(options) catch e {
    return io.report(e.exit_code, "buttons: {system.unquoted_line(e.message)}")
  }

  0
}
