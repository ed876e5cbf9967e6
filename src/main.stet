// buttons OUTLINE JAR --width MM --out PLAN [--narrow MM]
//
// Exits with 1 for a mistake in the outline or the jar, with 2 for a wrong option or a file that
// can't be read, and with 3 if the output couldn't be written.
import cli
import io
import system
import ./drawing
import ./geometry { Millimeters }
import ./jar
import ./layout
import ./outline
import ./report

// Packs a jar of buttons into a silhouette. Saves a numbered gluing plan, and lists what stays in
// the jar.
data Options {
  outline: cli.File,     // an SVG drawing of the silhouette and its holes
  jar: cli.File,         // a CSV file with the columns diameter, color and count
  width: Millimeters,    // how wide the finished silhouette is
  out: cli.File,         // where to save the plan, as SVG
  narrow: Millimeters?,  // parts thinner than this get the small buttons first
}

Options is cli.Cli {
  outline as "OUTLINE"
  jar as "JAR"
  width as "-w --width MM"
  out as "-o --out PLAN"
  narrow as "--narrow MM"
}

data Failure { exit_code: u8, message: Text }

fn read_input(file: cli.File, out: cli.File) -> Text {
  text = io.read_text(file.path()) catch e { fail Failure { exit_code: 2, message: "{e}" } }
  is_output = io.is_same_file(file.path(), out.path()) catch e {
    fail Failure { exit_code: 3, message: "{e}" }
  }

  if is_output {
    fail Failure { exit_code: 2, message: "the plan would overwrite {file.text()}" }
  }

  text
}

fn mistake_in(file: cli.File, message: Str) -> Failure {
  Failure { exit_code: 1, message: "{file.text()}: {message}" }
}

fn run(options: Options) {
  svg = read_input(options.outline, options.out)
  csv = read_input(options.jar, options.out)
  shape = outline.parse(svg, options.width.units) catch e {
    fail mistake_in(options.outline, e.message)
  }

  stock = jar.parse(csv) catch e { fail mistake_in(options.jar, e.message) }

  plan = layout.make(shape, stock, options.narrow.map(width => width.units))
  {
    io.save_or_print(options.out.path(), add => add(drawing.svg(plan)))
    io.with_stdout(add => add(report.text(plan)))
  } catch e {
    fail Failure { exit_code: 3, message: "{e}" }
  }
}

fn main() -> u8 {
  options = cli.read<Options>("buttons") catch e { return cli.report(e) }
  run(options) catch e {
    return io.report(e.exit_code, "buttons: {system.unquoted_line(e.message)}")
  }

  0
}
