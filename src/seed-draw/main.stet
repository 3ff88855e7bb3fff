// seed-draw --minimum PLANTS [FILE]
//
// Exits with 0 if the minimum is reached, 1 if it's out of reach, 2 for a mistake in the command
// line or the sheet, and 3 if the plan couldn't be printed.

import cli
import error
import io
import planner
import system
import planner/report
import planner/sheet

// Plans how many seeds to draw from each maternal line, for an even spread of expected plants.
data Options {
  // a CSV file with the columns line, stock, germination and reserve (default: standard input)
  file: cli.FileOrDash?,
  minimum: planner.Minimum,  // the number of plants that are needed overall
}

Options is cli.Cli { file as "FILE", minimum as "-m --minimum PLANTS" }

fn read_lines(file: cli.FileOrDash?) -> List<planner.Line> {
  input = io.reader_or_stdin(file?.path())
  text = input.read_all().into_text() else fail error.other("the sheet isn't UTF-8 text")
  sheet.parse(text)
}

fn complain(exit_code: u8, message: Str) -> u8 {
  io.report(exit_code, "seed-draw: {system.unquoted_line(message)}")
}

fn main() -> u8 {
  // What's planned is the sheet that was read, for the minimum that was asked for.
  claim before planner.plan(lines, minimum) {
    (any sheet.parse(_) returned listed { listed == lines })
      and any cli.read<Options>(_, _, _, _, _) returned options { options.minimum == minimum }
  }

  // It returns 0 or 1 only after it has printed that plan's report, and 0 means "reached". For
  // --help it doesn't return, since cli.read ends the program with 0.
  claim if result <= 1 {
    any planner.plan(_, _) returned made {
      io.printed() == report.render(made) and (result == 0) == (made is :reached(_))
    }
  }

  claim if result == 2 { io.write_stdout never called }

  options = cli.read<Options>("seed-draw") catch e { return cli.report(e) }
  lines = read_lines(options.file) catch e { return complain(2, "{e}") }
  plan = planner.plan(lines, options.minimum) catch _ {
    panic("sheet.parse never gives a line twice")
  }

  io.write_stdout(report.render(plan)) catch e {
    return complain(3, "the output is incomplete: {e}")
  }

  match plan {
    :reached(_) => 0
    :out_of_reach(_) => 1
  }
}
