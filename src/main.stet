// The command. It reads the input, and prints the report that the other modules work out.
import cli
import io
import system
import ./input { Draft, Input, Mistake }
import ./report
import ./results { Results }

// Adds up a mosaic camera's exposures over a target, and plans shifts that fill the thin parts.
// It reads the files in order, or else standard input. Their lines are:
//   sensor NAME X Y WIDTH HEIGHT
//   dead SENSOR X Y WIDTH HEIGHT
//   column SENSOR X
//   target X Y WIDTH HEIGHT
//   depth SECONDS
//   taken DX DY SECONDS
//   candidate DX DY SECONDS
//   night SECONDS
//   readout SECONDS
//   slew PIXELS
//   goal PERCENT
// The last four are optional. A tie goes to the shortest candidate, and then to the first listed.
data Options {
  files: List<cli.FileOrDash>,
  max_shifts: Size?,    // add at most N shifts
  patches: Size = 20,   // list the N worst thin patches
  route: Bool = false,  // also list the plan's shifts in observing order
}

Options is cli.Cli {
  files as "FILE",
  max_shifts as "-n --max-shifts N",
  patches as "-p --patches N",
  route as "-r --route"
}

fn read_lines(edit draft: Draft, name: Str, take reader: io.Reader) {
  var line_number = 0
  reader.each_line(line => {
    line_number += 1
    draft.add_line(line) catch mistake {
      fail Mistake { message: "{name}:{line_number}: {mistake.message}" }
    }
  })
}

fn read_input(files: [cli.FileOrDash]) -> Input {
  var draft = Draft()
  if files.is_empty() { read_lines(edit draft, "-", io.stdin()) }
  for file in files {
    read_lines(edit draft, file.text(), io.reader_or_stdin(file.path()))
  }

  draft.finish()
}

fn run(given: Input, options: Options) -> Text {
  claim terminates

  // The report is made from this input's results, under the user's limits.
  claim before report.render(results) {
    results.describes(given, options.max_shifts, options.route, options.patches)
  }

  claim report.render returned result

  report.render(Results(given, options.max_shifts, options.route, options.patches))
}

fn main() -> u8 {
  // A mistake is never turned into a plan.
  claim before run(_, _) { Draft.add_line never failed }
  claim if Draft.add_line failed _ or Draft.finish failed _ {
    result == 1 and io.with_stdout never called
  }

  // Nor is what's left of an input when one of its files can't be read.
  claim before run(_, _) {
    io.reader_or_stdin never failed and io.Reader.each_line never failed
  }

  // What's planned for is the input that was read, and once it's read there is a plan.
  claim before run(planned, _) { Draft.finish returned planned }
  claim (Draft.finish returned _) == (run called)

  // After that, exit code 0 means that the output wasn't lost.
  claim if run called {
    result == if io.with_stdout returned _ { 0 } else { 3 }
  }

  options = cli.read<Options>("mosaic") catch e { return cli.report(e) }
  given = read_input(options.files) catch e {
    return match e {
      Mistake(mistake) => io.report(1, "mosaic: {system.unquoted_line(mistake.message)}")
      io.Error(reason) => io.report(2, "mosaic: {reason}")
    }
  }

  output = run(given, options)
  io.with_stdout(add => add(output)) catch e { return io.report(3, "mosaic: output was lost: {e}") }

  0
}
