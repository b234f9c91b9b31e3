// These tests run the real main on a simulated machine. To test one more whole report, add a file
// to test/cases/.
import server/scenarios { CommandResult, run_command, start_command }
import ./cases
import ./constraints { Constraints }
import ./faults { Fault }
import ./trials { SmallConstraints, Trial }
import ./writer { Script }

// A gap at x = 4, and a dead column at x = 7.
const camera = """
  sensor A 0 0 4 2
  sensor B 5 0 4 2
  column B 2
  """

const field = """
  target 0 0 9 2
  depth 60
  taken 0 0 60
  taken 1 0 20.5
  """

fn with_tool(scene: fn()) {
  scenarios.run(main, autostart: false, files: [("camera", camera), ("field", field)], scene)
}

const coverage_so_far = """
  Camera: 2 sensors, 14 live pixels
  Target: 9 x 2 pixels, to a depth of 60 s

  Coverage so far (2 exposures)
    seconds  pixels    share
       20.5       4   22.22%  thin
         60       6   33.33%
       80.5       8   44.44%
        all      18  100.00%
    Shortfall: 158 pixel-seconds

  """

const empty_plan = """
  Plan (0 further shifts, 0 s)
    No candidate removes any more of the shortfall.

  Remaining thin patches (2 rectangles, 4 pixels)
    x  y  width  height  seconds  shortfall
    4  0      1       2     20.5         79
    7  0      1       2     20.5         79

  """

const candidates = "candidate 0 0 60\ncandidate -1 1 30\ncandidate 2 0 30\n"

// Whole reports

test "each worked example gets its report" with scenarios {
  example = cases.named(each(cases.names()))
  with_tool(() => {
    expect run_command(example.options, input: example.input)
      == CommandResult { stdout: example.report }
  })
}

test "a plan is printed with the coverage that it gives" with scenarios {
  rest = """
    Plan (2 further shifts, 60 s)
      step  dx  dy  seconds  removes  leaves
         1   2   0       30      120      38
         2   2   0       30       38       0
      The whole target reaches the depth.

    Coverage after the plan (4 exposures)
      seconds  pixels    share
           60       2   11.11%
         80.5       8   44.44%
          120       4   22.22%
        140.5       4   22.22%
          all      18  100.00%
      Shortfall: 0 pixel-seconds

    No thin patches remain.

    """

  with_tool(() => {
    expect run_command("camera field -", input: candidates)
      == CommandResult { stdout: "{coverage_so_far}\n{rest}" }
  })
}

test "a route that keeps the plan's order leaves the rest of the report as it was" with scenarios {
  example = cases.named("route_past_the_night.txt")
  others = example.report.split_text("\n\n").filter(section => not section.starts_with("Route"))
  with_tool(() => {
    expect run_command("", input: example.input) == CommandResult { stdout: others.join("\n\n") }
  })
}

// Where the input comes from

test "the input may come from files, from standard input or from both" with scenarios {
  with_tool(() => {
    expected = CommandResult { stdout: "{coverage_so_far}\n{empty_plan}" }
    expect run_command("camera field") == expected
    expect run_command("camera -", input: field) == expected
    expect run_command("", input: "\u{feff}{camera}\n{field}".replace("\n", "\r\n")) == expected
  })
}

test "a log that's named twice counts twice, and a file needs no last line break" with scenarios {
  expected = cases.named("night_just_too_short.txt").report
  with_tool(() => {
    scenarios.write_file("field.txt", "sensor A 0 0 4 4\ntarget 0 0 6 4\ndepth 1.5e3\n")
    scenarios.write_file("log.txt", "taken 0 0 750")
    tonight = "candidate 2 0 600\nnight 619.999\nreadout 20\ngoal 90\n"
    expect run_command("field.txt log.txt - log.txt --route", input: tonight)
      == CommandResult { stdout: expected }
  })
}

test "byte-order marks are skipped at the start of any line" with scenarios {
  given = [
    "\u{feff}sensor A 0 0 4 4\r\n",
    "target 0 0 4 4\r\n",
    "depth 600\r\n",
    "\u{feff}# first night\r\n",
    "taken 0 0 300\r\n",
    "\u{feff}\u{feff}taken 1 0 300\r\n",
  ].join("")

  expected = cases.named("coverage_without_candidates.txt").report
  with_tool(() => {
    expect run_command("", input: given) == CommandResult { stdout: expected }
  })
}

// Options

test "a plan says when it was cut short" with scenarios {
  with_tool(() => {
    printed = run_command("camera field - -n 1", input: candidates).stdout
    expect printed.contains("120      38\n  The plan stops at the limit of 1 shift.\n")
    expect run_command("camera field --max-shifts=-1").exit_code == 2
  })
}

test "patches that aren't shown are counted" with scenarios {
  with_tool(() => {
    expect run_command("camera field -p 1").stdout.ends_with(
      "4  0      1       2     20.5         79\n  1 not shown. To list them all, add --patches 2.\n"
    )
    expect run_command("camera field -p 0").stdout
      .ends_with("(2 rectangles, 4 pixels)\n  2 not shown. To list them all, add --patches 2.\n")
    expect not run_command("camera field -p 2").stdout.contains("not shown")
  })
}

test "20 patches are listed unless more are asked for" with scenarios {
  columns = List.filled_by(21, index => "column A {2 * index}\n").join("")
  with_tool(() => {
    expect run_command(
      "",
      input: "sensor A 0 0 42 1\n{columns}target 0 0 42 1\ndepth 1\ntaken 0 0 1",
    ).stdout
      .ends_with(
        "38  0      1       1        0          1\n  1 not shown. To list them all, add --patches 21.\n"
      )
  })
}

test "the help lists the optional lines" with scenarios {
  with_tool(() => {
    expect run_command("--help").stdout
      .contains(each("night SECONDS", "readout SECONDS", "slew PIXELS", "goal PERCENT"))
  })
}

test "the help lists the route" with scenarios {
  with_tool(() => { expect run_command("--help").stdout.contains("-r, --route") })
}

// Mistakes in the input

test "a mistake is refused with its file and line" with scenarios {
  with_tool(() => {
    expect run_command("camera field field")
      == CommandResult { exit_code: 1, stderr: "mosaic: field:1: there's already a target\n" }
    expect run_command("camera -", input: "\n# x\ncolumn C 1")
      == CommandResult { exit_code: 1, stderr: "mosaic: -:3: no earlier line has a sensor C\n" }
    expect run_command("camera") == CommandResult {
      exit_code: 1,
      stderr: "mosaic: the input needs a line `target X Y WIDTH HEIGHT`\n",
    }
  })
}

test "a second night is refused, even in another file" with scenarios {
  with_tool(() => {
    scenarios.write_file(
      "field.txt",
      "sensor A 0 0 4 4\ntarget 0 0 4 4\ndepth 60\ncandidate 0 0 60\nnight 3600\n",
    )
    scenarios.write_file("tonight.txt", "readout 20\nnight 1800\n")
    expect run_command("field.txt tonight.txt")
      == CommandResult { exit_code: 1, stderr: "mosaic: tonight.txt:2: there's already a night\n" }
  })
}

test "a goal above 100 is refused with its line" with scenarios {
  with_tool(() => {
    scenarios.write_file(
      "field.txt",
      "sensor A 0 0 4 4\ntarget 0 0 4 4\ndepth 60\ncandidate 0 0 60\nslew 500\ngoal 100.01\n",
    )
    expect run_command("field.txt") == CommandResult {
      exit_code: 1,
      stderr: "mosaic: field.txt:6: `100.01` isn't a percentage from 0.01 to 100, with at most 2 decimals and no % sign\n",
    }
  })
}

test "sensors may touch, but one that shares a pixel with another is refused" with scenarios {
  with_tool(() => {
    sensors = "sensor A 0 0 4 4\nsensor B 4 0 4 4\nsensor C 7 3 4 4\n"
    scenarios.write_file("camera.txt", "{sensors}target 0 0 8 4\ndepth 60\n")
    expect run_command("camera.txt") == CommandResult {
      exit_code: 1,
      stderr: "mosaic: camera.txt:3: sensor C overlaps sensor B\n",
    }
  })
}

test "a log whose lines end in CR isn't dropped as one comment" with scenarios {
  with_tool(() => {
    expect run_command("camera field -", input: "# Last night\rtaken 2 0 60\r") == CommandResult {
      exit_code: 1,
      stderr: "mosaic: -:1: there's a line break here that isn't LF or CR LF\n",
    }
  })
}

test "a line that ends in CR is refused with its own file and line" with scenarios {
  with_tool(() => {
    scenarios.write_file("field.txt", "sensor A 0 0 4 4\ntarget 0 0 4 4\ndepth 60\n")
    scenarios.write_file("log.txt", "taken 0 0 30\n# second night\rtaken 0 0 30\r")
    expect run_command("field.txt log.txt") == CommandResult {
      exit_code: 1,
      stderr: "mosaic: log.txt:2: there's a line break here that isn't LF or CR LF\n",
    }
  })
}

test "a byte-order mark elsewhere in a line is part of its word" with scenarios {
  with_tool(() => {
    scenarios.write_file(
      "joined.txt",
      "sensor A 0 0 4 4\ntarget 0 0 4 4\ndepth 600\n\u{feff}taken 0 0 300\ntaken 0 0 \u{feff}300\n",
    )
    outcome = run_command("joined.txt")
    expect outcome.exit_code == 1 and outcome.stdout == ""
    expect outcome.stderr.starts_with("mosaic: joined.txt:5: ")
    expect run_command("camera field -", input: " \u{feff}taken 0 0 1").exit_code == 1
  })
}

// Other exit codes

test "a missing file or an unknown option exits with 2" with scenarios {
  with_tool(() => {
    expect run_command("x")
      == CommandResult { exit_code: 2, stderr: "mosaic: \"x\": no such file or folder\n" }
    expect run_command("--wrong").exit_code == 2
    expect run_command("--help").stdout.contains("candidate DX DY SECONDS")
  })
}

test "a file that can't be read gives no report, even if the others are enough" with scenarios {
  with_tool(() => {
    outcome = run_command(each("camera field x", "x camera field", "camera . field"))
    expect outcome.exit_code == 2 and outcome.stdout == ""
  })
}

test "a missing file is named, even after one that would give a plan" with scenarios {
  with_tool(() => {
    scenarios.write_file(
      "field.txt",
      "sensor A 0 0 4 4\ntarget 0 0 4 4\ndepth 60\ncandidate 0 0 60\n",
    )
    expect run_command("field.txt lost.txt")
      == CommandResult { exit_code: 2, stderr: "mosaic: \"lost.txt\": no such file or folder\n" }
  })
}

test "a reader that goes away ends the command with 141" with scenarios {
  with_tool(() => {
    process = start_command("camera field")
    process.close_output()
    expect process.wait_for_exit(1m) == 141
  })
}

// Drawn inputs

test "the whole report is the model's" (drawn: Trial) with scenarios {
  with_tool(() => {
    expect run_command(drawn.options(), input: drawn.input())
      == CommandResult { stdout: drawn.report() }
  })
}

test "a report under constraints is the model's" (drawn: Trial, small: SmallConstraints)
    with scenarios {
  constraints = drawn.constraints(small)
  with_tool(() => {
    expect run_command(drawn.options(), input: drawn.input(constraints))
      == CommandResult { stdout: drawn.report(constraints) }
  })
}

test "a report with a route is the model's" (drawn: Trial, small: SmallConstraints) with scenarios {
  with_tool(() => {
    for constraints in [Constraints {}, drawn.constraints(small)] {
      expect run_command("{drawn.options()} --route", input: drawn.input(constraints))
        == CommandResult { stdout: drawn.report(constraints, has_route: true) }
    }
  })
}

// How an input's lines are shared among a file, standard input and another file.
data Delivery { first_cut: u8, second_cut: u8, has_returns: Bool, has_last_newline: Bool }

const sources = ["first", "-", "last"]

// The indexes of the lines that each source begins with, and then the number of lines.
fn Delivery.starts(self, count: Int) -> List<Int> {
  [0, Int(@first_cut) % (count + 1), Int(@second_cut) % (count + 1), count].sorted()
}

fn Delivery.run(self, lines: [List<u8>], options: Str) -> CommandResult {
  starts = @starts(lines.size)
  newline = if @has_returns { "\r\n" } else { "\n" }
  texts = List.filled_by(sources.size, index => {
    own = lines[starts[index]..starts[index + 1]]
    text = own.join(newline.bytes)
    if @has_last_newline and not own.is_empty() { text + newline.bytes } else { text }
  })

  scenarios.write_file(sources[0], texts[0])
  scenarios.write_file(sources[2], texts[2])
  run_command("{sources.join(" ")} {options}", input: texts[1])
}

test "any good input gets its report, however it's split" (script: Script, delivery: Delivery)
    with scenarios {
  written = script.written()
  expected = run(written.input, Options { files: [], max_shifts: 2 })
  with_tool(() => {
    expect delivery.run(written.lines.map(line => copy line.bytes), "-n 2")
      == CommandResult { stdout: expected }
  })
}

type MarkCount = Int where 0 <= it <= 3

// Any line may once have begun a file, or have come after some files that held only a mark.
test "byte-order marks before any lines change nothing" (
  script: Script,
  delivery: Delivery,
  marks: [MarkCount; 7],
) with scenarios {
  written = script.written()
  expected = run(written.input, Options { files: [], max_shifts: 2 })
  lines = List.filled_by(written.lines.size, index => {
    concat(["\u{feff}".repeat(marks[index % marks.size]), written.lines[index]])
  })

  with_tool(() => {
    expect delivery.run(lines, "-n 2") == CommandResult { stdout: expected }
  })
}

// Each way that Unicode has to end a line, and two that come from converting a file badly.
table Break | text: Str {
  lf        | "\n"
  cr_lf     | "\r\n"
  cr_cr_lf  | "\r\r\n"
  lf_cr     | "\n\r"
  cr        | "\r"
  vertical  | "\u{b}"
  form_feed | "\u{c}"
  next_line | "\u{85}"
  line      | "\u{2028}"
  paragraph | "\u{2029}"
}

test "no line is silently lost, however the one before it ends" (script: Script, position: u8)
    with scenarios {
  written = script.written()
  expected = run(written.input, Options { files: [], max_shifts: 2 })
  before = Int(position) % written.lines.size
  with_tool(() => {
    for ending in Break.all {
      lines = written.lines[..before]
        + ["# A remark{ending.text}{written.lines[before]}"]
        + written.lines[before + 1..]
      outcome = run_command("-n 2", input: lines.join("\n"))
      if ending.text.contains("\n") or outcome.exit_code == 0 {
        expect outcome == CommandResult { stdout: expected }
      } else {
        expect outcome.exit_code == 1 and outcome.stdout == ""
        expect outcome.stderr.starts_with("mosaic: -:{before + 1}: ")
      }
    }
  })
}

test "the first bad line is refused with its own file and line" (
  script: Script,
  fault: Fault,
  pick: u8,
  position: u8,
  delivery: Delivery,
  has_second_mistake: Bool,
) with scenarios {
  written = script.written()
  bad = faults.bad_line(written, fault, pick)
  index = bad.first + Int(position) % (bad.last - bad.first + 1)
  var lines = written.lines.map(line => copy line.bytes)
  lines.insert(index, bad.bytes)
  if has_second_mistake { lines.push(copy "nonsense".bytes) }

  starts = delivery.starts(lines.size)
  source = starts.find_last_where(start => start <= index) else panic("the first starts at 0")
  with_tool(() => {
    outcome = delivery.run(lines, "-n 2")
    expect outcome.exit_code == 1 and outcome.stdout == ""
    expect outcome.stderr.starts_with("mosaic: {sources[source]}:{index - starts[source] + 1}: ")
    expect outcome.stderr.contains(bad.complaint) and outcome.stderr.lines().size == 1
  })
}
