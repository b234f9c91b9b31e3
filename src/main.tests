// These tests run the real main on a simulated machine.
import server/scenarios { CommandResult, run_command, start_command }
import ./cases
import ./constraints { Constraints }
import ./faults { Fault }
import ./nights { Night, SmallConstraints }
import ./writer { Script }

// A gap at x = 4, and a dead column at x = 7.
const camera = """
  sensor A 0 0 4 2
  sensor B 5 0 4 2
  column B 2
  """

const night = """
  target 0 0 9 2
  depth 60
  taken 0 0 60
  taken 1 0 20.5
  """

fn with_tool(scene: fn()) {
  scenarios.run(main, autostart: false, files: [("camera", camera), ("night", night)], scene)
}

const coverage_so_far = """
  Camera: 2 sensors, 14 live pixels
  Target: 9 x 2 pixels, to a depth of 60 s

  Coverage so far (2 exposures)
    seconds  pixels    share
       20.5       4   22.22%  thin
         60       6   33.33%
       80.5       8   44.44%
        all      18  100.00%
    Shortfall: 158 pixel-seconds

  """

const empty_plan = """
  Plan (0 further shifts, 0 s)
    No candidate removes any more of the shortfall.

  Remaining thin patches (2 rectangles, 4 pixels)
    x  y  width  height  seconds  shortfall
    4  0      1       2     20.5         79
    7  0      1       2     20.5         79

  """

const candidates = "candidate 0 0 60\ncandidate -1 1 30\ncandidate 2 0 30\n"

test "the input may come from files, from standard input or from both" with scenarios {
  with_tool(() => {
    expected = CommandResult { stdout: "{coverage_so_far}\n{empty_plan}" }
    expect run_command("camera night") == expected
    expect run_command("camera -", input: night) == expected
    expect run_command("", input: "\u{feff}{camera}\n{night}".replace("\n", "\r\n")) == expected
  })
}

test "a log that's named twice counts twice, and a file needs no last line break" with scenarios {
  expected = cases.named("night_just_too_short.txt").report
  with_tool(() => {
    scenarios.write_file("field.txt", "sensor A 0 0 4 4\ntarget 0 0 6 4\ndepth 1.5e3\n")
    scenarios.write_file("log.txt", "taken 0 0 750")
    tonight = "candidate 2 0 600\nnight 619.999\nreadout 20\ngoal 90\n"
    expect run_command("field.txt log.txt - log.txt --route", input: tonight)
      == CommandResult { stdout: expected }
  })
}

test "each worked example gets its report" with scenarios {
  example = cases.named(each(cases.names()))
  with_tool(() => {
    expect run_command(example.options, input: example.input)
      == CommandResult { stdout: example.report }
  })
}

test "a plan is printed with the coverage that it gives" with scenarios {
  rest = """
    Plan (2 further shifts, 60 s)
      step  dx  dy  seconds  removes  leaves
         1   2   0       30      120      38
         2   2   0       30       38       0
      The whole target reaches the depth.

    Coverage after the plan (4 exposures)
      seconds  pixels    share
           60       2   11.11%
         80.5       8   44.44%
          120       4   22.22%
        140.5       4   22.22%
          all      18  100.00%
      Shortfall: 0 pixel-seconds

    No thin patches remain.

    """

  with_tool(() => {
    expect run_command("camera night -", input: candidates)
      == CommandResult { stdout: "{coverage_so_far}\n{rest}" }
  })
}

test "a plan says when it was cut short" with scenarios {
  with_tool(() => {
    printed = run_command("camera night - -n 1", input: candidates).stdout
    expect printed.contains("120      38\n  The plan stops at the limit of 1 shift.\n")
    expect run_command("camera night --max-shifts=-1").exit_code == 2
  })
}

test "patches that aren't shown are counted" with scenarios {
  with_tool(() => {
    expect run_command("camera night -p 1").stdout.ends_with(
      "4  0      1       2     20.5         79\n  1 not shown. To list them all, add --patches 2.\n"
    )
    expect run_command("camera night -p 0").stdout
      .ends_with("(2 rectangles, 4 pixels)\n  2 not shown. To list them all, add --patches 2.\n")
    expect not run_command("camera night -p 2").stdout.contains("not shown")
  })
}

test "20 patches are listed unless more are asked for" with scenarios {
  columns = List.filled_by(21, index => "column A {2 * index}\n").join("")
  with_tool(() => {
    expect run_command(
      "",
      input: "sensor A 0 0 42 1\n{columns}target 0 0 42 1\ndepth 1\ntaken 0 0 1",
    ).stdout
      .ends_with(
        "38  0      1       1        0          1\n  1 not shown. To list them all, add --patches 21.\n"
      )
  })
}

test "a mistake is refused with its file and line" with scenarios {
  with_tool(() => {
    expect run_command("camera night night")
      == CommandResult { exit_code: 1, stderr: "mosaic: night:1: there's already a target\n" }
    expect run_command("camera -", input: "\n# x\ncolumn C 1")
      == CommandResult { exit_code: 1, stderr: "mosaic: -:3: no earlier line has a sensor C\n" }
    expect run_command("camera") == CommandResult {
      exit_code: 1,
      stderr: "mosaic: the input needs a line `target X Y WIDTH HEIGHT`\n",
    }
  })
}

test "a log whose lines end in CR isn't dropped as one comment" with scenarios {
  with_tool(() => {
    expect run_command("camera night -", input: "# Last night\rtaken 2 0 60\r") == CommandResult {
      exit_code: 1,
      stderr: "mosaic: -:1: there's a line break here that isn't LF or CR LF\n",
    }
  })
}

test "a line that ends in CR is refused with its own file and line" with scenarios {
  with_tool(() => {
    scenarios.write_file("field.txt", "sensor A 0 0 4 4\ntarget 0 0 4 4\ndepth 60\n")
    scenarios.write_file("log.txt", "taken 0 0 30\n# second night\rtaken 0 0 30\r")
    expect run_command("field.txt log.txt") == CommandResult {
      exit_code: 1,
      stderr: "mosaic: log.txt:2: there's a line break here that isn't LF or CR LF\n",
    }
  })
}

test "sensors may touch, but one that shares a pixel with another is refused" with scenarios {
  with_tool(() => {
    sensors = "sensor A 0 0 4 4\nsensor B 4 0 4 4\nsensor C 7 3 4 4\n"
    scenarios.write_file("camera.txt", "{sensors}target 0 0 8 4\ndepth 60\n")
    expect run_command("camera.txt") == CommandResult {
      exit_code: 1,
      stderr: "mosaic: camera.txt:3: sensor C overlaps sensor B\n",
    }
  })
}

test "a missing file or an unknown option exits with 2" with scenarios {
  with_tool(() => {
    expect run_command("x")
      == CommandResult { exit_code: 2, stderr: "mosaic: \"x\": no such file or folder\n" }
    expect run_command("--wrong").exit_code == 2
    expect run_command("--help").stdout.contains("candidate DX DY SECONDS")
  })
}

test "the help lists the optional lines" with scenarios {
  with_tool(() => {
    expect run_command("--help").stdout
      .contains(each("night SECONDS", "readout SECONDS", "slew PIXELS", "goal PERCENT"))
  })
}

test "the help lists the route" with scenarios {
  with_tool(() => { expect run_command("--help").stdout.contains("-r, --route") })
}

test "a file that can't be read gives no report, even if the others are enough" with scenarios {
  with_tool(() => {
    outcome = run_command(each("camera night x", "x camera night", "camera . night"))
    expect outcome.exit_code == 2 and outcome.stdout == ""
  })
}

test "a missing file is named, even after one that would give a plan" with scenarios {
  with_tool(() => {
    scenarios.write_file(
      "field.txt",
      "sensor A 0 0 4 4\ntarget 0 0 4 4\ndepth 60\ncandidate 0 0 60\n",
    )
    expect run_command("field.txt lost.txt")
      == CommandResult { exit_code: 2, stderr: "mosaic: \"lost.txt\": no such file or folder\n" }
  })
}

test "a reader that goes away ends the command with 141" with scenarios {
  with_tool(() => {
    process = start_command("camera night")
    process.close_output()
    expect process.wait_for_exit(1m) == 141
  })
}

// How an input's lines are shared among a file, standard input and another file.
data Delivery { first_cut: u8, second_cut: u8, has_returns: Bool, has_last_newline: Bool }

const sources = ["first", "-", "last"]

// The indexes of the lines that each source begins with, and then the number of lines.
fn Delivery.starts(self, count: Int) -> List<Int> {
  [0, Int(@first_cut) % (count + 1), Int(@second_cut) % (count + 1), count].sorted()
}

fn Delivery.run(self, lines: [List<u8>], options: Str) -> CommandResult {
  starts = @starts(lines.size)
  newline = if @has_returns { "\r\n" } else { "\n" }
  texts = List.filled_by(sources.size, index => {
    own = lines[starts[index]..starts[index + 1]]
    text = own.join(newline.bytes)
    if @has_last_newline and not own.is_empty() { text + newline.bytes } else { text }
  })

  scenarios.write_file(sources[0], texts[0])
  scenarios.write_file(sources[2], texts[2])
  run_command("{sources.join(" ")} {options}", input: texts[1])
}

test "any good input gets its report, however it's split" (script: Script, delivery: Delivery)
    with scenarios {
  written = script.written()
  expected = run(written.input, Options { files: [], max_shifts: 2 })
  with_tool(() => {
    expect delivery.run(written.lines.map(line => copy line.bytes), "-n 2")
      == CommandResult { stdout: expected }
  })
}

type MarkCount = Int where 0 <= it <= 3

// Any line may once have begun a file, or have come after some files that held only a mark.
test "byte-order marks before any lines change nothing" (
  script: Script,
  delivery: Delivery,
  marks: [MarkCount; 7],
) with scenarios {
  written = script.written()
  expected = run(written.input, Options { files: [], max_shifts: 2 })
  lines = List.filled_by(written.lines.size, index => {
    concat(["\u{feff}".repeat(marks[index % marks.size]), written.lines[index]])
  })

  with_tool(() => {
    expect delivery.run(lines, "-n 2") == CommandResult { stdout: expected }
  })
}

// Each way that Unicode has to end a line, and two that come from converting a file badly.
table Break | text: Str {
  lf        | "\n"
  cr_lf     | "\r\n"
  cr_cr_lf  | "\r\r\n"
  lf_cr     | "\n\r"
  cr        | "\r"
  vertical  | "\u{b}"
  form_feed | "\u{c}"
  next_line | "\u{85}"
  line      | "\u{2028}"
  paragraph | "\u{2029}"
}

test "no line is silently lost, however the one before it ends" (script: Script, position: u8)
    with scenarios {
  written = script.written()
  expected = run(written.input, Options { files: [], max_shifts: 2 })
  before = Int(position) % written.lines.size
  with_tool(() => {
    for ending in Break.all {
      lines = written.lines[..before]
        + ["# A remark{ending.text}{written.lines[before]}"]
        + written.lines[before + 1..]
      outcome = run_command("-n 2", input: lines.join("\n"))
      if ending.text.contains("\n") or outcome.exit_code == 0 {
        expect outcome == CommandResult { stdout: expected }
      } else {
        expect outcome.exit_code == 1 and outcome.stdout == ""
        expect outcome.stderr.starts_with("mosaic: -:{before + 1}: ")
      }
    }
  })
}

test "the first bad line is refused with its own file and line" (
  script: Script,
  fault: Fault,
  pick: u8,
  position: u8,
  delivery: Delivery,
  has_second_mistake: Bool,
) with scenarios {
  written = script.written()
  bad = faults.bad_line(written, fault, pick)
  index = bad.first + Int(position) % (bad.last - bad.first + 1)
  var lines = written.lines.map(line => copy line.bytes)
  lines.insert(index, bad.bytes)
  if has_second_mistake { lines.push(copy "nonsense".bytes) }

  starts = delivery.starts(lines.size)
  source = starts.find_last_where(start => start <= index) else panic("the first starts at 0")
  with_tool(() => {
    outcome = delivery.run(lines, "-n 2")
    expect outcome.exit_code == 1 and outcome.stdout == ""
    expect outcome.stderr.starts_with("mosaic: {sources[source]}:{index - starts[source] + 1}: ")
    expect outcome.stderr.contains(bad.complaint) and outcome.stderr.lines().size == 1
  })
}

test "the whole report is the model's" (drawn: Night) with scenarios {
  with_tool(() => {
    expect run_command(drawn.options(), input: drawn.input())
      == CommandResult { stdout: drawn.report() }
  })
}

test "a report under constraints is the model's" (drawn: Night, small: SmallConstraints)
    with scenarios {
  constraints = drawn.constraints(small)
  with_tool(() => {
    expect run_command(drawn.options(), input: drawn.input(constraints))
      == CommandResult { stdout: drawn.report(constraints) }
  })
}

test "a report with a route is the model's" (drawn: Night, small: SmallConstraints) with scenarios {
  with_tool(() => {
    for constraints in [Constraints {}, drawn.constraints(small)] {
      expect run_command("{drawn.options()} --route", input: drawn.input(constraints))
        == CommandResult { stdout: drawn.report(constraints, has_route: true) }
    }
  })
}

test "a route that would run past the night keeps the plan's order, and says so" with scenarios {
  given = """
    sensor A 0 0 1 1
    target -2 0 7 1
    depth 10
    taken 0 0 10
    candidate -2 0 10
    candidate 1 0 10
    candidate 3 0 10
    candidate 4 0 10
    slew 1
    night 48
    """

  route = """
    Route (ends at 48 s)
      step  dx  dy  wait  seconds  clock
         1  -2   0     2       10     12
         2   1   0     3       10     25
         3   3   0     2       10     37
         4   4   0     1       10     48
      Nearest first would run past the night, so this is the plan's order.

    """

  with_tool(() => {
    plain = run_command("", input: given).stdout
    expected = plain.replace("Coverage after", "{route}\nCoverage after")
    expect expected != plain
    expect run_command("-r", input: given) == CommandResult { stdout: expected }
  })
}

test "a shorter candidate fills the end of the night" with scenarios {
  given = """
    sensor A 0 0 4 4
    sensor B 6 0 4 4
    target 0 0 10 4
    depth 200
    taken 0 0 60
    candidate 2 0 100
    candidate -2 0 100
    candidate -2 0 30
    night 170
    readout 20
    """

  expected = """
    Camera: 2 sensors, 32 live pixels
    Target: 10 x 4 pixels, to a depth of 200 s

    Coverage so far (1 exposure)
      seconds  pixels    share
            0       8   20.00%  thin
           60      32   80.00%  thin
          all      40  100.00%
      Shortfall: 6,080 pixel-seconds

    Plan (2 further shifts, 130 s)
      step  dx  dy  wait  seconds  clock  removes  leaves   deep
         1   2   0    20      100    120    2,400   3,680  0.00%
         2  -2   0    20       30    170      720   2,960  0.00%
      No candidate that would help fits in the 0 s left.

    Coverage after the plan (3 exposures)
      seconds  pixels    share
           90      16   40.00%  thin
          130       8   20.00%  thin
          160      16   40.00%  thin
          all      40  100.00%
      Shortfall: 2,960 pixel-seconds

    Remaining thin patches (5 rectangles, 40 pixels)
      x  y  width  height  seconds  shortfall
      0  0      2       4       90        880
      6  0      2       4       90        880
      4  0      2       4      130        560
      2  0      2       4      160        320
      8  0      2       4      160        320

    """

  with_tool(() => {
    expect run_command("", input: given) == CommandResult { stdout: expected }
  })
}

test "the telescope moves on from the last shift that was taken" with scenarios {
  given = """
    sensor A 0 0 4 4
    column A 1
    target 0 0 12 4
    depth 10
    taken 8 0 5
    taken 0 0 5
    candidate 4 0 10
    candidate 8 0 10
    candidate 1 1 10
    candidate 3 0 10
    night 33
    readout 0.5
    slew 3
    """

  expected = """
    Camera: 1 sensor, 12 live pixels
    Target: 12 x 4 pixels, to a depth of 10 s

    Coverage so far (2 exposures)
      seconds  pixels    share
            0      24   50.00%  thin
            5      24   50.00%  thin
          all      48  100.00%
      Shortfall: 360 pixel-seconds

    Plan (2 further shifts, 20 s)
      step  dx  dy   wait  seconds   clock  removes  leaves    deep
         1   4   0  1.334       10  11.334      120     240  25.00%
         2   8   0  1.334       10  22.668       60     180  50.00%
      No candidate that would help fits in the 10.332 s left.

    Coverage after the plan (4 exposures)
      seconds  pixels    share
            0      12   25.00%  thin
            5      12   25.00%  thin
           10      12   25.00%
           15      12   25.00%
          all      48  100.00%
      Shortfall: 180 pixel-seconds

    Remaining thin patches (5 rectangles, 24 pixels)
      x  y  width  height  seconds  shortfall
      1  0      1       4        0         40
      2  0      2       4        5         40
      5  0      1       4        0         40
      9  0      1       4        0         40
      0  0      1       4        5         20

    """

  with_tool(() => {
    expect run_command("", input: given) == CommandResult { stdout: expected }
  })
}

test "the first exposure of all needs no move, and a candidate that can't help isn't waited for"
    with scenarios {
  given = """
    sensor A 100 50 2 2
    target 0 0 3 5
    depth 10
    candidate -100 -50 10
    candidate -99 -47 10
    candidate 500 0 900
    night 60
    slew 2
    """

  expected = """
    Camera: 1 sensor, 4 live pixels
    Target: 3 x 5 pixels, to a depth of 10 s

    Coverage so far (0 exposures)
      seconds  pixels    share
            0      15  100.00%  thin
          all      15  100.00%
      Shortfall: 150 pixel-seconds

    Plan (2 further shifts, 20 s)
      step    dx   dy  wait  seconds  clock  removes  leaves    deep
         1  -100  -50     0       10     10       40     110  26.67%
         2   -99  -47   1.5       10   21.5       40      70  53.33%
      No candidate removes any more of the shortfall.

    Coverage after the plan (2 exposures)
      seconds  pixels    share
            0       7   46.67%  thin
           10       8   53.33%
          all      15  100.00%
      Shortfall: 70 pixel-seconds

    Remaining thin patches (3 rectangles, 7 pixels)
      x  y  width  height  seconds  shortfall
      0  2      1       3        0         30
      2  0      1       3        0         30
      1  2      1       1        0         10

    """

  with_tool(() => {
    expect run_command("", input: given) == CommandResult { stdout: expected }
  })
}

test "a second night is refused, even in another file" with scenarios {
  with_tool(() => {
    scenarios.write_file(
      "field.txt",
      "sensor A 0 0 4 4\ntarget 0 0 4 4\ndepth 60\ncandidate 0 0 60\nnight 3600\n",
    )
    scenarios.write_file("tonight.txt", "readout 20\nnight 1800\n")
    expect run_command("field.txt tonight.txt")
      == CommandResult { exit_code: 1, stderr: "mosaic: tonight.txt:2: there's already a night\n" }
  })
}

test "meeting the goal is said before the limit" with scenarios {
  given = """
    sensor A 0 0 4 4
    sensor B 6 0 4 4
    target 0 0 10 4
    depth 60
    candidate 0 0 60
    candidate 2 0 60
    goal 80
    """

  expected = """
    Camera: 2 sensors, 32 live pixels
    Target: 10 x 4 pixels, to a depth of 60 s

    Coverage so far (0 exposures)
      seconds  pixels    share
            0      40  100.00%  thin
          all      40  100.00%
      Shortfall: 2,400 pixel-seconds

    Plan (1 further shift, 60 s)
      step  dx  dy  wait  seconds  clock  removes  leaves    deep
         1   0   0     0       60     60    1,920     480  80.00%
      The plan meets the goal of 80%.

    Coverage after the plan (1 exposure)
      seconds  pixels    share
            0       8   20.00%  thin
           60      32   80.00%
          all      40  100.00%
      Shortfall: 480 pixel-seconds

    Remaining thin patches (1 rectangle, 8 pixels)
      x  y  width  height  seconds  shortfall
      4  0      2       4        0        480

    """

  with_tool(() => {
    expect run_command("--max-shifts 1", input: given) == CommandResult { stdout: expected }
  })
}

test "a share that only rounds to the goal doesn't meet it" with scenarios {
  given = """
    sensor A 0 0 1 1
    target 0 0 3 1
    depth 10
    taken 0 0 10
    candidate 1 0 10
    candidate 2 0 10
    goal 66.67
    """

  expected = """
    Camera: 1 sensor, 1 live pixel
    Target: 3 x 1 pixels, to a depth of 10 s

    Coverage so far (1 exposure)
      seconds  pixels    share
            0       2   66.67%  thin
           10       1   33.33%
          all       3  100.00%
      Shortfall: 20 pixel-seconds

    Plan (2 further shifts, 20 s)
      step  dx  dy  wait  seconds  clock  removes  leaves     deep
         1   1   0     0       10     10       10      10   66.67%
         2   2   0     0       10     20       10       0  100.00%
      The whole target reaches the depth.

    Coverage after the plan (3 exposures)
      seconds  pixels    share
           10       3  100.00%
          all       3  100.00%
      Shortfall: 0 pixel-seconds

    No thin patches remain.

    """

  with_tool(() => {
    expect run_command("", input: given) == CommandResult { stdout: expected }
  })
}

test "a goal that's already met needs no plan" with scenarios {
  given = """
    sensor A 0 0 4 4
    sensor B 6 0 4 4
    target 0 0 10 4
    depth 60
    taken 0 0 60
    candidate 2 0 60
    night 1
    goal 79.5
    """

  expected = """
    Camera: 2 sensors, 32 live pixels
    Target: 10 x 4 pixels, to a depth of 60 s

    Coverage so far (1 exposure)
      seconds  pixels    share
            0       8   20.00%  thin
           60      32   80.00%
          all      40  100.00%
      Shortfall: 480 pixel-seconds

    Plan (0 further shifts, 0 s)
      The plan meets the goal of 79.5%.

    Remaining thin patches (1 rectangle, 8 pixels)
      x  y  width  height  seconds  shortfall
      4  0      2       4        0        480

    """

  with_tool(() => {
    expect run_command("", input: given) == CommandResult { stdout: expected }
  })
}

test "a goal above 100 is refused with its line" with scenarios {
  with_tool(() => {
    scenarios.write_file(
      "field.txt",
      "sensor A 0 0 4 4\ntarget 0 0 4 4\ndepth 60\ncandidate 0 0 60\nslew 500\ngoal 100.01\n",
    )
    expect run_command("field.txt") == CommandResult {
      exit_code: 1,
      stderr: "mosaic: field.txt:6: `100.01` isn't a percentage from 0.01 to 100, with at most 2 decimals and no % sign\n",
    }
  })
}

test "the route follows the plan, in order of nearness" with scenarios {
  given = """
    sensor A 0 0 4 4
    target 0 0 22 4
    depth 10
    taken 0 0 10
    candidate 18 0 10
    candidate 4 0 10
    candidate 8 0 10
    slew 2
    """

  expected = """
    Camera: 1 sensor, 16 live pixels
    Target: 22 x 4 pixels, to a depth of 10 s

    Coverage so far (1 exposure)
      seconds  pixels    share
            0      72   81.82%  thin
           10      16   18.18%
          all      88  100.00%
      Shortfall: 720 pixel-seconds

    Plan (3 further shifts, 30 s)
      step  dx  dy  wait  seconds  clock  removes  leaves    deep
         1  18   0     9       10     19      160     560  36.36%
         2   4   0     7       10     36      160     400  54.55%
         3   8   0     2       10     48      160     240  72.73%
      No candidate removes any more of the shortfall.

    Route (ends at 39 s)
      step  dx  dy  wait  seconds  clock
         2   4   0     2       10     12
         3   8   0     2       10     24
         1  18   0     5       10     39

    Coverage after the plan (4 exposures)
      seconds  pixels    share
            0      24   27.27%  thin
           10      64   72.73%
          all      88  100.00%
      Shortfall: 240 pixel-seconds

    Remaining thin patches (1 rectangle, 24 pixels)
       x  y  width  height  seconds  shortfall
      12  0      6       4        0        240

    """

  with_tool(() => {
    expect run_command("--route", input: given) == CommandResult { stdout: expected }
  })
}

test "with nothing taken, the route starts with step 1" with scenarios {
  given = """
    sensor A 0 0 4 4
    target 0 0 16 4
    depth 10
    candidate 0 0 10
    candidate 12 0 10
    candidate 4 0 10
    candidate 8 0 10
    readout 0.5
    slew 3
    """

  expected = """
    Camera: 1 sensor, 16 live pixels
    Target: 16 x 4 pixels, to a depth of 10 s

    Coverage so far (0 exposures)
      seconds  pixels    share
            0      64  100.00%  thin
          all      64  100.00%
      Shortfall: 640 pixel-seconds

    Plan (4 further shifts, 40 s)
      step  dx  dy   wait  seconds   clock  removes  leaves     deep
         1   0   0    0.5       10    10.5      160     480   25.00%
         2  12   0      4       10    24.5      160     320   50.00%
         3   4   0  2.667       10  37.167      160     160   75.00%
         4   8   0  1.334       10  48.501      160       0  100.00%
      The whole target reaches the depth.

    Route (ends at 44.502 s)
      step  dx  dy   wait  seconds   clock
         1   0   0    0.5       10    10.5
         3   4   0  1.334       10  21.834
         4   8   0  1.334       10  33.168
         2  12   0  1.334       10  44.502

    Coverage after the plan (4 exposures)
      seconds  pixels    share
           10      64  100.00%
          all      64  100.00%
      Shortfall: 0 pixel-seconds

    No thin patches remain.

    """

  with_tool(() => {
    expect run_command("-r", input: given) == CommandResult { stdout: expected }
  })
}

test "the route starts at the last shift taken, and measures the longer axis" with scenarios {
  given = """
    sensor A 0 0 2 2
    target -4 -4 12 10
    depth 10
    taken 6 4 10
    taken 0 0 10
    candidate 5 0 10
    candidate 4 4 10
    candidate -4 -4 10
    slew 1
    """

  expected = """
    Camera: 1 sensor, 4 live pixels
    Target: 12 x 10 pixels, to a depth of 10 s

    Coverage so far (2 exposures)
      seconds  pixels    share
            0     112   93.33%  thin
           10       8    6.67%
          all     120  100.00%
      Shortfall: 1,120 pixel-seconds

    Plan (3 further shifts, 30 s)
      step  dx  dy  wait  seconds  clock  removes  leaves    deep
         1   5   0     5       10     15       40   1,080  10.00%
         2   4   4     4       10     29       40   1,040  13.33%
         3  -4  -4     8       10     47       40   1,000  16.67%
      No candidate removes any more of the shortfall.

    Route (ends at 47 s)
      step  dx  dy  wait  seconds  clock
         2   4   4     4       10     14
         1   5   0     4       10     28
         3  -4  -4     9       10     47

    Coverage after the plan (5 exposures)
      seconds  pixels    share
            0     100   83.33%  thin
           10      20   16.67%
          all     120  100.00%
      Shortfall: 1,000 pixel-seconds

    Remaining thin patches (9 rectangles, 100 pixels)
       x   y  width  height  seconds  shortfall
      -2  -4      2      10        0        200
       2  -4      2      10        0        200
      -4  -2      2       8        0        160
       0  -4      2       4        0         80
       0   2      2       4        0         80
       4  -4      1       8        0         80
       5  -4      2       4        0         80
       7  -4      1       8        0         80
       5   2      2       2        0         40

    """

  with_tool(() => {
    expect run_command("--route", input: given) == CommandResult { stdout: expected }
  })
}

test "steps at one shift keep a row each in the route" with scenarios {
  given = """
    sensor A 0 0 4 4
    column A 3
    target 0 0 12 4
    depth 25
    taken 9 0 5
    candidate 0 0 10
    candidate 9 0 10
    readout 1.5
    slew 2
    """

  expected = """
    Camera: 1 sensor, 12 live pixels
    Target: 12 x 4 pixels, to a depth of 25 s

    Coverage so far (1 exposure)
      seconds  pixels    share
            0      36   75.00%  thin
            5      12   25.00%  thin
          all      48  100.00%
      Shortfall: 1,140 pixel-seconds

    Plan (5 further shifts, 50 s)
      step  dx  dy  wait  seconds  clock  removes  leaves    deep
         1   0   0   4.5       10   14.5      120   1,020   0.00%
         2   0   0   1.5       10     26      120     900   0.00%
         3   9   0   4.5       10   40.5      120     780   0.00%
         4   9   0   1.5       10     52      120     660  25.00%
         5   0   0   4.5       10   66.5       60     600  50.00%
      No candidate removes any more of the shortfall.

    Route (ends at 60.5 s)
      step  dx  dy  wait  seconds  clock
         3   9   0   1.5       10   11.5
         4   9   0   1.5       10     23
         1   0   0   4.5       10   37.5
         2   0   0   1.5       10     49
         5   0   0   1.5       10   60.5

    Coverage after the plan (6 exposures)
      seconds  pixels    share
            0      24   50.00%  thin
           25      12   25.00%
           30      12   25.00%
          all      48  100.00%
      Shortfall: 600 pixel-seconds

    Remaining thin patches (1 rectangle, 24 pixels)
      x  y  width  height  seconds  shortfall
      3  0      6       4        0        600

    """

  with_tool(() => {
    expect run_command("--route", input: given) == CommandResult { stdout: expected }
  })
}

test "the route has all six columns, even with no waits" with scenarios {
  given = """
    sensor A 0 0 4 4
    target 0 0 12 4
    depth 10
    taken 0 0 10
    candidate 8 0 10
    candidate 4 0 10
    """

  expected = """
    Camera: 1 sensor, 16 live pixels
    Target: 12 x 4 pixels, to a depth of 10 s

    Coverage so far (1 exposure)
      seconds  pixels    share
            0      32   66.67%  thin
           10      16   33.33%
          all      48  100.00%
      Shortfall: 320 pixel-seconds

    Plan (2 further shifts, 20 s)
      step  dx  dy  seconds  removes  leaves
         1   8   0       10      160     160
         2   4   0       10      160       0
      The whole target reaches the depth.

    Route (ends at 20 s)
      step  dx  dy  wait  seconds  clock
         2   4   0     0       10     10
         1   8   0     0       10     20

    Coverage after the plan (3 exposures)
      seconds  pixels    share
           10      48  100.00%
          all      48  100.00%
      Shortfall: 0 pixel-seconds

    No thin patches remain.

    """

  with_tool(() => {
    expect run_command("--route", input: given) == CommandResult { stdout: expected }
  })
}

test "the time that the route saves isn't used for more shifts" with scenarios {
  given = """
    sensor A 0 0 4 4
    target 0 0 20 4
    depth 10
    taken 0 0 10
    candidate 16 0 10
    candidate 4 0 10
    candidate 12 0 10
    candidate 8 0 10
    night 70
    slew 1
    """

  expected = """
    Camera: 1 sensor, 16 live pixels
    Target: 20 x 4 pixels, to a depth of 10 s

    Coverage so far (1 exposure)
      seconds  pixels    share
            0      64   80.00%  thin
           10      16   20.00%
          all      80  100.00%
      Shortfall: 640 pixel-seconds

    Plan (3 further shifts, 30 s)
      step  dx  dy  wait  seconds  clock  removes  leaves    deep
         1  16   0    16       10     26      160     480  40.00%
         2   4   0    12       10     48      160     320  60.00%
         3  12   0     8       10     66      160     160  80.00%
      No candidate that would help fits in the 4 s left.

    Route (ends at 46 s)
      step  dx  dy  wait  seconds  clock
         2   4   0     4       10     14
         3  12   0     8       10     32
         1  16   0     4       10     46

    Coverage after the plan (4 exposures)
      seconds  pixels    share
            0      16   20.00%  thin
           10      64   80.00%
          all      80  100.00%
      Shortfall: 160 pixel-seconds

    Remaining thin patches (1 rectangle, 16 pixels)
      x  y  width  height  seconds  shortfall
      8  0      4       4        0        160

    """

  with_tool(() => {
    expect run_command("--route", input: given) == CommandResult { stdout: expected }
  })
}

test "the route goes by distance, even where the readout hides the move" with scenarios {
  given = """
    sensor A 0 0 4 4
    target 0 0 16 4
    depth 10
    taken 0 0 10
    candidate 12 0 10
    candidate 4 0 10
    candidate 8 0 10
    readout 20
    slew 100
    """

  expected = """
    Camera: 1 sensor, 16 live pixels
    Target: 16 x 4 pixels, to a depth of 10 s

    Coverage so far (1 exposure)
      seconds  pixels    share
            0      48   75.00%  thin
           10      16   25.00%
          all      64  100.00%
      Shortfall: 480 pixel-seconds

    Plan (2 further shifts, 20 s)
      step  dx  dy  wait  seconds  clock  removes  leaves    deep
         1  12   0    20       10     30      160     320  50.00%
         2   4   0    20       10     60      160     160  75.00%
      The plan stops at the limit of 2 shifts.

    Route (ends at 60 s)
      step  dx  dy  wait  seconds  clock
         2   4   0    20       10     30
         1  12   0    20       10     60

    Coverage after the plan (3 exposures)
      seconds  pixels    share
            0      16   25.00%  thin
           10      48   75.00%
          all      64  100.00%
      Shortfall: 160 pixel-seconds

    Remaining thin patches (1 rectangle, 16 pixels)
      x  y  width  height  seconds  shortfall
      8  0      4       4        0        160

    """

  with_tool(() => {
    expect run_command("-n 2 -r", input: given) == CommandResult { stdout: expected }
  })
}

test "an empty plan has no route" with scenarios {
  given = """
    sensor A 0 0 4 4
    target 0 0 8 4
    depth 10
    taken 0 0 10
    candidate 4 0 10
    goal 50
    """

  expected = """
    Camera: 1 sensor, 16 live pixels
    Target: 8 x 4 pixels, to a depth of 10 s

    Coverage so far (1 exposure)
      seconds  pixels    share
            0      16   50.00%  thin
           10      16   50.00%
          all      32  100.00%
      Shortfall: 160 pixel-seconds

    Plan (0 further shifts, 0 s)
      The plan meets the goal of 50%.

    Remaining thin patches (1 rectangle, 16 pixels)
      x  y  width  height  seconds  shortfall
      4  0      4       4        0        160

    """

  with_tool(() => {
    expect run_command("--route", input: given) == CommandResult { stdout: expected }
  })
}

test "byte-order marks are skipped at the start of any line" with scenarios {
  given = [
    "\u{feff}sensor A 0 0 4 4\r\n",
    "target 0 0 4 4\r\n",
    "depth 600\r\n",
    "\u{feff}# first night\r\n",
    "taken 0 0 300\r\n",
    "\u{feff}\u{feff}taken 1 0 300\r\n",
  ].join("")

  expected = """
    Camera: 1 sensor, 16 live pixels
    Target: 4 x 4 pixels, to a depth of 600 s

    Coverage so far (2 exposures)
      seconds  pixels    share
          300       4   25.00%  thin
          600      12   75.00%
          all      16  100.00%
      Shortfall: 1,200 pixel-seconds

    Plan (0 further shifts, 0 s)
      No candidate removes any more of the shortfall.

    Remaining thin patches (1 rectangle, 4 pixels)
      x  y  width  height  seconds  shortfall
      0  0      1       4      300      1,200

    """

  with_tool(() => {
    expect run_command("", input: given) == CommandResult { stdout: expected }
  })
}

test "a byte-order mark elsewhere in a line is part of its word" with scenarios {
  with_tool(() => {
    scenarios.write_file(
      "joined.txt",
      "sensor A 0 0 4 4\ntarget 0 0 4 4\ndepth 600\n\u{feff}taken 0 0 300\ntaken 0 0 \u{feff}300\n",
    )
    outcome = run_command("joined.txt")
    expect outcome.exit_code == 1 and outcome.stdout == ""
    expect outcome.stderr.starts_with("mosaic: joined.txt:5: ")
    expect run_command("camera night -", input: " \u{feff}taken 0 0 1").exit_code == 1
  })
}

test "a long candidate that removes no more doesn't waste the night" with scenarios {
  given = """
    sensor A 0 0 10 10
    target 0 0 20 10
    depth 10
    candidate 0 0 100
    candidate 0 0 10
    candidate 10 0 10
    night 100
    """

  expected = """
    Camera: 1 sensor, 100 live pixels
    Target: 20 x 10 pixels, to a depth of 10 s

    Coverage so far (0 exposures)
      seconds  pixels    share
            0     200  100.00%  thin
          all     200  100.00%
      Shortfall: 2,000 pixel-seconds

    Plan (2 further shifts, 20 s)
      step  dx  dy  wait  seconds  clock  removes  leaves     deep
         1   0   0     0       10     10    1,000   1,000   50.00%
         2  10   0     0       10     20    1,000       0  100.00%
      The whole target reaches the depth.

    Coverage after the plan (2 exposures)
      seconds  pixels    share
           10     200  100.00%
          all     200  100.00%
      Shortfall: 0 pixel-seconds

    No thin patches remain.

    """

  with_tool(() => {
    expect run_command("", input: given) == CommandResult { stdout: expected }
  })
}

test "a tie goes to the shortest candidate, whatever its wait, but removing more still wins"
    with scenarios {
  given = """
    sensor A 0 0 10 10
    target 0 0 40 10
    depth 30
    taken 20 0 5
    taken 30 0 20
    taken 10 0 20
    taken 0 0 20
    candidate 0 0 60
    candidate 30 0 10
    candidate 10 0 10
    candidate 20 0 10
    candidate 20 0 90
    candidate 20 0 25
    candidate 0 0 12
    slew 1
    """

  expected = """
    Camera: 1 sensor, 100 live pixels
    Target: 40 x 10 pixels, to a depth of 30 s

    Coverage so far (4 exposures)
      seconds  pixels    share
            5     100   25.00%  thin
           20     300   75.00%  thin
          all     400  100.00%
      Shortfall: 5,500 pixel-seconds

    Plan (4 further shifts, 57 s)
      step  dx  dy  wait  seconds  clock  removes  leaves     deep
         1  20   0    20       25     45    2,500   3,000   25.00%
         2  30   0    10       10     65    1,000   2,000   50.00%
         3  10   0    20       10     95    1,000   1,000   75.00%
         4   0   0    10       12    117    1,000       0  100.00%
      The whole target reaches the depth.

    Route (ends at 87 s)
      step  dx  dy  wait  seconds  clock
         4   0   0     0       12     12
         3  10   0    10       10     32
         1  20   0    10       25     67
         2  30   0    10       10     87

    Coverage after the plan (8 exposures)
      seconds  pixels    share
           30     300   75.00%
           32     100   25.00%
          all     400  100.00%
      Shortfall: 0 pixel-seconds

    No thin patches remain.

    """

  with_tool(() => {
    expect run_command("-r", input: given) == CommandResult { stdout: expected }
  })
}
