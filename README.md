# Telescope Mosaic Depth Planner

This command tells an astronomer where to point the telescope next, so that all of a piece of sky
gets enough exposure.

An observatory's camera is a mosaic of sensors with gaps and dead pixels, so each exposure misses
some of the sky. Shifting the telescope between exposures fills those places in. You describe the
camera, the sky to cover, the exposures that you've taken and those that you could take. The command
prints how much of the sky has had each total exposure, a plan of further shifts, and the patches
that would still be short of exposure after it.

## A first run

The file examples/camera.txt describes a camera, in pixels:

```text
# Four sensors, with gaps of 40 pixels between them.
sensor A    0    0 1000 1000
sensor B 1040    0 1000 1000
sensor C    0 1040 1000 1000
sensor D 1040 1040 1000 1000

column B 517
dead   B 510 200 20 8  # This blemish overlaps the dead column.
```

The file examples/field.txt gives the *target*, which is the sky to cover, and the *depth*, which is
the seconds of exposure that each of its pixels should get. It then lists two exposures that were
taken, and four *candidates* that the plan may choose from. Each has a shift in x and y, and a time.

```text
target 100 100 1800 1800
depth 600

taken  0  0 300
taken 25 25 300

candidate -60  -60 300
candidate  60  -60 300
candidate  90   90 300
candidate   0   70 300
```

From the project's top folder, build the program, and ask it for one more shift and the three worst
patches:

    stet build -o tmp/mosaic
    tmp/mosaic examples/camera.txt examples/field.txt --max-shifts 1 --patches 3

This is the whole report:

```text
Camera: 4 sensors, 3,998,848 live pixels
Target: 1800 x 1800 pixels, to a depth of 600 s

Coverage so far (2 exposures)
  seconds     pixels    share
        0     55,050    1.70%  thin
      300    176,829    5.46%  thin
      600  3,008,121   92.84%
      all  3,240,000  100.00%
  Shortfall: 86,078,700 pixel-seconds

Plan (1 further shift, 300 s)
  step  dx  dy  seconds     removes      leaves
     1  90  90      300  67,984,200  18,094,500
  The plan stops at the limit of 1 shift.

Coverage after the plan (3 exposures)
  seconds     pixels    share
        0      1,215    0.04%  thin
      300     57,885    1.79%  thin
      600    311,056    9.60%
      900  2,869,844   88.58%
      all  3,240,000  100.00%
  Shortfall: 18,094,500 pixel-seconds

Remaining thin patches (19 rectangles, 59,100 pixels)
     x     y  width  height  seconds  shortfall
  1025   100     15     990      300  4,455,000
   100  1025    900      15      300  4,050,000
  1025  1130     15     770      300  3,465,000
  16 not shown. To list them all, add --patches 19.
```

A pixel is *thin* if its total is below the depth, and the *shortfall* is the time that all the thin
pixels lack. A step's `removes` and `leaves` are shortfalls, in pixel-seconds. So this plan says to
expose for 300 s at the shift 90 90, which removes about four fifths of the shortfall.

## Options and exit codes

- `-n N` or `--max-shifts N` limits the plan. There's no limit by default.
- `-p N` or `--patches N` lists the N patches with the most shortfall. The default is 20.
- `-r` or `--route` also lists the plan's shifts in observing order.

The command exits with 0 if it printed a report, even one with thin patches. It exits with 1 for a
mistake in the input, 2 for a wrong option or a file that it can't read, and 3 if output was lost.
If its reader goes away, as `| head` does, it ends quietly with 141.

## The input

The files are read in order, as one text. `-`, or no file at all, means standard input. `#` begins
a comment. Byte-order marks at the very start of a line are skipped, as joining files may leave
them there.

| Line | Meaning |
|-|-|
| `sensor NAME X Y WIDTH HEIGHT` | A sensor, by its lowest x and y. There's at least one. |
| `dead SENSOR X Y WIDTH HEIGHT` | Dead pixels, counted from 0 0 at that sensor's corner |
| `column SENSOR X` | A whole dead column, counted from 0 |
| `target X Y WIDTH HEIGHT` | The sky to cover. There's exactly one. |
| `depth SECONDS` | The total that each pixel of the target should get. There's exactly one. |
| `taken DX DY SECONDS` | An exposure that was already taken |
| `candidate DX DY SECONDS` | An exposure that the plan may use, any number of times |
| `night SECONDS` | The time that the plan may use. Exposures already taken use none of it. |
| `readout SECONDS` | The least wait before each planned exposure, including the first |
| `slew PIXELS` | How far the telescope moves in a second, a whole number from 1 to 1,000,000,000 |
| `goal PERCENT` | The share of the target that has to reach the depth, from 0.01 to 100 in steps of 0.01, with no `%` |

The last four are each optional, and may come anywhere, once in the whole input.

A shift puts the camera's pixel (x, y) on the sky's pixel (x + DX, y + DY). Edges and shifts are
whole pixels within ±1,000,000,000. Times run from 0.001 to 10,000,000 seconds, in steps of 0.001.

## How the plan is made

Each step takes the candidate that removes the most shortfall, among those that fit. It isn't
charged for its time or its wait. Of those that remove the most, it takes the one with the shortest
exposure, and of those the first listed.

**A deep plan may stay at one shift** until that has had the whole depth, leaving the gaps dark
meanwhile.

- **Waiting.** The telescope starts at the shift of the last `taken` line. If there's none, the
  first step needs no move. A move takes the larger of the changes in DX and DY, divided by the
  slew, and rounded up to 0.001 s. The camera reads out meanwhile, so a step's wait is the longer of
  the move and the readout. Either is 0 if its line is missing.
- **Fitting.** A candidate fits if its wait and its whole exposure end at or before the night's end.
  With no night, all fit.
- **Ending.** Before each step, the plan ends with the first of these that's true:
  1. The whole target reaches the depth.
  2. The goal is met, by the exact count of pixels and not by the rounded share.
  3. The plan has `--max-shifts` shifts.
  4. No candidate would help, whether or not it fits.
  5. No candidate that would help fits in the time that's left.

If the input has `night`, `readout`, `slew` or `goal`, the plan has three more columns. `clock` is
the time from the plan's start to the end of that exposure, and `deep` is the share of the target
that has then reached the depth. The heading counts only the time of the exposures.

The file examples/hours.txt has all four of those lines, and the command below adds it to the first
run's input:

```text
night 900
readout 20
slew 2
goal 99.99
```

    tmp/mosaic examples/camera.txt examples/field.txt examples/hours.txt

This excerpt is the plan's section of that report:

```text
Plan (2 further shifts, 600 s)
  step   dx   dy  wait  seconds  clock     removes      leaves    deep
     1   90   90  32.5      300  332.5  67,984,200  18,094,500  98.18%
     2  -60  -60    75      300  707.5  17,370,000     724,500  99.93%
  No candidate that would help fits in the 192.5 s left.
```

## The route

The plan lists its shifts by how much they help, which can send the telescope from corner to corner.
With `--route`, a section straight after the plan's has the same exposures in the order to take
them. It's left out if the plan is empty, and the rest of the report doesn't change.

For example, this is examples/strip.txt:

```text
# One small sensor has to cover a long strip, and the telescope moves slowly.
sensor A 0 0 4 4
target 0 0 22 4
depth 10
slew 2

taken 0 0 10

candidate 18 0 10
candidate  4 0 10
candidate  8 0 10
```

    tmp/mosaic examples/strip.txt --route

This excerpt from its report has the plan and the route, which ends 9 s sooner:

```text
Plan (3 further shifts, 30 s)
  step  dx  dy  wait  seconds  clock  removes  leaves    deep
     1  18   0     9       10     19      160     560  36.36%
     2   4   0     7       10     36      160     400  54.55%
     3   8   0     2       10     48      160     240  72.73%
  No candidate removes any more of the shortfall.

Route (ends at 39 s)
  step  dx  dy  wait  seconds  clock
     2   4   0     2       10     12
     3   8   0     2       10     24
     1  18   0     5       10     39
```

`step` is the exposure's number in the plan. `wait` and `clock` are worked out as in the plan, but
for this order. The time that's saved isn't used for more shifts.

The route starts at the shift of the last `taken` line, or with step 1 if there's none. It goes each
time to the nearest step that it hasn't yet listed, by the larger of the changes in DX and DY, with
or without a `slew` line. A tie goes to the lower step number.

**Nearest first isn't always quicker** than the plan's own order. If it would run past the night,
the route keeps the plan's order, which always fits, and ends with this line:

```text
  Nearest first would run past the night, so this is the plan's order.
```

## Time and memory

The work depends on the numbers of edges, exposures and candidates, and not on the area. These
times were measured on four cores:

| Target | Sensors | Defects | Candidates | Taken + planned | Time | Memory |
|-|-:|-:|-:|-:|-:|-:|
| One field | 60 | 180 | 400 | 5 + 8 | 0.8 s | 30 MB |
| One field | 60 | 6,600 | 400 | 5 + 19 | 8 s | 170 MB |
| One field | 192 | 10,560 | 400 | 20 + 22 | 54 s | 620 MB |
| 10 by 10 fields | 60 | 180 | 400 | 0 + 282 | 3 s | 80 MB |
| One deep field | 60 | 180 | 0 | 1,000 + 0 | 35 s | 580 MB |
| 30 by 30 fields | 60 | 180 | 0 | 3,600 + 0 | 41 s | 780 MB |
| 30 by 30 fields | 60 | 180 | 400 | 3,600 + 239 | 54 s | 790 MB |

The target is added up a tile at a time, on one core. That takes time in proportion to the square of
the number of different shifts, at worst. Tiles are kept until they fill 500 to 800 MB, and the rest
are added up again when they're needed, so a longer log takes more time but hardly more memory. Only
the patches that are listed are kept.

Each step of the plan sweeps just the tiles that its exposure reaches. On one field that's all of
them, so **after 1,000 dithers of one deep field, each step takes about 15 s.** A route adds about
1 s and 110 MB to a plan of a million steps.

## What's proved, and what's tested

A proved rule holds for every input, and a tested one has been tried on examples and generated
inputs. The rules below are proved for the report's numbers. Turning those numbers into text is only
tested. The proofs go by the pixel-by-pixel definitions in src/sky.stet and the format in
src/format.stet.

**The input**

- Each good line is accepted, and adds just what it says. Each other line is refused. So is an input
  with no sensor, target or depth.
- A defect is placed where its line says, on the sensor that it names, and on no other.
- Once the input is refused, no plan is made, no report is printed, and the exit code is 1.
- No plan is made if a file couldn't be opened or read to its end.
- An input that was read and accepted gets a plan. The exit code is then 0 if the report was
  printed, and 3 if that failed. A closed pipe is the exception: it gives 141, which is only tested.

**The coverage**

- The areas at all exposure totals add up exactly to the target's area, and each one is the number
  of target pixels with that total.
- A pixel's total counts just the exposures that put a live pixel on it. Gaps and dead pixels give
  nothing, however many defects overlap.
- The count of live pixels and each table's shortfall are exact. The rows marked thin are exactly
  those below the depth. Shares are rounded to the nearest 0.01%, but never to 0% or 100%.

**The plan**

- Each added shift fits, and removes the most remaining shortfall of the candidates that fit. It
  removes some. None that fits and removes as much is shorter, or is as short and listed earlier.
  What it removes, what it leaves, its wait, its clock and the plan's time are exact. Its deep share
  is rounded like the others.
- The plan, with all its waits, never runs past the night. No wait is shorter than the readout, or
  than either axis needs for its move.
- The plan keeps to its limit, and takes no step once the goal is met. Otherwise it ends only when
  no candidate that fits helps. Its ending is the first of the five that's true, and the time that
  it says is left is exact.
- The plan never adds an exposure at a shift that has already had the whole depth.
- Working out the report always ends, even with no limit, but nothing is proved about how soon. A
  candidate of 0.001 s is used a million times for a depth of 1,000 s, which takes 500 MB.

**The route**

- It has each step of the plan exactly once, with that step's shift and time, and nothing else.
  There's a route when you ask for one and the plan isn't empty, and never otherwise.
- Each wait and clock, and the time at which it ends, is right for the order shown.
- It never runs past the night.
- Its order is nearest first, with ties to the lower step. If that would run past the night, and
  only then, it keeps the plan's order and says so.

The plan's rules that each step helps, and that none comes after the goal, hold only in the plan's
own order. Along the route, the goal may be met before the last row, and a row may remove no
shortfall because earlier rows have filled all that it covers.

**The patches**

- The patches that are counted, listed or not, have each thin pixel once, with its total, and no
  other pixel.
- Each patch's shortfall is what its own pixels lack, and together they have all of the thin area
  and all of the shortfall.
- As many are listed as `--patches` asks for, or all if there are fewer. The worst come first, ties
  go by x and then by y, and none that's left out would come before one that's listed.

How the thin pixels are grouped into patches, on which their count depends, is only tested.

**Where the proofs stop.** They say nothing about a run that overflows or runs out of memory, which
stops with no report. Overflow is checked at run time wherever it isn't ruled out.

- Reading the options and handing each line of each file to the reader are only tested. So are the
  file, line and words in a refusal. Generated inputs are split among files and standard input, both
  as they are and with a bad line put in, and are given each kind of line break.
- Which words count as numbers, and which number each stands for, is only tested, since the proofs
  read them in the same way as the code does.
- Putting each number, thin mark and ending into its text and its place is only tested, and so is
  choosing the plan's columns. The whole printed report is compared with that of a slow model, which
  visits every pixel and has its own printing, both with and without a night, waits, a goal and a
  route. The line that says a route keeps the plan's order has examples of its own.
- The shapes of the patches are only tested. They're compared with the model's, as is each other
  stage, with the target cut into tiles of as little as one column.
- The other exit codes and a camera of real size are only tested. So are the time and memory taken
  by long logs, wide fields, very many lines of each kind and long routes.

## Working on it

These two commands prove the claims and run the tests:

    stet prove --thorough
    stet test --thorough --scripts

The scripts in slow/ take about a minute each, so `stet test --scripts` leaves them out. Run each in
an empty folder, with the built program's path in `PROGRAM`.

Start reading at src/results.stet, which runs the stages in turn. Each claim stands beside the code
that it's about, and every lemma is in src/proofs/. The worked examples in test/cases/ each have an
input and its whole report, and any file that you add there is tested. NOTES.md lists the rules that
must always hold, and the finer points of the input and the report.
