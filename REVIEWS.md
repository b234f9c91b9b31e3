# Reviews

## 2027-01-07, second review, of a136175

One more bug, which is about memory. No wrong answer or lost input was found. The code hasn't changed
since the first review, below, so its bug and its six questions still stand.

### Bug: a survey's log runs out of memory before any shift is planned

The input is the first review's camera, and a log of four passes over 30 by 30 fields. That's 3,600
exposures of 90 s, or about 11 nights. There are no candidates.

    awk -v n=3600 -v f=30 'BEGIN {
      for (i = 0; i < 60; i++) {
        print "sensor S" i, i % 10 * 2250, int(i / 10) * 4250, 2048, 4096
        for (k = 0; k < 3; k++) print "column S" i, k * 680 + i * 37 % 680
      }
      print "target 0 0", f * 22500, f * 25500 "\ndepth 360"
      for (i = 0; i < n; i++)
        print "taken", i % f * 22500 + i * 617 % 2401 - 1200,
          int(i / f) % f * 25500 + i * 953 % 2399 - 1200, 90
    }' > tmp/survey.txt
    (ulimit -d 16777216; tmp/main tmp/survey.txt)

- **The right answer** is a report of one page: 8 totals from 0 to 630 s, and the worst 20 of
  9,390,742 thin patches, which have 230,611,253,937 pixels. Adding up the shifts already used is the
  spec's first job, and the owner plans wide fields. A throwaway C++ program worked out that table
  and those patches in 13 s and 88 MB.
- **The program** printed no report. Under that limit of 16 GiB it ended with `stopped: Memory` and
  exit code 102, even with `-n 0 -p 0`. The limit counts addresses, which overstates the need, so it
  was also run with none. It passed 17 GiB of real memory in 23 s, and was stopped there to spare a
  machine of 24 GiB.
- **Smaller logs** get the right report, at a high price. With `f=20`, and `n` of 400, 800, 1,200 and
  1,600, they took 0.9, 3.4, 7.4 and 10.3 GiB. The C++ program took under 60 MB for each.
- **One deep field** does it too. With `n=1000`, `f=1`, `target 0 0 22298 25346` and `depth 90000`,
  the program was stopped at 16 GiB after 26 s. The C++ program finished in 4 s.

README.md does say that memory grows with the square of the number of shifts, but its figure for
1,000 of them is 300 MB, on 8 sensors. This is counted as a bug because an ordinary log gets no answer.

### For the owner to decide

Both were seen, and are as the documents allow.

1. **A deep plan doesn't dither until one shift has had the whole depth.** With `sensor A 0 0 9 1`,
   `sensor B 10 0 9 1`, `target 1 0 18 1`, `depth 100`, `night 100`, `candidate 0 0 10` and
   `candidate 1 0 10`, all ten steps are at 0 0, and the gap gets no light all night. On the camera
   of 60 sensors, with a depth of 9,000 s and 400 candidates of 90 s, a night's 327 steps used four
   shifts, 100 in a row at each of the first three. This follows from the spec's rule for choosing.
2. **Measured times make the coverage table too long to read.** 100 dithered exposures on that camera
   give 83 rows if each is 90 s, but 30,424 rows if they're logged as 90.000 to 90.099 s. No option
   groups or cuts the rows, as `--patches` does for the patches.

### What was tried

The first review compared small inputs with a model, so this one tried real sizes and odd surroundings.

- Ten logs of 30 to 1,600 exposures on 60 sensors. Each area, the count and area of the patches, and
  the 20 that are listed agreed with the C++ program.
- 280 generated plans with routes, on up to 12 sensors of real size that aren't lined up. Each was
  run again with x and y swapped, moved by 999 million pixels, with its defects and candidates given
  twice, and with its route fed back as `taken` lines. Those with no night were also resumed from a
  random step. The answers changed only as they should.
- Input that arrives a byte at a time, from a terminal, or from one that hangs up. Pipes that don't
  block, a slow reader, a limit on the output's size, and signals while reading and planning. 1,144
  placings of CR LF lines around likely buffer sizes. 5,000 files with 64 descriptors, and one core.
- Text that looks like good input: Unicode spaces and minus signs, `#` in a name, a sensor named
  `taken`, two spellings of an accented name, units after a time, and two lines run together.
- Other sizes: 10,201 candidates (9 s for 50 steps), 480,000 dead pixels under 10 exposures (5 s,
  1.2 GB), and 60,000 sensors (4 s).

## 2027-01-07, of c94541a

One bug, which is about time. No wrong answer, lost input or panic was found.

### Bug: one night's plan for a wide field takes over five minutes

The input is a camera of 60 sensors with 180 dead columns, as in README.md's first timing. The target
is 10 by 10 of its fields, with four candidates near each field, and the night is 10 hours.

    awk 'BEGIN {
      for (i = 0; i < 60; i++) {
        print "sensor S" i, i % 10 * 2250, int(i / 10) * 4250, 2048, 4096
        for (k = 0; k < 3; k++) print "column S" i, k * 680 + i * 37 % 680
      }
      print "target 0 0 225000 255000\ndepth 180\nnight 36000\nreadout 20\nslew 2000"
      for (i = 0; i < 400; i++)
        print "candidate", i % 10 * 22500 + i * 617 % 2400 - 1200,
          int(i / 10) % 10 * 25500 + i * 953 % 2400 - 1200, 90
    }' > tmp/wide.txt
    tmp/main tmp/wide.txt

- **The right answer** is the plan of 282 shifts, within seconds. This is an ordinary night of 90 s
  exposures, and the route's ticket says that the owner plans wide fields. A throwaway C++ program
  found the same 282 shifts, each with the same `removes`, in 0.15 s on one core. It worked out only
  the plan, and not the tables or the patches.
- **The program** gave that plan after 5 min 28 s on four cores, which was 21 minutes of processor
  time, and printed nothing meanwhile. With `-n 8`, `-n 50` and `-n 100` it took 0.1 s, 4 s and 34 s.
  With random offsets in place of these it took 7 min 26 s, and for 6 by 6 fields with 180
  candidates it took 48 s. README.md's timings stop at 22 planned shifts.

### For the owner to decide

Each of these was seen, and is as the documents allow.

1. **The route can have an exposure that's useless by the time it's reached.** With `--route` and
   `sensor A 0 0 4 21`, `target 0 10 6 1`, `depth 10`, `taken 0 -11 10`, `candidate 1 9 10`,
   `candidate 0 0 10` and `candidate 2 0 10`, the route is steps 2, 3, 1. The whole target is deep
   after its second row, and nothing says so. NOTES.md asks about this.
2. **The route can be slower than the plan, with no remark.** The example in NOTES.md, without its
   `night` line, has a plan that ends at 48 s and a route that ends at 50 s. NOTES.md asks about
   this too.
3. **One long candidate can use up the night.** With `sensor A 0 0 10 10`, `target 0 0 20 10`,
   `depth 10`, `night 100`, `candidate 0 0 100`, `candidate 0 0 10` and `candidate 10 0 10`, the plan
   spends all 100 s on half of the target, where 20 s would finish it. README.md says to list short
   candidates first, but the report gives no warning.
4. **A log that's named twice counts twice.** With `depth 600` and one `taken 0 0 300` in it, the
   report says that the whole target reaches the depth.
5. **A file that's cut short in its last number is accepted.** `taken 0 0 300` cut to `taken 0 0 30`
   counts as 30 s, since a last line needs no line break.
6. **A plan has no limit by default.** A candidate of 0.001 s for a depth of 1,000 s gives a million
   rows and takes 490 MB, or 600 MB with a route. The largest depth is 10,000 times that (not run).

### What was tried

- 10,000 generated inputs, with the whole report compared with that of a new pixel-by-pixel model in
  Python. All agreed. They had all five endings, ties, overlapping defects, scales up to 30 million
  and about 5,700 routes, of which 15 kept the plan's order.
- The largest sensor, target, shift, time and wait together. About 45 odd spellings of numbers, with
  signs, exponents, too many decimals and values that would wrap. Odd and repeated options.
- Links, named pipes, folders, empty files, odd file names, `-` twice, closed streams and the report
  piped back in. Byte-order marks, UTF-16, Latin-1, NULs, odd line breaks and a line of 50 MB.
- Other sizes: 40,000 dead pixels (0.3 s), 3,000 shifts taken (2.3 s, 1.2 GB), and 910 steps on one
  deep field after 300 taken (20 s).
- Each thing that README.md calls proved, against its claims. The claims bear them out. README.md
  left out three limits: a closed pipe's exit code, that the plan's rules on helping and on the goal
  don't hold along the route, and that nothing is proved about speed.
