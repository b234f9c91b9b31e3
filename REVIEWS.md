# Reviews

## 2027-01-07, of c94541a

One bug, which is about time. No wrong answer, lost input or panic was found.

### Bug: one night's plan for a wide field takes over five minutes

The input is a camera of 60 sensors with 180 dead columns, as in README.md's first timing. The target
is 10 by 10 of its fields, with four candidates near each field, and the night is 10 hours.

    awk 'BEGIN {
      for (i = 0; i < 60; i++) {
        print "sensor S" i, i % 10 * 2250, int(i / 10) * 4250, 2048, 4096
        for (k = 0; k < 3; k++) print "column S" i, k * 680 + i * 37 % 680
      }
      print "target 0 0 225000 255000\ndepth 180\nnight 36000\nreadout 20\nslew 2000"
      for (i = 0; i < 400; i++)
        print "candidate", i % 10 * 22500 + i * 617 % 2400 - 1200,
          int(i / 10) % 10 * 25500 + i * 953 % 2400 - 1200, 90
    }' > tmp/wide.txt
    tmp/main tmp/wide.txt

- **The right answer** is the plan of 282 shifts, within seconds. This is an ordinary night of 90 s
  exposures, and the route's ticket says that the owner plans wide fields. A throwaway C++ program
  found the same 282 shifts, each with the same `removes`, in 0.15 s on one core. It worked out only
  the plan, and not the tables or the patches.
- **The program** gave that plan after 5 min 28 s on four cores, which was 21 minutes of processor
  time, and printed nothing meanwhile. With `-n 8`, `-n 50` and `-n 100` it took 0.1 s, 4 s and 34 s.
  With random offsets in place of these it took 7 min 26 s, and for 6 by 6 fields with 180
  candidates it took 48 s. README.md's timings stop at 22 planned shifts.

### For the owner to decide

Each of these was seen, and is as the documents allow.

1. **The route can have an exposure that's useless by the time it's reached.** With `--route` and
   `sensor A 0 0 4 21`, `target 0 10 6 1`, `depth 10`, `taken 0 -11 10`, `candidate 1 9 10`,
   `candidate 0 0 10` and `candidate 2 0 10`, the route is steps 2, 3, 1. The whole target is deep
   after its second row, and nothing says so. NOTES.md asks about this.
2. **The route can be slower than the plan, with no remark.** The example in NOTES.md, without its
   `night` line, has a plan that ends at 48 s and a route that ends at 50 s. NOTES.md asks about
   this too.
3. **One long candidate can use up the night.** With `sensor A 0 0 10 10`, `target 0 0 20 10`,
   `depth 10`, `night 100`, `candidate 0 0 100`, `candidate 0 0 10` and `candidate 10 0 10`, the plan
   spends all 100 s on half of the target, where 20 s would finish it. README.md says to list short
   candidates first, but the report gives no warning.
4. **A log that's named twice counts twice.** With `depth 600` and one `taken 0 0 300` in it, the
   report says that the whole target reaches the depth.
5. **A file that's cut short in its last number is accepted.** `taken 0 0 300` cut to `taken 0 0 30`
   counts as 30 s, since a last line needs no line break.
6. **A plan has no limit by default.** A candidate of 0.001 s for a depth of 1,000 s gives a million
   rows and takes 490 MB, or 600 MB with a route. The largest depth is 10,000 times that (not run).

### What was tried

- 10,000 generated inputs, with the whole report compared with that of a new pixel-by-pixel model in
  Python. All agreed. They had all five endings, ties, overlapping defects, scales up to 30 million
  and about 5,700 routes, of which 15 kept the plan's order.
- The largest sensor, target, shift, time and wait together. About 45 odd spellings of numbers, with
  signs, exponents, too many decimals and values that would wrap. Odd and repeated options.
- Links, named pipes, folders, empty files, odd file names, `-` twice, closed streams and the report
  piped back in. Byte-order marks, UTF-16, Latin-1, NULs, odd line breaks and a line of 50 MB.
- Other sizes: 40,000 dead pixels (0.3 s), 3,000 shifts taken (2.3 s, 1.2 GB), and 910 steps on one
  deep field after 300 taken (20 s).
- Each thing that README.md calls proved, against its claims. The claims bear them out. README.md
  left out three limits: a closed pipe's exit code, that the plan's rules on helping and on the goal
  don't hold along the route, and that nothing is proved about speed.
