# Reviews

## 2027-01-08, at c07abc6: no bug found
What I tried, on the built program:
- 2,679 machines of one to six instructions, with names such as `hint`, `5` and `r1`, against an
  emulator and a count of layouts that I wrote for this review. Every `time`, hint and `guess`
  agreed, and a look-alike machine answered word for word the same. A wrong guess's program took its
  two times, and no shorter one of up to four bare names and nops told the machines apart.
- The reports on seeds 0 to 9,999 and on 3,000 described machines of up to about 90 instructions.
  Each delay, mix's conclusion, settled layout, `X` and `.` was true of the revealed machine.
- Speed: 15,000 random and patterned machines of that size each took 3 s or less, and changing
  machines a line at a time to slow the search found nothing worse. The slowest hint took 26 s, on
  3,000 instructions with all 255 sets of units. A hint on 30,000 with one unit took 7 s and 920 MB.
- Bad and odd lines, the limit of a million instructions, a line of 120 MB, a terminal left idle for
  two minutes, unreadable input, full output, links, a description that's cut short or given twice,
  and the program's output as its own input.

For the owner to decide:
1. **A hint can say almost nothing on a narrow machine.** This is the open question in NOTES.md.
   With `--seed 3 --practice`, `hint add` says `can run on 3 or more units` and `It may compete
   with: xor shift mul div load fadd fmul`, which is every other instruction. The ticket's form
   would be `3 units` and `It competes with: xor shift mul div load fmul`. The hint is true, and
   keeps rule 9, but someone who is stuck gains only the delay and a lower bound. 40 of seeds 1 to
   200 have a hint with some doubt in it. At width 1, hints give nothing but delays.
2. **A stray word in a description becomes a unit, with no warning.** NOTES.md allows it. With the
   lines `width 4`, `add 1 a`, `mul 4 cycles b` and `div 20 cycles c`, `hint mul` says that it runs
   on 2 units and competes with `div`, since they share the unit `cycles`. Units' names are never
   printed, so neither the report nor `--reveal` shows why. Likewise, `Startup 5 cycles` makes an
   instruction and leaves the start-up at 0, though that one does show in the list of instructions.
3. **A report's memory grows with the square of the number of instructions.** It took 170 MB for
   1,500 of them, and 2 GB for 5,000. Nothing limits that number, and README.md's only figure is
   300 MB for 255.

## 2027-01-08, at 42c6289: one bug found
### Bug: some machines of about 60 to 70 instructions take minutes
This writes a valid description of 70 instructions. Fourteen have four units, no two of them sharing
more than two, and there's one more for each set of five units.

    python3 - > tmp/slow.txt <<'END'
    from itertools import combinations
    fours = [s for s in combinations(range(8), 4) if s[0] ^ s[1] ^ s[2] ^ s[3] == 0]
    print("width 6")
    for s in fours + list(combinations(range(8), 5)):
        print("i" + "".join(map(str, s)), 1, *s)
    END
    tmp/main tmp/slow.txt --seed 1
    echo 'hint i0123' | tmp/main tmp/slow.txt --practice
    echo guess | tmp/main tmp/slow.txt --practice --guess tmp/slow.txt

**The right answer** is a doubt of more than 1,000 layouts, within seconds. README.md gives 10 to 20
seconds for a machine with all 255 sets of units, and at width 6 that one took 4 s here. This
machine takes under a second at widths 5, 7 and 8, and 0.1 s without the last three of `fours`.

**What it did:** the report took 233 s, the hint 236 s and the guess 232 s, each keeping a core busy
and printing nothing while it worked. The verdict was right when it came.

It isn't just this one machine:
- With the first 12 of `fours`, and only the 48 sets of five that contain one of those, the report
  took 156 s.
- At width 5, eight instructions of three units, no two sharing more than one, plus all 70 sets of
  four, often took 35 to 45 s.
- I drew 529 machines of widths 4 to 7, most of them built in this way, in varied orders. 19 were
  stopped at 60 s, all of width 6. I let one of those finish: it has 58 instructions, and took 181
  s.

It takes a pattern, such as a friend might choose to make a hard puzzle. Of 7,582 random machines of
widths 3 to 7, most with many instructions just short of the width, the slowest took 4.3 s.

### What else I tried, and found no fault in
- The reports on 1,090 machines of three to eight instructions and widths 2 to 7, with tied and very
  long delays, against my own emulator and list of all the layouts that fit. 764 were in doubt.
  Every count of layouts agreed, and so did every `X`, `.` and `?`, and each mix's cycles and time
  lost.
- The longest delay and start-up together, in a report, a hint, a guess and a million-long chain.
- Odd options and seeds, numbers such as `+5` and `1e3`, a byte-order mark in practice, and
  descriptions that come through pipes.
- SIGINT, SIGTERM and SIGHUP in practice, both idle and during a hint: each ends it at once, and
  `--reveal` gives nothing away. Also stopping and resuming it, non-blocking pipes, a line that
  comes in two pieces, and a 440 KB report whose reader waits 100 s.
- During practice: replacing the friend's file, creating and replacing the guess's folder, and
  pointing its link elsewhere.

I have no new point for the owner to decide. The three above are still open.
