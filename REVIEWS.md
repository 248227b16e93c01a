# Reviews

## 2027-01-08, at c07abc6: no bug found
What I tried, on the built program:
- 2,679 machines of one to six instructions, with names such as `hint`, `5` and `r1`, against an
  emulator and a count of layouts that I wrote for this review. Every `time`, hint and `guess`
  agreed, and a look-alike machine answered word for word the same. A wrong guess's program took its
  two times, and no shorter one of up to four bare names and nops told the machines apart.
- The reports on seeds 0 to 9,999 and on 3,000 described machines of up to about 90 instructions.
  Each delay, mix's conclusion, settled layout, `X` and `.` was true of the revealed machine.
- Speed: 15,000 random and patterned machines of that size each took 3 s or less, and changing
  machines a line at a time to slow the search found nothing worse. The slowest hint took 26 s, on
  3,000 instructions with all 255 sets of units. A hint on 30,000 with one unit took 7 s and 920 MB.
- Bad and odd lines, the limit of a million instructions, a line of 120 MB, a terminal left idle for
  two minutes, unreadable input, full output, links, a description that's cut short or given twice,
  and the program's output as its own input.

For the owner to decide:
1. **A hint can say almost nothing on a narrow machine.** This is the open question in NOTES.md.
   With `--seed 3 --practice`, `hint add` says `can run on 3 or more units` and `It may compete
   with: xor shift mul div load fadd fmul`, which is every other instruction. The ticket's form
   would be `3 units` and `It competes with: xor shift mul div load fmul`. The hint is true, and
   keeps rule 9, but someone who is stuck gains only the delay and a lower bound. 40 of seeds 1 to
   200 have a hint with some doubt in it. At width 1, hints give nothing but delays.
2. **A stray word in a description becomes a unit, with no warning.** NOTES.md allows it. With the
   lines `width 4`, `add 1 a`, `mul 4 cycles b` and `div 20 cycles c`, `hint mul` says that it runs
   on 2 units and competes with `div`, since they share the unit `cycles`. Units' names are never
   printed, so neither the report nor `--reveal` shows why. Likewise, `Startup 5 cycles` makes an
   instruction and leaves the start-up at 0, though that one does show in the list of instructions.
3. **A report's memory grows with the square of the number of instructions.** It took 170 MB for
   1,500 of them, and 2 GB for 5,000. Nothing limits that number, and README.md's only figure is
   300 MB for 255.
