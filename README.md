# Timing a Sealed Processor

`sealed` works out an emulated processor's hidden instruction delays, and which instructions compete
for the same execution unit, from total cycle counts alone. It prints every experiment beside what
it showed, then the inferred model, and then how well that predicts 1,000 fresh programs.

    stet build -o tmp/sealed
    tmp/sealed                      # invents a machine, and prints the seed that repeats the run
    tmp/sealed --seed 7 --reveal    # ends with the true machine, to compare with

## A friend's machine

    cat > tmp/friend.txt <<'END'
    width 3       # instructions that can start in one cycle: 1 to 8
    startup 5     # cycles added to every program; optional
    add  1  a b   # a name, a delay, and the names of the units that can run it
    mul  4  b c
    div  20 a
    END
    tmp/sealed tmp/friend.txt

A machine has at most 8 units, and a delay or a start-up is at most 1,000,000,000 cycles. A bad
description is refused with the reason, and exit code 2. The report on this one includes:

    IN DOUBT: 2 layouts fit all the measurements, so none is picked.
    The machine is too narrow for any program to tell them apart. Here they are.

           delay  layout A  layout B
      add      1  u0 u1     u0 u1
      mul      4  u0 u2     u2 u3
      div     20  u1        u0

A machine that starts three instructions a cycle can't show whether it has a fourth unit. With
`width 4`, the layout is settled.

## How it works
src/handbook.stet has the rules that all the machines follow. The investigator knows those, and how
many instructions there are.

1. An empty program and a run of nops give the start-up cost and the width.
2. *Chains* of dependent instructions give the delays (src/delays.stet).
3. *Bursts* and *mixes* of independent ones count the units that an instruction, a pair or a larger
   group can use. Earlier results choose the later mixes (src/survey.stet).
4. An exhaustive search finds the layouts that fit those counts (src/search.stet).

An invented machine takes a few milliseconds. One with an instruction for each of the 255 possible
sets of units takes about 8 seconds and 300 MB.

## What's proved, and what's tested
**Enforced by the compiler:** the investigator is given one number, the count of instructions, and
can reach nothing but a stopwatch that returns total cycles.

**Proved:**
- An experiment records just the cycles that the stopwatch returned.
- The verdict is "settled" exactly when the search returned one layout. Otherwise it's a doubt that
  holds at least two of those returned. That the search misses none is only tested.
- A fresh program's error is 0 exactly when every prediction made for it equals the measured time.
- No text can crash the parser of descriptions.

**Checked on every run,** with a proof that the check isn't skipped:
- Each delay agrees exactly with every chain that was timed for it.
- Each layout in the verdict reproduces the cycles of every experiment in the model.

**Only tested:**
- The emulator agrees with a plain one that goes a cycle at a time.
- The true delays, width and unit counts are found on generated machines.
- The verdict, the number of layouts and the table of who competes agree with trying every possible
  layout, for three and four instructions. For more, the layouts shown are compared with the true one.
- Fresh programs expose a slightly wrong model.
- A description is read as written, and the report prints the model faithfully.
