# Timing a Sealed Processor

`sealed` is for practicing how to work out a processor's insides from a stopwatch alone. It invents
a processor with secret timings, or takes one that a friend has described, and emulates it. Then it
writes tiny benchmarks, and deduces the timings from their total cycles. You can read its report, or
take the stopwatch yourself.

    stet build -o tmp/sealed
    tmp/sealed                    # invents a machine, and prints the seed that repeats the run
    tmp/sealed --seed 7 --reveal  # ends with the true machine, to compare with

## How a machine spends its cycles
A machine starts a program's instructions in order, and its *width* is the most that it can start in
one cycle. An instruction first waits for the results that it reads. Then it takes an execution
*unit* for one cycle, and its own result is ready after its *delay*. A program's time is a fixed
*start-up* cost, plus the cycles until every result is ready.

Each instruction can run on one or more of the units, and which ones is the machine's *layout*.
Instructions start together if there's any way to give each a unit of its own. Two of them *compete*
if some unit can run both, even if each has others to go to.

## Describing a machine

    cat > tmp/friend.txt <<'END'
    width 4       # from 1 to 8
    startup 5     # optional
    add  1  a b   # a name, a delay, and the names of the units that can run it
    mul  4  b c
    div  20 a
    END

**Every word after the delay is taken as a unit,** up to a `#`. So `mul 4 ticks b` has two units,
one of them named `ticks`. The exceptions are `cycle` and `cycles`, in any mix of capitals. They
can't name a unit, and a description or a guess that tries is refused. An instruction may have
either name.

A machine has at most 8 units, and a delay or a start-up is at most 1,000,000,000 cycles. A bad
description is refused with the reason, and exit code 2.

## Reading a report

    tmp/sealed tmp/friend.txt --seed 1

These are the report's tables, in order. *Calibration* times an empty program, and then nops, which
need no unit. Here 840 nops take 210 cycles after the start-up, so four start in each cycle.

      program   cycles  so
      empty          5  starting up takes 5
      840 nops     215  the width is 4

In *Chains*, each of n copies of an instruction waits for the one before. Ten of `mul` take
5 + 10 * 4 cycles, so its delay is 4.

           n=1  n=10  n=100  delay
      add    6    15    105      1
      mul    9    45    405      4
      div   25   205   2005     20

In *Bursts*, 840 copies wait only for units. Those of `add` take about half as many cycles, so it
has two.

           cycles  units
      add     425  2
      mul     428  2
      div     864  1

*Mixes* repeat a few instructions 100 times, and lose cycles if those can't each have a unit. In M2,
three instructions fit and four don't. So `add` and `mul`, which have two units each, have only
three between them.

          mix              cycles  lost  so
      M1  add add div         174    50  add and div share 1 unit
      M2  add mul mul         108     0
          add add mul mul     142    34  add and mul share 1 unit
      M3  mul mul div         124     0  mul and div share no unit

The *Inferred model* comes from a search for every layout that fits those counts. It numbers the
units, since no stopwatch shows their names, so u0 is the friend's `b`.

    SETTLED: only one layout of up to 8 units fits all the measurements.

           delay  units
      add      1  u0 u1
      mul      4  u0 u2
      div     20  u1

*Who competes* has `X` for two instructions that do, `.` for two that don't, and `?` for a doubt.

           add  mul  div  evidence
      add       X    X    M1 M2
      mul  X         .    M2 M3
      div  X    .         M1 M3

Last, *Predictions* scores the model on programs that played no part in finding it.

    1000 of 1000 fresh random programs were predicted exactly.

A narrow machine can leave a doubt. One that starts only three instructions a cycle can't show
whether `add` and `mul` have a fourth unit between them, so the report picks neither layout.

    sed 's/width 4/width 3/' tmp/friend.txt > tmp/narrow.txt
    tmp/sealed tmp/narrow.txt --seed 1

Its inferred model says:

    IN DOUBT: 2 layouts fit all the measurements, so none is picked.
    The machine is too narrow for any program to tell them apart. Here they are.

           delay  layout A  layout B
      add      1  u0 u1     u0 u1
      mul      4  u0 u2     u2 u3
      div     20  u1        u0

## Practice
With `--practice` there's no report. You time your own programs, ask for hints, and write what you
think in a description, which `guess` reads afresh each time. This guess gives `mul` only one unit.
The lines after `<<'END'` are what you would type, and there's no prompt.

    sed 's/4  b c/4  b/' tmp/friend.txt > tmp/mine.txt
    tmp/sealed tmp/friend.txt --practice --guess tmp/mine.txt <<'END'
    time 10 * mul r1 r1 r1   # each waits for the one before
    hint div
    guess
    END

It answers:

    Practice on a described machine.
    Instructions: add mul div
    45 cycles
    div has a delay of 20, and can run on 1 unit.
    It competes with: add
    Wrong. Try: time mul; mul
    Your guess takes 10, and the machine takes 9.

`time PROGRAM` prints a program's cycles. A program is empty, or is steps with `;` between them, and
has at most 1,000,000 instructions.

| Step | Meaning |
|-|-|
| `nop` | takes up one place in the width, and no unit |
| `mul r1 r2 r3` | writes r1, and reads r2 and r3; the registers are `r0` to `r15` |
| `mul` | short for `mul r15 r14 r14` |
| `10 * STEP` | the step, repeated |
| `(add; 2 * mul)` | several steps as one |

`guess` needs a description with just the machine's instructions, in any order. A wrong one gets a
shortest program that shows it. One that fits gets `Right. No other layout fits.` if the report
would be settled, and otherwise is told how many layouts fit.

`hint NAME` says what the report would about one instruction, doubts included. On tmp/narrow.txt,
`hint add` ends with `It may also compete with: mul`. At that width, an instruction with three or
more units is said to have `3 or more`, and likewise at any width below 8.

A bad line is refused on standard error, and practice goes on, but then exits with 2. `--reveal`
prints the true machine at the end of input. If you name no description, you practice on an
invented machine.

## Time and memory
An invented machine takes a few milliseconds. One with an instruction for each of the 255 possible
sets of units takes 10 to 20 seconds and 300 MB. In practice, only a hint or a guess that fits waits
for that work, and only the first of those.

There's no limit on the number of instructions, but **a report's size and memory grow with its
square,** and 5,000 instructions took 2 GB. Each fresh program draws just 2 to 8 instructions, so
with about 700 or more, the score is likely to leave some untried.

A hard puzzle of 60 to 80 instructions, such as test/hard.py builds, usually takes under half a
second. The slowest kind that's known has width 6, and 13 or 14 different sets of four units, of
which hardly any two share more than two. It takes about 2 seconds with 70 instructions, and **it
stays slow if many instructions repeat those sets.** With each line repeated under other names, one
took 4 seconds for 280 instructions, 25 seconds for 980, and 2 minutes for 1,960.

## What's proved, and what's only tested
The compiler enforces that the investigator has only the number of instructions and the stopwatch,
and that practice's answers come from the instructions' names, your input, one file and that
stopwatch. Neither can remake a machine from the seed. That the file is your guess is only tested.

The proofs cover runs that finish. Those about layouts, who competes and hints start from the
measured counts of units. Reading those counts, the width and the start-up off the cycles is only
tested. It's also only tested that a run finishes, that the emulator agrees with a plain one, and
that results are printed faithfully, except where the table names their wording.

| Rule | Proved | Only tested |
|-|-|-|
| Delays are exact. | Each delay is checked against every chain timed for it, and isn't stated if one disagrees. If a delay explains them all, it's found. | |
| A layout that's shown fits. | Each one is checked against all of the model's experiments, and there's no model if one disagrees. | The check passes, and the model keeps every reading. |
| No layout is picked in a doubt. | One is settled only if no other fits the counts. A doubt's count, up to 1,000, misses none. | Those counted all fit and differ, and no further mix could settle the doubt. |
| `X` and `.` are certain. | A search's answer for a pair holds in every layout that fits and gives the two the numbers of units that were tried. | The whole table is right, though it skips and shares searches, and each `?` is a real doubt. |
| The score is honest. | The model is finished first, and each of the 1,000 readings is compared with every layout shown. | The programs are fresh, the readings are the sealed machine's, and the score is added up correctly. |
| A description is read as written. | No text crashes the parser, and `cycle` and `cycles` never become units. | It's read as written, or refused with the reason. |
| Your program is timed as written. | No text crashes the parser or gets past the limit. The answer is the stopwatch's reading for what was parsed. | It's parsed as written. |
| A guess is judged fairly. | A parsed guess is kept as written, and refused just if its instructions aren't the machine's. It's called wrong just if a program that was tried takes two different times, and those are real. | Every wrong guess is caught, by a shortest program. `Right` and `Fits` agree with the report. |
| A hint is true. | A count is worded truly, as in `2` or `3 or more`. Picking certain and possible rivals from the table adds and drops none, and it says `nothing` just if there are none. | The whole hint is true, and leaves in doubt only what no program can show. |
| A hint changes no other answer. | It keeps the model that was found, and changes nothing else. | Each line gets the answer that it would get alone. |
| Practice shows only what cycles can. | | Machines that no program tells apart answer alike. |

## Working on it
Start at src/main.stet. src/handbook.stet has the rules that all machines follow,
src/investigator.stet does the deduction, and src/practice.stet answers typed lines. NOTES.md lists
the rules that must always hold.

A module's tests are beside it, in a .tests file. Those of the whole tool are in src/end_to_end/, a
topic to a file, and the scripts in test/ run the built program on the largest and hardest machines.
Run `stet prove --thorough`, and then `stet test --thorough --scripts`, to check everything.
