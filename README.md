# Timing a Sealed Processor

`sealed` works out an emulated processor's hidden instruction delays, and which instructions compete
for the same execution unit, from total cycle counts alone. It prints every experiment beside what
it showed, then the inferred model, and then how well that predicts 1,000 fresh programs.

    stet build -o tmp/sealed
    tmp/sealed                      # invents a machine, and prints the seed that repeats the run
    tmp/sealed --seed 7 --reveal    # ends with the true machine, to compare with
    tmp/sealed --seed 7 --practice  # lets you work it out yourself

## A friend's machine

    cat > tmp/friend.txt <<'END'
    width 3       # instructions that can start in one cycle: 1 to 8
    startup 5     # cycles added to every program; optional
    add  1  a b   # a name, a delay, and the names of the units that can run it
    mul  4  b c
    div  20 a
    END
    tmp/sealed tmp/friend.txt

**Every word after the delay is taken as a unit,** up to a `#`. So `mul 4 ticks b` has two units,
one of them named `ticks`. The exceptions are `cycle` and `cycles`, in any mix of capitals. They
can't name a unit, and a description or a guess that tries is refused. An instruction may have
either name.

A machine has at most 8 units, and a delay or a start-up is at most 1,000,000,000 cycles. A bad
description is refused with the reason, and exit code 2. The report on this one includes:

    IN DOUBT: 2 layouts fit all the measurements, so none is picked.
    The machine is too narrow for any program to tell them apart. Here they are.

           delay  layout A  layout B
      add      1  u0 u1     u0 u1
      mul      4  u0 u2     u2 u3
      div     20  u1        u0

A machine that starts three instructions a cycle can't show whether it has a fourth unit. With
`width 4`, the layout is settled.

## Practice
With `--practice` there's no report. You time your own programs, and write what you think in a
description, which `guess` reads afresh each time. Here the typed lines are marked with `>`, though
there's no prompt, and tmp/mine.txt begins as tmp/friend.txt with just one unit for `mul`.

    tmp/sealed tmp/friend.txt --practice --guess tmp/mine.txt
      Practice on a described machine.
      Instructions: add mul div
    > time
      5 cycles
    > time 10 * mul r1 r1 r1   # each waits for the one before
      45 cycles
    > hint div
      div has a delay of 20, and can run on 1 unit.
      It competes with: add
    > guess
      Wrong. Try: time mul; mul
      Your guess takes 10, and the machine takes 9.
    > guess                    # after changing that line to `mul 4 b c`
      Fits, as one of 2 layouts that no program tells apart.

A program is empty, or is steps with `;` between them. It has at most 1,000,000 instructions.

| Step | Meaning |
|-|-|
| `nop` | takes up one place in the width, and no unit |
| `mul r1 r2 r3` | writes r1, and reads r2 and r3; the registers are `r0` to `r15` |
| `mul` | short for `mul r15 r14 r14` |
| `10 * STEP` | the step, repeated |
| `(add; 2 * mul)` | several steps as one |

A guess has just the machine's instructions, in any order. A wrong one gets a shortest program that
shows it. One that fits gets `Right. No other layout fits.` only if the report would be settled.

`hint NAME` tells you about one instruction, as far as any program could show it. A narrow machine
can leave a doubt. At this one's width of 3, a hint says `3 or more units` for three or more, and
can't tell whether `add` and `mul` share one:

    > hint add
      add has a delay of 1, and can run on 2 units.
      It competes with: div
      It may also compete with: mul

A bad line is refused on standard error, and practice goes on, but then exits with 2. `--reveal`
prints the true machine at the end of input.

## How it works
src/handbook.stet has the rules that all the machines follow. The investigator knows those, and how
many instructions there are.

1. An empty program and a run of nops give the start-up cost and the width.
2. *Chains* of dependent instructions give the delays (src/delays.stet).
3. *Bursts* and *mixes* of independent ones count the units that an instruction, a pair or a larger
   group can use. Earlier results choose the later mixes (src/survey.stet).
4. An exhaustive search finds the layouts that fit those counts (src/search.stet).

The score needn't try every instruction. Each fresh program draws 2 to 8 of them at random, so with
about 700 instructions or more, some are likely to be in none.

An invented machine takes a few milliseconds. One with an instruction for each of the 255 possible
sets of units takes 10 to 20 seconds and 300 MB. In practice, only a hint or a guess that fits waits
for that, and only the first. Whether a guess is wrong is found with the stopwatch too
(src/guess.stet).

There's no limit on the number of instructions, but a report's size and memory grow with its square:
5,000 instructions took 2 GB.

A hard puzzle of 60 to 80 instructions, such as test/hard.py builds, usually takes under half a
second. The slowest kind that's known has width 6, and 13 or 14 different sets of four units, of
which hardly any two share more than two. It takes about 2 seconds with 70 instructions, and **it
stays slow if many instructions repeat those sets.** With each line repeated under other names, one
took 4 seconds for 280 instructions, 25 seconds for 980, and 2 minutes for 1,960.

## What's proved, and what's tested
**Enforced by the compiler:** the investigator is given one number, the count of instructions, and
can reach nothing but a stopwatch that returns total cycles. Practice's answers come from the
instructions' names, your input, a file and that same stopwatch. That the file is your guess, and
not your friend's description, is only tested. Neither these nor the scoring can call the code that
invents a machine from the seed.

**Proved,** for runs that finish. Two gaps are shared. What's proved of layouts, of who competes and
of hints starts from the *unit counts*: how many units each instruction or group was measured to
have. Reading those off the cycles is only tested. So is printing the results, except where the
wording is named below.
- *Experiments.* Each one times just the program that it records, and keeps the stopwatch's reading.
- *Delays.* An instruction's chains hold only that instruction, each copy reading the result of the
  one before. The emulator takes one delay for each copy, plus the start-up, and the stopwatch
  returns that time unchanged. If a delay explains all the chains, that delay is found.
- *Settled.* A layout is settled only if no other agrees with the unit counts, apart from renaming
  its units. This holds for any number of instructions.
- *Doubts.* A doubt's count misses no layout that agrees with the unit counts, and counting only
  stops once more than 1,000 are found. That the layouts counted all fit, and are all different, is
  only tested.
- *Who competes.* If the search finds that two instructions compete, or that they don't, then every
  layout agrees that fits the unit counts and gives the two the numbers of units that were tried.
  The table as a whole is only tested. It tries "3 or more" units as just 3, needs no search for two
  that were measured to have the same units, and reuses an answer for instructions that no mix tells
  apart. That each `?` is a real doubt is only tested too.
- *The score.* The model is finished before the 1,000 programs are timed, and none is dropped. Each
  program's reading is compared with the time on every layout that's shown, using the stated delays,
  and the worst miss is its error. Adding up the score is only tested, and so is that the readings
  still come from the sealed machine.
- *Descriptions.* No text can crash the parser, and it never takes `cycle` or `cycles`, in any
  capitals, as a unit. That it refuses the line, and doesn't just skip the word, is only tested.
- *Your programs.* No text can crash their parser, and none that it accepts has over 1,000,000
  instructions. `time` times just what was parsed, once, and its answer states the stopwatch's
  reading. That it's parsed as written is only tested.
- *Your guesses.* One that parses is refused just if its instructions aren't the machine's, and
  otherwise keeps its width, start-up, delays and units. It's called wrong just if a program that
  was tried takes different times on it and on the machine, and the two times found are real. That
  enough programs are tried to catch every wrong guess is only tested, and so is the choice between
  `Right` and `Fits`.
- *Hints.* That a whole hint is true is only tested, but three of its parts are proved:
  - Its wording of a unit count, such as `2` or `3 or more`, is true, and is exact unless the units
    fill a width below 8.
  - Its lists of certain and possible rivals are picked from the table of who competes, in order,
    with none added or left out.
  - It says `It competes with nothing` just if both lists are empty.
- *Waiting in practice.* No investigation starts until a guess has passed, or a hint's name is
  accepted. A hint keeps the model that was found, and changes nothing else. Once there's a model,
  hints time nothing.

**Checked on every investigation,** with a proof that it gives no model if a check fails:
- Each delay agrees exactly with every chain that was timed for it.
- Each layout that's shown reproduces the cycles of every experiment in the model.

**Only tested,** besides what's named above:
- A run finishes, and those two checks pass. For 55 hard puzzles, it finishes within 20 seconds.
- The emulator agrees with a plain one that goes a cycle at a time.
- The true start-up, width and unit counts are found, and the model keeps every reading.
- The verdict, the number of layouts and the table of who competes are right, and no further mix
  could settle a doubt. For three and four instructions, they're compared with trying every layout.
  For 200 invented machines, and 240 others of five to ten instructions, they're compared with a
  second search (src/reference.tests). For 30, the test is only that a settled layout and the table
  are true of the real machine.
- The fresh programs differ from each other and from the experiments, don't depend on the model, and
  expose a slightly wrong one.
- A description is read as written, and the report prints the model faithfully. `--reveal` numbers
  the units as the model does.
- A guess that passes can't be told from the machine by any program, and a wrong one's program is a
  shortest. For 150 pairs of small machines, that's compared with trying every program of up to five
  instructions, drawn from 13 that may wait for each other. For 6,000 pairs of up to ten
  instructions, and all layouts of two, it's compared with counting every group's units.
- A guess that fits gets the report's verdict and count.
- A hint is true of the machine, and only leaves in doubt what no program can show. For 100 invented
  machines and 160 others, every instruction's hint is compared with the machine itself and with the
  second search.
- A hint changes no other answer: in mixed sessions, each line gets the answer that it would alone.
- Machines that no program tells apart answer a guess alike, even if they list their instructions in
  different orders. They give the same hints too, apart from that order.
