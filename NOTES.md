# Notes

## Open questions
- **Which processors are possible?** SPEC.md doesn't say, and "no other layout fits" only means
  something within a known family. The family here starts 1 to 8 instructions a cycle, in order, on
  at most 8 pipelined units, and an instruction may have a choice of units. Should it also have
  units that stay busy, such as an old divider, or more than 8 of them?
- **What may the investigator know beforehand?** It can't write a program without opcodes, so it's
  told how many instructions there are, and it knows the family's rules. The width, the start-up
  cost and the number of units are as secret as the delays.
- **Should a description be stricter?** Any word can name a unit, so a slip can be read as another
  machine: `add 1 cycle alu` has two units, and `Startup 5 cycles` is an instruction. Refusing those
  would take a stricter format, such as a line that declares the units.
- **Should the score try every instruction?** Each fresh program draws 2 to 8 of them at random.
  With about 700 instructions or more, some are likely to be in none, and the report doesn't say so.

## Rules that must always hold
1. The investigator learns nothing about my machine except total cycle counts.
2. Every delay that it states agrees exactly with every chain that it measured.
3. If two layouts fit all the measurements, it tells me so and doesn't pick one.
4. Every layout that it shows me reproduces every measurement.
5. It says that two instructions compete, or that they don't, only if every layout that fits agrees.
6. Its predictions are scored honestly, on programs that played no part in the deduction.
7. My friend's description is run as written, or refused with the reason.

## Other rules
- Layouts that differ only in the names or order of their units are one layout.
- Instructions start together if there's any way to give each a unit of its own. An earlier one
  never takes a unit that a later one needs, if it has another to go to.
- A unit that no instruction can use isn't part of a layout.
- Two instructions "compete" if any unit can run both, even if each has others to go to.
- A doubt is a result, so it exits with 0. It counts up to 1,000 layouts and shows up to three,
  which needn't include the true one. The table of who competes covers all of them, counted or not.
- Under a doubt, a fresh program is only predicted exactly if every layout shown gets it right.
- In a description, `width`, `startup` and `nop` can't name an instruction. Names are ASCII letters,
  digits, `_`, `-` and `.`, and their case matters. Nothing may be given twice.
- A description's lines end with LF or CR LF. It's refused if any other line break, such as a lone
  CR, a form feed or U+2028, comes between two pieces of text, even in a comment.
- The friend's names for units are never printed, even by `--reveal`. It numbers them as the model
  does, so a layout that's shown reads the same as the revealed one just if it's the true one.
