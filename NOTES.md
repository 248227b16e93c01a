# Notes

## Rules that must always hold
1. The investigator learns nothing about my machine except total cycle counts.
2. Every delay that it states agrees exactly with every chain that it measured.
3. If two layouts fit all the measurements, it tells me so and doesn't pick one.
4. Every layout that it shows me reproduces every measurement.
5. It says that two instructions compete, or that they don't, only if every layout that fits agrees.
6. Its predictions are scored honestly, on programs that played no part in the deduction.
7. My friend's description is run as written, or refused with the reason.
8. My guess is called wrong just if some program tells it from the machine, and the program shown
   really takes the two times stated.
9. Practice gives away only what total cycles can show. Apart from `--reveal`, two described
   machines that list the same instructions, and that no program tells apart, answer alike, word for
   word.
10. My program is timed as written, or refused with the reason.
11. What a hint says is true of the machine.
12. Asking for a hint changes no other answer.

## Other rules
### Reports
- Layouts that differ only in the names or order of their units are one layout, and a unit that no
  instruction can use isn't part of it.
- A doubt is a result, so it exits with 0. It counts up to 1,000 layouts and shows up to three,
  which needn't include the true one. The table of who competes covers all of them, counted or not.
- Under a doubt, a fresh program is only predicted exactly if every layout shown gets it right.
- The friend's names for units are never printed, even by `--reveal`. It numbers them as the model
  does, so a layout that's shown reads the same as the revealed one just if it's the true one.

### Descriptions and typed lines
- In a description, names are ASCII letters, digits, `_`, `-` and `.`, and their case matters.
  `width`, `startup` and `nop` can't name an instruction. Nothing may be given twice.
- Descriptions and practice have the same comments, blank lines and line ends. A line ends with LF
  or CR LF. It's refused whole, and counts as one line, if any other line break, such as a lone CR,
  a form feed or U+2028, comes between two pieces of text, even in a comment. A form feed or a lone
  CR at a line's very start or end is accepted.
- In a program, a word before `*` is a count, in plain digits, and so `7 * 7` repeats an instruction
  named `7`. Registers have no leading zeros. Brackets and repeats may nest to any depth.

### Practice
- Practice answers each line before it reads the next. A line that isn't UTF-8 is refused whole.
- If standard input can't be read, practice stops with exit code 2, and reveals nothing.
- If none of a hint's rivals is certain, its second line is `It may compete with: mul`. `It competes
  with nothing.` is only said where that's certain.
- If several shortest programs tell a guess from the machine, the one shown doesn't depend on the
  order of either description's lines, or on their names for units.
- A guess with several missing or unknown instructions is refused with one name of each kind.
