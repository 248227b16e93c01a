# Notes

## Open questions
- **Which processors are possible?** SPEC.md doesn't say, and "no other layout fits" only means
  something within a known family. The family here starts 1 to 8 instructions a cycle, in order, on
  at most 8 pipelined units, and an instruction may have a choice of units. Should it also have
  units that stay busy, such as an old divider, or more than 8 of them?
- **What may the investigator know beforehand?** It can't write a program without opcodes, so it's
  told how many instructions there are, and it knows the family's rules. The width, the start-up
  cost and the number of units are as secret as the delays.

## Rules that must always hold
1. The investigator learns nothing about my machine except total cycle counts.
2. Every delay that it states agrees exactly with every chain that it measured.
3. If two layouts fit all the measurements, it tells me so and doesn't pick one.
4. Every layout that it shows me reproduces every measurement.
5. It says that two instructions compete, or that they don't, only if every layout that fits agrees.
6. Its predictions are scored honestly, on programs that played no part in the deduction.
7. My friend's description is run as written, or refused with the reason.

## Other rules
- Layouts that differ only in the names or order of their units are one layout.
