// A practice session: its opening, `time`, bad lines and its end.
import server/scenarios { CommandResult, run_command, write_file }
import /src/main { with_tool }
import ./tool { answered, friend, opening, practice_on, refusal }

test "practice shows an invented machine's seed, and no other" with scenarios {
  with_tool(() => {
    first = run_command("--practice --reveal")
    seed = first.stdout.lines()[0].trim_prefix("Practice on an invented machine, with seed ")
    expect run_command("--practice --reveal --seed {seed.trim_suffix(".")}") == first
    expect practice_on(friend, "", "--seed 7") == answered(opening)
  })
}

test "practice times each program on an idle machine" with scenarios {
  with_tool(() => {
    input = """
      time
      time 7 * nop

      # a chain, then a burst
      time 10 * mul r1 r1 r1
      time 10 * mul  # two units
      time add; div
      time div r1 r0 r0; add r2 r0 r1; mul
      time 2*(div;3*(add;mul));nop
      time div; add r1 r15 r0
      time(div)
      """
    answers = [5, 8, 45, 13, 25, 29, 27, 26, 25].map(cycles => "{cycles} cycles\n")
    expect practice_on(friend, input) == answered(opening + answers.join(""))
  })
}

test "a bad line is refused with its number, and practice goes on" with scenarios {
  with_tool(() => {
    input = """
      time add
      time sub
      time add r16 r0 r0
      time 0 * add
      time add;
      time (add
      time 1000 * (1000 * add); nop
      guess
      run add
      time 1000 * (1000 * add)
      """
    outcome = practice_on("width 2\nadd 1 u v\n", input)
    expect outcome.exit_code == 2
    expect outcome.stdout
      == "Practice on a described machine.\nInstructions: add\n1 cycle\n500000 cycles\n"
    expect outcome.stderr.lines() == [
      "sealed: line 2: the machine has no instruction `sub`",
      "sealed: line 3: expected a register from r0 to r15, not `r16`",
      "sealed: line 4: expected a count of at least 1 before `*`, not `0`",
      "sealed: line 5: a step is missing",
      "sealed: line 6: a `(` is never closed",
      "sealed: line 7: a program has at most 1000000 instructions",
      "sealed: line 8: `guess` needs the option `--guess FILE`",
      "sealed: line 9: expected `time PROGRAM`, `guess` or `hint NAME`",
    ]
  })
}

test "practice has a description's comments, blank lines and line ends" with scenarios {
  with_tool(() => {
    input = concat([
      "\u{feff}time add\r\n \t\r\n#\ntime add\r; div\ntime add # \u{2028}time div\ntime add # ",
      [0xff],
      "\n\ttime mul#; div\r\r\ntime div\r",
    ])

    outcome = practice_on(friend, input)
    expect outcome.exit_code == 2 and outcome.stdout == opening + "6 cycles\n9 cycles\n25 cycles\n"
    expect outcome.stderr.lines() == [
      "sealed: line 4: a line must end with LF or CR LF, and no other kind of line break",
      "sealed: line 5: a line must end with LF or CR LF, and no other kind of line break",
      "sealed: line 6: the line isn't UTF-8",
    ]
  })
}

test "a form feed or a lone CR is accepted at a line's very start or end" with scenarios {
  with_tool(() => {
    described = "\u{feff}# mine\r\nwidth 2\r\n\r\nStartup 5 a\r\n\u{c}add 3 a # slow\u{c}\r\n"
    input = "\u{c}time add\r\ntime Startup\u{c}\n\rtime add; add\ntime add\r; add\ntime\r\n"
    expect practice_on(described, input) == CommandResult {
      ..refusal("line 4: a line must end with LF or CR LF, and no other kind of line break"),
      stdout: """
        Practice on a described machine.
        Instructions: Startup add
        3 cycles
        5 cycles
        4 cycles
        0 cycles

        """,
    }
  })
}

test "--reveal adds to practice what it adds to a report, even after a bad line" with scenarios {
  with_tool(() => {
    write_file("friend.txt", friend)
    machine = each("friend.txt --seed 1", "--seed 7")
    report = run_command(machine).stdout
    added = "{run_command("{machine} --reveal").stdout.trim_prefix(report)}"
    plain = run_command("{machine} --practice", "time add\nrun")
    expect added.starts_with("\n# The true machine\nwidth 3\n") and plain.exit_code == 2
    expect run_command("{machine} --practice --reveal", "time add\nrun")
      == CommandResult { ..plain, stdout: plain.stdout + added }
  })
}
