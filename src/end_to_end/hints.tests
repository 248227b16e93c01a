// `hint NAME`, in practice.
import server/scenarios { CommandResult, run_command, write_file }
import /src/main { with_tool }
import ./tool { answered, friend, opening, practice_on, refusal }

const wide_friend = "width 4\nadd 1 a b\nmul 4 b c\ndiv 20 a\n"
const add_hint = "add has a delay of 1, and can run on 2 units.\nIt competes with: mul div\n"
const mul_hint = "mul has a delay of 4, and can run on 2 units.\nIt competes with: add\n"
const div_hint = "div has a delay of 20, and can run on 1 unit.\nIt competes with: add\n"

test "a hint tells of one instruction, as often as it's asked" with scenarios {
  with_tool(() => {
    expect practice_on(wide_friend, "hint add\nhint mul\n  hint\tdiv  # stuck here\nhint add\n")
      == answered("{opening}{add_hint}{mul_hint}{div_hint}{add_hint}")
  })
}

test "a hint has plain digits, and lists rivals in the opening's order" with scenarios {
  with_tool(() => {
    described = "width 3\nstartup 9\nsqrt 12000 f\nxor 1 i\nload 3 m\nadd 1 i\nfdiv 30 f\nand 1 i\n"
    expect practice_on(described, "hint sqrt\nhint load\nhint add\n") == answered("""
      Practice on a described machine.
      Instructions: sqrt xor load add fdiv and
      sqrt has a delay of 12000, and can run on 1 unit.
      It competes with: fdiv
      load has a delay of 3, and can run on 1 unit.
      It competes with nothing.
      add has a delay of 1, and can run on 1 unit.
      It competes with: xor and

      """)
  })
}

test "a hint's instruction may be named like a command or a count" with scenarios {
  with_tool(() => {
    input = "hint hint\nhint 5\nhint time\ntime hint; hint\n"
    expect practice_on("width 3\nhint 2 a\n5 7 a b\ntime 1 b\n", input) == answered("""
      Practice on a described machine.
      Instructions: hint 5 time
      hint has a delay of 2, and can run on 1 unit.
      It competes with: 5
      5 has a delay of 7, and can run on 2 units.
      It competes with: hint time
      time has a delay of 1, and can run on 1 unit.
      It competes with: 5
      3 cycles

      """)
  })
}

test "an invented machine has hints too, whether it's settled or in doubt" with scenarios {
  with_tool(() => {
    expect run_command("--seed 5 --practice", "hint xor\nhint fmul\n") == answered("""
      Practice on an invented machine, with seed 5.
      Instructions: add xor shift mul div load fadd fmul
      xor has a delay of 1, and can run on 3 units.
      It competes with: add shift div load fadd
      fmul has a delay of 9, and can run on 1 unit.
      It competes with: add mul

      """)

    expect run_command("--seed 3 --practice", "hint add\nhint mul\n") == answered("""
      Practice on an invented machine, with seed 3.
      Instructions: add xor shift mul div load fadd fmul
      add has a delay of 2, and can run on 3 or more units.
      It may compete with: xor shift mul div load fadd fmul
      mul has a delay of 9, and can run on 1 unit.
      It competes with: xor div fmul
      It may also compete with: add

      """)
  })
}

test "a hint under a doubt says what's certain, and then what may be" with scenarios {
  with_tool(() => {
    // `mul` shares a unit with `add` in just one of these, and no program tells them apart.
    described = friend.replace("4 b c", each("4 b c", "4 c d"))
    expect practice_on(described, "hint add\nhint mul\nhint div\n") == answered("""
      {opening}add has a delay of 1, and can run on 2 units.
      It competes with: div
      It may also compete with: mul
      mul has a delay of 4, and can run on 2 units.
      It may compete with: add
      div has a delay of 20, and can run on 1 unit.
      It competes with: add

      """)
  })
}

test "instructions with the same units compete for certain, even under a doubt" with scenarios {
  with_tool(() => {
    described = "width 3\nadd 1 a b\nsub 1 a b\nxor 1 a c\nload 3 d e\ndiv 20 a\n"
    input = "hint add\nhint sub\nhint xor\nhint load\nhint div\n"
    expect practice_on(described, input) == answered("""
      Practice on a described machine.
      Instructions: add sub xor load div
      add has a delay of 1, and can run on 2 units.
      It competes with: sub xor div
      It may also compete with: load
      sub has a delay of 1, and can run on 2 units.
      It competes with: add xor div
      It may also compete with: load
      xor has a delay of 1, and can run on 2 units.
      It competes with: add sub div
      It may also compete with: load
      load has a delay of 3, and can run on 2 units.
      It may compete with: add sub xor
      div has a delay of 20, and can run on 1 unit.
      It competes with: add sub xor

      """)
  })
}

test "two instructions that fill the width compete if there's no room for them apart"
    with scenarios {
  with_tool(() => {
    described = "width 5\nadd 1 a b c d e f\nxor 1 d e f g h\ndiv 20 a\n"
    input = "hint add\nhint xor\nhint div\n"
    expect practice_on(described, input) == answered("""
      Practice on a described machine.
      Instructions: add xor div
      add has a delay of 1, and can run on 5 or more units.
      It competes with: xor
      It may also compete with: div
      xor has a delay of 1, and can run on 5 or more units.
      It competes with: add
      It may also compete with: div
      div has a delay of 20, and can run on 1 unit.
      It may compete with: add xor

      """)
  })
}

test "a guess gets the same answer after a hint" with scenarios {
  with_tool(() => {
    write_file("mine.txt", wide_friend.replace("4 b c", "4 b"))
    wrong = "Wrong. Try: time mul; mul\nYour guess takes 5, and the machine takes 4.\n"
    expect practice_on(wide_friend, "guess\nhint mul\nguess\ntime mul; mul\n", "--guess mine.txt")
      == answered("{opening}{wrong}{mul_hint}{wrong}4 cycles\n")

    write_file("mine.txt", "width 4\ndiv 20 x\nadd 1 x y\nmul 4 y z\n")
    expect practice_on(wide_friend, "hint div\nguess\n", "--guess mine.txt --reveal")
      == answered("""
        {opening}{div_hint}Right. No other layout fits.

        # The true machine
        width 4
        startup 0
        add 1 u0 u1
        mul 4 u0 u2
        div 20 u1

        """)
  })
}

test "a hint without just one of the machine's instructions is a bad line" with scenarios {
  with_tool(() => {
    outcome =
      practice_on(wide_friend, "hint\nhint add mul\nhint nop\nhint sub\nhint div\nhint add;")
    expect outcome.exit_code == 2 and outcome.stdout == "{opening}{div_hint}"
    expect outcome.stderr.lines() == [
      "sealed: line 1: expected `hint NAME`, with just one name",
      "sealed: line 2: expected `hint NAME`, with just one name",
      "sealed: line 3: nop is built in, and has no hint",
      "sealed: line 4: the machine has no instruction `sub`",
      "sealed: line 6: expected `hint NAME`, with just one name",
    ]
  })
}

test "an unknown command and --help both mention hints" with scenarios {
  with_tool(() => {
    expect practice_on(wide_friend, "help\ntime div\n") == CommandResult {
      ..refusal("line 1: expected `time PROGRAM`, `guess` or `hint NAME`"),
      stdout: "{opening}20 cycles\n",
    }

    expect run_command("--help").stdout.contains("`hint NAME`")
  })
}
