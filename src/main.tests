// These tests run the real main on a simulated computer.
import server/scenarios { CommandResult, run_command, write_file }
import ./handbook { Instruction }
import ./machine { Machine }
import ./reference { look_alikes, true_rivalry, unit_kinds }
import ./samples { machine_with, model_of, random_machine }

fn with_tool(scene: fn()) { scenarios.run(main, autostart: false, scene) }

fn report_on(described: Str, seed: Int = 1) -> Text {
  write_file("machine", described)
  outcome = run_command("machine --seed {seed}")
  expect outcome.exit_code == 0 and outcome.stderr == ""
  outcome.stdout
}

test "a friend's machine is worked out, and its units' names stay secret" with scenarios {
  with_tool(() => {
    report = report_on("width 4\nadd 1 hush1 hush2\nmul 5 hush2\nload 3 hush3")
    expect not report.contains("hush") and not report.contains("true machine")
    expect report.contains("1000 of 1000 fresh")
    expect report.contains("""
      Width 4, start-up 0.
      SETTLED: only one layout of up to 8 units fits all the measurements.

              delay  units
        add       1  u0 u1
        mul       5  u0
        load      3  u2
      """)
  })
}

test "two machines that keep the same time get the same report" with scenarios {
  with_tool(() => {
    report = report_on("width 3\nadd 1 a b\nmul 5 b c")
    expect report == report_on("width 3\nadd 1 a b\nmul 5 c d")
    expect report.contains("IN DOUBT: 2 layouts") and not report.contains("SETTLED")
  })
}

test "a doubt among very many layouts says so" with scenarios {
  with_tool(() => {
    report = report_on("width 1\na 1 u\nb 1 u\nc 1 u")
    expect report.contains("more than 1000 layouts") and report.contains("Here are 3 of them.")
  })
}

// The rows of the table under this heading, without the row that names its columns.
fn table_in(report: Str, heading: Str) -> List<List<Text>> {
  (_, some(section)) = report.cut_text("\n{heading}\n") else panic("the heading is missing")
  rows = section.split_text("\n\n").list()[1].lines()
  rows[1..].map(row => {
    row.split_text("  ").filter(cell => not cell.is_blank()).map(cell => "{cell.trim()}")
  })
}

fn true_verdict(layout_count: Int) -> Text {
  if layout_count == 1 { return "SETTLED" }
  if layout_count > 1000 { return "IN DOUBT: more than 1000 layouts" }
  "IN DOUBT: {layout_count} layouts"
}

fn expect_true_rivalries(report: Str, machine: Machine) {
  truth = machine.timings.map(timing => timing.units)
  rows = table_in(report, "Who competes")
  expect rows.size == truth.size
  for one, row in rows {
    others = List.filled_by(truth.size, other => other).filter(other => other != one)
    symbols = others.map(other => match true_rivalry(truth, machine.width, one, other) {
      :compete => "X"
      :apart => "."
      :in_doubt => "?"
    })

    expect row[1..truth.size].join(" ") == symbols.join(" ")
  }
}

test "what's printed is true of the machine that was sealed" with scenarios {
  with_tool(() => {
    seed = each(1, 2, 33, 7, 8, 46)  // These leave 1, 1, 2, 63, 810 and over 1,000 layouts.
    Description { names, machine } = invent(u64(seed))
    report = run_command("--seed {seed}").stdout
    count = look_alikes(machine.timings.map(timing => timing.units), machine.width, 1001).size
    expect report.contains(true_verdict(count)) and report.contains("SETTLED") == (count == 1)
    expect_true_rivalries(report, machine)

    rows = table_in(report, "Inferred model")
    expect rows.map(row => row[0]) == names
    expect rows.map(row => row[1]) == machine.timings.map(timing => "{timing.delay}")

    // Each layout that's printed, if it's typed back in, gives all the same readings.
    var shown = Set<Text>()
    for column in 2..rows[0].size {
      lines = rows.map(row => "{row[0]} {row[1]} {row[column]}").join("\n")
      again = report_on("width {machine.width}\nstartup {machine.startup}\n{lines}", seed)
      expect again == report.replace("an invented", "a described")
      shown.add(lines)
    }

    expect shown.size == min(count, 3)
  })
}

test "a revealed machine gives the same report when it's described" with scenarios {
  with_tool(() => {
    seed = each(0..4)
    (report, truth) = run_command("--seed {seed} --reveal").stdout.cut_text("\n# The true machine")
    expect report_on(truth else "", seed) == report.replace("an invented", "a described")
  })
}

test "a friend's machine is revealed with the unit numbers that the model uses" with scenarios {
  with_tool(() => {
    write_file("machine", "width 4\nadd 1 a b\nmul 4 b c\ndiv 20 a")
    report = run_command("machine --reveal").stdout
    expect report.contains("SETTLED")
    expect table_in(report, "Inferred model").map(row => row[2]) == ["u0 u1", "u0 u2", "u1"]
    expect report.lines().last_items(3) == ["add 1 u0 u1", "mul 4 u0 u2", "div 20 u1"]
  })
}

fn layout_in(described: Str) -> List<Int> {
  unit_kinds(description.parse(described).machine.timings.map(timing => timing.units))
}

test "a layout that's shown reads the same as the revealed one just if it's true" with scenarios {
  with_tool(() => {
    machine = random_machine(each(0..30), 5)
    var described = "width {machine.width}\n"
    for opcode, timing in machine.timings {
      ports = List.filled_by(8, unit => unit).filter(unit => ((timing.units >> unit) & 1) == 1)
      described.add("op{opcode} {timing.delay} {ports.map(unit => "p{unit}").join(" ")}\n")
    }

    write_file("machine", described)
    report = run_command("machine --seed 1 --reveal").stdout
    revealed = report.lines().last_items(machine.timings.size).join("\n")
    expect layout_in("width 1\n{revealed}") == layout_in(described)

    rows = table_in(report, "Inferred model")
    for column in 2..rows[0].size {
      shown = rows.map(row => "{row[0]} {row[1]} {row[column]}").join("\n")
      expect (shown == revealed) == (layout_in("width 1\n{shown}") == layout_in(described))
    }
  })
}

test "a run with no seed prints one that repeats it" with scenarios {
  with_tool(() => {
    first = run_command("")
    seed = first.stdout.lines()[0].trim_prefix("Timing an invented machine, with seed ")
    expect run_command("--seed {seed.trim_suffix(".")}") == first
  })
}

// A machine that runs a cycle slower after this many programs. It has to be a provider, since
// `answer_next` would also answer for a stopwatch that the code had put in its place.
type Tiring { machine: Machine, programs_left: Int }

Tiring is Stopwatch {
  fn time(edit self, program: [Instruction]) -> Size {
    @programs_left -= 1
    @machine.run(program) + if @programs_left < 0 { 1 } else { 0 }
  }
}

test "the printed score comes from the sealed machine, and not from the model" {
  machine = machine_with(4, [0b01, 0b11])
  programs_left = model_of(machine).experiments().size + 400
  with Stopwatch = Tiring { machine, programs_left } {
    expect study(["add", "mul"], 1).contains("\n400 of 1000 fresh")
  }
}

fn refusal(message: Str) -> CommandResult {
  CommandResult { exit_code: 2, stderr: "sealed: {message}\n" }
}

test "bad input is refused with the reason" with scenarios {
  with_tool(() => {
    write_file("empty", "")
    write_file("short", "width 2\nadd 1")
    expect run_command("missing") == refusal("\"missing\": no such file or folder")
    expect run_command("empty") == refusal("there is no `width` line")
    expect run_command("short") == refusal("line 2: an instruction needs at least one unit")
    expect run_command("--seed -1").exit_code == 2
  })
}

const friend = "width 3\nstartup 5\nadd 1 a b\nmul 4 b c\ndiv 20 a\n"
const opening = "Practice on a described machine.\nInstructions: add mul div\n"

fn practice_on(described: Str, input: [u8], options: Str = "") -> CommandResult {
  write_file("friend.txt", described)
  run_command("friend.txt --practice {options}", input)
}

fn answered(stdout: Str) -> CommandResult { CommandResult { exit_code: 0, stdout } }

test "practice times each program on an idle machine" with scenarios {
  with_tool(() => {
    input = """
      time
      time 7 * nop

      # a chain, then a burst
      time 10 * mul r1 r1 r1
      time 10 * mul  # two units
      time add; div
      time div r1 r0 r0; add r2 r0 r1; mul
      time 2*(div;3*(add;mul));nop
      time div; add r1 r15 r0
      time(div)
      """
    answers = [5, 8, 45, 13, 25, 29, 27, 26, 25].map(cycles => "{cycles} cycles\n")
    expect practice_on(friend, input) == answered(opening + answers.join(""))
  })
}

test "a bad line is refused with its number, and practice goes on" with scenarios {
  with_tool(() => {
    input = """
      time add
      time sub
      time add r16 r0 r0
      time 0 * add
      time add;
      time (add
      time 1000 * (1000 * add); nop
      guess
      run add
      time 1000 * (1000 * add)
      """
    outcome = practice_on("width 2\nadd 1 u v\n", input)
    expect outcome.exit_code == 2
    expect outcome.stdout
      == "Practice on a described machine.\nInstructions: add\n1 cycle\n500000 cycles\n"
    expect outcome.stderr.lines() == [
      "sealed: line 2: the machine has no instruction `sub`",
      "sealed: line 3: expected a register from r0 to r15, not `r16`",
      "sealed: line 4: expected a count of at least 1 before `*`, not `0`",
      "sealed: line 5: a step is missing",
      "sealed: line 6: a `(` is never closed",
      "sealed: line 7: a program has at most 1000000 instructions",
      "sealed: line 8: expected `time PROGRAM` or `guess`",
      "sealed: line 9: expected `time PROGRAM` or `guess`",
    ]
  })
}

test "practice has a description's comments, blank lines and line ends" with scenarios {
  with_tool(() => {
    input = concat([
      "\u{feff}time add\r\n \t\r\n#\ntime add\r; div\ntime add # \u{2028}time div\ntime add # ",
      [0xff],
      "\n\ttime mul#; div\r\r\ntime div\r",
    ])

    outcome = practice_on(friend, input)
    expect outcome.exit_code == 2 and outcome.stdout == opening + "6 cycles\n9 cycles\n25 cycles\n"
    expect outcome.stderr.lines() == [
      "sealed: line 4: a line must end with LF or CR LF, and no other kind of line break",
      "sealed: line 5: a line must end with LF or CR LF, and no other kind of line break",
      "sealed: line 6: the line isn't UTF-8",
    ]
  })
}

test "practice shows an invented machine's seed, and no other" with scenarios {
  with_tool(() => {
    first = run_command("--practice --reveal")
    seed = first.stdout.lines()[0].trim_prefix("Practice on an invented machine, with seed ")
    expect run_command("--practice --reveal --seed {seed.trim_suffix(".")}") == first
    expect practice_on(friend, "", "--seed 7") == answered(opening)
  })
}

test "--reveal adds to practice what it adds to a report, even after a bad line" with scenarios {
  with_tool(() => {
    write_file("friend.txt", friend)
    machine = each("friend.txt --seed 1", "--seed 7")
    report = run_command(machine).stdout
    added = "{run_command("{machine} --reveal").stdout.trim_prefix(report)}"
    plain = run_command("{machine} --practice", "time add\nrun")
    expect added.starts_with("\n# The true machine\nwidth 3\n") and plain.exit_code == 2
    expect run_command("{machine} --practice --reveal", "time add\nrun")
      == CommandResult { ..plain, stdout: plain.stdout + added }
  })
}
