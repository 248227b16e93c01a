// The report on a machine, and the true machine that `--reveal` adds to it.
import server/scenarios { run_command, write_file }
import /src/description { Description }
import /src/invention { invent }
import /src/machine { Machine }
import /src/main { with_tool }
import /src/reference { look_alikes, true_rivalry, unit_kinds }
import /src/samples { numbered_names, random_machine, unit_sets }
import ./tool { report_on }

// The rows of the table under this heading, without the row that names its columns.
fn table_in(report: Str, heading: Str) -> List<List<Text>> {
  (_, some(section)) = report.cut_text("\n{heading}\n") else panic("the heading is missing")
  rows = section.split_text("\n\n").list()[1].lines()
  rows[1..].map(row => {
    row.split_text("  ").filter(cell => not cell.is_blank()).map(cell => "{cell.trim()}")
  })
}

fn true_verdict(layout_count: Int) -> Text {
  if layout_count == 1 { return "SETTLED" }
  if layout_count > 1000 { return "IN DOUBT: more than 1000 layouts" }
  "IN DOUBT: {layout_count} layouts"
}

fn expect_true_rivalries(report: Str, machine: Machine) {
  truth = unit_sets(machine)
  rows = table_in(report, "Who competes")
  expect rows.size == truth.size
  for one, row in rows {
    others = List.filled_by(truth.size, other => other).filter(other => other != one)
    symbols = others.map(other => match true_rivalry(truth, machine.width, one, other) {
      :compete => "X"
      :apart => "."
      :in_doubt => "?"
    })

    expect row[1..truth.size].join(" ") == symbols.join(" ")
  }
}

fn layout_in(described: Str) -> List<Int> {
  unit_kinds(unit_sets(description.parse(described).machine))
}

test "a friend's machine is worked out, and its units' names stay secret" with scenarios {
  with_tool(() => {
    report = report_on("width 4\nadd 1 hush1 hush2\nmul 5 hush2\nload 3 hush3")
    expect not report.contains("hush") and not report.contains("true machine")
    expect report.contains("1000 of 1000 fresh")
    expect report.contains("""
      Width 4, start-up 0.
      SETTLED: only one layout of up to 8 units fits all the measurements.

              delay  units
        add       1  u0 u1
        mul       5  u0
        load      3  u2
      """)
  })
}

test "two machines that keep the same time get the same report" with scenarios {
  with_tool(() => {
    report = report_on("width 3\nadd 1 a b\nmul 5 b c")
    expect report == report_on("width 3\nadd 1 a b\nmul 5 c d")
    expect report.contains("IN DOUBT: 2 layouts") and not report.contains("SETTLED")
  })
}

test "a doubt among very many layouts says so" with scenarios {
  with_tool(() => {
    report = report_on("width 1\na 1 u\nb 1 u\nc 1 u")
    expect report.contains("more than 1000 layouts") and report.contains("Here are 3 of them.")
  })
}

test "what's printed is true of the machine that was sealed" with scenarios {
  with_tool(() => {
    seed = each(1, 2, 33, 7, 8, 46)  // These leave 1, 1, 2, 63, 810 and over 1,000 layouts.
    Description { names, machine } = invent(u64(seed))
    report = run_command("--seed {seed}").stdout
    count = look_alikes(unit_sets(machine), machine.width, 1001).size
    expect report.contains(true_verdict(count)) and report.contains("SETTLED") == (count == 1)
    expect_true_rivalries(report, machine)

    rows = table_in(report, "Inferred model")
    expect rows.map(row => row[0]) == names
    expect rows.map(row => row[1]) == machine.timings.map(timing => "{timing.delay}")

    // Each layout that's printed, if it's typed back in, gives all the same readings.
    var shown = Set<Text>()
    for column in 2..rows[0].size {
      lines = rows.map(row => "{row[0]} {row[1]} {row[column]}").join("\n")
      again = report_on("width {machine.width}\nstartup {machine.startup}\n{lines}", seed)
      expect again == report.replace("an invented", "a described")
      shown.add(lines)
    }

    expect shown.size == min(count, 3)
  })
}

test "a revealed machine gives the same report when it's described" with scenarios {
  with_tool(() => {
    seed = each(0..4)
    (report, truth) = run_command("--seed {seed} --reveal").stdout.cut_text("\n# The true machine")
    expect report_on(truth else "", seed) == report.replace("an invented", "a described")
  })
}

test "a friend's machine is revealed with the unit numbers that the model uses" with scenarios {
  with_tool(() => {
    write_file("machine", "width 4\nadd 1 a b\nmul 4 b c\ndiv 20 a")
    report = run_command("machine --reveal").stdout
    expect report.contains("SETTLED")
    expect table_in(report, "Inferred model").map(row => row[2]) == ["u0 u1", "u0 u2", "u1"]
    expect report.lines().last_items(3) == ["add 1 u0 u1", "mul 4 u0 u2", "div 20 u1"]
  })
}

test "a layout that's shown reads the same as the revealed one just if it's true" with scenarios {
  with_tool(() => {
    machine = random_machine(each(0..30), 5)
    names = numbered_names(machine)
    var described = "width {machine.width}\n"
    for opcode, timing in machine.timings {
      ports = List.filled_by(8, unit => unit).filter(unit => ((timing.units >> unit) & 1) == 1)
      listed = ports.map(unit => "p{unit}").join(" ")
      described.add("{names[opcode]} {timing.delay} {listed}\n")
    }

    write_file("machine", described)
    report = run_command("machine --seed 1 --reveal").stdout
    revealed = report.lines().last_items(machine.timings.size).join("\n")
    expect layout_in("width 1\n{revealed}") == layout_in(described)

    rows = table_in(report, "Inferred model")
    for column in 2..rows[0].size {
      shown = rows.map(row => "{row[0]} {row[1]} {row[column]}").join("\n")
      expect (shown == revealed) == (layout_in("width 1\n{shown}") == layout_in(described))
    }
  })
}
