// Tests of the options, and of how main seals the machine. The other tests of the whole tool are in
// end_to_end/, which has a file for each topic: the report, descriptions, practice, guesses and
// hints.
import server/scenarios { run_command, write_file }
import ./end_to_end/tool { friend }
import ./handbook { Instruction }
import ./machine { Machine }
import ./samples { machine_with, model_of }

// Within the scene, commands run the real main on a simulated computer.
pub fn with_tool(scene: fn()) { scenarios.run(main, autostart: false, scene) }

// A machine that runs a cycle slower after this many programs. It has to be a provider, since
// `answer_next` would also answer for a stopwatch that the code had put in its place.
type Tiring { machine: Machine, programs_left: Int }

Tiring is Stopwatch {
  fn time(edit self, program: [Instruction]) -> Size {
    @programs_left -= 1
    @machine.run(program) + if @programs_left < 0 { 1 } else { 0 }
  }
}

test "the printed score comes from the sealed machine, and not from the model" {
  machine = machine_with(4, [0b01, 0b11])
  programs_left = model_of(machine).experiments().size + 400
  with Stopwatch = Tiring { machine, programs_left } {
    expect study(:described, ["add", "mul"], 1).contains("\n400 of 1000 fresh")
  }
}

test "a run with no seed prints one that repeats it" with scenarios {
  with_tool(() => {
    first = run_command("")
    seed = first.stdout.lines()[0].trim_prefix("Timing an invented machine, with seed ")
    expect run_command("--seed {seed.trim_suffix(".")}") == first
  })
}

test "a negative seed is refused" with scenarios {
  with_tool(() => { expect run_command("--seed -1").exit_code == 2 })
}

test "--guess without --practice is refused at once" with scenarios {
  with_tool(() => {
    write_file("mine.txt", each(friend, "width 2\nadd 1 a\n"))
    outcome = run_command("--seed 7 --guess mine.txt")
    expect outcome.exit_code == 2 and outcome.stdout == ""
    expect outcome.stderr.contains("--guess needs --practice")
  })
}
