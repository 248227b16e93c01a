// sealed [FILE] [--seed N] [--reveal] [--practice [--guess FILE]]
//
// Seals a machine behind a stopwatch, has the investigator work it out, and prints the report. In
// practice, the user gets the stopwatch instead.
import cli
import io
import system
import ./conclusions { format_conclusions }
import ./description { Description, Mistake }
import ./evidence { format_evidence }
import ./experiments { Stopwatch }
import ./invention { invent }
import ./investigator { investigate, investigate_emulator }
import ./practice { Practice }
import ./predictions { run_trials }

// Deduces an emulated processor's instruction delays and shared units from cycle counts alone.
data Options {
  file: cli.File?,   // a friend's description of a machine; without one, a machine is invented
  seed: u64?,        // repeat a run: it chooses the invented machine and the fresh programs
  reveal: Bool,      // end with the machine's true description
  practice: Bool,    // in place of the report, answer `time PROGRAM`, `guess` and `hint NAME` lines
  guess: cli.File?,  // the description that `guess` checks, read afresh each time
} where practice or guess is none, "--guess needs --practice"

Options is cli.Cli { file as "FILE", guess as "--guess FILE" }

// All that the two modes are told of where the machine came from. It has no path, so neither can
// read the description.
table Origin | phrase: Str {
  invented   | "an invented machine"
  described  | "a described machine"
}

fn choose_machine(file: cli.File?, seed: u64) -> (Description, Origin) {
  match file {
    some(given) => (description.parse(io.read_text(given.path())), :described)
    none => (invent(seed), :invented)
  }
}

// The report is written from the instructions' names and the stopwatch, and never sees the machine.
fn study(origin: Origin, names: [Text], seed: u64) -> Text uses Stopwatch {
  // The seed would give away an invented machine.
  claim never uses invent

  // The model is finished before any fresh program is timed, and it's the one that's scored.
  claim never uses Stopwatch except [investigate, run_trials]
  claim investigate.calls.size <= 1 and run_trials.calls.size <= 1
  claim before run_trials(candidates, _) {
    last investigate returned model and candidates == model.replicas()
  }

  claim before format_conclusions(shown, scored, _) {
    last investigate returned model
      and shown == model
      and last run_trials returned trials
      and scored == trials
  }

  model = investigate_emulator(names.size)
  trials = run_trials(model.replicas(), seed)
  sections = format_evidence(model, names) + format_conclusions(model, trials, names)
  "Timing {origin.phrase}, with seed {seed}.\n{sections.trim_end()}"
}

// Practice has no fresh programs, so its seed only matters if it chose the machine.
fn practice_opening(origin: Origin, names: [Text], seed: u64) -> Text {
  with_seed = if origin is :invented { ", with seed {seed}" } else { "" }
  "Practice on {origin.phrase}{with_seed}.\nInstructions: {names.join(" ")}"
}

// Answers standard input a line at a time, and returns the exit code.
fn run_practice(origin: Origin, names: [Text], seed: u64, guess_file: Path?) -> u8 {
  claim never uses invent

  var practice = Practice(names, guess_file), exit_code: u8 = 0, line_number = 0
  say(practice_opening(origin, names, seed))
  io.each_stdin_line(line => {
    line_number += 1
    answer = practice.answer(line) catch refusal {
      exit_code = refuse("line {line_number}: {refusal.reason}")
      return
    }

    if answer is some(text) { say(text) }
  })

  exit_code
}

// An answer mustn't wait in the buffer while a later line is worked on.
fn say(text: Str) {
  Console.print(text)
  _ = Stdout.flush()  // Output that's lost still ends in a failing exit code.
}

fn refuse(message: Str) -> u8 { io.report(2, "sealed: {system.unquoted_line(message)}") }

fn main() -> u8 {
  options = cli.read<Options>("sealed") catch e { return cli.report(e) }
  seed = options.seed else u64(Random.below(1_000_000))  // A short one is easy to pass on.
  (secret, origin) = choose_machine(options.file, seed) catch e {
    return match e {
      Mistake(mistake) => refuse(mistake.message())
      io.Error(error) => refuse("{error}")
    }
  }

  // This seals the machine. Each mode gets its instructions' names, and can only time it.
  exit_code = with Stopwatch = secret.machine {
    if options.practice {
      run_practice(origin, secret.names, seed, options.guess?.path()) catch error {
        return refuse("{error}")
      }
    } else {
      Console.print(study(origin, secret.names, seed))
      0
    }
  }

  if options.reveal {
    Console.print("\n# The true machine\n{secret.format().trim_end()}")
  }

  exit_code
}
