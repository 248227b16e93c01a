import random
import system { FakeDisk }
import ./description { Description }
import ./machine { Machine, Timing }
import ./reference { look_alikes }
import ./samples { random_machine, unit_sets }

const names: List<Text> = ["mul", "add", "7", "time"]

with Fs, Disk, FileInfo, FileControl = FakeDisk.new()

// Describes the machine with its lines in any order, which also renumbers its units.
fn shuffled(edit rng: random.Rng, machine: Machine) -> Text {
  var lines = Description { names, machine }.format().lines().map(line => "{line}")
  rng.shuffle(edit lines)
  lines.join("\n")
}

fn answer_on(described: Str, line: Str) -> Text {
  sealed = description.parse(described)
  var practice = Practice(sealed.names, "mine.txt")
  with Stopwatch = sealed.machine { practice.answer(line) else panic("the line has a command") }
}

fn cycles_on(described: Str, command: Str) -> Text { answer_on(described, command).cut(' ').0 }

fn with_units(machine: Machine, sets: [u8]) -> Machine {
  timings = List.filled_by(sets.size, at => Timing { ..machine.timings[at], units: sets[at] })
  Machine { ..machine, timings }
}

// The machine's delays, on another's units and sometimes at its width.
fn guess_at(machine: Machine, seed: Int) -> Machine {
  other = random_machine(seed + 1000, names.size)
  guessed = with_units(machine, unit_sets(other))
  if seed % 3 == 0 { Machine { ..guessed, width: other.width } } else { guessed }
}

// Draws a machine that no program tells from this one. It also returns how many layouts there were
// to draw from, counting up to 1,001.
fn draw_look_alike(edit rng: random.Rng, machine: Machine) -> (Machine, Int) {
  layouts = look_alikes(unit_sets(machine), machine.width, 1001)
  (with_units(machine, layouts[rng.below(layouts.size)]), layouts.size)
}

test "the program that's shown takes the stated times when it's typed back in" {
  var wrong_count = 0
  for seed in 0..200 {
    var rng = random.stream(u64(seed), 1)
    machine = random_machine(seed, names.size)
    (sealed, guessed) = (shuffled(edit rng, machine), shuffled(edit rng, guess_at(machine, seed)))
    io.save("mine.txt", guessed)
    answer = answer_on(sealed, "guess")
    [advice, times] = answer.lines() else continue
    command = advice.strip_prefix("Wrong. Try: ") else panic("only a wrong guess gets two lines")
    (mine, true_time) = (cycles_on(guessed, command), cycles_on(sealed, command))
    expect times == "Your guess takes {mine}, and the machine takes {true_time}."
    expect mine != true_time
    wrong_count += 1
  }

  expect wrong_count > 100
}

test "machines that no program tells apart answer alike, and each fits the other" {
  set_time_limit(120s)
  seed = each(0..100)
  var rng = random.stream(u64(seed), 1)
  machine = random_machine(seed, names.size)
  (alike, layout_count) = draw_look_alike(edit rng, machine)
  fits = match layout_count {
    1 => "Right. No other layout fits."
    1001 => "Fits, as one of more than 1000 layouts that no program tells apart."
    else => "Fits, as one of {layout_count} layouts that no program tells apart."
  }

  for guessed in [machine, alike, guess_at(machine, seed), guess_at(machine, seed + 1)] {
    answers = [machine, alike].map(sealed => {
      io.save("mine.txt", shuffled(edit rng, guessed))
      answer_on(shuffled(edit rng, sealed), "guess")
    })

    expect answers[0] == answers[1]
    if guessed == machine or guessed == alike { expect answers[0] == fits }
  }
}

const sample = random_machine(1, names.size)

// Only an investigation times a program as long as a burst.
fn bursts_timed() -> Int {
  Stopwatch.time.calls.count(call => call.args.program.size == 840)
}

test "only the first guess that fits waits for an investigation" with Stopwatch = sample {
  var practice = Practice(names, "mine.txt")
  _ = practice.answer("time add")
  expect Stopwatch.time.calls.size == 1

  io.save("mine.txt", Description { names, machine: Machine { ..sample, startup: 999 } }.format())
  _ = practice.answer("guess")
  expect bursts_timed() == 0

  io.save("mine.txt", Description { names, machine: sample }.format())
  first = practice.answer("guess")
  expect bursts_timed() == 1 + names.size
  expect practice.answer("guess") == first and bursts_timed() == 1 + names.size
}

test "hints and guesses share one investigation, which no bad hint waits for"
    with Stopwatch = sample {
  io.save("mine.txt", Description { names, machine: sample }.format())
  var practice = Practice(names, "mine.txt")
  for line in ["hint", "hint nop", "hint sub", "hint add mul"] {
    expect practice.answer(line) fails Refusal { .. }
  }

  expect Stopwatch.time.calls.is_empty()

  _ = practice.answer(each("hint mul", "guess"))
  timed = Stopwatch.time.calls.size
  _ = practice.answer("hint add")
  expect Stopwatch.time.calls.size == timed

  _ = practice.answer("guess")
  expect bursts_timed() == 1 + names.size
}

// Puts each line's words in order, since a hint lists its rivals as the description does.
fn sorted_words(hint: Str) -> List<List<Text>> {
  hint.lines().map(line => line.words().map(word => "{word}").sorted())
}

test "machines that no program tells apart give the same hints" {
  set_time_limit(120s)
  seed = each(0..100)
  var rng = random.stream(u64(seed), 1)
  machine = random_machine(seed, names.size)
  (alike, _) = draw_look_alike(edit rng, machine)
  command = "hint {names[rng.below(names.size)]}"
  hint = answer_on(Description { names, machine }.format(), command)
  expect answer_on(Description { names, machine: alike }.format(), command) == hint
  expect sorted_words(answer_on(shuffled(edit rng, alike), command)) == sorted_words(hint)
}

fn Practice.reply(edit self, line: Str) -> Text? {
  @answer(line) catch refusal { "refused: {refusal.reason}" }
}

test "each line gets the answer that it would get if it were the only one" {
  seed = each(0..40)
  var rng = random.stream(u64(seed), 1)
  machine = random_machine(seed, names.size)
  guesses = [machine, guess_at(machine, seed)].map(guessed => shuffled(edit rng, guessed))
  commands = names.map(name => "hint {name}")
    + ["hint sub", "guess", "guess", "time 9 * (add; mul r1 r1 r1)", "time 7; time", "help"]

  var practice = Practice(names, "mine.txt")
  with Stopwatch = machine {
    for _ in 0..12 {
      io.save("mine.txt", guesses[rng.below(guesses.size)])
      command = commands[rng.below(commands.size)]
      var fresh = Practice(names, "mine.txt")
      expect practice.reply(command) == fresh.reply(command)
    }
  }
}
