// Answers the commands of someone who is working the machine out by hand. Like the report, it has
// the instructions' names and the stopwatch, and never sees the machine.
import io
import ./description { Mistake, content_of }
import ./experiments { Stopwatch }
import ./guess { Difference, Guess, Mismatch }
import ./handbook { Opcode }
import ./hint { format_hint }
import ./instruction_names { Names, unknown_name_reason }
import ./investigator { Model, investigate, investigate_emulator }
import ./notation { tokens_of }

// Why a line gets no answer.
pub data Refusal { reason: Text }

pub type Practice {
  names: Names,
  guess_file: Path?,
  model: Frozen<Model>? = none,  // the report's, once a guess or a hint has needed it
}

pub fn Practice.new(names: [Text], guess_file: Path?) -> Practice {
  Practice { names: Names(names), guess_file }
}

// Returns none for a line that has no command.
pub fn Practice.answer(edit self, line: [u8]) -> Text? uses Stopwatch, files.read {
  // Nothing waits for an investigation but a guess that fits, or a hint that isn't refused.
  claim before investigate(_) {
    last Guess.find_difference returned none or last Practice.read_opcode returned _
  }

  text = line.utf8() else fail Refusal { reason: "the line isn't UTF-8" }
  content = content_of(text) catch problem { fail Refusal { reason: problem.message } }
  tokens = tokens_of(content)
  match tokens {
    [] => none
    ["time", ..] => @time(tokens[1..])
    ["guess"] => @check(@read_guess())
    ["hint", ..] => @hint(@read_opcode(tokens[1..]))
    else => fail Refusal { reason: "expected `time PROGRAM`, `guess` or `hint NAME`" }
  }
}

fn Practice.time(self, tokens: [Str]) -> Text {
  // It times just the program that was read, or nothing, and prints the stopwatch's reading.
  claim Stopwatch.time.calls.size == if succeeds { 1 } else { 0 }
  claim before Stopwatch.time(timed) { last notation.parse returned parsed and timed == parsed }
  claim if succeeds {
    every Stopwatch.time(_) returned reading {
      result == if reading == 1 { "1 cycle" } else { "{reading} cycles" }
    }
  }

  program = notation.parse(tokens, @names) catch problem {
    fail Refusal { reason: problem.message() }
  }

  cycles = Stopwatch.time(program)
  if cycles == 1 { "1 cycle" } else { "{cycles} cycles" }  // `with_noun` would add commas.
}

fn Practice.read_guess(self) -> Guess {
  file = @guess_file else fail Refusal { reason: "`guess` needs the option `--guess FILE`" }
  Guess(description.parse(io.read_text(file)), @names) catch e {
    fail Refusal {
      reason: match e {
        io.Error(error) => "can't read the guess: {error}"
        Mistake(mistake) => "in the guess, {mistake.message()}"
        Mismatch(mismatch) => mismatch.message()
      },
    }
  }
}

fn Practice.check(edit self, guess: Guess) -> Text {
  // It's called wrong just if a difference was found, and is told what that was.
  claim Guess.find_difference.calls.size == 1
  claim every Guess.find_difference(checked) returned found {
    checked == guess
      and if found is some(difference) {
        result == wrong_answer(difference, @names)
      } else {
        not result.starts_with("Wrong")
      }
  }

  if guess.find_difference() is some(difference) { return wrong_answer(difference, @names) }
  match @report_model().verdict {
    :settled(_) => "Right. No other layout fits."
    :in_doubt(doubt) => "Fits, as one of {doubt.count_text()} layouts that no program tells apart."
  }
}

fn wrong_answer(difference: Difference, names: Names) -> Text {
  proved require notation.is_bare(difference.program)

  command = "time {notation.format(difference.program, names)}"
  times = "Your guess takes {difference.guessed}, and the machine takes {difference.measured}."
  "Wrong. Try: {command.trim_end()}\n{times}"
}

fn Practice.read_opcode(self, tokens: [Str]) -> Opcode {
  claim succeeds == (tokens is [name] and name != "nop" and @names.set.has(name))
  claim if succeeds { @names.set.position(tokens[0]) == result }

  [name] = tokens else fail Refusal { reason: "expected `hint NAME`, with just one name" }
  if name == "nop" { fail Refusal { reason: "nop is built in, and has no hint" } }
  @names.opcode_of(name) else fail Refusal { reason: unknown_name_reason(name) }
}

fn Practice.hint(edit self, opcode: Opcode) -> Text uses Stopwatch {
  // It changes nothing but the kept model, and only if there was none.
  claim identical(self, Practice { ..old self, model: @model })
  claim if old @model is not none {
    identical(@model, old @model) and Stopwatch.time never called
  }

  claim @model is some(model) and result == format_hint(model, opcode, @names)

  format_hint(@report_model(), opcode, @names)
}

// An investigation can be slow, so there's at most one, and none until it's needed.
fn Practice.report_model(edit self) -> Frozen<Model> {
  claim investigate.calls.size == if old @model is none { 1 } else { 0 }
  claim every investigate(_) returned found { identical(result, Frozen.of(found)) }

  if @model is some(known) { return known }
  model = Frozen.of(investigate_emulator(@names.count()))
  @model = model
  model
}
