// Answers the commands of someone who is working the machine out by hand. Like the report, it has
// the instructions' names and the stopwatch, and never sees the machine.
import ./description { Problem, content_of }
import ./experiments { Stopwatch }
import ./handbook { Opcode }
import ./notation { BadProgram, tokens_of }

// Why a line gets no answer.
pub data Refusal { reason: Text }

pub type Practice { opcodes: Map<Text, Opcode> }

pub fn Practice.new(names: [Text]) -> Practice {
  Practice { opcodes: Map.of_pairs(List.filled_by(names.size, at => (names[at], Opcode(at)))) }
}

// Returns none for a line that has no command.
pub fn Practice.answer(self, line: [u8]) -> Text? uses Stopwatch {
  text = line.utf8() else fail Refusal { reason: "the line isn't UTF-8" }
  content = content_of(text) catch problem { fail Refusal { reason: problem.message } }
  tokens = tokens_of(content)
  match tokens {
    [] => none
    ["time", ..] => @time(tokens[1..])
    else => fail Refusal { reason: "expected `time PROGRAM` or `guess`" }
  }
}

fn Practice.time(self, tokens: [Str]) -> Text {
  program = notation.parse(tokens, @opcodes) catch problem {
    fail Refusal { reason: problem.message() }
  }

  cycles = Stopwatch.time(program)
  if cycles == 1 { "1 cycle" } else { "{cycles} cycles" }  // `with_noun` would add commas.
}
