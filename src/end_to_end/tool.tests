// Ways to run the tool and check how it ends, for the tests in this folder. Call them inside
// `with_tool`.
import server/scenarios { CommandResult, run_command, write_file }

pub const friend = "width 3\nstartup 5\nadd 1 a b\nmul 4 b c\ndiv 20 a\n"

// What practice on `friend` begins with.
pub const opening = "Practice on a described machine.\nInstructions: add mul div\n"

pub fn answered(stdout: Str) -> CommandResult { CommandResult { exit_code: 0, stdout } }

pub fn refusal(message: Str) -> CommandResult {
  CommandResult { exit_code: 2, stderr: "sealed: {message}\n" }
}

pub fn report_on(described: Str, seed: Int = 1) -> Text {
  write_file("machine", described)
  outcome = run_command("machine --seed {seed}")
  expect outcome.exit_code == 0 and outcome.stderr == ""
  outcome.stdout
}

pub fn practice_on(described: Str, input: [u8], options: Str = "") -> CommandResult {
  write_file("friend.txt", described)
  run_command("friend.txt --practice {options}", input)
}

// What's printed after the opening.
pub fn answers_on(
  described: Str,
  guessed: Str,
  input: Str = "guess",
  options: Str = "",
) -> List<Text> {
  write_file("mine.txt", guessed)
  outcome = practice_on(described, input, "--guess mine.txt {options}")
  expect outcome.exit_code == 0 and outcome.stderr == ""
  outcome.stdout.lines()[2..].map(line => "{line}")
}

// The reason that's given when this guess at `friend` is refused.
pub fn refusal_of_guess(guessed: [u8], command: Str = "guess") -> Text {
  write_file("mine.txt", guessed)
  outcome = practice_on(friend, "\n{command}\ntime", "--guess mine.txt")
  expect outcome.exit_code == 2 and outcome.stdout == opening + "5 cycles\n"
  (prefix, some(reason)) = outcome.stderr.cut_text("line 2: ") else panic("no line is named")
  expect prefix == "sealed: "
  reason.trim_suffix("\n")
}
