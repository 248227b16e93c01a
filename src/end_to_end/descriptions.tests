// What a description may say, and how a bad one is refused. src/description.tests has the details
// of the format.
import server/scenarios { run_command, write_file }
import /src/main { with_tool }
import ./tool { answers_on, friend, practice_on, refusal, refusal_of_guess }

test "a missing or bad description is refused with the reason" with scenarios {
  with_tool(() => {
    write_file("empty", "")
    write_file("short", "width 2\nadd 1")
    expect run_command("missing") == refusal("\"missing\": no such file or folder")
    expect run_command("empty") == refusal("there is no `width` line")
    expect run_command("short") == refusal("line 2: an instruction needs at least one unit")
  })
}

test "a ninth unit is refused, and nothing is revealed" with scenarios {
  with_tool(() => {
    write_file("friend.txt", "width 8\nadd 1 a b c d e f g h\n\nmul 4 a i\n")
    expect run_command("friend.txt --reveal") == refusal("line 4: a machine has at most 8 units")
  })
}

test "a description or a guess is refused if `cycles` would name a unit" with scenarios {
  with_tool(() => {
    reason = "`cycle` and `cycles` can't name a unit; give the delay as just a number"
    expect practice_on("width 4\nadd 1 a\nmul 4 cycles b\ndiv 20 cycles c\n", "hint mul\n")
      == refusal("line 3: {reason}")

    write_file("machine", "width 4\nStartup 5 Cycles\nadd 1 a\n")
    expect run_command("machine") == refusal("line 2: {reason}")
    expect refusal_of_guess(friend.replace("4 b c", "4 b CYCLE"))
      == "in the guess, line 4: {reason}"
  })
}

test "an instruction may be named `cycles`, and a unit `cycles2`" with scenarios {
  with_tool(() => {
    described = "width 4\ncycles 1 cycles2  # 1 cycle\ncycle 4 cycles2 b\n"
    expect answers_on(described, described, "guess\ntime cycles; cycle\nhint cycle") == [
      "Right. No other layout fits.",
      "4 cycles",
      "cycle has a delay of 4, and can run on 2 units.",
      "It competes with: cycles",
    ]
  })
}
