// `guess`, in practice.
import server/scenarios { CommandResult, becomes_true, run_command, start_command, write_file }
import /src/main { with_tool }
import ./tool { answered, answers_on, friend, opening, practice_on, refusal, refusal_of_guess }

test "a wrong guess gets a shortest program that shows it" with scenarios {
  with_tool(() => {
    expect answers_on(friend, "width 3\nadd 6 a b\nmul 9 b c\ndiv 25 a\n", "guess\ntime\n")
      == ["Wrong. Try: time", "Your guess takes 0, and the machine takes 5.", "5 cycles"]
    expect answers_on(friend, friend.replace("4 b c", "4 b"), "guess\ntime mul; mul\n")
      == ["Wrong. Try: time mul; mul", "Your guess takes 10, and the machine takes 9.", "9 cycles"]
    expect answers_on(friend, friend.replace("width 3", "width 4"))
      == ["Wrong. Try: time nop; nop; nop; nop", "Your guess takes 6, and the machine takes 7."]

    shared = "width 4\nadd 1 a b\ndiv 20 a\n"
    expect answers_on(shared, "width 4\nadd 1 a b\ndiv 20 c\n", "time add; div; add\nguess\n") == [
      "20 cycles",
      "Wrong. Try: time add; add; div",
      "Your guess takes 20, and the machine takes 21.",
    ]
  })
}

test "a guess that fits is only called right if the report is settled" with scenarios {
  with_tool(() => {
    mine = "div 20 left\nmul 4 mid right\nadd 1 left mid\nstartup 5\n"
    fits = "Fits, as one of 2 layouts that no program tells apart."
    expect answers_on(friend, "{mine}width 3\n", options: "--reveal") == [
      fits,
      "",
      "# The true machine",
      "width 3",
      "startup 5",
      "add 1 u0 u1",
      "mul 4 u0 u2",
      "div 20 u1",
    ]
    expect answers_on(friend, friend.replace("4 b c", "4 c d"), "guess\nguess") == [fits, fits]
    expect answers_on(friend.replace("width 3", "width 4"), "{mine}width 4\n")
      == ["Right. No other layout fits."]
    expect answers_on("width 1\na 1 u\nb 1 u\nc 1 u", "width 1\na 1 u\nb 1 v\nc 1 w")
      == ["Fits, as one of more than 1000 layouts that no program tells apart."]
  })
}

test "an invented machine can be timed and guessed at" with scenarios {
  with_tool(() => {
    write_file(
      "mine.txt",
      """
        width 3
        startup 15
        add 1 u0 u1
        xor 1 u0 u2 u3
        shift 3 u1
        mul 4 u4
        div 47 u0
        load 2 u2
        fadd 2 u2
        fmul 8 u1
        """,
    )

    input = "time 100 * div r1 r1 r1\ntime 100 * (load; fadd)\nguess\n"
    expect run_command("--seed 7 --practice --guess mine.txt", input) == answered("""
      Practice on an invented machine, with seed 7.
      Instructions: add xor shift mul div load fadd fmul
      4815 cycles
      216 cycles
      Wrong. Try: time div
      Your guess takes 62, and the machine takes 63.

      """)
  })
}

test "each line is answered before the next, and the guess is read afresh" with scenarios {
  with_tool(() => {
    write_file("friend.txt", friend)
    tool = start_command("friend.txt --practice --guess mine.txt")
    var expected = "{opening}"
    expect becomes_true(1s, () => tool.stdout() == expected)
    tool.type_text("guess\n")
    expect becomes_true(1s, () => tool.stderr().starts_with("sealed: line 1: can't read the guess"))

    wrong = "Wrong. Try: time div\nYour guess takes 26, and the machine takes 25.\n"
    fits = "Fits, as one of 2 layouts that no program tells apart.\n"
    for (delay, answer) in [("21", wrong), ("20", fits), ("21", wrong)] {
      write_file("mine.txt", friend.replace("20", delay))
      tool.type_text("guess\n")
      expected.add(answer)
      expect becomes_true(1s, () => tool.stdout() == expected)
    }

    tool.close_input()
    expect tool.wait_for_exit(1s) == 2
  })
}

test "a bad guess is refused with the reason" with scenarios {
  with_tool(() => {
    expect refusal_of_guess([0xff]).starts_with("can't read the guess: \"mine.txt\": ")
    expect refusal_of_guess("") == "in the guess, there is no `width` line"
    expect refusal_of_guess("{friend}xor 1")
      == "in the guess, line 6: an instruction needs at least one unit"
    expect refusal_of_guess("{friend}xor 1 a") == "the machine has no instruction `xor`"
    expect refusal_of_guess(friend.replace("div", "#")) == "the guess lacks the instruction `div`"
    expect refusal_of_guess(friend.replace("div", "dvi"))
      == "the guess lacks the instruction `div`, and the machine has no instruction `dvi`"
    expect refusal_of_guess(friend, "guess mine.txt")
      == "expected `time PROGRAM`, `guess` or `hint NAME`"
  })
}

test "a guess with several wrong names is refused with one of each kind" with scenarios {
  with_tool(() => {
    write_file("mine.txt", "width 2\nadd 1 a\nmult 4 a\ndvi 20 b\n")
    described = "width 2\nmul 4 a\nadd 1 a\ndiv 20 b\n"
    reason = "the guess lacks the instruction `div`, and the machine has no instruction `dvi`"
    expect practice_on(described, "guess\ntime mul; add\n", "--guess mine.txt") == CommandResult {
      ..refusal("line 1: {reason}"),
      stdout: "Practice on a described machine.\nInstructions: mul add div\n4 cycles\n",
    }
  })
}
