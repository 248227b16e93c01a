import random
import ./reference { unit_kinds }
import ./samples { numbered_names, random_machine, unit_sets }

test "a description is read as written, and can be written back" {
  described = parse("\u{feff}# Mine\r\nmul 3 big  # slow\r\n\r\nwidth 2\r\n\tadd  1 small big")
  timings = [Timing { delay: 3, units: 0b01 }, Timing { delay: 1, units: 0b11 }]
  expect described.names == ["mul", "add"]
  expect described.machine == Machine { width: 2, startup: 0, timings }
  expect described.format() == "width 2\nstartup 0\nmul 3 u0\nadd 1 u0 u1\n"
  expect parse(described.format()) == described
}

test "any machine is read as written, however its lines are laid out" (seed: u32) {
  machine = random_machine(seed, 10)
  names: List<Text> = ["add", "Add", "Width", "NOP", "7", "f.div", "-", "ld_8", "u0", "startups"]
  units: List<Text> = ["u1", "u0", "U0", "u", "3", "add", "width", "nop"]

  var rng = random.new(seed), lines = List<List<Text>>()
  for opcode, timing in machine.timings {
    var listed =
      List.filled_by(max_units, unit => unit).filter(unit => has_unit(timing.units, unit))
    rng.shuffle(edit listed)
    lines.push([names[opcode], "{timing.delay}"] + listed.map(unit => units[unit]))
  }

  lines.insert(rng.between(0, lines.size), ["width", "{machine.width}"])
  lines.insert(rng.between(0, lines.size), ["startup", "{machine.startup}"])
  (gaps, endings) = ([" ", "\t", "   "], ["\n", "\r\n", "#x 1 u\n", " \n\n# width 9\n  "])
  var text = ""
  for words in lines {
    text.add(words.join(gaps[rng.below(3)]) + endings[rng.below(4)])
  }

  described = parse(text)
  found = described.machine
  expect described.names == names
  expect found.width == machine.width and found.startup == machine.startup
  expect found.timings.map(timing => timing.delay) == machine.timings.map(timing => timing.delay)
  expect unit_kinds(unit_sets(found)) == unit_kinds(unit_sets(machine))
}

test "the largest numbers are accepted" {
  text = "width 8\nstartup 1000000000\nf.div 1000000000 u0 u1 u2 u3 u4 u5 u6 u7\n"
  expect parse(text).format() == text
}

fn mistake_in(text: Str) -> (Int?, Problem)? {
  _ = parse(text) catch mistake { return (mistake.line_number, mistake.problem) }
  none
}

test "a mistake is refused, with its line" {
  expect mistake_in(each("width", "width 0", "width 9", "width 2 3", "width x")) == (1, :bad_width)
  expect mistake_in(each("startup", "startup -1", "startup 1000000001")) == (1, :bad_startup)
  expect mistake_in(each("add", "add a", "add 0 a", "add 1000000001 a")) == (1, :bad_delay)
  expect mistake_in(each("a+b 1 a", "add 1 a, b")) == (1, :bad_name)
  expect mistake_in(each("width 1\n", "startup 1\n", "add 1 a\n").repeat(2)) == (2, :given_twice)
  expect mistake_in("\n\nnop 1 a") == (3, :nop_is_built_in)
  expect mistake_in("add 1 # a") == (1, :no_units)
  expect mistake_in("add 1 a b a") == (1, :unit_listed_twice)
  expect mistake_in("add 1 a b c d e f g h\nmul 1 i") == (2, :too_many_units)
  expect mistake_in(each("", "add 1 a")) == (none, :no_width)
  expect mistake_in("width 1") == (none, :no_instructions)
}

fn with_capitals(word: Str, capitals: u8) -> Text {
  var spelled = ""
  for at in 0..word.size {
    letter = word[at..at + 1]
    spelled.add(if ((capitals >> at) & 1) == 1 { letter.upper_ascii() } else { letter })
  }

  spelled
}

test "`cycles` after any delay is refused, and anywhere else changes no machine" (
  seed: u32,
  capitals: u8,
) {
  word = with_capitals(each("cycle", "cycles"), capitals)
  drawn = random_machine(seed, 6)
  names = numbered_names(drawn)
  text = Description { names, machine: drawn }.format()
  for index in 2..8 {
    words = text.lines()[index].words().list()
    for at in 2..=words.size {
      var lines = text.lines().map(line => "{line}")
      lines[index] = "{words[..at].join(" ")} {word} {words[at..].join(" ")}"
      (line_number, problem) = mistake_in(lines.join("\n")) else panic("it was taken as a unit")
      expect line_number == index + 1 and problem.message.contains("cycles")
    }
  }

  machine = parse(text).machine
  expect parse(text.replace(names[0], word)).machine == machine
  expect parse(text.replace("\n", " # 1 {word}\n")).machine == machine
  for longer in ["{word}2", "{word}ss", "{word}.", "bi{word}", word[1..]] {
    expect parse(text.replace("u0", longer)).machine == machine
  }
}

test "an instruction after a lone CR isn't taken for units, or for a comment" {
  expect mistake_in("width 2\nadd 1 a\rmul 2 b\n") == (2, :bad_line_ending)
  expect mistake_in("width 2\nadd 1 a # fast\rmul 2 b\n") == (2, :bad_line_ending)
  expect mistake_in("width 2\r\r\nadd 1 a\r") is none
}

test "an instruction after a form feed or U+2028 isn't taken for units, or for a comment" {
  expect mistake_in("width 2\nadd 1 a\u{c}mul 2 b\n") == (2, :bad_line_ending)
  expect mistake_in("width 2\nadd 1 a # fast\u{2028}mul 2 b\n") == (2, :bad_line_ending)
}

// The mandatory breaks of Unicode's line-breaking rules (UAX #14): classes BK, CR, LF and NL.
const mandatory_breaks = [0x0b, 0x0c, 0x2028, 0x2029, 0x0d, 0x0a, 0x85]

test "a description is read as an editor shows it, or else refused" {
  (first, second) = (each("add 1 a", "add 1 a # fast", "# mine"), each("mul 2 b", "startup 5"))
  for code in 0..=0x3000 {  // Unicode has no spaces or control characters above this.
    char = Char.of(u32(code)) else panic("the surrogates come later")
    if mandatory_breaks.has(code) {
      text = "width 2\nxor 1 a\n{first}{char}{second}"
      expect mistake_in(text) == (3, :bad_line_ending)
        or parse(text) == parse(text.replace("{char}", "\n"))
      expect mistake_in("width 2\nxor 1 a # last{char}") is none
    } else {
      expect parse("width 2\nxor 1 a # {first}{char}{second}") == parse("width 2\nxor 1 a")
    }
  }
}
