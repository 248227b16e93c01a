// The text in which a friend describes a machine. README.md gives the format.
import unicode
import ./handbook { Delay, Startup, Width, max_cycles, max_units, max_width }
import ./layout { Layout }
import ./machine { Machine, Timing }
import ./units { UnitSet, has_unit }

// `names` has the name of each opcode.
pub data Description { names: List<Text>, machine: Machine }
  where names.size == machine.timings.size

pub data Mistake { line_number: Int?, problem: Problem }

pub table Problem   | message: Text {
  bad_width         | "expected `width N`, with N from 1 to {max_width}"
  bad_startup       | "expected `startup N`, with N from 0 to {max_cycles}"
  bad_delay         | "expected `NAME DELAY UNIT...`, with a delay from 1 to {max_cycles}"
  bad_name          | "a name may only have ASCII letters, digits, `_`, `-` and `.`"
  bad_line_ending   | "a line must end with LF or CR LF, and no other kind of line break"
  given_twice       | "an earlier line already gave this"
  nop_is_built_in   | "nop is built in, and can't be described"
  no_units          | "an instruction needs at least one unit"
  cycles_as_unit    | "`cycle` and `cycles` can't name a unit; give the delay as just a number"
  unit_listed_twice | "a unit is listed twice"
  too_many_units    | "a machine has at most {max_units} units"
  no_width          | "there is no `width` line"
  no_instructions   | "there are no instructions"
}

pub fn Mistake.message(self) -> Text {
  number = @line_number else return @problem.message
  "line {number}: {@problem.message}"
}

// What the lines so far have said.
type Draft {
  width: Width? = none,
  startup: Startup? = none,
  timings: Map<Text, Timing> = Map(),
  unit_names: List<Text> = [],
}
  // A word that only says what a delay is counted in never becomes a unit.
  claim every name in @unit_names {
    not name.equals_no_case_ascii("cycle") and not name.equals_no_case_ascii("cycles")
  }

pub fn parse(text: Str) -> Description {
  claim never panics

  var draft = Draft {}
  for index, line in text.trim_prefix("\u{feff}").lines() {
    draft.add_line(content_of(line).words().list()) catch problem {
      fail Mistake { line_number: index + 1, problem }
    }
  }

  width = draft.width else fail Mistake { line_number: none, problem: :no_width }
  if draft.timings.is_empty() {
    fail Mistake { line_number: none, problem: :no_instructions }
  }

  machine = Machine { width, startup: draft.startup else 0, timings: draft.timings.values() }
  Description { names: draft.timings.keys(), machine }
}

// Returns the line without its comment.
pub fn content_of(line: Str) -> Str {
  // What follows another kind of line break may be meant as a line of its own.
  if unicode.trim(line).char_list().any(is_line_break) { fail Problem.bad_line_ending }
  (content, _) = line.cut('#')
  content
}

fn Draft.add_line(edit self, words: [Str]) {
  match words {
    [] => {}
    ["nop", ..] => fail Problem.nop_is_built_in
    ["width", ..] => {
      if @width is not none { fail Problem.given_twice }
      number = only_number(words[1..]) else fail Problem.bad_width
      @width = Width.of(number) else fail Problem.bad_width
    }
    ["startup", ..] => {
      if @startup is not none { fail Problem.given_twice }
      number = only_number(words[1..]) else fail Problem.bad_startup
      @startup = Startup.of(number) else fail Problem.bad_startup
    }
    [_] => fail Problem.bad_delay
    [name, digits, ..] => {
      if not is_name(name) { fail Problem.bad_name }
      if @timings.has(name) { fail Problem.given_twice }
      number = digits.to_int() else fail Problem.bad_delay
      delay = Delay.of(number) else fail Problem.bad_delay
      units = @units_named(words[2..])
      if units == 0 { fail Problem.no_units }
      @timings[name] = Timing { delay, units }
    }
  }
}

// Units are numbered in the order in which the description first names them.
fn Draft.units_named(edit self, names: [Str]) -> UnitSet {
  var units: UnitSet = 0
  for name in names {
    if not is_name(name) { fail Problem.bad_name }
    if name.equals_no_case_ascii("cycle") or name.equals_no_case_ascii("cycles") {
      fail Problem.cycles_as_unit
    }

    unit = @unit_names.find(name) else @unit_names.size
    if unit >= max_units { fail Problem.too_many_units }
    if has_unit(units, unit) { fail Problem.unit_listed_twice }
    @unit_names.push_unique(name)
    units |= u8(1) << unit
  }

  units
}

// Besides LF, Unicode ends a line at VT, FF, CR, NEL, and its line and paragraph separators.
fn is_line_break(char: Char) -> Bool {
  char is '\u{b}' | '\u{c}' | '\r' | '\u{85}' | '\u{2028}' | '\u{2029}'
}

fn only_number(words: [Str]) -> Int? {
  [word] = words else return none
  word.to_int()
}

fn is_name(word: Str) -> Bool {
  word.bytes.all(byte => byte.is_letter() or byte.is_digit() or byte is '_' | '-' | '.')
}

// Returns text that `parse` reads as the same machine, with its units in the standard order.
pub fn Description.format(self) -> Text {
  layout = Layout(@machine.timings.map(timing => timing.units))
  var text = "width {@machine.width}\nstartup {@machine.startup}\n"
  for opcode, timing in @machine.timings {
    text.add("{@names[opcode]} {timing.delay} {layout.unit_names(opcode)}\n")
  }

  text
}
