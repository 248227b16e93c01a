// What practice tells about one instruction. It's taken from the report's model, so it gives away
// only what total cycles can show. Where a machine is too narrow to show something, it says so.
import ./handbook { Opcode }
import ./instruction_names { Names }
import ./investigator { Model }
import ./rivalry { Rivalry }

pub fn format_hint(model: Model, opcode: Opcode, names: Names) -> Text {
  delay = model.delays[opcode].delay
  units = model.survey.unit_count(opcode).with_noun()
  rivalries = model.rivalries[opcode]
  rivals = format_rivals(
    others_with(:compete, rivalries, opcode).map(other => names.name_of(other)),
    others_with(:in_doubt, rivalries, opcode).map(other => names.name_of(other)),
  )

  "{names.name_of(opcode)} has a delay of {delay}, and can run on {units}.\n{rivals}"
}

// `rivalries` is the opcode's row of the table of who competes.
fn others_with(wanted: Rivalry, rivalries: [Rivalry], opcode: Opcode) -> List<Opcode> {
  claim every other: Opcode {
    result.has(other) == (other != opcode and rivalries.get(other) == wanted)
  }

  claim every at in 1..result.size { result[at - 1] < result[at] }

  List
    .filled_by(rivalries.size, other => Opcode(other))
    .filter(other => other != opcode and rivalries[other] == wanted)
}

fn format_rivals(certain: [Str], possible: [Str]) -> Text {
  // Nobody is told that there's no rival while there may be one.
  claim result.starts_with("It competes with nothing")
    == (certain.is_empty() and possible.is_empty())

  competes = "It competes with: {certain.join(" ")}"
  match (certain, possible) {
    ([], []) => "It competes with nothing."
    (_, []) => competes
    ([], _) => "It may compete with: {possible.join(" ")}"
    else => "{competes}\nIt may also compete with: {possible.join(" ")}"
  }
}
