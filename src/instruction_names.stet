// The sealed machine's instructions by name, for reading what someone types or guesses.
import ./handbook { Opcode }

// A Set keeps its order, so a name's position in it is its opcode.
pub type Names { pub readonly set: Set<Text> }

// `listed` has the name of each opcode.
pub fn Names.new(listed: [Text]) -> Names {
  // Each name keeps its opcode, if they all differ, as a description's do.
  claim if listed.all_distinct(name => name) { result.set.keys() == listed }

  Names { set: Set.of(listed) }
}

pub fn Names.count(self) -> Size { @set.size }

pub fn Names.name_of(self, opcode: Opcode) -> Str { @set.key_at(opcode) }

pub fn Names.opcode_of(self, name: Str) -> Opcode? { @set.position(name) }

// Why a program, a guess or a hint is refused, if it has a name that's no instruction's.
pub fn unknown_name_reason(name: Str) -> Text { "the machine has no instruction `{name}`" }
