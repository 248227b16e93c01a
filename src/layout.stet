// Which units can run which instructions.
import ./handbook { Opcode, max_units }
import ./units { UnitSet, has_unit }

// The units of each opcode. They're numbered in a standard order, so two layouts are equal if they
// differ only in what their units were called.
pub type Layout { pub readonly units: List<UnitSet> }

// The two differ only in what their units are called.
pub spec fn is_renaming(one: [UnitSet], other: [UnitSet]) -> Bool {
  one.size == other.size and is_permutation(roles(one), roles(other))
}

pub spec fn is_among(sets: [UnitSet], layouts: [Layout]) -> Bool {
  any layout in layouts { is_renaming(layout.units, sets) }
}

// For each unit, which opcodes it can run.
pub spec fn roles(sets: [UnitSet]) -> [[Bool]] {
  range_list(0, max_units).map(unit => role(sets, unit))
}

pub spec fn role(sets: [UnitSet], unit: Int) -> [Bool] {
  sets.map(set => 0 <= unit < max_units and has_unit(set, unit))
}

// The first opcode's units come first, and each later opcode breaks the ties that are left.
pub fn Layout.new(sets: [UnitSet]) -> Layout {
  claim is_renaming(result.units, sets)

  order = List
    .filled_by(max_units, unit => unit)
    .sorted_by(unit => sets.map(set => not has_unit(set, unit)))

  units = sets.map(set => renumbered(set, order))
  prove every position, unit in order { role(units, position) == role(sets, unit) }
  prove roles(units) == order.map(unit => role(sets, unit))
  proof permutation_map(order, range_list(0, max_units), unit => role(sets, unit))
  Layout { units }
}

fn renumbered(set: UnitSet, order: [Int]) -> UnitSet {
  proved require order.size == max_units, every unit in order { 0 <= unit < max_units }
  claim every position, unit in order { has_unit(result, position) == has_unit(set, unit) }

  var moved: UnitSet = 0
  for position, unit in order {
    invariant every at in 0..max_units {
      has_unit(moved, at) == (at < position and has_unit(set, order[at]))
    }

    if has_unit(set, unit) { moved |= u8(1) << position }
  }

  moved
}

// As in "u0 u2". Only a Layout names units, so the same layout always reads the same.
pub fn Layout.unit_names(self, opcode: Opcode) -> Text {
  var names = List<Text>()
  for unit in 0..max_units {
    if has_unit(@units[opcode], unit) { names.push("u{unit}") }
  }

  names.join(" ")
}
