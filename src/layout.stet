// Which units can run which instructions.
import ./handbook { max_units }
import ./units { UnitSet, has_unit }

// The units of each opcode. They're numbered in a standard order, so two layouts are equal if they
// differ only in what their units were called.
pub type Layout { pub readonly units: List<UnitSet> }

// The first opcode's units come first, and each later opcode breaks the ties that are left.
pub fn Layout.new(sets: [UnitSet]) -> Layout {
  order = List
    .filled_by(max_units, unit => unit)
    .sorted_by(unit => sets.map(set => not has_unit(set, unit)))

  Layout { units: sets.map(set => renumbered(set, order)) }
}

fn renumbered(set: UnitSet, order: [Int]) -> UnitSet {
  var moved: UnitSet = 0
  for position, unit in order {
    if has_unit(set, unit) { moved |= u8(1) << position }
  }

  moved
}
