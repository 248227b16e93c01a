// A number of units, as far as a machine's width lets a program count them. No more instructions
// than the width start at once, so a count that fills the width hides any further units.
import ./handbook { Width, max_units }
import ./units { UnitSet }

// `seen` is how many of the units can be busy at once.
pub type UnitCount { pub readonly seen: Int, pub readonly width: Width }

pub fn UnitCount.new(true_count: Int, width: Width) -> UnitCount {
  claim result.seen == min(true_count, width) and result.width == width

  UnitCount { seen: min(true_count, width), width }
}

// How many more units a program could still count.
pub fn UnitCount.room(self) -> Int { @width - @seen }

pub fn UnitCount.fills_width(self) -> Bool { @room() == 0 }

// The most units that there may really be.
pub fn UnitCount.most(self) -> Int {
  if @fills_width() { max_units } else { @seen }
}

// As in "2", or "3 or more" if the width hides the rest.
pub fn UnitCount.text(self) -> Text {
  // It's true of any units that could have given this count, and exact if the width allows.
  claim every units: UnitSet {
    if min(units.count_ones(), @width) == @seen {
      if units.count_ones() < @width or @width == 8 {
        result == "{units.count_ones()}"
      } else {
        result == "{@width} or more"
      }
    }
  }

  if @most() > @seen { "{@seen} or more" } else { "{@seen}" }
}

// As in "1 unit", "2 units" or "1 or more units".
pub fn UnitCount.with_noun(self) -> Text {
  noun = if @most() == 1 { "unit" } else { "units" }
  "{@text()} {noun}"
}
