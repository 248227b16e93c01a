// Invents a machine from a seed.
import random
import ./description { Description }
import ./layout { Layout }
import ./machine { Machine, Timing }
import ./units { UnitSet }

// The ranges keep a machine believable. The investigator doesn't know them.
table Template | least_delay: Int | most_delay: Int | least_units: Int | most_units: Int {
  add          | 1                | 2               | 2                | 3
  xor          | 1                | 1               | 1                | 3
  shift        | 1                | 3               | 1                | 2
  mul          | 3                | 9               | 1                | 1
  div          | 12               | 60              | 1                | 1
  load         | 2                | 6               | 1                | 2
  fadd         | 2                | 6               | 1                | 2
  fmul         | 4                | 10              | 1                | 2
}

pub fn invent(seed: u64) -> Description {
  var rng = random.new(seed)
  unit_count = rng.between(3, 6)
  layout = Layout(Template.all.map(template => choose_units(edit rng, template, unit_count)))

  var timings = List<Timing>()
  for opcode, template in Template.all {
    delay = rng.between(template.least_delay, template.most_delay)
    timings.push(Timing { delay, units: layout.units[opcode] })
  }

  machine = Machine { width: rng.between(3, 6), startup: rng.between(2, 30), timings }
  Description { names: Template.all.map(template => "{template.name}"), machine }
}

fn choose_units(edit rng: random.Rng, template: Template, unit_count: Size) -> UnitSet {
  wanted = rng.between(template.least_units, template.most_units)
  u8(rng.sample(List.filled_by(unit_count, unit => u8(1) << unit), wanted).sum())
}
