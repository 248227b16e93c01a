// The first half of the report: every experiment, beside what it showed.
import ./delays { chain_lengths }
import ./experiments { Experiment }
import ./handbook { Opcode }
import ./investigator { Model }
import ./page { Row, section }
import ./survey { Finding, Survey, mix_rounds, unhindered_cycles }

pub fn format_evidence(model: Model, names: [Text]) -> Text {
  calibration(model) + chains(model, names) + bursts(model, names) + mixes(model, names)
}

fn calibration(model: Model) -> Text {
  startup = model.empty_run.cycles
  nops = model.survey.nops
  rows: List<Row> = [
    ["program", "cycles", "so"],
    ["empty", "{startup}", "starting up takes {startup}"],
    ["{nops.rounds} nops", "{nops.cycles}", "the width is {model.survey.width}"],
  ]

  explanation = "Nops need no unit, so they show the width: how many instructions start in a cycle."
  section("Calibration", [explanation], rows, [:left, :right])
}

fn chains(model: Model, names: [Text]) -> Text {
  var rows: List<Row> = [[""] + chain_lengths.map(length => "n={length}") + ["delay"]]
  for opcode, measured in model.delays {
    readings = measured.chains.map(chain => "{chain.cycles}")
    rows.push([names[opcode]] + readings + ["{measured.delay}"])
  }

  explanation = "A chain of n dependent copies takes {model.empty_run.cycles} + n * delay cycles."
  section("Chains", [explanation], rows, [:left, :right, :right, :right, :right])
}

fn bursts(model: Model, names: [Text]) -> Text {
  survey = model.survey
  var rows: List<Row> = [["", "cycles", "units"]]
  for opcode, finding in survey.alone {
    rows.push([names[opcode], "{finding.evidence[0].cycles}", survey.unit_count(opcode).text()])
  }

  copies = survey.nops.rounds
  formula = "{model.empty_run.cycles} + {copies} / units + delay - 1"
  section("Bursts", ["{copies} independent copies take {formula} cycles."], rows, [:left, :right])
}

fn mixes(model: Model, names: [Text]) -> Text {
  survey = model.survey
  if survey.together.is_empty() { return "" }

  var rows: List<Row> = [["", "mix", "cycles", "lost", "so"]]
  for index, finding in survey.together {
    for at, experiment in finding.evidence {
      opcodes = opcodes_in(experiment)
      longest = opcodes.map(opcode => model.delays[opcode].delay).max() else panic("an empty mix")
      rows.push([
        if at == 0 { mix_label(index) } else { "" },
        opcodes.map(opcode => names[opcode]).join(" "),
        "{experiment.cycles}",
        "{experiment.cycles - unhindered_cycles(model.empty_run.cycles, longest)}",
        if at == finding.evidence.size - 1 { conclusion(finding, survey, names) } else { "" },
      ])
    }
  }

  explanation: List<Text> = [
    "Each mix is filled to the width with nops, and repeated {mix_rounds} times. It starts once a",
    "cycle if each of its instructions can have a unit to itself, and loses time if not.",
  ]

  section("Mixes", explanation, rows, [:left, :left, :right, :right])
}

// How the report refers to a finding, by its position in `Survey.together`.
pub fn mix_label(index: Int) -> Text { "M{index + 1}" }

fn opcodes_in(experiment: Experiment) -> List<Opcode> {
  experiment.body.filter_map(instruction => {
    if instruction is :compute(operation) { some(operation.opcode) } else { none }
  })
}

fn conclusion(finding: Finding, survey: Survey, names: [Text]) -> Text {
  members = finding.group.map(opcode => names[opcode])
  together = finding.unit_count(survey.width)
  [one, other] = finding.group else return "{members.join(", ")} have {together.with_noun()} in all"

  (ones, others) = (survey.unit_count(one).seen, survey.unit_count(other).seen)
  common = ones + others - together.seen
  pair = members.join(" and ")
  units = common.with_noun("unit", "units")
  if common == 0 { return "{pair} share no unit" }
  if together.fills_width() { return "{pair} share at most {units}" }
  if common == ones and common == others { return "{pair} have just the same units" }
  "{pair} share {units}"
}
