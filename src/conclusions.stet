// The second half of the report: the model, its doubts, and how well it predicts.
import ./evidence { mix_label }
import ./handbook { max_units }
import ./investigator { Model }
import ./page { Row, section }
import ./predictions { Trial }
import ./rivalry { Rivalry }
import ./verdict { Doubt }

const trials_shown = 5

pub fn format_conclusions(model: Model, trials: [Trial], names: [Text]) -> Text {
  inferred_model(model, names) + competition(model, names) + predictions(trials)
}

fn inferred_model(model: Model, names: [Text]) -> Text {
  layouts = model.verdict.layouts()
  var rows: List<Row> = [["", "delay"] + layout_headings(layouts.size, "units")]
  for opcode, measured in model.delays {
    choices = layouts.map(layout => layout.unit_names(opcode))
    rows.push([names[opcode], "{measured.delay}"] + choices)
  }

  explanation: List<Text> = [
    "Width {model.survey.width}, start-up {model.empty_run.cycles}.",
    match model.verdict {
      :settled(_) =>
        "SETTLED: only one layout of up to {max_units} units fits all the measurements."
      :in_doubt(doubt) => explain_doubt(doubt)
    },
  ]

  section("Inferred model", explanation, rows, [:left, :right])
}

fn explain_doubt(doubt: Doubt) -> Text {
  shown = if doubt.count == doubt.examples.size {
    "they are"
  } else {
    "are {doubt.examples.size} of them"
  }

  """
    IN DOUBT: {doubt.count_text()} layouts fit all the measurements, so none is picked.
    The machine is too narrow for any program to tell them apart. Here {shown}.
    """
}

// The headings of a column that has a version for each layout.
fn layout_headings(layout_count: Size, if_settled: Str) -> Row {
  if layout_count == 1 { return [if_settled] }
  List.filled_by(layout_count, index => "layout {Char(u8('A' + index))}")
}

table symbol(rivalry: Rivalry) -> Text {
  :compete  => "X"
  :apart    => "."
  :in_doubt => "?"
}

fn competition(model: Model, names: [Text]) -> Text {
  var labels = List.filled(names.size, List<Text>())
  for index, finding in model.survey.together {
    for opcode in finding.group { labels[opcode].push(mix_label(index)) }
  }

  var rows: List<Row> = [[""] + names + ["evidence"]]
  for opcode, rivalries in model.rivalries {
    var cells = rivalries.map(symbol)
    cells[opcode] = ""
    evidence = if labels[opcode].is_empty() { "its burst" } else { labels[opcode].join(" ") }
    rows.push([names[opcode]] + cells + [evidence])
  }

  key = "Two instructions share a unit in all the layouts that fit (X), none (.) or some (?)."
  section("Who competes", [key], rows, [])
}

fn predictions(trials: [Trial]) -> Text {
  layout_count = trials[0].predicted.size
  var rows: List<Row> = [
    ["instructions"] + layout_headings(layout_count, "predicted") + ["measured"],
  ]
  for trial in trials.first_items(trials_shown) {
    predicted = trial.predicted.map(cycles => "{cycles}")
    rows.push(["{trial.program_size}"] + predicted + ["{trial.measured}"])
  }

  errors = trials.map(trial => trial.error())
  exact = errors.count(error => error == 0)
  worst = errors.max() else panic("there are no trials")
  explanation: List<Text> = [
    "{exact} of {trials.size} fresh random programs were predicted exactly.",
    "The worst error was {worst.with_noun("cycle", "cycles")}. These are the first few.",
  ]

  section("Predictions", explanation, rows, [:right, :right, :right, :right, :right])
}
