// The report's look.
import unicode { Align }

pub type Row = List<Text>

// A heading, some lines of explanation and an indented table.
pub fn section(heading: Str, explanation: [Text], rows: [Row], alignments: [Align]) -> Text {
  var text = "\n{heading}\n{"-".repeat(heading.size)}\n{explanation.join("\n")}\n\n"
  for line in unicode.format_table(rows, alignments).lines() { text.add("  {line.trim_end()}\n") }
  text
}
