// Decides whether the layouts that fit allow an answer.
import ./layout { Layout }

// Layouts are counted up to this number. There can be far too many to count them all.
pub const max_counted = 1000
const max_examples = 3

// `count` is none if more than `max_counted` layouts fit.
pub data Doubt { examples: List<Layout>, count: Int? }

pub fn Doubt.count_text(self) -> Text {
  @count.map(count => "{count}") else "more than {max_counted}"
}

pub type Verdict = settled(Layout) | in_doubt(Doubt)

pub fn judge(fitting: [Layout]) -> Verdict {
  require not fitting.is_empty()

  claim (result is :settled(_)) == (fitting.size == 1)

  // No layout is picked over another that fits.
  claim if result is :settled(chosen) {
    every layout in fitting { layout == chosen }
  }

  // A doubt comes with at least two layouts, and all of them fit.
  claim if result is :in_doubt(doubt) {
    doubt.examples.size == min(fitting.size, 3)
      and doubt.examples.size >= 2
      and every at, example in doubt.examples { example == fitting[at] }
  }

  // A doubt has the exact count up to 1,000, and says "more" only if there are.
  claim if result is :in_doubt(doubt) {
    if fitting.size <= 1000 { doubt.count == fitting.size } else { doubt.count is none }
  }

  if fitting is [only] { return :settled(only) }
  count: Int? = if fitting.size <= max_counted { fitting.size } else { none }
  :in_doubt(Doubt { examples: fitting.first_items(max_examples), count })
}

// The layouts that the user is shown.
pub fn Verdict.layouts(self) -> List<Layout> {
  claim if self is :settled(layout) { result == [layout] }
  claim if self is :in_doubt(doubt) { result == doubt.examples }

  match self {
    :settled(layout) => [layout]
    :in_doubt(doubt) => doubt.examples
  }
}
