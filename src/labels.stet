// Names the rows of an answer, for both histograms and tables.
import ./tails { Tails }
import ./value { Outcome }

pub const cut_off_label = "(cut off)"

// No word holds a quote, so a label with quotes is unlike any other.
pub fn label_of(value: Outcome, words: [Text], tails: Tails, doubtful: Set<Text>) -> Text {
  label = bare_label(value, words, tails)
  if value is :word(_) and doubtful.has(label.trim()) { "\"{label}\"" } else { label }
}

// Returns the labels that could mean two things. Spaces around one look like its column's padding.
pub fn doubtful_labels(outcomes: [Outcome], words: [Text], tails: Tails) -> Set<Text> {
  var seen = Set<Text>(), doubtful = Set<Text>()
  doubtful.add(cut_off_label)
  for outcome in outcomes {
    label = bare_label(outcome, words, tails)
    if not seen.add(label.trim()) { doubtful.add(label.trim()) }
  }

  doubtful
}

fn bare_label(value: Outcome, words: [Text], tails: Tails) -> Text {
  match value {
    :number(number) => tails.label(number)
    :truth(truth) => if truth { "yes" } else { "no" }
    :word(word) => words[word]
  }
}

// What to add to the word "average".
pub fn which_runs(is_any_cut_off: Bool) -> Text {
  if is_any_cut_off { " of the runs that finished" } else { "" }
}
