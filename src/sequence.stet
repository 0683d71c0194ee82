// The ways to count from dot to dot.

pub table Sequence | step: Int? | usual_dots: Int | instruction: Str {
  ones             | 1          | 40              | "Count by ones."
  twos             | 2          | 40              | "Count by twos."
  fives            | 5          | 40              | "Count by fives."
  letters          | none       | 26              | "Follow the alphabet."
}

// The label of the dot at this position. The first dot is at 0.
pub fn Sequence.label(self, position: Size) -> Text {
  claim if self == :ones { result.to_int() == position + 1 }
  claim if self == :twos { result.to_int() == 2 * (position + 1) }
  claim if self == :fives { result.to_int() == 5 * (position + 1) }

  if @step is some(step) { "{(position + 1) * step}" } else { letters(position) }
}

// A to Z, and then AA, AB and so on, like a spreadsheet's columns.
fn letters(position: Size) -> Text {
  var text = if position < 26 { "" } else { letters(position / 26 - 1) }
  text.push('A' + u8(position % 26))
  text
}

expect [0, 1, 39].map(at => Sequence.ones.label(at)) == ["1", "2", "40"]
expect [0, 1, 39].map(at => Sequence.twos.label(at)) == ["2", "4", "80"]
expect [0, 1, 39].map(at => Sequence.fives.label(at)) == ["5", "10", "200"]

test "letters have no gaps or repeats" {
  alphabet = "ABCDEFGHIJKLMNOPQRSTUVWXYZ".char_list().map(letter => "{letter}")
  pairs = alphabet.flat_map(first => alphabet.map(second => first + second))
  triples = pairs.flat_map(pair => alphabet.map(third => pair + third))
  for position, expected in alphabet + pairs + triples {
    expect Sequence.letters.label(position) == expected
  }
}
