// The ways to count from dot to dot.

pub table Sequence | step: Int? | usual_dots: Int | instruction: Str {
  ones             | 1          | 40              | "Count by ones."
  twos             | 2          | 40              | "Count by twos."
  fives            | 5          | 40              | "Count by fives."
  letters          | none       | 26              | "Follow the alphabet."
}

pub type Start = Int where 0 <= it <= 1000, "has to be from 0 to 1000"

// The label of the dot at this position. The first dot is at 0. Numbers begin at `start`, or else
// at their step, and letters always begin at A.
pub fn Sequence.label(self, position: Size, start: Start? = none) -> Text {
  claim if self == :ones { result.to_int() == (start else 1) + position }
  claim if self == :twos { result.to_int() == (start else 2) + 2 * position }
  claim if self == :fives { result.to_int() == (start else 5) + 5 * position }
  claim if self == :letters {
    is_capitals(result.bytes) and rank(result.bytes) == position + 1
  }

  step = @step else return letters(position)
  first: Int = start else step
  "{first + position * step}"
}

// A to Z, and then AA, AB and so on, like a spreadsheet's columns.
fn letters(position: Size) -> Text {
  claim is_capitals(result.bytes) and rank(result.bytes) == position + 1

  var text = if position < 26 { "" } else { letters(position / 26 - 1) }
  text.push('A' + u8(position % 26))
  text
}

pub spec fn is_capitals(word: [u8]) -> Bool {
  every letter in word { 'A' <= letter <= 'Z' }
}

// Where a word of capitals comes in the count: A is 1, Z is 26 and AA is 27.
pub spec fn rank(word: [u8]) -> Int {
  claim if is_capitals(word) { result >= word.size }

  last = word.last() else return 0
  26 * rank(word[..word.size - 1]) + (Int(last) - 'A' + 1)
}

// Letters have no gaps: any word of capitals is the label at its own place in the count.
pub proof fn no_word_is_skipped(word: Str, position: Size) {
  require is_capitals(word.bytes), rank(word.bytes) == position + 1
  claim Sequence.letters.label(position) == word

  ranks_differ(word.bytes, Sequence.letters.label(position).bytes)
}

proof fn ranks_differ(a: [u8], b: [u8]) {
  require is_capitals(a), is_capitals(b), rank(a) == rank(b)
  claim a == b

  if a.size > 0 and b.size > 0 { ranks_differ(a[..a.size - 1], b[..b.size - 1]) }
}

expect [0, 1, 39].map(at => Sequence.ones.label(at)) == ["1", "2", "40"]
expect [0, 1, 39].map(at => Sequence.twos.label(at)) == ["2", "4", "80"]
expect [0, 1, 39].map(at => Sequence.fives.label(at)) == ["5", "10", "200"]
expect [0, 1, 39].map(at => Sequence.ones.label(at, 1000)) == ["1000", "1001", "1039"]
expect [0, 1, 39].map(at => Sequence.twos.label(at, 1)) == ["1", "3", "79"]
expect [0, 1, 39].map(at => Sequence.fives.label(at, 0)) == ["0", "5", "195"]

test "letters have no gaps or repeats" {
  alphabet = "ABCDEFGHIJKLMNOPQRSTUVWXYZ".char_list().map(letter => "{letter}")
  pairs = alphabet.flat_map(first => alphabet.map(second => first + second))
  triples = pairs.flat_map(pair => alphabet.map(third => pair + third))
  for position, expected in alphabet + pairs + triples {
    expect Sequence.letters.label(position) == expected
  }
}
