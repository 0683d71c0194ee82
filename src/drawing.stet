// Reads a drawing. Each line of the file is one line of the drawing, as in `0,0 4,0 2,3 0,0`.
import vectors { Vec2, vec2 }

// The points are in the parent's own units, and are all finite.
pub data Stroke { points: List<Vec2<F64>> } where points.size > 0

pub type Drawing = List<Stroke> where it.size > 0

pub type Problem = empty | bad_point(line: Int, point: Int)

pub fn Problem.message(self) -> Text {
  match self {
    :empty => "the drawing has no points"
    :bad_point(line, point) => "line {line}, point {point}: expected two numbers, such as 12,7.5"
  }
}

fn parse_point(word: Str) -> Vec2<F64>? {
  (x, y) = word.cut(',')
  vec2(try x.to_float(), try (try y).to_float())
}

pub fn parse(text: Str) -> Drawing {
  var strokes = List<Stroke>()

  // `lines` takes a lone CR for part of its line, and `words` would then take it for a space.
  plain = text.replace("\r\n", "\n").replace("\r", "\n")
  for index, line in plain.trim_prefix("\u{feff}").lines() {
    (content, _) = line.cut('#')
    var points = List<Vec2<F64>>()
    for word in content.words() {
      point = parse_point(word) else fail Problem.bad_point(line: index + 1, point: points.size + 1)
      points.push(point)
    }

    if not points.is_empty() { strokes.push(Stroke { points }) }
  }

  if strokes.is_empty() { fail Problem.empty }
  strokes
}

test "reads a stroke from each line, and skips comments and blank lines" {
  expect parse("\u{feff}# a roof\r\n0,0  2.5,-3\t5,0 # its peak\r\n\n1e2,7") == [
    Stroke { points: [vec2(0.0, 0.0), vec2(2.5, -3.0), vec2(5.0, 0.0)] },
    Stroke { points: [vec2(100.0, 7.0)] },
  ]
}

test "says where a bad point is" {
  word = each("3", "3,", ",3", "1,2,3", "a,b", "nan,0", "0,inf", "1e999,0")
  expect parse("0,0 1,1\n\n5,5 {word}") fails Problem.bad_point(line: 3, point: 2)
}

expect parse("# nothing\n") fails Problem.empty

test "a carriage return alone ends a line, and its comment" {
  expect parse("0,0 9,0\r0,9 9,9 # a floor\r4,4") == parse("0,0 9,0\n0,9 9,9\n4,4")
}

table Ending | text: Str {
  unix       | "\n"
  windows    | "\r\n"
  mac        | "\r"
}

test "each line is a stroke, however the lines end" (endings: List<(Ending, Bool)>) {
  var text = ""
  for i, (ending, has_comment) in endings {
    text.add("{i},0 {i},1{if has_comment { " # 5,5" } else { "" }}{ending.text}")
  }

  expect parse(text + "7,7").map(stroke => stroke.points.size) == endings.map(_ => 2) + [1]
  expect parse(text + "7;7") fails Problem.bad_point(line: endings.size + 1, point: 1)
}
