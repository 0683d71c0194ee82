import random
import ./shapes { at, line, ring }

fn is_about(measured: F64, expected: F64) -> Bool { (measured - expected).abs() < 0.001 }

test "a turn between straight sides is exact" {
  (x, y) = each((90, 50), (90, 69), (80, 80), (50, 90), (20, 51))
  turn = degrees(line([(20, 50), (50, 50), (x, y)]), 1, 30)
  expect is_about(turn, F64(y - 50).atan2(F64(x - 50)).to_degrees())
}

test "a curve turns by more over a longer reach" {
  reach = each(240, 480)
  expected = 2 * (F64(reach) / 1600).asin().to_degrees()
  expect (degrees(ring(360, _ => 80), 90, reach) - expected).abs() < 0.5
}

test "a line has no turn near its ends, unless it's closed" {
  square = line([(20, 20), (22, 20), (50, 20), (50, 50), (20, 50), (20, 20)])
  expect [0, 1, 4].map(i => degrees(square[..5], i, 30)) == [0.0, 0.0, 0.0]
  expect is_about(degrees(square, each(0, 5), 30), 90)
  expect is_about(degrees(square, 1, 30), (2.0 / 3.0).acos().to_degrees())
}

test "a pen that rests at a corner doesn't hide it" {
  var rng = random.new(1)
  rest = List.filled_by(each(10, 300, 20_000), _ => {
    Point { x: 900 + rng.between(-2, 2), y: 200 + rng.between(-2, 2) }
  })

  corner = [at(20, 20)] + rest + line([(90, 90), (20, 90)])
  expect 80 < degrees(corner, each(1, rest.size / 2, rest.size), 30) < 100
}
