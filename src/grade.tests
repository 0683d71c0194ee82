import ./ink { Ink }
import ./puzzle { Plan }
import ./shapes { line }

expect [9, 10, 19, 20].map(crowded => level(40, crowded, 0)) == [:easy, :medium, :medium, :hard]
expect [4, 5, 9, 10].map(long => level(40, 0, long)) == [:easy, :medium, :medium, :hard]

test "dots on different lines crowd each other, and a lift isn't a jump" {
  plan = Plan {
    runs: [line([(20, 20), (80, 20), (90, 20), (151, 20)]), line([(20, 29), (20, 60)])],
    printed: [],
  }

  expect of(Puzzle(:portrait, Ink(:portrait, []), :ones, plan) else panic("the labels fit"))
    == Grade { level: :hard, crowded_dots: 2, long_jumps: 1 }
}
