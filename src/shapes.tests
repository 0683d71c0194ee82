// Lines for the tests, which are given in millimeters, and some whole drawings.
import math { tau }
import ./geometry { Point, mm, rounded }

pub fn at(x: Int, y: Int) -> Point { Point { x: x * mm, y: y * mm } }

pub fn line(points: [(Int, Int)]) -> List<Point> { points.map(((x, y)) => at(x, y)) }

// A closed line around the middle of the page, with `radius(i)` for its point i.
pub fn ring(count: Int, radius: fn(Int) -> Int) -> List<Point> {
  List.filled_by(count + 1, i => {
    angle = tau * F64(i % count) / F64(count)
    reach = F64(radius(i % count) * mm)
    Point { x: 1050 + rounded(reach * angle.cos()), y: 1300 + rounded(reach * angle.sin()) }
  })
}

// A closed line of 24 points, as one line of a drawing's text.
pub fn circle(x: Int, y: Int, radius: Int) -> Text {
  points = List.filled_by(25, i => {
    angle = tau * F64(i % 24) / 24
    "{F64(x) + F64(radius) * angle.cos()},{F64(y) + F64(radius) * angle.sin()}"
  })

  points.join(" ") + "\n"
}

pub const tree = """
  0,0 25,30 12,30 40,62 22,62 55,98 10,98 10,120 -10,120 -10,98 -55,98 -22,62 -40,62 -12,30 -25,30 0,0
  0,-20 2,-13 10,-13 4,-9 6,-2 0,-6 -6,-2 -4,-9 -10,-13 -2,-13 0,-20
  """

pub const rocket = """
  0,0 15,25 15,80 30,100 15,95 -15,95 -30,100 -15,80 -15,25 0,0
  45,8 47,13 52,13 48,16 49,21 45,18 41,21 42,16 38,13 43,13 45,8
  -45,28 -43,33 -38,33 -42,36 -41,41 -45,38 -49,41 -48,36 -52,33 -47,33 -45,28
  """

pub const card = """
  0,0 90,0 90,60 0,60 0,0
  45,19 47,25 54,25 48,29 50,35 45,32 40,35 42,29 36,25 43,25 45,19
  """

pub const square = "0,0 10,0 10,10 0,10 0,0"

pub const walls = "0,40 80,40 80,110 0,110 0,40"

pub const wand = "0,110 0,-6 -6,-2 -4,-9 -10,-13 -2,-13 0,-20 2,-13 10,-13 4,-9 6,-2 0,-6"

pub const sun = "0,-100 9,-69 26,-97 27,-65 50,-87 43,-56 71,-71 56,-43 87,-50 65,-27 97,-26 69,-9 100,0 69,9 97,26 65,27 87,50 56,43 71,71 43,56 50,87 27,65 26,97 9,69 0,100 -9,69 -26,97 -27,65 -50,87 -43,56 -71,71 -56,43 -87,50 -65,27 -97,26 -69,9 -100,0 -69,-9 -97,-26 -65,-27 -87,-50 -56,-43 -71,-71 -43,-56 -50,-87 -27,-65 -26,-97 -9,-69 0,-100"
