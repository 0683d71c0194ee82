import ./shapes { line }

test "the longest run comes first, and then the nearest end each time" {
  far = line([(90, 0), (90, 50)])
  near = line([(40, 50), (40, 0)])
  longest = line([(0, 0), (10, 9), (20, 0)])
  expect arrange([far, near, longest]) == [longest, near.reversed(), far.reversed()]
}
