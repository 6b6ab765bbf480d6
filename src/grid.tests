fn top(x: Coordinate, y: Coordinate) -> Point { Point { x, y, side: :top } }

test "north is toward row 0, and west is toward column 0" {
  expect top(3, 3).after(:north) == top(3, 2) and top(3, 3).after(:south) == top(3, 4)
  expect top(3, 3).after(:west) == top(2, 3) and top(3, 3).after(:east) == top(4, 3)
  expect top(3, 3).after(:drill) == Point { x: 3, y: 3, side: :bottom }
}

test "there is nothing past the edge" {
  expect top(0, 0).after(each(Step.north, Step.west)) is none
  expect top(15, 15).after(each(Step.south, Step.east)) is none
}
