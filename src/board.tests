import ./sketch { bottom, routed, top }

test "routes may cross on opposite sides, or run side by side" {
  across = routed(:copper, top(0, 2), "eeee")
  expect is_sound(5, [across, routed(:tin, top(2, 0), "sdssds")])
  expect is_sound(5, [across, routed(:tin, top(0, 1), "eeee")])
}

test "routes may not meet on the same side" {
  expect not is_sound(5, [routed(:copper, top(0, 2), "eeee"), routed(:tin, top(2, 0), "ssss")])
  expect not is_sound(5, [routed(:tin, top(0, 2), "ee"), routed(:tin, top(2, 0), "ss")])
}

test "a hole blocks both sides" {
  across = routed(:tin, each(top(0, 2), bottom(0, 2)), "eeee")
  expect not is_sound(5, [across, routed(:copper, each(top(2, 2), bottom(2, 2)), "dn")])
}

test "a route may not leave the board, meet itself or jump" {
  expect not is_sound(5, [routed(:tin, top(3, 0), "ee")])
  expect not is_sound(5, [routed(:tin, top(0, 0), each("eswn", "edd"))])
  far = each(top(2, 0), top(1, 1), bottom(1, 0))
  expect not is_sound(5, [Pair { owner: :tin, route: [top(0, 0), far] }])
}
