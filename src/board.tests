import ./sketch { board_with, bottom, on_pair, routed, top }

test "routes may cross on opposite sides, or run side by side" {
  across = routed(:copper, top(0, 2), "eeee")
  expect is_sound(5, [across, routed(:tin, top(2, 0), "sdssds")])
  expect is_sound(5, [across, routed(:tin, top(0, 1), "eeee")])
}

test "routes may not meet on the same side" {
  expect not is_sound(5, [routed(:copper, top(0, 2), "eeee"), routed(:tin, top(2, 0), "ssss")])
  expect not is_sound(5, [routed(:tin, top(0, 2), "ee"), routed(:tin, top(2, 0), "ss")])
}

test "a hole blocks both sides" {
  across = routed(:tin, each(top(0, 2), bottom(0, 2)), "eeee")
  expect not is_sound(5, [across, routed(:copper, each(top(2, 2), bottom(2, 2)), "dn")])
}

test "a route may not leave the board, meet itself or jump" {
  expect not is_sound(5, [routed(:tin, top(3, 0), "ee")])
  expect not is_sound(5, [routed(:tin, top(0, 0), each("eswn", "edd"))])
  far = each(top(2, 0), top(1, 1), bottom(1, 0))
  expect not is_sound(5, [Pair { owner: :tin, route: [top(0, 0), far] }])
}

// Copper's pair runs east along row 1, and tin's runs east along row 2.
fn two_lanes() -> Board {
  board_with(6, [routed(:copper, top(1, 1), "eeee"), routed(:tin, top(0, 2), "eeeee")])
}

test "a move across a rival's held route lengthens it" {
  next = two_lanes().after(:copper, on_pair(0, "ss"))
  expect next.pairs[0].copper() == [top(1, 1), top(1, 2), top(1, 3)]
  expect next.pairs[1].copper() == [top(0, 2)] and next.pairs[1].end() == top(5, 2)
  expect next.pairs[1].route != two_lanes().pairs[1].route
}

test "where either player could take the detour, the mover does, in either seat" {
  // The mover's shortest way on is across the rival's held route. Going around costs either one 4.
  seat = each(Seat.all)
  (own, rivals) = (routed(seat, top(1, 2), "nneeess"), routed(seat.rival(), top(3, 1), "ss"))
  board = board_with(6, if seat == :copper { [own, rivals] } else { [rivals, own] })
  expect board.after(seat, on_pair(if seat == :copper { 0 } else { 1 }, "e")).pairs.has(rivals)
}

test "a turn is one to three units of track, or one hole" {
  expect two_lanes().after(:copper, on_pair(0, each("n", "ne", "nee", "d"))).pairs[0].laid > 1
  expect two_lanes()
    .after(:copper, on_pair(0, each("", "eeee", "ed", "de", "dd"))) fails :not_one_turn
}

test "a move is on the player's own pair, and stays on the board" {
  expect two_lanes().after(:copper, on_pair(each(1, 2), "e")) fails :not_your_pair
  expect two_lanes().after(:copper, on_pair(0, each("nn", "ww"))) fails :off_the_board
  expect two_lanes()
    .after(:tin, on_pair(1, "sss"))
    .after(:tin, on_pair(1, "s")) fails :off_the_board
}

test "new copper can't touch a pad, a track or itself" {
  expect two_lanes().after(:copper, on_pair(0, each("ws", "ew", "eew"))) fails :touches_copper
  laid = two_lanes().after(:copper, on_pair(0, "eee"))
  expect laid.after(:tin, on_pair(1, "een")) fails :touches_copper
  expect laid.after(:copper, on_pair(0, "se")) fails :touches_copper
}

test "a track may pass under a track, but not under a hole, and a hole can't come up through one" {
  under = two_lanes().after(:tin, on_pair(1, "d"))
  expect under.after(:tin, on_pair(1, "nee")).pairs[1].tip() == bottom(2, 1)
  expect under.after(:copper, on_pair(0, "d")).after(:tin, on_pair(1, "nee")) fails :touches_copper
  expect under.after(:tin, on_pair(1, "ne")).after(:tin, on_pair(1, "d")) fails :touches_copper
}

test "a track ends at its second pad" {
  nearly = two_lanes().after(:copper, on_pair(0, "eee"))
  expect nearly.after(:copper, on_pair(0, "en")) fails :pair_is_finished
  done = nearly.after(:copper, on_pair(0, each("e", "nes")))
  expect done.pairs[0].is_finished() and not done.has_work_for(:copper)
  expect done.after(:copper, on_pair(0, "n")) fails :pair_is_finished
}

test "a move that would wall in a pair is refused, even the player's own" {
  // The pad in the corner has a pad under it, and another to its south.
  owner = each(Seat.all)
  board = board_with(6, [
    routed(:copper, top(2, 0), "s"),
    routed(owner, top(0, 0), "essss"),
    routed(:tin, bottom(0, 0), "ee"),
    routed(:tin, top(0, 1), "ss"),
  ])

  expect board.after(:copper, on_pair(0, "w")) fails :no_way_to_finish
}

test "advancing stops before a hole, and then drills it" {
  var board = board_with(6, [routed(:tin, top(0, 0), "eeeedssd")])
  for letters in ["eee", "e", "d", "ss", "d"] {
    expect board.advance(0) == on_pair(0, letters)
    board = board.after(:tin, board.advance(0))
  }

  expect board.is_finished()
}
