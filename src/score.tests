import ./sketch { board_with, routed, top }

fn twin(owner: Seat, start: Point, letters: Str) -> Pair {
  Pair { ..routed(owner, start, letters), is_twin: true }
}

test "a pair scores 50, less 1 for each unit of track and 3 for each hole" {
  board = board_with(6, [routed(:copper, top(0, 0), "eeee"), routed(:tin, top(0, 1), "edeede")])
  expect total(board, :copper) == 46 and total(board, :tin) == 40
  expect leader(board) == :copper
}

test "twins earn 8 only if their tracks are equally long, whatever their holes" {
  for (letters, expected) in [("eeee", 100), ("seen", 100), ("edeede", 94), ("ee", 94)] {
    board = board_with(6, [twin(:tin, top(0, 0), "eeee"), twin(:tin, top(0, 2), letters)])
    expect total(board, :tin) == expected and total(board, :copper) == 0
  }
}

test "matching a rival's twin, or a pair that isn't a twin, earns nothing" {
  board = board_with(6, [
    twin(:copper, top(0, 0), "ee"),
    routed(:copper, top(0, 1), "ee"),
    twin(:tin, top(0, 2), "ee"),
    routed(:tin, top(0, 3), "ee"),
  ])

  expect total(board, each(Seat.all)) == 96 and leader(board) is none
}

// Each player's twins, by their routes.
fn twins_board(coppers: (Str, Str), tins: (Str, Str)) -> Board {
  board_with(8, [
    twin(:copper, top(0, 0), coppers.0),
    twin(:copper, top(0, 2), coppers.1),
    twin(:tin, top(0, 4), tins.0),
    twin(:tin, top(0, 6), tins.1),
  ])
}

test "a level board has equal scores, and both players' twins match or neither's do" {
  expect is_level(twins_board(("eee", "eee"), ("eee", "ese")))
  expect is_level(twins_board(("ee", "eeee"), ("e", "eeeee")))
  expect not is_level(twins_board(("eee", "eee"), ("ee", "ee")))
  expect not is_level(twins_board(("ee", "eeee"), ("ee", "eee")))

  // One player's bonus makes up for longer tracks, and the other still has theirs to gain.
  matched: (Str, Str) = ("eeeeeee", "eeeeeee")
  unmatched: (Str, Str) = ("ee", "eeee")
  for board in [twins_board(matched, unmatched), twins_board(unmatched, matched)] {
    expect leader(board) is none and not is_level(board)
  }
}
