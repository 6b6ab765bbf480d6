// Scores. Until a board is finished, they say what it would score if every held route were laid.
import ./board { Board }
import ./grid { Point, hole_cost, track_cost }
import ./pair { Pair, Seat }

const points_per_pair = 50
const twin_bonus = 8

pub fn holes(pair: Pair) -> Int {
  claim result == count_steps(pair.route, is_hole: true)
  claim pair.route.size - 1 - result == count_steps(pair.route, is_hole: false)

  var count = 0
  for i in 1..pair.route.size {
    if pair.route[i].side != pair.route[i - 1].side { count += 1 }
  }

  count
}

// Holes have no length.
pub fn length(pair: Pair) -> Int {
  claim result == count_steps(pair.route, is_hole: false)

  pair.route.size - 1 - holes(pair)
}

pub fn points_for(pair: Pair) -> Int {
  claim result == worth(pair)

  points_per_pair - track_cost * length(pair) - hole_cost * holes(pair)
}

pub fn has_matching_twins(board: Board, seat: Seat) -> Bool {
  claim result == twins_match(board.pairs.filter(pair => pair.owner == seat and pair.is_twin))

  twins = board.pairs.filter(pair => pair.owner == seat and pair.is_twin)
  twins.size == 2 and length(twins[0]) == length(twins[1])
}

pub fn total(board: Board, seat: Seat) -> Int {
  claim result
    == board.pairs.sum(pair => if pair.owner == seat { worth(pair) } else { 0 })
      + if has_matching_twins(board, seat) { 8 } else { 0 }

  bonus = if has_matching_twins(board, seat) { twin_bonus } else { 0 }
  board.pairs.filter(pair => pair.owner == seat).sum(points_for) + bonus
}

// It's none for a draw.
pub fn leader(board: Board) -> Seat? {
  claim every seat: Seat {
    (result == seat) == (total(board, seat) > total(board, seat.rival()))
  }

  (copper, tin) = (total(board, :copper), total(board, :tin))
  if copper > tin { :copper } else if tin > copper { :tin } else { none }
}

// Neither player is ahead, and neither is alone in having the twins' bonus still to gain.
pub fn is_level(board: Board) -> Bool {
  total(board, :copper) == total(board, :tin)
    and has_matching_twins(board, :copper) == has_matching_twins(board, :tin)
}

// How many of a route's steps are holes, or how many aren't.
spec fn count_steps(route: [Point], is_hole: Bool) -> Int {
  if route.size < 2 { return 0 }
  last = route.size - 1
  changes_side = route[last].side != route[last - 1].side
  count_steps(route[..last], is_hole) + if changes_side == is_hole { 1 } else { 0 }
}

spec fn worth(pair: Pair) -> Int {
  50 - count_steps(pair.route, is_hole: false) - 3 * count_steps(pair.route, is_hole: true)
}

spec fn twins_match(twins: [Pair]) -> Bool {
  twins.size == 2
    and count_steps(twins[0].route, is_hole: false) == count_steps(twins[1].route, is_hole: false)
}
