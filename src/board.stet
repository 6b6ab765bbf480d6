// A board, which always has a complete route for every pair.
part moves

import server/store
import ./grid { Point, Step, Width }
import ./pair { Pair, Seat, is_one_turn }
import ./router { Job }

pub type Board { pub readonly width: Width, pub readonly pairs: List<Pair> }
  claim is_sound(@width, @pairs)

pub Board is store.Row

// Whether all of these routes could be laid together.
pub fn is_sound(width: Width, pairs: [Pair]) -> Bool {
  (pairs.all(pair => pair.is_well_routed(width)))
    and (every i in 0..pairs.size {
      every j in 0..pairs.size { i == j or pairs[i].is_clear_of(pairs[j]) }
    })
}

// Returns none unless the routes are sound.
pub fn Board.of(width: Width, take pairs: List<Pair>) -> Board? {
  if is_sound(width, pairs) { Board { width, pairs } } else { none }
}

pub fn Board.has_work_for(self, seat: Seat) -> Bool {
  @pairs.any(pair => pair.owner == seat and not pair.is_finished())
}

// Whether each of this player's pairs has the route that it had on the board `was`.
pub fn Board.has_routes_of(self, was: Board, seat: Seat) -> Bool {
  @pairs.size == was.pairs.size and every i in 0..was.pairs.size {
    was.pairs[i].owner != seat or @pairs[i].route == was.pairs[i].route
  }
}

pub fn Board.is_finished(self) -> Bool { @pairs.all(pair => pair.is_finished()) }

// No pair has copper, a pad or a held route where another has, or on either side of its holes.
pub proof fn pairs_never_touch(board: Board, one: Size, other: Size, at: Size, point: Point) {
  require one < board.pairs.size and other < board.pairs.size and one != other
  require at < board.pairs[one].route.size and board.pairs[other].route.has(point)

  spec route = board.pairs[one].route
  claim point != route[at]
  claim if at > 0 and route[at - 1].side != route[at].side {
    point.x != route[at].x or point.y != route[at].y
  }
}

// Each route stays on the board, never meets itself, and goes one step or one hole at a time.
pub proof fn routes_are_unbroken(board: Board, pair: Size, at: Size) {
  require pair < board.pairs.size and 1 <= at < board.pairs[pair].route.size

  spec route = board.pairs[pair].route
  spec from = route[at - 1]
  spec to = route[at]
  claim (to.x - from.x).abs() + (to.y - from.y).abs() + (if to.side == from.side { 0 } else { 1 })
    == 1
  claim max(from.x, to.x) < board.width and max(from.y, to.y) < board.width
  claim not route[..at].has(to)
}
