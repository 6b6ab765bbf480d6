// Proves that every game ends. Nothing calls this code.
//
// Each turn lays copper on a point that had none, and a board only has so many points.
import ./board { Board, Move }
import ./game { Game }
import ./grid { Point, Width }
import ./pair { Pair, Seat }

// The most turns that can still be played on a board, which is how many points have no copper.
pub spec fn turns_left(board: Board) -> Int {
  2 * board.width * board.width - board.pairs.sum(pair => pair.laid)
}

pub proof fn turns_left_is_bounded(board: Board) {
  claim 0 <= turns_left(board) <= 2 * board.width * board.width

  spec width = board.width
  copper_is_distinct(width, board.pairs)
  pigeonhole_in_range(
    all_copper(board.pairs),
    point => number_of(point, width),
    0,
    2 * width * width,
  )
}

// However a player moves, there's one turn fewer to go.
pub fn a_move_uses_a_turn(edit game: Game, seat: Seat, number: Int, move: Move, now: Moment) {
  claim if succeeds { 0 <= turns_left(game.board) < turns_left(old game.board) }

  spec was = game.board
  game.play(seat, number, move, now)
  proof copper_uses_turns(was, game.board, move)
}

// An order that's played at once uses a turn too, and one that's held back changes no board.
pub fn an_order_uses_a_turn(edit game: Game, now: Moment) {
  claim if game.history.size > (old game.history).size {
    0 <= turns_left(game.board) < turns_left(old game.board)
  } else {
    game.board == old game.board
  }

  spec was = game
  game.play_due_order(now)
  proof if game.history.size > was.history.size {
    copper_uses_turns(was.board, game.board, game.history[game.history.size - 1].move)
  }
}

// Only an order can need the router, so without one, no part of an overdue turn can go wrong. The
// rival may have any orders.
pub fn a_turn_with_no_orders_never_fails(edit game: Game, now: Moment) fails nothing {
  require game.phase is :playing(turn) and game.orders_of(turn.seat).moves.is_empty()
  claim never panics

  game.play_overdue_turn(now)
}

// If both players walk away, the service finishes the board, at one turn a day.
pub fn an_abandoned_game_ends(edit game: Game) {
  claim if (old game.phase) is :playing(_) { game.phase is :finished }

  days = 2 * game.board.width * game.board.width + 1
  proof turns_left_is_bounded(game.board)
  for day in 0..days {
    invariant if (old game.phase) is :playing(_) { game.phase is :finished | :playing(_) }
    invariant 0 <= turns_left(game.board) < days - day

    :playing(turn) = game.phase else return
    spec was = game.board
    game.play_overdue_turn(turn.ends)

    // An order lays copper just as an advance does, so either one brings the end nearer.
    proof copper_uses_turns(was, game.board, game.history[game.history.size - 1].move)
  }
}

proof fn copper_uses_turns(was: Board, now: Board, move: Move) {
  require move.pair < was.pairs.size and now.is_result_of(was, move)
  claim 0 <= turns_left(now) == turns_left(was) - move.steps.size

  turns_left_is_bounded(now)
  one_pair_grew(was.pairs, now.pairs, move.pair, move.steps.size)
}

proof fn one_pair_grew(was: [Pair], now: [Pair], grown: Int, growth: Int) {
  require was.size == now.size and grown >= 0
  require every i in 0..was.size {
    now[i].laid == was[i].laid + if i == grown { growth } else { 0 }
  }

  claim now.sum(pair => pair.laid)
    == was.sum(pair => pair.laid) + if grown < was.size { growth } else { 0 }

  if was.size > 0 {
    one_pair_grew(was[..was.size - 1], now[..now.size - 1], grown, growth)
  }
}

spec fn all_copper(pairs: [Pair]) -> [Point] {
  claim result.size == pairs.sum(pair => pair.laid)
  claim every point in result {
    any pair in pairs { pair.route.has(point) }
  }

  last = pairs.last() else return []
  all_copper(pairs[..pairs.size - 1]) + last.route[..last.laid]
}

proof fn copper_is_distinct(width: Width, pairs: [Pair]) {
  require board.is_sound(width, pairs)
  claim all_copper(pairs).all_distinct(point => point)
  claim every point in all_copper(pairs) { point.is_within(width) }

  if pairs.size > 0 { copper_is_distinct(width, pairs[..pairs.size - 1]) }
}

spec fn number_of(point: Point, width: Width) -> Int {
  (Int(point.side) * width + point.y) * width + point.x
}
