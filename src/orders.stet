// The moves that a player has left for the service to play on their coming turns.
import ./board { Board, Move, Refusal }
import ./pair { Seat }

pub const max_orders = 50

pub data Dropped { move: Move, why: Refusal }

// Each of a pair's moves goes on from the end of the one before, and the first from its copper.
// `is_due` means that the turn has come, and the service is about to try the first one at once.
pub data Orders {
  moves: List<Move> = [],
  at_once: Bool = false,
  is_due: Bool = false,
  dropped: List<Dropped> = [],
} where not is_due or (at_once and moves.size > 0)

pub spec fn Orders.on(self, pair: Size) -> [Move] { @moves.filter(move => move.pair == pair) }

// This is the first order for its pair.
pub spec fn Orders.has_next(self, move: Move) -> Bool {
  @on(move.pair).size > 0 and @on(move.pair)[0] == move
}

// Each pair has all the orders that it had, or none.
pub spec fn Orders.has_whole_pairs_of(self, was: Orders) -> Bool {
  @at_once == was.at_once and every pair: Size { @on(pair).size == 0 or @on(pair) == was.on(pair) }
}

// What a move leaves of a pair's orders. It uses up its own pair's first, or else cancels that
// pair's, so whatever is left starts where it was meant to.
pub spec fn Orders.rest_on(self, pair: Size, played: Move) -> [Move] {
  if pair != played.pair { return @on(pair) }
  if @has_next(played) { @on(pair)[1..] } else { [] }
}

// Every pair has just what the move leaves it.
pub spec fn Orders.is_exact_rest_of(self, was: Orders, played: Move) -> Bool {
  @at_once == was.at_once and every pair: Size { @on(pair) == was.rest_on(pair, played) }
}

// This says less: a pair may have nothing instead, as when an overdue turn dropped its orders.
pub spec fn Orders.is_partial_rest_of(self, was: Orders, played: Move) -> Bool {
  @at_once == was.at_once and every pair: Size {
    @on(pair).size == 0 or @on(pair) == was.rest_on(pair, played)
  }
}

// The orders that are left once their player has made this move, by hand or by order. If it isn't
// its pair's first order, the pair's others would start from the wrong point, so they all go.
pub fn Orders.after(self, played: Move) -> Orders {
  claim result.is_exact_rest_of(self, played)
  claim result.dropped == @dropped and not result.is_due
  claim result.moves.size <= @moves.size

  var moves = copy @moves
  if moves.find_where(move => move.pair == played.pair) is some(first) and moves[first] == played {
    _ = moves.remove(first)
  } else {
    moves = @moves_without(played.pair)
  }

  Orders { ..self, moves, is_due: false }
}

// The orders as their player's turn begins. One whom the rival has just rerouted gets their day to
// think again.
pub fn Orders.on_new_turn(self, is_rerouted: Bool) -> Orders {
  Orders { ..self, is_due: @at_once and not @moves.is_empty() and not is_rerouted }
}

// The orders that are left once the board has refused this pair's first one.
pub fn Orders.dropping(self, pair: Size, why: Refusal) -> Orders {
  claim result.on(pair).size == 0
  claim every other: Size { other == pair or result.on(other) == @on(other) }
  claim result.at_once == @at_once and not result.is_due

  lost = @moves.filter(move => move.pair == pair)
  Orders {
    ..self,
    moves: @moves_without(pair),
    is_due: false,
    dropped: @dropped + lost.map(move => Dropped { move, why }),
  }
}

fn Orders.moves_without(self, pair: Size) -> List<Move> {
  claim result.size <= @moves.size
  claim every other: Size {
    result.filter(move => move.pair == other) == if other == pair { [] } else { @on(other) }
  } by {
    filters_are_apart(@moves, pair, other)
  }

  @moves.filter(move => move.pair != pair)
}

proof fn filters_are_apart(moves: [Move], gone: Size, other: Size) {
  claim moves.filter(move => move.pair != gone).filter(move => move.pair == other)
    == if other == gone { [] } else { moves.filter(move => move.pair == other) }

  if moves.size > 0 { filters_are_apart(moves[..moves.size - 1], gone, other) }
}

// Orders that have been tried on one turn's board, and the board that they would leave.
pub type Plan {
  pub readonly turn_number: Int,
  pub readonly moves: List<Move>,
  pub readonly board: Board,
}
  claim @moves.size <= 50

pub type BadOrders = too_many | refused(position: Size, why: Refusal)

// Tries the orders in sequence, as if the rival never moved. One that names no pair is none.
pub fn Plan.new(turn_number: Int, take board: Board, seat: Seat, wanted: [Move?]) -> Plan {
  claim (fails BadOrders.too_many) == (wanted.size > 50)
  claim if succeeds {
    result.turn_number == turn_number and result.moves.map(move => some(move)) == wanted
  }

  if wanted.size > max_orders { fail BadOrders.too_many }
  var moves = List<Move>()
  for position, order in wanted {
    move = order else fail BadOrders.refused(position, :not_your_pair)
    board = board.after(seat, move) catch Refusal(why) { fail BadOrders.refused(position, why) }
    moves.push(move)
  }

  Plan { turn_number, moves, board }
}
