// The moves that a player has left for the service to play on their coming turns.
import ./board { Board, Move, Refusal }
import ./pair { Seat }

pub const max_orders = 50

pub data Dropped { move: Move, why: Refusal }

// Each of a pair's moves goes on from the end of the one before, and the first from its copper.
// `is_due` means that the turn has come, and the service is about to try the first one at once.
pub data Orders {
  moves: List<Move> = [],
  at_once: Bool = false,
  is_due: Bool = false,
  dropped: List<Dropped> = [],
} where not is_due or (at_once and moves.size > 0)

// The orders that are left once their player has made this move, by hand or by order. If it isn't
// its pair's first order, the pair's others would start from the wrong point, so they all go.
pub fn Orders.after(self, played: Move) -> Orders {
  var moves = copy @moves
  if moves.find_where(move => move.pair == played.pair) is some(first) and moves[first] == played {
    _ = moves.remove(first)
  } else {
    moves.retain(move => move.pair != played.pair)
  }

  Orders { ..self, moves, is_due: false }
}

// The orders that are left once the board has refused this pair's first one.
pub fn Orders.dropping(self, pair: Size, why: Refusal) -> Orders {
  lost = @moves.filter(move => move.pair == pair)
  Orders {
    ..self,
    moves: @moves.filter(move => move.pair != pair),
    is_due: false,
    dropped: @dropped + lost.map(move => Dropped { move, why }),
  }
}

// Orders that have been tried on one turn's board, and the board that they would leave.
pub type Plan {
  pub readonly turn_number: Int,
  pub readonly moves: List<Move>,
  pub readonly board: Board,
}
  claim @moves.size <= 50

pub type BadOrders = too_many | refused(position: Size, why: Refusal)

// Tries the orders in sequence, as if the rival never moved. One that names no pair is none.
pub fn Plan.new(turn_number: Int, take board: Board, seat: Seat, wanted: [Move?]) -> Plan {
  if wanted.size > max_orders { fail BadOrders.too_many }
  var moves = List<Move>()
  for position, order in wanted {
    move = order else fail BadOrders.refused(position, :not_your_pair)
    board = board.after(seat, move) catch Refusal(why) { fail BadOrders.refused(position, why) }
    moves.push(move)
  }

  Plan { turn_number, moves, board }
}
