// Each player's orders within a game. service_turns.stet plays them.
part of game

pub fn Game.orders_of(self, seat: Seat) -> read Orders {
  if seat == :copper { @copper_orders } else { @tin_orders }
}

// Tries a player's orders on the board as it is. It may be either player's turn.
pub fn Game.plan(self, seat: Seat, turn_number: Int, wanted: [Move?]) -> Plan {
  @check_turn_number(turn_number)
  Plan(turn_number, @board, seat, wanted)
}

// The plan still fits the board if it's for this turn, since only a move changes a board.
pub fn Game.leave_orders(edit self, seat: Seat, plan: Plan, at_once: Bool) {
  claim succeeds == (@phase is :playing(_) and plan.turn_number == @history.size + 1)
  claim @differs_only_in_orders(old self, seat)
  claim @orders_of(seat)
    == if succeeds { Orders { moves: plan.moves, at_once } } else { (old self).orders_of(seat) }

  @check_turn_number(plan.turn_number)
  @set_orders(seat, Orders { moves: plan.moves, at_once })
}

// Brings the orders up to date for a move that's about to leave `board`, and give `next` the turn.
fn Game.pass_orders(edit self, played: Played, board: Board, next: Seat) {
  @set_orders(played.seat, @orders_of(played.seat).after(played.move))
  is_rerouted = next != played.seat and not board.has_routes_of(@board, next)
  @set_orders(next, @orders_of(next).on_new_turn(is_rerouted))
}

fn Game.set_orders(edit self, seat: Seat, take orders: Orders) {
  if seat == :copper { @copper_orders = orders } else { @tin_orders = orders }
}

fn Game.forget_orders(edit self) {
  @copper_orders = Orders {}
  @tin_orders = Orders {}
}
