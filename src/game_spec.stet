// The terms that a Game's claims are written in. They never run, and they say the rules afresh on
// purpose, so don't merge one with the code that it checks.
part of game

// Exactly one more move has been played, which is this one, and the turn has passed on.
spec fn Game.follows(self, was: Game, played: Played) -> Bool {
  @copper == was.copper
    and @tin == was.tin
    and was.board.may_lay(played.seat, played.move)
    and @board.is_result_of(was.board, played.move)
    and @history == was.history + [played]
    and @has_passed_turn(played)
    and @has_passed_orders(was, played.seat)
    and (@is_over()
      or @orders_of(played.seat).is_partial_rest_of(was.orders_of(played.seat), played.move))
}

// The mover goes again only if nobody else has a pair to finish.
spec fn Game.has_passed_turn(self, played: Played) -> Bool {
  unfinished = @board.pairs.filter(pair => pair.laid < pair.route.size)
  if unfinished.size == 0 { return @phase is :finished }
  @phase is :playing(turn)
    and @is_turn_of(turn.seat, from: played.at)
    and (turn.seat == played.seat) == unfinished.all(pair => pair.owner == played.seat)
}

// This player has a whole day to move.
spec fn Game.is_turn_of(self, seat: Seat, from: Moment) -> Bool {
  @phase is :playing(turn) and turn.seat == seat and turn.ends == from + 24h
}

// The rival keeps their orders. The next player's first is due if they asked for `at_once`, unless
// the rival's move has rerouted them. A game that's over has no orders.
spec fn Game.has_passed_orders(self, was: Game, mover: Seat) -> Bool {
  :playing(turn) = @phase else return @copper_orders == Orders {} and @tin_orders == Orders {}
  (had, has) = (was.orders_of(mover.rival()), @orders_of(mover.rival()))
  next = @orders_of(turn.seat)
  has.moves == had.moves
    and has.at_once == had.at_once
    and has.dropped == had.dropped
    and next.is_due
      == (next.at_once
        and next.moves.size > 0
        and (turn.seat == mover or @board.has_routes_of(was.board, turn.seat)))
}

// The move went as far as it could along the player's first unfinished pair, and changed no route.
spec fn Game.is_advanced(self, was: Game, played: Played) -> Bool {
  played.move.pair < was.board.pairs.size
    and not was.board.pairs[played.move.pair].is_finished()
    and played.move == was.board.advance(played.move.pair)
    and not was.board.pairs[..played.move.pair].any(pair => is_work_for(pair, played.seat))
    and @board.pairs.size == was.board.pairs.size
    and every i, pair in was.board.pairs { @board.pairs[i].route == pair.route }
}

spec fn is_work_for(pair: Pair, seat: Seat) -> Bool {
  pair.owner == seat and pair.laid < pair.route.size
}

spec fn Game.differs_only_in_phase(self, was: Game) -> Bool {
  @copper == was.copper and @tin == was.tin and @board == was.board and @history == was.history
}

// All is as it was, apart from this player's orders.
pub spec fn Game.differs_only_in_orders(self, was: Game, seat: Seat) -> Bool {
  @differs_only_in_phase(was)
    and @phase == was.phase
    and @orders_of(seat.rival()) == was.orders_of(seat.rival())
}
