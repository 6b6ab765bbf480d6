// What `State.rules` asks of a change to one game, which went from `was` to `now`.
//
// These say the rules afresh, and don't call the code that plays a game, so that a mistake there
// can't hide here too.
part of state

// A change that the service makes has no user.
fn is_service_turn(game: Game, tx: Tx) -> Bool {
  tx.user_id == "" and game.phase is :playing(turn) and turn.ends <= tx.now
}

fn is_order_due(game: Game, tx: Tx) -> Bool {
  :playing(turn) = game.phase else return false
  tx.user_id == "" and game.orders_of(turn.seat).at_once and game.orders_of(turn.seat).is_due
}

fn is_fresh_challenge(game: Game) -> Bool {
  game.phase is :invited
    and game.copper != game.tin
    and game.history.is_empty()
    and game.orders_of(:copper) == Orders {}
    and game.orders_of(:tin) == Orders {}
    and game.board.pairs.all(pair => pair.laid == 1)
}

// The scores are equal, and so are the twins' bonuses within them.
fn favors_nobody(board: Board) -> Bool {
  score.total(board, :copper) == score.total(board, :tin)
    and score.has_matching_twins(board, :copper) == score.has_matching_twins(board, :tin)
}

fn has_new_moves(was: Game, now: Game) -> Bool { now.history.size > was.history.size }

// There's one new move, which says truly whose it is, who played it and when.
fn is_turn_taken(was: Game, now: Game, tx: Tx) -> Bool {
  :playing(turn) = was.phase else return false
  [played] = now.history[was.history.size..] else return false
  player = if turn.seat == :copper { was.copper[..] } else { was.tin[..] }
  played.seat == turn.seat
    and played.at == tx.now
    and if played.by_service {
      is_service_turn(was, tx) or (played.by_order and is_order_due(was, tx))
    } else {
      tx.user_id == player and not played.by_order
    }
}

// The board has gained one turn's copper on one of the mover's pairs, just as the move says.
fn is_laid_as_played(was: Board, now: Board, played: Played) -> Bool {
  Move { pair: moved, steps } = played.move
  moved < was.pairs.size
    and was.pairs[moved].owner == played.seat
    and (steps == [:drill] or (1 <= steps.size <= 3 and not steps.has(:drill)))
    and now.width == was.width
    and now.pairs.size == was.pairs.size
    and every i in 0..was.pairs.size {
      has_gained(was.pairs[i], now.pairs[i], if i == moved { steps[..] } else { [] })
        and (not played.by_service or played.by_order or now.pairs[i].route == was.pairs[i].route)
    }
}

fn has_gained(was: Pair, now: Pair, steps: [Step]) -> Bool {
  now.owner == was.owner
    and now.is_twin == was.is_twin
    and now.route.last() == was.route.last()
    and now.laid - was.laid == steps.size
    and now.route.starts_with(was.route[..was.laid])
    and every i in 0..steps.size {
      now.route[was.laid + i - 1].after(steps[i]) == now.route[was.laid + i]
    }
}

// Without a move, a turn and its deadline stay as they are, unless a player accepts or resigns.
fn is_phase_chosen(was: Game, now: Game, tx: Tx) -> Bool {
  match (was.phase, now.phase) {
    (:invited, :playing(turn)) =>
      tx.user_id == was.copper and turn.seat == :copper and turn.ends == tx.now + 24h
    (:playing(_), :resigned(:copper)) => tx.user_id == was.copper
    (:playing(_), :resigned(:tin)) => tx.user_id == was.tin
    else => now.phase == was.phase
  }
}

// After a move the rival has a whole day, or the mover does if the rival has nothing left to lay.
fn is_turn_passed(was: Game, now: Game, tx: Tx) -> Bool {
  :playing(taken) = was.phase else return false
  match now.phase {
    :playing(turn) => turn.ends == tx.now + 24h
      and (turn.seat != taken.seat or not now.board.has_work_for(taken.seat.rival()))
    :finished => true  // A Game can't be finished unless its board is.
    :invited | :resigned(_) => false
  }
}

// A move by order was the next for its pair, and the service advances only once none is left.
fn is_as_ordered(was: Game, now: Game, played: Played) -> Bool {
  if played.by_order {
    moves_on(was.orders_of(played.seat), played.move.pair).first() == played.move
  } else {
    not played.by_service or now.orders_of(played.seat).moves.is_empty()
  }
}

// Unless their player leaves new ones, orders change only with that player's move. A pair then
// loses all of its orders, or just the one that was played, so the rest start where they did.
fn are_orders_kept(was: Game, now: Game, seat: Seat, tx: Tx) -> Bool {
  (had, has) = (was.orders_of(seat), now.orders_of(seat))
  if now.is_over() { return has == Orders {} }
  if not has_new_moves(was, now) and tx.user_id == was.player(seat) { return true }
  if has.at_once != had.at_once { return false }
  if now.history.get(was.history.size) is some(played) and played.seat == seat {
    has.moves.all(order => is_still_in_step(had, has, order.pair, played.move))
  } else {
    has.moves == had.moves and has.dropped == had.dropped
  }
}

fn is_still_in_step(had: Orders, has: Orders, pair: Size, played: Move) -> Bool {
  claim if has.is_rest_of(had, played) and has.moves.any(move => move.pair == pair) { result }

  (before, left) = (moves_on(had, pair), moves_on(has, pair))
  if pair != played.pair { return before == left }
  before.size > 0 and before[0] == played and before[1..] == left
}

fn moves_on(orders: Orders, pair: Size) -> List<Move> {
  claim result == orders.on(pair)

  orders.moves.filter(move => move.pair == pair)
}

// An order falls due only as a move brings its player's turn, and not if a rival's rerouted them.
fn is_fairly_due(was: Game, now: Game) -> Bool {
  :playing(turn) = now.phase else return true
  if not now.orders_of(turn.seat).is_due { return true }
  played = now.history.get(was.history.size)
    else return now.orders_of(turn.seat) == was.orders_of(turn.seat)
  played.seat == turn.seat or every i, pair in was.board.pairs {
    pair.owner != turn.seat or (i < now.board.pairs.size and now.board.pairs[i].route == pair.route)
  }
}
