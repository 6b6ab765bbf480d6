// The rules that `State.rules` names, in the same order. Each takes the State `before` and `after`
// a change, and is followed by its helpers, which judge one game that went from `was` to `now`.
//
// These say the rules afresh, and don't call the code that plays a game, so that a mistake there
// can't hide here too.
part of state

fn only_players_change_games(before: State, after: State, tx: Tx) -> Bool {
  after.games.all_changes(before.games, (_, was, now) => match (was, now) {
    (some(game), _) =>
      game.seat_of(tx.user_id) is not none or is_service_turn(game, tx) or is_order_due(game, tx)
    (none, some(game)) => game.tin == tx.user_id
    (none, none) => true
  })
}

// A change that the service makes has no user.
fn is_service_turn(game: Game, tx: Tx) -> Bool {
  tx.user_id == "" and game.phase is :playing(turn) and turn.ends <= tx.now
}

fn is_order_due(game: Game, tx: Tx) -> Bool {
  :playing(turn) = game.phase else return false
  tx.user_id == "" and game.orders_of(turn.seat).at_once and game.orders_of(turn.seat).is_due
}

fn games_start_fresh(before: State, after: State) -> Bool {
  after.games.all_changes(before.games, (_, was, now) => match (was, now) {
    (none, some(game)) => is_fresh_challenge(game)
    else => true
  })
}

fn is_fresh_challenge(game: Game) -> Bool {
  game.phase is :invited
    and game.copper != game.tin
    and game.history.is_empty()
    and game.orders_of(:copper) == Orders {}
    and game.orders_of(:tin) == Orders {}
    and game.board.pairs.all(pair => pair.laid == 1)
}

// Only a new game is tested, since older versions saved boards that aren't level.
fn games_start_level(before: State, after: State) -> Bool {
  after.games.all_changes(before.games, (_, was, now) => match (was, now) {
    (none, some(game)) => favors_nobody(game.board)
    else => true
  })
}

// The scores are equal, and so are the twins' bonuses within them.
fn favors_nobody(board: Board) -> Bool {
  score.total(board, :copper) == score.total(board, :tin)
    and score.has_matching_twins(board, :copper) == score.has_matching_twins(board, :tin)
}

// Only a new game is tested, since a member keeps any more that an older version let them send.
fn challenges_are_limited(before: State, after: State) -> Bool {
  after.games.all_changes(before.games, (_, was, now) => match (was, now) {
    (none, some(game)) => after.games.count_by(it => it.challenge_from, game.tin) <= 30
    else => true
  })
}

// Proves that the index which that rule counts by has the right games. Nothing calls this.
pub fn only_my_unanswered_challenges_count(state: State, member_id: Str, id: Str) -> Bool {
  claim result
    == (state.games.row(id) is some(game) and game.phase is :invited and game.tin == member_id)

  state.games.all_with_key(it => it.challenge_from, member_id).keys().has(id)
}

fn games_stay_on_record(before: State, after: State) -> Bool {
  after.games.all_changes(before.games, (_, was, now) => match (was, now) {
    (some(game), some(next)) =>
      next.copper == game.copper and next.tin == game.tin and next.history.starts_with(game.history)
    (some(game), none) => game.phase is :invited
    (none, _) => true
  })
}

fn phases_change_fairly(before: State, after: State, tx: Tx) -> Bool {
  after.games.all_changes(before.games, (_, was, now) => match (was, now) {
    (some(game), some(next)) if has_new_moves(game, next) => is_turn_passed(game, next, tx)
    (some(game), some(next)) => is_phase_chosen(game, next, tx)
    else => true
  })
}

fn has_new_moves(was: Game, now: Game) -> Bool { now.history.size > was.history.size }

// After a move the rival has a whole day, or the mover does if the rival has nothing left to lay.
fn is_turn_passed(was: Game, now: Game, tx: Tx) -> Bool {
  :playing(taken) = was.phase else return false
  match now.phase {
    :playing(turn) => turn.ends == tx.now + 24h
      and (turn.seat != taken.seat or not now.board.has_work_for(taken.seat.rival()))
    :finished => true  // A Game can't be finished unless its board is.
    :invited | :resigned(_) => false
  }
}

// Without a move, a turn and its deadline stay as they are, unless a player accepts or resigns.
fn is_phase_chosen(was: Game, now: Game, tx: Tx) -> Bool {
  match (was.phase, now.phase) {
    (:invited, :playing(turn)) =>
      tx.user_id == was.copper and turn.seat == :copper and turn.ends == tx.now + 24h
    (:playing(_), :resigned(:copper)) => tx.user_id == was.copper
    (:playing(_), :resigned(:tin)) => tx.user_id == was.tin
    else => now.phase == was.phase
  }
}

fn moves_are_in_turn(before: State, after: State, tx: Tx) -> Bool {
  after.games.all_changes(before.games, (_, was, now) => match (was, now) {
    (some(game), some(next)) if has_new_moves(game, next) => is_turn_taken(game, next, tx)
    else => true
  })
}

// There's one new move, which says truly whose it is, who played it and when.
fn is_turn_taken(was: Game, now: Game, tx: Tx) -> Bool {
  :playing(turn) = was.phase else return false
  [played] = now.history[was.history.size..] else return false
  player = if turn.seat == :copper { was.copper[..] } else { was.tin[..] }
  played.seat == turn.seat
    and played.at == tx.now
    and if played.by_service {
      is_service_turn(was, tx) or (played.by_order and is_order_due(was, tx))
    } else {
      tx.user_id == player and not played.by_order
    }
}

fn boards_follow_moves(before: State, after: State) -> Bool {
  after.games.all_changes(before.games, (_, was, now) => match (was, now) {
    (some(game), some(next)) if has_new_moves(game, next) =>
      is_laid_as_played(game.board, next.board, next.history[game.history.size])
    (some(game), some(next)) => next.board == game.board
    else => true
  })
}

// The board has gained one turn's copper on one of the mover's pairs, just as the move says.
fn is_laid_as_played(was: Board, now: Board, played: Played) -> Bool {
  Move { pair: moved, steps } = played.move
  moved < was.pairs.size
    and was.pairs[moved].owner == played.seat
    and (steps == [:drill] or (1 <= steps.size <= 3 and not steps.has(:drill)))
    and now.width == was.width
    and now.pairs.size == was.pairs.size
    and every i in 0..was.pairs.size {
      has_gained(was.pairs[i], now.pairs[i], if i == moved { steps[..] } else { [] })
        and (not played.by_service or played.by_order or now.pairs[i].route == was.pairs[i].route)
    }
}

fn has_gained(was: Pair, now: Pair, steps: [Step]) -> Bool {
  now.owner == was.owner
    and now.is_twin == was.is_twin
    and now.route.last() == was.route.last()
    and now.laid - was.laid == steps.size
    and now.route.starts_with(was.route[..was.laid])
    and every i in 0..steps.size {
      now.route[was.laid + i - 1].after(steps[i]) == now.route[was.laid + i]
    }
}

fn service_follows_orders(before: State, after: State) -> Bool {
  after.games.all_changes(before.games, (_, was, now) => match (was, now) {
    (some(game), some(next)) if has_new_moves(game, next) =>
      is_as_ordered(game, next, next.history[game.history.size])
    else => true
  })
}

// A move by order was the next for its pair, and the service advances only once none is left.
fn is_as_ordered(was: Game, now: Game, played: Played) -> Bool {
  if played.by_order {
    moves_on(was.orders_of(played.seat), played.move.pair).first() == played.move
  } else {
    not played.by_service or now.orders_of(played.seat).moves.is_empty()
  }
}

fn orders_are_kept(before: State, after: State, tx: Tx) -> Bool {
  after.games.all_changes(before.games, (_, was, now) => match (was, now) {
    (some(game), some(next)) =>
      are_orders_kept(game, next, :copper, tx) and are_orders_kept(game, next, :tin, tx)
    else => true
  })
}

// Unless their player leaves new ones, orders change only with that player's move. A pair then
// loses all of its orders, or just the one that was played, so the rest start where they did.
fn are_orders_kept(was: Game, now: Game, seat: Seat, tx: Tx) -> Bool {
  (had, has) = (was.orders_of(seat), now.orders_of(seat))
  if now.is_over() { return has == Orders {} }
  if not has_new_moves(was, now) and tx.user_id == was.player(seat) { return true }
  if has.at_once != had.at_once { return false }
  if now.history.get(was.history.size) is some(played) and played.seat == seat {
    has.moves.all(order => is_still_in_step(had, has, order.pair, played.move))
  } else {
    has.moves == had.moves and has.dropped == had.dropped
  }
}

fn is_still_in_step(had: Orders, has: Orders, pair: Size, played: Move) -> Bool {
  claim if has.is_partial_rest_of(had, played) and has.moves.any(move => move.pair == pair) {
    result
  }

  (before, left) = (moves_on(had, pair), moves_on(has, pair))
  if pair != played.pair { return before == left }
  before.size > 0 and before[0] == played and before[1..] == left
}

fn moves_on(orders: Orders, pair: Size) -> List<Move> {
  claim result == orders.on(pair)

  orders.moves.filter(move => move.pair == pair)
}

fn orders_fall_due_fairly(before: State, after: State) -> Bool {
  after.games.all_changes(before.games, (_, was, now) => match (was, now) {
    (some(game), some(next)) => is_fairly_due(game, next)
    else => true
  })
}

// An order falls due only as a move brings its player's turn, and not if a rival's rerouted them.
fn is_fairly_due(was: Game, now: Game) -> Bool {
  :playing(turn) = now.phase else return true
  if not now.orders_of(turn.seat).is_due { return true }
  played = now.history.get(was.history.size)
    else return now.orders_of(turn.seat) == was.orders_of(turn.seat)
  played.seat == turn.seat or every i, pair in was.board.pairs {
    pair.owner != turn.seat or (i < now.board.pairs.size and now.board.pairs[i].route == pair.route)
  }
}

fn games_stay_over(before: State, after: State) -> Bool {
  after.games.all_old_rows(before.games, game => not game.is_over())
}
