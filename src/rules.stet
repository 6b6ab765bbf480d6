// What `State.rules` asks of a change to one game, which went from `was` to `now`.
//
// These say the rules afresh, and don't call the code that plays a game, so that a mistake there
// can't hide here too.
part of state

// A change that the service makes has no user.
fn is_service_turn(game: Game, tx: Tx) -> Bool {
  tx.user_id == "" and game.phase is :playing(turn) and turn.ends <= tx.now
}

fn is_fresh_challenge(game: Game) -> Bool {
  game.phase is :invited
    and game.copper != game.tin
    and game.history.is_empty()
    and game.board.pairs.all(pair => pair.laid == 1)
}

fn has_new_moves(was: Game, now: Game) -> Bool { now.history.size > was.history.size }

fn is_turn_taken(was: Game, now: Game, tx: Tx) -> Bool {
  :playing(turn) = was.phase else return false
  now.history.size == was.history.size + 1
    and (tx.user_id == was.player(turn.seat) or is_service_turn(was, tx))
}

// Without a move, a turn and its deadline stay as they are, unless a player accepts or resigns.
fn is_phase_chosen(was: Game, now: Game, tx: Tx) -> Bool {
  match (was.phase, now.phase) {
    (:invited, :playing(turn)) =>
      tx.user_id == was.copper and turn.seat == :copper and turn.ends == tx.now + 24h
    (:playing(_), :resigned(:copper)) => tx.user_id == was.copper
    (:playing(_), :resigned(:tin)) => tx.user_id == was.tin
    else => now.phase == was.phase
  }
}

// After a move the rival has a whole day, or the mover does if the rival has nothing left to lay.
fn is_turn_passed(was: Game, now: Game, tx: Tx) -> Bool {
  :playing(taken) = was.phase else return false
  match now.phase {
    :playing(turn) => turn.ends == tx.now + 24h
      and (turn.seat != taken.seat or not now.board.has_work_for(taken.seat.rival()))
    :finished => true  // A Game can't be finished unless its board is.
    :invited | :resigned(_) => false
  }
}
