// These tests break each rule in `State.rules` on purpose, since the routes never do.
import ./deal

// Returns whether the rules let `user_id` replace the game `was` with `now`.
fn is_allowed(user_id: Str, was: Game?, now: Game?) -> Bool {
  var before = State {}, after = State {}, tx = saved_state.fake_tx(user_id, Moment.epoch())
  if was is some(game) {
    before.games.put("g", game)
    after = copy before
    after.games.remove("g")
  }

  if now is some(game) { after.games.put("g", game) }
  saved_state.run_rules(before, after, edit tx)
  tx.broken_rule is none
}

fn invited() -> Game { Game("ann", "bo", deal.deal(:small, 1)) }

// The game after it's accepted, and this many turns have been played.
fn after_turns(turns: Int) -> Game {
  var game = invited()
  game.accept(:copper, Moment.epoch())
  while game.history.size < turns and game.phase is :playing(turn) {
    pair = game.board.pairs.find_where(pair => pair.owner == turn.seat and not pair.is_finished())
      else panic("the player to move has work")
    game.play(turn.seat, game.turn_number(), game.board.advance(pair), Moment.epoch())
  }

  game
}

test "only its players can change a game" {
  expect is_allowed("bo", none, invited()) and is_allowed("ann", invited(), after_turns(0))
  expect not is_allowed("ann", none, invited()) and not is_allowed("cy", invited(), none)
}

test "a board changes only by a turn of the player to move" {
  expect is_allowed("ann", after_turns(0), after_turns(1))
  expect not is_allowed("bo", after_turns(0), after_turns(1))
  expect not is_allowed("ann", after_turns(0), after_turns(2))
  expect not is_allowed("ann", invited(), after_turns(1))
}

test "a game that's over never changes" {
  expect after_turns(999).is_over() and not is_allowed("ann", after_turns(999), none)
}
