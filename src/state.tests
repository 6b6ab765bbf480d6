// These tests break each rule in `State.rules` on purpose, since the routes never do.
import ./deal

// Returns whether the rules let `user_id` replace the game `was` with `now`.
fn is_allowed(user_id: Str, was: Game?, now: Game?, elapsed: Duration = 0s) -> Bool {
  var before = State {}
  var after = State {}
  var tx = saved_state.fake_tx(user_id, Moment.epoch() + elapsed)
  if was is some(game) {
    before.games.put("g", game)
    after = copy before
    after.games.remove("g")
  }

  if now is some(game) { after.games.put("g", game) }
  saved_state.run_rules(before, after, edit tx)
  tx.broken_rule is none
}

fn invited() -> Game { Game("ann", "bo", deal.deal(:small, 1)) }

// The game after it's accepted, and this many turns have been played.
fn after_turns(turns: Int) -> Game {
  var game = invited()
  game.accept(:copper, Moment.epoch())
  while game.history.size < turns and game.phase is :playing(turn) {
    pair = game.board.pairs.find_where(pair => pair.owner == turn.seat and not pair.is_finished())
      else panic("the player to move has work")
    game.play(turn.seat, game.turn_number(), game.board.advance(pair), Moment.epoch())
  }

  game
}

test "only its players can change a game" {
  expect is_allowed("bo", none, invited()) and is_allowed("ann", invited(), after_turns(0))
  expect not is_allowed("ann", none, invited()) and not is_allowed("cy", invited(), none)
}

test "a board changes one turn at a time, and in turn" {
  expect is_allowed("ann", after_turns(0), after_turns(1))
  expect not is_allowed("bo", after_turns(0), after_turns(1))
  expect not is_allowed("ann", after_turns(0), after_turns(2))
  expect not is_allowed("ann", invited(), after_turns(1))
}

test "a game that's over never changes" {
  expect after_turns(999).is_over() and not is_allowed("ann", after_turns(999), none)
}

test "only the service can take a player's turn, and only once it's overdue" {
  expect is_allowed("", after_turns(0), after_turns(1), 24h)
  expect not is_allowed("", after_turns(0), after_turns(1), 24h - 1ms)
  expect not is_allowed(each("bo", "cy"), after_turns(0), after_turns(1), 24h)
}

test "a member can start 2,000 games, and can still be challenged after that" {
  var state = State {}, bo = saved_state.fake_tx("bo", Moment.epoch())
  board = invited().board
  for i in 1..2_000 { state.games.insert("{i}", Game("rival {i}", "bo", board)) }
  _ = state.challenge(edit bo, "cy", board)
  expect state.challenge(edit bo, "ann", board) fails error.Error { status: 409, .. }
  var ann = saved_state.fake_tx("ann", Moment.epoch() + 1s)  // Ids come from the time.
  expect state.challenge(edit ann, "bo", board).seat == :tin
}
