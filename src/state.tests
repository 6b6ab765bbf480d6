// These tests break each rule in `State.rules` on purpose, since the routes never do.
import ./deal

// Returns whether the rules let `user_id` replace the game `was` with `now`.
fn is_allowed(user_id: Str, was: Game?, now: Game?) -> Bool {
  var before = State {}, after = State {}, tx = saved_state.fake_tx(user_id, Moment.epoch())
  if was is some(game) {
    before.games.put("g", game)
    after = copy before
    after.games.remove("g")
  }

  if now is some(game) { after.games.put("g", game) }
  saved_state.run_rules(before, after, edit tx)
  tx.broken_rule is none
}

test "only its players can change a game" {
  game = Game("ann", "bo", deal.deal(:small, 1))
  expect is_allowed("bo", none, game) and is_allowed("ann", game, none)
  expect not is_allowed("ann", none, game) and not is_allowed("cy", game, none)
}
