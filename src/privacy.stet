// Proves that looking up a game gives away nothing about other people's. Nothing calls this code.
part of state

type Lookup = found(Seated) | refused(error.Error)

fn look_up(state: State, caller: SignedIn<Text>, id: Str) -> Lookup {
  :found(state.game_for(caller, id) catch refusal { return :refused(refusal) })
}

// Adding, changing or removing a game between two other members makes no difference to what the
// caller gets for any id, even that game's own, and even if it's a refusal.
pub fn strangers_game_is_hidden(
  edit state: State,
  caller: SignedIn<Text>,
  asked_id: Str,
  changed_id: Str,
  changed: Game?,
) -> ProofOnly<Bool> fails nothing {
  claim result

  if is_played_by(state.games.get(changed_id), caller.id) or is_played_by(changed, caller.id) {
    return proof_only(true)
  }

  before = look_up(state, caller, asked_id)
  if changed is some(game) {
    state.games.put(changed_id, game)
  } else {
    state.games.remove(changed_id)
  }

  proof_only(identical(before, look_up(state, caller, asked_id)))
}

// This doesn't call `seat_of`, or a mistake there would change the rule along with the code.
fn is_played_by(game: Game?, member_id: Str) -> Bool {
  game is some(it) and (it.copper == member_id or it.tin == member_id)
}
