// Proves which of a member's four lists has each game. Nothing calls this code.
part of state

// A game is in just the list that it names to each player, and in none of anyone else's. Its
// players are never the same member, since `State.rules` refuses that.
pub fn each_game_is_in_its_own_list(
  state: State,
  member_id: Str,
  id: Str,
  list: WaitingFor,
) -> Bool {
  claim if state.games.row(id) is some(game) and game.copper != game.tin {
    result == (game.seat_of(member_id) is some(seat) and game.waiting_for(seat) == list)
  }

  state.list_of(member_id, list).reversed().keys().has(id)
}

pub fn no_game_that_needs_me_is_missed(state: State, member_id: Str, id: Str) -> Bool {
  claim result

  game = state.games.get(id) else return true
  not needs(game, member_id) or state.list_of(member_id, :you).reversed().keys().has(id)
}

// This doesn't call `waiting_for`, or a mistake there would change the rule along with the code. It
// asks the board what the first order would really get.
inline fn needs(game: Game, member_id: Str) -> Bool {
  match game.phase {
    :invited => game.copper == member_id
    :playing(turn) if game.player(turn.seat) == member_id => {
      first = game.orders_of(turn.seat).moves.first() else return true
      _ = game.board.after(turn.seat, first) catch why { return why == :touches_copper }
      false
    }
    :playing(_) | :finished | :resigned(_) => false
  }
}
