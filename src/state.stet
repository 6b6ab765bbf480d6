// The stored games, and the rules that every change to them follows.
import server/saved_state { Tx }
import server/store
import ./board { Board }
import ./game { Game }

// The table is private, so that routes reach a game only through this module.
pub type State { games: store.Table<Text, Game> = store.Table() }
pub State is store.Tables

pub const database = saved_state.Database<State>.new()

pub State is saved_state.Stored {
  keeps_members = true

  fn rules(before: State, after: State, edit tx: Tx) {
    State { games } = after

    by_a_player = games.all_changes(before.games, (_, was, now) => match (was, now) {
      (some(game), _) => game.seat_of(tx.user_id) is not none
      (none, some(game)) => game.tin == tx.user_id
      (none, none) => true
    })

    tx.guard_rule("only its players can change a game", by_a_player)
  }
}

// Returns the new game's id.
pub fn State.challenge(edit self, edit tx: Tx, rival_id: Str, take board: Board) -> Text {
  id = tx.new_id()
  @games.insert(id, Game(copper: rival_id, tin: tx.user_id, board: board))
  id
}
