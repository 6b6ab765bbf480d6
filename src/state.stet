// The stored games, and the rules that every change to them follows.
part lists, privacy, rules

import error
import system
import server/http { SignedIn }
import server/jobs
import server/saved_state { Tx }
import server/store
import ./board { Board, Move }
import ./game { Game, OutOfTurn, Played, WaitingFor }
import ./grid { Step }
import ./orders { Orders, Plan }
import ./pair { Pair, Seat }
import ./score

// A member starts a game by sending a challenge, which is a game that hasn't been accepted yet.
const max_games = 2_000    // that one member has started
const max_challenges = 30  // that one member has sent, and that are still waiting

data GameIndexes {
  player: store.Index<Text>,
  player_list: store.Index<(Text, Text)>,  // By player, and the `waiting_for` that they're shown.
  started_by: store.Index<Text>,

  // Both of these hold the challenges. The first also keeps a member to one for each rival.
  challenge_from_to: store.Index<(Text, Text)>,
  challenge_from: store.Index<Text>,

  due: store.Due,
}

GameIndexes is store.Indexes<Text, Game> {
  fn add_keys(edit self, _id: Text, game: Game) {
    @player.add(game.copper)
    @player.add(game.tin)
    @player_list.add((game.copper, game.waiting_for(:copper).name))
    @player_list.add((game.tin, game.waiting_for(:tin).name))
    @started_by.add(game.tin)
    if game.phase is :invited {
      @challenge_from_to.add_unique((game.tin, game.copper))
      @challenge_from.add(game.tin)
    }

    @due.add(game.due_at())
  }
}

// The table is private, so that routes reach a game only through this module.
pub type State { games: store.Table<Text, Game, store.InMemory, GameIndexes> = store.Table() }
pub State is store.Tables

pub const database = saved_state.Database<State>.new()

pub State is saved_state.Stored {
  keeps_members = true

  // Each rule is a function in rules.stet. A change that broke one would save nothing, and the
  // `proved require` shows that no route or job makes such a change.
  fn rules(before: State, after: State, edit tx: Tx) {
    by_players = tx.keeps_rule(
      "only its players can change a game, until a turn or an order is due",
      only_players_change_games(before, after, tx),
    )
    proved require by_players

    fresh = tx.keeps_rule(
      "a game begins as a challenge, on a bare board",
      games_start_fresh(before, after),
    )
    proved require fresh

    level = tx.keeps_rule("a new game starts level", games_start_level(before, after))
    proved require level

    few_waiting = tx.keeps_rule(
      "no new challenge leaves its sender with over 30 waiting",
      challenges_are_limited(before, after),
    )
    proved require few_waiting

    on_record = tx.keeps_rule(
      "a game, its players and its moves stay on record",
      games_stay_on_record(before, after),
    )
    proved require on_record

    fair_phase = tx.keeps_rule(
      "a turn lasts until a move, a resignation or its deadline",
      phases_change_fairly(before, after, tx),
    )
    proved require fair_phase

    in_turn = tx.keeps_rule(
      "moves are played one at a time, and in turn",
      moves_are_in_turn(before, after, tx),
    )
    proved require in_turn

    as_played = tx.keeps_rule(
      "a board changes only by the move that's recorded",
      boards_follow_moves(before, after),
    )
    proved require as_played

    as_ordered = tx.keeps_rule(
      "the service plays a pair's next order, or advances if none is left",
      service_follows_orders(before, after),
    )
    proved require as_ordered

    own_orders = tx.keeps_rule(
      "orders come from their player, and keep their starting points",
      orders_are_kept(before, after, tx),
    )
    proved require own_orders

    fairly_due = tx.keeps_rule(
      "an order falls due only with a new turn, and no rerouting",
      orders_fall_due_fairly(before, after),
    )
    proved require fairly_due

    stays_over = tx.keeps_rule("a game that's over never changes", games_stay_over(before, after))
    proved require stays_over
  }
}

// A game, and the seat of the member who asked for it.
pub data Seated { id: Text, game: Game, seat: Seat }

pub fn State.game_for(self, caller: SignedIn<Text>, id: Str) -> Seated { @seated(caller.id, id) }

// The caller's games, newest first. That's all of them, unless `waiting_for` picks one list.
pub fn State.games_of(
  self,
  caller: SignedIn<Text>,
  waiting_for: WaitingFor?,
  cursor: Str,
  limit: Int,
) -> store.Page<Seated> {
  claim every seated in result.items { seated.game.player(seated.seat) == caller.id }

  @page_of(caller.id, waiting_for, cursor, limit)
}

fn State.page_of(
  self,
  member_id: Str,
  waiting_for: WaitingFor?,
  cursor: Str,
  limit: Int,
) -> store.Page<Seated> {
  claim every seated in result.items { seated.game.player(seated.seat) == member_id }

  // Only `limit` ends a page. The usual limit on its bytes would cut one of long games short.
  @list_of(member_id, waiting_for)
    .reversed()
    .page(
      cursor,
      limit,
      (id, game) => Seated { id, game, seat: try game.seat_of(member_id) },
      max_bytes: system.no_limit,
    )
}

fn State.list_of(
  self,
  member_id: Str,
  waiting_for: WaitingFor?,
) -> store.Iter<Text, Game, store.InMemory, store.ByIndex<Text>> {
  match waiting_for {
    some(list) => @games.all_with_key(it => it.player_list, (member_id, list.name))
    none => @games.all_with_key(it => it.player, member_id)
  }
}

// Other people's games get 404, as if they didn't exist.
fn State.seated(self, member_id: Str, id: Str) -> Seated {
  claim if succeeds { result.game.player(result.seat) == member_id }
  claim succeeds
    == (@games.row(id) is some(row) and (row.copper == member_id or row.tin == member_id))
  claim if succeeds { @games.row(id) == result.game }

  game = error.found(@games.get(id))
  Seated { id, seat: error.found(game.seat_of(member_id)), game }
}

// Fails unless the member may send this challenge.
pub fn State.check_challenge(self, member_id: Str, rival_id: Str) {
  if @games.count_by(it => it.challenge_from_to, (member_id, rival_id)) > 0 {
    fail error.conflict("they haven't answered your last challenge", code: "already_challenged")
  }

  if @games.count_by(it => it.started_by, member_id) >= max_games {
    fail error.conflict("a member can start at most {max_games} games", code: "too_many_games")
  }

  if @games.count_by(it => it.challenge_from, member_id) >= max_challenges {
    fail error.conflict(
      "a member can have at most {max_challenges} challenges waiting",
      code: "too_many_challenges",
    )
  }
}

pub fn State.challenge(edit self, edit tx: Tx, rival_id: Str, take board: Board) -> Seated {
  require board.pairs.all(pair => pair.laid == 1)
  require score.is_level(board)

  @check_challenge(tx.user_id, rival_id)
  id = tx.new_id()
  game = Game(copper: rival_id, tin: tx.user_id, board: board)
  @games.insert(id, game)
  Seated { id, game, seat: :tin }
}

pub fn State.accept(edit self, tx: Tx, id: Str) -> Seated {
  var seated = @seated(tx.user_id, id)
  seated.game.accept(seated.seat, tx.now)
  @games.put(id, seated.game)
  seated
}

// Either player can call off a game that hasn't started.
pub fn State.call_off(edit self, tx: Tx, id: Str) {
  if @seated(tx.user_id, id).game.phase is not :invited { fail OutOfTurn.already_started }
  @games.remove(id)
}

pub fn State.resign(edit self, tx: Tx, id: Str) -> Seated {
  var seated = @seated(tx.user_id, id)
  seated.game.resign(seated.seat)
  @games.put(id, seated.game)
  seated
}

pub fn State.play(edit self, tx: Tx, id: Str, turn_number: Int, move: Move) -> Seated {
  var seated = @seated(tx.user_id, id)
  seated.game.play(seated.seat, turn_number, move, tx.now)
  @games.put(id, seated.game)
  seated
}

pub fn State.leave_orders(edit self, tx: Tx, id: Str, plan: Plan, at_once: Bool) -> Seated {
  var seated = @seated(tx.user_id, id)
  seated.game.leave_orders(seated.seat, plan, at_once)
  @games.put(id, seated.game)
  seated
}

// Runs until the server stops.
pub fn play_due_turns() {
  jobs.when_due(database, state => state.games.times(it => it.due), play_due_turn)
}

fn play_due_turn(edit state: State, edit tx: Tx, id: Str) {
  var game = state.games.get(id) else panic("a game that's due is there")
  if game.is_overdue(tx.now) {
    game.play_overdue_turn(tx.now)
  } else if game.has_order_due() {
    game.play_due_order(tx.now)
  } else {
    return
  }

  state.games.put(id, game)
}
