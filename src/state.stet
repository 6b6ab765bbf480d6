// The stored games, and the rules that every change to them follows.
part lists, privacy, rules

import error
import system
import server/http { SignedIn }
import server/jobs
import server/saved_state { Tx }
import server/store
import ./board { Board, Move }
import ./game { Game, OutOfTurn, Played, WaitingFor }
import ./grid { Step }
import ./orders { Orders, Plan }
import ./pair { Pair, Seat }
import ./score

const max_challenges = 2_000
const max_unanswered = 30

data GameIndexes {
  player: store.Index<Text>,
  player_list: store.Index<(Text, Text)>,  // By player, and the `waiting_for` that they're shown.
  challenger: store.Index<Text>,
  waiting: store.Index<(Text, Text)>,  // Challenges that have no answer, by challenger and rival.
  unanswered: store.Index<Text>,       // The same challenges, by challenger alone.
  due: store.Due,
}

GameIndexes is store.Indexes<Text, Game> {
  fn add_keys(edit self, _id: Text, game: Game) {
    @player.add(game.copper)
    @player.add(game.tin)
    @player_list.add((game.copper, game.waiting_for(:copper).name))
    @player_list.add((game.tin, game.waiting_for(:tin).name))
    @challenger.add(game.tin)
    if game.phase is :invited {
      @waiting.add_unique((game.tin, game.copper))
      @unanswered.add(game.tin)
    }

    @due.add(game.due_at())
  }
}

// The table is private, so that routes reach a game only through this module.
pub type State { games: store.Table<Text, Game, store.InMemory, GameIndexes> = store.Table() }
pub State is store.Tables

pub const database = saved_state.Database<State>.new()

pub State is saved_state.Stored {
  keeps_members = true

  fn rules(before: State, after: State, edit tx: Tx) {
    State { games } = after

    by_a_player = games.all_changes(before.games, (_, was, now) => match (was, now) {
      (some(game), _) =>
        game.seat_of(tx.user_id) is not none or is_service_turn(game, tx) or is_order_due(game, tx)
      (none, some(game)) => game.tin == tx.user_id
      (none, none) => true
    })

    kept_by_a_player = tx.keeps_rule(
      "only its players can change a game, until a turn or an order is due",
      by_a_player,
    )
    proved require kept_by_a_player

    starts_fresh = games.all_changes(before.games, (_, was, now) => match (was, now) {
      (none, some(game)) => is_fresh_challenge(game)
      else => true
    })

    kept_starts_fresh = tx.keeps_rule("a game begins as a challenge, on a bare board", starts_fresh)
    proved require kept_starts_fresh

    // Only a new game is tested, since those from before this rule keep their boards.
    starts_level = games.all_changes(before.games, (_, was, now) => match (was, now) {
      (none, some(game)) => favors_nobody(game.board)
      else => true
    })

    kept_starts_level = tx.keeps_rule("a new game starts level", starts_level)
    proved require kept_starts_level

    // Again only a new game is tested, since a member who had more before this rule keeps them.
    few_waiting = games.all_changes(before.games, (_, was, now) => match (was, now) {
      (none, some(game)) => games.count_by(it => it.unanswered, game.tin) <= 30
      else => true
    })

    kept_few_waiting =
      tx.keeps_rule("no new challenge leaves its sender with over 30 waiting", few_waiting)
    proved require kept_few_waiting

    on_record = games.all_changes(before.games, (_, was, now) => match (was, now) {
      (some(game), some(next)) => next.copper == game.copper
        and next.tin == game.tin
        and next.history.starts_with(game.history)
      (some(game), none) => game.phase is :invited
      (none, _) => true
    })

    kept_on_record = tx.keeps_rule("a game, its players and its moves stay on record", on_record)
    proved require kept_on_record

    fair_phase = games.all_changes(before.games, (_, was, now) => match (was, now) {
      (some(game), some(next)) if has_new_moves(game, next) => is_turn_passed(game, next, tx)
      (some(game), some(next)) => is_phase_chosen(game, next, tx)
      else => true
    })

    kept_fair_phase =
      tx.keeps_rule("a turn lasts until a move, a resignation or its deadline", fair_phase)
    proved require kept_fair_phase

    in_turn = games.all_changes(before.games, (_, was, now) => match (was, now) {
      (some(game), some(next)) if has_new_moves(game, next) => is_turn_taken(game, next, tx)
      else => true
    })

    kept_in_turn = tx.keeps_rule("moves are played one at a time, and in turn", in_turn)
    proved require kept_in_turn

    as_played = games.all_changes(before.games, (_, was, now) => match (was, now) {
      (some(game), some(next)) if has_new_moves(game, next) =>
        is_laid_as_played(game.board, next.board, next.history[game.history.size])
      (some(game), some(next)) => next.board == game.board
      else => true
    })

    kept_as_played = tx.keeps_rule("a board changes only by the move that's recorded", as_played)
    proved require kept_as_played

    as_ordered = games.all_changes(before.games, (_, was, now) => match (was, now) {
      (some(game), some(next)) if has_new_moves(game, next) =>
        is_as_ordered(game, next, next.history[game.history.size])
      else => true
    })

    kept_as_ordered = tx.keeps_rule(
      "the service plays a pair's next order, or advances if none is left",
      as_ordered,
    )
    proved require kept_as_ordered

    own_orders = games.all_changes(before.games, (_, was, now) => match (was, now) {
      (some(game), some(next)) =>
        are_orders_kept(game, next, :copper, tx) and are_orders_kept(game, next, :tin, tx)
      else => true
    })

    kept_own_orders =
      tx.keeps_rule("orders come from their player, and keep their starting points", own_orders)
    proved require kept_own_orders

    fairly_due = games.all_changes(before.games, (_, was, now) => match (was, now) {
      (some(game), some(next)) => is_fairly_due(game, next)
      else => true
    })

    kept_fairly_due =
      tx.keeps_rule("an order falls due only with a new turn, and no rerouting", fairly_due)
    proved require kept_fairly_due

    stays_over = games.all_old_rows(before.games, game => not game.is_over())
    kept_stays_over = tx.keeps_rule("a game that's over never changes", stays_over)
    proved require kept_stays_over
  }
}

// A game, and the seat of the member who asked for it.
pub data Seated { id: Text, game: Game, seat: Seat }

pub fn State.game_for(self, caller: SignedIn<Text>, id: Str) -> Seated { @seated(caller.id, id) }

// The caller's games, newest first. That's all of them, unless `waiting_for` picks one list.
pub fn State.games_of(
  self,
  caller: SignedIn<Text>,
  waiting_for: WaitingFor?,
  cursor: Str,
  limit: Int,
) -> store.Page<Seated> {
  claim every seated in result.items { seated.game.player(seated.seat) == caller.id }

  @page_of(caller.id, waiting_for, cursor, limit)
}

fn State.page_of(
  self,
  member_id: Str,
  waiting_for: WaitingFor?,
  cursor: Str,
  limit: Int,
) -> store.Page<Seated> {
  claim every seated in result.items { seated.game.player(seated.seat) == member_id }

  // Only `limit` ends a page. The usual limit on its bytes would cut one of long games short.
  @list_of(member_id, waiting_for)
    .reversed()
    .page(
      cursor,
      limit,
      (id, game) => Seated { id, game, seat: try game.seat_of(member_id) },
      max_bytes: system.no_limit,
    )
}

fn State.list_of(
  self,
  member_id: Str,
  waiting_for: WaitingFor?,
) -> store.Iter<Text, Game, store.InMemory, store.ByIndex<Text>> {
  match waiting_for {
    some(list) => @games.all_with_key(it => it.player_list, (member_id, list.name))
    none => @games.all_with_key(it => it.player, member_id)
  }
}

// Other people's games get 404, as if they didn't exist.
fn State.seated(self, member_id: Str, id: Str) -> Seated {
  claim if succeeds { result.game.player(result.seat) == member_id }
  claim succeeds
    == (@games.row(id) is some(row) and (row.copper == member_id or row.tin == member_id))
  claim if succeeds { @games.row(id) == result.game }

  game = error.found(@games.get(id))
  Seated { id, seat: error.found(game.seat_of(member_id)), game }
}

// Fails unless the member may send this challenge.
pub fn State.check_challenge(self, member_id: Str, rival_id: Str) {
  if @games.count_by(it => it.waiting, (member_id, rival_id)) > 0 {
    fail error.conflict("they haven't answered your last challenge", code: "already_challenged")
  }

  if @games.count_by(it => it.challenger, member_id) >= max_challenges {
    fail error.conflict("a member can start at most {max_challenges} games", code: "too_many_games")
  }

  if @games.count_by(it => it.unanswered, member_id) >= max_unanswered {
    fail error.conflict(
      "a member can have at most {max_unanswered} challenges waiting",
      code: "too_many_challenges",
    )
  }
}

pub fn State.challenge(edit self, edit tx: Tx, rival_id: Str, take board: Board) -> Seated {
  require board.pairs.all(pair => pair.laid == 1)
  require score.is_level(board)

  @check_challenge(tx.user_id, rival_id)
  id = tx.new_id()
  game = Game(copper: rival_id, tin: tx.user_id, board: board)
  @games.insert(id, game)
  Seated { id, game, seat: :tin }
}

pub fn State.accept(edit self, tx: Tx, id: Str) -> Seated {
  var seated = @seated(tx.user_id, id)
  seated.game.accept(seated.seat, tx.now)
  @games.put(id, seated.game)
  seated
}

// Either player can call off a game that hasn't started.
pub fn State.call_off(edit self, tx: Tx, id: Str) {
  if @seated(tx.user_id, id).game.phase is not :invited { fail OutOfTurn.already_started }
  @games.remove(id)
}

pub fn State.resign(edit self, tx: Tx, id: Str) -> Seated {
  var seated = @seated(tx.user_id, id)
  seated.game.resign(seated.seat)
  @games.put(id, seated.game)
  seated
}

pub fn State.play(edit self, tx: Tx, id: Str, turn_number: Int, move: Move) -> Seated {
  var seated = @seated(tx.user_id, id)
  seated.game.play(seated.seat, turn_number, move, tx.now)
  @games.put(id, seated.game)
  seated
}

pub fn State.leave_orders(edit self, tx: Tx, id: Str, plan: Plan, at_once: Bool) -> Seated {
  var seated = @seated(tx.user_id, id)
  seated.game.leave_orders(seated.seat, plan, at_once)
  @games.put(id, seated.game)
  seated
}

// Runs until the server stops.
pub fn play_due_turns() {
  jobs.when_due(database, state => state.games.times(it => it.due), play_due_turn)
}

fn play_due_turn(edit state: State, edit tx: Tx, id: Str) {
  var game = state.games.get(id) else panic("a game that's due is there")
  if is_service_turn(game, tx) {
    game.play_overdue_turn(tx.now)
  } else if is_order_due(game, tx) {
    game.play_due_order(tx.now)
  } else {
    return
  }

  state.games.put(id, game)
}
