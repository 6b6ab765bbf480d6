// A game between two members, as a plain value. This file has whose turn it is, a move by hand and
// how the game ends. Its parts have the players' orders, the turns that the service takes for them,
// and the terms that the claims use.
part game_orders, game_spec, service_turns

import server/store
import ./board { Board, Move }
import ./orders { Orders, Plan }
import ./pair { Pair, Seat }
import ./score

const turn_time = 24h

pub data Turn { seat: Seat, ends: Moment }
pub type Phase = invited | playing(Turn) | finished | resigned(Seat)
pub data Played { seat: Seat, move: Move, at: Moment, by_service: Bool, by_order: Bool = false }

// `copper` and `tin` are the players' member ids.
pub type Game {
  pub readonly copper: Text,
  pub readonly tin: Text,
  pub readonly board: Board,
  pub readonly phase: Phase = :invited,
  pub readonly history: List<Played> = [],
  copper_orders: Orders = Orders {},
  tin_orders: Orders = Orders {},
}
  // Whoever has to move has a pair to work on, and a finished game has no pair left.
  claim match @phase {
    :invited => @board.has_work_for(:copper)
    :playing(turn) => @board.has_work_for(turn.seat)
    :finished => @board.is_finished()
    :resigned(_) => true
  }

pub Game is store.Row

// Why something can't be done at this point in the game.
pub type OutOfTurn =
  | not_started
  | already_started
  | game_is_over
  | not_your_turn
  | wrong_turn_number

pub type WaitingFor = you | rival | orders | nobody

pub fn Game.new(copper: Str, tin: Str, take board: Board) -> Game {
  require board.has_work_for(:copper)

  Game { copper, tin, board }
}

pub fn Game.seat_of(self, member_id: Str) -> Seat? {
  claim (result is none) == (member_id != @copper and member_id != @tin)
  claim if result is some(seat) { @player(seat) == member_id }
  claim (result == :copper) == (member_id == @copper)

  if member_id == @copper { :copper } else if member_id == @tin { :tin } else { none }
}

pub fn Game.player(self, seat: Seat) -> Str {
  if seat == :copper { @copper } else { @tin }
}

pub fn Game.turn_number(self) -> Int { @history.size + 1 }
pub fn Game.is_over(self) -> Bool { @phase is :finished | :resigned(_) }

// What the game is waiting for, as this player sees it. Their rival's orders are secret, so a turn
// that those will cover still waits for `rival`. Every change to a game calls this, for the lists,
// so it doesn't ask the router whether an order leaves a way to finish.
pub fn Game.waiting_for(self, you: Seat) -> WaitingFor {
  spec is_awaited =
    (@phase is :invited and you == :copper) or (@phase is :playing(turn) and turn.seat == you)
  spec is_covered = @phase is :playing(_)
    and @orders_of(you).moves.size > 0
    and not @board.is_blocked(you, @orders_of(you).moves[0])
  claim (result == :you) == (is_awaited and not is_covered)
  claim (result == :orders) == (is_awaited and is_covered)
  claim (result == :nobody) == (@phase is :finished | :resigned(_))

  match @phase {
    :invited => if you == :copper { :you } else { :rival }
    :playing(turn) if turn.seat != you => :rival
    :playing(_) => {
      first = @orders_of(you).moves.first() else return :you
      if @board.is_blocked(you, first) { :you } else { :orders }
    }
    :finished | :resigned(_) => :nobody
  }
}

// It's none for a draw, and until the game is over.
pub fn Game.winner(self) -> Seat? {
  claim every seat: Seat {
    (result == seat) == match @phase {
      :invited | :playing(_) => false
      :finished => score.total(@board, seat) > score.total(@board, seat.rival())
      :resigned(loser) => seat != loser
    }
  }

  match @phase {
    :invited | :playing(_) => none
    :finished => score.leader(@board)
    :resigned(seat) => seat.rival()
  }
}

pub fn Game.accept(edit self, seat: Seat, now: Moment) {
  claim succeeds == ((old @phase) is :invited and seat == :copper)
  claim if succeeds { @is_turn_of(:copper, from: now) } else { @phase == old @phase }
  claim @differs_only_in_phase(old self)

  if @phase is not :invited { fail OutOfTurn.already_started }
  if seat != :copper { fail OutOfTurn.not_your_turn }
  @phase = :playing(Turn { seat: :copper, ends: now + turn_time })
}

// A player may resign on either player's turn.
pub fn Game.resign(edit self, seat: Seat) {
  claim succeeds == ((old @phase) is :playing(_))
  claim if succeeds { @winner() == seat.rival() }
  claim @phase == if succeeds { :resigned(seat) } else { old @phase }
  claim @differs_only_in_phase(old self)

  _ = @current_turn()
  @phase = :resigned(seat)
  @forget_orders()
}

// The move names its turn, so that one that's sent twice, or too late, isn't played on another.
pub fn Game.play(edit self, seat: Seat, turn_number: Int, move: Move, now: Moment) {
  spec is_their_turn =
    (old @phase) is :playing(turn) and turn.seat == seat and turn_number == (old @history).size + 1
  claim if succeeds {
    is_their_turn and @follows(old self, Played { seat, move, at: now, by_service: false })
  }

  claim if succeeds and not @is_over() {
    @orders_of(seat).is_exact_rest_of((old self).orders_of(seat), move)
  }

  claim if fails { self == old self }
  claim if is_their_turn
      and (old @board).may_lay(seat, move)
      and (old @board).pairs[move.pair].holds(move.steps) {
    succeeds
  }

  if @current_turn().seat != seat { fail OutOfTurn.not_your_turn }
  @check_turn_number(turn_number)
  @record(@board.after(seat, move), Played { seat, move, at: now, by_service: false })
}

fn Game.current_turn(self) -> Turn {
  match @phase {
    :playing(turn) => turn
    :invited => fail OutOfTurn.not_started
    :finished | :resigned(_) => fail OutOfTurn.game_is_over
  }
}

fn Game.check_turn_number(self, turn_number: Int) {
  _ = @current_turn()
  if turn_number != @turn_number() { fail OutOfTurn.wrong_turn_number }
}

// Every move ends here, whoever played it. `board` is what the move has left.
fn Game.record(edit self, take board: Board, take played: Played) {
  spec mover = (old played).seat
  spec move = (old played).move
  claim @copper == old @copper and @tin == old @tin
  claim @board == old board and @history == old @history + [old played]
  claim @has_passed_turn(old played) and @has_passed_orders(old self, mover)
  claim @is_over() or @orders_of(mover).is_exact_rest_of((old self).orders_of(mover), move)
  claim if (old self).orders_of(mover).moves.is_empty() { @orders_of(mover).moves.is_empty() }

  phase = phase_after(played, board)
  if phase is :playing(turn) { @pass_orders(played, board, turn.seat) } else { @forget_orders() }
  @phase = phase
  @board = board
  @history.push(played)
}

// Players alternate, and once one has finished all their pairs, the other takes every turn.
fn phase_after(played: Played, board: Board) -> Phase {
  if board.is_finished() { return :finished }
  rival = played.seat.rival()
  seat = if board.has_work_for(rival) { rival } else { played.seat }
  :playing(Turn { seat, ends: played.at + turn_time })
}
