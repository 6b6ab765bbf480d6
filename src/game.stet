// A game between two members, as a plain value: whose turn it is, and how the game ends.
import server/store
import ./board { Board, Move }
import ./orders { Orders, Plan }
import ./pair { Pair, Seat }
import ./score

const turn_time = 24h

pub data Turn { seat: Seat, ends: Moment }
pub type Phase = invited | playing(Turn) | finished | resigned(Seat)
pub data Played { seat: Seat, move: Move, at: Moment, by_service: Bool, by_order: Bool = false }

// `copper` and `tin` are the players' member ids.
pub type Game {
  pub readonly copper: Text,
  pub readonly tin: Text,
  pub readonly board: Board,
  pub readonly phase: Phase = :invited,
  pub readonly history: List<Played> = [],
  copper_orders: Orders = Orders {},
  tin_orders: Orders = Orders {},
}
  // Whoever has to move has a pair to work on, and a finished game has no pair left.
  claim match @phase {
    :invited => @board.has_work_for(:copper)
    :playing(turn) => @board.has_work_for(turn.seat)
    :finished => @board.is_finished()
    :resigned(_) => true
  }

pub Game is store.Row

// Why something can't be done at this point in the game.
pub type OutOfTurn =
  | not_started
  | already_started
  | game_is_over
  | not_your_turn
  | wrong_turn_number

pub type WaitingFor = you | rival | orders | nobody

pub fn Game.new(copper: Str, tin: Str, take board: Board) -> Game {
  require board.has_work_for(:copper)

  Game { copper, tin, board }
}

pub fn Game.seat_of(self, member_id: Str) -> Seat? {
  claim (result is none) == (member_id != @copper and member_id != @tin)
  claim if result is some(seat) { @player(seat) == member_id }
  claim (result == :copper) == (member_id == @copper)

  if member_id == @copper { :copper } else if member_id == @tin { :tin } else { none }
}

pub fn Game.player(self, seat: Seat) -> Str {
  if seat == :copper { @copper } else { @tin }
}

pub fn Game.orders_of(self, seat: Seat) -> read Orders {
  if seat == :copper { @copper_orders } else { @tin_orders }
}

pub fn Game.turn_number(self) -> Int { @history.size + 1 }
pub fn Game.is_over(self) -> Bool { @phase is :finished | :resigned(_) }

// What the game is waiting for, as this player sees it. Their rival's orders are secret, so a turn
// that those will cover still waits for `rival`. Every change to a game calls this, for the lists,
// so it doesn't ask the router whether an order leaves a way to finish.
pub fn Game.waiting_for(self, you: Seat) -> WaitingFor {
  spec is_awaited =
    (@phase is :invited and you == :copper) or (@phase is :playing(turn) and turn.seat == you)
  spec is_covered = @phase is :playing(_)
    and @orders_of(you).moves.size > 0
    and not @board.is_blocked(you, @orders_of(you).moves[0])
  claim (result == :you) == (is_awaited and not is_covered)
  claim (result == :orders) == (is_awaited and is_covered)
  claim (result == :nobody) == (@phase is :finished | :resigned(_))

  match @phase {
    :invited => if you == :copper { :you } else { :rival }
    :playing(turn) if turn.seat != you => :rival
    :playing(_) => {
      first = @orders_of(you).moves.first() else return :you
      if @board.is_blocked(you, first) { :you } else { :orders }
    }
    :finished | :resigned(_) => :nobody
  }
}

// It's none for a draw, and until the game is over.
pub fn Game.winner(self) -> Seat? {
  claim every seat: Seat {
    (result == seat) == match @phase {
      :invited | :playing(_) => false
      :finished => score.total(@board, seat) > score.total(@board, seat.rival())
      :resigned(loser) => seat != loser
    }
  }

  match @phase {
    :invited | :playing(_) => none
    :finished => score.leader(@board)
    :resigned(seat) => seat.rival()
  }
}

pub fn Game.accept(edit self, seat: Seat, now: Moment) {
  claim succeeds == ((old @phase) is :invited and seat == :copper)
  claim if succeeds { @is_turn_of(:copper, from: now) } else { @phase == old @phase }
  claim @differs_only_in_phase(old self)

  if @phase is not :invited { fail OutOfTurn.already_started }
  if seat != :copper { fail OutOfTurn.not_your_turn }
  @phase = :playing(Turn { seat: :copper, ends: now + turn_time })
}

// A player may resign on either player's turn.
pub fn Game.resign(edit self, seat: Seat) {
  claim succeeds == ((old @phase) is :playing(_))
  claim if succeeds { @winner() == seat.rival() }
  claim @phase == if succeeds { :resigned(seat) } else { old @phase }
  claim @differs_only_in_phase(old self)

  _ = @current_turn()
  @phase = :resigned(seat)
  @forget_orders()
}

// Tries a player's orders on the board as it is. It may be either player's turn.
pub fn Game.plan(self, seat: Seat, turn_number: Int, wanted: [Move?]) -> Plan {
  @check_turn_number(turn_number)
  Plan(turn_number, @board, seat, wanted)
}

// The plan still fits the board if it's for this turn, since only a move changes a board.
pub fn Game.leave_orders(edit self, seat: Seat, plan: Plan, at_once: Bool) {
  claim succeeds == (@phase is :playing(_) and plan.turn_number == @history.size + 1)
  claim @differs_only_in_orders(old self, seat)
  claim @orders_of(seat)
    == if succeeds { Orders { moves: plan.moves, at_once } } else { (old self).orders_of(seat) }

  @check_turn_number(plan.turn_number)
  @set_orders(seat, Orders { moves: plan.moves, at_once })
}

// The move names its turn, so that one that's sent twice, or too late, isn't played on another.
pub fn Game.play(edit self, seat: Seat, turn_number: Int, move: Move, now: Moment) {
  spec is_their_turn =
    (old @phase) is :playing(turn) and turn.seat == seat and turn_number == (old @history).size + 1
  claim if succeeds {
    is_their_turn and @follows(old self, Played { seat, move, at: now, by_service: false })
  }

  claim if succeeds and not @is_over() {
    @orders_of(seat).is_left_by(move, (old self).orders_of(seat))
  }

  claim if fails { self == old self }
  claim if is_their_turn
      and (old @board).may_lay(seat, move)
      and (old @board).pairs[move.pair].holds(move.steps) {
    succeeds
  }

  if @current_turn().seat != seat { fail OutOfTurn.not_your_turn }
  @check_turn_number(turn_number)
  @record(@board.after(seat, move), Played { seat, move, at: now, by_service: false })
}

// When a player's day has run out, the service plays the first of their orders that the board
// accepts, or else advances for them. The next day starts now, and not at the missed deadline, so
// an outage costs nobody more than one turn.
pub fn Game.play_overdue_turn(edit self, now: Moment) {
  claim if (old @phase) is :playing(turn) and turn.ends <= now {
    @history.last() is some(played)
      and played.seat == turn.seat
      and played.at == now
      and played.by_service
      and @follows(old self, played)
      and if played.by_order {
        (old self).orders_of(turn.seat).has_next(played.move)
      } else {
        @is_advanced(old self, played) and @orders_of(turn.seat).moves.is_empty()
      }
  } else {
    self == old self
  }

  // An order along a held route can't be refused, so if it's the first, it's played.
  claim if (old @phase) is :playing(turn)
      and turn.ends <= now
      and (old self).orders_of(turn.seat).moves.first() is some(first)
      and (old @board).may_lay(turn.seat, first)
      and (old @board).pairs[first.pair].holds(first.steps) {
    @history.last() is some(played) and played.by_order and played.move == first
  }

  :playing(turn) = @phase else return
  if now < turn.ends { return }
  while not @orders_of(turn.seat).moves.is_empty() {
    invariant @differs_only_in_orders(old self, turn.seat)
    invariant @orders_of(turn.seat).has_whole_pairs_of((old self).orders_of(turn.seat))

    move = copy @orders_of(turn.seat).moves[0]
    @play_order(turn.seat, move, now) catch why {
      @set_orders(turn.seat, @orders_of(turn.seat).dropping(move.pair, why))
      continue
    }

    return
  }

  @advance_for(turn.seat, now)
}

// Plays the order that a new turn has made due. If the board refuses it, nothing is dropped, and
// the player has the rest of their day.
pub fn Game.play_due_order(edit self, now: Moment) {
  claim if (old @phase) is :playing(turn) and (old self).orders_of(turn.seat).is_due {
    had = (old self).orders_of(turn.seat)
    order = Played {
      seat: turn.seat,
      move: had.moves[0],
      at: now,
      by_service: true,
      by_order: true,
    }

    @follows(old self, order)
      or (@differs_only_in_orders(old self, turn.seat)
        and @orders_of(turn.seat) == Orders { ..had, is_due: false })
  } else {
    self == old self
  }

  :playing(turn) = @phase else return
  orders = copy @orders_of(turn.seat)
  if not orders.is_due { return }
  @play_order(turn.seat, orders.moves[0], now) catch _ {
    @set_orders(turn.seat, Orders { ..orders, is_due: false })
  }
}

pub fn Game.is_overdue(self, now: Moment) -> Bool { @phase is :playing(turn) and turn.ends <= now }

pub fn Game.has_order_due(self) -> Bool {
  @phase is :playing(turn) and @orders_of(turn.seat).is_due
}

// When the service next has to look at this game. An order is due just after its turn begins, so
// that two in a row never have the same time, which would look like a job that did nothing.
pub fn Game.due_at(self) -> Moment? {
  :playing(turn) = @phase else return none
  if @orders_of(turn.seat).is_due { turn.ends - turn_time + 1ms } else { turn.ends }
}

fn Game.play_order(edit self, seat: Seat, move: Move, now: Moment) {
  claim if succeeds {
    @follows(old self, Played { seat, move, at: now, by_service: true, by_order: true })
  } else {
    self == old self
  }

  @record(@board.after(seat, move), Played {
    seat,
    move,
    at: now,
    by_service: true,
    by_order: true,
  })
}

fn Game.advance_for(edit self, seat: Seat, now: Moment) {
  proved require @board.has_work_for(seat)
  claim @history.last() is some(played)
    and played == Played { seat, move: played.move, at: now, by_service: true }
    and @follows(old self, played)
    and @is_advanced(old self, played)
  claim if (old self).orders_of(seat).moves.is_empty() { @orders_of(seat).moves.is_empty() }
  claim never panics

  pair = @board.pairs.find_where(pair => pair.owner == seat and not pair.is_finished())
    else panic("the player to move has a pair to finish")
  played = Played { seat, move: @board.advance(pair), at: now, by_service: true }
  @record(@board.after_advance(pair), played)
}

// The move went as far as it could along the player's first unfinished pair, and changed no route.
spec fn Game.is_advanced(self, was: Game, played: Played) -> Bool {
  played.move.pair < was.board.pairs.size
    and not was.board.pairs[played.move.pair].is_finished()
    and played.move == was.board.advance(played.move.pair)
    and not was.board.pairs[..played.move.pair].any(pair => is_work_for(pair, played.seat))
    and @board.pairs.size == was.board.pairs.size
    and every i, pair in was.board.pairs { @board.pairs[i].route == pair.route }
}

// Exactly one more move has been played, which is this one, and the turn has passed on.
spec fn Game.follows(self, was: Game, played: Played) -> Bool {
  @copper == was.copper
    and @tin == was.tin
    and was.board.may_lay(played.seat, played.move)
    and @board.is_result_of(was.board, played.move)
    and @history == was.history + [played]
    and @has_passed_turn(played)
    and @has_passed_orders(was, played.seat)
    and (@is_over() or @orders_of(played.seat).is_rest_of(was.orders_of(played.seat), played.move))
}

// The rival keeps their orders. The next player's first is due if they asked for `at_once`, unless
// the rival's move has rerouted them. A game that's over has no orders.
spec fn Game.has_passed_orders(self, was: Game, mover: Seat) -> Bool {
  :playing(turn) = @phase else return @copper_orders == Orders {} and @tin_orders == Orders {}
  (had, has) = (was.orders_of(mover.rival()), @orders_of(mover.rival()))
  next = @orders_of(turn.seat)
  has.moves == had.moves
    and has.at_once == had.at_once
    and has.dropped == had.dropped
    and next.is_due
      == (next.at_once
        and next.moves.size > 0
        and (turn.seat == mover or @board.has_routes_of(was.board, turn.seat)))
}

// The mover goes again only if nobody else has a pair to finish.
spec fn Game.has_passed_turn(self, played: Played) -> Bool {
  unfinished = @board.pairs.filter(pair => pair.laid < pair.route.size)
  if unfinished.size == 0 { return @phase is :finished }
  @phase is :playing(turn)
    and @is_turn_of(turn.seat, from: played.at)
    and (turn.seat == played.seat) == unfinished.all(pair => pair.owner == played.seat)
}

// This player has a whole day to move.
spec fn Game.is_turn_of(self, seat: Seat, from: Moment) -> Bool {
  @phase is :playing(turn) and turn.seat == seat and turn.ends == from + 24h
}

spec fn Game.differs_only_in_phase(self, was: Game) -> Bool {
  @copper == was.copper and @tin == was.tin and @board == was.board and @history == was.history
}

// All is as it was, apart from this player's orders.
pub spec fn Game.differs_only_in_orders(self, was: Game, seat: Seat) -> Bool {
  @differs_only_in_phase(was)
    and @phase == was.phase
    and @orders_of(seat.rival()) == was.orders_of(seat.rival())
}

spec fn is_work_for(pair: Pair, seat: Seat) -> Bool {
  pair.owner == seat and pair.laid < pair.route.size
}

fn Game.current_turn(self) -> Turn {
  match @phase {
    :playing(turn) => turn
    :invited => fail OutOfTurn.not_started
    :finished | :resigned(_) => fail OutOfTurn.game_is_over
  }
}

fn Game.check_turn_number(self, turn_number: Int) {
  _ = @current_turn()
  if turn_number != @turn_number() { fail OutOfTurn.wrong_turn_number }
}

fn Game.set_orders(edit self, seat: Seat, take orders: Orders) {
  if seat == :copper { @copper_orders = orders } else { @tin_orders = orders }
}

fn Game.forget_orders(edit self) {
  @copper_orders = Orders {}
  @tin_orders = Orders {}
}

// Players alternate, and once one has finished all their pairs, the other takes every turn.
fn Game.record(edit self, take board: Board, take played: Played) {
  spec mover = (old played).seat
  spec move = (old played).move
  claim @copper == old @copper and @tin == old @tin
  claim @board == old board and @history == old @history + [old played]
  claim @has_passed_turn(old played) and @has_passed_orders(old self, mover)
  claim @is_over() or @orders_of(mover).is_rest_of((old self).orders_of(mover), move)
  claim @is_over() or @orders_of(mover).is_left_by(move, (old self).orders_of(mover))
  claim if (old self).orders_of(mover).moves.is_empty() { @orders_of(mover).moves.is_empty() }

  rival = played.seat.rival()
  seat = if board.has_work_for(rival) { rival } else { played.seat }
  @set_orders(played.seat, @orders_of(played.seat).after(played.move))

  // A player whom the rival has just rerouted gets their day to think again.
  is_rerouted = seat == rival and not board.has_routes_of(@board, seat)
  next = @orders_of(seat)
  is_due = next.at_once and not next.moves.is_empty() and not is_rerouted
  @set_orders(seat, Orders { ..next, is_due })

  @phase = if board.is_finished() {
    :finished
  } else {
    :playing(Turn { seat, ends: played.at + turn_time })
  }

  @board = board
  @history.push(played)
  if @is_over() { @forget_orders() }
}
