// Random games with orders, against a plain model of them. The model only asks a board whether it
// takes a move, and plays each one by hand, in a game that has no orders.
import random { Rng }
import ./board { Board, Move, Refusal }
import ./deal
import ./game { Game, WaitingFor }
import ./grid { Point }
import ./orders { Dropped }
import ./pair { Seat }
import ./random_moves { open_pairs, playable_move }

// `from` is the point where its player meant the move to start.
data Note { move: Move, from: Point }

data Sheet {
  notes: List<Note> = [],
  at_once: Bool = false,
  dropped: List<Dropped> = [],
  left_on_turn: Int = 0,
}

type Mover = hand | order | advance

data Model {
  game: Game,
  sheets: List<Sheet> = [Sheet {}, Sheet {}],
  movers: List<Mover> = [],
  is_rerouted: Bool = false,  // The turn came by a rival's move that changed its player's routes.
}

fn routes_of(board: Board, seat: Seat) -> List<List<Point>> {
  board.pairs.filter(pair => pair.owner == seat).map(pair => copy pair.route)
}

fn Model.play(edit self, seat: Seat, move: Move, mover: Mover, now: Moment) {
  rivals = routes_of(@game.board, seat.rival())
  @game.play(seat, @game.turn_number(), move, now)
  @movers.push(mover)
  @is_rerouted = routes_of(@game.board, seat.rival()) != rivals
  if @game.is_over() { @sheets = [Sheet {}, Sheet {}] }
}

fn Model.play_by_hand(edit self, seat: Seat, move: Move, now: Moment) {
  edit notes = @sheets[Int(seat)].notes
  first = notes.first_where(note => note.move.pair == move.pair).map(note => copy note)
  notes.retain(note => if first?.move == move {
    note != first
  } else {
    note.move.pair != move.pair
  })

  @play(seat, move, :hand, now)
}

// This fails, and changes nothing, if the board refuses the order.
fn Model.play_first_order(edit self, seat: Seat, now: Moment) {
  _ = @game.board.after(seat, @sheets[Int(seat)].notes[0].move)
  note = @sheets[Int(seat)].notes.remove(0)
  expect note.from == @game.board.pairs[note.move.pair].tip()
  @play(seat, note.move, :order, now) catch _ { panic("the board took that move") }
}

fn Model.wait_a_second(edit self, seat: Seat, now: Moment) {
  sheet = @sheets[Int(seat)]
  if not sheet.at_once or sheet.notes.is_empty() { return }
  if @is_rerouted or sheet.left_on_turn == @game.turn_number() { return }
  @play_first_order(seat, now) catch _ {}
}

fn Model.miss_the_day(edit self, seat: Seat, now: Moment) {
  if @sheets[Int(seat)].notes.is_empty() {
    return @play(seat, @game.board.advance(open_pairs(@game.board, seat)[0]), :advance, now)
  }

  @play_first_order(seat, now) catch why {
    edit sheet = @sheets[Int(seat)]
    pair = sheet.notes[0].move.pair
    for note in replace(edit sheet.notes, []) {
      if note.move.pair == pair {
        sheet.dropped.push(Dropped { move: note.move, why })
      } else {
        sheet.notes.push(note)
      }
    }

    @miss_the_day(seat, now)
  }
}

fn Model.check(self, real: Game) {
  expect real.board == @game.board and real.phase == @game.phase
  expect real.history.map(it => (it.by_service, it.by_order))
    == @movers.map(mover => (mover != :hand, mover == :order))
  for seat in Seat.all {
    (orders, sheet) = (real.orders_of(seat), @sheets[Int(seat)])
    expect orders.moves == sheet.notes.map(note => copy note.move)
    expect orders.dropped == sheet.dropped and orders.at_once == sheet.at_once
    expect real.waiting_for(seat) == @waiting_for(seat)
  }
}

fn Model.waiting_for(self, seat: Seat) -> WaitingFor {
  :playing(turn) = @game.phase else return :nobody
  if turn.seat != seat { return :rival }
  is_covered = @sheets[Int(seat)].notes.size > 0 and @first_refusal(seat) != :touches_copper
  if is_covered { :orders } else { :you }
}

// What the player's first order would get, if there is one and the board refuses it.
fn Model.first_refusal(self, seat: Seat) -> Refusal? {
  first = try @sheets[Int(seat)].notes.first()
  _ = @game.board.after(seat, first.move) catch why { return why }
  none
}

fn leave_any_orders(edit model: Model, edit real: Game, seat: Seat, edit rng: Rng) {
  var board = copy real.board
  var sheet = Sheet { at_once: rng.chance(0.5), left_on_turn: real.turn_number() }
  for _ in 0..rng.below(9) {
    if not board.has_work_for(seat) { break }
    move = playable_move(board, seat, edit rng)
    sheet.notes.push(Note { move, from: board.pairs[move.pair].tip() })
    board = board.after(seat, move)
  }

  plan = real.plan(seat, real.turn_number(), sheet.notes.map(note => some(copy note.move)))
  expect plan.board == board
  real.leave_orders(seat, plan, sheet.at_once)
  model.sheets[Int(seat)] = sheet
}

// Plays a whole game, and returns the ways that its orders went.
fn play_out(seed: Int) -> Set<Text> {
  var real = Game("ann", "bo", deal.deal(:small, seed)), rng = random.new(seed), met = Set<Text>()
  real.accept(:copper, Moment.epoch())
  var model = Model { game: real }
  while real.phase is :playing(turn) {
    for seat in Seat.all {
      if rng.chance(0.2) { leave_any_orders(edit model, edit real, seat, edit rng) }
    }

    (number, soon) = (real.turn_number(), turn.ends - 24h + 1s)
    was_due = real.due_at() is some(due) and due <= soon
    if was_due { real.play_due_order(soon) }
    model.wait_a_second(turn.seat, soon)
    model.check(real)
    if was_due {
      met.add(if real.turn_number() > number { "at once" } else { "held back" })
    }

    if real.turn_number() > number { continue }

    if model.first_refusal(turn.seat) is some(why) {
      met.add("{why} shows {real.waiting_for(turn.seat)}")
    }

    expect real.due_at() == turn.ends
    if rng.chance(0.5) {
      real.play_overdue_turn(turn.ends)
      model.miss_the_day(turn.seat, turn.ends)
    } else {
      ordered = rng.choice(real.orders_of(turn.seat).moves).map(move => copy move)
      other = playable_move(real.board, turn.seat, edit rng)
      move = if rng.chance(0.7) { ordered else other } else { other }
      real.play(turn.seat, number, move, soon) catch _ { continue }
      model.play_by_hand(turn.seat, move, soon)
    }

    model.check(real)
    for it in real.orders_of(turn.seat).dropped { met.add("{it.why}") }
  }

  met
}

test "orders go as the model says, from where they were meant to, and reserve nothing" (seed: u16) {
  _ = play_out(seed)
}

test "those games play orders at once, hold them back and drop them" {
  var met = Set<Text>()
  for seed in 0..60 { met.add_all(play_out(seed)) }
  expect met == Set<Text>.of([
    "at once",
    "held back",
    "touches_copper",
    "no_way_to_finish",
    "touches_copper shows you",
    "no_way_to_finish shows orders",
  ])
}
