import random
import ./deal
import ./grid { Point }
import ./random_moves { careless_move }
import ./sketch { board_with, on_pair, routed, top }

const noon = Moment.epoch() + 12h

// Copper's pair takes one turn, and tin's takes three.
fn short_game() -> Game {
  Game("ann", "bo", board_with(8, [
    routed(:copper, top(0, 0), "ee"),
    routed(:tin, top(0, 1), "eeeeeee"),
  ]))
}

fn started(take game: Game) -> Game {
  game.accept(:copper, noon)
  game
}

// A Game with its fields open, for tests that need one that its methods would never make.
pub data Forgery {
  copper: Text,
  tin: Text,
  board: Board,
  phase: Phase,
  history: List<Played>,
  copper_orders: Orders,
  tin_orders: Orders,
}

pub fn forged(take game: Game, change: fn(edit Forgery)) -> Game {
  Game { copper, tin, board, phase, history, copper_orders, tin_orders } = take game
  var it = Forgery { copper, tin, board, phase, history, copper_orders, tin_orders }
  change(edit it)
  Game {
    copper: it.copper,
    tin: it.tin,
    board: it.board,
    phase: it.phase,
    history: it.history,
    copper_orders: it.copper_orders,
    tin_orders: it.tin_orders,
  }
}

test "a game starts when the challenged member accepts, and they move first" {
  var game = short_game()
  expect game.play(:copper, 1, game.board.advance(0), noon) fails OutOfTurn.not_started
  expect game.accept(:tin, noon) fails OutOfTurn.not_your_turn
  game.accept(:copper, noon)
  expect game.phase == :playing(Turn { seat: :copper, ends: noon + 24h })
  expect game.accept(:copper, noon) fails OutOfTurn.already_started
}

test "players alternate until one has finished, and the finished board decides the winner" {
  var game = started(short_game())
  expect game.play(:tin, 1, game.board.advance(1), noon) fails OutOfTurn.not_your_turn
  game.play(:copper, 1, game.board.advance(0), noon + 1h)
  expect game.phase == :playing(Turn { seat: :tin, ends: noon + 25h })
  for number in 2..=4 {
    expect game.winner() is none
    expect game.play(
      :tin,
      number - 1,
      game.board.advance(1),
      noon,
    ) fails OutOfTurn.wrong_turn_number
    game.play(:tin, number, game.board.advance(1), noon)
  }

  expect game.phase is :finished and game.winner() == :copper
  expect game.play(:tin, 5, on_pair(1, "s"), noon) fails OutOfTurn.game_is_over
}

test "the higher score wins, whoever finishes first, and equal scores are a draw" {
  for (letters, winner) in [("e", some(Seat.tin)), ("ee", none), ("eee", some(Seat.copper))] {
    board = board_with(8, [routed(:copper, top(0, 0), "ee"), routed(:tin, top(0, 1), letters)])
    var game = started(Game("ann", "bo", board))
    game.play(:copper, 1, game.board.advance(0), noon)
    game.play(:tin, 2, game.board.advance(1), noon)
    expect game.phase is :finished and game.winner() == winner
  }
}

test "the service leaves a game alone until its deadline, and then passes the turn on" {
  var game = short_game()
  game.play_overdue_turn(noon + 48h)
  expect game == short_game()
  game.accept(:copper, noon)
  game.play_overdue_turn(noon + 24h - 1ms)
  expect game == started(short_game())

  now = noon + each(24h, 1000h)
  game.play_overdue_turn(now)
  move = on_pair(0, "ee")
  expect game.history == [Played { seat: :copper, move, at: now, by_service: true }]
  expect game.phase == :playing(Turn { seat: :tin, ends: now + 24h })
}

fn leave(edit game: Game, seat: Seat, pair: Size, turns: [Str]) {
  wanted = turns.map(letters => some(on_pair(pair, letters)))
  game.leave_orders(seat, game.plan(seat, game.turn_number(), wanted), at_once: true)
}

test "an order that's due waits if its player leaves new ones first, but not if the rival does" {
  var game = started(short_game())
  leave(edit game, :tin, 1, ["e"])
  game.play(:copper, 1, on_pair(0, "e"), noon)
  seat = each(Seat.all)
  leave(edit game, seat, Int(seat), ["e"])
  game.play_due_order(noon)
  expect game.history.size == if seat == :tin { 1 } else { 2 }
}

test "a player who goes on alone isn't held back by rerouting themselves" {
  var game = started(short_game())
  leave(edit game, :tin, 1, ["s", "s"])
  game.play(:copper, 1, game.board.advance(0), noon)
  for _ in 0..2 { game.play_due_order(noon) }
  expect game.board.pairs[1].tip() == top(0, 3) and game.due_at() == noon + 24h
}

test "orders are refused if a move was played after they were tried" {
  var game = started(short_game())
  plan = game.plan(:copper, 1, [on_pair(0, "e")])
  game.play(:copper, 1, plan.moves[0], noon)
  expect game.leave_orders(:copper, plan, at_once: false) fails OutOfTurn.wrong_turn_number
}

// Rebuilds the copper from the pads and the history alone, and fails if a point is used twice.
fn replay(game: Game) -> List<List<Point>> {
  var tracks = game.board.pairs.map(pair => List.filled(1, pair.start()))
  for played in game.history {
    edit track = tracks[played.move.pair]
    for step in played.move.steps {
      track.push(track[track.size - 1].after(step) else panic("a move left the grid"))
    }
  }

  points = tracks.flat_map(track => copy track)
  expect Set.of(points).size == points.size
  tracks
}

test "whatever the players try, the game ends with every pair joined" (seed: u16) {
  var game = started(Game("ann", "bo", deal.deal(:small, seed))), rng = random.new(seed)
  pads = game.board.pairs.map(pair => (pair.start(), pair.end()))
  while game.phase is :playing(turn) {
    move = careless_move(game.board, turn.seat, edit rng)
    is_advance = move == game.board.advance(move.pair)
    game.play(turn.seat, game.turn_number(), move, noon) catch board.Refusal(_) {
      expect not is_advance
    }
  }

  expect game.phase is :finished
  expect replay(game).map(track => (track[0], track[track.size - 1])) == pads
}
