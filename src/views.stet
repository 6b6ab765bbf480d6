// What players are sent. These are separate from the stored types, so that a field that's added to
// one of those isn't sent by accident.
import format
import json { Json }
import server/members { Members }
import ./board { Board, Refusal }
import ./game { Game, WaitingFor }
import ./grid { Point, Step }
import ./orders { Orders }
import ./pair { Seat }
import ./score

// Pairs are called "A", "B" and so on, in the board's order.
const pair_names = "ABCDEFGHIJKLMNOPQRSTUVWXYZ"

pub fn pair_name(position: Size) -> Text { copy pair_names[position..position + 1] }

pub fn pair_named(name: Str) -> Size? {
  [letter] = name.bytes else return none
  pair_names.find(letter)
}

type Status = invited | playing | finished | resigned

data TurnView { number: Int, seat: Seat, ends: Moment }
data Player { name: Text, score: Int, twins_match: Bool }

pub data Summary {
  id: Text,
  status: Status,
  you: Seat,
  copper: Player,
  tin: Player,
  turn: TurnView?,
  winner: Seat?,
  waiting_for: WaitingFor,
}

pub Summary is Json { writes_null = true }

// `advance` is a move's steps that are sure to be accepted. `length`, `holes` and `points` count
// the copper and the held route together.
data PairView {
  name: Text,
  owner: Seat,
  is_twin: Bool,
  pads: List<Point>,
  laid: List<Point>,
  held: List<Point>,
  advance: List<Step>?,
  length: Int,
  holes: Int,
  points: Int,
}

PairView is Json { writes_null = true }

data MoveView {
  seat: Seat,
  pair: Text,
  steps: List<Step>,
  at: Moment,
  by_service: Bool,
  by_order: Bool,
}

data OrderView { pair: Text, steps: List<Step> }
data DroppedView { pair: Text, steps: List<Step>, error: Refusal }
data OrdersView { at_once: Bool, moves: List<OrderView>, dropped: List<DroppedView> }

pub data GameView is Json {
  summary: format.Flat<Summary>,
  width: Int,
  pairs: List<PairView>,
  moves: List<MoveView>,
  orders: OrdersView,
}

pub fn summarize(id: Str, game: Game, you: Seat, everyone: Members) -> Summary {
  claim result.waiting_for == game.waiting_for(you)

  summarize_on(game.board, id, game, you, everyone)
}

fn summarize_on(board: Board, id: Str, game: Game, you: Seat, everyone: Members) -> Summary {
  Summary {
    id,
    status: match game.phase {
      :invited => :invited
      :playing(_) => :playing
      :finished => :finished
      :resigned(_) => :resigned
    },
    you,
    copper: show_player(board, game.copper, :copper, everyone),
    tin: show_player(board, game.tin, :tin, everyone),
    turn: if game.phase is :playing(turn) {
      TurnView { number: game.turn_number(), seat: turn.seat, ends: turn.ends }
    } else {
      none
    },
    winner: game.winner(),
    waiting_for: game.waiting_for(you),
  }
}

pub fn show(id: Str, game: Game, you: Seat, everyone: Members) -> GameView {
  claim result.summary.value.waiting_for == game.waiting_for(you)

  show_on(game.board, id, game, you, everyone)
}

// Shows the game with the pairs and scores of `board`, in place of its own.
pub fn show_on(board: Board, id: Str, game: Game, you: Seat, everyone: Members) -> GameView {
  claim result.summary.value.waiting_for == game.waiting_for(you)

  GameView {
    summary: format.Flat(summarize_on(board, id, game, you, everyone)),
    width: board.width,
    pairs: List.filled_by(board.pairs.size, i => show_pair(board, i)),
    moves: game.history.map(played => MoveView {
      seat: played.seat,
      pair: pair_name(played.move.pair),
      steps: played.move.steps,
      at: played.at,
      by_service: played.by_service,
      by_order: played.by_order,
    }),
    orders: show_orders(game.orders_of(you)),
  }
}

fn show_orders(orders: Orders) -> OrdersView {
  OrdersView {
    at_once: orders.at_once and not orders.moves.is_empty(),
    moves: orders.moves.map(move => OrderView { pair: pair_name(move.pair), steps: move.steps }),
    dropped: orders.dropped.map(it => DroppedView {
      pair: pair_name(it.move.pair),
      steps: it.move.steps,
      error: it.why,
    }),
  }
}

fn show_player(board: Board, member_id: Str, seat: Seat, everyone: Members) -> Player {
  Player {
    name: everyone.get(member_id)?.name else panic("members are never removed"),
    score: score.total(board, seat),
    twins_match: score.has_matching_twins(board, seat),
  }
}

fn show_pair(board: Board, position: Size) -> PairView {
  pair = board.pairs[position]
  PairView {
    name: pair_name(position),
    owner: pair.owner,
    is_twin: pair.is_twin,
    pads: [pair.start(), pair.end()],
    laid: copy pair.copper(),
    held: copy pair.route[pair.laid..],
    advance: if pair.is_finished() { none } else { board.advance(position).steps },
    length: score.length(pair),
    holes: score.holes(pair),
    points: score.points_for(pair),
  }
}
