// A referee who knows only README.md and the JSON that players are sent. It uses none of the
// program's code, so that it can't share a mistake with it.
import json { Json }

pub data Spot { x: Int, y: Int, side: Text }
pub data ShownPlayer { name: Text, score: Int, twins_match: Bool }
pub data ShownTurn { number: Int, seat: Text, ends: Moment }

pub data ShownMove {
  seat: Text,
  pair: Text,
  steps: List<Text>,
  at: Moment,
  by_service: Bool,
  by_order: Bool,
}

pub data ShownOrder is Json { pair: Text, steps: List<Text> }
pub data ShownDrop { pair: Text, steps: List<Text>, error: Text }

pub data ShownOrders { at_once: Bool, moves: List<ShownOrder>, dropped: List<ShownDrop> }

pub data ShownPair {
  name: Text,
  owner: Text,
  is_twin: Bool,
  pads: List<Spot>,
  laid: List<Spot>,
  held: List<Spot>,
  advance: List<Text>?,
  length: Int,
  holes: Int,
  points: Int,
}

pub data Shown is Json {
  id: Text,
  status: Text,
  you: Text,
  copper: ShownPlayer,
  tin: ShownPlayer,
  turn: ShownTurn?,
  winner: Text?,
  waiting_for: Text,
  width: Int,
  pairs: List<ShownPair>,
  moves: List<ShownMove>,
  orders: ShownOrders,
}

pub const no_orders = ShownOrders { at_once: false, moves: [], dropped: [] }

const step_names: List<Text> = ["north", "east", "south", "west", "drill"]

fn Spot.after(self, step: Str) -> Spot {
  match step {
    "north" => Spot { ..self, y: @y - 1 }
    "east" => Spot { ..self, x: @x + 1 }
    "south" => Spot { ..self, y: @y + 1 }
    "west" => Spot { ..self, x: @x - 1 }
    "drill" => Spot { ..self, side: if @side == "top" { "bottom" } else { "top" } }
    else => panic("there is no such step")
  }
}

fn Shown.has_room_for(self, spot: Spot) -> Bool { 0 <= spot.x < @width and 0 <= spot.y < @width }

fn steps_along(route: [Spot]) -> List<Text> {
  List.filled_by(route.size - 1, i => {
    step_names.first_where(step => route[i].after(step) == route[i + 1])
      else panic("a route has a gap")
  })
}

// Reads a new challenge, and fails the test unless it's level and no held route is padded.
pub fn checked_level(body: Str) -> Shown {
  game = with_board_checked(body)
  expect game.status == "invited" and game.moves.is_empty() and game.orders == no_orders
  expect game.copper.score == game.tin.score and game.copper.twins_match == game.tin.twins_match
  for pair in game.pairs { expect pair.points == game.best_points(pair) }

  game
}

// The most that any route for this pair scores, with every other pair's route left where it is.
fn Shown.best_points(self, pair: ShownPair) -> Int? {
  others = @pairs.filter(other => other.name != pair.name)
  var taken = Set.of(others.flat_map(other => other.laid + other.held))

  // `reached[cost]` has the spots that a route can get to at that cost.
  var reached: List<List<Spot>> = [[pair.pads[0]]], cost = 0
  while cost < reached.size {
    for spot in replace(edit reached[cost], []) {
      if spot == pair.pads[1] { return 50 - cost }
      if not @has_room_for(spot) or taken.has(spot) { continue }
      taken.add(spot)
      reached.grow_to(cost + 4, [])
      for step in step_names {
        reached[cost + if step == "drill" { 3 } else { 1 }].push(spot.after(step))
      }
    }

    cost += 1
  }

  none
}

// Reads a game, and fails the test unless all of it adds up.
pub fn checked(body: Str) -> Shown {
  game = with_board_checked(body)
  check_turn(game)
  game
}

fn with_board_checked(body: Str) -> Shown {
  game = json.decode_strict<Shown>(body)
  for pair in game.pairs { check_pair(game, pair) }

  spots = game.pairs.flat_map(pair => pair.laid + pair.held)
  expect Set.of(spots).size == spots.size and spots.all(spot => game.has_room_for(spot))

  check_score(game, "copper", game.copper)
  check_score(game, "tin", game.tin)
  check_waiting_for(game)
  game
}

fn check_waiting_for(game: Shown) {
  is_yours = game.you == if game.status == "invited" { "copper" } else { game.turn?.seat }
  expect game.waiting_for == match (game.status[..], is_yours, game.orders.moves.size) {
    ("finished" | "resigned", _, _) => "nobody"
    (_, false, _) => "rival"
    (_, true, 0) => "you"
    (_, true, _) => if game.foul_of(game.orders.moves[0]) == "touches_copper" {
      "you"
    } else {
      "orders"
    }
  }
}

fn Shown.foul_of(self, order: ShownOrder) -> Text? {
  pair = @pairs.first_where(pair => pair.name == order.pair) else panic("an order has no pair")
  @foul(@you, pair, order.steps)
}

fn check_pair(game: Shown, pair: ShownPair) {
  route = pair.laid + pair.held
  expect pair.pads == [route[0], route[route.size - 1]]

  steps = steps_along(route)
  holes = steps.count(step => step == "drill")
  expect pair.holes == holes and pair.length == steps.size - holes
  expect pair.points == 50 - pair.length - 3 * pair.holes

  moves = game.moves.filter(move => move.pair == pair.name)
  expect moves.all(move => move.seat == pair.owner and (move.by_service or not move.by_order))
  expect steps_along(pair.laid) == moves.flat_map(move => copy move.steps)

  ahead = steps[pair.laid.size - 1..].first_items(3)
  before_hole = ahead.find("drill") else ahead.size
  expect pair.advance == if ahead.is_empty() { none } else { copy ahead[..max(before_hole, 1)] }
}

fn check_score(game: Shown, seat: Str, player: ShownPlayer) {
  own = game.pairs.filter(pair => pair.owner == seat)
  [twin, other] = own.filter(pair => pair.is_twin) else panic("a player has two twins")
  expect player.twins_match == (twin.length == other.length)
  expect player.score == own.sum(pair => pair.points) + if player.twins_match { 8 } else { 0 }
}

fn check_turn(game: Shown) {
  unfinished = game.pairs.filter(pair => not pair.held.is_empty())
  if unfinished.is_empty() {
    lead = game.copper.score - game.tin.score
    expect game.status == "finished" and game.turn is none and game.orders == no_orders
    expect game.winner == if lead > 0 { "copper" } else if lead < 0 { "tin" } else { none }
    return
  }

  turn = game.turn else panic("it's nobody's turn")
  expect game.status == "playing" and game.winner is none and turn.number == game.moves.size + 1
  if game.moves.last() is some(move) {
    rivals = unfinished.first_where(pair => pair.owner != move.seat)
    expect turn.seat == (rivals?.owner else move.seat) and turn.ends == move.at + 24h
  } else {
    expect turn.seat == "copper"
  }
}

// The error code that a move must get, or none if its own copper can be laid.
pub fn Shown.foul(self, seat: Str, pair: ShownPair, steps: [Text]) -> Text? {
  if pair.owner != seat { return "not_your_pair" }
  if pair.held.is_empty() { return "pair_is_finished" }
  if steps.size is not 1..=3 or (steps.size > 1 and steps.has("drill")) { return "not_one_turn" }

  var taken = @pairs.flat_map(each => each.laid + each.pads), tip = pair.laid[pair.laid.size - 1]
  for step in steps {
    if tip == pair.pads[1] { return "pair_is_finished" }
    tip = tip.after(step)
    if not @has_room_for(tip) { return "off_the_board" }
    if taken.has(tip) and tip != pair.pads[1] { return "touches_copper" }
    taken.push(tip)
  }

  none
}

// The drawing has each pad's letter in its place, and a dot just where no route goes.
pub fn Shown.check_drawing(self, drawing: Str) {
  lines = drawing.lines().map(line => line.char_list())
  for (side, left) in [("top", 3), ("bottom", 3 * @width + 8)] {
    for y in 0..@width {
      for x in 0..@width {
        (spot, glyph) = (Spot { x, y, side }, "{lines[2 + 2 * y][left + 3 * x]}")
        pair = @pairs.first_where(pair => pair.laid.has(spot) or pair.held.has(spot))
        expect (glyph == "·") == (pair is none)
        if pair is some(it) {
          expect (glyph == it.name) == (spot == it.pads[0])
          expect (glyph == it.name.lower_ascii()) == (spot == it.pads[1])
        }
      }
    }
  }
}
