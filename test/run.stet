// Plays whole games on the largest board against the built server, several at once, with players
// who try wild moves. Then it kills the server, and checks that the games are really on the disk.
// First it times large challenges, since finding a level board takes longest there, and
// the longest lists of orders, which are played at once, and finding one game among 2,000.
import exec
import json { Json }
import random
import tasks
import web
import ./built_server { Game, Move, challenge_body, sign_up, start_game }

data Order { pair: Text, steps: List<Text> }
data Orders is Json { turn: Int, at_once: Bool, moves: List<Order> }
data Listed { id: Text }
data Page is Json { games: List<Listed>, next: Text? }

const directions: List<Text> = ["north", "east", "south", "west"]

// Returns none if the move is refused.
fn try_move(player: web.Client, id: Str, move: Move) -> Game? {
  request = web.Request { method: "POST", body: :json(json.encode(move)) }
  :response(reply) = player.send("/games/{id}/moves", request) else panic("a move got no reply")
  if reply.status == 422 { return none }
  if reply.status != 200 { panic("a move got {reply.status}") }
  reply.parse_json<Game>()
}

// Returns one of the players, and the finished game.
fn play_duel(number: Int) -> (web.Client, Game) {
  (copper, tin) = (sign_up("copper{number}"), sign_up("tin{number}"))
  var game = start_game(copper, "copper{number}", tin, "large"), rng = random.new(number)
  while game.turn is some(turn) {
    player = if turn.seat == "copper" { copper } else { tin }
    unfinished = game.pairs.filter(pair => pair.owner == turn.seat and pair.advance is not none)
    pair = rng.choice(unfinished) else panic("the player to move has no pair")
    wild = Move {
      turn: turn.number,
      pair: pair.name,
      steps: List.filled_by(3, _ => directions[rng.below(4)]),
    }

    safe = Move { ..wild, steps: pair.advance else panic("the pair is unfinished") }
    game = try_move(player, game.id, wild)
      else try_move(player, game.id, safe)
      else panic("an advance was refused")
  }

  if game.status != "finished" { panic("the game stopped before the board was finished") }
  (copper, game)
}

fn time_large_challenges() {
  (_, challenger) = (sign_up("idle"), sign_up("picky"))
  for _ in 0..200 {
    sent = Clock.monotonic()
    id = challenger.post_json<Game>("/games", challenge_body("idle", "large")).id
    if Clock.monotonic() - sent > 1s { panic("a challenge took over a second") }
    _ = challenger.request("/games/{id}", web.Request { method: "DELETE" })
  }
}

// Returns none if the orders are refused.
fn preview(player: web.Client, id: Str, moves: [Order]) -> Game? {
  body = json.encode(Orders { turn: 1, at_once: true, moves: copy moves })
  request = web.Request { method: "POST", body: :json(body) }
  :response(reply) =
    player.send("/games/{id}/orders/preview", request) else panic("orders got no reply")
  if reply.status == 422 { return none }
  if reply.status != 200 { panic("orders got {reply.status}") }
  reply.parse_json<Game>()
}

// Leaves 50 orders of one step each. Wild ones need a search each, and the others never clash.
fn leave_orders(player: web.Client, game: Game, seat: Str, is_wild: Bool) -> List<Order> {
  var moves = List<Order>(), pairs = copy game.pairs, rng = random.new(1)
  while moves.size < 50 {
    pair =
      rng.choice(pairs.filter(pair => pair.owner == seat and pair.advance is not none)) else break
    held = pair.advance else panic("the pair is unfinished")
    step = if is_wild and rng.chance(0.8) { directions[rng.below(4)] } else { held[0] }
    longer = moves + [Order { pair: pair.name, steps: [step] }]
    pairs = preview(player, game.id, longer)?.pairs else continue
    moves = longer
  }

  body = json.encode(Orders { turn: 1, at_once: true, moves })
  _ = player.request("/games/{game.id}/orders", web.Request { method: "PUT", body: :json(body) })
  moves
}

fn time_orders() {
  (copper, tin) = (sign_up("hasty"), sign_up("hastier"))
  var game = start_game(copper, "hasty", tin, "large")
  id = copy game.id
  _ = leave_orders(copper, game, "copper", is_wild: true)
  coppers = leave_orders(copper, game, "copper", is_wild: false)
  tins = leave_orders(tin, game, "tin", is_wild: false)

  game = try_move(copper, id, Move { turn: 1, pair: coppers[0].pair, steps: coppers[0].steps })
    else panic("an advance was refused")
  while game.moves.size < 2 * min(coppers.size, tins.size) {
    played = game.moves.size
    _ = tasks.sleep(1s)
    game = copper.get_json<Game>("/games/{id}")
    if game.moves.size == played { panic("no order was played for a second") }
  }

  for i in 1..game.moves.size {
    if not game.moves[i].by_order { panic("a move wasn't by order") }
    if game.moves[i].at - game.moves[i - 1].at > 1s { panic("an order took over a second") }
  }
}

fn time_buried_game() {
  (copper, tin) = (sign_up("veteran"), sign_up("regular"))
  ids = List.filled_by(2_000, i => {
    id = start_game(copper, "veteran", tin, "small").id
    if i > 0 { _ = copper.post_json<Game>("/games/{id}/resign", "\{}") }
    id
  })

  sent = Clock.monotonic()
  page = copper.get_json<Page>("/games?waiting_for=you")
  if Clock.monotonic() - sent > 1s { panic("a list took over a second") }
  if page != (Page { games: [Listed { id: ids[0] }], next: none }) {
    panic("the list isn't just the oldest game")
  }
}

fn main() {
  var server = built_server.start(log: :inherit)
  time_large_challenges()
  time_orders()
  time_buried_game()
  duels = tasks.map_index(4, play_duel)

  _ = exec.stop(server, :kill, 0s)
  server = built_server.start(log: :inherit)
  for (player, game) in duels {
    if player.get_json<Game>("/games/{game.id}") != game { panic("a game is lost") }
    if not player.get("/games/{game.id}/board").text().contains("finished") {
      panic("the board isn't drawn")
    }
  }

  built_server.stop(server)
}
