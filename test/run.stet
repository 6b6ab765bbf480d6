// Plays whole games on the largest board against the built server, several at once, with players
// who try wild moves. Then it kills the server, and checks that the games are really on the disk.
// First it times large challenges, since finding a level board takes longest there.
import exec
import json { Json }
import random
import settings
import tasks
import web

data Login is Json { name: Text, password: Text }
data Joined is Json { token: Text }
data Turn is Json { number: Int, seat: Text }
data Pair is Json { name: Text, owner: Text, advance: List<Text>? }
data Game is Json { id: Text, status: Text, turn: Turn?, pairs: List<Pair> }
data Move is Json { turn: Int, pair: Text, steps: List<Text> }

const directions: List<Text> = ["north", "east", "south", "west"]

// Starts the server, and waits until it says that it's ready.
fn start() -> exec.Child {
  program = settings.program("PROGRAM") else panic("PROGRAM isn't set")
  options = exec.Start { output: :pipe, error: :inherit, overrides: exec.any_environment() }
  :started(server) = exec.start(program, options) else panic("the server didn't start")
  if Exec.stream(server, :output)?.next() is none { panic("the server didn't start") }
  server
}

fn sign_up(name: Str) -> web.Client {
  url = settings.url("URL") else panic("URL isn't set")
  var api = web.Client { site: web.site(url) }
  login = Login { name, password: "a long password" }
  api.auth = web.bearer_from_secret(api.post_json<Joined>("/join", json.encode(login)).token, url)
  api
}

// Returns none if the move is refused.
fn try_move(player: web.Client, id: Str, move: Move) -> Game? {
  request = web.Request { method: "POST", body: :json(json.encode(move)) }
  :response(reply) = player.send("/games/{id}/moves", request) else panic("a move got no reply")
  if reply.status == 422 { return none }
  if reply.status != 200 { panic("a move got {reply.status}") }
  reply.parse_json<Game>()
}

// Returns one of the players, and the finished game.
fn play_duel(number: Int) -> (web.Client, Game) {
  (copper, tin) = (sign_up("copper{number}"), sign_up("tin{number}"))
  challenge = json.object().put("rival", "copper{number}").put("size", "large").finish()
  id = tin.post_json<Game>("/games", challenge).id
  var game = copper.post_json<Game>("/games/{id}/accept", "\{}"), rng = random.new(number)
  while game.turn is some(turn) {
    player = if turn.seat == "copper" { copper } else { tin }
    unfinished = game.pairs.filter(pair => pair.owner == turn.seat and pair.advance is not none)
    pair = rng.choice(unfinished) else panic("the player to move has no pair")
    wild = Move {
      turn: turn.number,
      pair: pair.name,
      steps: List.filled_by(3, _ => directions[rng.below(4)]),
    }

    safe = Move { ..wild, steps: pair.advance else panic("the pair is unfinished") }
    game = try_move(player, id, wild)
      else try_move(player, id, safe)
      else panic("an advance was refused")
  }

  if game.status != "finished" { panic("the game stopped before the board was finished") }
  (copper, game)
}

fn time_large_challenges() {
  (_, challenger) = (sign_up("idle"), sign_up("picky"))
  for _ in 0..200 {
    sent = Clock.monotonic()
    id = challenger.post_json<Game>("/games", `{"rival":"idle","size":"large"}`).id
    if Clock.monotonic() - sent > 1s { panic("a challenge took over a second") }
    _ = challenger.request("/games/{id}", web.Request { method: "DELETE" })
  }
}

fn main() {
  var server = start()
  time_large_challenges()
  duels = tasks.map_index(4, play_duel)

  _ = exec.stop(server, :kill, 0s)
  server = start()
  for (player, game) in duels {
    if player.get_json<Game>("/games/{game.id}") != game { panic("a game is lost") }
    if not player.get("/games/{game.id}/board").text().contains("finished") {
      panic("the board isn't drawn")
    }
  }

  if exec.stop(server, :term, 10s) is not :exited(0) { panic("the server didn't stop cleanly") }
}
