// Runs the built server in little memory, and checks that members who use up all that they may, of
// challenges or of idempotency keys, don't spoil other people's games.
import exec
import json { Json }
import settings
import tasks
import web

data Login is Json { name: Text, password: Text }
data Joined is Json { token: Text }
data Challenge is Json { rival: Text, size: Text }
data Pair is Json { name: Text, advance: List<Text>? }
data Game is Json { id: Text, pairs: List<Pair> }
data Move is Json { turn: Int, pair: Text, steps: List<Text> }
data Refused is Json { error: Text }

fn with_server<E>(memory: Setting, scenario: fn() fails E) {
  program = settings.program("PROGRAM") else panic("PROGRAM isn't set")
  options = exec.Start {
    output: :pipe,
    error: :discard,
    settings: [
      exec.EnvVar { name: "STET_MEMORY", value: memory },
      exec.EnvVar { name: "DATA", value: "data-{memory}" },
    ],
    overrides: exec.any_environment(),
  }

  :started(server) = exec.start(program, options) else panic("the server didn't start")
  if Exec.stream(server, :output)?.next() is none { panic("the server didn't start") }
  scenario()
  if exec.stop(server, :term, 10s) is not :exited(0) { panic("the server didn't stop cleanly") }
}

// `path` is /join or /login.
fn enter(path: Url, name: Str) -> web.Client {
  url = settings.url("URL") else panic("URL isn't set")
  var api = web.Client { site: web.site(url) }
  login = Login { name, password: "a long password" }
  api.auth = web.bearer_from_secret(api.post_json<Joined>(path, json.encode(login)).token, url)
  api
}

// Ann plays copper, so it's her turn.
fn start_game(ann: web.Client, bo: web.Client) -> Game {
  id = bo.post_json<Game>("/games", json.encode(Challenge { rival: "ann", size: "large" })).id
  ann.post_json<Game>("/games/{id}/accept", "\{}")
}

fn Game.first_move(self) -> Move {
  Move { turn: 1, pair: @pairs[0].name, steps: @pairs[0].advance else panic("a new pair is done") }
}

// Returns false if the challenger has too many waiting.
fn try_challenge(challenger: web.Client, rival: Str) -> Bool {
  body = json.encode(Challenge { rival, size: "small" })
  :response(reply) = challenger.send("/games", web.Request { method: "POST", body: :json(body) })
    else panic("a challenge got no reply")
  if reply.status == 201 { return true }
  if reply.status != 409 or reply.parse_json<Refused>().error != "too_many_challenges" {
    panic("a challenge got {reply.status}")
  }

  false
}

fn crowd_challenges_itself() {
  (ann, bo) = (enter("/join", "ann"), enter("/join", "bo"))
  games = List.filled_by(150, _ => start_game(ann, bo))
  crowd = List.filled_by(300, i => enter("/join", "m{i}"))
  made = tasks.map_index(4, part => {
    var count = 0
    for i in part..crowd.size by 4 {
      for rival in 0..crowd.size {
        if rival != i and try_challenge(crowd[i], "m{rival}") { count += 1 }
      }
    }

    count
  })

  if made.sum() != 9_000 { panic("{made.sum()} challenges were made") }
  again = enter("/login", "ann")
  for game in games {
    _ = again.post_json<Game>("/games/{game.id}/moves", json.encode(game.first_move()))
  }
}

fn write(member: web.Client, method: Literal, path: Url, body: Str, key: Str) -> web.Response {
  request = web.Request { method, body: :json(body), headers: [("idempotency-key", key)] }
  :response(reply) = member.send(path, request) else panic("a write got no reply")
  reply
}

fn one_member_uses_every_key() {
  (ann, bo, cy) = (enter("/join", "ann"), enter("/join", "bo"), enter("/join", "cy"))
  (game, cys) = (start_game(ann, bo), start_game(ann, cy))
  orders: Url = "/games/{cys.id}/orders"
  empty = `{"turn":1,"moves":[]}`
  first = write(cy, "PUT", orders, empty, "0")
  for key in 1..=5_000 {
    status = write(cy, "PUT", orders, empty, "{key}").status
    if status != (if key < 5_000 { 200 } else { 429 }) { panic("key {key} got {status}") }
  }

  if write(cy, "PUT", orders, empty, "0").text() != first.text() { panic("Cy's reply is lost") }
  _ = cy.request(orders, web.Request { method: "PUT", body: :json(empty) })

  move = json.encode(game.first_move())
  replies = List.filled_by(2, _ => write(ann, "POST", "/games/{game.id}/moves", move, "0"))
  if replies[0].status != 200 { panic("Ann's move got {replies[0].status}") }
  if replies[1].text() != replies[0].text() { panic("Ann's reply is lost") }
}

fn main() {
  with_server("256M", one_member_uses_every_key)
  with_server("64M", crowd_challenges_itself)
}
