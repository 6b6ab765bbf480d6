// Runs the built server in little memory, and checks that members who use up all that they may, of
// challenges or of idempotency keys, don't spoil other people's games.
import exec
import json { Json }
import tasks
import web
import ./built_server { Game, Move, challenge_body, log_in, sign_up, start_game }

data Refused is Json { error: Text }

fn with_server<E>(memory: Setting, scenario: fn() fails E) {
  server = built_server.start(log: :discard, variables: [
    exec.EnvVar { name: "STET_MEMORY", value: memory },
    exec.EnvVar { name: "DATA", value: "data-{memory}" },
  ])

  scenario()
  built_server.stop(server)
}

fn first_move(game: Game) -> Move {
  pair = game.pairs[0]
  Move { turn: 1, pair: pair.name, steps: pair.advance else panic("a new pair is done") }
}

// Returns false if the challenger has too many waiting.
fn try_challenge(challenger: web.Client, rival: Str) -> Bool {
  body = challenge_body(rival, "small")
  :response(reply) = challenger.send("/games", web.Request { method: "POST", body: :json(body) })
    else panic("a challenge got no reply")
  if reply.status == 201 { return true }
  if reply.status != 409 or reply.parse_json<Refused>().error != "too_many_challenges" {
    panic("a challenge got {reply.status}")
  }

  false
}

fn crowd_challenges_itself() {
  (ann, bo) = (sign_up("ann"), sign_up("bo"))
  games = List.filled_by(150, _ => start_game(ann, "ann", bo, "large"))
  crowd = List.filled_by(300, i => sign_up("m{i}"))
  made = tasks.map_index(4, part => {
    var count = 0
    for i in part..crowd.size by 4 {
      for rival in 0..crowd.size {
        if rival != i and try_challenge(crowd[i], "m{rival}") { count += 1 }
      }
    }

    count
  })

  if made.sum() != 9_000 { panic("{made.sum()} challenges were made") }
  again = log_in("ann")
  for game in games {
    _ = again.post_json<Game>("/games/{game.id}/moves", json.encode(first_move(game)))
  }
}

fn write(member: web.Client, method: Literal, path: Url, body: Str, key: Str) -> web.Response {
  request = web.Request { method, body: :json(body), headers: [("idempotency-key", key)] }
  :response(reply) = member.send(path, request) else panic("a write got no reply")
  reply
}

fn one_member_uses_every_key() {
  (ann, bo, cy) = (sign_up("ann"), sign_up("bo"), sign_up("cy"))
  (game, cys) = (start_game(ann, "ann", bo, "large"), start_game(ann, "ann", cy, "large"))
  orders: Url = "/games/{cys.id}/orders"
  empty = `{"turn":1,"moves":[]}`
  first = write(cy, "PUT", orders, empty, "0")
  for key in 1..=5_000 {
    status = write(cy, "PUT", orders, empty, "{key}").status
    if status != (if key < 5_000 { 200 } else { 429 }) { panic("key {key} got {status}") }
  }

  if write(cy, "PUT", orders, empty, "0").text() != first.text() { panic("Cy's reply is lost") }
  _ = cy.request(orders, web.Request { method: "PUT", body: :json(empty) })

  move = json.encode(first_move(game))
  replies = List.filled_by(2, _ => write(ann, "POST", "/games/{game.id}/moves", move, "0"))
  if replies[0].status != 200 { panic("Ann's move got {replies[0].status}") }
  if replies[1].text() != replies[0].text() { panic("Ann's reply is lost") }
}

fn main() {
  with_server("256M", one_member_uses_every_key)
  with_server("64M", crowd_challenges_itself)
}
