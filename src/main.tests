// These tests run the real server on a simulated network, disk and clock.
import json
import random
import tasks
import time
import server/access_test { Customer }
import server/request_search
import server/scenarios { TestClient, anonymous, as_user, day, kill, start, wait }
import server/two_worlds
import ./referee { Shown, Spot }
import ./scenes/helpers {
  Duel, advance_body, advance_to_the_end, challenge, challenge_ann, duel_between, has_same_board,
  is_refused, log_in, move_body, shown, sign_up, start_duel_on_any_board, written,
}

with scenarios

pub fn with_server(scenario: fn()) { scenarios.run(main, scenario) }

// The server starts on a copy of the store's files, from a folder that a test has embedded.
pub fn with_server_on(folder: [(Str, [u8])], scenario: fn()) {
  saved = folder.filter(((name, _)) => name.starts_with("state."))
  paths = saved.map(((name, _)) => "data/{name}")
  scenarios.run(main, files: List.filled_by(saved.size, i => (paths[i][..], saved[i].1)), scenario)
}

test "a member can challenge any other member" {
  with_server(() => {
    (ann, _) = (sign_up("ann"), sign_up("bo"))
    made = challenge(ann, "bo")
    expect made.status() == 201 and made.int_at("width") == 12  // The default size is medium.
    expect challenge(ann, "ann").status() == 422 and challenge(ann, "cy").status() == 422
    expect challenge(anonymous(), "bo").status() == 401
  })
}

test "a member can be challenged by whatever name they signed up with" {
  with_server(() => {
    name = each("ann@example.com", "ann@lab", "@ann", "Ann Lee", "Éa", "<ann>", "7")
    login = json.object().put("name", name).put("password", "a long password").finish()
    rival = as_user("rival").with_login(anonymous().post("/join", login))
    expect challenge(rival, name).text_at("message") == "you can't challenge yourself"
    made = challenge(sign_up("bo"), name)
    expect made.status() == 201 and made.text_at("copper.name") == name
    expect rival.post("/games/{made.text_at("id")}/accept", "").status() == 200
  })
}

test "both players see the same board, and nobody else sees it" {
  with_server(() => {
    (ann, bo, cy) = (sign_up("ann"), sign_up("bo"), sign_up("cy"))
    made = bo.post("/games", `{"rival":"ann","size":"small"}`)
    path = "/games/{made.text_at("id")}"
    seen = ann.get(path)
    expect made.text_at("you") == "tin" and seen.text_at("you") == "copper"
    expect seen.text_at("status") == "invited" and seen.text_at("tin.name") == "bo"
    expect seen.int_at("width") == 8 and seen.int_at("pairs.size") == 6
    expect seen.json_at("pairs") == made.json_at("pairs")
    expect ann.get("{path}/board").contains("D  tin twin")
      and cy.get("{path}/board").status() == 404
    expect cy.get(path).status() == 404 and cy.get("/games").int_at("games.size") == 0
  })
}

test "a challenge is level, and reading or accepting it doesn't change its board" {
  with_server(() => {
    (ann, bo) = (sign_up("ann"), sign_up("bo"))
    made = challenge_ann(bo, "small")
    path = "/games/{referee.checked_level(made.body).id}"
    expect has_same_board(ann.get(path), made)
    expect has_same_board(ann.post("{path}/accept", ""), made)
  })
}

test "a member who keeps withdrawing gets boards that are level, honestly routed and varied" {
  set_time_limit(5m)
  with_server(() => {
    (_, bo, size) = (sign_up("ann"), sign_up("bo"), each("small", "medium", "large"))
    var layouts = Map<List<Spot>, Int>(), twins = Set<Bool>()
    for _ in 0..200 {
      made = challenge_ann(bo, size)
      expect made.status() == 201
      game = referee.checked_level(made.body)
      layouts.increment(game.pairs.flat_map(pair => copy pair.pads))
      twins.add(game.copper.twins_match)
      expect bo.delete("/games/{game.id}").status() == 204
    }

    expect layouts.count((_, times) => times == 1) >= 195 and twins.size == 2
  })
}

test "a member's games are listed newest first, a page at a time" {
  with_server(() => {
    (ann, bo, _) = (sign_up("ann"), sign_up("bo"), sign_up("cy"))
    ids = [challenge(ann, "bo"), challenge(bo, "ann"), challenge(ann, "cy")].map(
      r => r.text_at("id")
    )
    first = ann.get("/games?limit=2")
    expect first.text_at("games.0.id") == ids[2] and first.text_at("games.1.id") == ids[1]
    second = ann.get("/games?limit=2&from={first.text_at("next")}")
    expect second.text_at("games.0.id") == ids[0] and second.json_at("next") == "null"
  })
}

test "two players who only advance finish the board that was held at the start, and draw" {
  with_server(() => {
    game = advance_to_the_end(duel_between(sign_up("ann"), sign_up("bo"), each("small", "large")))
    expect game.int_at("copper.score") == game.int_at("tin.score")
    expect game.json_at("winner") == "null"
  })
}

// Sends a wild move, or now and then an advance, and has the referee judge the reply. Returns the
// game as it then is, and the error code or "played".
fn try_wild_move(duel: Duel, game: Shown, edit rng: random.Rng) -> (Shown, Text) {
  turn = game.turn else panic("the game is over")
  open = game.pairs.filter(pair => pair.owner == turn.seat and pair.advance is not none)
  pair = rng.choice(if rng.chance(0.1) { game.pairs } else { open }) else panic("there's no pair")
  wild = List.filled_by(rng.between(1, 3), _ => referee.step_names[rng.below(5)])
  steps = if rng.chance(0.15) { pair.advance else wild } else { wild }

  mover = if turn.seat == "copper" { duel.ann } else { duel.bo }
  reply = mover.post("{duel.path}/moves", move_body(turn.number, written(pair.name, steps)))
  foul = game.foul(turn.seat, pair, steps)
  if reply.status() != 200 {
    is_advance = pair.owner == turn.seat and steps == pair.advance
    expect reply.status() == 422 and not is_advance
    expect reply.text_at("error") == (foul else "no_way_to_finish")
    return (game, reply.text_at("error"))
  }

  next = referee.checked(reply.body)
  expect foul is none and next.you == turn.seat
  expect next.moves[..game.moves.size] == game.moves
  [played] = next.moves[game.moves.size..] else panic("one move was played")
  expect played.pair == pair.name and played.steps == steps and not played.by_service
  expect next.pairs.map(it => (it.pads, it.owner, it.is_twin))
    == game.pairs.map(it => (it.pads, it.owner, it.is_twin))
  (next, "played")
}

test "a referee agrees with every reply in wild games, which meet every refusal" {
  set_time_limit(120s)
  with_server(() => {
    (ann, bo) = (sign_up("ann"), sign_up("bo"))
    var rng = random.new(1), outcomes = Set<Text>(), twins = Set<Bool>()
    for played in 0..20 {
      if played >= 3 and outcomes.size == 7 and twins.size == 2 { break }
      duel = duel_between(ann, bo, "small")
      var game = referee.checked(ann.get(duel.path).body)
      while game.turn is not none {
        (next, outcome) = try_wild_move(duel, game, edit rng)
        outcomes.add(outcome)
        twins.extend([next.copper.twins_match, next.tin.twins_match])
        game = next
      }

      game.check_drawing(bo.get("{duel.path}/board").body)
    }

    expect twins.size == 2
    expect outcomes == Set<Text>.of([
      "played",
      "not_your_pair",
      "pair_is_finished",
      "not_one_turn",
      "off_the_board",
      "touches_copper",
      "no_way_to_finish",
    ])
  })
}

test "on each size of board, the game, its drawing and its place in the list agree" {
  with_server(() => {
    (size, width, pairs) = each(("small", 8, 6), ("medium", 12, 8), ("large", 16, 12))
    duel = duel_between(sign_up("ann"), sign_up("bo"), size)
    wait(day * 2 + 1m)
    var game = referee.checked(duel.ann.get(duel.path).body), rng = random.new(1)
    expect game.width == width and game.pairs.size == pairs
    expect game.moves.map(move => move.by_service) == [true, true]
    while game.moves.size < 12 { game = try_wild_move(duel, game, edit rng).0 }

    game.check_drawing(duel.ann.get("{duel.path}/board").body)
    (shown, listed) = (duel.bo.get(duel.path), duel.bo.get("/games"))
    expect shown.text_at("copper.name") == "ann" and shown.text_at("tin.name") == "bo"
    for field in ["id", "status", "you", "copper", "tin", "turn", "winner", "waiting_for"] {
      expect listed.json_at("games.0.{field}") == shown.json_at(field)
    }
  })
}

test "a refused move says why, and doesn't use up the turn" {
  with_server(() => {
    Duel { ann, bo, path } = start_duel_on_any_board()
    before = ann.get(path)
    for (client, turn, move, status, code) in [
      (bo, 1, "D:d", 409, "not_your_turn"),
      (ann, 2, "A:d", 409, "wrong_turn_number"),
      (ann, 1, "D:d", 422, "not_your_pair"),
      (ann, 1, "Z:d", 422, "not_your_pair"),
      (ann, 1, ":d", 422, "not_your_pair"),
      (ann, 1, "A:de", 422, "not_one_turn"),
    ] {
      reply = client.post("{path}/moves", move_body(turn, move))
      expect is_refused(reply, status, code)
    }

    expect ann.post("{path}/moves", `{"turn":1,"pair":"A","steps":["up"]}`).status() == 400
    expect sign_up("cy").post("{path}/moves", advance_body(before)).status() == 404
    expect ann.get(path).body == before.body
  })
}

test "a preview shows just what the move then does, and saves nothing" {
  with_server(() => {
    Duel { ann, bo, path } = start_duel_on_any_board()
    (before, drill) = (ann.get(path), move_body(1, "A:d"))
    previewed = ann.post("{path}/preview", drill)
    expect previewed.int_at("pairs.0.laid.size") == 2 and ann.get(path).body == before.body
    expect bo.post("{path}/preview", drill).text_at("error") == "not_your_turn"
    expect sign_up("cy").post("{path}/preview", drill).status() == 404
    expect ann.post("{path}/moves", drill).json_at("pairs") == previewed.json_at("pairs")
  })
}

test "when two moves are sent for one turn, only one is played" {
  with_server(() => {
    Duel { ann, path, .. } = start_duel_on_any_board()
    game = ann.get(path)
    on_b = shown(game).pairs[1].advance else panic("B is finished")
    bodies = [advance_body(game), move_body(1, written("B", on_b))]
    statuses = simulate(
      only: [],
      () => tasks.map_index(2, i => ann.post("{path}/moves", bodies[i]).status()),
    )
    expect statuses.has(200) and statuses.has(409) and ann.get(path).int_at("moves.size") == 1
  })
}

test "whatever fails, an acknowledged move is kept, and a retry doesn't play it twice" {
  with_server(() => {
    Duel { ann, bo, path } = start_duel_on_any_board()
    (body, retrying) = (advance_body(ann.get(path)), ann.with_header("idempotency-key", "k"))
    reply = simulate(() => retrying.post("{path}/moves", body))
    if reply.end is :status(200) { expect ann.get(path).body == reply.body }
    expect retrying.post("{path}/moves", body).status() == 200
    expect bo.get(path).int_at("moves.size") == 1
  })
}

test "the service advances for a player whose day runs out" {
  with_server(() => {
    Duel { ann, path, .. } = start_duel_on_any_board()
    before = ann.get(path)
    wait(day - 1m)
    expect ann.get(path).body == before.body
    wait(2m)
    after = ann.get(path)
    expect after.json_at("moves.0.steps") == before.json_at("pairs.0.advance")
    expect after.json_at("moves.0.by_service") == "true" and after.text_at("turn.seat") == "tin"
    expect ann.post("{path}/moves", advance_body(before)).status() == 409
  })
}

test "a game that both players abandon still ends, in a draw" {
  set_time_limit(120s)
  with_server(() => {
    (size, days) = each(("small", 60), ("medium", 120))
    path = duel_between(sign_up("ann"), sign_up("bo"), size).path
    wait(day * days, jumps: 2 * days)
    game = referee.checked(log_in("ann").get(path).body)
    expect game.status == "finished" and game.winner is none
    expect game.moves.all(move => move.by_service)
  })
}

test "a week's outage costs one turn, and the next player gets a whole day" {
  with_server(() => {
    Duel { bo, path, .. } = start_duel_on_any_board()
    kill()
    wait(day * 7)
    start([])
    wait(day - 1m)
    expect bo.get(path).int_at("moves.size") == 1
  })
}

test "a move at the deadline is played by its player or the service, and never both" {
  with_server(() => {
    Duel { ann, path, .. } = start_duel_on_any_board()
    game = ann.get(path)
    ends = time.parse(game.text_at("turn.ends")) else panic("that isn't a time")
    wait(ends - Clock.now() - each(0ms, 1ms, 5ms))
    status = simulate(only: [], () => ann.post("{path}/moves", advance_body(game)).status())
    wait(1m)
    after = ann.get(path)
    expect after.int_at("moves.size") == 1
    expect status == if after.json_at("moves.0.by_service") == "true" { 409 } else { 200 }
  })
}

test "either player can call off a challenge, and only one waits at a time" {
  with_server(() => {
    (ann, bo) = (sign_up("ann"), sign_up("bo"))
    path = "/games/{challenge(bo, "ann").text_at("id")}"
    expect challenge(bo, "ann").text_at("error") == "already_challenged"
    expect ann.post("{path}/resign", "").text_at("error") == "not_started"
    expect (if each(true, false) { ann } else { bo }).delete(path).status() == 204
    expect ann.get(path).status() == 404 and challenge(bo, "ann").status() == 201
  })
}

test "when a challenge is accepted and withdrawn at once, only one of them happens" {
  with_server(() => {
    (ann, bo) = (sign_up("ann"), sign_up("bo"))
    path = "/games/{challenge_ann(bo, "small").text_at("id")}"
    statuses = simulate(only: [], () => tasks.map_index(2, i => {
      if i == 0 { ann.post("{path}/accept", "").status() } else { bo.delete(path).status() }
    }))

    expect statuses == if ann.get(path).status() == 200 { [200, 409] } else { [404, 204] }
  })
}

test "when both players resign during a move, just one of them loses" {
  with_server(() => {
    Duel { ann, bo, path } = start_duel_on_any_board()
    move = advance_body(ann.get(path))
    statuses = simulate(only: [], () => tasks.map_index(3, i => match i {
      0 => ann.post("{path}/resign", "").status()
      1 => bo.post("{path}/resign", "").status()
      else => ann.post("{path}/moves", move).status()
    }))

    game = ann.get(path)
    expect game.text_at("status") == "resigned"
    expect statuses[..2] == if game.text_at("winner") == "tin" { [200, 409] } else { [409, 200] }
    expect (statuses[2], game.int_at("moves.size")) is (200, 1) | (409, 0)
  })
}

test "a player who resigns loses, and then the game never changes" {
  with_server(() => {
    Duel { ann, bo, path } = start_duel_on_any_board()
    move = advance_body(ann.get(path))
    expect bo.delete(path).text_at("error") == "already_started"
    ended = bo.post("{path}/resign", "")
    expect ended.text_at("status") == "resigned" and ended.text_at("winner") == "copper"
    expect ann.post("{path}/resign", "").text_at("error") == "game_is_over"
    expect ann.post("{path}/moves", move).text_at("error") == "game_is_over"
    wait(day * 2)
    expect bo.get(path).body == ended.body
  })
}

// Cy has a game of their own against Ann, so there are real replies to compare.
test "a stranger can't tell that two members have a game" {
  set_time_limit(5m)
  two_worlds.run(with_server, worlds => {
    (ann, bo, cy) = (sign_up("ann"), sign_up("bo"), sign_up("cy"))
    _ = duel_between(ann, cy, "small")
    _ = worlds.secretly(owner: bo, outsiders: [cy, anonymous()], () => {
      made = challenge(bo, "ann")
      path = "/games/{made.text_at("id")}"
      _ = ann.post("{path}/accept", "")
      expect ann.post("{path}/moves", move_body(1, "A:d")).status() == 200
      made
    })

    _ = challenge(cy, "bo")
    _ = cy.post("/password", "old_password=bo+password&password=another+password", :form)
    worlds.also_get([
      "/games?limit=1", "/games?waiting_for=you", "/games?waiting_for=rival&limit=1",
    ])
  })
}

// Changes a member's password to what it was, and returns their new login.
fn renew_password(member: TestClient, name: Str) -> TestClient {
  body = "old_password={name}+password&password={name}+password"
  as_user(name).with_login(member.post("/password", body, :form))
}

// A customer is two members, who have a game under way and a challenge waiting. Every customer has
// to send the same requests, whatever their board, so the moves are holes at pads.
fn set_up_customer(name: Str) -> Customer {
  (host, rival) = (renew_password(sign_up(name), name), sign_up("{name}rival"))
  path = "/games/{challenge(rival, name).text_at("id")}"
  _ = host.post("{path}/accept", "")
  _ = host.post("{path}/preview", move_body(1, "A:d"))
  orders = `{"turn":1,"moves":[{"pair":"B","steps":["drill"]}]}`
  _ = host.post("{path}/orders/preview", orders)
  _ = host.put("{path}/orders", orders)
  _ = host.post("{path}/moves", move_body(1, "A:d"))
  _ = rival.post("{path}/moves", move_body(2, "E:d"))
  _ = challenge(rival, name)
  Customer { people: [host, rival] }
}

// Anyone can be challenged by name, which is the one way to reach a stranger.
test "each route keeps strangers out of a game" {
  set_time_limit(5m)
  access_test.run(with_server, set_up_customer, [:shared_input("POST /games", "rival")])
}

test "no sequence of requests breaks a rule or gets a 500" (seed: request_search.Seed) {
  set_time_limit(5m)
  request_search.run(with_server, seed, set_up_customer)
}
