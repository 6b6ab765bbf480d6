// Moves by hand and their previews, on the real server.
import random
import tasks
import server/scenarios { day, wait }
import /src/main { with_server }
import /src/random_moves { wild_steps }
import /src/referee { Shown }
import ./helpers {
  Duel, advance_body, advance_to_the_end, duel_between, is_refused, move_body, orders_body, shown,
  sign_up, start_duel_on_any_board, with_key, written,
}

with scenarios

test "two players who only advance finish the board that was held at the start, and draw" {
  with_server(() => {
    game = advance_to_the_end(duel_between(sign_up("ann"), sign_up("bo"), each("small", "large")))
    expect game.int_at("copper.score") == game.int_at("tin.score")
    expect game.json_at("winner") == "null"
  })
}

// Sends a wild move, or now and then an advance, and has the referee judge the reply. Returns the
// game as it then is, and the error code or "played".
fn try_wild_move(duel: Duel, game: Shown, edit rng: random.Rng) -> (Shown, Text) {
  turn = game.turn else panic("the game is over")
  open = game.pairs.filter(pair => pair.owner == turn.seat and pair.advance is not none)
  pair = rng.choice(if rng.chance(0.1) { game.pairs } else { open }) else panic("there's no pair")
  wild = wild_steps(edit rng).map(step => copy step.name)
  steps = if rng.chance(0.15) { pair.advance else wild } else { wild }

  mover = if turn.seat == "copper" { duel.ann } else { duel.bo }
  reply = mover.post("{duel.path}/moves", move_body(turn.number, written(pair.name, steps)))
  foul = game.foul(turn.seat, pair, steps)
  if reply.status() != 200 {
    is_advance = pair.owner == turn.seat and steps == pair.advance
    expect reply.status() == 422 and not is_advance
    expect reply.text_at("error") == (foul else "no_way_to_finish")
    return (game, reply.text_at("error"))
  }

  next = referee.checked(reply.body)
  expect foul is none and next.you == turn.seat
  expect next.moves[..game.moves.size] == game.moves
  [played] = next.moves[game.moves.size..] else panic("one move was played")
  expect played.pair == pair.name and played.steps == steps and not played.by_service
  expect next.pairs.map(it => (it.pads, it.owner, it.is_twin))
    == game.pairs.map(it => (it.pads, it.owner, it.is_twin))
  (next, "played")
}

test "a referee agrees with every reply in wild games, which meet every refusal" {
  set_time_limit(120s)
  with_server(() => {
    (ann, bo) = (sign_up("ann"), sign_up("bo"))
    var rng = random.new(1), outcomes = Set<Text>(), twins = Set<Bool>()
    for played in 0..20 {
      if played >= 3 and outcomes.size == 7 and twins.size == 2 { break }
      duel = duel_between(ann, bo, "small")
      var game = referee.checked(ann.get(duel.path).body)
      while game.turn is not none {
        (next, outcome) = try_wild_move(duel, game, edit rng)
        outcomes.add(outcome)
        twins.extend([next.copper.twins_match, next.tin.twins_match])
        game = next
      }

      game.check_drawing(bo.get("{duel.path}/board").body)
    }

    expect twins.size == 2
    expect outcomes == Set<Text>.of([
      "played",
      "not_your_pair",
      "pair_is_finished",
      "not_one_turn",
      "off_the_board",
      "touches_copper",
      "no_way_to_finish",
    ])
  })
}

test "on each size of board, the game, its drawing and its place in the list agree" {
  with_server(() => {
    (size, width, pairs) = each(("small", 8, 6), ("medium", 12, 8), ("large", 16, 12))
    duel = duel_between(sign_up("ann"), sign_up("bo"), size)
    wait(day * 2 + 1m)
    var game = referee.checked(duel.ann.get(duel.path).body), rng = random.new(1)
    expect game.width == width and game.pairs.size == pairs
    expect game.moves.map(move => move.by_service) == [true, true]
    while game.moves.size < 12 { game = try_wild_move(duel, game, edit rng).0 }

    game.check_drawing(duel.ann.get("{duel.path}/board").body)
    (shown, listed) = (duel.bo.get(duel.path), duel.bo.get("/games"))
    expect shown.text_at("copper.name") == "ann" and shown.text_at("tin.name") == "bo"
    for field in ["id", "status", "you", "copper", "tin", "turn", "winner", "waiting_for"] {
      expect listed.json_at("games.0.{field}") == shown.json_at(field)
    }
  })
}

test "a refused move says why, and doesn't use up the turn" {
  with_server(() => {
    Duel { ann, bo, path } = start_duel_on_any_board()
    before = ann.get(path)
    for (client, turn, move, status, code) in [
      (bo, 1, "D:d", 409, "not_your_turn"),
      (ann, 2, "A:d", 409, "wrong_turn_number"),
      (ann, 1, "D:d", 422, "not_your_pair"),
      (ann, 1, "Z:d", 422, "not_your_pair"),
      (ann, 1, ":d", 422, "not_your_pair"),
      (ann, 1, "A:de", 422, "not_one_turn"),
    ] {
      reply = client.post("{path}/moves", move_body(turn, move))
      expect is_refused(reply, status, code)
    }

    expect ann.post("{path}/moves", `{"turn":1,"pair":"A","steps":["up"]}`).status() == 400
    expect sign_up("cy").post("{path}/moves", advance_body(before)).status() == 404
    expect ann.get(path).body == before.body
  })
}

test "a name that no pair could have is refused before the turn, but only in a move" {
  with_server(() => {
    Duel { bo, path, .. } = start_duel_on_any_board()
    for route in ["{path}/moves", "{path}/preview"] {
      expect is_refused(bo.post(route, move_body(1, "Z:d")), 409, "not_your_turn")
      expect is_refused(bo.post(route, move_body(1, "?:d")), 422, "not_your_pair")
      expect is_refused(bo.post(route, move_body(1, "d:d")), 422, "not_your_pair")
    }

    expect is_refused(bo.put("{path}/orders", orders_body(2, "?:d")), 409, "wrong_turn_number")
  })
}

test "a preview shows just what the move then does, and saves nothing" {
  with_server(() => {
    Duel { ann, bo, path } = start_duel_on_any_board()
    (before, drill) = (ann.get(path), move_body(1, "A:d"))
    previewed = ann.post("{path}/preview", drill)
    expect previewed.int_at("pairs.0.laid.size") == 2 and ann.get(path).body == before.body
    expect bo.post("{path}/preview", drill).text_at("error") == "not_your_turn"
    expect sign_up("cy").post("{path}/preview", drill).status() == 404
    expect ann.post("{path}/moves", drill).json_at("pairs") == previewed.json_at("pairs")
  })
}

test "when two moves are sent for one turn, only one is played" {
  with_server(() => {
    Duel { ann, path, .. } = start_duel_on_any_board()
    game = ann.get(path)
    on_b = shown(game).pairs[1].advance else panic("B is finished")
    bodies = [advance_body(game), move_body(1, written("B", on_b))]
    statuses = simulate(
      only: [],
      () => tasks.map_index(2, i => ann.post("{path}/moves", bodies[i]).status()),
    )
    expect statuses.has(200) and statuses.has(409) and ann.get(path).int_at("moves.size") == 1
  })
}

test "whatever fails, an acknowledged move is kept, and a retry doesn't play it twice" {
  with_server(() => {
    Duel { ann, bo, path } = start_duel_on_any_board()
    (body, retrying) = (advance_body(ann.get(path)), with_key(ann, "k"))
    reply = simulate(() => retrying.post("{path}/moves", body))
    if reply.end is :status(200) { expect ann.get(path).body == reply.body }
    expect retrying.post("{path}/moves", body).status() == 200
    expect bo.get(path).int_at("moves.size") == 1
  })
}
