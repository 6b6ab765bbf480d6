// Turns that run out, and games that are abandoned or resigned, on the real server.
import tasks
import time
import server/scenarios { day, kill, start, wait }
import /src/main { with_server }
import /src/referee
import ./helpers { Duel, advance_body, duel_between, log_in, sign_up, start_duel_on_any_board }

with scenarios

test "the service advances for a player whose day runs out" {
  with_server(() => {
    Duel { ann, path, .. } = start_duel_on_any_board()
    before = ann.get(path)
    wait(day - 1m)
    expect ann.get(path).body == before.body
    wait(2m)
    after = ann.get(path)
    expect after.json_at("moves.0.steps") == before.json_at("pairs.0.advance")
    expect after.json_at("moves.0.by_service") == "true" and after.text_at("turn.seat") == "tin"
    expect ann.post("{path}/moves", advance_body(before)).status() == 409
  })
}

test "a week's outage costs one turn, and the next player gets a whole day" {
  with_server(() => {
    Duel { bo, path, .. } = start_duel_on_any_board()
    kill()
    wait(day * 7)
    start([])
    wait(day - 1m)
    expect bo.get(path).int_at("moves.size") == 1
  })
}

test "a move at the deadline is played by its player or the service, and never both" {
  with_server(() => {
    Duel { ann, path, .. } = start_duel_on_any_board()
    game = ann.get(path)
    ends = time.parse(game.text_at("turn.ends")) else panic("that isn't a time")
    wait(ends - Clock.now() - each(0ms, 1ms, 5ms))
    status = simulate(only: [], () => ann.post("{path}/moves", advance_body(game)).status())
    wait(1m)
    after = ann.get(path)
    expect after.int_at("moves.size") == 1
    expect status == if after.json_at("moves.0.by_service") == "true" { 409 } else { 200 }
  })
}

test "a game that both players abandon still ends, in a draw" {
  set_time_limit(120s)
  with_server(() => {
    (size, days) = each(("small", 60), ("medium", 120))
    path = duel_between(sign_up("ann"), sign_up("bo"), size).path
    wait(day * days, jumps: 2 * days)
    game = referee.checked(log_in("ann").get(path).body)
    expect game.status == "finished" and game.winner is none
    expect game.moves.all(move => move.by_service)
  })
}

test "a player who resigns loses, and then the game never changes" {
  with_server(() => {
    Duel { ann, bo, path } = start_duel_on_any_board()
    move = advance_body(ann.get(path))
    expect bo.delete(path).text_at("error") == "already_started"
    ended = bo.post("{path}/resign", "")
    expect ended.text_at("status") == "resigned" and ended.text_at("winner") == "copper"
    expect ann.post("{path}/resign", "").text_at("error") == "game_is_over"
    expect ann.post("{path}/moves", move).text_at("error") == "game_is_over"
    wait(day * 2)
    expect bo.get(path).body == ended.body
  })
}

test "when both players resign during a move, just one of them loses" {
  with_server(() => {
    Duel { ann, bo, path } = start_duel_on_any_board()
    move = advance_body(ann.get(path))
    statuses = simulate(only: [], () => tasks.map_index(3, i => match i {
      0 => ann.post("{path}/resign", "").status()
      1 => bo.post("{path}/resign", "").status()
      else => ann.post("{path}/moves", move).status()
    }))

    game = ann.get(path)
    expect game.text_at("status") == "resigned"
    expect statuses[..2] == if game.text_at("winner") == "tin" { [200, 409] } else { [409, 200] }
    expect (statuses[2], game.int_at("moves.size")) is (200, 1) | (409, 0)
  })
}
