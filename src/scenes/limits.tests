// What one member can use up, on the real server.
import json
import tasks
import server/scenarios { Reply, TestClient, day, kill, start, wait }
import /src/main { with_server }
import ./helpers {
  Duel, challenge, has_too_many_challenges, is_refused, move_body, orders_body, sign_up,
  start_duel_on_fixed_board, with_key,
}

with scenarios

fn sign_up_rivals(count: Size) -> List<TestClient> { List.filled_by(count, i => sign_up("m{i}")) }

fn challenge_rival(challenger: TestClient, number: Int) -> Reply {
  challenger.post("/games", json.object().put("rival", "m{number}").put("size", "small").finish())
}

// Challenges the first `count` rivals, and returns the challenges' paths.
fn challenge_rivals(challenger: TestClient, count: Size) -> List<Text> {
  List.filled_by(count, i => {
    made = challenge_rival(challenger, i)
    expect made.status() == 201
    "/games/{made.text_at("id")}"
  })
}

test "a member can have 30 challenges waiting, and each answer frees a place" {
  with_server(() => {
    (cy, dee, rivals) = (sign_up("cy"), sign_up("dee"), sign_up_rivals(34))
    paths = challenge_rivals(cy, 30)
    expect has_too_many_challenges(challenge_rival(cy, 30))
    expect rivals[30].get("/games").int_at("games.size") == 0
    expect challenge_rival(cy, 0).text_at("error") == "already_challenged"
    expect challenge(cy, each("cy", "nobody")).text_at("error") == "no_such_rival"
    expect challenge(dee, "cy").status() == 201

    expect rivals[0].post("{paths[0]}/accept", "").status() == 200
    expect rivals[1].delete(paths[1]).status() == 204 and cy.delete(paths[2]).status() == 204
    for number in 30..33 { expect challenge_rival(cy, number).status() == 201 }
    expect has_too_many_challenges(challenge_rival(cy, 33))
    kill()
    start([])
    expect has_too_many_challenges(challenge_rival(cy, 33))
  })
}

test "a retry of the challenge that took the last place gets its first reply" {
  with_server(() => {
    (cy, _) = (sign_up("cy"), sign_up_rivals(30))
    _ = challenge_rivals(cy, 29)
    retrying = with_key(cy, "k")
    first = challenge_rival(retrying, 29)
    expect first.status() == 201 and challenge_rival(retrying, 29).body == first.body
  })
}

test "when challenges race for one rival, just one is made" {
  with_server(() => {
    (cy, _) = (sign_up("cy"), sign_up_rivals(1))
    replies = simulate(only: [], () => tasks.map_index(2, _ => challenge_rival(cy, 0)))
    [refused] = replies.filter(reply => reply.status() != 201) else panic("not just one was made")
    expect refused.text_at("error") == "already_challenged"
  })
}

test "when challenges race for the last place, just one gets it" {
  set_time_limit(120s)
  with_server(() => {
    (cy, _) = (sign_up("cy"), sign_up_rivals(32))
    _ = challenge_rivals(cy, 29)
    replies = simulate(only: [], () => tasks.map_index(3, i => challenge_rival(cy, 29 + i)))
    expect replies.count(has_too_many_challenges) == 2
    expect cy.get("/games").int_at("games.size") == 30
  })
}

test "a member can make 5,000 writes under new keys in a day, and can retry them after that" {
  set_time_limit(5m)
  with_server(() => {
    Duel { ann, bo, path } = start_duel_on_fixed_board()
    (orders, empty) = ("{path}/orders", orders_body(1, ""))
    first = with_key(bo, "key 0").put(orders, empty)
    for number in 1..5_000 {
      expect with_key(bo, "key {number}").put(orders, empty).status() == 200
    }

    refused = with_key(bo, "key 5000").put(orders, orders_body(1, "D:n"))
    expect is_refused(refused, 429, "too_many")
    expect bo.get(path).body == first.body
    expect bo.put(orders, orders_body(1, "D:n")).status() == 200
    expect with_key(bo, "key 0").put(orders, empty).body == first.body
    moved = with_key(ann, "key 0").post("{path}/moves", move_body(1, "A:w"))
    expect moved.status() == 200
    expect with_key(ann, "key 0").post("{path}/moves", move_body(1, "A:w")).body == moved.body

    kill()
    start([])
    wait(day - 1h)
    expect challenge(with_key(bo, "key 5000"), "ann").status() == 429
    wait(1h + 1m)
    expect challenge(with_key(bo, "key 5000"), "ann").status() == 201
  })
}
