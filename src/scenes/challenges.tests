// Making, answering and calling off challenges, on the real server.
import json
import tasks
import server/scenarios { anonymous, as_user }
import /src/main { with_server }
import /src/referee { Spot }
import ./helpers { challenge, challenge_ann, has_same_board, is_refused, sign_up }

with scenarios

test "a member can challenge any other member" {
  with_server(() => {
    (ann, _) = (sign_up("ann"), sign_up("bo"))
    made = challenge(ann, "bo")
    expect made.status() == 201 and made.int_at("width") == 12  // The default size is medium.
    expect challenge(ann, "ann").status() == 422 and challenge(ann, "cy").status() == 422
    expect challenge(anonymous(), "bo").status() == 401
  })
}

test "a member can be challenged by whatever name they signed up with" {
  with_server(() => {
    name = each("ann@example.com", "ann@lab", "@ann", "Ann Lee", "Éa", "<ann>", "7")
    login = json.object().put("name", name).put("password", "a long password").finish()
    rival = as_user("rival").with_login(anonymous().post("/join", login))
    expect challenge(rival, name).text_at("message") == "you can't challenge yourself"
    made = challenge(sign_up("bo"), name)
    expect made.status() == 201 and made.text_at("copper.name") == name
    expect rival.post("/games/{made.text_at("id")}/accept", "").status() == 200
  })
}

test "a challenge that can't be read is refused, and says which field is wrong" {
  with_server(() => {
    (_, bo) = (sign_up("ann"), sign_up("bo"))
    huge = challenge_ann(bo, "huge")
    expect is_refused(huge, 400, "bad_request") and huge.text_at("field") == "size"
    misspelled = bo.post("/games", `{"rival":"ann","sise":"small"}`)
    expect is_refused(misspelled, 400, "unknown_name") and misspelled.text_at("field") == "sise"
    expect is_refused(challenge(bo, "a".repeat(70_000)), 413, "too_large")
  })
}

test "both players see the same board, and nobody else sees it" {
  with_server(() => {
    (ann, bo, cy) = (sign_up("ann"), sign_up("bo"), sign_up("cy"))
    made = bo.post("/games", `{"rival":"ann","size":"small"}`)
    path = "/games/{made.text_at("id")}"
    seen = ann.get(path)
    expect made.text_at("you") == "tin" and seen.text_at("you") == "copper"
    expect seen.text_at("status") == "invited" and seen.text_at("tin.name") == "bo"
    expect seen.int_at("width") == 8 and seen.int_at("pairs.size") == 6
    expect seen.json_at("pairs") == made.json_at("pairs")
    expect ann.get("{path}/board").contains("D  tin twin")
      and cy.get("{path}/board").status() == 404
    expect cy.get(path).status() == 404 and cy.get("/games").int_at("games.size") == 0
  })
}

test "a challenge is level, and reading or accepting it doesn't change its board" {
  with_server(() => {
    (ann, bo) = (sign_up("ann"), sign_up("bo"))
    made = challenge_ann(bo, "small")
    path = "/games/{referee.checked_level(made.body).id}"
    expect has_same_board(ann.get(path), made)
    expect has_same_board(ann.post("{path}/accept", ""), made)
  })
}

test "a member who keeps withdrawing gets boards that are level, honestly routed and varied" {
  set_time_limit(5m)
  with_server(() => {
    (_, bo, size) = (sign_up("ann"), sign_up("bo"), each("small", "medium", "large"))
    var layouts = Map<List<Spot>, Int>(), twins = Set<Bool>()
    for _ in 0..200 {
      made = challenge_ann(bo, size)
      expect made.status() == 201
      game = referee.checked_level(made.body)
      layouts.increment(game.pairs.flat_map(pair => copy pair.pads))
      twins.add(game.copper.twins_match)
      expect bo.delete("/games/{game.id}").status() == 204
    }

    expect layouts.count((_, times) => times == 1) >= 195 and twins.size == 2
  })
}

test "either player can call off a challenge, and only one waits at a time" {
  with_server(() => {
    (ann, bo) = (sign_up("ann"), sign_up("bo"))
    path = "/games/{challenge(bo, "ann").text_at("id")}"
    expect challenge(bo, "ann").text_at("error") == "already_challenged"
    expect ann.post("{path}/resign", "").text_at("error") == "not_started"
    expect (if each(true, false) { ann } else { bo }).delete(path).status() == 204
    expect ann.get(path).status() == 404 and challenge(bo, "ann").status() == 201
  })
}

test "when a challenge is accepted and withdrawn at once, only one of them happens" {
  with_server(() => {
    (ann, bo) = (sign_up("ann"), sign_up("bo"))
    path = "/games/{challenge_ann(bo, "small").text_at("id")}"
    statuses = simulate(only: [], () => tasks.map_index(2, i => {
      if i == 0 { ann.post("{path}/accept", "").status() } else { bo.delete(path).status() }
    }))

    expect statuses == if ann.get(path).status() == 200 { [200, 409] } else { [404, 204] }
  })
}
