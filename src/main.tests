// These tests run the real server on a simulated network, disk and clock.
import json
import server/scenarios { Reply, TestClient, anonymous, as_user }

with scenarios

fn with_server(scenario: fn()) { scenarios.run(main, scenario) }

fn sign_up(name: Str) -> TestClient {
  as_user(name).with_login(anonymous().post("/join", "name={name}&password={name}+password", :form))
}

fn challenge(challenger: TestClient, rival: Str) -> Reply {
  challenger.post("/games", json.object().put("rival", rival).finish())
}

test "a member can challenge any other member" {
  with_server(() => {
    (ann, _) = (sign_up("ann"), sign_up("bo"))
    expect challenge(ann, "bo").status() == 201
    expect challenge(ann, "ann").status() == 422 and challenge(ann, "cy").status() == 422
    expect challenge(anonymous(), "bo").status() == 401
  })
}

test "both players see the same board, and nobody else sees it" {
  with_server(() => {
    (ann, bo, cy) = (sign_up("ann"), sign_up("bo"), sign_up("cy"))
    made = bo.post("/games", `{"rival":"ann","size":"small"}`)
    path = "/games/{made.text_at("id")}"
    seen = ann.get(path)
    expect made.text_at("you") == "tin" and seen.text_at("you") == "copper"
    expect seen.text_at("status") == "invited" and seen.text_at("tin.name") == "bo"
    expect seen.int_at("width") == 8 and seen.int_at("pairs.size") == 6
    expect seen.json_at("pairs") == made.json_at("pairs")
    expect cy.get(path).status() == 404 and cy.get("/games").int_at("games.size") == 0
  })
}

test "a member's games are listed newest first, a page at a time" {
  with_server(() => {
    (ann, bo, _) = (sign_up("ann"), sign_up("bo"), sign_up("cy"))
    ids = [challenge(ann, "bo"), challenge(bo, "ann"), challenge(ann, "cy")].map(
      r => r.text_at("id")
    )
    first = ann.get("/games?limit=2")
    expect first.text_at("games.0.id") == ids[2] and first.text_at("games.1.id") == ids[1]
    second = ann.get("/games?limit=2&from={first.text_at("next")}")
    expect second.text_at("games.0.id") == ids[0] and second.json_at("next") == "null"
  })
}
