// These tests run the real server on a simulated network, disk and clock.
import json
import server/scenarios { Reply, TestClient, anonymous, as_user }

with scenarios

fn with_server(scenario: fn()) { scenarios.run(main, scenario) }

fn sign_up(name: Str) -> TestClient {
  as_user(name).with_login(anonymous().post("/join", "name={name}&password={name}+password", :form))
}

fn challenge(challenger: TestClient, rival: Str) -> Reply {
  challenger.post("/games", json.object().put("rival", rival).finish())
}

test "a member can challenge any other member" {
  with_server(() => {
    (ann, _) = (sign_up("ann"), sign_up("bo"))
    expect challenge(ann, "bo").status() == 201
    expect challenge(ann, "ann").status() == 422 and challenge(ann, "cy").status() == 422
    expect challenge(anonymous(), "bo").status() == 401
  })
}
