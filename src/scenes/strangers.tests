// What other members can learn of a game or do to it, by any of the real server's routes.
import server/access_test { Customer }
import server/request_search
import server/scenarios { TestClient, anonymous, as_user }
import server/two_worlds
import /src/main { with_server }
import ./helpers { challenge, duel_between, move_body, sign_up }

with scenarios

test "anyone can ask whether the server is up" {
  with_server(() => { expect anonymous().get("/healthz").status() == 200 })
}

// Cy has a game of their own against Ann, so there are real replies to compare.
test "a stranger can't tell that two members have a game" {
  set_time_limit(5m)
  two_worlds.run(with_server, worlds => {
    (ann, bo, cy) = (sign_up("ann"), sign_up("bo"), sign_up("cy"))
    _ = duel_between(ann, cy, "small")
    _ = worlds.secretly(owner: bo, outsiders: [cy, anonymous()], () => {
      made = challenge(bo, "ann")
      path = "/games/{made.text_at("id")}"
      _ = ann.post("{path}/accept", "")
      expect ann.post("{path}/moves", move_body(1, "A:d")).status() == 200
      made
    })

    _ = challenge(cy, "bo")
    _ = cy.post("/password", "old_password=bo+password&password=another+password", :form)
    worlds.also_get([
      "/games?limit=1", "/games?waiting_for=you", "/games?waiting_for=rival&limit=1",
    ])
  })
}

// Changes a member's password to what it was, and returns their new login.
fn renew_password(member: TestClient, name: Str) -> TestClient {
  body = "old_password={name}+password&password={name}+password"
  as_user(name).with_login(member.post("/password", body, :form))
}

// A customer is two members, who have a game under way and a challenge waiting. Every customer has
// to send the same requests, whatever their board, so the moves are holes at pads.
fn set_up_customer(name: Str) -> Customer {
  (host, rival) = (renew_password(sign_up(name), name), sign_up("{name}rival"))
  path = "/games/{challenge(rival, name).text_at("id")}"
  _ = host.post("{path}/accept", "")
  _ = host.post("{path}/preview", move_body(1, "A:d"))
  orders = `{"turn":1,"moves":[{"pair":"B","steps":["drill"]}]}`
  _ = host.post("{path}/orders/preview", orders)
  _ = host.put("{path}/orders", orders)
  _ = host.post("{path}/moves", move_body(1, "A:d"))
  _ = rival.post("{path}/moves", move_body(2, "E:d"))
  _ = challenge(rival, name)
  Customer { people: [host, rival] }
}

// Anyone can be challenged by name, which is the one way to reach a stranger.
test "each route keeps strangers out of a game" {
  set_time_limit(5m)
  access_test.run(with_server, set_up_customer, [:shared_input("POST /games", "rival")])
}

test "no sequence of requests breaks a rule or gets a 500" (seed: request_search.Seed) {
  set_time_limit(5m)
  request_search.run(with_server, seed, set_up_customer)
}
