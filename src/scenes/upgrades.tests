// Data that earlier versions saved, on today's server. Each folder was written by a scene.
import server/scenarios { anonymous, as_user, day, wait }
import /src/main { with_server_on }
import /src/referee
import ./helpers {
  Duel, advance_to_the_end, challenge, change_password, checked_lists, credentials, has_same_board,
  has_too_many_challenges, is_refused, join_as, log_in,
}

with scenarios

// The last version that dealt uneven boards saved this, before there were orders or lists. The
// log's padding is cut. Bo has a small game under way against Ann, and a large challenge.
const before_level = embed "before_level/"
const saved_challenge: Str = embed "before_level/challenge.json"  // The reply to that challenge.
const saved_game: Str = embed "before_level/game.json"  // Bo's view, just before there were orders.

// An old reply, as it should be now that games have `orders` and `waiting_for`.
fn with_new_fields(reply: Str, waiting_for: Str) -> Text {
  reply.trim()
      .trim_suffix("}")
      .replace(`"by_service":false`, `"by_service":false,"by_order":false`)
      .replace(`"winner":null`, "\"winner\":null,\"waiting_for\":\"{waiting_for}\"")
    + `,"orders":{"at_once":false,"moves":[],"dropped":[]}}`
}

test "a challenge from before boards were level keeps its board, and copper wins by it" {
  with_server_on(before_level, () => {
    (ann, bo) = (log_in("ann"), log_in("bo"))
    path = "/games/{bo.get("/games").text_at("games.0.id")}"
    expect bo.get(path).body == with_new_fields(saved_challenge, waiting_for: "rival")
    expect has_same_board(bo.get(path), ann.post("{path}/accept", ""))
    game = advance_to_the_end(Duel { ann, bo, path })
    expect game.int_at("copper.score") == 177 and game.int_at("tin.score") == 163
    expect game.text_at("winner") == "copper"
  })
}

test "a game that was under way on an uneven board plays on, and tin wins by it" {
  with_server_on(before_level, () => {
    wait(day + 1h)  // Bo's turn falls overdue.
    (ann, bo) = (log_in("ann"), log_in("bo"))
    path = "/games/{bo.get("/games").text_at("games.1.id")}"
    expect referee.checked(bo.get(path).body).moves.map(move => move.by_service) == [false, true]
    game = advance_to_the_end(Duel { ann, bo, path })
    expect game.int_at("copper.score") == 114 and game.int_at("tin.score") == 130
    expect game.text_at("winner") == "tin"
  })
}

test "a game that was saved before there were orders opens as it was, and can have them" {
  with_server_on(before_level, () => {
    (ann, bo) = (log_in("ann"), log_in("bo"))
    path = "/games/{bo.get("/games").text_at("games.1.id")}"
    expect bo.get(path).body == with_new_fields(saved_game, waiting_for: "you")
    expect referee.checked(ann.get(path).body).orders == referee.no_orders
    _ = bo.put("{path}/orders", `{"turn":2,"moves":[{"pair":"F","steps":["west"]}]}`)
    _ = ann.put("{path}/orders", `{"turn":2,"moves":[{"pair":"C","steps":["north"]}]}`)
    wait(day * 2 + 1h)
    expect referee.checked(bo.get(path).body).moves.map(move => (move.pair[..], move.by_order))
      == [("A", false), ("F", true), ("C", true)]
  })
}

test "games that were saved before there were lists are in the right ones" {
  with_server_on(before_level, () => {
    expect checked_lists(log_in("ann")).map(game => game.waiting_for[..]) == ["you", "rival"]
    expect checked_lists(log_in("bo")).map(game => game.waiting_for[..]) == ["rival", "you"]
  })
}

// The last version with no limit on waiting challenges saved this.
// - Cy has challenged m0 to m31, and none has answered.
// - It's Ann's turn against Bo, who has laid copper across her one order. He is logged in.
// - Three members have names that pass for `ann` or `Ann Lee`.
const before_limits = embed "before_limits/"

test "a member who already had more than 30 waiting keeps them, and sends none until under 30" {
  with_server_on(before_limits, () => {
    cy = log_in("cy")
    listed = cy.get("/games?waiting_for=rival")
    expect listed.int_at("games.size") == 32
    for i in 0..3 {
      expect has_too_many_challenges(challenge(cy, "bo"))
      rival = log_in(listed.text_at("games.{i}.copper.name"))
      expect rival.post("/games/{listed.text_at("games.{i}.id")}/accept", "").status() == 200
    }

    expect challenge(cy, "bo").status() == 201 and has_too_many_challenges(challenge(cy, "ann"))
  })
}

test "a game that was saved with its first order blocked is under `you`" {
  with_server_on(before_limits, () => {
    expect checked_lists(log_in("ann")).map(game => game.waiting_for[..]) == ["you"]
    expect checked_lists(log_in("bo")).map(game => game.waiting_for[..]) == ["rival"]
  })
}

test "a login from before they lasted a year still works" {
  with_server_on(before_limits, () => {
    bo = anonymous().with_header("authorization", "Bearer [REDACTED]")
    expect bo.get("/games").text_at("games.0.tin.name") == "bo"
  })
}

test "a member who already had such a name keeps it" {
  with_server_on(before_limits, () => {
    name = each("\u{430}nn", "\u{ff41}nn", "Ann  Lee")
    login = anonymous().post("/login", credentials(name, "a long password"))
    made = challenge(log_in("bo"), name)
    expect made.text_at("copper.name") == name
    member = as_user("member").with_login(login)
    expect member.post("/games/{made.text_at("id")}/accept", "").status() == 200
    expect change_password(member, "a long password", "a new password").status() == 200
    expect is_refused(join_as(name), 400, "bad_name")
  })
}
