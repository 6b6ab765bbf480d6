// What the scenes in this folder share. A scene starts the real server by `with_server`, from
// src/main.tests, and meets it only as a client does.
import json { Json }
import server/scenarios { Reply, TestClient, anonymous, as_user }
import /src/referee { Shown, ShownOrder }
import /src/sketch

pub fn sign_up(name: Str) -> TestClient {
  as_user(name).with_login(anonymous().post("/join", "name={name}&password={name}+password", :form))
}

pub fn log_in(name: Str) -> TestClient {
  as_user(name)
    .with_login(anonymous().post("/login", "name={name}&password={name}+password", :form))
}

pub fn credentials(name: Str, password: Str) -> Text {
  json.object().put("name", name).put("password", password).finish()
}

pub fn join_as(name: Str) -> Reply {
  anonymous().post("/join", credentials(name, "a long password"))
}

pub fn change_password(member: TestClient, from: Str, to: Str) -> Reply {
  member.post("/password", json.object().put("old_password", from).put("password", to).finish())
}

pub fn with_key(member: TestClient, key: Str) -> TestClient {
  member.with_header("idempotency-key", key)
}

pub fn is_refused(reply: Reply, status: Int, code: Str) -> Bool {
  reply.status() == status and reply.text_at("error") == code
}

// This names no size, so it gets the default.
pub fn challenge(challenger: TestClient, rival: Str) -> Reply {
  challenger.post("/games", json.object().put("rival", rival).finish())
}

pub fn challenge_ann(bo: TestClient, size: Str) -> Reply {
  bo.post("/games", json.object().put("rival", "ann").put("size", size).finish())
}

pub fn has_too_many_challenges(reply: Reply) -> Bool {
  is_refused(reply, 409, "too_many_challenges")
}

pub fn has_same_board(one: Reply, other: Reply) -> Bool {
  ["pairs", "copper", "tin"].all(field => one.json_at(field) == other.json_at(field))
}

// Ann plays copper and moves first, and Bo plays tin.
pub data Duel { ann: TestClient, bo: TestClient, path: Text }

pub fn duel_between(ann: TestClient, bo: TestClient, size: Str) -> Duel {
  path = "/games/{challenge_ann(bo, size).text_at("id")}"
  expect ann.post("{path}/accept", "").text_at("status") == "playing"
  Duel { ann, bo, path }
}

pub fn start_duel_on_any_board() -> Duel { duel_between(sign_up("ann"), sign_up("bo"), "small") }

// Makes the next small challenge deal this board, for scenes that spell out their moves. Ann has A,
// B and C, and her twins are A, of length 6, and B, of length 4.
//
//    top                          bottom
//    0  1  2  3  4  5  6  7       0  1  2  3  4  5  6  7
//  0 ·  ·  f  ·  ╭╌╌b  ·  ·     0 ·  ·  ○╌╌╮  ·  ·  ·  ·
//  1 ·  ·  B╌╌╌╌╌╯  ·  ·  ·     1 ·  ·  ·  ╎  ·  ·  ·  ·
//  2 c  E  ·  ·  d╌╌╌╌╌╌╌╌╮     2 ○  ·  ·  ╎  ·  ·  ·  ·
//  3 ·  ╎  ○╌╌╌╌╌╌╌╌╌╌╌C  ╎     3 ╰╌╌╌╌╌○  ╎  ·  ·  ·  ·
//  4 ·  ╎  a  ·  ·  ·  ·  ╎     4 ·  ·  ·  ╎  ·  ·  ·  ·
//  5 e╌╌╯  ╎  ·  ·  ·  ·  D     5 ·  ·  ·  ╎  ·  ·  ·  ·
//  6 ·  ·  ╎  F  ·  ·  ·  ·     6 ·  ·  ·  ○  ·  ·  ·  ·
//  7 ·  ·  ╰╌╌╌╌╌╌╌╌A  ·  ·     7 ·  ·  ·  ·  ·  ·  ·  ·
pub fn fix_next_board() {
  Random.below.answer_next(1)  // This is the deal's seed.
}

pub fn start_duel_on_fixed_board() -> Duel {
  (ann, bo) = (sign_up("ann"), sign_up("bo"))
  fix_next_board()
  duel_between(ann, bo, "small")
}

// Reads moves such as "A:ww B:d", which is west twice on A, and then a hole on B.
pub fn moves(text: Str) -> List<ShownOrder> {
  text.words().map(word => {
    (pair, letters) = word.cut(':')
    ShownOrder { pair, steps: sketch.steps(letters else panic("no steps")).map(it => copy it.name) }
  })
}

// Writes one move in that form.
pub fn written(pair: Str, steps: [Text]) -> Text {
  "{pair}:{steps.map(step => step[..1]).join("")}"
}

pub fn move_body(turn: Int, text: Str) -> Text {
  [move] = moves(text) else panic("that isn't one move")
  json.object().put("turn", turn).put("pair", move.pair).put("steps", move.steps).finish()
}

pub fn orders_body(turn: Int, text: Str, at_once: Bool = false) -> Text {
  json.object().put("turn", turn).put("at_once", at_once).put("moves", moves(text)).finish()
}

// A move that advances the first unfinished pair of the player whose turn it is.
pub fn advance_body(reply: Reply) -> Text {
  game = json.decode<Shown>(reply.body)
  turn = game.turn else panic("it's nobody's turn")
  for pair in game.pairs {
    if pair.owner == turn.seat and pair.advance is some(steps) {
      return move_body(turn.number, written(pair.name, steps))
    }
  }

  panic("the player to move has no way to advance")
}

// The game in a reply, once the referee has checked it.
pub fn shown(reply: Reply) -> Shown {
  expect reply.status() == 200
  referee.checked(reply.body)
}

pub fn Duel.seen_by(self, player: TestClient) -> Shown { shown(player.get(@path)) }

pub fn Duel.play(self, player: TestClient, text: Str) -> Shown {
  shown(player.post("{@path}/moves", move_body(player.get(@path).int_at("turn.number"), text)))
}

pub fn Duel.leave(self, player: TestClient, text: Str, at_once: Bool = false) -> Shown {
  turn = player.get(@path).int_at("turn.number")
  shown(player.put("{@path}/orders", orders_body(turn, text, at_once)))
}

// Both players only advance. Returns the finished game, which has the board that they began with.
pub fn advance_to_the_end(duel: Duel) -> Reply {
  first = duel.ann.get(duel.path)
  var game = duel.ann.get(duel.path)
  while game.text_at("status") == "playing" {
    mover = if game.text_at("turn.seat") == "copper" { duel.ann } else { duel.bo }
    game = mover.post("{duel.path}/moves", advance_body(game))
    expect game.status() == 200
  }

  expect game.text_at("status") == "finished" and game.json_at("turn") == "null"
  for i in 0..first.int_at("pairs.size") {
    expect game.int_at("pairs.{i}.laid.size")
      == first.int_at("pairs.{i}.laid.size") + first.int_at("pairs.{i}.held.size")
  }

  expect game.json_at("copper") == first.json_at("copper")
  expect game.json_at("tin") == first.json_at("tin")
  game
}

pub const list_names: List<Text> = ["you", "rival", "orders", "nobody"]

pub data Listed { id: Text, waiting_for: Text }
pub data Page is Json { games: List<Listed>, next: Text? }

pub fn page(player: TestClient, query: Str) -> Page {
  json.decode<Page>(player.get("/games?{query}").body)
}

// Returns all of a player's games, and fails the test unless each is in just the list that it
// names.
pub fn checked_lists(player: TestClient) -> List<Listed> {
  games = page(player, "").games
  for value in list_names {
    expect page(player, "waiting_for={value}")
      == Page { games: games.filter(game => game.waiting_for == value), next: none }
  }

  games
}
