// What games are waiting for, as players meet it on the real server.
import server/scenarios { Reply, TestClient, day, wait }
import ./main { Duel, challenge_ann, sign_up, with_server }
import ./order_scenes { move_body, orders_body, start_duel }

with scenarios

fn waiting_for(reply: Reply) -> Text { reply.text_at("waiting_for") }

// These two return what their reply is waiting for.
fn Duel.play(self, player: TestClient, move: Str) -> Text {
  turn = player.get(@path).int_at("turn.number")
  waiting_for(player.post("{@path}/moves", move_body(turn, move)))
}

fn Duel.leave(self, player: TestClient, moves: Str, at_once: Bool = false) -> Text {
  turn = player.get(@path).int_at("turn.number")
  waiting_for(player.put("{@path}/orders", orders_body(turn, moves, at_once)))
}

// What Ann and Bo are each shown. It's their newest game, and their lists have to agree.
fn Duel.waits(self) -> List<Text> {
  [@ann, @bo].map(player => {
    shown = waiting_for(player.get(@path))
    expect player.get("/games").text_at("games.0.waiting_for") == shown
    shown
  })
}

test "a challenge waits for its answer, and a game for the player whose turn it is" {
  with_server(() => {
    (ann, bo) = (sign_up("ann"), sign_up("bo"))
    Random.below.answer_next(1)  // This deals the board that `start_duel` has.
    made = challenge_ann(bo, "small")
    duel = Duel { ann, bo, path: "/games/{made.text_at("id")}" }
    expect waiting_for(made) == "rival" and duel.waits() == ["you", "rival"]
    expect waiting_for(ann.post("{duel.path}/accept", "")) == "you"
    expect waiting_for(ann.post("{duel.path}/preview", move_body(1, "A:www"))) == "rival"
    expect duel.waits() == ["you", "rival"]
    expect duel.play(ann, "A:www") == "rival" and duel.waits() == ["rival", "you"]
  })
}

test "a turn that's covered waits for orders until they're cancelled, and the rival can't tell" {
  with_server(() => {
    duel = start_duel()
    (ann, preview, at_once) = (duel.ann, "{duel.path}/orders/preview", each(false, true))
    expect waiting_for(ann.post(preview, orders_body(1, "A:w", at_once))) == "orders"
    expect duel.waits() == ["you", "rival"]
    expect duel.leave(ann, "A:w", at_once) == "orders"
    expect waiting_for(ann.post(preview, orders_body(1, "", at_once))) == "you"
    expect waiting_for(duel.bo.post(preview, orders_body(1, "D:n", at_once))) == "rival"
    expect duel.waits() == ["orders", "rival"]
    expect duel.leave(ann, "", at_once) == "you" and duel.waits() == ["you", "rival"]
  })
}

test "an order covers its player's turn once that comes, and until it's used up" {
  with_server(() => {
    duel = start_duel()
    _ = duel.play(duel.ann, "A:www")
    expect duel.leave(duel.ann, "A:nnn") == "rival"
    expect waiting_for(duel.bo.post("{duel.path}/preview", move_body(2, "D:nnn"))) == "rival"
    expect duel.play(duel.bo, "D:nnn") == "rival"
    expect duel.waits() == ["orders", "rival"]
    wait(day + 1m)
    expect duel.waits() == ["rival", "you"]
    _ = duel.play(duel.bo, "D:www")
    expect duel.waits() == ["you", "rival"]
  })
}

test "an order that the board would refuse covers a turn, but a dropped one doesn't" {
  with_server(() => {
    duel = start_duel()
    _ = duel.play(duel.ann, "C:w")
    _ = duel.leave(duel.ann, "A:n", at_once: each(false, true))
    _ = duel.play(duel.bo, "D:sww")
    wait(1m)
    expect duel.waits() == ["orders", "rival"]
    wait(day)
    _ = duel.play(duel.bo, "D:nn")
    expect duel.ann.get(duel.path).int_at("orders.dropped.size") == 1
      and duel.waits() == ["you", "rival"]
  })
}

// Bo finishes his pairs in nine moves, and Ann then has "C:wwn" and "C:d" left.
fn play_until_ann_is_alone(duel: Duel) {
  anns = "A:w A:ww A:n A:nn B:een B:e C:www C:w C:d".words().list()
  bos = "D:nnn D:www E:sss E:w F:d F:nnn F:nnn F:w F:d".words().list()
  for i, move in anns {
    _ = duel.play(duel.ann, move)
    _ = duel.play(duel.bo, bos[i])
  }
}

test "a player who goes on alone is waited for until the end, and then nobody is" {
  with_server(() => {
    duel = start_duel()
    play_until_ann_is_alone(duel)
    expect duel.play(duel.ann, "C:wwn") == "you" and duel.waits() == ["you", "rival"]
    expect waiting_for(duel.ann.post("{duel.path}/preview", move_body(20, "C:d"))) == "nobody"
    expect duel.play(duel.ann, "C:d") == "nobody"
    expect duel.waits() == ["nobody", "nobody"]
  })
}

test "a preview of orders goes by the turn that it shows, even if they'd finish the board" {
  with_server(() => {
    duel = start_duel()
    play_until_ann_is_alone(duel)
    preview = duel.ann.post("{duel.path}/orders/preview", orders_body(19, "C:wwn C:d"))
    expect preview.int_at("pairs.2.held.size") == 0 and waiting_for(preview) == "orders"
  })
}

test "a game that's resigned waits for nobody, though it had an order" {
  with_server(() => {
    duel = start_duel()
    _ = duel.leave(duel.ann, "A:w")
    expect waiting_for(duel.ann.post("{duel.path}/resign", "")) == "nobody"
    expect duel.waits() == ["nobody", "nobody"]
  })
}
