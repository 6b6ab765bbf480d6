// Orders, as players meet them on the real server.
import json
import tasks
import server/scenarios { Reply, day, kill, start, wait }
import server/two_worlds
import /src/main { with_server }
import /src/referee { Shown, ShownDrop, ShownOrders, no_orders }
import ./helpers {
  Duel, challenge_ann, duel_between, fix_next_board, is_refused, log_in, move_body, moves,
  orders_body, shown, sign_up, start_duel_on_fixed_board, with_key, written,
}

with scenarios

fn waiting(text: Str, at_once: Bool = false) -> ShownOrders {
  ShownOrders { at_once, moves: moves(text), dropped: [] }
}

test "orders can be left on either player's turn, and replaced, and nothing else changes" {
  with_server(() => {
    duel = start_duel_on_fixed_board()
    (player, first, second, waiting_for) =
      each((duel.ann, "A:n B:e", "C:d", "orders"), (duel.bo, "D:s E:d", "F:w", "rival"))
    before = duel.seen_by(player)
    expect before.orders == no_orders
    expect duel.leave(player, first, true)
      == Shown { ..before, waiting_for, orders: waiting(first, true) }
    body = json.object().put("turn", 1).put("moves", moves(second)).finish()  // It has no at_once.
    left = shown(player.put("{duel.path}/orders", body))
    expect left == Shown { ..before, waiting_for, orders: waiting(second) }
      and duel.seen_by(player) == left
  })
}

test "refused orders say why and where, and the earlier ones are kept" {
  with_server(() => {
    duel = start_duel_on_fixed_board()
    (ann, path) = (duel.ann, "{duel.path}/orders")
    kept = duel.leave(ann, "A:w")
    for (text, code, field) in [
      ("A:w B:e D:n", "not_your_pair", "moves[2]"),
      ("A:w :e", "not_your_pair", "moves[1]"),
      ("A:s :e", "off_the_board", "moves[0]"),
      ("A:w B:e A:e", "touches_copper", "moves[2]"),
      ("B:een B:e B:e", "pair_is_finished", "moves[2]"),
      ("A:w A:wd", "not_one_turn", "moves[1]"),
      ("A:e A:d A:e A:n A:d A:s", "no_way_to_finish", "moves[5]"),
    ] {
      reply = ann.put(path, orders_body(1, text))
      expect is_refused(reply, 422, code) and reply.text_at("field") == field
      expect ann.post("{path}/preview", orders_body(1, text)).body == reply.body
      expect duel.seen_by(ann) == kept
    }

    expect is_refused(ann.put(path, orders_body(1, "A:w ".repeat(51))), 422, "too_many_orders")
    expect is_refused(ann.put(path, orders_body(2, "B:e")), 409, "wrong_turn_number")
    expect is_refused(ann.put(path, orders_body(2, ":e ".repeat(51))), 409, "wrong_turn_number")
    expect sign_up("cy").put(path, orders_body(1, "B:e")).status() == 404
    expect duel.seen_by(ann) == kept
    expect duel.leave(ann, "", at_once: each(true, false)).orders == no_orders
  })
}

test "orders need a game that's under way, and go when it ends" {
  with_server(() => {
    duel = start_duel_on_fixed_board()
    (ann, bo, body) = (duel.ann, duel.bo, orders_body(1, "A:d"))
    challenge = "/games/{challenge_ann(bo, "small").text_at("id")}"
    expect is_refused(ann.put("{challenge}/orders", body), 409, "not_started")
    _ = duel.leave(ann, "A:w", at_once: true)
    expect each(ann, bo).post("{duel.path}/resign", "").int_at("orders.moves.size") == 0
    expect is_refused(ann.put("{duel.path}/orders", body), 409, "game_is_over")
    expect json.decode<Shown>(ann.get(duel.path).body).orders == no_orders
  })
}

// These lay B to its second pad by a detour, which makes it as long as its twin.
const detour = "B:eee B:enw"

test "a preview shows the pairs and scores that orders would leave, and saves nothing" {
  with_server(() => {
    duel = start_duel_on_fixed_board()
    (ann, path) = (duel.ann, "{duel.path}/orders/preview")
    before = duel.leave(ann, "C:w")
    preview = json.decode_strict<Shown>(ann.post(path, orders_body(1, detour, true)).body)
    expect preview.copper.twins_match and preview.copper.score == before.copper.score + 6
    expect preview.pairs[1].held.is_empty() and preview.pairs[1].length == 6
    var expected = Shown { ..before, copper: preview.copper, orders: waiting(detour, true) }
    expected.pairs[1] = preview.pairs[1]
    expect preview == expected and duel.seen_by(ann) == before

    // This one reroutes Bo too, just as the move would.
    ordered = json.decode_strict<Shown>(ann.post(path, orders_body(1, "C:n")).body)
    moved = shown(ann.post("{duel.path}/preview", move_body(1, "C:n")))
    expect ordered.pairs == moved.pairs and ordered.tin == moved.tin and moved.tin != before.tin

    expect is_refused(ann.post(path, orders_body(2, detour)), 409, "wrong_turn_number")
    expect sign_up("cy").post(path, orders_body(1, detour)).status() == 404
  })
}

test "a move by hand uses up its pair's first order, or else cancels that pair's orders" {
  with_server(() => {
    (move, left) = each(
      ("B:e", "A:w A:ww"),
      ("A:w", "B:e A:ww"),
      ("A:n", "B:e"),
      ("A:ww", "B:e"),  // It's the same as the second order, but starts from another point.
      ("C:w", "A:w B:e A:ww"),
    )

    duel = start_duel_on_fixed_board()
    _ = duel.leave(duel.ann, "A:w B:e A:ww")
    expect duel.ann.post("{duel.path}/moves", move_body(1, "A:s")).status() == 422
    expect shown(duel.ann.post("{duel.path}/preview", move_body(1, move))).orders == waiting(left)
    expect duel.seen_by(duel.ann).orders == waiting("A:w B:e A:ww")
    expect duel.play(duel.ann, move).orders == waiting(left)
    expect duel.seen_by(duel.ann).orders == waiting(left)
  })
}

test "of two equal orders, a move uses up only one" {
  with_server(() => {
    duel = start_duel_on_fixed_board()
    _ = duel.leave(duel.ann, "A:w A:w")
    expect duel.play(duel.ann, "A:w").orders == waiting("A:w")
  })
}

// The game's moves, with "!" after an order, and "?" after the service's advance.
fn Shown.record(self) -> Text {
  @moves
    .map(move => {
      mark = if move.by_order { "!" } else if move.by_service { "?" } else { "" }
      written(move.pair, move.steps) + mark
    })
    .join(" ")
}

test "a player who is away has an order played on each overdue turn, and wins by her twins" {
  with_server(() => {
    duel = start_duel_on_fixed_board()
    _ = duel.leave(duel.ann, detour)
    wait(day - 1m)
    expect duel.seen_by(duel.ann).record() == ""
    wait(2m)
    kill()
    start([])
    expect duel.seen_by(duel.ann).record() == "B:eee!"
    expect duel.seen_by(duel.ann).orders == waiting("B:enw")

    wait(day * 30)
    game = duel.seen_by(log_in("ann"))
    expect game.record().starts_with("B:eee! D:nnn? B:enw! D:www? A:www? ")
    expect game.moves.count(move => move.by_order) == 2
    expect game.winner == "copper" and game.copper.score == game.tin.score + 6
  })
}

fn dropped(text: Str, error: Str) -> List<ShownDrop> {
  moves(text).map(move => ShownDrop { pair: move.pair, steps: move.steps, error })
}

test "at the deadline a blocked pair's orders are dropped, for the next order or an advance" {
  with_server(() => {
    (orders, played) = each(("A:n A:w B:e", "B:e!"), ("A:n B:e A:w", "B:e!"), ("A:n A:w", "A:www?"))
    duel = start_duel_on_fixed_board()
    _ = duel.play(duel.ann, "C:w")
    _ = duel.leave(duel.ann, orders)
    _ = duel.play(duel.bo, "D:sww")
    wait(day - 1m)
    expect duel.seen_by(duel.ann).orders == waiting(orders)
    wait(2m)
    game = duel.seen_by(duel.ann)
    expect game.record() == "C:w D:sww {played}"
    expect game.orders == ShownOrders { ..no_orders, dropped: dropped("A:n A:w", "touches_copper") }
    expect duel.seen_by(duel.bo).orders == no_orders
  })
}

test "dropped orders add up until orders are next left, or the game ends" {
  with_server(() => {
    duel = start_duel_on_fixed_board()
    _ = duel.play(duel.ann, "C:w")
    _ = duel.leave(duel.ann, "A:n B:e C:s")
    _ = duel.play(duel.bo, "D:sww")
    wait(day + 1m)
    _ = duel.play(duel.bo, "D:nn")
    wait(day + 1m)
    expect duel.ann.put("{duel.path}/orders", orders_body(6, "D:n")).status() == 422
    expect duel.seen_by(duel.ann).orders.dropped == dropped("A:n C:s", "touches_copper")

    match each(0..3) {
      0 => expect duel.leave(duel.ann, "").orders == no_orders
      1 => expect duel.leave(duel.ann, "B:e").orders == waiting("B:e")
      else => {
        wait(day * 40)
        game = duel.seen_by(log_in("ann"))
        expect game.status == "finished" and game.orders == no_orders
      }
    }
  })
}

const ann_advances = "A:www A:nnn B:een B:e C:www C:w C:d C:wwn C:d"
const bo_advances = "D:nnn D:www E:sss E:w F:d F:nn F:nn F:n F:n F:w F:d"

test "with at_once, each player's orders follow within a second, from the next turn to the end" {
  with_server(() => {
    duel = start_duel_on_fixed_board()
    dealt = duel.seen_by(duel.ann)
    _ = duel.leave(duel.ann, ann_advances, at_once: true)
    _ = duel.leave(duel.bo, bo_advances, at_once: true)
    wait(1h)
    expect duel.seen_by(duel.ann)
      == Shown { ..dealt, waiting_for: "orders", orders: waiting(ann_advances, true) }

    reply = duel.play(duel.ann, "A:www")
    expect reply.record() == "A:www" and reply.turn?.number == 2
    expect reply.orders == waiting(ann_advances.trim_prefix("A:www"), true)
    wait(21s)
    game = duel.seen_by(duel.ann)
    expect game.status == "finished" and game.winner is none
    expect game.copper == dealt.copper and game.tin == dealt.tin
    expect game.record().ends_with("C:d! F:n! F:w! F:d!")  // Bo goes on alone.
    for i in 1..game.moves.size {
      expect game.moves[i].by_order and game.moves[i].at - game.moves[i - 1].at < 1s
    }
  })
}

test "an order follows at once if the rival's move leaves its player's routes alone" {
  with_server(() => {
    duel = start_duel_on_fixed_board()
    _ = duel.play(duel.ann, "C:w")
    before = duel.leave(duel.ann, "B:e", at_once: true)
    move = each("D:nnn", "E:ssw")  // The second changes only Bo's own route.
    after = duel.play(duel.bo, move)
    expect after.record() == "C:w {move}" and after.pairs[..3] == before.pairs[..3]
    wait(1s)
    game = duel.seen_by(duel.ann)
    expect game.record() == "C:w {move} B:e!" and game.orders == no_orders
  })
}

test "an order is held back for the day if the rival reroutes its player, or blocks it" {
  with_server(() => {
    (orders, move, lost, waiting_for) =
      each(("B:e", "F:w", "", "orders"), ("C:see B:e", "D:nnn", "C:see", "you"))
    duel = start_duel_on_fixed_board()
    _ = duel.play(duel.ann, "C:w")
    before = duel.leave(duel.ann, orders, at_once: true)
    after = duel.play(duel.bo, move)
    expect (after.pairs[..3] != before.pairs[..3]) == lost.is_empty()
    wait(day - 1m)
    expect duel.seen_by(duel.ann)
      == Shown { ..after, you: "copper", waiting_for, orders: before.orders }
    wait(2m)
    game = duel.seen_by(duel.ann)
    expect game.record() == "C:w {move} B:e!"
    expect game.orders == ShownOrders { ..no_orders, dropped: dropped(lost, "touches_copper") }
  })
}

test "a rival's order holds back like any move, and only for that turn" {
  with_server(() => {
    duel = start_duel_on_fixed_board()
    _ = duel.leave(duel.ann, "B:e B:e", at_once: true)
    _ = duel.leave(duel.bo, "F:w D:n", at_once: true)
    _ = duel.play(duel.ann, "C:w")
    wait(day - 1m)
    expect duel.seen_by(duel.ann).record() == "C:w F:w!"
    wait(2m)
    expect duel.seen_by(duel.ann).record() == "C:w F:w! B:e! D:n! B:e!"
  })
}

// On Bo's turn, Ann leaves orders, replaces them with these, and has a list refused.
fn plot(duel: Duel, orders: Str) -> Reply {
  path = "{duel.path}/orders"
  _ = duel.ann.put(path, orders_body(2, "A:n A:w", at_once: true))
  left = duel.ann.put(path, orders_body(2, orders, at_once: true))
  expect left.status() == 200 and duel.ann.put(path, orders_body(2, "D:n")).status() == 422
  left
}

// Bo tries all that he can on turn 2, and then moves. His "E:e" wants the point of Ann's "B:s".
fn snoop(duel: Duel, move: Str) -> List<Reply> {
  (bo, path) = (duel.bo, duel.path[..])
  replies: List<Reply> = [
    bo.get(path),
    bo.get("{path}/board"),
    bo.get("/games?limit=1"),
    bo.get("/games?waiting_for=you"),
    bo.post("{path}/preview", move_body(2, "E:e")),
    bo.post("{path}/orders/preview", orders_body(2, "E:e")),
    bo.put("{path}/orders", orders_body(2, "E:e")),
    bo.post("{path}/moves", move_body(2, move)),
  ]

  expect replies.all(reply => reply.status() == 200)
  replies
}

test "a rival can't tell that there are orders, even once they've been held back" {
  set_time_limit(5m)
  (orders, move) = each(("B:s", "F:w"), ("C:see B:s", "D:nnn"))
  two_worlds.run(with_server, worlds => {
    duel = start_duel_on_fixed_board()
    _ = duel.play(duel.ann, "C:w")
    _ = worlds.secretly(owner: duel.ann, outsiders: [duel.bo], () => plot(duel, orders))
    _ = snoop(duel, move)
    _ = duel.bo.post("/password", "old_password=ann+password&password=another+password", :form)
    worlds.also_get(["/games?waiting_for=rival", "/games?waiting_for=orders"])
    wait(1m)
  })
}

// The two copies of a game differ in their ids and times, so this leaves those out.
fn without_id_or_times(body: Str) -> List<Text> {
  body.split(',')
    .filter(part => not [`"id":`, `"next":`, `"ends":`, `"at":`].any(name => part.contains(name)))
    .map(part => copy part)
}

test "a rival's replies are the same up to the reply to his move, though an order follows it" {
  with_server(() => {
    (ann, bo) = (sign_up("ann"), sign_up("bo"))
    seen = [true, false].map(has_orders => {
      fix_next_board()
      duel = duel_between(ann, bo, "small")
      _ = duel.play(ann, "C:w")
      if has_orders { _ = plot(duel, "B:s") }
      replies = snoop(duel, "D:nnn")
      wait(1s)
      expect duel.seen_by(bo).moves.size == if has_orders { 3 } else { 2 }

      // So that this game isn't in the next one's `you` list.
      _ = bo.post("{duel.path}/resign", "")
      replies.map(reply => without_id_or_times(reply.body))
    })

    expect seen[0] == seen[1]
  })
}

test "orders that race a move never start from the wrong point" {
  with_server(() => {
    duel = start_duel_on_fixed_board()
    statuses = simulate(only: [], () => tasks.map_index(3, i => match i {
      0 => duel.ann.put("{duel.path}/orders", orders_body(1, "A:w A:w B:e")).status()
      1 => duel.ann.post("{duel.path}/moves", move_body(1, "A:n")).status()
      else => duel.bo.put("{duel.path}/orders", orders_body(each(1, 2), "D:n")).status()
    }))

    expect statuses is [200 | 409, 200, 200 | 409]
    expect duel.seen_by(duel.ann).orders == waiting(if statuses[0] == 200 { "B:e" } else { "" })
    expect duel.seen_by(duel.bo).orders == waiting(if statuses[2] == 200 { "D:n" } else { "" })
  })
}

test "orders that race the deadline are played, or else refused" {
  with_server(() => {
    duel = start_duel_on_fixed_board()
    ends = duel.seen_by(duel.ann).turn?.ends else panic("it's nobody's turn")
    wait(ends - Clock.now() - each(0ms, 1ms, 5ms))
    reply = simulate(only: [], () => duel.ann.put("{duel.path}/orders", orders_body(1, "A:n")))
    wait(1m)
    game = duel.seen_by(duel.ann)
    expect (reply.status(), game.record()) is (200, "A:n!") | (409, "A:www?")
    expect game.orders == no_orders
  })
}

test "whatever fails, orders that are due at once are each played once" {
  with_server(() => {
    duel = start_duel_on_fixed_board()
    _ = duel.leave(duel.ann, "A:w A:w", at_once: true)
    _ = duel.leave(duel.bo, "D:n D:n", at_once: true)
    retrying = with_key(duel.ann, "k")
    simulate(() => {
      _ = retrying.post("{duel.path}/moves", move_body(1, "B:e"))
      wait(50ms)
    })

    expect shown(retrying.post("{duel.path}/moves", move_body(1, "B:e"))).record() == "B:e"
    wait(2m)
    expect duel.seen_by(duel.ann).record() == "B:e D:n! A:w! D:n! A:w!"
  })
}

test "orders that are sent again under their key get the first reply, and aren't left twice" {
  with_server(() => {
    duel = start_duel_on_fixed_board()
    (retrying, body) = (with_key(duel.bo, "k"), orders_body(1, "D:n", true))
    first = retrying.put("{duel.path}/orders", body)
    _ = duel.play(duel.ann, "A:w")
    wait(1s)
    expect first.status() == 200 and retrying.put("{duel.path}/orders", body).body == first.body
    expect duel.seen_by(duel.bo).record() == "A:w D:n!"
      and duel.seen_by(duel.bo).orders == no_orders
  })
}
