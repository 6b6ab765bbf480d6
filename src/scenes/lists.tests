// A member's lists of games, and what each game is waiting for, on the real server.
import json
import tasks
import server/scenarios { Reply, day, kill, start, wait }
import /src/main { with_server }
import ./helpers {
  Duel, Page, challenge, challenge_ann, checked_lists, duel_between, fix_next_board, list_names,
  move_body, orders_body, page, sign_up, start_duel_on_fixed_board,
}

with scenarios

fn waiting_for(reply: Reply) -> Text { reply.text_at("waiting_for") }

// What Ann and Bo are each shown. It's their newest game, and their lists have to agree.
fn Duel.waits(self) -> List<Text> {
  [@ann, @bo].map(player => {
    shown = waiting_for(player.get(@path))
    expect checked_lists(player)[0].waiting_for == shown
    shown
  })
}

test "a challenge waits for its answer, and a game for the player whose turn it is" {
  with_server(() => {
    (ann, bo) = (sign_up("ann"), sign_up("bo"))
    fix_next_board()
    made = challenge_ann(bo, "small")
    duel = Duel { ann, bo, path: "/games/{made.text_at("id")}" }
    expect waiting_for(made) == "rival" and duel.waits() == ["you", "rival"]
    expect waiting_for(ann.post("{duel.path}/accept", "")) == "you"
    expect waiting_for(ann.post("{duel.path}/preview", move_body(1, "A:www"))) == "rival"
    expect duel.waits() == ["you", "rival"]
    expect duel.play(ann, "A:www").waiting_for == "rival" and duel.waits() == ["rival", "you"]
  })
}

test "a turn that's covered waits for orders until they're cancelled, and the rival can't tell" {
  with_server(() => {
    duel = start_duel_on_fixed_board()
    (ann, preview, at_once) = (duel.ann, "{duel.path}/orders/preview", each(false, true))
    expect waiting_for(ann.post(preview, orders_body(1, "A:w", at_once))) == "orders"
    expect duel.waits() == ["you", "rival"]
    expect duel.leave(ann, "A:w", at_once).waiting_for == "orders"
    expect waiting_for(ann.post(preview, orders_body(1, "", at_once))) == "you"
    expect waiting_for(duel.bo.post(preview, orders_body(1, "D:n", at_once))) == "rival"
    expect duel.waits() == ["orders", "rival"]
    kill()
    start([])
    expect duel.waits() == ["orders", "rival"]
    expect duel.leave(ann, "", at_once).waiting_for == "you" and duel.waits() == ["you", "rival"]
  })
}

test "an order covers its player's turn once that comes, and until it's used up" {
  with_server(() => {
    duel = start_duel_on_fixed_board()
    _ = duel.play(duel.ann, "A:www")
    expect duel.leave(duel.ann, "A:nnn").waiting_for == "rival"
    expect waiting_for(duel.bo.post("{duel.path}/preview", move_body(2, "D:nnn"))) == "rival"
    expect duel.play(duel.bo, "D:nnn").waiting_for == "rival"
    expect duel.waits() == ["orders", "rival"]
    wait(day + 1m)
    expect duel.waits() == ["rival", "you"]
    _ = duel.play(duel.bo, "D:www")
    expect duel.waits() == ["you", "rival"]
  })
}

test "a first order that would touch copper doesn't cover a turn, though it stays waiting" {
  with_server(() => {
    duel = start_duel_on_fixed_board()
    (ann, preview) = (duel.ann, "{duel.path}/orders/preview")
    _ = duel.play(ann, "C:w")
    expect duel.leave(ann, "A:n", at_once: each(false, true)).waiting_for == "rival"
    expect duel.play(duel.bo, "D:sww").waiting_for == "rival"
    wait(1m)
    expect duel.waits() == ["you", "rival"]
    kill()
    start([])
    expect duel.waits() == ["you", "rival"]
    expect ann.get(duel.path).int_at("orders.moves.size") == 1
      and ann.get(duel.path).int_at("orders.dropped.size") == 0

    expect waiting_for(ann.post(preview, orders_body(3, "A:w"))) == "orders"
    expect duel.waits() == ["you", "rival"]
    expect duel.leave(ann, "A:w").waiting_for == "orders" and duel.waits() == ["orders", "rival"]
  })
}

test "a later order that's blocked counts only once it's the first, and a dropped one doesn't" {
  with_server(() => {
    duel = start_duel_on_fixed_board()
    _ = duel.play(duel.ann, "C:w")
    _ = duel.leave(duel.ann, "B:e A:n")
    _ = duel.play(duel.bo, "D:sww")
    expect duel.waits() == ["orders", "rival"]
    wait(day + 1m)
    expect duel.ann.get(duel.path).json_at("moves.2.by_order") == "true"
    _ = duel.play(duel.bo, "E:s")
    expect duel.waits() == ["you", "rival"]

    wait(day + 1m)
    game = duel.ann.get(duel.path)
    expect game.text_at("orders.dropped.0.error") == "touches_copper"
    expect game.json_at("moves.4.by_service") == "true"
      and game.json_at("moves.4.by_order") == "false"
    _ = duel.play(duel.bo, "E:s")
    expect duel.ann.get(duel.path).int_at("orders.dropped.size") == 1
      and duel.waits() == ["you", "rival"]
  })
}

// Bo finishes his pairs in nine moves, and Ann then has "C:wwn" and "C:d" left.
fn play_until_ann_is_alone(duel: Duel) {
  anns = "A:w A:ww A:n A:nn B:een B:e C:www C:w C:d".words().list()
  bos = "D:nnn D:www E:sss E:w F:d F:nnn F:nnn F:w F:d".words().list()
  for i, move in anns {
    _ = duel.play(duel.ann, move)
    _ = duel.play(duel.bo, bos[i])
  }
}

test "a player who goes on alone is waited for until the end, and then nobody is" {
  with_server(() => {
    duel = start_duel_on_fixed_board()
    play_until_ann_is_alone(duel)
    expect duel.play(duel.ann, "C:wwn").waiting_for == "you" and duel.waits() == ["you", "rival"]
    expect waiting_for(duel.ann.post("{duel.path}/preview", move_body(20, "C:d"))) == "nobody"
    expect duel.play(duel.ann, "C:d").waiting_for == "nobody"
    expect duel.waits() == ["nobody", "nobody"]
  })
}

test "a preview of orders goes by the turn that it shows, even if they'd finish the board" {
  with_server(() => {
    duel = start_duel_on_fixed_board()
    play_until_ann_is_alone(duel)
    preview = duel.ann.post("{duel.path}/orders/preview", orders_body(19, "C:wwn C:d"))
    expect preview.int_at("pairs.2.held.size") == 0 and waiting_for(preview) == "orders"
  })
}

test "a game that's resigned waits for nobody, though it had an order" {
  with_server(() => {
    duel = start_duel_on_fixed_board()
    _ = duel.leave(duel.ann, "A:w")
    expect waiting_for(duel.ann.post("{duel.path}/resign", "")) == "nobody"
    expect duel.waits() == ["nobody", "nobody"]
  })
}

test "a member's games are listed newest first, a page at a time" {
  with_server(() => {
    (ann, bo, _) = (sign_up("ann"), sign_up("bo"), sign_up("cy"))
    ids = [challenge(ann, "bo"), challenge(bo, "ann"), challenge(ann, "cy")].map(
      r => r.text_at("id")
    )
    first = ann.get("/games?limit=2")
    expect first.text_at("games.0.id") == ids[2] and first.text_at("games.1.id") == ids[1]
    second = ann.get("/games?limit=2&from={first.text_at("next")}")
    expect second.text_at("games.0.id") == ids[0] and second.json_at("next") == "null"
  })
}

test "a page has 50 games, unless it asks for 1 to 200" {
  with_server(() => {
    (ann, bo) = (sign_up("ann"), sign_up("bo"))
    for _ in 0..51 { _ = duel_between(ann, bo, "small") }
    first = page(ann, "")
    last = page(ann, "from={first.cursor()}")
    expect first.games.size == 50 and last.games.size == 1
    expect ann.get("/games?from={first.cursor()}").json_at("next") == "null"
    expect page(ann, "limit=200").games == first.games + last.games
    for limit in [0, 201] {
      reply = ann.get("/games?limit={limit}")
      expect reply.status() == 400 and reply.text_at("field") == "limit"
    }
  })
}

// Gives Ann seven games, which `numbers` counts from the oldest.
fn start_seven_games() -> List<Duel> {
  (ann, bo, cy) = (sign_up("ann"), sign_up("bo"), sign_up("cy"))
  games = List.filled_by(7, i => match i + 1 {
    3 => Duel { ann, bo: cy, path: "/games/{challenge(cy, "ann").text_at("id")}" }
    7 => Duel { ann, bo: cy, path: "/games/{challenge(ann, "cy").text_at("id")}" }
    else => {
      fix_next_board()
      duel_between(ann, bo, "small")
    }
  })

  _ = ann.post("{games[1].path}/resign", "")
  _ = games[3].play(ann, "A:www")
  _ = games[4].leave(ann, "A:w")
  games
}

fn Page.numbers(self, among: [Duel]) -> List<Int> {
  @games.map(game => {
    1 + (among.find_where(duel => duel.path == "/games/{game.id}") else panic("that's no game"))
  })
}

fn Page.cursor(self) -> Str { @next else panic("that's the last page") }

test "each list has just its own games, newest first, a page at a time" {
  with_server(() => {
    games = start_seven_games()
    ann = games[0].ann
    first = page(ann, "waiting_for=you&limit=2")
    expect first.numbers(games) == [6, 3]
    for (query, numbers) in [
      ("waiting_for=you&limit=2&from={first.cursor()}", [1][..]),
      ("waiting_for=you&limit=3", [6, 3, 1]),
      ("waiting_for=rival", [7, 4]),
      ("waiting_for=orders", [5]),
      ("waiting_for=nobody", [2]),
      ("", [7, 6, 5, 4, 3, 2, 1]),
    ] {
      last = page(ann, query)
      expect last.numbers(games) == numbers and last.next is none
    }

    expect checked_lists(games[0].bo).size == 5 and checked_lists(games[2].bo).size == 2
  })
}

test "a player who deals with one page's games misses none on the next" {
  with_server(() => {
    games = start_seven_games()
    ann = games[0].ann
    first = page(ann, "waiting_for=you&limit=2")
    expect games[5].play(ann, "A:www").waiting_for == "rival"
      and ann.delete(games[2].path).status() == 204
    expect page(ann, "waiting_for=you&limit=2&from={first.cursor()}").numbers(games) == [1]
  })
}

test "an unknown list is refused, and a member with no games has four empty ones" {
  with_server(() => {
    _ = start_duel_on_fixed_board()
    dee = sign_up("dee")
    for value in ["me", "", "You", "you,rival", "0"] {
      reply = dee.get("/games?waiting_for={value}")
      expect reply.status() == 400 and reply.text_at("error") == "bad_request"
      expect reply.text_at("field") == "waiting_for"
    }

    for value in list_names {
      expect dee.get("/games?waiting_for={value}&from=").body == `{"games":[],"next":null}`
    }
  })
}

test "a list that races a move and orders shows only its own games, and ends up right" {
  with_server(() => {
    duel = start_duel_on_fixed_board()
    replies = simulate(only: [], () => tasks.map_index(3, i => match i {
      0 => duel.ann.post("{duel.path}/moves", move_body(1, "A:www"))
      1 => duel.bo.put("{duel.path}/orders", orders_body(1, "D:n"))
      else => duel.bo.get("/games?waiting_for=rival")
    }))

    expect json.decode<Page>(replies[2].body).games.all(game => game.waiting_for == "rival")
    expect duel.waits() == ["rival", if replies[1].status() == 200 { "orders" } else { "you" }]
  })
}

test "whatever fails while orders are left, a game's list agrees with what was saved" {
  with_server(() => {
    duel = start_duel_on_fixed_board()
    _ = simulate(() => duel.ann.put("{duel.path}/orders", orders_body(1, "A:w")))
    is_left = duel.ann.get(duel.path).int_at("orders.moves.size") == 1
    expect duel.waits() == [if is_left { "orders" } else { "you" }, "rival"]
  })
}
