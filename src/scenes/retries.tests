// Writes that are sent again under their idempotency keys, on the real server.
import server/scenarios { Reply }
import /src/main { with_server }
import ./helpers {
  Duel, challenge, challenge_ann, is_refused, move_body, orders_body, sign_up,
  start_duel_on_fixed_board, with_key,
}

with scenarios

// Sends a write twice, and says whether it got this status and the same body both times.
fn is_repeated(status: Int, send: fn() -> Reply) -> Bool {
  (first, retry) = (send(), send())
  first.status() == status and retry.status() == status and retry.body == first.body
}

test "accepting, resigning and withdrawing can be retried under a key, but not without one" {
  with_server(() => {
    (ann, bo) = (sign_up("ann"), sign_up("bo"))
    path = "/games/{challenge_ann(bo, "small").text_at("id")}"
    expect is_repeated(200, () => with_key(ann, "accept").post("{path}/accept", ""))
    expect is_refused(ann.post("{path}/accept", ""), 409, "already_started")
    expect is_repeated(200, () => with_key(bo, "resign").post("{path}/resign", ""))
    expect is_refused(bo.post("{path}/resign", ""), 409, "game_is_over")

    other = "/games/{challenge_ann(bo, "small").text_at("id")}"
    expect is_repeated(204, () => with_key(bo, "withdraw").delete(other))
    expect bo.delete(other).status() == 404
  })
}

test "a key stays free through refusals, and then belongs to the move that was played" {
  with_server(() => {
    duel = start_duel_on_fixed_board()
    (ann, path) = (with_key(duel.ann, "k"), "{duel.path}/moves")
    expect is_refused(ann.post(path, move_body(2, "A:www")), 409, "wrong_turn_number")
    expect is_refused(ann.post(path, move_body(1, "A:")), 422, "not_one_turn")
    first = ann.post(path, move_body(1, "A:www"))
    expect first.status() == 200
    expect is_refused(ann.post(path, move_body(1, "B:een")), 409, "key_reused")
    expect duel.seen_by(duel.ann).moves.size == 1

    expect duel.bo.post("{duel.path}/resign", "").status() == 200
    retry = ann.post(path, move_body(1, "A:www"))
    expect retry.status() == 200 and retry.body == first.body
  })
}

test "a used key is refused first, apart from the 404 of a move or orders, and a move's 422" {
  with_server(() => {
    Duel { ann, path, .. } = start_duel_on_fixed_board()
    used = with_key(ann, "k")
    expect used.put("{path}/orders", orders_body(1, "")).status() == 200
    for reply in [
      challenge(used, "nobody"),
      challenge(used, "bo"),
      used.post("{path}/accept", ""),
      used.post("/games/missing/resign", ""),
      used.post("{path}/moves", move_body(2, "A:s")),
      used.put("{path}/orders", orders_body(2, "A:w")),
      used.put("{path}/orders", orders_body(1, "A:s")),
    ] {
      expect is_refused(reply, 409, "key_reused")
    }

    expect used.post("/games/missing/moves", move_body(1, "?:d")).status() == 404
    expect used.put("/games/missing/orders", orders_body(1, "A:w")).status() == 404
    expect is_refused(used.post("{path}/moves", move_body(1, "A:s")), 422, "off_the_board")
    expect is_refused(used.post("{path}/moves", move_body(2, "?:d")), 422, "not_your_pair")
  })
}
