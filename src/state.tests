// These tests break each rule in `State.rules` on purpose, since the routes never do.
import ./deal
import ./game { Phase, Turn, forged }
import ./orders { Dropped }
import ./sketch { board_with, on_pair, routed, top }

// Returns whether the rules let `user_id` replace the game `was` with `now`.
fn is_allowed(user_id: Str, was: Game?, now: Game?, elapsed: Duration = 0s) -> Bool {
  var before = State {}
  var after = State {}
  var tx = saved_state.fake_tx(user_id, Moment.epoch() + elapsed)
  if was is some(game) {
    before.games.put("g", game)
    after = copy before
    after.games.remove("g")
  }

  if now is some(game) { after.games.put("g", game) }
  saved_state.run_rules(before, after, edit tx)
  tx.broken_rule is none
}

fn invited() -> Game { Game("ann", "bo", deal.deal(:small, 1)) }

// The game after it's accepted, and this many turns have been played.
fn after_turns(turns: Int) -> Game {
  var game = invited()
  game.accept(:copper, Moment.epoch())
  while game.history.size < turns and game.phase is :playing(turn) {
    pair = game.board.pairs.find_where(pair => pair.owner == turn.seat and not pair.is_finished())
      else panic("the player to move has work")
    game.play(turn.seat, game.turn_number(), game.board.advance(pair), Moment.epoch())
  }

  game
}

fn in_phase(game: Game, phase: Phase) -> Game { forged(game, it => it.phase = phase) }

fn turn_of(seat: Seat, lasts: Duration = 24h) -> Phase {
  :playing(Turn { seat, ends: Moment.epoch() + lasts })
}

test "only its players can change a game" {
  expect is_allowed("bo", none, invited()) and is_allowed("ann", invited(), after_turns(0))
  expect not is_allowed("ann", none, invited()) and not is_allowed("cy", invited(), none)
}

test "a game begins as a challenge to someone else, on a bare board" {
  expect not is_allowed("bo", none, after_turns(0))
  expect not is_allowed("bo", none, forged(invited(), it => it.copper = "bo"))
  expect not is_allowed("bo", none, forged(invited(), it => it.board = after_turns(1).board))
  expect not is_allowed("bo", none, forged(invited(), it => it.history = after_turns(1).history))
}

// A challenge on which each player has just their twins, with straight tracks of these lengths.
fn with_twins(lengths: [Size]) -> Game {
  Game("ann", "bo", board_with(8, List.filled_by(4, i => Pair {
    ..routed(if i < 2 { :copper } else { :tin }, top(0, i), "e".repeat(lengths[i])),
    is_twin: true,
  })))
}

test "a new game has equal scores, and both players' twins match or neither's do" {
  expect is_allowed("bo", none, with_twins(each([3, 3, 3, 3], [2, 4, 1, 5])))
  expect not is_allowed("bo", none, with_twins(each([2, 3, 2, 4], [2, 4, 2, 3], [3, 3, 2, 2])))
  expect not is_allowed("bo", none, with_twins(each([7, 7, 2, 4], [2, 4, 7, 7])))  // 94 each
}

test "an older challenge that isn't level can be accepted or withdrawn, but not leveled" {
  uneven = with_twins([2, 2, 3, 5])
  expect is_allowed("ann", uneven, in_phase(uneven, turn_of(:copper)))
  expect is_allowed("bo", uneven, none)
  leveled = with_twins([2, 2, 2, 2])
  expect not is_allowed(each("ann", "bo", ""), uneven, leveled)
  expect not is_allowed("ann", uneven, in_phase(leveled, turn_of(:copper)))
}

test "a challenge can be removed, but not a game that has started" {
  expect is_allowed(each("ann", "bo"), invited(), none)
  expect not is_allowed(each("ann", "bo", ""), after_turns(each(0, 3)), none, 24h)
}

test "a game keeps its players" {
  (user_id, game) = (each("ann", "bo"), each(invited(), after_turns(2)))
  expect not is_allowed(user_id, game, forged(game, it => it.copper = "cy"))
  expect not is_allowed(user_id, game, forged(game, it => it.tin = "cy"))
}

test "earlier moves aren't dropped or rewritten, even along with a fair move" {
  game = after_turns(2)
  expect not is_allowed("ann", game, forged(game, it => it.history.truncate(1)))
  next = after_turns(each(2, 3))
  expect is_allowed("ann", game, next)
  expect not is_allowed("ann", game, forged(next, it => it.history[1].by_service = true))
}

test "only the challenged member can accept, and then they have a day to move" {
  expect not is_allowed("bo", invited(), after_turns(0))
  phase = each(turn_of(:tin), turn_of(:copper, 23h), turn_of(:copper, 25h), Phase.resigned(:copper))
  expect not is_allowed("ann", invited(), in_phase(invited(), phase))
}

test "nobody can resign in another's name" {
  (game, user_id) = (after_turns(each(0, 1)), each("ann", "bo", ""))
  expect is_allowed(user_id, game, in_phase(game, :resigned(:copper)), 24h) == (user_id == "ann")
  expect is_allowed(user_id, game, in_phase(game, :resigned(:tin)), 24h) == (user_id == "bo")
}

test "without a move, nobody can shift a deadline, pass a turn or go back to the challenge" {
  game = after_turns(0)
  phase = each(turn_of(:copper, 0s), turn_of(:copper, 48h), turn_of(:tin), Phase.invited)
  expect not is_allowed(each("ann", "bo", ""), game, in_phase(game, phase), 24h)
}

test "a move gives the rival the next turn, and a whole day for it" {
  expect is_allowed("ann", after_turns(0), in_phase(after_turns(1), turn_of(:tin)))
  phase = each(
    turn_of(:copper),
    turn_of(:tin, 24h - 1ms),
    turn_of(:tin, 25h),
    Phase.resigned(:tin),
    Phase.invited,
  )

  expect not is_allowed("ann", after_turns(0), in_phase(after_turns(1), phase))
}

test "a board changes one turn at a time, and in turn" {
  expect is_allowed("ann", after_turns(0), after_turns(1))
  expect not is_allowed("bo", after_turns(0), after_turns(1))
  expect not is_allowed("ann", after_turns(0), after_turns(2))
  expect not is_allowed("ann", invited(), after_turns(1))
}

test "a game that's over never changes" {
  expect after_turns(999).is_over() and not is_allowed("ann", after_turns(999), none)
}

// The game as it would be if the service played the first turn at this time, overdue or not.
fn after_service_turn(elapsed: Duration) -> Game {
  forged(after_turns(1), it => {
    it.phase = turn_of(:tin, elapsed + 24h)
    it.history[0].at = Moment.epoch() + elapsed
    it.history[0].by_service = true
  })
}

test "only the service can take a player's turn, and only once it's overdue" {
  expect is_allowed("", after_turns(0), after_service_turn(24h), 24h)
  expect not is_allowed("", after_turns(0), after_service_turn(24h - 1ms), 24h - 1ms)
  expect not is_allowed(each("bo", "cy"), after_turns(0), after_service_turn(24h), 24h)
}

test "a move's record says whose it is, who played it and when" {
  (game, next) = (after_turns(0), after_turns(1))
  expect not is_allowed("ann", game, forged(next, it => it.history[0].by_service = true))
  expect not is_allowed("ann", game, forged(next, it => it.history[0].at += 1ms))
  expect not is_allowed("ann", game, forged(next, it => it.history[0].by_order = true))
  unsigned = forged(after_service_turn(24h), it => it.history[0].by_service = false)
  expect not is_allowed("", game, unsigned, 24h)
}

// Ann has laid two steps of the first pair, and it's her turn.
fn two_lanes() -> Game {
  board = board_with(8, [ann_pair("eeeeee", laid: 3), bo_pair()])
  in_phase(Game("ann", "bo", board), turn_of(:copper))
}

fn ann_pair(letters: Str, laid: Size) -> Pair { routed(:copper, top(0, 1), letters, laid) }
fn bo_pair() -> Pair { routed(:tin, top(0, 4), "eeee") }

// Whether Ann's turn may be recorded as this move, and leave this board.
fn may_leave(move: Move, board: Board, by_service: Bool = false, seat: Seat = :copper) -> Bool {
  next = forged(two_lanes(), it => {
    it.board = board
    it.phase = turn_of(:tin, 48h)
    it.history.push(Played { seat, move, at: Moment.epoch() + 24h, by_service })
  })

  is_allowed(if by_service { "" } else { "ann" }, two_lanes(), next, 24h)
}

test "a move lays just its own steps, and the old copper and pads stay" {
  expect may_leave(on_pair(0, "e"), board_with(8, [ann_pair("eeeeee", laid: 4), bo_pair()]))
  wrong = each(
    ann_pair("eeeeee", laid: 3),    // Nothing is laid.
    ann_pair("eeeeee", laid: 5),    // Too much is.
    ann_pair("eeseeeen", laid: 4),  // It goes another way.
    ann_pair("neeeeees", laid: 4),  // The old copper has moved.
    ann_pair("eeeee", laid: 4),     // So has the second pad.
    Pair { ..ann_pair("eeeeee", laid: 4), is_twin: true },
    Pair { ..ann_pair("eeeeee", laid: 4), owner: :tin },
  )

  expect not may_leave(on_pair(0, "e"), board_with(8, [wrong, bo_pair()]))
}

test "a move leaves the rest of the board alone" {
  moved = ann_pair("eeeeee", laid: 4)
  expect not may_leave(
    on_pair(0, "e"),
    each(
      board_with(8, [moved, Pair { ..bo_pair(), laid: 2 }]),
      board_with(8, [moved, routed(:tin, top(0, 5), "eeeen")]),
      board_with(8, [moved, bo_pair(), routed(:tin, top(0, 6), "e")]),
      board_with(9, [moved, bo_pair()]),
    ),
  )
}

test "a move is one turn's worth, on the mover's own pair" {
  expect not may_leave(on_pair(each(0, 2), ""), two_lanes().board)
  expect not may_leave(on_pair(0, "eeee"), board_with(8, [ann_pair("eeeeee", laid: 7), bo_pair()]))
  expect not may_leave(on_pair(0, "de"), board_with(8, [ann_pair("eedeeeed", laid: 5), bo_pair()]))
  on_rival = board_with(8, [ann_pair("eeeeee", laid: 3), Pair { ..bo_pair(), laid: 2 }])
  expect not may_leave(on_pair(1, "e"), on_rival, seat: each(Seat.all))
}

test "a player's move can change the held routes, but the service's advance can't" {
  by_service = each(true, false)
  straight = ann_pair("eeeeee", laid: 4)
  expect may_leave(on_pair(0, "e"), board_with(8, [straight, bo_pair()]), by_service)
  swerved = board_with(8, [ann_pair("eeseeeen", laid: 4), bo_pair()])
  expect may_leave(on_pair(0, "s"), swerved, by_service) == not by_service
  rerouted = board_with(8, [straight, routed(:tin, top(0, 4), "seeeen")])
  expect may_leave(on_pair(0, "e"), rerouted, by_service) == not by_service
}

test "without a move, neither the copper nor a held route changes" {
  pair = each(ann_pair("eeeeee", laid: 4), ann_pair("eeseeeen", laid: 3))
  next = forged(two_lanes(), it => it.board = board_with(8, [pair, bo_pair()]))
  expect not is_allowed(each("ann", "bo"), two_lanes(), next)
}

// Bo has this many challenges waiting.
fn with_challenges(count: Size) -> State {
  var state = State {}
  board = invited().board
  for i in 0..count { state.games.insert("{i}", Game("rival {i}", "bo", board)) }
  state
}

test "no new challenge leaves its sender with more than 30 waiting" {
  (count, challenger) = (each(29, 30, 40), each("bo", "rival 0"))
  before = with_challenges(count)
  var after = copy before, tx = saved_state.fake_tx(challenger, Moment.epoch())
  after.games.insert("new", Game("ann", challenger, invited().board))
  saved_state.run_rules(before, after, edit tx)
  expect (tx.broken_rule is none) == (count < 30 or challenger != "bo")
}

test "a member can start 2,000 games, and can still be challenged after that" {
  var state = State {}, bo = saved_state.fake_tx("bo", Moment.epoch())
  board = invited().board
  started = after_turns(0)
  for i in 1..2_000 { state.games.insert("{i}", started) }
  called_off = state.challenge(edit bo, "cy", board)
  state.call_off(bo, called_off.id)  // So this one doesn't count.
  _ = state.challenge(edit bo, "cy", board)
  expect state.challenge(edit bo, "ann", board) fails error.Error { status: 409, .. }
  var ann = saved_state.fake_tx("ann", Moment.epoch() + 1s)  // Ids come from the time.
  expect state.challenge(edit ann, "bo", board).seat == :tin
}

test "a member who is at both limits is told of the one on games" {
  var state = with_challenges(2_000), bo = saved_state.fake_tx("bo", Moment.epoch())
  expect state.challenge(edit bo, "ann", invited().board) fails e
    and e.client_code() == "too_many_games"
}

test "every page but the last is full, even of long games on large boards" {
  var game = Game("ann", "bo", deal.deal(:large, 1)), state = State {}
  game.accept(:copper, Moment.epoch())
  while game.phase is :playing(turn) { game.play_overdue_turn(turn.ends) }
  for i in 0..250 { state.games.insert(i.zero_pad(3), game) }

  list = each(none, some(WaitingFor.nobody))
  first = state.page_of("ann", list, "", 200)
  last = state.page_of("ann", list, first.next else panic("there's only one page"), 200)
  expect first.items.size == 200 and last.items.size == 50 and last.next is none
}

fn ordering(moves: [Move], at_once: Bool = false, is_due: Bool = false) -> Orders {
  Orders { moves: copy moves, at_once, is_due }
}

fn with_orders(game: Game, ann: Orders, bo: Orders = Orders {}) -> Game {
  forged(game, it => {
    it.copper_orders = ann
    it.tin_orders = bo
  })
}

// `two_lanes` after this move on Ann's pair, which is recorded as `by` "hand", "order" or
// "advance".
fn after_step(letters: Str, by: Str, elapsed: Duration = 24h) -> Game {
  var game = two_lanes()
  game.play(:copper, 1, on_pair(0, letters), Moment.epoch() + elapsed)
  forged(game, it => {
    it.history[0].by_service = by != "hand"
    it.history[0].by_order = by == "order"
  })
}

test "only its player leaves orders, or asks for them at once, and a challenge has none" {
  (user_id, east) = (each("ann", "bo", ""), [on_pair(0, "e")])
  (game, left) = (two_lanes(), with_orders(two_lanes(), ordering(east)))
  changed = each(
    game,
    with_orders(game, ordering(east[..] + east)),
    with_orders(game, ordering(east, at_once: true)),
    with_orders(game, Orders {
      moves: east,
      dropped: [Dropped { move: east[0], why: :off_the_board }],
    }),
  )

  expect is_allowed(user_id, left, changed, 24h) == (user_id == "ann")
  expect is_allowed(user_id, game, with_orders(game, Orders {}, ordering(east)), 24h)
    == (user_id == "bo")
  expect not is_allowed("bo", none, with_orders(invited(), ordering(east)))
  expect not is_allowed("ann", left, in_phase(left, :resigned(:copper)))
}

test "the service plays only a pair's next order, which may reroute, and advances only with none left" {
  (south, east) = (on_pair(0, "s"), on_pair(0, "e"))
  game = with_orders(two_lanes(), ordering([south, east]))
  expect is_allowed("", game, with_orders(after_step("s", "order"), ordering([east])), 24h)
  expect not is_allowed("", each(game, two_lanes()), after_step(each("e", "n"), "order"), 24h)

  once = with_orders(two_lanes(), ordering([east, east]))
  expect is_allowed("", once, after_step("e", "advance"), 24h)
  expect not is_allowed("", once, with_orders(after_step("e", "advance"), ordering([east])), 24h)
}

test "a move leaves no order that would start from another point, and none of the rival's is lost" {
  (user_id, by) = each(("ann", "hand"), ("", "order"))
  (south, east, bo) = (on_pair(0, "s"), on_pair(0, "e"), ordering([on_pair(1, "e")]))
  (game, next) = (with_orders(two_lanes(), ordering([east, south, east]), bo), after_step("e", by))
  expect is_allowed(user_id, game, with_orders(next, ordering([south, east]), bo), 24h)
  expect not is_allowed(user_id, game, with_orders(next, ordering([south, east])), 24h)
  wrong = each(ordering([east, south, east]), ordering([east]), ordering([east, south]))
  expect not is_allowed(user_id, game, with_orders(next, wrong, bo), 24h)
}

test "before the deadline, the service plays only an order that's due at once" {
  (at_once, is_due) = each((false, false), (true, false), (true, true))
  game = with_orders(two_lanes(), ordering([on_pair(0, "e")], at_once, is_due))
  by = each("order", "advance")
  next = with_orders(after_step("e", by, 1s), ordering([], at_once))
  expect is_allowed("", game, next, 1s) == (is_due and by == "order")
}

test "an order falls due only with a new turn, and not if the rival's move rerouted its player" {
  (waiting, due) = (ordering([on_pair(1, "d")], true), ordering([on_pair(1, "d")], true, true))
  game = with_orders(two_lanes(), Orders {}, waiting)
  expect is_allowed("ann", game, with_orders(after_step("e", "hand"), Orders {}, due), 24h)
  across = after_step("sss", "hand")
  expect is_allowed("ann", game, with_orders(across, Orders {}, waiting), 24h)
  expect not is_allowed("ann", game, with_orders(across, Orders {}, due), 24h)
  expect not is_allowed(
    each("ann", "bo", ""),
    with_orders(across, Orders {}, waiting),
    with_orders(across, Orders {}, due),
    48h,
  )
}

test "new orders don't take over a turn that was due for the old ones" {
  game = with_orders(two_lanes(), ordering([on_pair(0, "e")], true, true))
  is_due = each(true, false)
  replaced = with_orders(game, ordering([on_pair(0, "s")], true, is_due))
  expect is_allowed("ann", game, replaced) == not is_due
}
