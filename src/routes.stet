// The routes for games.
//
// `challenge`, `play` and `leave_orders` have slow work, which is dealing a board or searching for
// routes. Each does it by `compute`, before its write, so that it holds up no other writer.
//
// But only the write looks at the idempotency key. So a refusal that a retry could meet, such as
// `already_challenged` or `wrong_turn_number`, has to come from there, or the retry wouldn't get
// its first reply. A challenge or orders that were refused have no board or plan to write, so they
// call `refuse_in_write`. A move needs nothing from its trial, so its real write judges it again.
import error
import json { Json }
import server/http { Created, Reply, Request, Response, SignedIn }
import server/members { Members }
import server/saved_state { Tx }
import server/verbs { Verbs }
import ./board { Move, Refusal }
import ./deal { BoardSize }
import ./diagram
import ./game { OutOfTurn, WaitingFor }
import ./grid { Step }
import ./orders { BadOrders, Plan }
import ./refusals { as_errors, refused }
import ./state { Seated, State, database }
import ./views { GameView, Summary }

pub fn add_routes(edit router: http.Router<Text>) {
  router.write("POST /games", challenge)
  router.read("GET /games", list)
  router.read("GET /games/:id", show)
  router.read("GET /games/:id/board", draw)
  router.write("DELETE /games/:id", call_off)
  router.write("POST /games/:id/accept", accept)
  router.read("POST /games/:id/preview", preview)
  router.write("POST /games/:id/moves", play)
  router.read("POST /games/:id/orders/preview", preview_orders)
  router.write("PUT /games/:id/orders", leave_orders)
  router.write("POST /games/:id/resign", resign)
}

data Challenge is Json { rival: Text, size: BoardSize = :medium }

fn challenge(caller: SignedIn<Text>, request: Request, wanted: Challenge) -> Response {
  // A challenge that would be refused isn't dealt a board.
  try_challenge(caller, wanted) catch refusal { return refuse_in_write(request, caller, refusal) }
  seed = Random.below(Int.max_value())
  board = compute(request, () => deal.deal(wanted.size, seed))
  database.write(request, caller, (state, tx) => {
    seated = state.challenge(edit tx, wanted.rival_id(tx.user_id, tx.members), board)
    Created(view(seated, tx.members)).respond()
  })
}

fn try_challenge(caller: SignedIn<Text>, wanted: Challenge) {
  database.state().check_challenge(caller.id, wanted.rival_id(caller.id, database.members()))
}

fn Challenge.rival_id(self, member_id: Str, everyone: Members) -> Text {
  // No name is verified here, and `by_name` would skip any that looks like an email address.
  rival = everyone.any_by_name(@rival)
    else fail error.new(422, "nobody has that name", code: "no_such_rival")
  if rival.id == member_id {
    fail error.new(422, "you can't challenge yourself", code: "no_such_rival")
  }

  rival.id
}

type PageSize = Int where 1 <= it <= 200
data Wanted { from: Text = "", limit: PageSize = 50, waiting_for: WaitingFor? = none }
Wanted is http.Query { null_is_none = false }  // So an empty `waiting_for` is refused.

data Games { games: List<Summary>, next: Text? }
Games is Json { writes_null = true }

fn list(caller: SignedIn<Text>, request: Request, wanted: Wanted) -> Games {
  page = database.read(
    request,
    state => state.games_of(caller, wanted.waiting_for, wanted.from, wanted.limit),
  )
  everyone = database.members()
  games = page.items.map(seated => views.summarize(seated.id, seated.game, seated.seat, everyone))
  Games { games, next: page.next }
}

fn show(caller: SignedIn<Text>, id: Str) -> GameView {
  view(database.state().game_for(caller, id), database.members())
}

fn draw(caller: SignedIn<Text>, id: Str) -> Response {
  http.text(200, diagram.draw(database.state().game_for(caller, id).game.board))
}

fn accept(caller: SignedIn<Text>, request: Request, id: Str) -> Response {
  write_game(request, caller, (state, tx) => state.accept(tx, id))
}

fn call_off(caller: SignedIn<Text>, request: Request, id: Str) -> Response {
  database.write(request, caller, (state, tx) => {
    as_errors(() => state.call_off(tx, id))
    http.empty(204)
  })
}

fn resign(caller: SignedIn<Text>, request: Request, id: Str) -> Response {
  write_game(request, caller, (state, tx) => state.resign(tx, id))
}

data NewMove is Json { turn: Int, pair: Text, steps: List<Step> }

fn NewMove.move(self) -> Move {
  Move { pair: views.pair_named(@pair) else fail refused(:not_your_pair), steps: @steps }
}

// Shows the game as a move would leave it, and saves nothing.
fn preview(caller: SignedIn<Text>, request: Request, id: Str, new: NewMove) -> GameView {
  (seated, move, now) = (database.state().game_for(caller, id), new.move(), Clock.now())
  view(compute(request, () => try_move(seated, new.turn, move, now)), database.members())
}

fn try_move(seated: Seated, turn_number: Int, move: Move, now: Moment) -> Seated {
  var game = copy seated.game
  game.play(seated.seat, turn_number, move, now)
  Seated { ..seated, game }
}

fn play(caller: SignedIn<Text>, request: Request, id: Str, new: NewMove) -> Response {
  // A search that fails takes longest, and can be repeated at will, so the board's refusal is sent
  // from here. A retry can't meet one, since its turn has passed.
  (seated, move, now) = (database.state().game_for(caller, id), new.move(), Clock.now())
  compute(request, () => {
    _ = try_move(seated, new.turn, move, now) catch OutOfTurn(_) {}
  })

  write_game(request, caller, (state, tx) => state.play(tx, id, new.turn, move))
}

data NewOrder { pair: Text, steps: List<Step> }
data NewOrders is Json { turn: Int, at_once: Bool = false, moves: List<NewOrder> }

fn NewOrder.move(self) -> Move? { Move { pair: try views.pair_named(@pair), steps: @steps } }

fn try_orders(seated: Seated, new: NewOrders) -> Plan {
  seated.game.plan(seated.seat, new.turn, new.moves.map(NewOrder.move))
}

// Shows the game with these orders, and the pairs and scores that they would leave. Saves nothing.
fn preview_orders(caller: SignedIn<Text>, request: Request, id: Str, new: NewOrders) -> GameView {
  var seated = database.state().game_for(caller, id)
  plan = compute(request, () => try_orders(seated, new))
  as_errors(() => seated.game.leave_orders(seated.seat, plan, new.at_once))
  views.show_on(plan.board, id, seated.game, seated.seat, database.members())
}

fn leave_orders(caller: SignedIn<Text>, request: Request, id: Str, new: NewOrders) -> Response {
  seated = database.state().game_for(caller, id)
  plan = compute(request, () => try_orders(seated, new)) catch refusal {
    return refuse_in_write(request, caller, refusal)
  }

  write_game(request, caller, (state, tx) => state.leave_orders(tx, id, plan, new.at_once))
}

// Does slow work while other requests go on.
fn compute<R: Copy + Owned>(
  request: Request,
  work: pure fn() -> R fails Refusal | OutOfTurn | BadOrders,
) -> R {
  request.compute(() => as_errors(work))
}

// Sends the refusal, unless the request's key has an answer of its own, such as a retry's first
// reply or `key_reused`.
fn refuse_in_write(request: Request, caller: SignedIn<Text>, refusal: error.Error) -> Response {
  database.write(request, caller, (_, _) => fail refusal)
}

// Saves a change to a game, and replies with that game.
fn write_game(
  request: Request,
  caller: SignedIn<Text>,
  change: pure fn(edit State, Tx) -> Seated fails Refusal | OutOfTurn | error.Error,
) -> Response {
  database.write(request, caller, (state, tx) => {
    http.json_of(200, view(as_errors(() => change(edit state, tx)), tx.members))
  })
}

fn view(seated: Seated, everyone: Members) -> GameView {
  views.show(seated.id, seated.game, seated.seat, everyone)
}
