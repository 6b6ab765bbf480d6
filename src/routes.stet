// The routes for games.
import error
import json { Json }
import server/http { Created, Reply, Request, Response, SignedIn }
import server/members { Members }
import server/verbs { Verbs }
import ./deal { BoardSize }
import ./state { Seated, database }
import ./views { GameView, Summary }

pub fn add_routes(edit router: http.Router<Text>) {
  router.write("POST /games", challenge)
  router.read("GET /games", list)
  router.read("GET /games/:id", show)
}

data Challenge is Json { rival: Text, size: BoardSize = :medium }

fn challenge(caller: SignedIn<Text>, request: Request, wanted: Challenge) -> Response {
  seed = Random.below(Int.max_value())
  board = request.compute(() => deal.deal(wanted.size, seed))
  database.write(request, caller, (state, tx) => {
    rival = tx.members.by_name(wanted.rival)
      else fail error.new(422, "nobody has that name", code: "no_such_rival")
    if rival.id == tx.user_id {
      fail error.new(422, "you can't challenge yourself", code: "no_such_rival")
    }

    seated = state.challenge(edit tx, rival.id, board)
    Created(view(seated, tx.members)).respond()
  })
}

type PageSize = Int where 1 <= it <= 200
data Wanted is http.Query { from: Text = "", limit: PageSize = 50 }

data Games { games: List<Summary>, next: Text? }
Games is Json { writes_null = true }

fn list(caller: SignedIn<Text>, request: Request, wanted: Wanted) -> Games {
  page = database.read(request, state => state.games_of(caller, wanted.from, wanted.limit))
  everyone = database.members()
  games = page.items.map(seated => views.summarize(seated.id, seated.game, seated.seat, everyone))
  Games { games, next: page.next }
}

fn show(caller: SignedIn<Text>, id: Str) -> GameView {
  view(database.state().game_for(caller, id), database.members())
}

fn view(seated: Seated, everyone: Members) -> GameView {
  views.show(seated.id, seated.game, seated.seat, everyone)
}
