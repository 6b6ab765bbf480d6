// The routes for games.
import error
import json { Json }
import server/http { Created, Reply, Request, Response, SignedIn }
import server/verbs { Verbs }
import ./deal { BoardSize }
import ./state { database }

pub fn add_routes(edit router: http.Router<Text>) { router.write("POST /games", challenge) }

data Challenge is Json { rival: Text, size: BoardSize = :medium }
data NewGame is Json { id: Text }

fn challenge(caller: SignedIn<Text>, request: Request, wanted: Challenge) -> Response {
  seed = Random.below(Int.max_value())
  board = request.compute(() => deal.deal(wanted.size, seed))
  database.write(request, caller, (state, tx) => {
    rival = tx.members.by_name(wanted.rival)
      else fail error.new(422, "nobody has that name", code: "no_such_rival")
    if rival.id == tx.user_id {
      fail error.new(422, "you can't challenge yourself", code: "no_such_rival")
    }

    Created(NewGame { id: state.challenge(edit tx, rival.id, board) }).respond()
  })
}
