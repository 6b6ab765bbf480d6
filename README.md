# Copper Track Duel

An HTTP service for a correspondence game. Two players lay tracks on a two-sided circuit board. You
may lengthen your rival's routes, but you have to leave them possible.

## The game
- The member who is challenged plays **copper** and moves first. The challenger plays **tin**, whose
  pads are copper's reflected in the diagonal. A board is `small` (8 × 8, 3 pairs each), `medium`
  (12 × 12, 4 each) or `large` (16 × 16, 6 each).
- A pad is on one side. A pair's track grows from its first pad until it reaches the second.
- A turn works on one of your pairs. It lays one to three steps of track (`north`, `east`, `south`
  or `west`), or drills one hole (`drill`) and so passes to the other side.
- Tracks can't share a point on the same side, and a hole takes up both sides.
- The service holds a route for every unfinished pair. If you leave yours, it tries to reroute them
  all, and refuses the move if it finds no way. You can always advance along your held route, and if
  you don't move within 24 hours, the service does that for you.
- The game ends when every pair is joined. A pair scores 50, less 1 for each step of track and 3 for
  each hole. Two of your pairs are **twins**, and earn 8 more if their tracks are equally long. The
  higher score wins. Until then, scores are what the held routes would give.

Here A is finished, and B has passed under it and has four steps to go:

       top                 bottom
       0  1  2  3  4       0  1  2  3  4
     0 ·  B  ·  ·  ·     0 ·  ·  ·  ·  ·
          ║
     1 A  ●  ┏━━┓  ·     1 ·  ●  ·  ·  ·
       ┃     ┃  ┃             ║
     2 ┗━━━━━┛  ┗━━a     2 ·  ║  ·  ·  ·
                              ║
     3 ·  ·  ○  ·  ·     3 ·  ◆╌╌○  ·  ·
             ╎
     4 ·  ·  ╰╌╌b  ·     4 ·  ·  ·  ·  ·

## Running it
`stet build` writes tmp/main. It listens on `HOST` and `PORT` (127.0.0.1:8080), and keeps its data
in the folder `DATA` (data). While it runs:

```sh
url=http://127.0.0.1:8080
field() { python3 -c "import json, sys; print(json.load(sys.stdin)['$1'])"; }
ann=$(curl -s $url/join --json '{"name": "ann", "password": "a long password"}' | field token)
bo=$(curl -s $url/join --json '{"name": "bo", "password": "another password"}' | field token)

id=$(curl -s --oauth2-bearer $bo $url/games --json '{"rival": "ann", "size": "small"}' | field id)
curl -s --oauth2-bearer $ann $url/games/$id/accept -X POST | field turn
curl -s --oauth2-bearer $ann $url/games/$id/moves \
  --json '{"turn": 1, "pair": "A", "steps": ["drill"]}' | field turn
curl -s --oauth2-bearer $bo $url/games/$id/board
```

| Route | What it does |
|-|-|
| `POST /join`, `/login`, `/logout` | The first two take a `name` and a `password`, and return a `token` |
| `POST /games` | Challenges `rival` to a board of some `size`, by default `medium` |
| `GET /games` | Lists your games, newest first. Pass `limit`, and a page's `next` as `from` |
| `GET /games/:id` | The turn, scores and moves, and each pair's `laid` copper, `held` route and `advance` |
| `GET /games/:id/board` | Draws the board as text |
| `POST /games/:id/accept` | Accepts a challenge |
| `DELETE /games/:id` | Declines or withdraws a challenge |
| `POST /games/:id/moves` | Plays `steps` on `pair`. `turn` is the current turn's number |
| `POST /games/:id/preview` | Takes the same, and shows the result without playing it |
| `POST /games/:id/resign` | Gives the game to your rival |

To advance along a held route, send that pair's `advance` as `steps`. A refusal has an `error` code
and a `message`. It's 409 for something out of turn, and 422 for a move that the board refuses, such
as `touches_copper` or `no_way_to_finish`. A write can be retried under an `idempotency-key` header.

## What's proved
- Every board has an unbroken route for each pair. No two routes share a point, and none is on
  either side of another's hole. An accepted move adds exactly its steps to one of the mover's
  pairs, and leaves all other copper and pads in place. The router isn't proved, so for a new board
  or a move that needs rerouting, these are **checked on every call**, and a bad answer fails the
  request. (src/board.stet, src/moves.stet)
- The player to move has an unfinished pair, and advancing it along the held route is accepted and
  changes nobody's route. A finished game has no unfinished pair. (src/moves.stet, src/game.stet)
- A move is played only on its player's turn and under that turn's number, and a refused one changes
  nothing. The service moves only once the turn's deadline has passed, and keeps to the held route.
  (src/game.stet)
- No route or job changes a game except for one of its players or for an overdue turn, or changes a
  game that's over. (src/state.stet)
- A board's scores follow the formula above, and its leader has the higher one. (src/score.stet)

## What's only tested
- That the router finds a way when there is one. It agrees with an exhaustive search on 600 crowded
  3 × 3 boards, but can miss a way on a real one.
- That a move off the held route is refused only for a good reason, and that every game ends.
- That both players are dealt the same job, and that a deadline is 24 hours.
- That strangers can't see a game, and that the JSON and the drawing match the board.
- Crashes, retries, and moves that race each other or the deadline. test/run.stet also plays large
  games against the built server.
