# Copper Track Duel

An HTTP service for a correspondence game. Two players lay tracks on a two-sided circuit board. You
may lengthen your rival's routes, but you have to leave them possible.

## The game
- The member who is challenged plays **copper** and moves first. The challenger plays **tin**, whose
  pads are copper's reflected in the diagonal. A board is `small` (8 × 8, 3 pairs each), `medium`
  (12 × 12, 4 each) or `large` (16 × 16, 6 each).
- A board is dealt with the challenge, and starts **level**: the scores are equal, and either both
  players' twins match or neither's do. Boards that were dealt before this rule stay as they were.
- A pad is on one side. A pair's track grows from its first pad until it reaches the second.
- A turn works on one of your pairs. It lays one to three steps of track (`north`, `east`, `south`
  or `west`), or drills one hole (`drill`) and so passes to the other side.
- Tracks can't share a point on the same side, and a hole takes up both sides.
- The service holds a route for every unfinished pair. If you leave yours, it tries to reroute them
  all, and refuses the move if it finds no way. You can always advance along your held route, and if
  you don't move within 24 hours, the service does that for you, or plays your next **order**.
- The game ends when every pair is joined. A pair scores 50, less 1 for each step of track and 3 for
  each hole. Two of your pairs are **twins**, and earn 8 more if their tracks are equally long. The
  higher score wins. Until then, scores are what the held routes would give.

Here A is finished, and B has passed under it and has four steps to go:

       top                 bottom
       0  1  2  3  4       0  1  2  3  4
     0 ·  B  ·  ·  ·     0 ·  ·  ·  ·  ·
          ║
     1 A  ●  ┏━━┓  ·     1 ·  ●  ·  ·  ·
       ┃     ┃  ┃             ║
     2 ┗━━━━━┛  ┗━━a     2 ·  ║  ·  ·  ·
                              ║
     3 ·  ·  ○  ·  ·     3 ·  ◆╌╌○  ·  ·
             ╎
     4 ·  ·  ╰╌╌b  ·     4 ·  ·  ·  ·  ·

## Running it
The service is meant for a lab's own members. Anyone who can reach it can sign up, and enough
accounts can fill its memory (see "When memory is full").

`stet build` writes tmp/main. It listens on `HOST` and `PORT` (127.0.0.1:8080), and keeps its data
in the folder `DATA` (data). While it runs:

```sh
url=http://127.0.0.1:8080
field() { python3 -c "import json, sys; print(json.load(sys.stdin)['$1'])"; }
ann=$(curl -s $url/join --json '{"name": "ann", "password": "a long password"}' | field token)
bo=$(curl -s $url/join --json '{"name": "bo", "password": "another password"}' | field token)

id=$(curl -s --oauth2-bearer $bo $url/games --json '{"rival": "ann", "size": "small"}' | field id)
curl -s --oauth2-bearer $ann $url/games/$id/accept -X POST | field turn
curl -s --oauth2-bearer $ann $url/games/$id/moves \
  --json '{"turn": 1, "pair": "A", "steps": ["drill"]}' | field turn
curl -s --oauth2-bearer $bo $url/games/$id/board
```

| Route | What it does |
|-|-|
| `POST /join`, `/login`, `/logout` | The first two take a `name` and a `password`, and return a `token` |
| `POST /password` | Takes your `old_password` and a new `password`, and returns a new `token` |
| `POST /games` | Challenges `rival` to a board of some `size`, by default `medium` |
| `GET /games` | Lists your games, newest first. Pass `limit`, a page's `next` as `from`, and `waiting_for` |
| `GET /games/:id` | The turn, scores, moves and your `orders`, and each pair's `laid` copper, `held` route and `advance` |
| `GET /games/:id/board` | Draws the board as text |
| `POST /games/:id/accept` | Accepts a challenge |
| `DELETE /games/:id` | Declines or withdraws a challenge |
| `POST /games/:id/moves` | Plays `steps` on `pair`. `turn` is the current turn's number |
| `POST /games/:id/preview` | Takes the same, and shows the result without playing it |
| `PUT /games/:id/orders` | Replaces your orders with `moves`. It takes `turn` too, and `at_once` |
| `POST /games/:id/orders/preview` | Takes the same, and shows the pairs and scores that they'd leave |
| `POST /games/:id/resign` | Gives the game to your rival |

To advance along a held route, send that pair's `advance` as `steps`. A refusal has an `error` code
and a `message`. It's 409 for something out of turn, and 422 for a move that the board refuses, such
as `touches_copper` or `no_way_to_finish`.

You can have at most 30 challenges waiting that you sent, and one more gets 409
`too_many_challenges`. A place is freed when one is accepted, declined or withdrawn. Those that you
receive don't count, and if you had more before this limit, you keep them.

### Accounts
- A login ends after 30 days without a request, or 365 days after it began. One from before this
  rule may end after 30 days in all.
- Changing your password ends all your logins. A wrong `old_password` gets 403 `bad_password`, and a
  new one that sign-up would refuse gets 400 `bad_password`. Neither changes anything.
- **A forgotten password can't be reset.**
- Sign-up refuses a name with 400 `bad_name` if it has any of these. Older accounts keep theirs.
  - both a letter from A to Z, in either case, and a Greek or Cyrillic character (U+0370 to U+052F)
  - a full-width character (U+FF01 to U+FF5E)
  - two spaces in a row
- Other lookalikes remain possible, such as `AI` for `Al`, or a name that's all in Cyrillic.

### Retries
A write to a game, or a challenge, can be retried for a day under its `idempotency-key` header, and
gets its first reply. The routes for accounts don't use keys, so if a sign-up's or a new password's
reply is lost, try logging in.

- You can make 5,000 writes under new keys in a day. Past that, a new key gets 429 `too_many`, and
  changes nothing. Your retries, and your writes with no key, still work.
- 409 `already_done` means that the write was done, once, but its reply wasn't kept. Read the game
  to see the result. It happens once half the memory is in use, which many accounts can still cause.
  With little memory, so can one (see below).

### When memory is full
Games, accounts and a day's replies to writes under keys are all kept in memory. Its limit is
`STET_MEMORY`, or else the machine's.

| In use | What players see |
|-|-|
| Half | Retries get `already_done` |
| Nearly three quarters | Logins, sign-ups and new passwords get 503 |
| Three quarters | Challenges get 507, and so can moves and orders. Games can still be read |

**Deadlines go on meanwhile,** so the service takes the turns of players who can't move.

The operator should restart the server with a higher `STET_MEMORY`, such as `STET_MEMORY=2G`, and do
so as soon as the log warns that half of memory is used. If the accounts aren't the lab's own, keep
their owners from reaching the server too. No route removes an account, and challenges don't expire.

In 64 MB, logins failed once 2,000 accounts each had 30 small challenges waiting. A stored reply
is 9 KB for a new large game, and grows with each move, so one member's 5,000 can take from 45 MB
to about 300 MB. In 256 MB, those for a game of 150 moves were enough to cause `already_done`. Allow
1 GB to be safe from any one member's.

### What a game is waiting for
Every game has a `waiting_for`, and `GET /games?waiting_for=you` lists only those with that value.
An unknown value gets 400. Every page of a list but the last is full.

| `waiting_for` | Means |
|-|-|
| `you` | You have a challenge to answer, or it's your turn and you have no order waiting, or your first would get `touches_copper` |
| `orders` | It's your turn, and you have a first order waiting that wouldn't get `touches_copper` |
| `rival` | Your rival has a challenge to answer, or it's their turn, with or without orders |
| `nobody` | The game is over |

A blocked order stays waiting, and is dropped at the deadline as usual. Only the first order counts,
and only `touches_copper`. **One that would get `no_way_to_finish` still shows `orders`,**
though it will be dropped. Previewing it as a move tells you.

### Orders
On either player's turn, you can leave up to 50 secret moves for the service to play for you:

```sh
curl -s --oauth2-bearer $bo -X PUT $url/games/$id/orders \
  --json '{"turn": 2, "at_once": false, "moves": [{"pair": "D", "steps": ["drill"]}]}' | field orders
```

- They're tried in sequence, as if your rival never moved. The first that fails gets that move's 422,
  with a `field` such as `moves[2]`, and more than 50 get `too_many_orders`. Your earlier orders then
  stay. An empty list cancels them. Orders reserve nothing, so your rival may still get in the way.
- When your turn is overdue, the service plays the first. If the board refuses it, all of that pair's
  orders are dropped, and the next is tried. With none left, it advances for you.
- With `at_once`, it plays the first within a second of each new turn. You still get your 24 hours if
  the board refuses that order, if your rival's move changed any of your held routes, or if the turn
  had begun before you left the orders.
- A move by hand uses up its pair's first order if it's the same, and otherwise cancels that pair's.
- A game's `orders` are your own: `at_once`, the `moves` that are waiting, and those that were
  `dropped`, each with its `error`. A played order has `by_service` and `by_order` true.

A version from before orders won't start on data that this one has saved games in, so take a backup
before you upgrade.

## What's proved
The proofs take the server library's word for storing and indexing rows, and for who is signed in.
They don't cover how long a reply takes. Nor do they see a request or the clock, so these are only
tested:
- That each route acts on what was sent, shows the right game or list to the right player, and sends
  nothing more. That includes previews, and trying orders before they're left.
- That the service wakes up when a turn or an order is due, and loads and saves that game.

**Boards** (src/board.stet, src/deal.stet, src/moves.stet, src/score.stet)
- Every board has an unbroken route for each pair. No two routes share a point, and none is on
  either side of another's hole. An accepted move adds exactly its steps to one of the mover's
  pairs, and leaves all other copper and pads in place. The router isn't proved, so for a new board
  or a move that needs rerouting, these are **checked on every call**, and a bad answer fails the
  request.
- A turn along your held route is accepted, and changes nobody's route. An `advance` is such a turn,
  and goes as far as one can.
- Any other turn on your own pair is refused only if no board could have that copper, or
  with `no_way_to_finish` after the router was given the real copper and pads and found nothing.
  How often the router finds a way is only tested, and so is which other code a refusal gets.
- Nothing is proved about which sound routes the router picks, so it's only tested that they're
  cheap and fair. Scores depend on them for a player who follows them or misses a turn.
- A board's scores follow the formula above.
- A dealt board is level. The deal draws boards until one passes that check, so this is **checked on
  every call**. That it soon finds one is only tested.

**Games** (src/game.stet, src/ending.stet)
- Only the challenged member can accept, and they move first. Either player can resign a game that's
  under way, and then loses. A finished game has no unfinished pair, and the higher score wins it.
- A move is played only on its player's turn and under that turn's number, and a refused one changes
  nothing. The history keeps its earlier moves. It records who played this one and when, and whether
  it was by hand, by order or by the service's advance.
- The rival moves next, unless they have nothing left to lay. The player to move has an unfinished
  pair, and 24 hours from the last move. Once those have passed, and not before, the turn is overdue.
  The service then plays one of their orders, or with none left advances their first unfinished pair.
- Playing an overdue turn can't fail or panic if its player has no orders waiting, whatever the
  rival's are. An order may need the router, so it's only tested that playing one never fails.
- Every game that has started ends, as long as its overdue turns are played. Each move uses up a
  point of the board, so a game has at most 128, 288 or 512 moves.

**Orders** (src/orders.stet, src/game.stet, src/secrecy.stet)
- Leaving orders changes nothing but that player's orders.
- A move by hand uses up its pair's first order if it's the same, and otherwise cancels that pair's
  orders. The other pairs keep theirs.
- The orders that are left for a pair stay in sequence. That they keep their places among other
  pairs' orders is only tested, and so is that the service loses no others when it plays one.
- On an overdue turn, a first order that follows its held route is played. That any other is dropped
  only if the board refuses it, and what `dropped` then lists, is only tested.
- After a move, the next player's first order is tried at once only if they asked for `at_once` and
  the rival's move didn't reroute them. The service then plays it, or leaves all their orders
  waiting. That it acts within a second, and never holds back without cause, is only tested.
- Your rival's orders change nothing in how a game is shown to you, or in the answers to your moves,
  orders and resignation, until the service plays one.

**Lists** (src/lists.stet, src/game.stet, src/views.stet)
- A game's `waiting_for` follows the table above, in a list and in a whole game.
- Each of your games is in exactly one of your four lists, which is the one that it names to you.
  A challenge that needs your answer is always under `you`. So is your turn, if you have no order
  waiting or the board would refuse your first with `touches_copper`.
- Cutting a list into pages isn't proved. That they're full, newest first and leave nothing out is
  only tested.

**Every route and job** (`State.rules` in src/state.stet, and src/rules.stet). These are also checked
at each change, so a change that broke one would save nothing.
- Only a game's players change it, or the service once a turn is overdue or an order is due at once.
  A game that's over never changes.
- A game begins as your own challenge to someone else, on a bare and level board. Only a
  challenge can be removed. A game's players and its earlier moves never change.
- No new challenge leaves its sender with more than 30 waiting. That one within the limit is made,
  and which refusal another gets, is only tested.
- Only the challenged member accepts, and nobody resigns for another. Otherwise a turn and its
  deadline change only with a move, which gives the next player 24 hours.
- Moves are played one at a time, in turn, and are recorded truly. A board changes only by the move
  that's recorded, on the mover's own pair, and the service's advances change nobody's route.
- Only a player leaves their own orders, or asks for `at_once`. The service plays only the next order
  for a pair, and advances only once none is left. Before the deadline it plays only an order, for a
  player who asked for `at_once`, on a turn that began after they asked.
- Each order is played once at most, and from the point where it was left to start: when a pair's
  copper grows, it loses the order that was played, or all of its orders.

**Strangers** (src/privacy.stet, src/state.stet)
- Looking up a game finds it for its two players. For anyone else the answer is the same, whatever
  that game holds and whether or not it exists. A member's list has only their own games.
- That a list's pages and the replies to writes give nothing away is only tested.

## What's only tested
- That the router finds a way when there is one. Its search is limited, and it can miss.
  - On the three real sizes, it accepts every move of 146 crowded games that were first finished
    without it (src/planted.tests). In a longer run of 9,000 such games, it missed a move in two.
  - It agrees with an exhaustive search on 3 × 3 boards, with and without copper. On 4 × 4 boards it
    misses 2 of 660 possible moves.
  - In random games on each size, it accepts every move that can be finished around the other held
    routes, and leaves no held route that has a free shortcut.
- That the held routes favor neither seat (src/fairness.tests). A move has the same result if the
  players trade seats, and players who play alike, and take turns to start, score alike on average.
- That level boards are varied, and that none of their held routes could be cheaper with the others
  left in place, on 200 of each size. Players who only advance, or never move, draw.
- That a large challenge is answered within a second (test/run.stet). On four cores it took 22 ms on
  average, and at most 185 ms in 3,000.
- That orders go as a plain model says in random games (src/order_model.tests), and that the same
  moves by hand, in a game with no orders, leave the same boards.
- That orders are quick (test/run.stet). On large boards, leaving 50 took at most 43 ms, and with 40
  games playing at once, an order followed the last move within 16 ms.
- That the one game that needs you is found among 2,000 within a second (test/run.stet). It took
  under 1 ms, and a page of 200 long games on large boards took 5 ms.
- That games saved before boards were level, and before orders, still open, play on and are in the
  right lists (src/before_level). That a blocked order, 32 waiting challenges, lookalike names and a
  login that were saved before the rules on those still work (src/before_limits).
- All that's said above of names, logins and passwords (src/account_scenes.tests), and the limit on
  keys (src/limits.tests).
- That 300 accounts' challenges in 64 MB, or one member's keys for a new game in 256 MB, leave
  others able to play and retry (test/crowd.stet). No test fills the memory.
- That the JSON and the drawing match the board. A referee that shares no code with the server
  (src/referee.tests) works out each pad, length, score, turn and refusal from the replies alone.
- That both players are dealt the same job, the limits on challenges, and that a list has all of a
  member's games.
- That a stranger is sent the same bytes by every route, with and without someone else's game,
  and so is a rival, with and without your orders.
- Crashes, retries, and requests that race each other or the deadline. test/run.stet also plays large
  games against the built server.
