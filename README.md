# Copper Track Duel

Copper Track Duel is an HTTP service where the members of a lab play a correspondence game. Two
players lay tracks on a two-sided circuit board, a turn a day. You may lengthen your rival's routes,
but you have to leave them possible.

This page explains [the game](#the-game), how to [play it](#playing), how to [operate the
server](#operating-the-server), and [what's proved](#whats-proved) and [what's only
tested](#whats-only-tested). NOTES.md has the finer rules.

## The game
- The member who is challenged plays **copper** and moves first. The challenger plays **tin**, whose
  pads are copper's reflected in the diagonal. A board is `small` (8 × 8, 3 pairs each), `medium`
  (12 × 12, 4 each) or `large` (16 × 16, 6 each).
- A board is dealt with the challenge, and starts **level**: the scores are equal, and either both
  players' twins match or neither's do.
- A pad is on one side. A pair's track grows from its first pad until it reaches the second.
- A turn works on one of your pairs. It lays one to three steps of track (`north`, `east`, `south`
  or `west`), or drills one hole (`drill`) and so passes to the other side. Players take turns until
  one has finished, and the other then takes every turn.
- Tracks can't share a point on the same side, and a hole takes up both sides.
- The service holds a route for every unfinished pair, and you can always **advance** along yours.
  If you leave it, the service tries to reroute them all, and refuses the move if it finds no way.
  Its search is limited, so on rare occasions it refuses a move that was possible.
- You can move as soon as it's your turn. If you don't within 24 hours, the service plays the next
  **order** that you left, or else advances for you.
- The game ends when every pair is joined. A pair scores 50, less 1 for each step of track and 3 for
  each hole. Two of your pairs are **twins**, and earn 8 more if their tracks are equally long.
  Until the end, scores are what the held routes would give.
- The higher score wins, and equal scores are a draw. A player who resigns loses.

Here A is finished, and B has passed under it and has four steps to go:

       top                 bottom
       0  1  2  3  4       0  1  2  3  4
     0 ·  B  ·  ·  ·     0 ·  ·  ·  ·  ·
          ║
     1 A  ●  ┏━━┓  ·     1 ·  ●  ·  ·  ·
       ┃     ┃  ┃             ║
     2 ┗━━━━━┛  ┗━━a     2 ·  ║  ·  ·  ·
                              ║
     3 ·  ·  ○  ·  ·     3 ·  ◆╌╌○  ·  ·
             ╎
     4 ·  ·  ╰╌╌b  ·     4 ·  ·  ·  ·  ·

## Playing
Run `stet build`, and then start `tmp/main`. In another shell, with curl and Python, this signs up
two members, starts a game and plays its first two turns:

```sh
url=http://127.0.0.1:8080
field() { python3 -c "import json, sys; print(json.load(sys.stdin)['$1'])"; }
turn() { python3 -c "import json, sys; print(json.load(sys.stdin)['turn']['number'])"; }
advance() { python3 -c "import json, sys
print(json.dumps({p['name']: p['advance'] for p in json.load(sys.stdin)['pairs']}['$1']))"; }

ann=$(curl -s $url/join --json '{"name": "ann", "password": "a long password"}' | field token)
bo=$(curl -s $url/join --json '{"name": "bo", "password": "another password"}' | field token)
id=$(curl -s --oauth2-bearer $bo $url/games --json '{"rival": "ann", "size": "small"}' | field id)
curl -s --oauth2-bearer $ann $url/games/$id/accept -X POST | turn

# Ann makes the everyday move. She reads pair A's `advance`, and plays those steps.
steps=$(curl -s --oauth2-bearer $ann $url/games/$id | advance A)
curl -s --oauth2-bearer $ann $url/games/$id/moves \
  --json '{"turn": 1, "pair": "A", "steps": '"$steps"'}' | turn

# Bo chooses to drill a hole. This prints 200, or 422 on the odd board that has no room for it.
curl -s --oauth2-bearer $bo $url/games/$id/moves -o /dev/null -w '%{http_code}\n' \
  --json '{"turn": 2, "pair": "D", "steps": ["drill"]}'
curl -s --oauth2-bearer $bo $url/games/$id/board
```

Every route but `/join`, `/login` and `/healthz` needs your token.

| Route | What it does |
|-|-|
| `POST /join`, `/login`, `/logout` | The first two take a `name` and a `password`, and return a `token` |
| `POST /password` | Takes your `old_password` and a new `password`, and returns a new `token` |
| `POST /games` | Challenges `rival` to a board of some `size`, by default `medium` |
| `GET /games` | Lists your games, newest first. Pass `limit`, a page's `next` as `from`, and `waiting_for` |
| `GET /games/:id` | The turn, scores, moves and your `orders`, and each pair's `laid` copper, `held` route and `advance` |
| `GET /games/:id/board` | Draws the board as text |
| `POST /games/:id/accept` | Accepts a challenge |
| `DELETE /games/:id` | Declines or withdraws a challenge |
| `POST /games/:id/moves` | Plays `steps` on `pair`. `turn` is the current turn's number |
| `POST /games/:id/preview` | Takes the same, and shows the result without playing it |
| `PUT /games/:id/orders` | Replaces your orders with `moves`. It takes `turn` too, and `at_once` |
| `POST /games/:id/orders/preview` | Takes the same, and shows the pairs and scores that they'd leave |
| `POST /games/:id/resign` | Gives the game to your rival |
| `GET /healthz` | Answers 200 while the server is up |

A refusal has an `error` code and a `message`. It's 409 for something out of turn, and 422 for a
move that the board refuses, such as `touches_copper` or `no_way_to_finish`.

### Challenges
A challenge waits until it's accepted, declined or withdrawn. Two limits apply to those that you
send, and neither counts those that you receive.

- You can have 30 challenges waiting, and one more gets 409 `too_many_challenges`.
- You can start 2,000 games in all, and one more gets 409 `too_many_games`. Finished games and
  waiting challenges count, but those that were declined or withdrawn don't.

### Orders
On either player's turn, you can leave up to 50 secret moves for the service to play for you. Here
Bo orders an advance on his pair E:

```sh
game=$(curl -s --oauth2-bearer $bo $url/games/$id)
moves='[{"pair": "E", "steps": '$(echo "$game" | advance E)'}]'
curl -s --oauth2-bearer $bo -X PUT $url/games/$id/orders \
  --json '{"turn": '$(echo "$game" | turn)', "at_once": false, "moves": '"$moves"'}' | field orders
```

- They're tried in sequence, as if your rival never moved. The first that fails gets that move's
  422, with a `field` such as `moves[2]`, and more than 50 get `too_many_orders`. Your earlier
  orders then stay. An empty list cancels them. Orders reserve nothing, so your rival may still get
  in the way.
- When your turn is overdue, the service plays the first. If the board refuses it, all of that
  pair's orders are dropped, and the next is tried. With none left, it advances your first
  unfinished pair.
- With `at_once`, it plays the first within a second of each new turn. You still get your 24 hours
  if the board refuses that order, if your rival's move changed any of your held routes, or if the
  turn had begun before you left the orders.
- A move by hand uses up its pair's first order if it's the same, and otherwise cancels that pair's.
- A game's `orders` are your own: `at_once`, the `moves` that are waiting, and those that were
  `dropped`, each with its `error`. A played order has `by_service` and `by_order` true.

### What a game is waiting for
Every game has a `waiting_for`, and `GET /games?waiting_for=you` lists only those with that value.
An unknown value gets 400. Every page of a list but the last is full.

| `waiting_for` | Means |
|-|-|
| `you` | You have a challenge to answer, or it's your turn and you have no order waiting, or your first would get `touches_copper` |
| `orders` | It's your turn, and you have a first order waiting that wouldn't get `touches_copper` |
| `rival` | Your rival has a challenge to answer, or it's their turn, with or without orders |
| `nobody` | The game is over |

A blocked order stays waiting, and is dropped at the deadline as usual. Only the first order counts,
and only `touches_copper`. **One that would get `no_way_to_finish` still shows `orders`,** though it
will be dropped. Previewing it as a move tells you.

### Retries
A write to a game, or a challenge, can be retried for a day under its `idempotency-key` header, and
gets its first reply. The routes for accounts don't use keys, so if a sign-up's or a new password's
reply is lost, try logging in.

- A key belongs to the first write that succeeds under it. A different write under that key gets 409
  `key_reused`, and changes nothing.
- You can make 5,000 writes under new keys in a day. Past that, a new key gets 429 `too_many`, and
  changes nothing. Your retries, and your writes with no key, still work.
- 409 `already_done` means that the write was done, once, but the server was too short of
  [memory](#memory) to keep its reply. Read the game to see the result.

### Accounts
- A login ends after 30 days without a request, or 365 days after it began.
- Changing your password ends all your logins. A wrong `old_password` gets 403 `bad_password`, and a
  new one that sign-up would refuse gets 400 `bad_password`. Neither changes anything.
- **A forgotten password can't be reset.**
- Sign-up refuses a name with 400 `bad_name` if it has any of these.
  - both a letter from A to Z, in either case, and a Greek or Cyrillic character (U+0370 to U+052F)
  - a full-width character (U+FF01 to U+FF5E)
  - two spaces in a row
- Other lookalikes remain possible, such as `AI` for `Al`, or a name that's all in Cyrillic.

## Operating the server
The server listens on `HOST` and `PORT` (127.0.0.1:8080), and keeps its data in the folder `DATA`
(data). It's meant for a lab's own members. Anyone who can reach it can sign up, and enough accounts
can fill its memory.

### Memory
Games, accounts and a day's replies to writes under keys are all kept in memory. Its limit is
`STET_MEMORY`, or else the machine's.

| In use | What players see |
|-|-|
| Half | Retries get `already_done` |
| Nearly three quarters | Logins, sign-ups and new passwords get 503 |
| Three quarters | Challenges get 507, and so can moves and orders. Games can still be read |

**Deadlines go on meanwhile,** so the service takes the turns of players who can't move.

As soon as the log warns that half of memory is used, restart the server with a higher
`STET_MEMORY`, such as `STET_MEMORY=2G`. If the accounts aren't the lab's own, keep their owners
from reaching the server too. No route removes an account, and challenges don't expire.

In 64 MB, logins failed once 2,000 accounts each had 30 small challenges waiting.

**With little memory, one member can spoil everyone's retries.** A stored reply is 9 KB for a new
large game, and grows with each move, so one member's 5,000 can take from 45 MB to about 300 MB. In
256 MB, those for a game of 150 moves were enough to cause `already_done`. Allow 1 GB to be safe
from any one member's. That figure is an estimate, and hasn't been measured.

### Backups and upgrades
To take a backup, stop the server and copy `DATA`. Take one before you upgrade, since you may not be
able to go back: a version that has no orders won't start on data that this one has saved games in.

This version opens whatever an earlier one saved, and leaves it as it is, even where today's rules
are stricter:

- A board may not be level, a member may have over 30 challenges waiting, and an account may have a
  name that sign-up now refuses.
- A login that began when logins lasted only 30 days may still end after 30 days in all.
- A retry gets the reply that the earlier version stored, which may lack newer fields.

## What's proved
`stet prove` shows that these hold for every input. The proofs take the server library's word for
storing and indexing rows, and for who is signed in. They don't see a request, the clock or how long
a reply takes.

- **Boards.** Every pair has an unbroken route. No two routes share a point, or either side of a
  hole. A move adds exactly its steps to one of the mover's pairs, and leaves other copper and pads
  in place. Scores follow the formula above.
- **Refusals.** A turn along your held route is accepted, and reroutes nobody. An `advance` is such
  a turn, and goes as far as one can. Any other turn on your own pair is refused only if no board
  could have that copper, or if the router was given the real board and found no way.
- **Challenges.** A game begins as your own challenge to someone else, on a bare and level board,
  and never as your 31st that's waiting. Only the challenged member accepts it, and they move first.
- **Turns.** Moves are played one at a time, in turn and under the turn's number, and are recorded
  truly. A refused one changes nothing. The next player gets 24 hours, which nobody can shift.
- **Endings.** A game ends within 128, 288 or 512 moves, as long as its overdue turns are played.
  Playing one can't fail if its player has no orders waiting. A finished board has every pair
  joined, and the higher score wins it. A player who resigns loses, and nobody can resign for
  another.
- **The record.** Only a game's players change it, or the service once a turn or an order is due.
  Its players and past moves never change, and nor does a game that's over. Only a challenge is
  removed.
- **Orders.** Only you leave your orders, which changes nothing else. Each is played once at most,
  in its pair's sequence and from the point where you meant it to start. A move by hand uses them up
  or cancels them as described above.
- **The service's turns.** It acts before the deadline only with `at_once`, on a turn that began
  after you asked, and not if your rival just rerouted you. It advances only once you have no order
  left, and never drops a first order that follows its held route.
- **Lists.** `waiting_for` follows its table, and each of your games is in just the list that it
  names. So one that needs your answer or your move, as the table has it, is always under `you`.
- **Secrets.** Your rival's orders change nothing in how a game is shown to you, or in the answers
  to your moves, orders and resignation, until one is played. Looking up someone else's game gets
  the same answer as if it didn't exist, and your lists have only your own.

Two of these hold only because they're **checked on every call**. The router, which searches for
held routes, isn't proved, so each new or rerouted board is checked for the rules under Boards, and
a bad one fails the request. And a new board is level because the deal draws boards until one is.

## What's only tested
`stet test --scripts` tries these on examples, random games and simulated faults.

- **The router finds a way.** It can miss one. It agrees with an exhaustive search on 3 × 3 boards,
  but misses 2 of 660 possible moves on 4 × 4. On the real sizes, it misses none in 146 crowded
  games that are known to have a way, and in a longer run of 9,000 it missed a move in two.
- **Held routes are cheap and fair.** They decide the score of a player who follows them or misses a
  turn. None has a free shortcut, and neither seat is favored. Both players are dealt the same job,
  and level boards are varied and soon found. Players who only advance draw.
- **Each request does what it asks,** previews included, and each refusal has the right code. A
  referee that shares no code with the server checks the JSON and the drawing. No reply or page
  gives away a game to a stranger, or your orders to your rival.
- **Orders go as a plain model says.** That covers trying them as they're left, their sequence
  across pairs, and which are dropped or held back, and why. It's only tested that playing one never
  fails or loses others, and that the service wakes up, and loads and saves the game, when one is
  due or a turn is overdue.
- **Pages of a list** are full, newest first, and leave nothing out.
- **Names, logins, passwords, keys and the limit on games** work as described above, and a challenge
  that's within the limits is made.
- **Data survives** crashes, retries, and requests that race each other or the deadline. Data that
  two earlier versions saved still opens and plays on.
- **Little memory is enough** for others to play and retry beside 300 accounts' challenges in 64 MB,
  or one member's keys for a new game in 256 MB. No test fills the memory.
- **It's quick.** A large challenge, an `at_once` order and finding one game among 2,000 each take
  under a second. On four cores they took at most 185 ms, 16 ms and 1 ms. Leaving 50 orders on a
  large board took at most 43 ms.
