# Notes

## Rules that must always hold
1. Tracks of different pairs never touch on the same side, and a hole occupies both sides.
2. No move leaves a pair impossible: the service always holds a way to finish all of them at once.
3. A game that has started is never stuck. On my turn I can always advance along the held route, and
   the service ends a game that's abandoned. An overdue turn never fails inside the service, if its
   player has no orders waiting.
4. A board changes only by a move, which lays just what its player asked for: a little track or one
   hole, on one of their own pairs. Copper that's been laid never moves, a game's players and past
   moves never change, and nobody can shift a turn's deadline.
5. Nobody takes my turn, apart from the service once my day has run out, or sooner with an order that
   I left with `at_once`. It lays only what I ordered, each order once at most and from the point
   where I meant it to start, or else its usual advance. No turn is played twice.
6. The score comes from the finished board alone, and a game that's over never changes.
7. Only its two players can see or change a game, and neither can accept or resign for the other.
8. Neither seat is favored, by the deal or by the service's choice of routes. Every new game starts
   level, so no number of withdrawn challenges gains the challenger a lead.
9. My orders are secret. My rival sees one only when it's played. Nothing else that they're sent
   depends on my orders, or on whether I have any.
10. Orders reserve nothing. One that's waiting changes no held route, gets nobody's move refused, and
    never stalls a game.
11. Each of my games is in exactly one of the four lists, which is the one that its `waiting_for`
    names to me. A challenge that needs my answer is always under `you`. So is my turn, whenever I
    have no order waiting, or my first would touch copper.
12. No new challenge leaves its sender with more than 30 waiting.
13. Every account and game that an earlier version saved still works.

## Other rules
These are the ones that neither SPEC.md nor README.md gives.

### Tracks and held routes
- Tracks on neighboring grid lines don't touch.
- A track can't touch itself or another pair of the same player, or go on past its second pad.
- A hole adds nothing to a track's length, and can be drilled at a pad.
- A held route is the cheapest that the service found. It doesn't aim for the twins' bonus, and is
  never padded to make a board level. Both players see all of them.
- The search for routes always gives the same answer. It never refuses a move whose pair can be
  finished with every other held route left as it is.
- When a move makes two held routes want the same point, the mover's is asked to give way first. If
  it has no cheap detour, the rival's is asked. So a move may lengthen a rival's held route without
  laying copper on it.

### Turns and orders
- A move or orders that arrive after the deadline still count if the service hasn't played yet.
- The next day starts when the service plays an overdue turn, so an outage costs at most one turn.
- `at_once` is shown as true only while an order is waiting. Leaving orders, even an empty list,
  clears `dropped`.
- A preview of orders shows them as `orders`, as if they had been left. Its turn, status and `moves`
  are those of the game as it stands.
- A preview's `waiting_for` goes by the turn and the orders that it shows. Previewed orders are
  judged on the board as it stands, and not on the one that they'd leave.
- An empty `?waiting_for=` is an unknown value, and gets 400.

### Challenges and accounts
- A member can challenge any other by name, and can have only one challenge waiting for each rival.
- A challenge never fails for want of a level board, and is answered within a second at any size.
- A game that has started is never deleted.
- A name belongs to whoever signs up with it first, whatever its capitals. Nothing verifies one,
  even an email address.
- A password can't be the member's own name, at sign-up or later. It can be the same as the old one.
- Only sign-ups, logins, waiting challenges, started games and idempotency keys are rationed.
- A key counts for 24 hours from its write, and not by the calendar.

### Which refusal comes first
- A move on a pair whose name isn't one letter from A to Z gets 422 `not_your_pair`, whoever's turn
  it is. On any other, a 409 for the turn comes before the board's 422.
- Orders are refused for the game or the turn (404, 409) before their number, and for their number
  before any one of them is tried.
- `too_many_challenges` comes after every other refusal of a challenge.
- A move or orders get their 404, and a move its 422, before a key's `key_reused` or 429.
- A name that could pass for another gets `bad_name`, and not `taken`, if an older account has it.
- If both passwords are bad, the new one's 400 comes before the old one's 403.
