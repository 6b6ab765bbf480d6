# Notes

## Open questions
- Should stored replies move to disk, or be limited by their size? The limit of 5,000 keys counts
  writes, and a reply grows with its game. With 256 MB, one member's 5,000 in a large game of 150
  moves still got another's retry `already_done`. README.md says how much memory that takes.

## Rules that must always hold
1. Tracks of different pairs never touch on the same side, and a hole occupies both sides.
2. No move leaves a pair impossible: the service always holds a way to finish all of them at once.
3. On my turn I can always advance along the held route, so a game is never stuck.
4. Copper that's been laid never moves, and a move lays just what its player asked for: a little
   track or one hole, on one of their own pairs.
5. Nobody takes my turn, apart from the service once my day has run out, or sooner with an order that
   I left with `at_once`. No turn is played twice.
6. The score comes from the finished board alone, and a game that's over never changes.
7. Only its two players can see or change a game, and neither can accept or resign for the other.
8. A game's players and its past moves never change, and nobody can shift a turn's deadline.
9. Every game that has started can be played to its end, and the service ends one that's abandoned.
10. The service's choice of routes favors neither seat.
11. Every new game starts level, so no number of withdrawn challenges gains the challenger a lead.
    The scores are equal, bonus included, and either both players' twins match or neither's do.
12. A board that has been dealt changes only by a move, even one from before boards had to be level.
13. My orders are secret. My rival sees one only when it's played. Nothing else that they're sent
    depends on my orders, or on whether I have any.
14. The service lays only what I ordered, each order once at most and from the point where I meant it
    to start, or else its usual advance.
15. Orders reserve nothing. One that's waiting changes no held route, gets nobody's move refused, and
    never stalls a game.
16. Each of my games is in exactly one of the four lists, which is the one that its `waiting_for`
    names to me.
17. A challenge that needs my answer is always under `you`. So is my turn, whenever I have no order
    waiting, or my first would touch copper.
18. An overdue turn never fails inside the service, if its player has no orders waiting.
19. No new challenge leaves its sender with more than 30 waiting.
20. Every account and game that an earlier version saved still works.

## Other rules
- No held route of a new board is padded to even the scores. None could be made cheaper with all the
  others left where they are.
- A challenge never fails for want of a level board, and is answered within a second at any size.
- A daily turn is a deadline of 24 hours, and not a pace. A player may move sooner.
- Tracks touch when they share a point on the same side. Those on neighboring grid lines are clear.
- Nobody lays copper on a rival's pair. A rival's route is lengthened by getting in its way.
- Twins are two pairs of the same player.
- A move is refused if the service finds no way to finish, even where one exists. Its search is
  limited, and always gives the same answer. But a move is never refused if its pair can be finished
  with every other held route left as it is.
- A move may lengthen a rival's held route without laying copper on it, if the mover's new held
  route wants the same points.
- Only sign-ups, logins, waiting challenges, started games and idempotency keys are rationed.
- A key counts for 24 hours from its write, and not by the calendar. A refused write uses no key.
- Past the limit on keys, a move or orders may still get their 404, or a move its 422, before the
  429. Signing up, logging in or out and changing a password use no key.
- Once a player has finished all their pairs, the other takes every turn.
- On an overdue turn, the service plays the player's first order. If the board refuses it, that
  pair's orders are dropped, and the next is tried. With none left, it advances their first
  unfinished pair as far as a turn allows. The next day starts then, so an outage costs at most one
  turn. A move or orders that arrive after the deadline still count if the service hasn't played yet.
- With `at_once`, the first order is played within a second of each new turn. It waits for the
  deadline if the board refuses it, if the turn came by a rival's move that changed any of the
  player's held routes, or if the turn had begun before the orders were left.
- A move by hand uses up the first order for its pair if it's the same, and otherwise cancels that
  pair's orders.
- Orders are refused for the game or the turn (404, 409) before their number, and for their number
  before any one of them is tried.
- `at_once` is shown as true only while an order is waiting. An empty list also clears `dropped`.
- A preview of orders shows them as `orders`, as if they had been left. Its turn, status and `moves`
  are those of the game as it stands.
- A preview's `waiting_for` goes by the turn and the orders that it shows. Previewed orders are
  judged on the board as it stands, and not on the one that they'd leave.
- An empty `?waiting_for=` is an unknown value, and gets 400.
- A held route is the cheapest that the service found, and doesn't aim for the twins' bonus. Both
  players see all of them.
- When a move makes two held routes want the same point, the mover's is asked to give way first. If
  it has no cheap detour, the rival's is asked.
- A hole adds nothing to a track's length, and can be drilled at a pad.
- A track can't touch itself or another pair of the same player, or go on past its second pad.
- Equal scores are a draw. A player who resigns loses, whatever the scores.
- Anyone can sign up, and challenge any other member by name. A challenge waits until it's answered
  or withdrawn, and a member can have only one waiting for each rival.
- A name belongs to whoever signs up with it first. Nothing verifies one, even an email address.
- A name that could pass for another gets `bad_name`, and not `taken`, if an older account has it.
- A member can start 2,000 games. Challenges that were called off don't count.
- `too_many_challenges` comes after every other refusal of a challenge.
- A password can't be the member's own name, at sign-up or later. It can be the same as the old one.
  If both passwords are bad, the new one's 400 comes before the old one's 403.
- Accounts, and games that have started, are never deleted.
