# Notes

## Open questions
SPEC.md is a brief. These are the readings that the program takes, until the owner says otherwise.
- **Is a "daily turn" a deadline or a pace?** A deadline. Players alternate, each has 24 hours, and
  may move sooner. When the day runs out, the service advances along the held route for them.
- **When do two tracks touch?** When they share a grid point on the same side. Tracks on
  neighboring grid lines are clear of each other.
- **May a player lay copper on a rival's pair?** No. A rival's route is lengthened by getting in its
  way.
- **Whose lengths have to match?** Two pairs of the same player, called twins.
- **What if a way to finish exists, but the service doesn't find it?** The move is refused, since
  the service only "tries to reroute". Its search is limited, and always gives the same answer.
  But a move is never refused if its pair can be finished with every other held route left as it is.
  About 2 in 100 such refusals are of moves that a much longer search can finish.
- **May a move lengthen a rival's held route without laying copper on it?** Yes, if the mover's new
  held route wants the same points. The alternative is to leave a rival's routes alone whenever the
  mover can go around them.
- **Must a dealt board be even?** No. The pads are mirrored, but the routes held at the start differ
  by 10 points or more on a quarter of small boards and half of large ones. A challenger can withdraw
  and deal again until they like the board, and the rival's only answer is to decline. The
  alternatives are to deal on acceptance, or to deal only boards that start level.
- **Should requests be rationed?** Only sign-ups, logins and started games are. A member who keeps
  challenging and withdrawing under idempotency keys can fill half of the server's memory for a day.

## Rules that must always hold
1. Tracks of different pairs never touch on the same side, and a hole occupies both sides.
2. No move leaves a pair impossible: the service always holds a way to finish all of them at once.
3. On my turn I can always advance along the held route, so a game is never stuck.
4. Copper that's been laid never moves, and a move lays just what its player asked for: a little
   track or one hole, on one of their own pairs.
5. Nobody takes my turn, apart from the service once my day has run out, and no turn is played twice.
6. The score comes from the finished board alone, and a game that's over never changes.
7. Only its two players can see or change a game, and neither can accept or resign for the other.
8. A game's players and its past moves never change, and nobody can shift a turn's deadline.
9. Every game that has started can be played to its end, and the service ends one that's abandoned.
10. The service's choice of routes favors neither seat.

## Other rules
- Once a player has finished all their pairs, the other takes every turn.
- On an overdue turn, the service advances the player's first unfinished pair as far as a turn
  allows. The next day starts then, so an outage costs at most one turn. A move that arrives after
  the deadline still counts if the service hasn't played yet.
- A held route is the cheapest that the service found, and doesn't aim for the twins' bonus. Both
  players see all of them.
- When a move makes two held routes want the same point, the mover's is asked to give way first. If
  it has no cheap detour, the rival's is asked.
- A hole adds nothing to a track's length, and can be drilled at a pad.
- A track can't touch itself or another pair of the same player, or go on past its second pad.
- Equal scores are a draw. A player who resigns loses, whatever the scores.
- Anyone can sign up, and challenge any other member by name. A challenge waits until it's answered
  or withdrawn, and a member can have only one waiting for each rival.
- A name belongs to whoever signs up with it first. Nothing verifies one, even an email address.
- A member can start 2,000 games. Challenges that were called off don't count.
- Accounts, and games that have started, are never deleted.
