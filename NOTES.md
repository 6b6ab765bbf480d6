# Notes

## Open questions
SPEC.md is a brief. These are the readings that the program takes, until the owner says otherwise.
- **Is a "daily turn" a deadline or a pace?** A deadline. Players alternate, each has 24 hours, and
  may move sooner. When the day runs out, the service advances along the held route for them.
- **When do two tracks touch?** When they share a grid point on the same side. Tracks on
  neighboring grid lines are clear of each other.
- **May a player lay copper on a rival's pair?** No. A rival's route is lengthened by getting in its
  way.
- **Whose lengths have to match?** Two pairs of the same player, called twins.
- **What if a way to finish exists, but the service doesn't find it?** The move is refused, since
  the service only "tries to reroute". Its search is limited, and always gives the same answer.

## Rules that must always hold
1. Tracks of different pairs never touch on the same side, and a hole occupies both sides.
2. No move leaves a pair impossible: the service always holds a way to finish all of them at once.
3. On my turn I can always advance along the held route, so a game is never stuck.
4. Copper that's been laid never moves, and a move lays just what its player asked for: a little
   track or one hole, on one of their own pairs.
5. Nobody takes my turn, apart from the service once my day has run out, and no turn is played twice.
6. The score comes from the finished board alone, and a game that's over never changes.
7. Only its two players can see or change a game.
