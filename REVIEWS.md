# Reviews

## 2027-01-09, at 732d7ea
**No bug found.**

What I tried, on the built server unless it says otherwise:
- 156 random games on all three sizes, six at a time, with 16,700 moves, a fifth of them by `at_once`
  orders. A separate model checked the copper, scores, winner, remaining orders, `waiting_for` and
  all four lists, and that leaving orders changed nothing that the rival saw.
- Odd queries, cursors from another list or member, odd moves and orders, and names that differ by
  case, accents or spaces. A stranger on every route of a game, and retries before and after a kill.
- 200 races of a repeated move with both players' orders. 200 large games playing `at_once` together,
  where the longest wait was 49 ms, and 100 more through three kills. The 2,001st game, and paging
  through 2,500.
- Data from the two earlier versions, going back a version and then forward, a second server on the
  same data, and each data file cut in half. It either refused to start or had the same lists.
- On the simulated clock: a full disk at a deadline, a clock that's set back, and a week's outage
  with blocked orders, after which both players walked away.
- Timing a rival's refused requests, with and without orders. The medians were the same.

### Known gaps, for the owner to decide
README.md or NOTES.md names each of these, or it follows from what they say. I saw each one.
1. **A blocked order keeps a game out of `you`.** Ann leaves two orders for A, and Bo lays copper in
   the way of the first. Her game is under `orders` all day, with nothing to warn her. Then both are
   dropped, and the service advances for her. The ticket asks for this, but a player who reads only
   `you` loses that turn's choice.
2. **One member can spoil everyone's retries.** With `STET_MEMORY=256M`, Cy sent 100,000 empty lists
   of orders under new idempotency keys, in about half a minute. Ann's next move was played, but its
   retry got 409 `already_done`, and not the first reply. With two more such accounts, Cy's own writes
   got 507. The other players could still move and challenge.
3. **A name can pass for another.** With `ann` taken, `аnn` (with a Cyrillic а) can sign up and play.
   A game shows nothing but names to tell the two apart.
4. **A possible move can be refused.** The two planted games that the tests name (372 on medium and
   2859 on large) still get no way from the router. The owner has accepted this before.
5. **A retry across the upgrade has no `waiting_for`.** A move that the previous version answered,
   sent again under its key, gets that first reply. Keys last a day.

## 2027-01-09, at 8e36d75
**No bug found.** This looked where the review above didn't. Its five gaps weren't tried again.

What I tried, on the built server unless it says otherwise:
- 135 games on all three sizes, in which both players blocked each other or wandered to fill the
  board. They had 28,583 moves and 115,624 refusals, and went as far as 494 moves and a negative
  score. After each move, a separate program checked the drawing point by point, the preview, a
  retry, and that no held route had a shortcut. No refused move could have been finished around the
  other held routes.
- Lists of up to 50 orders, each chosen to be slow to route. The worst took 0.3 s. Sent 150 times at
  once, it was accepted each time, and another member's reads took at most 12 ms.
- 9,240 large challenges, from 1 to 64 callers at once. None failed. Only with 64 callers did any
  take over a second: 8 of 1,280, and at most 1.2 s.
- One idempotency key across members, routes and a preview. Racing sign-ups and challenges, unknown
  and repeated fields, 21 odd names, and a cursor whose game was withdrawn before a restart.
- The data reached through a link, and replaced or deleted while in use. In the last two, a move got
  503, and wasn't acknowledged.
- On the simulated clock: 600 games overdue at once, through two power losses and failing syncs, each
  of which had every turn played once. Also a blocked order among good ones, with `at_once`, and a
  clock that jumps 20 days ahead and back. That costs one turn, and leaves the next deadline 20 days
  late until someone moves.

### More gaps, for the owner to decide
1. **A full memory refuses players' moves, but not the service's.** README.md says that one member
   can use up much of the memory. With `STET_MEMORY=128M`, one caller filled it in two minutes, using
   450 accounts, 135,000 waiting challenges and no idempotency keys. Ann and Bo then got 507 for a
   move in 140 of their 150 games. With 48M, logins got 503 too, while the service went on playing
   `at_once` orders. Nothing stops a deadline meanwhile, and waiting challenges never expire.
2. **A login ends after 30 days, even if it's used daily.** On the simulated clock, Ann read her list
   each morning, and got 401 on the 30th, with her game still under way. She could log in again, but
   no route changes or resets a password. So one who has forgotten hers loses the account, and the
   service plays out her games. README.md mentions neither.
3. **A sign-up can't be retried.** README.md says that a write can be retried under an
   `idempotency-key`. But `POST /join`, sent again under its key, gets 409 `taken`, as if someone
   else had the name. The account is there, and `/login` opens it. A repeated `/logout` gets 401.
