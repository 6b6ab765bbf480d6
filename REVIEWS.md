# Reviews

## 2027-01-09, at 732d7ea
**No bug found.**

What I tried, on the built server unless it says otherwise:
- 156 random games on all three sizes, six at a time, with 16,700 moves, a fifth of them by `at_once`
  orders. A separate model checked the copper, scores, winner, remaining orders, `waiting_for` and
  all four lists, and that leaving orders changed nothing that the rival saw.
- Odd queries, cursors from another list or member, odd moves and orders, and names that differ by
  case, accents or spaces. A stranger on every route of a game, and retries before and after a kill.
- 200 races of a repeated move with both players' orders. 200 large games playing `at_once` together,
  where the longest wait was 49 ms, and 100 more through three kills. The 2,001st game, and paging
  through 2,500.
- Data from the two earlier versions, going back a version and then forward, a second server on the
  same data, and each data file cut in half. It either refused to start or had the same lists.
- On the simulated clock: a full disk at a deadline, a clock that's set back, and a week's outage
  with blocked orders, after which both players walked away.
- Timing a rival's refused requests, with and without orders. The medians were the same.

### Known gaps, for the owner to decide
README.md or NOTES.md names each of these, or it follows from what they say. I saw each one.
1. **A blocked order keeps a game out of `you`.** Ann leaves two orders for A, and Bo lays copper in
   the way of the first. Her game is under `orders` all day, with nothing to warn her. Then both are
   dropped, and the service advances for her. The ticket asks for this, but a player who reads only
   `you` loses that turn's choice.
2. **One member can spoil everyone's retries.** With `STET_MEMORY=256M`, Cy sent 100,000 empty lists
   of orders under new idempotency keys, in about half a minute. Ann's next move was played, but its
   retry got 409 `already_done`, and not the first reply. With two more such accounts, Cy's own writes
   got 507. The other players could still move and challenge.
3. **A name can pass for another.** With `ann` taken, `аnn` (with a Cyrillic а) can sign up and play.
   A game shows nothing but names to tell the two apart.
4. **A possible move can be refused.** The two planted games that the tests name (372 on medium and
   2859 on large) still get no way from the router. The owner has accepted this before.
5. **A retry across the upgrade has no `waiting_for`.** A move that the previous version answered,
   sent again under its key, gets that first reply. Keys last a day.
