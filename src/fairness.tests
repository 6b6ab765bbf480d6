// Held routes decide scores, and the claims allow any that are sound. So these test that the
// service's choice of routes favors neither seat.
import random { Rng }
import ./board { Board, Move }
import ./deal { BoardSize }
import ./pair { Pair, Seat }
import ./random_moves { accepted, plausible_move }
import ./score
import ./sketch { board_with }

// Plays random moves to the end, and shows each of them to `watch`.
fn play_out(
  take now: Board,
  first: Seat,
  edit rng: Rng,
  watch: fn(Board, Seat, Move, Board?),
) -> Board {
  var seat = first
  while not now.is_finished() {
    move = plausible_move(now, seat, edit rng)
    next = accepted(now, seat, move)
    watch(now, seat, move, next)
    now = next else continue
    if now.has_work_for(seat.rival()) { seat = seat.rival() }
  }

  now
}

// Where a pair is listed once the players have traded seats, since copper's pairs come first.
fn traded_position(now: Board, position: Size) -> Size {
  (position + now.pairs.size / 2) % now.pairs.size
}

fn with_seats_traded(now: Board) -> Board {
  board_with(now.width, List.filled_by(now.pairs.size, i => {
    pair = now.pairs[traded_position(now, i)]
    Pair { ..pair, owner: pair.owner.rival() }
  }))
}

test "if the players trade seats, every move is judged and rerouted just as before" (seed: u16) {
  set_time_limit(120s)
  var rng = random.new(seed)
  size: BoardSize = if seed % 8 == 7 { :medium } else { :small }
  _ = play_out(deal.deal(size, seed), :copper, edit rng, (now, seat, move, next) => {
    same_move = Move { ..move, pair: traded_position(now, move.pair) }
    expect accepted(with_seats_traded(now), seat.rival(), same_move) == next.map(with_seats_traded)
  })
}

fn lead(now: Board) -> Int { score.total(now, :copper) - score.total(now, :tin) }

// Whether the leads add up to no more than three standard errors.
fn is_even(leads: [Int]) -> Bool { leads.sum().pow(2) <= 9 * leads.sum(it => it * it) }

// This would also find a bias in the deal, or one between west-to-east and north-to-south routes.
// A dealt board's scores can't show one, so the start is measured before level boards are picked.
test "players who play alike score alike on average, at the start and at the end" {
  set_time_limit(120s)
  var rng = random.new(1), at_start = List<Int>(), at_end = List<Int>()
  for seed in 0..1_500 {
    dealt = deal.deal(:small, seed)
    at_start.push(lead(deal.first_candidate(:small, seed)))
    at_end.push(lead(play_out(dealt, Seat.all[seed % 2], edit rng, (_, _, _, _) => {})))
  }

  expect is_even(at_start)
  expect is_even(at_end)
}
