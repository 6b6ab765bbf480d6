// The ways that tests draw moves. Each is shaped for one kind of test, which is why they differ.
//
// Those tests count what their seeds meet, such as the router's two known misses. So one more draw
// here, or the same draws in another order, changes the boards and moves that they try.
import random { Rng }
import ./board { Board, Move, Refusal }
import ./grid { Point, Step }
import ./pair { Seat }

// The board that the move leaves, or none if it's refused. Any other refusal than those that are
// `expected` fails the test.
pub fn accepted(now: Board, seat: Seat, move: Move, expected: [Refusal] = Refusal.all) -> Board? {
  now.after(seat, move) catch Refusal(why) {
    expect expected.has(why)
    return none
  }
}

// The positions of a player's unfinished pairs.
pub fn open_pairs(now: Board, seat: Seat) -> List<Int> {
  List
    .filled_by(now.pairs.size, i => i)
    .filter(i => now.pairs[i].owner == seat and not now.pairs[i].is_finished())
}

fn draw_open_pair(now: Board, seat: Seat, edit rng: Rng) -> Size {
  loop {
    pair = rng.below(now.pairs.size)
    if now.pairs[pair].owner == seat and not now.pairs[pair].is_finished() { return pair }
  }
}

// One to three steps, which may mix track with holes, and so not be a turn at all.
pub fn wild_steps(edit rng: Rng) -> List<Step> {
  List.filled_by(rng.between(1, 3), _ => Step.all[rng.below(5)])
}

// For testing that a game survives its refusals: mostly wild steps, and now and then an advance.
pub fn careless_move(now: Board, seat: Seat, edit rng: Rng) -> Move {
  pair = draw_open_pair(now, seat, edit rng)
  if rng.chance(0.2) { now.advance(pair) } else { Move { pair, steps: wild_steps(edit rng) } }
}

// For comparing the scores of many games. It may be refused, but it's always one turn's work, and
// is more often an advance, so that games end sooner.
pub fn plausible_move(now: Board, seat: Seat, edit rng: Rng) -> Move {
  pair = draw_open_pair(now, seat, edit rng)
  if rng.chance(0.3) { return now.advance(pair) }
  if rng.chance(0.1) { return Move { pair, steps: [:drill] } }
  Move { pair, steps: List.filled_by(rng.between(1, 3), _ => Step.all[rng.below(4)]) }
}

// For leaving orders, which the board has to take: wild steps if it does, or else an advance.
pub fn playable_move(now: Board, seat: Seat, edit rng: Rng) -> Move {
  pair = rng.choice(open_pairs(now, seat)) else panic("the player has finished")
  wild = Move { pair, steps: wild_steps(edit rng) }
  if accepted(now, seat, wild) is none { now.advance(pair) } else { wild }
}

// For testing the router: a move of either player's that only the router could refuse, and the
// copper that it would leave. That's worked out without asking the board, and it's none if the
// steps that were drawn can't be laid.
pub fn layable_move(now: Board, edit rng: Rng) -> (Move, List<Point>)? {
  position = rng.below(now.pairs.size)
  (pair, first) = (now.pairs[position], Step.all[rng.below(5)])
  var steps: List<Step> = [first], copper = copy pair.copper()
  while first != :drill and steps.size < 3 and rng.chance(0.6) {
    steps.push(Step.all[rng.below(4)])
  }

  for step in steps {
    tip = copper[copper.size - 1]
    next = try tip.after(step)
    if tip == pair.end() or not next.is_within(now.width) or copper.has(next) { return none }
    if next != pair.end() and fixed_points(now).has(next) { return none }
    copper.push(next)
  }

  (Move { pair: position, steps }, copper)
}

// The board's copper and pads.
pub fn fixed_points(now: Board) -> List<Point> {
  now.pairs.flat_map(pair => pair.copper() + [pair.end()])
}
