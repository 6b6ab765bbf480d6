// Moves, and when a board accepts one.
part of board

// `pair` is a position in the board's pairs, and the steps go on from the tip of its copper.
pub data Move { pair: Size, steps: List<Step> }

pub type Refusal =
  | not_your_pair
  | pair_is_finished
  | not_one_turn
  | off_the_board
  | touches_copper
  | no_way_to_finish

// Returns the board as the move leaves it, or fails with a Refusal.
pub fn Board.after(self, seat: Seat, move: Move) -> Board {
  claim if succeeds { @may_lay(seat, move) and result.is_result_of(self, move) }

  // A move along the held route needs no search, and disturbs nobody's route.
  claim if @may_lay(seat, move) and @pairs[move.pair].holds(move.steps) {
    succeeds and every i, pair in @pairs { result.pairs[i].route == pair.route }
  }

  // Any other move is refused only if it's impossible, or if the router was asked and found no way.
  claim if fails Refusal.no_way_to_finish {
    router.find_routes returned none
  } else if fails {
    not @may_lay(seat, move) or @is_impossible(move)
  }

  claim (fails Refusal.touches_copper) == @is_blocked(seat, move)

  pair = @pair_for(seat, move)
  var next = if pair.holds(move.steps) { copy self } else { @rerouted_for(move) }
  next.pairs[move.pair].laid += move.steps.size
  next
}

// Whether `after` would refuse the move with `touches_copper`. This needs no search.
pub fn Board.is_blocked(self, seat: Seat, move: Move) -> Bool {
  claim never panics

  pair = @pair_for(seat, move) catch _ { return false }
  if pair.holds(move.steps) { return false }
  _ = @job_after(move) catch why { return why == :touches_copper }
  false
}

// The pair that the move is on. This fails unless it's one turn's work for that player.
fn Board.pair_for(self, seat: Seat, move: Move) -> read Pair {
  pair = @pairs.get(move.pair) else fail Refusal.not_your_pair
  if pair.owner != seat { fail Refusal.not_your_pair }
  if pair.is_finished() { fail Refusal.pair_is_finished }
  if not is_one_turn(move.steps) { fail Refusal.not_one_turn }
  pair
}

pub spec fn Board.may_lay(self, seat: Seat, move: Move) -> Bool {
  move.pair < @pairs.size
    and @pairs[move.pair].owner == seat
    and (move.steps == [:drill] or (1 <= move.steps.size <= 3 and not move.steps.has(:drill)))
}

// The pads and the old copper are where they were, and the new copper is exactly the move's steps.
pub spec fn Board.is_result_of(self, was: Board, move: Move) -> Bool {
  @width == was.width and @pairs.size == was.pairs.size and every i in 0..@pairs.size {
    has_grown_by(was.pairs[i], @pairs[i], if i == move.pair { move.steps[..] } else { [] })
  }
}

// No board at all has this one's copper and the move's, however the rest is routed.
pub spec fn Board.is_impossible(self, move: Move) -> Bool {
  every next: Board { not next.is_result_of(self, move) }
}

spec fn has_grown_by(was: Pair, now: Pair, steps: [Step]) -> Bool {
  now.owner == was.owner
    and now.is_twin == was.is_twin
    and now.route[now.route.size - 1] == was.route[was.route.size - 1]
    and now.laid == was.laid + steps.size
    and now.route[..was.laid] == was.route[..was.laid]
    and every i in 0..steps.size {
      now.route[was.laid + i - 1].after(steps[i]) == now.route[was.laid + i]
    }
}

// The move that goes furthest along an unfinished pair's held route.
pub fn Board.advance(self, pair: Size) -> Move {
  proved require pair < @pairs.size and not @pairs[pair].is_finished()
  claim result.pair == pair and @may_lay(@pairs[pair].owner, result)
  claim @pairs[pair].holds(result.steps) and result.steps == @pairs[pair].advance(@width)

  Move { pair, steps: @pairs[pair].advance(@width) }
}

// Plays that move for the pair's owner, which can't go wrong.
pub fn Board.after_advance(self, pair: Size) -> Board {
  proved require pair < @pairs.size and not @pairs[pair].is_finished()
  claim result.is_result_of(self, @advance(pair))
  claim every i, was in @pairs { result.pairs[i].route == was.route }
  claim never panics

  @after(@pairs[pair].owner, @advance(pair)) catch _ { panic("an advance is never refused") }
}

// Returns a board with the same copper, whose held routes begin with the move.
fn Board.rerouted_for(self, move: Move) -> Board {
  require move.pair < @pairs.size
  claim if succeeds { result.is_plan_for(self, move) }
  claim if fails Refusal.no_way_to_finish {
    router.find_routes returned none
  } else if fails {
    @is_impossible(move)
  }

  // The router is given the real problem, with the whole board and nothing extra in its way.
  claim before router.find_routes(width, asked) {
    width == @width and asked.size == @pairs.size and every i, job in asked {
      is_job_for(job, @pairs[i], if i == move.pair { move.steps[..] } else { [] })
    }
  }

  // Whichever seat moves, its routes are asked to give way before the rival's.
  mover = @pairs[move.pair].owner
  var jobs = @pairs.map(pair => Job {
    copper: copy pair.copper(),
    end: pair.end(),
    rest: copy pair.route[pair.laid..],
    rank: if pair.owner == mover { 0 } else { 1 },
  })

  jobs[move.pair] = @job_after(move)
  routes = router.find_routes(@width, jobs) else fail Refusal.no_way_to_finish
  pairs = List.filled_by(@pairs.size, i => Pair { ..@pairs[i], route: routes[i] })
  planned = Board.of(@width, pairs) else panic("the router's routes aren't sound")
  if not planned.is_plan_for(self, move) { panic("the router changed the copper or the move") }
  planned
}

// The job has the pair's pads and its copper, with these steps laid on the end.
spec fn is_job_for(job: Job, pair: Pair, steps: [Step]) -> Bool {
  job.end == pair.route[pair.route.size - 1] and is_extension(job.copper, pair, steps)
}

spec fn is_extension(copper: [Point], pair: Pair, steps: [Step]) -> Bool {
  copper.size == pair.laid + steps.size
    and copper[..pair.laid] == pair.route[..pair.laid]
    and every i in 0..steps.size {
      copper[pair.laid + i - 1].after(steps[i]) == copper[pair.laid + i]
    }
}

fn Board.is_plan_for(self, was: Board, move: Move) -> Bool {
  @width == was.width
    and @pairs.size == was.pairs.size
    and (every i in 0..@pairs.size { @pairs[i].is_laid_like(was.pairs[i]) })
    and move.pair < @pairs.size
    and @pairs[move.pair].holds(move.steps)
}

// What's left to route for the moved pair. This fails if the new copper itself can't be laid.
fn Board.job_after(self, move: Move) -> Job {
  require move.pair < @pairs.size
  claim if succeeds { is_job_for(result, @pairs[move.pair], move.steps) }
  claim if fails { @is_impossible(move) }
  claim never fails Refusal.no_way_to_finish

  pair = @pairs[move.pair]
  var copper = copy pair.copper(), tip = pair.tip()
  for done, step in move.steps {
    invariant is_extension(copper, pair, move.steps[..done]) and tip == copper[copper.size - 1]
    invariant every next: Board {
      if next.is_result_of(self, move) { next.pairs[move.pair].route[..copper.size] == copper }
    }

    if tip == pair.end() { fail Refusal.pair_is_finished }
    tip = tip.after(step) else fail Refusal.off_the_board
    if not tip.is_within(@width) { fail Refusal.off_the_board }
    if copper.has(tip) or (tip != pair.end() and @is_occupied(tip)) { fail Refusal.touches_copper }
    copper.push(tip)
  }

  Job { copper, end: pair.end(), rest: if tip == pair.end() { some([]) } else { none } }
}

fn Board.is_occupied(self, point: Point) -> Bool {
  @pairs.any(pair => point == pair.end() or pair.copper().has(point))
}
