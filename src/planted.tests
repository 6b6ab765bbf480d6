// Tests the router on the real sizes, where an exhaustive search is out of reach. Each board is
// first finished without the router, so a way is known to exist, and every refusal is a miss.
import random { Rng }
import ./deal { BoardSize }
import ./grid { Point, Side, Step, Width }
import ./pair { Pair }
import ./random_moves { accepted }
import ./router { Job }
import ./sketch { board_with }

// Copper's pairs cross from west to east, and tin's from north to south, on winding routes.
fn plant(size: BoardSize, edit rng: Rng) -> List<Pair> {
  loop {
    if try_planting(size, edit rng) is some(pairs) { return pairs }
  }
}

fn try_planting(size: BoardSize, edit rng: Rng) -> List<Pair>? {
  var pads = List<Point>()
  while pads.size < 4 * size.pairs_each {
    inset = rng.below(size.width.ceil_div(3))
    across = if pads.size % 2 == 0 { inset } else { size.width - 1 - inset }
    (along, side) = (rng.below(size.width), Side.all[rng.below(2)])
    (x, y) = if pads.size % 4 < 2 { (across, along) } else { (along, across) }
    _ = pads.push_unique(Point { x, y, side })
  }

  var taken = Set.of(pads), pairs = List<Pair>()
  for two in pads.chunks(2) {
    route = try wander(size.width, two[0], two[1], taken, edit rng)
    taken.extend(route)
    pairs.push(Pair { owner: if pairs.size % 2 == 0 { :copper } else { :tin }, route })
  }

  pairs
}

// Heads roughly for `end`, and backs out of dead ends.
fn wander(
  width: Width,
  start: Point,
  end: Point,
  take taken: Set<Point>,
  edit rng: Rng,
) -> List<Point>? {
  var route: List<Point> = [start]
  while route.last() is some(tip) {
    if tip.is_linked_to(end) { return route + [end] }
    var options = List<(Int, Point)>()
    for step in Step.all {
      next = tip.after(step) else continue
      if not next.is_within(width) or taken.has(next) { continue }
      options.push((next.distance_to(end) + step.cost() + rng.below(5), next))
    }

    if options.min_by(option => option.0) is some((_, next)) {
      taken.add(next)
      route.push(next)
    } else {
      _ = route.pop()
    }
  }

  none
}

// Lays the planted routes a turn at a time, on a board that starts with the router's own. Returns
// how many moves needed rerouting, or none if the router ever found no way.
fn lay_planted(size: BoardSize, seed: Int) -> Int? {
  var rng = random.new(seed)
  planted = plant(size, edit rng)
  var plan = board_with(size.width, planted), reroutes = 0

  jobs = planted.map(pair => Job { copper: [pair.start()], end: pair.end() })
  routes = try router.find_routes(size.width, jobs)
  var board = board_with(size.width, List.filled_by(routes.size, i => Pair {
    ..planted[i],
    route: routes[i],
  }))

  while not plan.is_finished() {
    i = rng.below(planted.size)
    if plan.pairs[i].is_finished() { continue }
    move = plan.advance(i)
    if not board.pairs[i].holds(move.steps) { reroutes += 1 }
    board = try accepted(board, planted[i].owner, move, expected: [:no_way_to_finish])
    plan = plan.after_advance(i)
  }

  reroutes
}

// The router's search is limited. Of the first 3,000 seeds of each size it misses two, which are
// 372 on medium and 2859 on large. These are as many as the gate has time for.
test "every move is accepted in games that are known to have a way to finish" {
  set_time_limit(120s)
  (size, games) = each((BoardSize.small, 100), (BoardSize.medium, 30), (BoardSize.large, 15))
  var reroutes = 0
  for seed in 0..games {
    found = lay_planted(size, seed)
    expect found is not none
    reroutes += found else 0
  }

  expect reroutes > 1_000  // The games really do leave the held routes.
}

test "the router keeps going on a board that takes more than 50 rounds" {
  expect lay_planted(:large, 1044) is not none
}
