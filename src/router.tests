import random
import ./board { Board, Move }
import ./deal { BoardSize }
import ./grid { Side }
import ./pair { Pair }
import ./random_moves { accepted, fixed_points, layable_move }
import ./sketch { board_with, bottom, routed, top }

fn unrouted(start: Point, end: Point) -> Job { Job { copper: [start], end } }

fn finished(start: Point, letters: Str) -> Job {
  pair = routed(:tin, start, letters)
  Job { copper: pair.route, end: pair.end(), rest: some([]) }
}

test "a route goes around a short wall, and under a long one" {
  crossing = unrouted(top(0, 0), top(2, 0))
  around = find_routes(6, [crossing, finished(top(1, 0), "s")])
  expect around?.first() == routed(:tin, top(0, 0), "sseenn").route
  under = find_routes(6, [crossing, finished(top(1, 0), "ssss")])
  expect under?.first() == routed(:tin, top(0, 0), "deed").route
}

test "there is no way through a wall on both sides" {
  expect find_routes(4, [unrouted(top(0, 0), top(2, 0)), finished(top(1, 0), "sssdnnn")]) is none
}

test "two pairs can't share one gap" {
  wall = finished(top(1, 0), "ssdnn")
  plug = Job { copper: [bottom(1, 3)], end: bottom(1, 3), rest: some([]) }
  (one, other) = (unrouted(top(0, 0), top(3, 0)), unrouted(bottom(0, 0), bottom(3, 0)))
  expect find_routes(4, [wall, plug, each(one, other)]) is not none
  expect find_routes(4, [wall, plug, one, other]) is none
}

test "a held route is kept, unless a cheaper one is free" {
  for (letters, is_kept) in [("eess", true), ("ssee", true), ("eses", true), ("eeessw", false)] {
    route = routed(:tin, top(0, 0), letters).route
    job = Job { copper: [top(0, 0)], end: top(2, 2), rest: copy route[1..] }
    expect (find_routes(4, [job])?.first() == route) == is_kept
  }
}

test "a way around the held routes is found, even if negotiation only tangles them" {
  was = board_with(4, [
    routed(:tin, bottom(3, 3), "wn", laid: 2),
    routed(:tin, bottom(2, 1), "nww"),
    routed(:tin, top(3, 0), "wwwsss", laid: 2),
    routed(:tin, top(1, 3), "ndndeedn", laid: 3),
  ])

  now = was.after(:tin, Move { pair: 3, steps: [:south] })
  expect now.pairs[3].tip() == bottom(1, 3) and now.pairs[..3] == was.pairs[..3]
}

// The plain way to find out: try every route for each pair in turn.
fn can_finish(width: Width, from: Point, ends: [(Point, Point)], edit taken: Set<Point>) -> Bool {
  for step in Step.all {
    next = from.after(step) else continue
    if next == ends[0].1 {
      if ends.size == 1 or can_finish(width, ends[1].0, ends[1..], edit taken) { return true }
    } else if next.is_within(width) and not taken.has(next) {
      taken.add(next)
      if can_finish(width, next, ends, edit taken) { return true }
      _ = taken.swap_remove(next)
    }
  }

  false
}

fn all_points(width: Width) -> List<Point> {
  var points = List<Point>()
  for side in Side.all {
    for x in 0..width {
      for y in 0..width { points.push(Point { x, y, side }) }
    }
  }

  points
}

test "on crowded little boards it finds sound routes whenever an exhaustive search does" {
  var rng = random.new(1), possible = 0
  for round in 0..600 {
    pads = rng.sample(all_points(3), 6 + 2 * (round % 2))
    ends = pads.chunks(2).map(two => (two[0], two[1]))
    var taken = Set.of(pads)
    found = find_routes(3, ends.map(((start, end)) => unrouted(start, end)))
    expect (found is not none) == can_finish(3, ends[0].0, ends, edit taken)

    routes = found else continue
    pairs = routes.map(route => Pair { owner: :tin, route })
    expect board.is_sound(3, pairs) and pairs.map(pair => (pair.start(), pair.end())) == ends
    possible += 1
  }

  expect 100 < possible < 500  // Both answers came up often.
}

test "with copper laid on little boards, it misses few moves that an exhaustive search finds" {
  // Negotiation doesn't try everything, so it misses two of these moves however long it goes on.
  (width, known_misses) = each((3, 0), (4, 2))
  var rng = random.new(1), played = 0, refused = 0, missed = 0
  for _ in 0..100 {
    pads = rng.sample(all_points(width), 4 * width - 6)
    routes = find_routes(width, pads.chunks(2).map(two => unrouted(two[0], two[1]))) else continue
    var now = board_with(width, routes.map(route => Pair { owner: :tin, route }))
    for _ in 0..100 {
      (move, copper) = layable_move(now, edit rng) else continue
      var ends = now.pairs.map(pair => (pair.tip(), pair.end()))
      ends[move.pair].0 = copper[copper.size - 1]
      ends.retain(((tip, end)) => tip != end)
      var taken = Set.of(fixed_points(now) + copper)

      next = accepted(now, now.pairs[move.pair].owner, move, expected: [:no_way_to_finish])
      is_possible = ends.is_empty() or can_finish(width, ends[0].0, ends, edit taken)
      if next is some(it) {
        expect is_possible
        now = it
        played += 1
      } else if is_possible {
        missed += 1
      } else {
        refused += 1
      }
    }
  }

  expect missed <= known_misses and played > 100 and refused > 100
}

// The least that it costs to finish a pair with this copper, if nobody else's held route moves.
fn cost_to_finish(now: Board, position: Size, copper: [Point]) -> Int? {
  others = now.pairs.filter(pair => pair != now.pairs[position])
  taken = Set.of(others.flat_map(pair => copy pair.route))
  if copper.any(point => taken.has(point)) { return none }

  var costs = Map.of_pairs([(copper[copper.size - 1], 0)]), waiting = Deque<Point>()
  waiting.push_back(copper[copper.size - 1])
  while waiting.pop_front() is some(point) {
    for step in Step.all {
      next = point.after(step) else continue
      if not next.is_within(now.width) or taken.has(next) or copper.has(next) { continue }
      cost = (costs.get(point) else panic("it was reached")) + if step == :drill { 3 } else { 1 }
      if costs.get(next) is some(known) and known <= cost { continue }
      costs[next] = cost
      waiting.push_back(next)
    }
  }

  costs.get(now.pairs[position].end())
}

fn held_cost(pair: Pair) -> Int {
  var total = 0
  for i in pair.laid..pair.route.size {
    total += if pair.route[i].side == pair.route[i - 1].side { 1 } else { 3 }
  }

  total
}

test "on dealt boards, a move that's in nobody's way is accepted, and no held route has a shortcut" {
  set_time_limit(120s)
  (size, games) = each((BoardSize.small, 12), (BoardSize.medium, 3), (BoardSize.large, 1))
  var harmless = 0
  for seed in 0..games {
    var rng = random.new(seed), now = deal.deal(size, seed)
    for _ in 0..20 * size.width * size.pairs_each {
      (move, copper) = layable_move(now, edit rng) else continue
      next = accepted(now, now.pairs[move.pair].owner, move, expected: [:no_way_to_finish])
      if cost_to_finish(now, move.pair, copper) is not none {
        expect next is not none
        harmless += 1
      }

      is_rerouted = not now.pairs[move.pair].holds(move.steps)
      now = next else continue
      if is_rerouted {
        for i, pair in now.pairs {
          expect held_cost(pair) == cost_to_finish(now, i, pair.copper())
        }
      }
    }
  }

  expect harmless > 30
}
