import random
import ./board
import ./grid { Coordinate, Side }
import ./pair { Pair }
import ./sketch { bottom, routed, top }

fn unrouted(start: Point, end: Point) -> Job { Job { copper: [start], end } }

fn finished(start: Point, letters: Str) -> Job {
  pair = routed(:tin, start, letters)
  Job { copper: pair.route, end: pair.end(), rest: some([]) }
}

test "a route goes around a short wall, and under a long one" {
  crossing = unrouted(top(0, 0), top(2, 0))
  around = find_routes(6, [crossing, finished(top(1, 0), "s")])
  expect around?.first() == routed(:tin, top(0, 0), "sseenn").route
  under = find_routes(6, [crossing, finished(top(1, 0), "ssss")])
  expect under?.first() == routed(:tin, top(0, 0), "deed").route
}

test "there is no way through a wall on both sides" {
  expect find_routes(4, [unrouted(top(0, 0), top(2, 0)), finished(top(1, 0), "sssdnnn")]) is none
}

test "two pairs can't share one gap" {
  wall = finished(top(1, 0), "ssdnn")
  plug = Job { copper: [bottom(1, 3)], end: bottom(1, 3), rest: some([]) }
  (one, other) = (unrouted(top(0, 0), top(3, 0)), unrouted(bottom(0, 0), bottom(3, 0)))
  expect find_routes(4, [wall, plug, each(one, other)]) is not none
  expect find_routes(4, [wall, plug, one, other]) is none
}

test "a held route is kept, unless a cheaper one is free" {
  for (letters, is_kept) in [("eess", true), ("ssee", true), ("eses", true), ("eeessw", false)] {
    route = routed(:tin, top(0, 0), letters).route
    job = Job { copper: [top(0, 0)], end: top(2, 2), rest: copy route[1..] }
    expect (find_routes(4, [job])?.first() == route) == is_kept
  }
}

// The plain way to find out: try every route for each pair in turn.
fn can_finish(width: Width, from: Point, ends: [(Point, Point)], edit taken: Set<Point>) -> Bool {
  for step in Step.all {
    next = from.after(step) else continue
    if next == ends[0].1 {
      if ends.size == 1 or can_finish(width, ends[1].0, ends[1..], edit taken) { return true }
    } else if next.is_within(width) and not taken.has(next) {
      taken.add(next)
      if can_finish(width, next, ends, edit taken) { return true }
      _ = taken.swap_remove(next)
    }
  }

  false
}

fn all_points(width: Width) -> List<Point> {
  var points = List<Point>()
  for side in Side.all {
    for x in 0..width {
      for y in 0..width { points.push(Point { x, y, side }) }
    }
  }

  points
}

test "on crowded little boards it finds sound routes whenever an exhaustive search does" {
  var rng = random.new(1), possible = 0
  for round in 0..600 {
    pads = rng.sample(all_points(3), 6 + 2 * (round % 2))
    ends = pads.chunks(2).map(two => (two[0], two[1]))
    var taken = Set.of(pads)
    found = find_routes(3, ends.map(((start, end)) => unrouted(start, end)))
    expect (found is not none) == can_finish(3, ends[0].0, ends, edit taken)

    routes = found else continue
    pairs = routes.map(route => Pair { owner: :tin, route })
    expect board.is_sound(3, pairs) and pairs.map(pair => (pair.start(), pair.end())) == ends
    possible += 1
  }

  expect 100 < possible < 500  // Both answers came up often.
}
