// New boards. Tin's pads are copper's, reflected in the diagonal, so both have the same job. One
// works from west to east and the other from north to south, so they're bound to cross.
import random { Rng }
import ./board { Board }
import ./grid { Point, Side, Width }
import ./pair { Pair }
import ./router { Job }
import ./score

pub table BoardSize | width: Width | pairs_each: Size {
  small             | 8            | 3
  medium            | 12           | 4
  large             | 16           | 6
}

data Pads { start: Point, end: Point }

// Mirrored pads don't give mirrored routes, since those would collide. Padding a route to even the
// scores would leave its owner a free shortcut, so this draws whole boards until one is level.
// About 1 in 6 small boards is, and 1 in 16 large ones, so the tries need no limit.
pub fn deal(size: BoardSize, seed: Int) -> Board {
  claim score.total(result, :copper) == score.total(result, :tin)
  claim score.has_matching_twins(result, :copper) == score.has_matching_twins(result, :tin)

  // The deal picks no winner.
  claim score.leader(result) is none

  var rng = random.new(seed)
  loop {
    board = candidate(size, edit rng)
    if score.is_level(board) { return board }
  }
}

// A board that may not be level. Copper's pairs come first, and each player's first two are twins.
fn candidate(size: BoardSize, edit rng: Rng) -> Board {
  loop {
    coppers = scatter(size, edit rng)
    pads = coppers + coppers.map(Pads.reflected)
    routes = route_in_random_order(size.width, pads, edit rng) else continue
    pairs = List.filled_by(routes.size, i => Pair {
      owner: if i < coppers.size { :copper } else { :tin },
      route: routes[i],
      is_twin: i % coppers.size < 2,
    })

    return Board.of(size.width, pairs) else panic("the router's routes aren't sound")
  }
}

// Nobody has moved yet, so chance decides whose routes are asked to give way first.
fn route_in_random_order(width: Width, pads: [Pads], edit rng: Rng) -> List<List<Point>>? {
  var jobs = pads.map(two => Job { copper: [two.start], end: two.end })
  for edit job in jobs { job.rank = rng.below(Int.max_value()) }
  router.find_routes(width, jobs)
}

// Places copper's pads so that no two pads of either player share a position, even on opposite
// sides. So there's always room for a hole at a pad.
fn scatter(size: BoardSize, edit rng: Rng) -> List<Pads> {
  var placed = List<Pads>(), taken = Set<(Int, Int)>()
  while placed.size < size.pairs_each {
    pads = random_pads(size.width, edit rng)
    if placed is [twin] and not can_match(twin, pads) { continue }

    mirror = pads.reflected()
    positions =
      Set.of([pads.start, pads.end, mirror.start, mirror.end].map(p => (Int(p.x), Int(p.y))))
    if positions.size < 4 or taken.has_any(positions) { continue }
    taken.add_all(positions)
    placed.push(pads)
  }

  placed
}

// A detour always adds an even length, so twins that differ by an odd one could never match.
fn can_match(one: Pads, other: Pads) -> Bool { (one.span() - other.span()).abs() is 0 | 2 }

// One pad is in the western third of the board, and the other is in the eastern third.
fn random_pads(width: Width, edit rng: Rng) -> Pads {
  margin = width.ceil_div(3)
  west = Point { x: rng.below(margin), y: rng.below(width), side: random_side(edit rng) }
  east = Point {
    x: width - 1 - rng.below(margin),
    y: rng.below(width),
    side: random_side(edit rng),
  }

  if rng.chance(0.5) { Pads { start: west, end: east } } else { Pads { start: east, end: west } }
}

fn random_side(edit rng: Rng) -> Side {
  if rng.chance(0.75) { :top } else { :bottom }
}

fn Pads.span(self) -> Int { @start.distance_to(@end) }
fn Pads.reflected(self) -> Pads { Pads { start: reflect(@start), end: reflect(@end) } }
fn reflect(point: Point) -> Point { Point { x: point.y, y: point.x, side: point.side } }
