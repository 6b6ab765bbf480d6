// Looks for a way to finish every pair at once.
//
// It negotiates, as the PathFinder algorithm does. Routes may overlap at first, but a contested
// point gets dearer each round, until whoever has the best alternative gives way. It can miss a way
// that exists, and nothing here is proved, so a Board checks whatever this proposes.
import ./grid { Point, Step, Width, max_width }

// `copper` is the first pad and what's been laid from it, and `end` is the second pad. `rest` is
// the route after the copper, up to and including `end`, or none if there isn't one yet.
// In a contest, jobs are asked to give way in order of `rank`, and then in the order given. Being
// asked first is a handicap, so a fixed order would favor one player.
pub data Job { copper: List<Point>, end: Point, rest: List<Point>? = none, rank: Int = 0 }
  where copper.size >= 1

const max_rounds = 150
const cell_count = 2 * max_width * max_width

// Returns the whole route for each job. A job's `rest` is kept unless it's in the way, or a cheaper
// one is free. No two jobs' copper or pads may overlap.
pub fn find_routes(width: Width, given: [Job]) -> List<List<Point>>? {
  ranked = given.sorted_by(job => job.rank)
  var traffic = Traffic.of(width, ranked), jobs = copy ranked
  if not negotiate(edit traffic, edit jobs) {
    // Negotiation can push the held routes into a tangle, though there was a way around them all.
    traffic = Traffic.of(width, ranked)
    jobs = copy ranked
    if not route_unsettled(edit traffic, edit jobs, :forbidden) { return none }
  }

  shorten(edit traffic, edit jobs)
  given.map(asked => {
    job = jobs.first_where(job => job.copper == asked.copper) else panic("no job is dropped")
    job.copper + job.found_rest()
  })
}

fn negotiate(edit traffic: Traffic, edit jobs: List<Job>) -> Bool {
  for round in 1..=max_rounds {
    // A route may overlap any other, so if there's none, copper has walled its pair in.
    if not route_unsettled(edit traffic, edit jobs, :toll(round)) { return false }
    if jobs.all(job => traffic.is_settled(job)) { return true }
    traffic.remember_contests()
  }

  false
}

// Gives a new route to each job that lacks one of its own. Returns false if one of them has no way.
fn route_unsettled(edit traffic: Traffic, edit jobs: List<Job>, overlap: Overlap) -> Bool {
  for edit job in jobs {
    if traffic.is_settled(job) { continue }
    if job.rest is some(rest) { traffic.count(rest, -1) }
    rest = traffic.cheapest_rest(job, overlap) else return false
    traffic.count(rest, 1)
    job.rest = rest
  }

  true
}

// Negotiation leaves detours that are no longer needed. A player who advances along a held route
// pays for them, so take them out. Each replacement lowers the total cost, so this ends.
fn shorten(edit traffic: Traffic, edit jobs: List<Job>) {
  var has_improved = true
  while has_improved {
    has_improved = false
    for edit job in jobs {
      held = job.found_rest()
      traffic.count(held, -1)
      best = traffic.cheapest_rest(job, :forbidden) else panic("its own route is free")
      if job.cost_of(best) < job.cost_of(held) {
        job.rest = best
        has_improved = true
      }

      traffic.count(job.found_rest(), 1)
    }
  }
}

fn Job.tip(self) -> Point { @copper[@copper.size - 1] }
fn Job.found_rest(self) -> List<Point> { @rest else panic("negotiation routes every job") }

fn Job.cost_of(self, rest: [Point]) -> Int {
  var total = 0, from = @tip()
  for point in rest {
    total += if point.side == from.side { grid.track_cost } else { grid.hole_cost }
    from = point
  }

  total
}

// `is_fixed` marks copper or a pad, `users` counts the routes that want the point, and `contests`
// counts the rounds that ended with more than one.
data Cell { is_fixed: Bool = false, users: Int = 0, contests: Int = 0 }

type Traffic { width: Width, cells: List<Cell> }

// What it costs to overlap another route.
type Overlap = toll(Int) | forbidden

fn index_of(point: Point) -> Int {
  (Int(point.side) * max_width + point.y) * max_width + point.x
}

fn Traffic.of(width: Width, jobs: [Job]) -> Traffic {
  var traffic = Traffic { width, cells: List.filled(cell_count, Cell {}) }
  for job in jobs {
    for point in job.copper { traffic.cells[index_of(point)].is_fixed = true }
    traffic.cells[index_of(job.end)].is_fixed = true
    if job.rest is some(rest) { traffic.count(rest, 1) }
  }

  traffic
}

fn Traffic.count(edit self, rest: [Point], change: Int) {
  for point in rest { @cells[index_of(point)].users += change }
}

fn Traffic.remember_contests(edit self) {
  for edit cell in @cells {
    if cell.users > 1 { cell.contests += 1 }
  }
}

fn Traffic.is_settled(self, job: Job) -> Bool {
  rest = job.rest else return false
  rest.all(point => {
    cell = @cells[index_of(point)]
    point == job.end or (not cell.is_fixed and cell.users == 1)
  })
}

// What a job pays to use a point, on top of the step there. It's none if the point is closed to it.
fn Traffic.surcharge(self, job: Job, point: Point, overlap: Overlap) -> Int? {
  if point == job.end { return 0 }
  cell = @cells[index_of(point)]
  if cell.is_fixed or not point.is_within(@width) { return none }
  match overlap {
    :toll(toll) => cell.contests + cell.users * toll * (1 + cell.contests)
    :forbidden => if cell.users == 0 { 0 } else { none }
  }
}

// Dijkstra's search, from the job's tip to its end.
fn Traffic.cheapest_rest(self, job: Job, overlap: Overlap) -> List<Point>? {
  var costs = List.filled(cell_count, Int.max_value())
  var came_from = List.filled(cell_count, job.tip())
  var queue = Heap<Visit>()
  costs[index_of(job.tip())] = 0
  queue.push(Visit { point: job.tip(), cost: 0 }, is_cheaper)

  while queue.pop(is_cheaper) is some(visit) {
    if visit.point == job.end { return trace_back(came_from, job) }
    if visit.cost > costs[index_of(visit.point)] { continue }
    for step in Step.all {
      next = visit.point.after(step) else continue
      surcharge = @surcharge(job, next, overlap) else continue
      cost = visit.cost + step.cost() + surcharge
      if cost < costs[index_of(next)] {
        costs[index_of(next)] = cost
        came_from[index_of(next)] = visit.point
        queue.push(Visit { point: next, cost }, is_cheaper)
      }
    }
  }

  none
}

data Visit { point: Point, cost: Int }

fn is_cheaper(one: Visit, other: Visit) -> Bool { one.cost < other.cost }

fn trace_back(came_from: [Point], job: Job) -> List<Point> {
  var rest = List<Point>(), point = job.end
  while point != job.tip() {
    rest.push(point)
    point = came_from[index_of(point)]
  }

  rest.reversed()
}
