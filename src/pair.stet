// A pair of pads, the copper that's been laid for it, and the route that's held to finish it.
import ./grid { Point, Step, Width }

// The member who is challenged is `copper` and moves first. The challenger is `tin`.
pub type Seat = copper | tin

pub fn Seat.rival(self) -> Seat {
  claim result != self

  if self == :copper { :tin } else { :copper }
}

// `route` runs from the first pad to the second. Its first `laid` points are copper, and the rest
// are only held. A hole is two points in a row on opposite sides, so it takes up both.
// A player's twins earn a bonus if their tracks are equally long.
pub data Pair { owner: Seat, route: List<Point>, laid: Size = 1, is_twin: Bool = false }
  where route.size >= 2 and 1 <= laid <= route.size

pub fn Pair.start(self) -> Point { @route[0] }
pub fn Pair.end(self) -> Point { @route[@route.size - 1] }

pub fn Pair.copper(self) -> [Point] { @route[..@laid] }

// Where the copper has got to.
pub fn Pair.tip(self) -> Point { @route[@laid - 1] }

pub fn Pair.is_finished(self) -> Bool { @laid == @route.size }

// Whether the route is one unbroken line on the board, which never meets itself.
pub fn Pair.is_well_routed(self, width: Width) -> Bool {
  (@route.all(point => point.is_within(width)))
    and (every i in 1..@route.size { @route[i - 1].is_linked_to(@route[i]) })
    and (every i in 0..@route.size {
      every j in 0..i { @route[i] != @route[j] }
    })
}

pub fn Pair.is_clear_of(self, other: Pair) -> Bool {
  @route.all(point => not other.route.has(point))
}

// Whether this has the same pads and copper as `other`. Only their held routes may differ.
pub fn Pair.is_laid_like(self, other: Pair) -> Bool {
  @owner == other.owner
    and @is_twin == other.is_twin
    and @end() == other.end()
    and @copper() == other.copper()
}

// Whether the held route begins with these steps.
pub fn Pair.holds(self, steps: [Step]) -> Bool {
  steps.size <= @route.size - @laid
    and every i in 0..steps.size { @route[@laid + i - 1].after(steps[i]) == @route[@laid + i] }
}

pub const max_track_per_turn = 3

// A turn lays a little track, or drills one hole.
pub fn is_one_turn(steps: [Step]) -> Bool {
  if steps.has(:drill) { steps.size == 1 } else { 1 <= steps.size <= max_track_per_turn }
}

// As much of the held route as one turn can lay.
pub fn Pair.advance(self, width: Width) -> List<Step> {
  proved require @is_well_routed(width) and not @is_finished()
  claim is_one_turn(result) and @holds(result)

  // It stops short of three steps only at a hole or at the second pad.
  spec next = @laid + result.size
  claim result.size == 3
    or result == [:drill]
    or next == @route.size
    or @route[next].side != @route[next - 1].side

  var steps: List<Step> = [@tip().step_to(@route[@laid])]
  if steps[0] == :drill { return steps }
  while steps.size < max_track_per_turn and @laid + steps.size < @route.size {
    step = @route[@laid + steps.size - 1].step_to(@route[@laid + steps.size])
    if step == :drill { break }
    steps.push(step)
  }

  steps
}
