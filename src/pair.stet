// A pair of pads, the copper that's been laid for it, and the route that's held to finish it.
import ./grid { Point, Width }

// The member who is challenged is `copper` and moves first. The challenger is `tin`.
pub type Seat = copper | tin

pub fn Seat.rival(self) -> Seat {
  if self == :copper { :tin } else { :copper }
}

// `route` runs from the first pad to the second. Its first `laid` points are copper, and the rest
// are only held. A hole is two points in a row on opposite sides, so it takes up both.
pub data Pair { owner: Seat, route: List<Point>, laid: Size = 1 }
  where route.size >= 2 and 1 <= laid <= route.size

pub fn Pair.start(self) -> Point { @route[0] }
pub fn Pair.end(self) -> Point { @route[@route.size - 1] }

// Where the copper has got to.
pub fn Pair.tip(self) -> Point { @route[@laid - 1] }

pub fn Pair.is_finished(self) -> Bool { @laid == @route.size }

// Whether the route is one unbroken line on the board, which never meets itself.
pub fn Pair.is_well_routed(self, width: Width) -> Bool {
  (@route.all(point => point.is_within(width)))
    and (every i in 1..@route.size { @route[i - 1].is_linked_to(@route[i]) })
    and (every i in 0..@route.size {
      every j in 0..i { @route[i] != @route[j] }
    })
}

pub fn Pair.is_clear_of(self, other: Pair) -> Bool {
  @route.all(point => not other.route.has(point))
}
