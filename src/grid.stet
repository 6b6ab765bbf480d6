// Points on the two sides of a board, and the steps between them.

pub const max_width = 16

pub type Width = Int where 2 <= it <= max_width  // Boards are square.
pub type Coordinate = Int where 0 <= it < max_width
pub type Side = top | bottom

// Both sides are seen from above, with (0, 0) in the north-west corner.
pub data Point { x: Coordinate, y: Coordinate, side: Side }

// `drill` passes through a hole to the other side. The others lay one unit of track.
pub type Step = north | east | south | west | drill

pub fn Point.is_within(self, width: Width) -> Bool { @x < width and @y < width }

pub fn Point.opposite(self) -> Point {
  Point { x: @x, y: @y, side: if @side == :top { :bottom } else { :top } }
}

// The length of the shortest track between two points. Holes have no length.
pub fn Point.distance_to(self, other: Point) -> Int { (@x - other.x).abs() + (@y - other.y).abs() }

// Whether one unit of track or one hole joins the two.
pub fn Point.is_linked_to(self, other: Point) -> Bool {
  @distance_to(other) == if @side == other.side { 1 } else { 0 }
}

// Returns none if the step would leave even the largest board.
pub fn Point.after(self, step: Step) -> Point? {
  claim if result is some(next) {
    @is_linked_to(next) and (step == :drill) == (next.side != @side)
  }

  match step {
    :north => Point { x: @x, y: try Coordinate.of(@y - 1), side: @side }
    :east => Point { x: try Coordinate.of(@x + 1), y: @y, side: @side }
    :south => Point { x: @x, y: try Coordinate.of(@y + 1), side: @side }
    :west => Point { x: try Coordinate.of(@x - 1), y: @y, side: @side }
    :drill => @opposite()
  }
}

pub fn Point.step_to(self, next: Point) -> Step {
  proved require @is_linked_to(next)
  claim @after(result) == next

  if next.side != @side { return :drill }
  if next.x != @x {
    return if next.x > @x { :east } else { :west }
  }

  if next.y > @y { :south } else { :north }
}

// What a player pays in points. The router looks for the routes that cost least.
pub const track_cost = 1
pub const hole_cost = 3

pub fn Step.cost(self) -> Int {
  if self == :drill { hole_cost } else { track_cost }
}
