// Helpers for writing small boards and moves in tests.
import ./board { Board, Move }
import ./grid { Coordinate, Point, Step, Width }
import ./pair { Pair, Seat }

pub fn top(x: Coordinate, y: Coordinate) -> Point { Point { x, y, side: :top } }
pub fn bottom(x: Coordinate, y: Coordinate) -> Point { Point { x, y, side: :bottom } }

// Reads steps by their first letters, so "eed" is east, east and drill.
pub fn steps(letters: Str) -> List<Step> {
  letters.bytes.map(letter => {
    Step.all.first_where(step => step.name[0] == letter) else panic("no step has that letter")
  })
}

pub fn on_pair(pair: Size, letters: Str) -> Move { Move { pair, steps: steps(letters) } }

// A pair whose route follows `letters` from `start`.
pub fn routed(owner: Seat, start: Point, letters: Str, laid: Size = 1) -> Pair {
  var route: List<Point> = [start]
  for step in steps(letters) {
    route.push(route[route.size - 1].after(step) else panic("the route leaves the grid"))
  }

  Pair { owner, route, laid }
}

pub fn board_with(width: Width, pairs: [Pair]) -> Board {
  Board.of(width, copy pairs) else panic("the routes aren't sound")
}
