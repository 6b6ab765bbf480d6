// Draws a board as text, with its two sides next to each other.
import ./board { Board }
import ./grid { Point, Side, Width }
import ./pair { Pair }
import ./score
import ./views { pair_name }

// `lines` has the glyph for each way through a point, in the order of `shape_of`.
table Ink | lines: Str | across: Str | down: Str | hole: Str {
  copper  | "━┃┗┏┓┛"   | "━━"        | "┃"       | "●"
  tin     | "═║╚╔╗╝"   | "══"        | "║"       | "●"
  held    | "╌╎╰╭╮╯"   | "╌╌"        | "╎"       | "○"
}

const legend = """
  A first pad   a second pad   ◆ tip   ● hole
  ━━ copper's track   ══ tin's track   ╌╌ ○ held route
  """

// What's drawn at a point, and on the grid lines to its east and south.
data Tile { glyph: Text = "·", east: Text = "  ", south: Text = " " }

pub fn draw(board: Board) -> Text {
  var tiles = Map<Point, Tile>()
  for position, pair in board.pairs { trace_pair(edit tiles, pair, pair_name(position)) }

  (tops, bottoms) = (draw_side(tiles, board.width, :top), draw_side(tiles, board.width, :bottom))
  var lines = List.filled_by(tops.size, i => copy "{tops[i]}  {bottoms[i]}".trim_end())
  lines += ["", legend, ""]
  for position, pair in board.pairs { lines.push(describe(pair, pair_name(position))) }
  lines.join("\n") + "\n"
}

fn trace_pair(edit tiles: Map<Point, Tile>, pair: Pair, name: Str) {
  for i, point in pair.route { tiles[point] = Tile { glyph: glyph_at(pair, i, name) } }
  for i in 1..pair.route.size {
    (from, to, ink) = (pair.route[i - 1], pair.route[i], ink_at(pair, i))
    edit north_west =
      tiles.get_or_insert(if to.x + to.y < from.x + from.y { to } else { from }, Tile {})
    if from.x != to.x { north_west.east = ink.across }
    if from.y != to.y { north_west.south = ink.down }
  }
}

fn ink_at(pair: Pair, i: Int) -> Ink {
  if i >= pair.laid { :held } else if pair.owner == :copper { :copper } else { :tin }
}

fn glyph_at(pair: Pair, i: Int, name: Str) -> Text {
  if i == 0 { return name }
  if i == pair.route.size - 1 { return name.lower_ascii() }
  if i == pair.laid - 1 { return "◆" }

  (before, here, after) = (pair.route[i - 1], pair.route[i], pair.route[i + 1])
  ink = ink_at(pair, i)
  if before.side != after.side { return ink.hole }
  "{ink.lines.char_list()[shape_of(before, here, after)]}"
}

fn shape_of(before: Point, here: Point, after: Point) -> Int {
  if before.y == after.y { return 0 }
  if before.x == after.x { return 1 }
  goes_north = min(before.y, after.y) < here.y
  goes_east = max(before.x, after.x) > here.x
  match (goes_north, goes_east) {
    (true, true) => 2
    (false, true) => 3
    (false, false) => 4
    (true, false) => 5
  }
}

// Every line has the same number of characters.
fn draw_side(tiles: Map<Point, Tile>, width: Width, side: Side) -> List<Text> {
  var heading = "   "
  for x in 0..width { heading += "{x}".pad_end(3) }
  var lines: List<Text> = ["   {side}".pad_end(heading.size), heading]
  for y in 0..width {
    var points = "{y} ".pad_start(3), links = "   "
    for x in 0..width {
      tile = tiles.get(Point { x, y, side }) else Tile {}
      points += tile.glyph + tile.east
      links += tile.south + "  "
    }

    lines.push(points)
    if y < width - 1 { lines.push(links) }
  }

  lines
}

fn describe(pair: Pair, name: Str) -> Text {
  kind = "{pair.owner}{if pair.is_twin { " twin" } else { "" }}".pad_end(11)
  route = "length {score.length(pair)}, {score.holes(pair).with_noun("hole", "holes")}"
  progress = if pair.is_finished() { ", finished" } else { "" }
  "{name}  {kind}  {route}, {score.points_for(pair)} points{progress}"
}
