// Draws the site, and says how each builder stands.
import ./game { Game, full_stack }
import ./site { Gap, Length, Spot }
import ./timber { Side }

// The spans and the builders are drawn over this.
const ground = """
   YARD |   ~        ~               ~      ~              ~      ~   | WALL
        |                 ( a )                 ( d )                 |
        | ~      ~               ~          ~           ~        ~    |
        |    ~                        ~                      ~      ~ |
        |          ~    ~        ~       ~             ~        ~     |
        |                 ( b )                 ( e )                 |
        |  ~         ~             ~         ~            ~       ~   |
        |      ~                       ~                      ~       |
        | ~           ~         ~          ~            ~          ~  |
        |                 ( c )                 ( f )                 |
        |    ~      ~             ~       ~              ~      ~     |
  """

const width = 76

// The middle of each spot and each gap in `ground`, as a row and a column.
table spot_center(spot: Spot) -> (Int, Int) {
  :yard => (5, 3)
  :a    => (1, 26)
  :b    => (5, 26)
  :c    => (9, 26)
  :d    => (1, 48)
  :e    => (5, 48)
  :f    => (9, 48)
  :wall => (5, 71)
}

fn gap_center(gap: Gap) -> (Int, Int) {
  (from_row, from_column) = spot_center(gap.from)
  (to_row, to_column) = spot_center(gap.to)
  if gap.from == :yard { return (to_row, 15) }
  if gap.to == :wall { return (from_row, 59) }

  ((from_row + to_row) / 2, (from_column + to_column) / 2)
}

pub table marker(side: Side) -> Str {
  :ruby => "@"
  :otto => "&"
}

table initial(length: Length) -> Str {
  :short  => "S"
  :medium => "M"
  :long   => "L"
}

type Canvas { rows: List<List<u8>> }

fn Canvas.new() -> Canvas {
  Canvas { rows: ground.lines().map(line => line.pad_end(width).into_bytes()) }
}

fn Canvas.write(edit self, center: (Int, Int), text: Str) {
  (row, column) = center
  for i, byte in text.bytes { @rows[row][column - text.size / 2 + i] = byte }
}

pub fn draw(game: Game) -> Text {
  var canvas = Canvas.new()
  for gap in Gap.all { draw_gap(edit canvas, game, gap) }
  for spot in Spot.all {
    builders = markers(side => game.builder(side).spot == spot)
    if builders.is_empty() { continue }
    canvas.write(
      spot_center(spot),
      if spot.is_support() { "{spot.name} {builders}" } else { builders },
    )
  }

  map = canvas.rows.map(row => row.trim_end().utf8_lossy()).join("\n")
  rack = game.timber.lengths_at(:rack).map(length => length.name).join(", ")
  standings = Side.all.map(side => standing(game, side)).join("\n")
  "{map}\n Rack: {if rack.is_empty() { "empty" } else { rack }}\n{standings}"
}

fn markers(is_wanted: fn(Side) -> Bool) -> Text { Side.all.filter(is_wanted).map(marker).join("") }

// Dots for a bare gap, a thin line for one plank and a thick one for two.
table stroke(planks: Int, is_sideways: Bool) -> Str {
  0 | false => " . . . . . . . . "
  1 | false => "-----------------"
  _ | false => "================="
  0 | true  => ":"
  1 | true  => "|"
  _ | true  => "H"
}

fn draw_gap(edit canvas: Canvas, game: Game, gap: Gap) {
  (row, column) = gap_center(gap)
  is_sideways = spot_center(gap.from).1 == column
  line = stroke(game.timber.count_at(:laid(gap)), is_sideways)
  if is_sideways {
    canvas.write((row - 1, column), line)
    canvas.write((row + 1, column), line)
  } else {
    canvas.write((row, column), line)
  }

  canvas.write((row, column), " {label(game, gap)} ")
}

// "short SM:8@" is a short gap with a short and a medium plank, which bears 8 and which Ruby is
// using.
fn label(game: Game, gap: Gap) -> Text {
  length = game.timber.gap_length(gap).name
  planks = game.timber.lengths_at(:laid(gap)).map(initial).join("")
  if planks.is_empty() { return length }

  users = markers(side => game.builder(side).span_in_use == gap)
  "{length} {planks}:{game.timber.capacity(gap)}{users}"
}

fn standing(game: Game, side: Side) -> Text {
  builder = game.builder(side)
  bar = "#".repeat(builder.stack).pad_end(full_stack, '.')
  var line =
    " {marker(side)} {side.title}  pile {"{builder.pile}".pad_end(2)}  barrow {builder.barrow}"
  line += "  stack [{bar}] {builder.stack}/{full_stack}"
  if game.timber.carried_by(side) is some(length) { line += "  has a {length.name} plank" }

  line
}
