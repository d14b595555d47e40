// The characters that show one square of a chart.
import extra/tui { Style }
import ./chart { Chart, Ground, Kind }
import ./grid { Direction, Point }
import ./palette { Tint }

// A character, and the color that it's printed in.
pub data Glyph { text: Str, ink: Tint, is_bold: Bool = false }

pub fn Glyph.on(self, background: Tint) -> Style {
  Style { color: @ink.color(), background: background.color(), bold: @is_bold }
}

const blank = Glyph { text: " ", ink: palette.ink }

// Each kind of ground has its own mark, so the map can be read without color.
pub table texture(ground: Ground) -> Glyph {
  :sea   => Glyph { text: "~", ink: palette.wave_ink }
  :lake  => Glyph { text: "-", ink: palette.wave_ink }
  :river => Glyph { text: "≈", ink: palette.wave_ink }
  :field => blank
  :wood  => Glyph { text: "♣", ink: palette.wood_ink }
  :marsh => Glyph { text: "ψ", ink: palette.marsh_ink }
}

pub table symbol(kind: Kind) -> Glyph {
  :stream  => Glyph { text: "●", ink: palette.stream_ink }
  :bridge  => Glyph { text: "▓", ink: palette.ink }
  :village => Glyph { text: "⌂", ink: palette.ink, is_bold: true }
  :mill    => Glyph { text: "⊗", ink: palette.ink, is_bold: true }
  :inn     => Glyph { text: "¶", ink: palette.ink, is_bold: true }
  :beacon  => Glyph { text: "▲", ink: palette.ink, is_bold: true }
}

table arrow(flow: Direction) -> Str {
  :north => "↑"
  :east  => "→"
  :south => "↓"
  :west  => "←"
}

// Indexed by the sides that a line crosses: 1 for north, 2 for east, 4 for south and 8 for west.
const stream_lines = [
  " ", "╵", "╶", "╰", "╷", "│", "╭", "├", "╴", "╯", "─", "┴", "╮", "┤", "┬", "┼",
]

const road_lines = [" ", "║", "═", "╚", "║", "║", "╔", "╠", "═", "╝", "═", "╩", "╗", "╣", "╦", "╬"]

fn line_index(crosses: fn(Direction) -> Bool) -> Int {
  Direction.all.sum(side => if crosses(side) { 1 << Int(side) } else { 0 })
}

pub fn stream_glyph(text: Str) -> Glyph { Glyph { text, ink: palette.stream_ink } }

pub fn road_glyph(text: Str) -> Glyph { Glyph { text, ink: palette.road_ink } }

// The feature or line in the middle of a square.
fn center(sheet: Chart, point: Point) -> Glyph? {
  if sheet.at(point).feature is some(feature) { return symbol(feature.kind) }
  if sheet.has_bridge(point) { return symbol(:bridge) }
  if sheet.has_road(point) and sheet.has_stream(point) {
    return road_glyph(if sheet.has_road_toward(point, :east) { "╪" } else { "╫" })
  }

  if sheet.has_road(point) {
    return road_glyph(road_lines[line_index(side => sheet.has_road_toward(point, side))])
  }

  if not sheet.has_stream(point) { return none }
  stream_glyph(stream_lines[line_index(side => sheet.has_stream_toward(point, side))])
}

// The line that runs from the middle of a square to one side.
fn arm(sheet: Chart, point: Point, side: Direction) -> Glyph? {
  if sheet.has_road_toward(point, side) {
    if sheet.has_bridge(point) { return symbol(:bridge) }
    return road_glyph(if side.dx == 0 { "║" } else { "═" })
  }

  if not sheet.has_stream_toward(point, side) { return none }
  stream_glyph(if side.dx == 0 { "│" } else { "─" })
}

// The same, but a stream is an arrow that shows which way it flows.
fn arm_with_flow(sheet: Chart, point: Point, side: Direction) -> Glyph? {
  if not sheet.has_stream_toward(point, side) { return arm(sheet, point, side) }
  stream_glyph(arrow(if sheet.at(point).flow == side { side } else { side.opposite() }))
}

// A line or a feature hides the ground, unless the square is crowded, as clues.stet explains. Then
// the ground takes the column that can be spared. That's usually the second, since the first shows
// all the ways that a line leads.
pub fn middle(sheet: Chart, point: Point, is_crowded: Bool) -> List<Glyph> {
  ground = texture(sheet.at(point).ground)
  (first, second) = (center(sheet, point) else ground, arm(sheet, point, :east) else blank)
  if not is_crowded { return [first, second] }
  if runs_straight_east(sheet, point) { [ground, second] } else { [first, ground] }
}

// Whether all that's on the square is one line that runs east, with no bend, fork or ford.
fn runs_straight_east(sheet: Chart, point: Point) -> Bool {
  if sheet.at(point).feature is not none { return false }
  if sheet.has_bridge(point) { return sheet.has_road_toward(point, :east) }
  if sheet.has_stream(point) {
    return not sheet.has_road(point) and sheet.can_cross(point, :north)
  }

  sheet.has_road_toward(point, :east)
    and not sheet.has_road_toward(point, :north)
    and not sheet.has_road_toward(point, :south)
}

// Only lines and features are in the first row. The second has the height and the ground, so that
// nothing ever covers those.
pub fn close(sheet: Chart, point: Point) -> List<List<Glyph>> {
  square = sheet.at(point)
  ground = texture(square.ground)
  digit = Glyph { text: "0123456789"[square.height..square.height + 1], ink: palette.height_ink }
  [
    [
      arm(sheet, point, :west) else blank,
      center(sheet, point) else ground,
      arm(sheet, point, :east) else blank,
      arm_with_flow(sheet, point, :east) else blank,
    ],
    [
      blank,
      arm_with_flow(sheet, point, :south) else blank,
      if square.ground.is_water { blank } else { digit },
      ground,
    ],
  ]
}
