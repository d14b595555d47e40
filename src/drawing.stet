// Draws a chart as text.
import extra/tui { Frame, Style }
import ./chart { Chart, Ground }
import ./grid { Point }
import ./palette { Tint }

// Each kind of ground has its own mark, so the map can be read without color.
table ground_mark(ground: Ground) -> (Str, Tint) {
  :sea   => ("~", palette.wave_ink)
  :lake  => ("-", palette.wave_ink)
  :river => ("≈", palette.wave_ink)
  :field => (" ", palette.ink)
  :wood  => ("♣", palette.wood_ink)
  :marsh => ("ψ", palette.marsh_ink)
}

pub fn draw(edit frame: Frame, sheet: Chart) {
  for point in grid.all_points() { draw_square(edit frame, sheet, point) }
}

fn draw_square(edit frame: Frame, sheet: Chart, point: Point) {
  square = sheet.at(point)
  (mark, ink) = ground_mark(square.ground)
  style = Style { color: ink.color(), background: palette.wash(square).color() }
  frame.put(2 * point.x, point.y, "{mark} ", style)
}
