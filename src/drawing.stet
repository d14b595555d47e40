// Draws a chart as text, at each zoom.
import extra/tui { Frame, Style }
import ./chart { Chart, Ground }
import ./grid { Point }
import ./palette { Tint }
import ./viewport { Layout, Viewport }

// A character, and the color that it's printed in.
data Glyph { text: Str, ink: Tint, is_bold: Bool = false }

const blank = Glyph { text: " ", ink: palette.ink }

// Each kind of ground has its own mark, so the map can be read without color.
table ground_glyph(ground: Ground) -> Glyph {
  :sea   => Glyph { text: "~", ink: palette.wave_ink }
  :lake  => Glyph { text: "-", ink: palette.wave_ink }
  :river => Glyph { text: "≈", ink: palette.wave_ink }
  :field => blank
  :wood  => Glyph { text: "♣", ink: palette.wood_ink }
  :marsh => Glyph { text: "ψ", ink: palette.marsh_ink }
}

fn Glyph.on(self, background: Tint) -> Style {
  Style { color: @ink.color(), background: background.color(), bold: @is_bold }
}

// It's reversed, so that it still shows on a terminal with no colors.
const cursor_style = Style {
  color: palette.cursor.color(),
  background: palette.white.color(),
  bold: true,
  reverse: true,
}

pub fn draw(edit frame: Frame, sheet: Chart, view: Viewport) {
  layout = view.layout(frame.columns, frame.rows)
  for point in grid.all_points() {
    (column, row) = layout.corner(point)
    if not (-4 < column < frame.columns and -2 < row < frame.rows) { continue }
    match view.zoom {
      :far => draw_far(edit frame, sheet, layout, point)
      :middle => draw_glyphs(edit frame, sheet, view, point, [middle_glyphs(sheet, point)])
      :close => draw_glyphs(edit frame, sheet, view, point, close_glyphs(sheet, point))
    }
  }

  if view.zoom is :far {
    (column, row) = layout.corner(view.cursor)
    frame.put(column, row, "+", cursor_style)
  }
}

// One character shows this square and the one below it, as two blocks of color.
fn draw_far(edit frame: Frame, sheet: Chart, layout: Layout, point: Point) {
  if point.y % 2 == 1 { return }
  below = point.step(:south) else panic("the sheet has an even number of rows")
  (column, row) = layout.corner(point)
  block = Glyph { text: "▀", ink: far_tint(sheet, point) }
  frame.put(column, row, block.text, block.on(far_tint(sheet, below)))
}

fn far_tint(sheet: Chart, point: Point) -> Tint {
  square = sheet.at(point)
  wash = palette.wash(square)
  if square.ground is :wood { wash.mix(palette.wood_ink, 35) } else { wash }
}

fn draw_glyphs(edit frame: Frame, sheet: Chart, view: Viewport, point: Point, rows: [List<Glyph>]) {
  (left, top) = view.layout(frame.columns, frame.rows).corner(point)
  wash = palette.wash(sheet.at(point))
  for row, glyphs in rows {
    for column, glyph in glyphs {
      style = if point == view.cursor { cursor_style } else { glyph.on(wash) }
      frame.put(left + column, top + row, glyph.text, style)
    }
  }
}

fn middle_glyphs(sheet: Chart, point: Point) -> List<Glyph> {
  [ground_glyph(sheet.at(point).ground), blank]
}

// The second row has the square's height and its ground.
fn close_glyphs(sheet: Chart, point: Point) -> List<List<Glyph>> {
  square = sheet.at(point)
  ground = ground_glyph(square.ground)
  digit = "0123456789"[square.height..square.height + 1]
  height = if square.ground.is_water {
    blank
  } else {
    Glyph { text: digit, ink: palette.height_ink }
  }

  [[blank, ground, blank, blank], [blank, blank, height, ground]]
}
