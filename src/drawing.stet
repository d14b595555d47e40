// Draws a chart as text, at each zoom.
import extra/tui { Frame, Style }
import ./chart { Chart }
import ./glyphs { Glyph }
import ./grid { Point }
import ./labels { Label }
import ./palette { Tint }
import ./viewport { Layout, Viewport }

// It's reversed, so that it still shows on a terminal with no colors.
const cursor_style = Style {
  color: palette.cursor.color(),
  background: palette.white.color(),
  bold: true,
  reverse: true,
}

pub fn draw(edit frame: Frame, sheet: Chart, view: Viewport) {
  layout = view.layout(frame.columns, frame.rows)
  for point in grid.all_points() {
    (column, row) = layout.corner(point)
    if not (-4 < column < frame.columns and -2 < row < frame.rows) { continue }
    match view.zoom {
      :far => draw_far(edit frame, sheet, layout, point)
      :middle => draw_glyphs(edit frame, sheet, view, point, [glyphs.middle(sheet, point)])
      :close => draw_glyphs(edit frame, sheet, view, point, glyphs.close(sheet, point))
    }
  }

  for label in labels.place(sheet, view.zoom) { draw_label(edit frame, sheet, view, label) }
  if view.zoom is :far {
    for (at, feature) in sheet.features() {
      (column, row) = layout.corner(at)
      symbol = glyphs.symbol(feature.kind)
      frame.put(column, row, symbol.text, symbol.on(far_tint(sheet, at)))
    }

    (column, row) = layout.corner(view.cursor)
    frame.put(column, row, "+", cursor_style)
  }
}

// One character shows this square and the one below it, as two blocks of color.
fn draw_far(edit frame: Frame, sheet: Chart, layout: Layout, point: Point) {
  if point.y % 2 == 1 { return }
  below = point.step(:south) else panic("the sheet has an even number of rows")
  (column, row) = layout.corner(point)
  block = Glyph { text: "▀", ink: far_tint(sheet, point) }
  frame.put(column, row, block.text, block.on(far_tint(sheet, below)))
}

fn far_tint(sheet: Chart, point: Point) -> Tint {
  square = sheet.at(point)
  wash = palette.wash(square)
  if sheet.has_road(point) { return wash.mix(palette.road_ink, 55) }
  if sheet.has_stream(point) { return wash.mix(palette.stream_ink, 45) }
  if square.ground is :wood { wash.mix(palette.wood_ink, 35) } else { wash }
}

fn draw_glyphs(edit frame: Frame, sheet: Chart, view: Viewport, point: Point, rows: [List<Glyph>]) {
  (left, top) = view.layout(frame.columns, frame.rows).corner(point)
  wash = palette.wash(sheet.at(point))
  for row, line in rows {
    for column, glyph in line {
      style = if point == view.cursor { cursor_style } else { glyph.on(wash) }
      frame.put(left + column, top + row, glyph.text, style)
    }
  }
}

// The wash of each square shows through, and the cursor stays on top.
fn draw_label(edit frame: Frame, sheet: Chart, view: Viewport, label: Label) {
  (left, row) = view.layout(frame.columns, frame.rows).corner(label.start)
  for offset, letter in label.text.char_list() {
    under = Point { x: label.start.x + offset / view.zoom.scale, y: label.start.y }
    glyph = Glyph { text: " ", ink: palette.ink, is_bold: true }
    style = if under == view.cursor {
      cursor_style
    } else {
      glyph.on(palette.wash(sheet.at(under)))
    }

    frame.put(left + offset, row, "{letter}", style)
  }
}
