// Draws a chart as text, at each zoom.
//
// This module is never told which features are fakes, so it can't draw them differently. It
// only adds the marks that it's given.
import extra/tui { Frame, Style }
import ./chart { Chart }
import ./clues
import ./customs
import ./glyphs { Glyph }
import ./grid { Point }
import ./labels { Label }
import ./palette { Tint }
import ./viewport { Layout, Viewport }

// A note on a feature, which isn't part of the chart.
pub table Mark | sign: Str | tint: Tint {
  ticked       | "✓"       | palette.ticked
  exposed      | "✗"       | palette.exposed
  missed       | "!"       | palette.missed
}

// It's reversed, so that it still shows on a terminal with no colors.
const cursor_style = Style {
  color: palette.cursor.color(),
  background: palette.white.color(),
  bold: true,
  reverse: true,
}

type Scene {
  sheet: read Chart,
  layout: Layout,
  cursor: Point,
  // The squares that stay bright while the rest fade, or none if they all do.
  lit: Set<Point>?,
  // The squares that have to show their ground as well as what's on it. See clues.stet.
  crowded: List<Point>,
}

pub fn draw(
  edit frame: Frame,
  sheet: Chart,
  view: Viewport,
  selected: Point? = none,
  marks: Map<Point, Mark> = Map(),
) {
  scene = Scene {
    sheet,
    layout: view.layout(frame.columns, frame.rows),
    cursor: view.cursor,
    lit: lit_squares(sheet, view, selected),
    crowded: if view.zoom is :middle { clues.crowded_squares(sheet) } else { [] },
  }

  for y in 0..grid.rows {
    for x in 0..grid.columns { scene.draw_square(edit frame, Point { x, y }) }
  }

  for label in labels.place(sheet, view.zoom) { scene.draw_label(edit frame, label) }
  if view.zoom is :far { scene.draw_far_symbols(edit frame) }
  for at, mark in marks { scene.draw_mark(edit frame, at, mark) }
}

// Up close, the squares that the selected feature's customs ask about are lit, to save counting.
fn lit_squares(sheet: Chart, view: Viewport, selected: Point?) -> Set<Point>? {
  if view.zoom is not :close { return none }
  Set.of(customs.squares_asked_about(sheet, try selected))
}

fn Scene.style(self, glyph: Glyph, point: Point) -> Style {
  if point == @cursor { return cursor_style }
  wash = palette.wash(@sheet.at(point))
  is_faded = @lit is some(lit) and not lit.has(point)
  glyph.on(if is_faded { wash.mix(palette.haze, 60) } else { wash })
}

fn Scene.draw_square(self, edit frame: Frame, point: Point) {
  (column, row) = @layout.corner(point)
  if not (-4 < column < frame.columns and -2 < row < frame.rows) { return }
  match @layout.zoom {
    :far => @draw_blocks(edit frame, point)
    :middle => @draw_glyphs(edit frame, point, [glyphs.middle(@sheet, point, @crowded.has(point))])
    :close => @draw_glyphs(edit frame, point, glyphs.close(@sheet, point))
  }
}

fn Scene.draw_glyphs(self, edit frame: Frame, point: Point, rows: [List<Glyph>]) {
  (left, top) = @layout.corner(point)
  for row, line in rows {
    for column, glyph in line {
      frame.put(left + column, top + row, glyph.text, @style(glyph, point))
    }
  }
}

// The wash of each square shows through.
fn Scene.draw_label(self, edit frame: Frame, label: Label) {
  (left, row) = @layout.corner(label.start)
  for offset in 0..label.text.size {
    under = Point { x: label.start.x + offset / @layout.zoom.scale, y: label.start.y }
    letter = Glyph { text: label.text[offset..offset + 1], ink: palette.ink, is_bold: true }
    frame.put(left + offset, row, letter.text, @style(letter, under))
  }
}

// From afar, a square has only one column, so its mark can only go over it.
fn Scene.mark_column(self, at: Point) -> Int {
  left = @layout.corner(at).0
  if @layout.zoom is :far { return left }
  match clues.mark_placement(@sheet, @crowded, at) {
    :after => left + @layout.zoom.scale / 2
    :before => left - 1
    :over => left
  }
}

fn Scene.draw_mark(self, edit frame: Frame, at: Point, mark: Mark) {
  (column, row) = (@mark_column(at), @layout.corner(at).1)
  if (column, row) == @layout.corner(@cursor) { return }
  frame.put(
    column,
    row,
    mark.sign,
    Glyph { text: mark.sign, ink: palette.white, is_bold: true }.on(mark.tint),
  )
}

// One character shows this square and the one below it, as two blocks of color.
fn Scene.draw_blocks(self, edit frame: Frame, point: Point) {
  if point.y % 2 == 1 { return }
  below = point.step(:south) else panic("the sheet has an even number of rows")
  (column, row) = @layout.corner(point)
  (upper, lower) = (far_tint(@sheet, point), far_tint(@sheet, below))

  // Open water is always the background, so that the coast still shows without color.
  (block, background) = match (is_open_water(@sheet, point), is_open_water(@sheet, below)) {
    (true, true) => (Glyph { text: " ", ink: upper }, upper)
    (true, false) => (Glyph { text: "▄", ink: lower }, upper)
    (false, _) => (Glyph { text: "▀", ink: upper }, lower)
  }

  frame.put(column, row, block.text, block.on(background))
}

fn Scene.draw_far_symbols(self, edit frame: Frame) {
  for (at, feature) in @sheet.features() {
    (column, row) = @layout.corner(at)
    symbol = glyphs.symbol(feature.kind)
    frame.put(column, row, symbol.text, symbol.on(far_tint(@sheet, at)))
  }

  (column, row) = @layout.corner(@cursor)
  under = @sheet.at(@cursor).feature.map(feature => glyphs.symbol(feature.kind).text)
  frame.put(column, row, under else "+", cursor_style)
}

fn is_open_water(sheet: Chart, point: Point) -> Bool {
  sheet.at(point).ground.is_water and not sheet.has_road(point)
}

fn far_tint(sheet: Chart, point: Point) -> Tint {
  square = sheet.at(point)
  wash = palette.wash(square)
  if sheet.has_road(point) { return wash.mix(palette.road_ink, 55) }
  if sheet.has_stream(point) { return wash.mix(palette.stream_ink, 45) }
  if square.ground is :wood { wash.mix(palette.wood_ink, 35) } else { wash }
}
