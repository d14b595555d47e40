// Which part of the sheet is on the screen, and how large.
import ./grid { Direction, Point }

// A square is `scale` columns wide and half as many rows high, which makes it look square.
pub table Zoom | scale: Int {
  far          | 1
  middle       | 2
  close        | 4
}

// The view follows the cursor.
pub data Viewport {
  cursor: Point = Point { x: grid.columns / 2, y: grid.rows / 2 },
  zoom: Zoom = :middle,
}

// The cursor stops at the edge of the sheet.
pub fn Viewport.pan(edit self, direction: Direction, squares: Int) {
  for _ in 0..squares { @cursor = @cursor.step(direction) else return }
}

pub fn Viewport.zoom_in(edit self) {
  @zoom = if @zoom is :far { :middle } else { :close }
}

pub fn Viewport.zoom_out(edit self) {
  @zoom = if @zoom is :close { :middle } else { :far }
}

// Where the sheet lies in a frame. `left` and `top` are negative when it's scrolled.
pub data Layout { left: Int, top: Int, zoom: Zoom }

pub fn Viewport.layout(self, columns: Size, rows: Size) -> Layout {
  scale = @zoom.scale
  Layout {
    left: start(columns, grid.columns * scale, @cursor.x * scale + scale / 2),
    top: start(rows, grid.rows * scale / 2, @cursor.y * scale / 2 + scale / 4),
    zoom: @zoom,
  }
}

// Along one axis, centers a sheet that fits. Otherwise it centers `focus`, as far as it can without
// showing what's past the sheet's edge.
fn start(room: Size, length: Int, focus: Int) -> Int {
  if length <= room { (room - length) / 2 } else { (room / 2 - focus).clamp(room - length, 0) }
}

// The column and row of a square's top left corner.
pub fn Layout.corner(self, point: Point) -> (Int, Int) {
  (@left + point.x * @zoom.scale, @top + point.y * @zoom.scale / 2)
}

test "the cursor's square is always in the frame" (view: Viewport, columns: u8, rows: u8) {
  (width, height) = (Int(columns) + 4, Int(rows) + 2)
  (column, row) = view.layout(width, height).corner(view.cursor)
  expect 0 <= column <= width - view.zoom.scale
  expect 0 <= row <= height - max(view.zoom.scale / 2, 1)
}

test "panning stops at the edge" {
  var view = Viewport { cursor: Point { x: 2, y: 7 } }
  view.pan(:west, 5)
  view.pan(:north, 5)
  expect view.cursor == Point { x: 0, y: 2 }
}
