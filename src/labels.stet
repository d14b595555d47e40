// Finds room on the map for the villages' names.
import ./chart { Chart }
import ./grid { Point }
import ./viewport { Zoom }

// The text begins at the top left corner of `start`.
pub data Label { text: Text, start: Point }

// A name never covers a line, a feature or another name. If it has no room, it's left out.
pub fn place(sheet: Chart, zoom: Zoom) -> List<Label> {
  var placed = List<Label>(), taken = Set<Point>()
  if zoom is :far { return placed }
  for (at, feature) in sheet.features() {
    if feature.kind is not :village { continue }
    spots = spots_around(at, feature.name.size.ceil_div(zoom.scale)).filter(spot => {
      spot.all(point => sheet.is_bare(point) and not taken.has(point))
    })

    best = spots.min_by(spot => awkwardness(sheet, at, spot)) else continue
    placed.push(Label { text: feature.name, start: best[0] })

    // Two names in a row need a gap between them.
    taken.extend(
      best
        + best.filter_map(point => point.step(:east))
        + best.filter_map(point => point.step(:west))
    )
  }

  placed
}

// Each run of `length` squares along a row that comes within two squares of `at`.
fn spots_around(at: Point, length: Int) -> List<List<Point>> {
  var spots = List<List<Point>>()
  for y in at.y - 2..=at.y + 2 {
    for first in at.x - length - 1..=at.x + 2 {
      spot = List.filled_by(length, offset => first + offset).filter_map(x => grid.point(x, y))
      if spot.size == length { spots.push(spot) }
    }
  }

  spots
}

// A good spot touches the village, is centered on it, and hides little of the ground.
fn awkwardness(sheet: Chart, at: Point, spot: [Point]) -> Int {
  gap = spot.map(point => point.distance(at)).min() else panic("a name isn't empty")
  hidden = spot.count(point => sheet.at(point).ground is not :field)
  20 * gap + 4 * hidden + (spot[spot.size / 2].x - at.x).abs()
}
