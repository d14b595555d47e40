// Finds room on the map for the villages' names.
import ./chart { Chart }
import ./clues
import ./customs { Custom }
import ./grid { Direction, Point }
import ./rulebook
import ./viewport { Zoom }

// The text begins at the top left corner of `start`.
pub data Label { text: Text, start: Point }

// Whether any letter is printed on this square.
spec fn Label.covers(self, zoom: Zoom, point: Point) -> Bool {
  point.y == @start.y and 0 <= (point.x - @start.x) * zoom.scale < @text.size
}

// A name never covers a line, a feature, another name or the last of a clue. If it has no room,
// it's left out.
pub fn place(sheet: Chart, zoom: Zoom) -> List<Label> {
  claim every label in result {
    every point: Point {
      if label.covers(zoom, point) { sheet.is_bare(point) }
    }
  }

  // Of the bare squares that decide a custom, the names always leave one uncovered.
  claim every at: Point, custom: Custom, near: Point {
    if zoom is :middle and rulebook.decides(sheet, at, custom, near) and sheet.is_bare(near) {
      any shown: Point {
        rulebook.decides(sheet, at, custom, shown)
          and sheet.is_bare(shown)
          and every label in result { not label.covers(zoom, shown) }
      }
    }
  }

  var placed = List<Label>(), taken = Set<Point>()
  if zoom is :far { return placed }

  // Up close, the ground has a row of its own, below the names.
  at_risk = if zoom is :close { [] } else { clues.bare_parts(sheet) }
  for (at, feature) in sheet.features() {
    invariant every clue in at_risk {
      any point in clue { not taken.has(point) }
    }

    invariant every label in placed {
      every point: Point {
        if label.covers(zoom, point) { taken.has(point) and sheet.is_bare(point) }
      }
    }

    if feature.kind is not :village { continue }

    // The extra column keeps a gap after the name.
    spots = spots_around(at, (feature.name.size + 1).ceil_div(zoom.scale)).filter(spot => {
      spot.all(point => can_cover(sheet, point) and not taken.has(point))
        and belongs_to(sheet, at, spot)
        and at_risk.all(clue => clue.any(point => not spot.has(point) and not taken.has(point)))
    })

    best = spots.min_by(spot => awkwardness(sheet, at, spot)) else continue
    name = Label { text: feature.name, start: best[0] }
    prove every point: Point {
      if name.covers(zoom, point) { best.get(point.x - best[0].x) == point }
    } by {
      cases zoom
    }

    placed.push(name)
    taken.extend(best)
  }

  placed
}

// The water that a stream runs into has to show, or the stream would seem to stop short.
fn can_cover(sheet: Chart, point: Point) -> Bool {
  sheet.is_bare(point) and not Direction.all.any(side => sheet.has_stream_toward(point, side))
}

// Each run of `length` squares along a row that comes within two squares of `at`.
fn spots_around(at: Point, length: Int) -> List<List<Point>> {
  claim every spot in result {
    spot.size == length
      and every i in 0..length { spot[i].x == spot[0].x + i and spot[i].y == spot[0].y }
  }

  var spots = List<List<Point>>()
  for y in at.y - 2..=at.y + 2 {
    for first in at.x - length..=at.x + 1 {
      if not (0 <= y < grid.rows and 0 <= first <= grid.columns - length) { continue }
      spots.push(List.filled_by(length, offset => Point { x: first + offset, y }))
    }
  }

  spots
}

fn gap(at: Point, spot: [Point]) -> Int {
  spot.map(point => point.distance(at)).min() else panic("a name isn't empty")
}

// A name that was as near to another village would mislead the player.
fn belongs_to(sheet: Chart, at: Point, spot: [Point]) -> Bool {
  reach = u8(gap(at, spot))
  spot.all(
    point => point.around(reach).all(near => near == at or not sheet.has_kind(near, :village))
  )
}

// A good spot touches the village, is centered on it, and hides little of the ground, least of
// all a marsh.
fn awkwardness(sheet: Chart, at: Point, spot: [Point]) -> Int {
  marshes = spot.count(point => sheet.at(point).ground is :marsh)
  hidden = spot.count(point => sheet.at(point).ground is not :field)
  20 * gap(at, spot) + 30 * marshes + 4 * hidden + (spot[spot.size / 2].x - at.x).abs()
}
