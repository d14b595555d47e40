// Keeps the ground that decides a custom in sight, where the map has no room to show everything.
//
// This matters only at the middle zoom, where a square has two columns and a name or a line hides
// its ground. Up close the ground has a row of its own, and from afar it has no marks. At least
// one square of each Clue shows, in one of two ways:
//
// - If any of its squares is bare, the names leave one of those uncovered. `labels.place` asks
//   `bare_parts` which they are.
// - Otherwise, `crowded_squares` picks one to show its ground as well as what's on it, and
//   `glyphs.middle` fits both in, as in ═♣═ or ╭ψ. That leaves no room for a tick or a cross after
//   a feature on that square, so `mark_placement` moves it, as in ✓●♣.
//
// `drawing.draw` puts these together.
import ./chart { Chart }
import ./customs { Custom }
import ./grid { Point }
import ./rulebook

// The squares of water, wood or marsh that decide one custom for one feature. Any one of them is
// enough to judge by.
pub type Clue = List<Point>

fn on(sheet: Chart) -> List<Clue> {
  claim every at: Point, custom: Custom, near: Point {
    if rulebook.decides(sheet, at, custom, near) { result.has(clue_to(sheet, at, custom)) }
  }

  sheet.features().flat_map(((at, _)) => of_feature(sheet, at))
}

fn of_feature(sheet: Chart, at: Point) -> List<Clue> {
  claim every custom: Custom, near: Point {
    if rulebook.decides(sheet, at, custom, near) { result.has(clue_to(sheet, at, custom)) }
  }

  customs.binding(sheet, at)
    .map(custom => clue_to(sheet, at, custom))
    .filter(clue => not clue.is_empty())
}

fn clue_to(sheet: Chart, at: Point, custom: Custom) -> Clue {
  claim every near: Point {
    result.has(near) == rulebook.decides(sheet, at, custom, near)
  }

  if not customs.applies(sheet, at, custom) { return [] }

  // Nothing covers a stream, a bridge or a road, and heights are read up close.
  sought = customs.landmarks(sheet, at, custom)
  if not sought.any(landmark => landmark is :ground(_)) { return [] }
  at.around(customs.reach_of(custom)).filter(near => sought.has(:ground(sheet.at(near).ground)))
}

// The squares of each clue that have nothing but their ground, if it has any.
pub fn bare_parts(sheet: Chart) -> List<Clue> {
  claim every clue in result {
    any point in clue { sheet.is_bare(point) }
  }

  claim every at: Point, custom: Custom, near: Point {
    if rulebook.decides(sheet, at, custom, near) and sheet.is_bare(near) {
      any clue in result {
        every point in clue {
          rulebook.decides(sheet, at, custom, point) and sheet.is_bare(point)
        }
      }
    }
  }

  on(sheet)
    .map(clue => clue.filter(point => sheet.is_bare(point)))
    .filter(clue => not clue.is_empty())
}

// One square of each clue that's all under roads, streams or bridges. It's one with no feature, if
// there's a choice.
pub fn crowded_squares(sheet: Chart) -> List<Point> {
  on(sheet)
    .filter(clue => not clue.any(point => sheet.is_bare(point)))
    .map(clue => clue.first_where(point => sheet.at(point).feature is none) else clue[0])
}

// Where a tick or a cross goes, beside its feature's symbol.
pub type Placement = after | before | over

// It takes the first place that hides neither a crowded square's ground nor another feature.
pub fn mark_placement(sheet: Chart, crowded: [Point], at: Point) -> Placement {
  if not crowded.has(at) { return :after }
  west = at.step(:west) else return :over
  if crowded.has(west) or sheet.at(west).feature is not none { :over } else { :before }
}
