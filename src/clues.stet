// The ground that the map has to show, even where it has no room to show everything.
import ./chart { Chart }
import ./customs { Custom }
import ./grid { Point }
import ./rulebook

// The squares of water, wood or marsh that decide one custom for one feature. Any one of them is
// enough to judge by.
pub type Clue = List<Point>

pub fn on(sheet: Chart) -> List<Clue> {
  claim every at: Point, custom: Custom, near: Point {
    if rulebook.decides(sheet, at, custom, near) { result.has(clue_to(sheet, at, custom)) }
  }

  sheet.features().flat_map(((at, _)) => of_feature(sheet, at))
}

fn of_feature(sheet: Chart, at: Point) -> List<Clue> {
  claim every custom: Custom, near: Point {
    if rulebook.decides(sheet, at, custom, near) { result.has(clue_to(sheet, at, custom)) }
  }

  customs.binding(sheet, at)
    .map(custom => clue_to(sheet, at, custom))
    .filter(clue => not clue.is_empty())
}

fn clue_to(sheet: Chart, at: Point, custom: Custom) -> Clue {
  claim every near: Point {
    result.has(near) == rulebook.decides(sheet, at, custom, near)
  }

  if not customs.applies(sheet, at, custom) { return [] }

  // Nothing covers a stream, a bridge or a road, and heights are read up close.
  sought = customs.landmarks(sheet, at, custom)
  if not sought.any(landmark => landmark is :ground(_)) { return [] }
  at.around(customs.reach_of(custom)).filter(near => sought.has(:ground(sheet.at(near).ground)))
}
