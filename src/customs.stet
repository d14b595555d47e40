// The customs of the country, and whether a feature keeps them.
//
// A feature is judged by the chart alone, so the evidence against it is always on the map.
import ./chart { Chart, Kind }
import ./grid { Point }

pub type Custom = downhill | outfall

pub table binds(custom: Custom, kind: Kind) -> Bool { :downhill or :outfall | :stream => true }

// Says how the feature at this point breaks the custom. Returns none if it keeps it, if the custom
// doesn't bind it, or if there's no feature there.
pub fn evidence(sheet: Chart, at: Point, custom: Custom) -> Text? {
  feature = try sheet.at(at).feature
  if not binds(custom, feature.kind) { return none }
  match custom {
    :downhill => climb(sheet, sheet.course(at))
    :outfall => dry_end(sheet, sheet.course(at))
  }
}

pub fn breaks(sheet: Chart, at: Point, custom: Custom) -> Bool {
  evidence(sheet, at, custom) is not none
}

pub fn broken(sheet: Chart, at: Point) -> List<Custom> {
  Custom.all.filter(custom => breaks(sheet, at, custom))
}

fn climb(sheet: Chart, course: [Point]) -> Text? {
  for step in 1..course.size {
    (from, to) = (sheet.at(course[step - 1]).height, sheet.at(course[step]).height)
    if to > from {
      return "It climbs from height {from} to {to}, {step.with_noun("square", "squares")} from its spring."
    }
  }

  none
}

fn dry_end(sheet: Chart, course: [Point]) -> Text? {
  end = course.last() else panic("a course includes its spring")
  if sheet.at(end).ground.is_water { none } else { "It stops on dry land, short of any water." }
}
