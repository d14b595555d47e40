// Finds a place for a new feature, and draws it there.
import random { Rng }
import ./chart { Chart, Feature, Kind }
import ./customs
import ./grid { Point }
import ./names
import ./streams

// No feature is nearer the edge than this, so all that the handbook asks about is on the sheet.
pub const margin = 3

pub table Plan | kind: Kind {
  stream       | :stream
}

// Adds a feature that keeps every custom, and returns where it is. If there's no such place, it
// returns none and changes nothing.
pub fn add(edit sheet: Chart, edit rng: Rng, plan: Plan) -> Point? {
  root = try names.fresh_root(sheet, edit rng)
  var sites = grid.all_points().filter(at => is_vacant(sheet, at) and suits(sheet, plan, at))
  rng.shuffle(edit sites)
  for at in sites {
    draft = sketch(sheet, edit rng, plan, at, root) else continue
    if customs.broken(draft, at).is_empty() {
      sheet = draft
      return at
    }
  }

  none
}

fn is_vacant(sheet: Chart, at: Point) -> Bool {
  margin <= at.x < grid.columns - margin
    and margin <= at.y < grid.rows - margin
    and at.around(1).all(near => sheet.at(near).feature is none)
}

// Whether the site would look likely at a glance. The customs have the last word.
fn suits(sheet: Chart, plan: Plan, at: Point) -> Bool {
  match plan {
    :stream => sheet.at(at).height >= 4 and not at.around(2).any(near => sheet.is_wet(near))
  }
}

// Returns a copy of the sheet with the feature drawn on it.
fn sketch(sheet: Chart, edit rng: Rng, plan: Plan, at: Point, root: Str) -> Chart? {
  var draft = sheet
  match plan {
    :stream => draft.lay_stream(try streams.downhill_course(sheet, edit rng, at))
  }

  draft.at(at).feature = Feature { kind: plan.kind, name: "{root} Brook" }
  draft
}
