// Finds a place for a new feature, and draws it there.
import random { Rng }
import ./chart { Chart, Feature, Kind }
import ./customs
import ./grid { Point }
import ./names { Ending, Rank }
import ./streams

// No feature is nearer the edge than this, so all that the handbook asks about is on the sheet.
pub const margin = 3

pub type Plan = stream | village(Ending) | offshoot

table kind_of(plan: Plan) -> Kind {
  :stream                  => :stream
  :village(_) or :offshoot => :village
}

// Adds a feature that keeps every custom, and returns where it is. If there's no such place, it
// returns none and changes nothing.
pub fn add(edit sheet: Chart, edit rng: Rng, plan: Plan) -> Point? {
  root = try names.fresh_root(sheet, edit rng)
  var sites = grid.all_points().filter(at => is_vacant(sheet, at) and suits(sheet, plan, at))
  rng.shuffle(edit sites)
  for at in sites {
    name = name_for(sheet, edit rng, plan, at, root) else continue
    var draft = sheet
    draft.at(at).feature = Feature { kind: kind_of(plan), name }
    if connect(edit draft, edit rng, plan, at) and customs.broken(draft, at).is_empty() {
      sheet = draft
      return at
    }
  }

  none
}

fn is_vacant(sheet: Chart, at: Point) -> Bool {
  margin <= at.x < grid.columns - margin
    and margin <= at.y < grid.rows - margin
    and at.around(1).all(near => sheet.at(near).feature is none)
}

// Whether the site would look likely at a glance. The customs have the last word.
fn suits(sheet: Chart, plan: Plan, at: Point) -> Bool {
  square = sheet.at(at)
  match plan {
    :stream => square.height >= 4 and not at.around(2).any(near => sheet.is_wet(near))
    :village(_) | :offshoot =>
      is_clearing(sheet, at) and square.height <= 6 and not is_near(sheet, at, :village, 4)
  }
}

fn is_clearing(sheet: Chart, at: Point) -> Bool {
  sheet.at(at).ground is :field and sheet.is_bare(at)
}

fn is_near(sheet: Chart, at: Point, kind: Kind, reach: u8) -> Bool {
  at.around(reach).any(near => sheet.has_kind(near, kind))
}

fn name_for(sheet: Chart, edit rng: Rng, plan: Plan, at: Point, root: Str) -> Text? {
  match plan {
    :stream => "{root} Brook"
    :village(ending) => "{root}{ending.name}"
    :offshoot => offshoot_name(sheet, edit rng, at)
  }
}

// An offshoot takes the name of a village in the neighborhood that's on a different level.
fn offshoot_name(sheet: Chart, edit rng: Rng, at: Point) -> Text? {
  (_, older) = try rng.choice(sheet.features().filter(((other, feature)) => {
    feature.kind is :village
      and names.offshoot_of(feature.name) is none
      and other.distance(at) <= 7
      and sheet.at(other).height != sheet.at(at).height
  }))

  name = "{(try rng.choice(Rank.all)).prefix}{older.name}"
  if sheet.find(name) is none { name } else { none }
}

// Draws the lines that belong to the feature at `at`. Returns false if there's no way for them.
fn connect(edit sheet: Chart, edit rng: Rng, plan: Plan, at: Point) -> Bool {
  match plan {
    :stream => sheet.lay_stream(streams.downhill_course(sheet, edit rng, at) else return false)
    :village(_) | :offshoot => {}
  }

  true
}
