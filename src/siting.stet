// Finds a place for a new feature, and draws it there.
import random { Rng }
import ./chart { Chart, Feature, Kind }
import ./customs { Custom }
import ./fairness { inn_clearance }
import ./grades { Grade }
import ./grid { Point }
import ./names { Ending, Rank }
import ./roads
import ./streams

// No feature is nearer the edge than this, so all that the handbook asks about is on the sheet.
const margin = customs.nearby

// Four squares of river, and a bank at each end.
const longest_crossing = 6

// A feature that has yet to be sited. Its plan is the same whether it will be real or false.
pub type Plan = stream | bridge | village(Ending) | offshoot | mill | inn | beacon

table kind_of(plan: Plan) -> Kind {
  :stream                  => :stream
  :bridge                  => :bridge
  :village(_) or :offshoot => :village
  :mill                    => :mill
  :inn                     => :inn
  :beacon                  => :beacon
}

// Adds a feature that keeps every custom but those in `breaking`, which it breaks by a margin that
// suits the grade, and returns where it is. If there's no such place, it returns none and changes
// nothing.
pub fn add(
  edit sheet: Chart,
  edit rng: Rng,
  plan: Plan,
  breaking: [Custom] = [],
  grade: Grade = :journeyman,
) -> Point? {
  root = try names.fresh_root(sheet, edit rng)
  built = sheet.features().map(((at, feature)) => (at, feature.kind))
  var sites = grid.all_points().filter(at => suits(sheet, built, plan, at) and is_vacant(sheet, at))
  rng.shuffle(edit sites)
  for at in sites {
    name = name_for(sheet, edit rng, plan, at, root) else continue
    feature = Feature { kind: kind_of(plan), name }

    // A building can be judged before its roads are laid, which saves looking for them.
    if feature.kind.is_building and not fits_if_built(edit sheet, at, feature, breaking, grade) {
      continue
    }

    var draft = sheet
    if not connect(edit draft, edit rng, plan, at, breaking) { continue }
    draft.at(at).feature = feature
    if fits(draft, at, breaking, grade) {
      sheet = draft
      return at
    }
  }

  none
}

// Leaves the sheet as it was.
fn fits_if_built(
  edit sheet: Chart,
  at: Point,
  feature: Feature,
  breaking: [Custom],
  grade: Grade,
) -> Bool {
  sheet.at(at).feature = feature
  is_fit = fits(sheet, at, breaking, grade)
  sheet.at(at).feature = none
  is_fit
}

fn fits(sheet: Chart, at: Point, breaking: [Custom], grade: Grade) -> Bool {
  customs.broken(sheet, at) == breaking
    and breaking.all(custom => fairness.suits_grade(sheet, at, custom, grade))
}

fn is_vacant(sheet: Chart, at: Point) -> Bool {
  at.is_inside(margin) and at.around(1).all(near => sheet.at(near).feature is none)
}

// Whether the site would look likely at a glance. The customs have the last word.
fn suits(sheet: Chart, built: [(Point, Kind)], plan: Plan, at: Point) -> Bool {
  square = sheet.at(at)
  match plan {
    :stream =>
      square.height >= 4 and sheet.is_bare(at) and not at.around(2).any(near => sheet.is_wet(near))
    :bridge => roads.crossing_from(sheet, at) is some(crossing)
      and crossing.size <= longest_crossing
      and not is_near(built, at, :bridge, 7)
    :village(_) | :offshoot =>
      is_clearing(sheet, at) and square.height <= 6 and not is_near(built, at, :village, 4)
    :mill => is_clearing(sheet, at)
      and is_near(built, at, :village, 6)
      and not is_near(built, at, :mill, 6)
      and at.around(2).any(near => sheet.is_wet(near))
    :inn => is_clearing(sheet, at)
      and not is_near(built, at, :village, inn_clearance)
      and not is_near(built, at, :inn, 6)
      and at.around(1).any(near => is_waypoint(sheet, near))
    :beacon => is_clearing(sheet, at)
      and square.height >= 5
      and at.around(1).all(near => sheet.at(near).height <= square.height)
      and not is_near(built, at, :beacon, 7)
  }
}

fn is_clearing(sheet: Chart, at: Point) -> Bool {
  sheet.at(at).ground is :field and sheet.is_bare(at)
}

// A bend, a ford or a fork in a road.
fn is_waypoint(sheet: Chart, at: Point) -> Bool {
  sheet.has_road(at)
    and not sheet.has_bridge(at)
    and not sheet.can_cross(at, :north)
    and not sheet.can_cross(at, :east)
}

fn is_near(built: [(Point, Kind)], at: Point, kind: Kind, reach: u8) -> Bool {
  built.any(((other, other_kind)) => other_kind == kind and at.distance(other) <= reach)
}

fn name_for(sheet: Chart, edit rng: Rng, plan: Plan, at: Point, root: Str) -> Text? {
  match plan {
    :stream => "{root} Brook"
    :bridge => "{root} Bridge"
    :village(ending) => "{root}{ending.name}"
    :offshoot => offshoot_name(sheet, edit rng, at)
    :mill => "{root} Mill"
    :inn => "The {root} Arms"
    :beacon => "{root} Beacon"
  }
}

// An offshoot takes the name of a village in the neighborhood that's on a different level.
fn offshoot_name(sheet: Chart, edit rng: Rng, at: Point) -> Text? {
  (_, older) = try rng.choice(sheet.features().filter(((other, feature)) => {
    feature.kind is :village
      and names.offshoot_of(feature.name) is none
      and other.distance(at) <= 7
      and sheet.at(other).height != sheet.at(at).height
  }))

  name = "{(try rng.choice(Rank.all)).prefix}{older.name}"
  if sheet.find(name) is none { name } else { none }
}

// Draws the lines that belong to the feature at `at`. Returns false if there's no way for them.
fn connect(edit sheet: Chart, edit rng: Rng, plan: Plan, at: Point, breaking: [Custom]) -> Bool {
  match plan {
    :stream =>
      sheet.lay_stream(streams.find_course(sheet, edit rng, at, breaking) else return false)
    :bridge => return roads.build_bridge(edit sheet, edit rng, at)
    :village(_) | :offshoot => return roads.serve_village(edit sheet, edit rng, at)
    :mill | :inn | :beacon => {}
  }

  true
}
