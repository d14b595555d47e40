// The customs of the country, and whether a feature keeps them.
//
// A feature is judged by the chart alone, so the evidence against it is always on the map.
//
// This is the game's only copy of the customs. To change one, change it here, and then its words in
// handbook.stet or names.stet. The proofs, tests and checks have copies of their own on purpose,
// and fail until they agree.
import ./chart { Chart, Ground, Kind }
import ./grid { Point }
import ./names { Ending }
import ./rulebook

// How many squares away something can be, and still touch a feature or be nearby.
pub const touching = 1
pub const nearby = 3

const fell_height = 7
const fork_roads = 3
const max_span = 2

pub type Custom =
  | downhill
  | outfall
  | narrows
  | naming
  | upper_nether
  | millrace
  | fork
  | summit
  | firm_ground

pub table can_bind(custom: Custom, kind: Kind) -> Bool {
  :downhill or :outfall    | :stream                              => true
  :narrows                 | :bridge                              => true
  :naming or :upper_nether | :village                             => true
  :millrace                | :mill                                => true
  :fork                    | :inn                                 => true
  :summit                  | :beacon                              => true
  :firm_ground             | :village or :mill or :inn or :beacon => true
  _                        | _                                    => false
}

// Whether the custom binds the feature at this point. The notes, Tab and the judge all go by this.
pub fn applies(sheet: Chart, at: Point, custom: Custom) -> Bool {
  claim result == rulebook.is_bound(sheet, at, custom)

  feature = sheet.at(at).feature else return false
  can_bind(custom, feature.kind)
    and (custom is not :upper_nether or names.offshoot_of(feature.name) is not none)
}

// The customs that bind the feature at this point, in the handbook's order.
pub fn binding(sheet: Chart, at: Point) -> List<Custom> {
  claim every custom: Custom { result.has(custom) == rulebook.is_bound(sheet, at, custom) }

  Custom.all.filter(custom => applies(sheet, at, custom))
}

// Something that a square can have, and that a custom can look for.
pub type Landmark = ground(Ground) | stream | bridge | junction | height_from(Int)

fn Landmark.is_on(self, sheet: Chart, point: Point) -> Bool {
  match self {
    :ground(ground) => sheet.at(point).ground == ground
    :stream => sheet.has_stream(point)
    :bridge => sheet.has_bridge(point)
    :junction => sheet.road_count(point) >= fork_roads
    :height_from(lowest) => sheet.at(point).height >= lowest
  }
}

pub fn Landmark.is_within(self, reach: u8, sheet: Chart, at: Point) -> Bool {
  claim result == any near: Point { at.distance(near) <= reach and @is_on(sheet, near) }

  at.around(reach).any(near => @is_on(sheet, near))
}

// What a custom looks for around the building at this point. Any one of them is enough to keep the
// custom, or for `summit` and `firm_ground`, to break it.
//
// The judge, the near misses, the clues, the lit squares and the checks of a dealt sheet all go by
// this and by `reach_of`.
pub fn landmarks(sheet: Chart, at: Point, custom: Custom) -> List<Landmark> {
  match custom {
    :naming => [promised_by(names.ending_of(sheet.feature(at).name) else return [])]
    :millrace => [:stream, :ground(:river)]
    :fork => [:junction]
    :summit => [:height_from(sheet.at(at).height + 1)]
    :firm_ground => [:ground(:marsh)]
    :downhill | :outfall | :narrows | :upper_nether => []
  }
}

table promised_by(ending: Ending) -> Landmark {
  :wood   => :ground(:wood)
  :beck   => :stream
  :bank   => :ground(:river)
  :mere   => :ground(:lake)
  :haven  => :ground(:sea)
  :fen    => :ground(:marsh)
  :bridge => :bridge
  :fell   => :height_from(fell_height)
}

// How many squares away a custom looks for its landmarks. Those in the last row have none, since
// they follow a stream or a bridge, or compare two villages.
pub table reach_of(custom: Custom) -> u8 {
  :naming or :summit                                 => nearby
  :millrace or :fork or :firm_ground                 => touching
  :downhill or :outfall or :narrows or :upper_nether => 0
}

// Whether any of the custom's landmarks is within its reach, or at most `beyond` squares further.
fn finds(sheet: Chart, at: Point, custom: Custom, beyond: u8 = 0) -> Bool {
  reach = reach_of(custom) + beyond
  landmarks(sheet, at, custom).any(landmark => landmark.is_within(reach, sheet, at))
}

// Says how the feature at this point breaks the custom. Returns none if it keeps it, if the custom
// doesn't bind it, or if there's no feature there.
pub fn explanation(sheet: Chart, at: Point, custom: Custom) -> Text? {
  claim (result is none) == rulebook.keeps(sheet, at, custom)

  feature = try sheet.at(at).feature
  if not applies(sheet, at, custom) { return none }
  match custom {
    :downhill => climb(sheet, sheet.course(at))
    :outfall => dry_end(sheet, sheet.course(at))
    :narrows => long_span(sheet.deck(at))
    :naming => false_name(sheet, at)
    :upper_nether => false_rank(sheet, at, feature.name)
    :millrace => still_wheel(sheet, at)
    :fork => no_fork(sheet, at)
    :summit => higher_ground(sheet, at)
    :firm_ground => soft_ground(sheet, at)
  }
}

pub fn breaks(sheet: Chart, at: Point, custom: Custom) -> Bool {
  claim terminates
  claim never panics
  claim result == not rulebook.keeps(sheet, at, custom)

  explanation(sheet, at, custom) is not none
}

pub fn broken(sheet: Chart, at: Point) -> List<Custom> {
  Custom.all.filter(custom => breaks(sheet, at, custom))
}

// Whether the feature at this point breaks the custom, but only just.
pub fn is_near_miss(sheet: Chart, at: Point, custom: Custom) -> Bool {
  claim result == rulebook.only_just_breaks(sheet, at, custom)

  if not breaks(sheet, at, custom) { return false }

  // Since the custom is broken, there's nothing nearer than what these look for.
  match custom {
    :downhill => sheet.total_rise(sheet.course(at)) == 2
    :outfall => stops_two_short(sheet, sheet.course(at))
    :narrows => sheet.deck(at).size == max_span + 1
    :naming | :millrace | :fork => finds(sheet, at, custom, beyond: 1)
    :upper_nether => is_nearly_ranked(sheet, at, sheet.feature(at).name)
    :summit => highest_around(sheet, at) == sheet.at(at).height + 1
    :firm_ground => landmarks(sheet, at, custom).all(landmark => {
      at.around(reach_of(custom)).all(near => {
        not landmark.is_on(sheet, near) or (near.x != at.x and near.y != at.y)
      })
    })
  }
}

// The squares that the handbook asks about for the feature at this point, apart from an offshoot's
// older village.
pub fn squares_asked_about(sheet: Chart, at: Point) -> List<Point> {
  match sheet.feature(at).kind {
    :stream => sheet.course(at)
    :bridge => sheet.deck(at)
    :village | :mill | :inn | :beacon => {
      reaches = binding(sheet, at).map(custom => reach_of(custom))
      at.around(reaches.max() else panic("some custom binds every building"))
    }
  }
}

fn climb(sheet: Chart, course: [Point]) -> Text? {
  // No square of the course is higher than any that comes before it.
  claim (result is none) == every later in 0..course.size {
    every earlier in 0..later {
      sheet.at(course[later]).height <= sheet.at(course[earlier]).height
    }
  }

  for step in 1..course.size {
    (from, to) = (sheet.at(course[step - 1]).height, sheet.at(course[step]).height)
    if to > from {
      return "It climbs from height {from} to {to}, {step.with_noun("square", "squares")} from its spring."
    }
  }

  none
}

fn dry_end(sheet: Chart, course: [Point]) -> Text? {
  end = course.last() else panic("a course includes its spring")
  if sheet.at(end).ground.is_water { none } else { "It stops on dry land, short of any water." }
}

fn stops_two_short(sheet: Chart, course: [Point]) -> Bool {
  end = course.last() else panic("a course includes its spring")
  end.around(touching + 1).any(near => sheet.at(near).ground.is_water)
    and not end.around(touching).any(near => sheet.at(near).ground.is_water)
}

fn long_span(deck: [Point]) -> Text? {
  if deck.size > max_span { "It spans {deck.size} squares of river." } else { none }
}

fn false_name(sheet: Chart, at: Point) -> Text? {
  claim (result is none)
    == (names.ending_of(sheet.feature(at).name) is some(promised) and any near: Point {
      at.distance(near) <= 3 and promised_by(promised).is_on(sheet, near)
    })

  ending =
    names.ending_of(sheet.feature(at).name) else return "Its name says nothing of what's nearby."
  if finds(sheet, at, :naming) { return none }
  reach = reach_of(:naming)
  "Its -{ending.name} promises {ending.landmark} within {reach} squares, and there's none."
}

fn false_rank(sheet: Chart, at: Point, name: Str) -> Text? {
  claim (result is none) == rulebook.is_ranked_truly(sheet, at, name)

  (rank, older_name) = try names.offshoot_of(name)
  namesakes = villages_named(sheet, older_name)
  if namesakes.is_empty() { return "There's no {older_name} for it to be named after." }
  height = sheet.at(at).height
  older = try namesakes.first_where(namesake => match rank {
    :upper => height <= sheet.at(namesake).height
    :nether => height >= sheet.at(namesake).height
  })

  "It stands at height {height}, and {older_name} at {sheet.at(older).height}."
}

// Whether an offshoot is at most one height the wrong way from its village.
fn is_nearly_ranked(sheet: Chart, at: Point, name: Str) -> Bool {
  (rank, older_name) = names.offshoot_of(name) else return false
  namesakes = villages_named(sheet, older_name)
  height = sheet.at(at).height
  not namesakes.is_empty() and namesakes.all(namesake => match rank {
    :upper => height + 1 >= sheet.at(namesake).height
    :nether => height - 1 <= sheet.at(namesake).height
  })
}

fn villages_named(sheet: Chart, name: Str) -> List<Point> {
  claim every at: Point { result.has(at) == rulebook.is_village(sheet, at, name) }

  sheet.points_where(
    square => square.feature is some(feature) and feature.kind is :village and feature.name == name
  )
}

fn still_wheel(sheet: Chart, at: Point) -> Text? {
  claim (result is none) == any near: Point {
    at.distance(near) <= 1 and (sheet.has_stream(near) or sheet.at(near).ground is :river)
  }

  if finds(sheet, at, :millrace) { return none }
  "No stream or river touches it, so nothing turns its wheel."
}

fn no_fork(sheet: Chart, at: Point) -> Text? {
  claim (result is none)
    == any near: Point { at.distance(near) <= 1 and sheet.road_count(near) >= 3 }

  if finds(sheet, at, :fork) { return none }
  "No fork or crossroads touches it."
}

fn higher_ground(sheet: Chart, at: Point) -> Text? {
  claim (result is none) == every near: Point {
    if at.distance(near) <= 3 { sheet.at(near).height <= sheet.at(at).height }
  }

  if not finds(sheet, at, :summit) { return none }
  (height, top) = (sheet.at(at).height, highest_around(sheet, at))
  "It stands at height {height}, with land at {top} within {reach_of(:summit)} squares."
}

fn highest_around(sheet: Chart, beacon: Point) -> Int {
  heights = beacon.around(reach_of(:summit)).map(near => sheet.at(near).height)
  heights.max() else panic("it includes the beacon's own square")
}

fn soft_ground(sheet: Chart, at: Point) -> Text? {
  claim (result is none) == every near: Point {
    if at.distance(near) <= 1 { sheet.at(near).ground is not :marsh }
  }

  if finds(sheet, at, :firm_ground) { "It touches a marsh." } else { none }
}
