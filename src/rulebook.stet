// The handbook's nine customs, and the rules for a fair sheet in NOTES.md, restated for proofs.
// None of this is built into the game.
//
// It's written from their words, with its own numbers and names, so that a slip in the
// game's code can't change both.
import ./chart { Chart }
import ./customs { Custom }
import ./grades { Grade }
import ./grid { Point }
import ./puzzle { Fake }

// Whether there's a feature here that the custom speaks of.
pub spec fn is_bound(sheet: Chart, at: Point, custom: Custom) -> Bool {
  sheet.at(at).feature is some(feature) and match custom {
    :downhill | :outfall => feature.kind is :stream
    :narrows => feature.kind is :bridge
    :naming => feature.kind is :village
    :upper_nether => feature.kind is :village
      and (feature.name.starts_with("Upper ") or feature.name.starts_with("Nether "))
    :millrace => feature.kind is :mill
    :fork => feature.kind is :inn
    :summit => feature.kind is :beacon
    :firm_ground => feature.kind is :village | :mill | :inn | :beacon
  }
}

// A square with no feature keeps every custom, and a feature keeps those that don't bind it.
pub spec fn keeps(sheet: Chart, at: Point, custom: Custom) -> Bool {
  feature = sheet.at(at).feature else return true
  if not is_bound(sheet, at, custom) { return true }
  match custom {
    :downhill => never_climbs(sheet, sheet.course(at))
    :outfall => reaches_water(sheet, sheet.course(at))
    :narrows => is_narrow(sheet, at)
    :naming => is_named_truly(sheet, at, feature.name)
    :upper_nether => is_ranked_truly(sheet, at, feature.name)
    :millrace => any near: Point {
      at.distance(near) <= 1 and (sheet.has_stream(near) or sheet.at(near).ground is :river)
    }
    :fork => any near: Point { at.distance(near) <= 1 and sheet.road_count(near) >= 3 }
    :summit => every near: Point {
      if at.distance(near) <= 3 { sheet.at(near).height <= sheet.at(at).height }
    }
    :firm_ground => every near: Point {
      if at.distance(near) <= 1 { sheet.at(near).ground is not :marsh }
    }
  }
}

spec fn never_climbs(sheet: Chart, course: [Point]) -> Bool {
  every later in 0..course.size {
    every earlier in 0..later {
      sheet.at(course[later]).height <= sheet.at(course[earlier]).height
    }
  }
}

spec fn reaches_water(sheet: Chart, course: [Point]) -> Bool {
  course.last() is some(end) and sheet.at(end).ground is :river | :lake | :sea
}

// The bridge doesn't go on over a second and a third square of river.
spec fn is_narrow(sheet: Chart, first: Point) -> Bool {
  not any second: Point, third: Point {
    sheet.is_along(first, 1, second)
      and sheet.has_bridge(second)
      and sheet.is_along(first, 2, third)
      and sheet.has_bridge(third)
  }
}

spec fn is_named_truly(sheet: Chart, village: Point, name: Str) -> Bool {
  any near: Point {
    village.distance(near) <= 3 and is_named_for(sheet, near, name)
  }
}

spec fn is_named_for(sheet: Chart, point: Point, name: Str) -> Bool {
  (name.ends_with("wood") and sheet.at(point).ground is :wood)
    or (name.ends_with("beck") and sheet.has_stream(point))
    or (name.ends_with("bank") and sheet.at(point).ground is :river)
    or (name.ends_with("mere") and sheet.at(point).ground is :lake)
    or (name.ends_with("haven") and sheet.at(point).ground is :sea)
    or (name.ends_with("fen") and sheet.at(point).ground is :marsh)
    or (name.ends_with("bridge") and sheet.has_bridge(point))
    or (name.ends_with("fell") and sheet.at(point).height >= 7)
}

pub spec fn is_ranked_truly(sheet: Chart, village: Point, name: Str) -> Bool {
  height = sheet.at(village).height
  if name.strip_prefix("Upper ") is some(older) {
    has_village(sheet, older) and every other: Point {
      if is_village(sheet, other, older) { height > sheet.at(other).height }
    }
  } else if name.strip_prefix("Nether ") is some(older) {
    has_village(sheet, older) and every other: Point {
      if is_village(sheet, other, older) { height < sheet.at(other).height }
    }
  } else {
    true
  }
}

spec fn has_village(sheet: Chart, name: Str) -> Bool {
  any at: Point { is_village(sheet, at, name) }
}

pub spec fn is_village(sheet: Chart, at: Point, name: Str) -> Bool {
  sheet.at(at).feature is some(feature) and feature.kind is :village and feature.name == name
}

// No feature, real or false, keeps a custom only because of a fake. In a Puzzle, every custom is
// kept but those that are listed with the fakes.
pub spec fn owes_nothing_to(sheet: Chart, fakes: [Fake]) -> Bool {
  every at: Point, custom: Custom {
    if not fakes.has(Fake { at, custom }) {
      needs_no_fake(sheet, fakes.map(fake => fake.at), at, custom)
    }
  }
}

// Whether a custom that's kept would still be, if there were no such places as the fakes. The land,
// the open water and the roads are never false, and each stream's course is its own to the end.
pub spec fn needs_no_fake(sheet: Chart, fakes: [Point], at: Point, custom: Custom) -> Bool {
  feature = sheet.at(at).feature else return true
  if not is_bound(sheet, at, custom) { return true }
  match custom {
    :naming => (if feature.name.ends_with("beck") { is_near_real_stream(sheet, fakes, at, 3) })
      and if feature.name.ends_with("bridge") { is_near_real_bridge(sheet, fakes, at, 3) }
    :upper_nether => every prefix in ["Upper ", "Nether "] {
      if feature.name.strip_prefix(prefix) is some(older) {
        any other: Point { is_village(sheet, other, older) and not fakes.has(other) }
      }
    }
    :millrace => is_near_real_stream(sheet, fakes, at, 1)
      or any near: Point { at.distance(near) <= 1 and sheet.at(near).ground is :river }
    :downhill | :outfall | :narrows | :fork | :summit | :firm_ground => true
  }
}

pub spec fn is_near_real_stream(sheet: Chart, fakes: [Point], at: Point, reach: Int) -> Bool {
  any spring: Point {
    sheet.has_kind(spring, :stream) and not fakes.has(spring) and any near in sheet.course(spring) {
      at.distance(near) <= reach and sheet.at(near).ground is :field | :wood | :marsh
    }
  }
}

pub spec fn is_near_real_bridge(sheet: Chart, fakes: [Point], at: Point, reach: Int) -> Bool {
  any first: Point {
    sheet.has_kind(first, :bridge)
      and not fakes.has(first)
      and any near in sheet.deck(first) { at.distance(near) <= reach }
  }
}

// No village, real or false, stands within 2 squares of an inn.
pub spec fn inns_stand_apart(sheet: Chart) -> Bool {
  every inn: Point, village: Point {
    if sheet.has_kind(inn, :inn) and sheet.has_kind(village, :village) { inn.distance(village) > 2 }
  }
}

// Every square of sea is joined to the sheet's edge by open water, counting diagonal steps.
pub spec fn is_sea_open(sheet: Chart) -> Bool {
  every at: Point {
    if sheet.at(at).ground is :sea {
      any steps: Int { is_joined_to_edge(sheet, at, steps) }
    }
  }
}

pub spec fn is_joined_to_edge(sheet: Chart, at: Point, steps: Int) -> Bool {
  if sheet.at(at).ground is not :sea | :lake | :river { return false }
  if steps <= 0 { return at.x == 0 or at.x == 63 or at.y == 0 or at.y == 39 }
  any next: Point {
    next.distance(at) <= 1 and is_joined_to_edge(sheet, next, steps - 1)
  }
}

// Whether the water, wood or marsh on the square `near` decides a custom for the feature at `at`.
pub spec fn decides(sheet: Chart, at: Point, custom: Custom, near: Point) -> Bool {
  feature = sheet.at(at).feature else return false
  ground = sheet.at(near).ground
  is_bound(sheet, at, custom) and match custom {
    :naming => at.distance(near) <= 3 and match ground {
      :wood => feature.name.ends_with("wood")
      :river => feature.name.ends_with("bank")
      :lake => feature.name.ends_with("mere")
      :sea => feature.name.ends_with("haven")
      :marsh => feature.name.ends_with("fen")
      :field => false
    }
    :millrace => at.distance(near) <= 1 and ground is :river
    :firm_ground => at.distance(near) <= 1 and ground is :marsh
    else => false
  }
}

// A stream that's false in this way is false by enough to be noticed.
pub spec fn is_plain_to_see(sheet: Chart, spring: Point, custom: Custom) -> Bool {
  match custom {
    :downhill => climb_in_all(sheet, sheet.course(spring)) >= 2
    :outfall => ends_in_the_clear(sheet, sheet.course(spring))
    else => true
  }
}

pub spec fn climb_in_all(sheet: Chart, course: [Point]) -> Int {
  range_list(1, course.size).sum(step => {
    max(sheet.at(course[step]).height - sheet.at(course[step - 1]).height, 0)
  })
}

spec fn ends_in_the_clear(sheet: Chart, course: [Point]) -> Bool {
  course.last() is some(end) and every near: Point {
    if end.distance(near) <= 1 {
      sheet.at(near).ground is not :sea | :lake | :river | :marsh
        and if sheet.has_stream(near) { course.has(near) }
    }
  }
}

// Every fake on a master's sheet is a near miss, and none on an apprentice's is.
pub spec fn suits_grade(sheet: Chart, at: Point, custom: Custom, grade: Grade) -> Bool {
  (if grade is :master { only_just_breaks(sheet, at, custom) })
    and if grade is :apprentice { not only_just_breaks(sheet, at, custom) }
}

// A near miss, by the list in NOTES.md.
pub spec fn only_just_breaks(sheet: Chart, at: Point, custom: Custom) -> Bool {
  feature = sheet.at(at).feature else return false
  not keeps(sheet, at, custom) and match custom {
    :downhill => climb_in_all(sheet, sheet.course(at)) == 2
    :outfall => ends_two_from_water(sheet, sheet.course(at))
    :narrows => spans_three(sheet, at)
    :naming => any near: Point {
      at.distance(near) == 4 and is_named_for(sheet, near, feature.name)
    }
    :upper_nether => is_level_or_one_out(sheet, at, feature.name)
    :millrace => any near: Point {
      at.distance(near) == 2 and (sheet.has_stream(near) or sheet.at(near).ground is :river)
    }
    :fork => any near: Point { at.distance(near) == 2 and sheet.road_count(near) >= 3 }
    :summit => every near: Point {
      if at.distance(near) <= 3 { sheet.at(near).height - sheet.at(at).height <= 1 }
    }
    :firm_ground => every near: Point {
      if (near.x - at.x).abs() + (near.y - at.y).abs() <= 1 { sheet.at(near).ground is not :marsh }
    }
  }
}

pub spec fn ends_two_from_water(sheet: Chart, course: [Point]) -> Bool {
  course.last() is some(end)
    and (any near: Point {
      end.distance(near) == 2 and sheet.at(near).ground is :river | :lake | :sea
    })
    and every near: Point {
      if end.distance(near) < 2 { sheet.at(near).ground is not :river | :lake | :sea }
    }
}

// The bridge goes on over a second and a third square of river, and not a fourth.
spec fn spans_three(sheet: Chart, first: Point) -> Bool {
  not is_narrow(sheet, first) and not any fourth: Point {
    sheet.is_along(first, 3, fourth) and sheet.has_bridge(fourth)
  }
}

// This is asked only of a village that isn't ranked truly.
pub spec fn is_level_or_one_out(sheet: Chart, village: Point, name: Str) -> Bool {
  height = sheet.at(village).height
  if name.strip_prefix("Upper ") is some(older) {
    has_village(sheet, older) and every other: Point {
      if is_village(sheet, other, older) { sheet.at(other).height - height <= 1 }
    }
  } else if name.strip_prefix("Nether ") is some(older) {
    has_village(sheet, older) and every other: Point {
      if is_village(sheet, other, older) { height - sheet.at(other).height <= 1 }
    }
  } else {
    false
  }
}
