// Deals sheets 1 to 1,000 at each grade, and checks that counting their features, or the squares
// between them, says next to nothing about which are false.
import /src/chart { Feature }
import /src/grades { Grade }
import /src/grid { Point }
import ./sample { Finding, Solved }

const endings = ["wood", "beck", "bank", "mere", "haven", "fen", "bridge", "fell"]
const kinds = ["stream", "bridge", "village", "offshoot", "mill", "inn", "beacon"]

// A feature as a player would count it. An offshoot is a kind of its own, with no ending.
type Entry { at: Point, kind: Text, ending: Text?, is_false: Bool }
type Census = List<Entry>

fn entry_of(at: Point, feature: Feature, is_false: Bool) -> Entry {
  if feature.name.starts_with("Upper ") or feature.name.starts_with("Nether ") {
    return Entry { at, kind: "offshoot", ending: none, is_false }
  }

  ending = endings.first_where(known => feature.name.ends_with(known))
  Entry { at, kind: feature.kind.name, ending, is_false }
}

fn census_of(solved: Solved) -> Census {
  fakes = solved.fakes.map(fake => fake.at)
  solved.chart.features().map(((at, feature)) => entry_of(at, feature, fakes.has(at)))
}

fn percent<T>(items: [T], is_counted: fn(T) -> Bool) -> F64 {
  100.0 * F64(items.count(is_counted)) / F64(items.size)
}

fn percent_with_a_fake(sheets: [Census]) -> F64 {
  percent(sheets, sheet => sheet.any(entry => entry.is_false))
}

// A village whose ending no other has is false about as often as the rest.
fn lone_endings(sheets: [Census]) -> Finding {
  var lone = Census(), rest = Census()
  for sheet in sheets {
    for ending in endings {
      alike = sheet.filter(entry => entry.ending == ending)
      if alike.size == 1 { lone.append(alike) } else { rest.append(alike) }
    }
  }

  of_lone = percent(lone, entry => entry.is_false)
  of_rest = percent(rest, entry => entry.is_false)
  Finding {
    text: "{of_lone.to_fixed(1)}% of lone endings are false, and {of_rest.to_fixed(1)}% of the rest",
    is_ok: of_lone <= 1.5 * of_rest and of_rest <= 1.5 * of_lone,
  }
}

// However many villages share an ending, they're more often than not all real.
fn counts_of_ending(sheets: [Census], ending: Str) -> List<Finding> {
  groups = sheets.map(sheet => sheet.filter(entry => entry.ending == ending))
  groups.group_by(group => group.size).filter_map((count, alike) => {
    if alike.size < 50 { return none }
    share = percent_with_a_fake(alike)
    Finding {
      text: "{count} of -{ending}: {share.to_fixed(1)}% of {alike.size} sheets have a false one",
      is_ok: share <= 50.0,
    }
  })
}

// Whatever the total of a kind, it has a fake about as often.
fn counts_of_kind(sheets: [Census], kind: Str) -> List<Finding> {
  groups = sheets.map(sheet => sheet.filter(entry => entry.kind == kind))
  overall = percent_with_a_fake(groups)
  groups.group_by(group => group.size).filter_map((count, alike) => {
    if alike.size < 100 { return none }
    share = percent_with_a_fake(alike)
    Finding {
      text: "{count} of {kind}: {share.to_fixed(1)}% of {alike.size} sheets have a false one, "
        + "and {overall.to_fixed(1)}% of all",
      is_ok: (share - overall).abs() <= 20.0,
    }
  })
}

// Whatever is nearby, and however near, a feature is more often than not real.
fn neighbors_of_kind(sheets: [Census], kind: Str) -> Finding {
  var by_neighbor = Map<(Text, Int), Census>()
  for sheet in sheets {
    for entry in sheet.filter(entry => entry.kind == kind) {
      for other in sheet {
        distance = entry.at.distance(other.at)
        if 1 <= distance <= 8 {
          by_neighbor.get_or_insert((other.kind, distance), []).push(entry)
        }
      }
    }
  }

  shares = by_neighbor.filter_map((neighbor, alike) => {
    if alike.size < 20 { none } else { (percent(alike, entry => entry.is_false), neighbor) }
  })

  (share, (other_kind, distance)) = shares.max_by(found => found.0) else panic("some are common")
  Finding {
    text: "{kind} is false most often {distance} squares from {other_kind}: {share.to_fixed(1)}%",
    is_ok: share <= 50.0,
  }
}

// Emptier sheets would be an easy way to pass the rest.
fn fullness(sheets: [Census]) -> Finding {
  average = F64(sheets.sum(sheet => sheet.size)) / F64(sheets.size)
  Finding {
    text: "a sheet averages {average.to_fixed(1)} features",
    is_ok: (average - 43.0).abs() <= 1.0,
  }
}

fn findings_at(grade: Grade) -> List<Finding> {
  sheets = sample.measure_each(grade, census_of)
  endings.flat_map(ending => counts_of_ending(sheets, ending))
    + kinds.flat_map(kind => counts_of_kind(sheets, kind))
    + kinds.map(kind => neighbors_of_kind(sheets, kind))
    + [lone_endings(sheets), fullness(sheets)]
}

fn main() -> u8 { sample.report(findings_at) }
