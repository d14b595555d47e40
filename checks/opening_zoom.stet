// Draws sheets 1 to 1,000 at each grade at the opening zoom, and checks what can be read there.
//
// It goes by the words of NOTES.md, and doesn't ask the game which squares matter.
import extra/tui { Frame }
import /src/chart { Chart, Feature, Ground }
import /src/drawing { Mark }
import /src/grades { Grade }
import /src/grid { Point }
import /src/viewport { Viewport }
import ./sample { Finding, Solved }

// If there's any of this ground within reach, its mark has to show there.
type Need { ground: Ground, mark: Char, reach: u8 }

fn needs_of(feature: Feature) -> List<Need> {
  [
    (feature.kind.is_building, Need { ground: :marsh, mark: 'ψ', reach: 1 }),
    (feature.kind is :mill, Need { ground: :river, mark: '≈', reach: 1 }),
    (feature.name.ends_with("wood"), Need { ground: :wood, mark: '♣', reach: 3 }),
    (feature.name.ends_with("bank"), Need { ground: :river, mark: '≈', reach: 3 }),
    (feature.name.ends_with("mere"), Need { ground: :lake, mark: '-', reach: 3 }),
    (feature.name.ends_with("haven"), Need { ground: :sea, mark: '~', reach: 3 }),
    (feature.name.ends_with("fen"), Need { ground: :marsh, mark: 'ψ', reach: 3 }),
  ].filter_map(((applies, need)) => if applies { need } else { none })
}

fn map_of(sheet: Chart, marks: Map<Point, Mark>) -> Text {
  var frame = Frame.new((2 * grid.columns, grid.rows))
  drawing.draw(edit frame, sheet, Viewport {}, marks: marks)
  frame.text()
}

fn hidden_on(map: Str, sheet: Chart) -> List<Text> {
  lines = map.lines().map(line => line.pad_end(2 * grid.columns).char_list())
  var hidden = List<Text>()
  for (at, feature) in sheet.features() {
    for need in needs_of(feature) {
      squares = at.around(need.reach).filter(near => sheet.at(near).ground == need.ground)
      is_shown = squares.any(near => lines[near.y][2 * near.x..][..2].has(need.mark))
      if not squares.is_empty() and not is_shown { hidden.push("{feature.name}'s {need.ground}") }
    }
  }

  hidden
}

type Reading { hidden: List<Text>, villages: Int, names: Int }

fn read_sheet(solved: Solved) -> Reading {
  sheet = solved.chart
  clean = map_of(sheet, Map())
  ticked = map_of(sheet, Map.of(sheet.features(), ((at, _)) => (at, Mark.ticked)))
  hidden = Set.of(hidden_on(clean, sheet) + hidden_on(ticked, sheet))
  capitals = clean.bytes.count(byte => byte is 'A'..='Z')
  Reading {
    hidden: hidden.map(what => "{what} on sheet {solved.number}"),
    villages: clean.count("⌂"),
    names: capitals - clean.count("Upper ") - clean.count("Nether "),
  }
}

fn findings_at(grade: Grade) -> List<Finding> {
  sheets = sample.measure_each(grade, read_sheet)
  hidden = sheets.flat_map(sheet => sheet.hidden)
  (names, villages) = (sheets.sum(sheet => sheet.names), sheets.sum(sheet => sheet.villages))
  [
    Finding { text: "{names} of {villages} villages are named", is_ok: 10 * names >= 9 * villages },
    Finding {
      text: "{hidden.size} clues are hidden {hidden.first_items(3)}",
      is_ok: hidden.is_empty(),
    },
  ]
}

fn main() -> u8 { sample.report(findings_at) }
