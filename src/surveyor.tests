// A player who knows only the handbook's words, and sees only the screen, with no colors.
//
// She deliberately shares no code with customs.stet or chart.stet, so that a slip there, or
// evidence that isn't drawn, makes her disagree with the game. She takes every number from the
// handbook on the screen, so a slip there does too.
import extra/tui { Frame }

// Terminals of these sizes show the whole sheet below the title bar, at each zoom.
pub const middle_size = (64 * 2 + 30, 40 + 3)
pub const close_size = (64 * 4 + 30, 40 * 2 + 3)

pub data Place { x: Int, y: Int, name: Text }

// The page of customs as she understands it, with a # for each number that she has to look up.
// Whoever rewords the handbook has to change this too, and then teach `judge` what it means.
const known_page = """
  1 Streams run downhill  A stream may run level, but it never climbs.
  2 Streams reach water   A stream, or one that it joins, runs into a river, a lake or the sea.
  3 Bridges seek narrows  A bridge spans no more than # squares of river.
  4 Names tell the truth  A village's ending names what's within # squares.
                          -wood: a wood      -beck: a stream    -bank: a river
                          -mere: a lake      -haven: the sea    -fen: a marsh
                          -bridge: a bridge  -fell: land # or higher
  5 Upper and Nether      Upper X stands higher than the village X, and Nether X lower.
  6 Mills need water      A mill touches a stream or a river. A lake or the sea won't do.
  7 Inns wait at forks    An inn touches a square where # or # roads meet.
  8 Beacons crown hills   No land within # squares of a beacon is higher.
  9 Builders shun marsh   No village, mill, inn or beacon touches a marsh.
  A diagonal step counts as one square, so eight squares touch each one.
  """

// An apprentice's page ends with this.
const known_footnote = "A * marks a custom that a hidden fake breaks. Tab skips what no * binds."

// The marks that she goes by, as the legend has to explain them.
pub const known_marks = [
  "● spring", "▓ bridge", "⌂ village", "⊗ mill", "¶ inn", "▲ beacon", "─ stream", "═ road",
  "╦ fork", "╪ ford", "~ sea", "- lake", "≈ river", "♣ wood", "ψ marsh",
]

pub type Handbook {
  max_span: Int,
  name_reach: Int,
  fell_height: Int,
  fork_roads: List<Int>,
  summit_reach: Int,
}

// Reads the handbook, which is open at its customs. She checks them all, whichever have stars.
pub fn Handbook.new(frame: Frame) -> Handbook {
  lines = frame.text().lines()
  page = prose(lines[4..lines.size - 2].join(" ")).trim_suffix(known_footnote).replace("*", "")
  shown = page.words().list()
  known = prose(known_page).words().list()
  if shown.size != known.size { panic("the handbook has been reworded: {shown.join(" ")}") }
  var numbers = List<Int>()
  for i, word in shown {
    if known[i] == "#" {
      numbers.push(word.to_int() else panic("{word} isn't a number"))
    } else if word != known[i] {
      panic("the handbook says {word}, where it said {known[i]}")
    }
  }

  Handbook {
    max_span: numbers[0],
    name_reach: numbers[1],
    fell_height: numbers[2],
    fork_roads: [numbers[3], numbers[4]],
    summit_reach: numbers[5],
  }
}

// The words of some text, without its borders or its layout.
pub fn prose(text: Str) -> Text { text.replace("│", " ").words().list().join(" ") }

// The whole sheet at the close zoom.
pub type Sight { lines: List<List<Char>> }

pub fn Sight.new(frame: Frame) -> Sight {
  Sight { lines: frame.text().lines().map(line => line.char_list()) }
}

// What's in her copy of the sheet wherever she hasn't looked yet.
const unseen = '?'

pub fn Sight.blank() -> Sight {
  Sight { lines: List.filled(1 + 2 * 40, List.filled(4 * 64, unseen)) }
}

// Copies the part of the map that's on the screen at the close zoom, with the cursor on (x, y).
pub fn Sight.copy_from(edit self, frame: Frame, x: Int, y: Int) {
  lines = Sight(frame).lines
  (cursor_column, cursor_row) = cursor_corner(frame)
  notes_edge = lines[1].find_last_where(char => char == '╭') else panic("there are no notes")
  for row in 1..lines.size - 2 {
    for column, char in lines[row][..notes_edge] {
      @lines[1 + 2 * y + row - cursor_row][4 * x + column - cursor_column] = char
    }
  }
}

// The first square that she hasn't seen all of.
pub fn Sight.first_unseen(self) -> (Int, Int)? {
  for row, line in @lines[1..] {
    if line.find(unseen) is some(column) { return (column / 4, row / 2) }
  }

  none
}

pub fn Sight.count(self, mark: Char) -> Int {
  @lines[1..].sum(line => line.count(char => char == mark))
}

// The squares with a feature's symbol. A bridge counts once.
pub fn Sight.feature_squares(self) -> List<(Int, Int)> {
  var found = List<(Int, Int)>()
  for y in 0..40 {
    for x in 0..64 {
      is_bridge = @symbol(x, y) == '▓' and @symbol(x - 1, y) != '▓' and @symbol(x, y - 1) != '▓'
      if is_bridge or @symbol(x, y) is '●' | '⌂' | '⊗' | '¶' | '▲' { found.push((x, y)) }
    }
  }

  found
}

// The column and row of the screen where the cursor begins.
fn cursor_corner(frame: Frame) -> (Int, Int) {
  rows = frame.runs()
  row = rows.find_where(runs => runs.any(run => run.style.reverse)) else panic("there's no cursor")
  before = rows[row].find_where(run => run.style.reverse) else panic("it's in this row")
  (rows[row][..before].sum(run => run.text.char_count()), row)
}

pub fn name_in_notes(frame: Frame) -> Text {
  title = frame.runs()[1].map(run => run.text).join("")
  name = title.split_text("╭ ").last() else panic("there are no notes")
  name.cut_text(" ─").0
}

// The square that the cursor is on at the middle zoom, and the name at the top of the notes.
pub fn place_under_cursor(frame: Frame) -> Place {
  (column, row) = cursor_corner(frame)
  Place { x: column / 2, y: row - 1, name: name_in_notes(frame) }
}

// All that's printed within `reach` squares of the cursor, at the middle zoom.
pub fn around_cursor(frame: Frame, reach: Int) -> Text {
  (column, row) = cursor_corner(frame)
  Sight(frame).lines[row - reach..row + reach + 1]
    .flat_map(line => line[column - 2 * reach..column + 2 * reach + 2].map(char => "{char}"))
    .join("")
}

// One of a square's eight characters.
fn Sight.char(self, x: Int, y: Int, column: Int, row: Int) -> Char {
  if not (0 <= x < 64 and 0 <= y < 40) { return ' ' }
  @lines[1 + 2 * y + row].get(4 * x + column) else ' '
}

pub fn Sight.symbol(self, x: Int, y: Int) -> Char { @char(x, y, 1, 0) }

fn Sight.ground(self, x: Int, y: Int) -> Char { @char(x, y, 3, 1) }

fn Sight.is_water(self, x: Int, y: Int) -> Bool { @ground(x, y) is '~' | '-' | '≈' }

fn Sight.height(self, x: Int, y: Int) -> Int {
  if @is_water(x, y) {
    0
  } else {
    @char(x, y, 2, 1).to_digit(10) else panic("no height is shown")
  }
}

fn Sight.has_stream(self, x: Int, y: Int) -> Bool {
  "●╵╶╰╷│╭├╴╯─┴╮┤┬┼╪╫".char_list().has(@symbol(x, y))
}

// How many roads meet in a square, if that's two or more.
fn Sight.roads(self, x: Int, y: Int) -> Int {
  match @symbol(x, y) {
    '╬' => 4
    '╠' | '╣' | '╦' | '╩' => 3
    '║' | '═' | '╚' | '╔' | '╝' | '╗' | '╪' | '╫' => 2
    else => 0
  }
}

// Follows the arrow that leads out of a square.
fn Sight.downstream(self, x: Int, y: Int) -> (Int, Int)? {
  if @char(x, y, 3, 0) == '→' { return (x + 1, y) }
  if @char(x, y, 1, 1) == '↓' { return (x, y + 1) }
  if @char(x - 1, y, 3, 0) == '←' { return (x - 1, y) }
  if @char(x, y - 1, 1, 1) == '↑' { return (x, y - 1) }
  none
}

fn is_within(place: Place, reach: Int, is_wanted: fn(Int, Int) -> Bool) -> Bool {
  for y in place.y - reach..=place.y + reach {
    for x in place.x - reach..=place.x + reach {
      if is_wanted(x, y) { return true }
    }
  }

  false
}

// The numbers of the customs that a place breaks.
pub fn Sight.judge(self, book: Handbook, place: Place, places: [Place]) -> List<Int> {
  symbol = @symbol(place.x, place.y)
  height = @height(place.x, place.y)
  var checks: List<(Int, Bool)> = match symbol {
    '●' => @stream_checks(place)
    '▓' => [(3, @span(place) <= book.max_span)]
    '⌂' => [(4, @is_well_named(book, place)), (5, @is_well_ranked(place, places))]
    '⊗' => [(6, is_within(place, 1, (x, y) => @has_stream(x, y) or @ground(x, y) == '≈'))]
    '¶' => [(7, is_within(place, 1, (x, y) => book.fork_roads.has(@roads(x, y))))]
    '▲' => [(8, not is_within(place, book.summit_reach, (x, y) => @height(x, y) > height))]
    else => panic("the legend has no {symbol}")
  }

  if symbol is '⌂' | '⊗' | '¶' | '▲' {
    checks.push((9, not is_within(place, 1, (x, y) => @ground(x, y) == 'ψ')))
  }

  checks.filter(((_, is_kept)) => not is_kept).map(((number, _)) => number)
}

fn Sight.stream_checks(self, spring: Place) -> List<(Int, Bool)> {
  var x = spring.x, y = spring.y, has_climbed = false
  while @downstream(x, y) is some((next_x, next_y)) {
    if @height(next_x, next_y) > @height(x, y) { has_climbed = true }
    (x, y) = (next_x, next_y)
  }

  [(1, not has_climbed), (2, @is_water(x, y))]
}

fn Sight.span(self, bridge: Place) -> Int {
  var squares = 1
  for (dx, dy) in [(1, 0), (-1, 0), (0, 1), (0, -1)] {
    var steps = 1
    while @symbol(bridge.x + steps * dx, bridge.y + steps * dy) == '▓' { steps += 1 }
    squares += steps - 1
  }

  squares
}

fn Sight.is_well_named(self, book: Handbook, village: Place) -> Bool {
  name = village.name
  is_within(village, book.name_reach, (x, y) => {
    (name.ends_with("wood") and @ground(x, y) == '♣')
      or (name.ends_with("beck") and @has_stream(x, y))
      or (name.ends_with("bank") and @ground(x, y) == '≈')
      or (name.ends_with("mere") and @ground(x, y) == '-')
      or (name.ends_with("haven") and @ground(x, y) == '~')
      or (name.ends_with("fen") and @ground(x, y) == 'ψ')
      or (name.ends_with("bridge") and @symbol(x, y) == '▓')
      or (name.ends_with("fell") and @height(x, y) >= book.fell_height)
  })
}

fn Sight.is_well_ranked(self, village: Place, places: [Place]) -> Bool {
  (prefix, some(rest)) = village.name.cut(' ') else return true
  older = places.first_where(place => place.name == rest) else return false
  rise = @height(village.x, village.y) - @height(older.x, older.y)
  (prefix == "Upper" and rise > 0) or (prefix == "Nether" and rise < 0)
}
