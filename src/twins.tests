// Tests that nothing gives a fake away but the evidence against it.
//
// Twins are two games whose charts differ in a few squares of ground, so that a feature is a fake
// in one and real in the other. Given the same keys, they have to show the same characters in the
// same colors everywhere but on those squares.
import extra/term_ui as ui
import extra/tui { Frame, Run, Style }
import ./app { App }
import ./chart { Chart, Kind, Square }
import ./customs { Custom }
import ./grades { Grade }
import ./grid { Point }
import ./keyboard { escape, render, type_keys }
import ./puzzle { Fake, Puzzle }
import ./sketches { path, playing, put }
import ./viewport { Zoom }

// This is a fake in the first twin. To keep the count at five, the spare is one in the second.
const subject = Point { x: 32, y: 18 }
const spare = Point { x: 50, y: 30 }

// Every way to be a fake.
const forgeries: List<(Kind, Custom)> = [
  (:stream, :downhill),
  (:stream, :outfall),
  (:bridge, :narrows),
  (:village, :naming),
  (:village, :upper_nether),
  (:village, :firm_ground),
  (:mill, :millrace),
  (:mill, :firm_ground),
  (:inn, :fork),
  (:inn, :firm_ground),
  (:beacon, :summit),
  (:beacon, :firm_ground),
]

const river = Square { ground: :river, height: 0 }

fn near(at: Point, dx: Int, dy: Int) -> Point { Point { x: at.x + dx, y: at.y + dy } }

// Draws a feature with all that its customs ask for, but for the one in `breaking`.
fn draw_subject(edit sheet: Chart, at: Point, root: Str, kind: Kind, breaking: Custom?) {
  var name = "{root} Subject"
  match kind {
    :stream => {
      sheet.lay_stream(path(at.x, at.y, "eeee"))
      if breaking == Custom.downhill { sheet.at(near(at, 2, 0)).height = 3 }
      if breaking != Custom.outfall { sheet.at(near(at, 4, 0)) = river }
    }
    :bridge => {
      for dx in 0..if breaking == Custom.narrows { 3 } else { 2 } {
        sheet.at(near(at, dx, 0)) = river
      }

      sheet.lay_road(path(at.x - 1, at.y, "eeee"))
    }
    :village => {
      name = "Nether {root}wood"
      older = put(edit sheet, at.x - 6, at.y, :village, "{root}wood")
      sheet.at(near(at, -6, 3)).ground = :wood
      if breaking != Custom.upper_nether { sheet.at(older).height = 2 }
      if breaking != Custom.naming { sheet.at(near(at, 0, 3)).ground = :wood }

      // A name keeps off a marsh, so this road keeps it off that square in both twins.
      sheet.lay_road(path(at.x + 1, at.y + 1, "e"))
    }
    :mill => if breaking != Custom.millrace { sheet.at(near(at, 0, 1)) = river }
    :inn => {
      sheet.lay_road(path(at.x - 1, at.y + 1, "ee"))
      if breaking != Custom.fork { sheet.lay_road(path(at.x, at.y + 1, "s")) }
    }
    :beacon => if breaking == Custom.summit { sheet.at(near(at, 3, 0)).height = 2 }
  }

  if breaking == Custom.firm_ground { sheet.at(near(at, 1, 1)).ground = :marsh }
  _ = put(edit sheet, at.x, at.y, kind, name)
}

// Both twins have these four fakes, which can be exposed without telling them apart.
fn common_fakes() -> List<Fake> {
  List.filled_by(4, n => Fake { at: Point { x: 10 + 14 * n, y: 12 }, custom: :millrace })
}

fn twin(forgery: (Kind, Custom), grade: Grade, is_forged: Bool) -> App {
  (kind, custom) = forgery
  var sheet = Chart(), fakes = common_fakes()
  for n, fake in fakes { _ = put(edit sheet, fake.at.x, fake.at.y, :mill, "Mill {n}") }

  // An apprentice is told which customs are broken, so her spare breaks the same one.
  (spare_kind, spare_custom) = if grade is :apprentice {
    forgery
  } else {
    (Kind.mill, Custom.millrace)
  }

  draw_subject(edit sheet, subject, "Ash", kind, if is_forged { custom } else { none })
  draw_subject(edit sheet, spare, "Elm", spare_kind, if is_forged { none } else { spare_custom })
  fakes.push(
    if is_forged { Fake { at: subject, custom } } else { Fake { at: spare, custom: spare_custom } }
  )
  playing(sheet, fakes, grade)
}

type Twins { forged: App, honest: App, evidence: List<Point> }

// They begin with the cursor on the subject.
fn Twins.new(forgery: (Kind, Custom), grade: Grade, exposed: Int, zoom: Zoom) -> Twins {
  var games = [twin(forgery, grade, is_forged: true), twin(forgery, grade, is_forged: false)]
  for edit state in games {
    for fake in common_fakes()[..exposed] { _ = state.game.accuse(fake.at, fake.custom) }
    (state.viewport.cursor, state.viewport.zoom) = (subject, zoom)
  }

  evidence = grid.all_points().filter(at => games[0].sheet().at(at) != games[1].sheet().at(at))
  expect evidence.size <= (if grade is :apprentice { 4 } else { 3 }) and not evidence.has(subject)
  Twins { forged: games[0], honest: games[1], evidence }
}

// The screen, with the squares of evidence blotted out.
fn Twins.blot(self, take frame: Frame, state: App) -> List<List<Run>> {
  if state.mode is :reading { return frame.runs() }
  has_notes = frame.text().lines()[1].ends_with("╮")
  (columns, rows) = (frame.columns - if has_notes { 30 } else { 0 }, frame.rows - 3)
  layout = state.viewport.layout(columns, rows)
  for at in @evidence {
    (left, top) = layout.corner(at)
    for row in max(top, 0)..min(top + max(layout.zoom.scale / 2, 1), rows) {
      for column in left..min(left + layout.zoom.scale, columns) {
        frame.put(column, 1 + row, " ", Style {})
      }
    }
  }

  // The notes begin with the ground and height of the square under the cursor.
  if has_notes and @evidence.has(state.viewport.cursor) {
    frame.put(columns, 2, " ".repeat(30), Style {})
  }

  frame.runs()
}

fn Twins.expect_alike(edit self, key: Str, size: (Int, Int)) {
  (forged, honest) = (type_keys(edit @forged, key, size), type_keys(edit @honest, key, size))
  expect @blot(forged, @forged) == @blot(honest, @honest)
}

fn expect_alike_throughout(take twins: Twins, broken: Custom, size: (Int, Int)) {
  // She looks at it, flags it, picks each custom in turn and thinks again. Then she opens each
  // dialog, and goes once round the tour each way.
  twins.expect_alike("", size)
  for key in "f123456789jk{escape}cngnbb\t\t\t\t\t\t\tppppppp".chars {
    twins.expect_alike("{key}", size)
  }

  // She accuses it of each custom that it keeps, twice over.
  expect twins.forged.viewport.cursor == twins.honest.viewport.cursor
  (twins.forged.viewport.cursor, twins.honest.viewport.cursor) = (subject, subject)
  for custom in customs.binding(twins.forged.sheet(), subject).filter(custom => custom != broken) {
    for _ in 0..2 { twins.expect_alike("f{Int(custom) + 1}\r", size) }
  }

  // She ticks it and takes that back. Then she ticks everything, and begins to quit.
  for key in " u       q".chars { twins.expect_alike("{key}", size) }
  expect twins.forged.game.standing() is :playing
}

test "a fake looks like its real twin in the notes, the charges, the notices and the tour" {
  set_time_limit(120s)
  forgery = each(forgeries)
  (exposed, size) = each((0, (80, 24)), (1, (120, 30)), (4, (80, 24)))
  expect_alike_throughout(Twins(forgery, :journeyman, exposed, each(Zoom.all)), forgery.1, size)
}

test "an apprentice's stars and Tab don't tell a fake from its real twin" {
  set_time_limit(120s)
  forgery = each(forgeries)
  expect_alike_throughout(Twins(forgery, :apprentice, each(0, 4), :middle), forgery.1, (80, 24))
}

// Whether the player has done something that rightly tells the twins apart.
fn Twins.have_parted(self) -> Bool {
  @forged.game.standing() is not :playing
    or @forged.game.is_exposed(subject)
    or @honest.game.is_exposed(spare)
    // Where a stream or a bridge ends is the evidence itself.
    or @forged.selected() != @honest.selected() and @evidence.has(@forged.viewport.cursor)
}

type Choices = List<u8> where it.size <= 30

test "no keys can tell a fake from its real twin" (
  which: u8,
  grade: Grade,
  exposed: u8,
  zoom: Zoom,
  choices: Choices,
) {
  set_time_limit(120s)
  var twins = Twins(forgeries[which % forgeries.size], grade, exposed % 5, zoom)
  var first = ui.Session.new((80, 24)), second = ui.Session.new((80, 24))
  _ = render(edit first, edit twins.forged)
  _ = render(edit second, edit twins.honest)
  for choice in choices {
    events = first.active_events()
    expect events == second.active_events()
    first.send_event(events[choice % events.size])
    second.send_event(events[choice % events.size])
    (forged, honest) =
      (render(edit first, edit twins.forged), render(edit second, edit twins.honest))
    if first.has_quit() or twins.have_parted() { return }

    // From the list of grades, each twin is dealt a random sheet of its own.
    if twins.forged.sheet_number != 0 and twins.honest.sheet_number != 0 { return }
    expect twins.blot(forged, twins.forged) == twins.blot(honest, twins.honest)
  }
}

test "the twins cover every custom, with every kind of feature that it binds" {
  (kind, custom) = (each(Kind.all), each(Custom.all))
  expect forgeries.has((kind, custom)) == customs.can_bind(custom, kind)
}
