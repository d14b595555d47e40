// What the screen shows, and which key does what.
//
// A key only calls a method of App, and app.stet decides what comes of it. The one field that's
// changed from here is the handbook's page, which the widget for its tabs has to edit.
import extra/term_ui as ui
import extra/tui { Key, Run, Style }
import ./app { App, Question, Tone }
import ./customs { Custom }
import ./drawing
import ./grades { Grade }
import ./grid { Direction, Point }
import ./handbook
import ./notes
import ./puzzle { fake_count }

const long_stride = 5
const notes_width = 30

// This runs again after every key, so the state may change only inside a handler.
pub fn show(edit state: App) {
  title_bar(state)
  match state.mode {
    :exploring => explore(edit state)
    :reading => read_handbook(edit state)
    :accusing(_) => pick_custom(edit state)
    :choosing(choice) => pick_grade(edit state, choice.grade)
    :confirming(question) => confirm(edit state, question)
    :reporting => report(edit state)
  }

  quit_key(edit state)
  ui.key_help()
}

fn quit_key(edit state: App) {
  if ui.is_pressed(:char('q'), help: "quit") and state.quit_or_ask() is :quit { ui.quit() }
}

fn title_bar(state: App) {
  ui.row(() => {
    ui.styled_text(
      [
        Run { text: "The Village That Isn't", style: Style { bold: true } },
        Run { text: " · Sheet {state.sheet_number} · {state.game.grade.name}" },
      ],
      wraps: false,
      width: :fill,
    )
    ui.label("Exposed {state.game.exposed.size}/{fake_count}  ", style: tone_style(:good))
    ui.label(
      "Wrong {state.game.mistakes.size}/{state.game.grade.mistake_limit}",
      style: tone_style(if state.game.mistakes.is_empty() { :plain } else { :bad }),
    )
  })
}

table tone_style(tone: Tone) -> Style {
  :plain => Style {}
  :good  => Style { color: :green, bold: true }
  :bad   => Style { color: :red, bold: true }
}

fn explore(edit state: App) {
  map_and_notes(state)
  if ui.is_pressed(:tab, help: "next") or ui.is_pressed(:char('n')) {
    state.visit(is_forward: true)
  }

  if ui.is_pressed(:tab, mods: :shift) or ui.is_pressed(:char('p')) {
    state.visit(is_forward: false)
  }

  viewport_keys(edit state)
  if state.game.standing() is :playing {
    survey_keys(edit state)
  } else {
    new_sheet_key(edit state)
  }

  if ui.is_pressed(:char('u')) { state.take_back() }
  grade_key(edit state)
  if ui.is_pressed(:char('b'), help: "handbook") or ui.is_pressed(:char('?')) {
    state.open_handbook()
  }
}

fn survey_keys(edit state: App) {
  if ui.is_pressed(:char(' '), help: "tick") { state.tick() }
  if ui.is_pressed(:char('c')) { state.ask(:clear_ticks) }
  if ui.is_pressed(:char('f'), help: "flag") { state.flag() }
  if ui.is_pressed(:char('g')) { state.ask(:give_up) }
}

fn new_sheet_key(edit state: App) {
  if ui.is_pressed(:char('r'), help: "new sheet") { state.deal_or_ask(state.game.grade) }
}

fn grade_key(edit state: App) {
  if ui.is_pressed(:char('d'), help: "grade") { state.list_grades() }
}

fn pick_grade(edit state: App, picked: Grade) {
  map_and_notes(state)
  ui.dialog("grades", "Choose a grade", width: :fixed(78), gap: 1, () => {
    ui.column(() => for grade in Grade.all { show_grade(grade, is_picked: grade == picked) })
    choice_arrows(edit state)
    for grade in Grade.all {
      if is_number_pressed(Int(grade)) { state.choose_grade(grade) }
    }

    if ui.is_pressed(:enter, help: "new sheet") { state.deal_or_ask(picked) }
    if ui.is_pressed(:escape, help: "go back") { state.close() }
    quit_key(edit state)
    ui.key_help()
  })
}

fn show_grade(grade: Grade, is_picked: Bool) {
  heading = "{if is_picked { ">" } else { " " }} {Int(grade) + 1} {grade.name.pad_end(10)}"
  ui.label("{heading}  {grade.meaning}. {grade.mistake_limit} mistakes lose.", style: Style {
    reverse: is_picked,
  })
}

// The list of customs and the list of grades both move by these keys.
fn choice_arrows(edit state: App) {
  if ui.is_pressed(:down, help: "choose") or ui.is_pressed(:char('j')) {
    state.move_choice(is_forward: true)
  }

  if ui.is_pressed(:up) or ui.is_pressed(:char('k')) { state.move_choice(is_forward: false) }
}

// Whether she has pressed the number of the entry at this position in a list, whose first is key 1.
fn is_number_pressed(position: Int) -> Bool { ui.is_pressed(:char(Char(u8('1' + position)))) }

fn confirm(edit state: App, question: Question) {
  map_and_notes(state)
  wording = match question {
    :clear_ticks => "Clear every tick?"
    :give_up => "Give up, and see the fakes?"
    :quit => "Quit, and lose this survey?"
    :deal(_) => "Deal, and lose this survey?"
  }

  ui.dialog("confirm", wording, width: :fixed(36), () => {
    if ui.is_pressed(:char('y'), help: "yes") and state.answer_yes() is :quit { ui.quit() }
    if ui.is_pressed(:char('n'), help: "no") or ui.is_pressed(:escape) { state.close() }
    ui.key_help()
  })
}

fn report(edit state: App) {
  map_and_notes(state)
  has_won = state.game.standing() is :won
  ui.dialog("report", "Your {state.game.grade.name}'s report", width: :fixed(60), gap: 1, () => {
    if has_won {
      ui.text("You've exposed every fake. The map is true at last.", style: tone_style(:good))
    } else {
      ui.text("The survey is over, and the forger has won.", style: tone_style(:bad))
    }

    ui.column(
      () => for fake in state.game.revealed() {
        outcome = if state.game.is_exposed(fake.at) { "exposed" } else { "missed" }
        name = state.sheet().feature(fake.at).name
        ui.label("{outcome.pad_end(8)}{name.pad_end(22)}{handbook.heading(fake.custom)}")
      }
    )

    if ui.is_pressed(:enter, help: "see them on the map") or ui.is_pressed(:escape) {
      state.close()
    }

    new_sheet_key(edit state)
    grade_key(edit state)
    quit_key(edit state)
    ui.key_help()
  })
}

fn pick_custom(edit state: App) {
  map_and_notes(state)
  choice_arrows(edit state)
  for custom in Custom.all {
    if is_number_pressed(Int(custom)) { state.choose_custom(custom) }
  }

  if ui.is_pressed(:enter, help: "accuse") { state.accuse() }
  if ui.is_pressed(:escape, help: "think again") { state.close() }
}

fn map_and_notes(state: App) {
  selected = state.selected()
  ui.with_size((columns, _) => ui.row(height: :fill, () => {
    ui.canvas(
      (edit frame) => drawing.draw(
        edit frame,
        state.sheet(),
        state.viewport,
        selected,
        state.marks(),
      )
    )

    // The far zoom is for seeing the whole sheet, so the notes make way if they have to.
    is_in_the_way = state.viewport.zoom is :far and columns < grid.columns + notes_width
    if is_in_the_way and state.mode is :exploring { return }
    title = notes.title(state.sheet(), selected)
    ui.panel(title, width: :fixed(notes_width), padding: (1, 0), () => side_panel(state, selected))
  }))

  if state.notice is some(notice) {
    ui.label(notice.text, style: tone_style(notice.tone))
  } else {
    ui.label("")
  }
}

fn side_panel(state: App, selected: Point?) {
  starred = state.game.starred()
  if state.mode is :accusing(accusation) {
    notes.show_charges(customs.binding(state.sheet(), accusation.at), accusation.custom, starred)
  } else if state.game.revealed().first_where(fake => fake.at == selected) is some(fake) {
    explanation = state.game.explanation(fake) else panic("it has been revealed")
    notes.show_fake(fake.custom, explanation, starred)
  } else {
    notes.show(state.sheet(), state.viewport.cursor, selected, starred)
  }
}

fn read_handbook(edit state: App) {
  handbook.show(edit state.handbook_page, state.game.grade, state.game.starred())
  if ui.is_pressed(:enter, help: "to the map")
      or ui.is_pressed(:escape)
      or ui.is_pressed(:char('b'))
      or ui.is_pressed(:char('?')) {
    state.close()
  }
}

// The arrow, the letter and the capital that move the cursor each way.
table pan_keys(direction: Direction) -> (Key, Char, Char) {
  :north => (:up, 'k', 'K')
  :east  => (:right, 'l', 'L')
  :south => (:down, 'j', 'J')
  :west  => (:left, 'h', 'H')
}

fn viewport_keys(edit state: App) {
  for direction in Direction.all {
    (arrow, letter, capital) = pan_keys(direction)
    if ui.is_pressed(arrow) or ui.is_pressed(:char(letter)) { state.pan(direction, 1) }
    if ui.is_pressed(arrow, mods: :shift) or ui.is_pressed(:char(capital)) {
      state.pan(direction, long_stride)
    }
  }

  if ui.is_pressed(:char('+'), help: "zoom in") or ui.is_pressed(:char('=')) { state.zoom_in() }
  if ui.is_pressed(:char('-'), help: "zoom out") { state.zoom_out() }
}
