// The field notes beside the map, about the square under the cursor.
import extra/term_ui as ui
import extra/tui { Style }
import ./chart { Chart }
import ./customs { Custom }
import ./grid { Point }
import ./handbook
import ./names

// These come from the chart and the stars alone, so they can't tell a fake from a real feature.
pub fn show(sheet: Chart, cursor: Point, selected: Point?, starred: [Custom]) {
  ui.label(describe_square(sheet, cursor), style: ui.theme().muted)
  at = selected else {
    ui.label("")
    return handbook.legend()
  }

  feature = sheet.feature(at)
  for custom in customs.binding(sheet, at) {
    ui.label("")
    show_custom(custom, starred)
    if custom is :naming and names.ending_of(feature.name) is some(ending) {
      ui.label(handbook.meaning(ending), style: Style { color: :cyan })
    }
  }
}

// The notes on a fake that's been revealed.
pub fn show_fake(custom: Custom, explanation: Str, starred: [Custom]) {
  ui.label("A fake!", style: Style { color: :red, bold: true })
  ui.label("")
  show_custom(custom, starred)
  ui.label("")
  ui.text(explanation, style: Style { color: :yellow })
}

// The list that the player picks a custom from.
pub fn show_charges(charges: [Custom], chosen: Custom, starred: [Custom]) {
  ui.text("Which does it break?")
  ui.label("")
  for custom in Custom.all {
    ui.label(handbook.starred_heading(custom, starred), style: Style {
      reverse: custom == chosen,
      dim: not charges.has(custom),
    })
  }

  ui.label("")
  ui.text(handbook.wording(chosen))
}

fn show_custom(custom: Custom, starred: [Custom]) {
  ui.label(handbook.starred_heading(custom, starred), style: Style { bold: true })
  ui.text(handbook.wording(custom))
}

pub fn title(sheet: Chart, selected: Point?) -> Text {
  at = selected else return "Legend"
  sheet.feature(at).name
}

fn describe_square(sheet: Chart, point: Point) -> Text {
  square = sheet.at(point)
  if square.ground.is_water {
    square.ground.name
  } else {
    "{square.ground.name}, height {square.height}"
  }
}
