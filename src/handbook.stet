// The surveyor's handbook: the customs in words, the legend, and how to play.
import extra/term_ui as ui
import extra/tui { Run, Style }
import ./chart { Ground, Kind, Square }
import ./customs { Custom }
import ./glyphs { Glyph }
import ./grades { Grade }
import ./names { Ending }
import ./palette

// These words have to say just what customs.stet tests.
table entry(custom: Custom) -> (Str, Str) {
  :downhill     => ("Streams run downhill", "A stream may run level, but it never climbs.")
  :outfall      => ("Streams reach water", "A stream, or one that it joins, runs into a river, a lake or the sea.")
  :narrows      => ("Bridges seek narrows", "A bridge spans no more than 2 squares of river.")
  :naming       => ("Names tell the truth", "A village's ending names what's within 3 squares.")
  :upper_nether => ("Upper and Nether", "Upper X stands higher than the village X, and Nether X lower.")
  :millrace     => ("Mills need water", "A mill touches a stream or a river. A lake or the sea won't do.")
  :fork         => ("Inns wait at forks", "An inn touches a square where 3 or 4 roads meet.")
  :summit       => ("Beacons crown hills", "No land within 3 squares of a beacon is higher.")
  :firm_ground  => ("Builders shun marsh", "No village, mill, inn or beacon touches a marsh.")
}

// A custom's number is also the key that picks it.
pub fn heading(custom: Custom) -> Text { "{Int(custom) + 1} {entry(custom).0}" }

pub fn starred_heading(custom: Custom, starred: [Custom]) -> Text {
  heading(custom) + if starred.has(custom) { "*" } else { "" }
}

pub fn wording(custom: Custom) -> Text { entry(custom).1 }

pub fn meaning(ending: Ending) -> Text { "-{ending.name}: {ending.landmark}" }

const bold = Style { bold: true }

const page_titles = ["Your commission", "Customs", "Legend"]

fn commission(grade: Grade) -> List<Text> {
  [
    "A rival has planted five false features on this map, to catch anyone who copies it. At least "
      + "one is a village. They're drawn like everything else, but each breaks exactly one custom "
      + "of the country, and every real feature keeps them all.",
    "Visit the streams, bridges, villages, mills, inns and beacons, and zoom in to read each "
      + "square's height. When you're sure of a fake, flag it and pick the custom that it breaks. "
      + "Your {grade.last_mistake} wrong accusation ends the survey.",
  ]
}

const keys = [
  ("arrows, hjkl", "move, or with Shift, move five squares"),
  ("+ -", "zoom in and out"),
  ("Tab, Shift-Tab", "go to the next feature, or the one before (also n and p)"),
  ("Space, c", "tick a feature so that Tab skips it, or clear every tick"),
  ("u", "take back your last step, but never an accusation"),
  ("f", "flag the feature under the cursor as a fake"),
  ("g", "give up, and see the fakes"),
  ("d", "choose a grade, and deal a new sheet"),
  ("b, ?", "open or close this handbook"),
]

// Shows the handbook, open at `page`.
pub fn show(edit page: Size, grade: Grade, starred: [Custom]) {
  ui.panel("The Surveyor's Handbook", height: :fill, padding: (1, 0), () => {
    ui.tabs("pages", page_titles, edit page, takes_focus: false)
    if ui.is_pressed(:tab, help: "next page") { page = (page + 1) % page_titles.size }
    ui.separator()
    scrolling("page {page}", () => match page {
      0 => commission_page(grade)
      1 => customs_page(grade, starred)
      else => legend_page()
    })
  })
}

// Shows a page, which takes the keys that scroll it only if it's longer than the room that it has.
fn scrolling(name: Str, content: fn()) {
  ui.with_size((_, room) => ui.scroll(name, takes_focus: false, () => {
    ui.with_size(height: :fit, (_, length) => {
      content()
      if length > room { scroll_keys(name) }
    })
  }))
}

// Page Up and Page Down come with `ui.scroll`.
fn scroll_keys(name: Str) {
  if ui.is_pressed(:down, help: "scroll") or ui.is_pressed(:char('j')) { ui.scroll_by(name, 1) }
  if ui.is_pressed(:up) or ui.is_pressed(:char('k')) { ui.scroll_by(name, -1) }
}

fn commission_page(grade: Grade) {
  for paragraph in commission(grade) {
    ui.text(paragraph)
    ui.label("")
  }

  for (key, action) in keys {
    ui.styled_text([Run { text: key.pad_end(16), style: bold }, Run { text: action }])
  }
}

fn customs_page(grade: Grade, starred: [Custom]) {
  for custom in Custom.all {
    ui.row(() => {
      ui.label(starred_heading(custom, starred), style: bold, width: :fixed(24))
      ui.column(width: :fill, () => {
        ui.text(wording(custom))
        if custom is :naming { endings() }
      })
    })
  }

  ui.text(
    "A diagonal step counts as one square, so eight squares touch each one.",
    style: ui.theme().muted,
  )
  if grade is :apprentice {
    ui.text("A * marks a custom that a hidden fake breaks. Tab skips what no * binds.")
  }
}

fn endings() {
  for pair in Ending.all.chunks(2) {
    ui.label(pair.map(ending => meaning(ending).pad_end(26)).join(""), style: Style {
      color: :cyan,
    })
  }
}

fn legend_page() {
  ui.column(gap: 1, () => {
    legend()
    ui.text(
      "Up close, each square of land shows its height, and arrows show which way a stream flows. "
        + "On a feature, the squares that its customs ask about keep their color, and the rest fade."
    )
  })
}

pub fn legend() {
  ui.column(() => {
    features = Kind.all.map(kind => {
      sample(glyphs.symbol(kind), :field, if kind is :stream { "spring" } else { kind.name })
    })

    lines = [
      sample(glyphs.stream_glyph("─"), :field, "stream"),
      sample(glyphs.road_glyph("═"), :field, "road"),
      sample(glyphs.road_glyph("╦"), :field, "fork"),
      sample(glyphs.road_glyph("╪"), :field, "ford"),
    ]
    grounds = Ground.all.map(ground => sample(glyphs.texture(ground), ground, ground.name))
    for pair in (features + lines + grounds).chunks(2) {
      ui.styled_text(pair.join([]), wraps: false)
    }

    ui.label("")
    height_scale()
  })
}

fn sample(glyph: Glyph, ground: Ground, name: Str) -> List<Run> {
  [
    Run { text: " {glyph.text} ", style: glyph.on(palette.wash(Square { ground, height: 3 })) },
    Run { text: " {name.pad_end(9)}" },
  ]
}

fn height_scale() {
  var runs: List<Run> = [Run { text: "height " }]
  for height in 1..=9 {
    wash = palette.wash(Square { height })
    runs.push(Run {
      text: "{height} ",
      style: Style { color: palette.ink.color(), background: wash.color() },
    })
  }

  ui.styled_text(runs, wraps: false)
}
