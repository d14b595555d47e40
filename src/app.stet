// The state of the interface, and what the player can do to it.
//
// Each thing that she can do is a method here, which decides what changes and whether to ask her
// first. This module knows nothing of keys or of the screen's layout, which are in view.stet.
import ./chart { Chart }
import ./customs { Custom }
import ./drawing { Mark }
import ./game { Accusation, Game, Verdict }
import ./grades { Grade }
import ./grid { Direction, Point }
import ./rulebook
import ./viewport { Viewport }

pub type Mode =
  | exploring
  | reading
  | accusing(Accusation)
  | choosing(GradeChoice)
  | confirming(Question)
  | reporting

// The grade that's picked in the list, and where the list was opened.
pub data GradeChoice { grade: Grade, is_from_report: Bool }

// What she's asked to confirm, since it would throw away work.
pub type Question = clear_ticks | give_up | quit | deal(Grade)

// What the program is to do next. Only the view can end it.
pub type Next = carry_on | quit

// A line under the map, until the player moves on.
pub data Notice { text: Text, tone: Tone = :plain }

pub type Tone = plain | good | bad

// What can be taken back. Accusing and giving up can't be, or a wrong guess would cost nothing.
pub type Action = tick(Point) | untick(Point) | clear_ticks

// Something that the player did, with her ticks and her cursor as they were just before. Every key
// copies the App, so the ticks are frozen, which lets the copies share them.
pub data Step { action: Action, ticked: Frozen<Set<Point>>, cursor: Point }

pub data App {
  sheet_number: u64,
  game: Game,
  viewport: Viewport = Viewport {},
  mode: Mode = :exploring,
  notice: Notice? = none,
  // The features that the player has checked and believes in. This is only her own reminder.
  ticked: Set<Point> = Set(),
  // What she can still take back on this sheet, oldest first.
  steps: List<Step> = [],
  handbook_page: Size = 0,
}

pub fn App.new(sheet_number: u64, grade: Grade = :journeyman) -> App {
  App { sheet_number, game: Game.deal(sheet_number, grade) }
}

// A random number is kept short, so that it's easy to pass on to a friend.
pub fn random_sheet_number() -> u64 { u64(1 + Random.below(999_999)) }

pub fn App.sheet(self) -> read Chart { @game.sheet() }

// A notice stays only until the cursor moves.
pub fn App.pan(edit self, direction: Direction, squares: Int) {
  before = @viewport.cursor
  @viewport.pan(direction, squares)
  if @viewport.cursor != before { @notice = none }
}

pub fn App.zoom_in(edit self) { @viewport.zoom_in() }

pub fn App.zoom_out(edit self) { @viewport.zoom_out() }

pub fn App.open_handbook(edit self) { @mode = :reading }

// Closes whatever is open, without doing what it offered.
pub fn App.close(edit self) {
  closed = replace(edit @mode, :exploring)
  match closed {
    :accusing(_) => @notice = none
    :choosing(choice) => if choice.is_from_report { @mode = :reporting }
    :reporting => @visit(is_forward: true)  // This shows her the first of the fakes.
    :exploring | :reading | :confirming(_) => {}
  }
}

// Moves the cursor to the next feature of the tour, or to the one before. If there's none left,
// it says so.
pub fn App.visit(edit self, is_forward: Bool = true) {
  var stops = @tour_stops().sorted_by(at => tour_order(at))
  if not is_forward { stops.reverse() }
  here = tour_order(@viewport.cursor)
  ahead =
    stops.first_where(at => if is_forward { tour_order(at) > here } else { tour_order(at) < here })
  if (ahead else stops.first()) is some(stop) {
    (@viewport.cursor, @notice) = (stop, none)
  } else {
    @notice = Notice {
      text: if @game.grade is :apprentice {
        "You've ticked everything starred, so you've ticked a fake. c clears the ticks."
      } else {
        "You've ticked everything, so you've ticked a fake. Press c to clear the ticks."
      },
    }
  }
}

// The tour skips what's been dealt with, and an apprentice's skips what no starred custom binds. At
// the end, it goes round the fakes.
fn App.tour_stops(self) -> List<Point> {
  // It goes only by what she can see, so it can't tell a fake from its real twin.
  claim if @game.standing() is :playing {
    every at: Point {
      result.has(at)
        == (@sheet().at(at).feature is not none
          and not @ticked.has(at)
          and not @game.is_exposed(at)
          and if @game.grade is :apprentice {
            any custom in @game.starred() { rulebook.is_bound(@sheet(), at, custom) }
          })
    }
  }

  // It never skips a fake, unless she has ticked or exposed it.
  claim every at: Point, custom: Custom {
    if customs.breaks(@sheet(), at, custom) {
      result.has(at) or @ticked.has(at) or @game.is_exposed(at)
    }
  }

  if @game.standing() is not :playing { return @game.revealed().map(fake => fake.at) }
  starred = @game.starred()
  @sheet()
    .features()
    .map(((at, _)) => at)
    .filter(at => {
      @game.grade is not :apprentice or starred.any(custom => customs.applies(@sheet(), at, custom))
    })
    .filter(at => not @ticked.has(at) and not @game.is_exposed(at))
}

// The tour snakes across the sheet in bands, so that each stop is near the last.
fn tour_order(at: Point) -> (Int, Int, Int) {
  band = at.y / 10
  (band, if band % 2 == 0 { at.x } else { -at.x }, at.y)
}

// Where the feature under the cursor is kept. The notes, the map and the keys all go by this.
pub fn App.selected(self) -> Point? {
  spec here = @sheet().features_through(@viewport.cursor)
  claim if result is some(at) { here.has(at) } else { here.is_empty() }

  // A revealed fake is never selected on a square that anything real runs through.
  claim if @game.revealed().any(fake => fake.at == result) {
    every at in here {
      any custom: Custom { customs.breaks(@sheet(), at, custom) }
    }
  }

  @sheet().feature_through(@viewport.cursor, @game.revealed().map(fake => fake.at))
}

// Ticks the feature under the cursor and goes on to the next, or takes its tick away.
pub fn App.tick(edit self) {
  spec before = old self
  claim if before.selected() is some(at) {
    @ticked.has(at) != before.ticked.has(at)
      and @is_one_step_after(before, if before.ticked.has(at) { :untick(at) } else { :tick(at) })
  } else {
    identical(self, before)
  }

  at = @selected() else return
  if @ticked.has(at) {
    @begin_step(:untick(at))
    @ticked.retain(other => other != at)
    @notice = none
  } else {
    @begin_step(:tick(at))
    @ticked.add(at)
    @viewport.cursor = at
    @visit(is_forward: true)
  }
}

pub fn App.clear_ticks(edit self) {
  spec before = old self
  claim @ticked.is_empty()
  claim if before.ticked.is_empty() {
    identical(@steps, before.steps)
  } else {
    @is_one_step_after(before, :clear_ticks)
  }

  if not @ticked.is_empty() { @begin_step(:clear_ticks) }
  (@ticked, @mode, @notice) = (Set(), :exploring, none)
}

fn App.begin_step(edit self, action: Action) {
  @steps.push(Step { action, ticked: Frozen.of(@ticked), cursor: @viewport.cursor })
}

// The earlier steps are all kept, and the new one has the ticks and the cursor from `before`.
spec fn App.is_one_step_after(self, before: App, action: Action) -> Bool {
  identical(
    @steps,
    before.steps
      + [Step { action, ticked: Frozen.of(before.ticked), cursor: before.viewport.cursor }],
  )
}

// Takes back the last step, and says what it was.
pub fn App.take_back(edit self) {
  spec before = old self
  claim if before.steps.last() is some(step) {
    identical(@ticked, step.ticked.value)
      and @viewport.cursor == step.cursor
      and identical(@steps, before.steps[..before.steps.size - 1])
  } else {
    identical(self, App { ..before, notice: @notice })
  }

  // It never hides a fake, forgives a mistake or reopens a game, and it leaves the zoom alone.
  claim identical(@game, before.game) and @viewport.zoom == before.viewport.zoom

  step = @steps.pop() else {
    @notice = Notice { text: "There's nothing to take back." }
    return
  }

  (@ticked, @viewport.cursor) = (step.ticked.value, step.cursor)
  @notice = Notice {
    text: match step.action {
      :tick(at) => "Took back ticking {@sheet().feature(at).name}."
      :untick(at) => "Took back unticking {@sheet().feature(at).name}."
      :clear_ticks => "Took back clearing the ticks."
    },
  }
}

// What's been penciled on the map.
pub fn App.marks(self) -> Map<Point, Mark> {
  var marks = Map<Point, Mark>()
  for at in @ticked { marks[at] = :ticked }
  for fake in @game.revealed() {
    marks[fake.at] = if @game.is_exposed(fake.at) { :exposed } else { :missed }
  }

  marks
}

// Begins an accusation against the feature under the cursor.
pub fn App.flag(edit self) {
  at = @selected() else {
    @notice = Notice { text: "There's nothing to flag here. Tab goes to the next feature." }
    return
  }

  if @game.is_exposed(at) {
    @notice = notice_of(:already_exposed, @sheet().feature(at).name)
    return
  }

  @notice = none
  @mode = :accusing(Accusation { at, custom: customs.binding(@sheet(), at)[0] })
}

pub fn App.choose_custom(edit self, custom: Custom) {
  // Whichever custom she picks is the one that she'll accuse it of.
  claim if old @mode is :accusing(flagged) {
    @mode == Mode.accusing(Accusation { at: flagged.at, custom })
  }

  :accusing(Accusation { at, .. }) = @mode else return
  @mode = :accusing(Accusation { at, custom })
  @notice = if customs.binding(@sheet(), at).has(custom) {
    none
  } else {
    notice_of(:not_bound, @sheet().feature(at).name)
  }
}

pub fn App.accuse(edit self) {
  // It's the feature that she flagged that's judged, by the custom that she picked.
  spec before = old @game
  claim if old @mode is :accusing(made)
      and before.standing() is :playing
      and not before.is_exposed(made.at) {
    if customs.breaks(before.sheet(), made.at, made.custom) {
      @game.is_exposed(made.at) and @game.mistakes == before.mistakes
    } else {
      @game.exposed == before.exposed
        and if customs.applies(before.sheet(), made.at, made.custom) {
          @game.mistakes.has(made)
        } else {
          @game.mistakes == before.mistakes
        }
    }
  } else {
    identical(@game, before)
  }

  :accusing(accusation) = @mode else return
  verdict = @game.accuse(accusation.at, accusation.custom)
  @notice = notice_of(verdict, @sheet().feature(accusation.at).name)
  @mode = if @game.standing() is :playing { :exploring } else { :reporting }

  // An exposed stream loses the water that it shares, so its explanation is shown at its spring.
  if verdict is :upheld and @sheet().features_through(@viewport.cursor).size > 1 {
    @viewport.cursor = accusation.at
  }
}

pub fn App.give_up(edit self) {
  @game.give_up()
  (@mode, @notice) = (:reporting, none)
}

pub fn App.list_grades(edit self) {
  @mode = :choosing(GradeChoice { grade: @game.grade, is_from_report: @mode is :reporting })
}

pub fn App.choose_grade(edit self, grade: Grade) {
  :choosing(choice) = @mode else return
  @mode = :choosing(GradeChoice { ..choice, grade })
}

// Moves to the next entry of the list that's open, or to the one before. In the list of customs, it
// skips those that don't bind the feature.
pub fn App.move_choice(edit self, is_forward: Bool) {
  match @mode {
    :accusing(Accusation { at, custom }) => {
      stops = customs.binding(@sheet(), at).map(stop => Int(stop))
      @choose_custom(Custom.all[next_stop(stops, Int(custom), is_forward)])
    }
    :choosing(GradeChoice { grade, .. }) => {
      stops = Grade.all.map(stop => Int(stop))
      @choose_grade(Grade.all[next_stop(stops, Int(grade), is_forward)])
    }
    :exploring | :reading | :confirming(_) | :reporting => {}
  }
}

// The next of these positions in a list that goes round. `from` needn't be one of them.
fn next_stop(stops: [Int], from: Int, is_forward: Bool) -> Int {
  if is_forward {
    stops.first_where(stop => stop > from) else stops[0]
  } else {
    stops.last_where(stop => stop < from) else stops[stops.size - 1]
  }
}

pub fn App.ask(edit self, question: Question) { @mode = :confirming(question) }

// Does what she has just been asked about.
pub fn App.answer_yes(edit self) -> Next {
  :confirming(question) = @mode else return :carry_on
  match question {
    :clear_ticks => @clear_ticks()
    :give_up => @give_up()
    :quit => return :quit
    :deal(grade) => @deal_or_ask(grade)
  }

  :carry_on
}

// Quits, unless there's work to lose.
pub fn App.quit_or_ask(edit self) -> Next {
  spec before = old self
  claim (result is :quit) == not before.has_work_to_lose()
  claim if result is :carry_on { identical(self, App { ..before, mode: :confirming(:quit) }) }

  if not @is_under_way() { return :quit }
  @ask(:quit)
  :carry_on
}

// Deals a random sheet at this grade, unless there's work to lose and she has yet to be asked.
pub fn App.deal_or_ask(edit self, grade: Grade) {
  spec before = old self
  claim if before.has_work_to_lose() and before.mode != Mode.confirming(:deal(grade)) {
    identical(self, App { ..before, mode: :confirming(:deal(grade)) })
  } else {
    @game.grade == grade
      and @game.standing() is :playing
      and @ticked.size + @game.exposed.size + @game.mistakes.size == 0
      and @steps.is_empty()
  }

  if @is_under_way() and @mode != Mode.confirming(:deal(grade)) {
    @ask(:deal(grade))
  } else {
    self = App(random_sheet_number(), grade)
  }
}

spec fn App.has_work_to_lose(self) -> Bool {
  @game.standing() is :playing and @ticked.size + @game.exposed.size + @game.mistakes.size > 0
}

// Whether quitting or a new sheet would throw away some of the player's work.
fn App.is_under_way(self) -> Bool {
  has_begun = not (@ticked.is_empty() and @game.exposed.is_empty() and @game.mistakes.is_empty())
  has_begun and @game.standing() is :playing
}

// A wrong accusation doesn't say whether the feature breaks some other custom.
fn notice_of(verdict: Verdict, name: Str) -> Notice {
  match verdict {
    :upheld => Notice { text: "Upheld! There's no such place as {name}.", tone: :good }
    :wrong => Notice { text: "Wrong. {name} keeps that custom.", tone: :bad }
    :already_tried => Notice { text: "You've tried that already. {name} keeps that custom." }
    :already_exposed => Notice { text: "You've already exposed {name}." }
    :not_bound => Notice { text: "That custom has nothing to do with {name}." }
    :too_late => Notice { text: "The survey is over." }
  }
}
