// The state of the interface, and what the player can do to it.
import ./chart { Chart }
import ./customs { Custom }
import ./drawing { Mark }
import ./game { Accusation, Game, Verdict }
import ./grades { Grade }
import ./grid { Point }
import ./rulebook
import ./viewport { Viewport }

pub type Mode =
  | exploring
  | reading
  | accusing(Accusation)
  | choosing(GradeChoice)
  | confirming(Retreat)
  | reporting

// The grade that's picked in the list, and where the list was opened.
pub data GradeChoice { grade: Grade, is_from_report: Bool }

// The ways to throw away work, which need a second key.
pub type Retreat = clear_ticks | give_up | quit | deal(Grade)

// A line under the map, until the player moves on.
pub data Notice { text: Text, tone: Tone = :plain }

pub type Tone = plain | good | bad

// What can be taken back. Accusing and giving up can't be, or a wrong guess would cost nothing.
pub type Action = tick(Point) | untick(Point) | clear_ticks

// Something that the player did, with her ticks and her cursor as they were just before. Every key
// copies the App, so the ticks are frozen, which lets the copies share them.
pub data Step { action: Action, ticked: Frozen<Set<Point>>, cursor: Point }

pub data App {
  sheet_number: u64,
  game: Game,
  viewport: Viewport = Viewport {},
  mode: Mode = :exploring,
  notice: Notice? = none,
  // The features that the player has checked and believes in. This is only her own reminder.
  ticked: Set<Point> = Set(),
  // What she can still take back on this sheet, oldest first.
  steps: List<Step> = [],
  handbook_page: Size = 0,
}

pub fn App.new(sheet_number: u64, grade: Grade = :journeyman) -> App {
  App { sheet_number, game: Game.deal(sheet_number, grade) }
}

// A random number is kept short, so that it's easy to pass on to a friend.
pub fn random_sheet_number() -> u64 { u64(1 + Random.below(999_999)) }

pub fn App.sheet(self) -> read Chart { @game.sheet() }

// Moves the cursor to the next feature of the tour, or to the one before. If there's none left,
// it says so.
pub fn App.visit(edit self, is_forward: Bool = true) {
  var stops = @tour_stops().sorted_by(at => tour_order(at))
  if not is_forward { stops.reverse() }
  here = tour_order(@viewport.cursor)
  ahead =
    stops.first_where(at => if is_forward { tour_order(at) > here } else { tour_order(at) < here })
  if (ahead else stops.first()) is some(stop) {
    (@viewport.cursor, @notice) = (stop, none)
  } else {
    @notice = Notice {
      text: if @game.grade is :apprentice {
        "You've ticked everything starred, so you've ticked a fake. c clears the ticks."
      } else {
        "You've ticked everything, so you've ticked a fake. Press c to clear the ticks."
      },
    }
  }
}

// The tour skips what's been dealt with, and an apprentice's skips what no starred custom binds. At
// the end, it goes round the fakes.
fn App.tour_stops(self) -> List<Point> {
  // It goes only by what she can see, so it can't tell a fake from its real twin.
  claim if @game.standing() is :playing {
    every at: Point {
      result.has(at)
        == (@sheet().at(at).feature is not none
          and not @ticked.has(at)
          and not @game.is_exposed(at)
          and if @game.grade is :apprentice {
            any custom in @game.starred() { rulebook.is_bound(@sheet(), at, custom) }
          })
    }
  }

  // It never skips a fake, unless she has ticked or exposed it.
  claim every at: Point, custom: Custom {
    if customs.breaks(@sheet(), at, custom) {
      result.has(at) or @ticked.has(at) or @game.is_exposed(at)
    }
  }

  if @game.standing() is not :playing { return @game.revealed().map(fake => fake.at) }
  starred = @game.starred()
  @sheet()
    .features()
    .map(((at, _)) => at)
    .filter(at => {
      @game.grade is not :apprentice or starred.any(custom => customs.applies(@sheet(), at, custom))
    })
    .filter(at => not @ticked.has(at) and not @game.is_exposed(at))
}

// The tour snakes across the sheet in bands, so that each stop is near the last.
fn tour_order(at: Point) -> (Int, Int, Int) {
  band = at.y / 10
  (band, if band % 2 == 0 { at.x } else { -at.x }, at.y)
}

// Where the feature under the cursor is kept. The notes, the map and the keys all go by this.
pub fn App.selected(self) -> Point? {
  spec here = @sheet().features_through(@viewport.cursor)
  claim if result is some(at) { here.has(at) } else { here.is_empty() }

  // A revealed fake is never selected on a square that anything real runs through.
  claim if @game.revealed().any(fake => fake.at == result) {
    every at in here {
      any custom: Custom { customs.breaks(@sheet(), at, custom) }
    }
  }

  @sheet().feature_through(@viewport.cursor, @game.revealed().map(fake => fake.at))
}

// Ticks the feature under the cursor and goes on to the next, or takes its tick away.
pub fn App.tick(edit self) {
  spec before = old self
  claim if before.selected() is some(at) {
    @ticked.has(at) != before.ticked.has(at)
      and @is_one_step_after(before, if before.ticked.has(at) { :untick(at) } else { :tick(at) })
  } else {
    identical(self, before)
  }

  at = @selected() else return
  if @ticked.has(at) {
    @begin_step(:untick(at))
    @ticked.retain(other => other != at)
    @notice = none
  } else {
    @begin_step(:tick(at))
    @ticked.add(at)
    @viewport.cursor = at
    @visit(is_forward: true)
  }
}

pub fn App.clear_ticks(edit self) {
  spec before = old self
  claim @ticked.is_empty()
  claim if before.ticked.is_empty() {
    identical(@steps, before.steps)
  } else {
    @is_one_step_after(before, :clear_ticks)
  }

  if not @ticked.is_empty() { @begin_step(:clear_ticks) }
  (@ticked, @mode, @notice) = (Set(), :exploring, none)
}

fn App.begin_step(edit self, action: Action) {
  @steps.push(Step { action, ticked: Frozen.of(@ticked), cursor: @viewport.cursor })
}

// The earlier steps are all kept, and the new one has the ticks and the cursor from `before`.
spec fn App.is_one_step_after(self, before: App, action: Action) -> Bool {
  identical(
    @steps,
    before.steps
      + [Step { action, ticked: Frozen.of(before.ticked), cursor: before.viewport.cursor }],
  )
}

// Takes back the last step, and says what it was.
pub fn App.take_back(edit self) {
  spec before = old self
  claim if before.steps.last() is some(step) {
    identical(@ticked, step.ticked.value)
      and @viewport.cursor == step.cursor
      and identical(@steps, before.steps[..before.steps.size - 1])
  } else {
    identical(self, App { ..before, notice: @notice })
  }

  // It never hides a fake, forgives a mistake or reopens a game, and it leaves the zoom alone.
  claim identical(@game, before.game) and @viewport.zoom == before.viewport.zoom

  step = @steps.pop() else {
    @notice = Notice { text: "There's nothing to take back." }
    return
  }

  (@ticked, @viewport.cursor) = (step.ticked.value, step.cursor)
  @notice = Notice {
    text: match step.action {
      :tick(at) => "Took back ticking {@sheet().feature(at).name}."
      :untick(at) => "Took back unticking {@sheet().feature(at).name}."
      :clear_ticks => "Took back clearing the ticks."
    },
  }
}

// What's been penciled on the map.
pub fn App.marks(self) -> Map<Point, Mark> {
  var marks = Map<Point, Mark>()
  for at in @ticked { marks[at] = :ticked }
  for fake in @game.revealed() {
    marks[fake.at] = if @game.is_exposed(fake.at) { :exposed } else { :missed }
  }

  marks
}

// The customs that the feature at this point could be accused of breaking.
pub fn App.charges(self, at: Point) -> List<Custom> {
  Custom.all.filter(custom => customs.applies(@sheet(), at, custom))
}

// Begins an accusation against the feature under the cursor.
pub fn App.flag(edit self) {
  at = @selected() else {
    @notice = Notice { text: "There's nothing to flag here. Tab goes to the next feature." }
    return
  }

  if @game.is_exposed(at) {
    @notice = notice_of(:already_exposed, @sheet().feature(at).name)
    return
  }

  @notice = none
  @mode = :accusing(Accusation { at, custom: @charges(at)[0] })
}

pub fn App.choose(edit self, custom: Custom) {
  // Whichever custom she picks is the one that she'll accuse it of.
  claim if old @mode is :accusing(flagged) {
    @mode == Mode.accusing(Accusation { at: flagged.at, custom })
  }

  :accusing(Accusation { at, .. }) = @mode else return
  @mode = :accusing(Accusation { at, custom })
  @notice = if @charges(at).has(custom) {
    none
  } else {
    notice_of(:not_bound, @sheet().feature(at).name)
  }
}

// Moves the choice to the next charge in the list, or to the one before.
pub fn App.move_choice(edit self, is_forward: Bool) {
  :accusing(Accusation { at, custom }) = @mode else return
  var charges = @charges(at)
  if not is_forward { charges.reverse() }
  ahead = charges.first_where(charge => {
    if is_forward { Int(charge) > Int(custom) } else { Int(charge) < Int(custom) }
  })

  @choose(ahead else charges[0])
}

pub fn App.accuse(edit self) {
  // It's the feature that she flagged that's judged, by the custom that she picked.
  spec before = old @game
  claim if old @mode is :accusing(made)
      and before.standing() is :playing
      and not before.is_exposed(made.at) {
    if customs.breaks(before.sheet(), made.at, made.custom) {
      @game.is_exposed(made.at) and @game.mistakes == before.mistakes
    } else {
      @game.exposed == before.exposed
        and if customs.applies(before.sheet(), made.at, made.custom) {
          @game.mistakes.has(made)
        } else {
          @game.mistakes == before.mistakes
        }
    }
  } else {
    identical(@game, before)
  }

  :accusing(accusation) = @mode else return
  verdict = @game.accuse(accusation.at, accusation.custom)
  @notice = notice_of(verdict, @sheet().feature(accusation.at).name)
  @mode = if @game.standing() is :playing { :exploring } else { :reporting }

  // An exposed stream loses the water that it shares, so its explanation is shown at its spring.
  if verdict is :upheld and @sheet().features_through(@viewport.cursor).size > 1 {
    @viewport.cursor = accusation.at
  }
}

pub fn App.give_up(edit self) {
  @game.give_up()
  (@mode, @notice) = (:reporting, none)
}

pub fn App.list_grades(edit self) {
  @mode = :choosing(GradeChoice { grade: @game.grade, is_from_report: @mode is :reporting })
}

// Deals a random sheet at this grade, unless there's work to lose and she has yet to be asked.
pub fn App.deal_or_ask(edit self, grade: Grade) {
  spec before = old self
  spec has_work = before.game.standing() is :playing
    and before.ticked.size + before.game.exposed.size + before.game.mistakes.size > 0
  claim if has_work and before.mode != Mode.confirming(:deal(grade)) {
    identical(self, App { ..before, mode: :confirming(:deal(grade)) })
  } else {
    @game.grade == grade
      and @game.standing() is :playing
      and @ticked.size + @game.exposed.size + @game.mistakes.size == 0
      and @steps.is_empty()
  }

  asking = Mode.confirming(:deal(grade))
  if @is_under_way() and @mode != asking {
    @mode = asking
  } else {
    self = App(random_sheet_number(), grade)
  }
}

// Whether quitting or a new sheet would throw away some of the player's work.
pub fn App.is_under_way(self) -> Bool {
  has_begun = not (@ticked.is_empty() and @game.exposed.is_empty() and @game.mistakes.is_empty())
  has_begun and @game.standing() is :playing
}

// A wrong accusation doesn't say whether the feature breaks some other custom.
fn notice_of(verdict: Verdict, name: Str) -> Notice {
  match verdict {
    :upheld => Notice { text: "Upheld! There's no such place as {name}.", tone: :good }
    :wrong => Notice { text: "Wrong. {name} keeps that custom.", tone: :bad }
    :already_tried => Notice { text: "You've tried that already. {name} keeps that custom." }
    :already_exposed => Notice { text: "You've already exposed {name}." }
    :not_bound => Notice { text: "That custom has nothing to do with {name}." }
    :too_late => Notice { text: "The survey is over." }
  }
}
