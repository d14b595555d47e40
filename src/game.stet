// The rules of play: what an accusation does, when the game is over, and what the player may know.
import ./chart { Chart }
import ./customs { Custom, breaks }
import ./forger
import ./grades { Grade }
import ./grid { Point }
import ./puzzle { Fake, Puzzle }

pub data Accusation { at: Point, custom: Custom }

pub type Standing = playing | won | lost

// Only `upheld` and `wrong` change anything.
pub type Verdict = upheld | wrong | already_tried | already_exposed | not_bound | too_late

pub type Game {
  // This has the answers, so it's private. The interface gets `sheet`, `revealed` and `starred`.
  puzzle: Puzzle,
  pub readonly grade: Grade,
  pub readonly exposed: List<Fake> = [],
  pub readonly mistakes: List<Accusation> = [],
  has_given_up: Bool = false,
}
  // Nothing real is ever struck off the map.
  claim every fake in @exposed { @puzzle.fakes.has(fake) }
  // A true accusation is never held against the player.
  claim every mistake in @mistakes { not breaks(@puzzle.chart, mistake.at, mistake.custom) }
  claim @mistakes.size <= @grade.mistake_limit
  // Nothing counts twice, for the player or against her.
  claim every i in 0..@exposed.size {
    every j in 0..i { @exposed[i].at != @exposed[j].at }
  }
  claim every i in 0..@mistakes.size {
    every j in 0..i { @mistakes[i] != @mistakes[j] }
  }

pub fn Game.new(take dealt: Puzzle, grade: Grade = :journeyman) -> Game {
  claim result.standing() is :playing and result.exposed.is_empty() and result.mistakes.is_empty()
  claim identical(result.puzzle, dealt) and result.grade == grade

  Game { puzzle: dealt, grade }
}

pub fn Game.deal(sheet_number: u64, grade: Grade = :journeyman) -> Game {
  claim forger.is_well_forged(result.puzzle, grade) and result.grade == grade

  Game(forger.deal(sheet_number, grade), grade)
}

pub fn Game.sheet(self) -> read Chart {
  claim identical(result, @puzzle.chart)

  @puzzle.chart
}

// The fakes that the player may know about: those that she's exposed, or all of them at the end.
pub fn Game.revealed(self) -> List<Fake> {
  claim result == if @standing() is :playing { @exposed } else { @puzzle.fakes }

  // She's never shown a fake that she could still expose for herself.
  claim every fake in result { @is_exposed(fake.at) or @standing() is not :playing }

  if @standing() is :playing { @exposed } else { @puzzle.fakes }
}

// The customs that an apprentice is told to check. They're in the handbook's order, which says
// nothing about where the fakes are.
pub fn Game.starred(self) -> List<Custom> {
  claim every custom: Custom {
    result.has(custom)
      == (@grade is :apprentice
        and any fake in @puzzle.fakes { fake.custom == custom and not @revealed().has(fake) })
  }

  if @grade is not :apprentice { return [] }
  shown = @revealed()
  hidden = @puzzle.fakes.filter(fake => not shown.has(fake))
  Custom.all.filter(custom => hidden.any(fake => fake.custom == custom))
}

// Says how a fake breaks its custom, once it's been revealed.
pub fn Game.explanation(self, fake: Fake) -> Text? {
  claim (result is not none) == @revealed().has(fake)

  if not @revealed().has(fake) { return none }
  customs.explanation(@puzzle.chart, fake.at, fake.custom)
}

pub fn Game.standing(self) -> Standing {
  spec limit = match @grade {
    :apprentice => 5
    :journeyman => 3
    :master => 2
  }

  claim (result is :lost) == (@has_given_up or @mistakes.size >= limit)
  claim (result is :won)
    == (result is not :lost and every fake in @puzzle.fakes { @exposed.has(fake) })

  if @has_given_up or @mistakes.size >= @grade.mistake_limit { return :lost }
  if @puzzle.fakes.all(fake => @exposed.has(fake)) { :won } else { :playing }
}

pub fn Game.is_exposed(self, at: Point) -> Bool {
  claim result == any custom: Custom { @exposed.has(Fake { at, custom }) }

  @exposed.any(fake => fake.at == at)
}

pub fn Game.accuse(edit self, at: Point, custom: Custom) -> Verdict {
  spec is_open = (old self).standing() is :playing and not (old self).is_exposed(at)
  spec is_true = breaks((old @puzzle).chart, at, custom)
  claim (result is :upheld) == (is_open and is_true)
  claim (result is :wrong)
    == (is_open
      and not is_true
      and customs.applies((old @puzzle).chart, at, custom)
      and not (old @mistakes).has(Accusation { at, custom }))
  claim @exposed
    == if result is :upheld { old @exposed + [Fake { at, custom }] } else { old @exposed }
  claim @mistakes
    == if result is :wrong { old @mistakes + [Accusation { at, custom }] } else { old @mistakes }
  claim identical(@puzzle, old @puzzle)
    and @has_given_up == old @has_given_up
    and @grade == old @grade
  claim if (old self).standing() is not :playing { identical(self, old self) }

  if @standing() is not :playing { return :too_late }
  if @is_exposed(at) { return :already_exposed }
  if @puzzle.fakes.has(Fake { at, custom }) {
    @exposed.push(Fake { at, custom })
    return :upheld
  }

  if not customs.applies(@puzzle.chart, at, custom) { return :not_bound }
  if @mistakes.has(Accusation { at, custom }) { return :already_tried }
  @mistakes.push(Accusation { at, custom })
  :wrong
}

pub fn Game.give_up(edit self) {
  claim if (old self).standing() is :playing {
    @standing() is :lost
  } else {
    identical(self, old self)
  }

  // The puzzle, the exposed fakes, the mistakes and the grade all stay as they were.
  claim identical(@puzzle, old @puzzle) and @exposed == old @exposed and @mistakes == old @mistakes
  claim @grade == old @grade

  if @standing() is :playing { @has_given_up = true }
}

// The player is never stuck: until the game is over, there's an accusation that would be upheld.
pub proof fn can_always_go_on(game: Game) {
  require game.standing() is :playing

  claim any fake in game.puzzle.fakes {
    not game.is_exposed(fake.at) and breaks(game.puzzle.chart, fake.at, fake.custom)
  }
}
