stet 55 sha384:26ddffcae810c9e652173bd82c143449b901fbec22662ef3d37be99e9c436ea6b13803723d2f2c6d0cbd96cded67af8a

// All that this program may access. If its code needs more, stet check says what to add.
limits src/main.stet
  may run nothing

  // Any of these would tell a fake from a real feature, so they're kept from the interface.
  only src/game may use src/customs.explanation
  only src/puzzle may use src/customs.breaks
  only src/siting may use src/customs.broken
  only src/clues, src/fairness may use src/customs.landmarks
  only src/fairness may use src/customs.Landmark.is_within, src/customs.is_near_miss
  only src/siting may use src/fairness.suits_grade
  only src/fairness may use src/puzzle.Puzzle.of
  only src/forger may use src/fairness.approve
  only src/game may use src/forger.deal
  only src/forger may use src/country.grow
  only src/forger, src/country may use src/siting.add
  only src/labels may use src/clues.bare_parts
  only src/drawing may use src/clues.crowded_squares

  // The keys deal by App.deal_or_ask, which won't lose a survey without asking.
  only src/main, src/app may use src/app.App.new

  // App.selected alone decides whose a square is, so that the screen and the keys agree.
  only src/app may use src/chart.Chart.feature_through
