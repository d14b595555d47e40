import ./sketches { sketched }

const beacon = Point { x: 5, y: 5 }

fn mill(n: Int) -> Point { Point { x: 10 * n, y: 10 } }

test "exposing every fake wins, even after two mistakes" {
  var game = sketched().game
  expect game.accuse(beacon, :summit) is :wrong and game.accuse(beacon, :firm_ground) is :wrong
  for n in 1..=5 {
    expect game.standing() is :playing and game.accuse(mill(n), :millrace) is :upheld
  }

  game.give_up()
  expect game.accuse(mill(1), :firm_ground) is :too_late and game.standing() is :won
}

test "the third mistake loses, and then it's too late" {
  var game = sketched().game
  for n in 1..=3 {
    expect game.standing() is :playing and game.accuse(mill(n), :firm_ground) is :wrong
  }

  expect game.accuse(mill(1), :millrace) is :too_late and game.standing() is :lost
}

test "a fake that was accused of the wrong thing can still be exposed" {
  var game = sketched().game
  expect game.accuse(mill(1), :firm_ground) is :wrong and game.accuse(mill(1), :millrace) is :upheld
}

test "an accusation that's repeated or makes no sense costs nothing" {
  var game = sketched().game
  expect game.accuse(beacon, :summit) is :wrong and game.accuse(beacon, :summit) is :already_tried
  expect game.accuse(mill(1), :millrace) is :upheld
  expect game.accuse(mill(1), each(:millrace, :firm_ground)) is :already_exposed
  expect game.accuse(beacon, :downhill) is :not_bound
  expect game.accuse(Point { x: 0, y: 0 }, :summit) is :not_bound
  expect game.mistakes.size == 1 and game.exposed.size == 1
}

test "giving up loses" {
  var game = sketched().game
  game.give_up()
  expect game.standing() is :lost
}

test "giving up keeps the score" {
  var game = sketched().game
  expect game.accuse(mill(1), :millrace) is :upheld and game.accuse(beacon, :summit) is :wrong
  game.give_up()
  expect game.exposed == [Fake { at: mill(1), custom: :millrace }]
  expect game.mistakes == [Accusation { at: beacon, custom: :summit }]
}
