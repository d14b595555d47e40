import ./sketches { land }

test "a bridge crosses the river, and doesn't just clip a bulge in its side" {
  // The river runs right across the sheet.
  (x, y, is_built) = each((4, 3, true), (10, 4, false))
  var sheet = land(["", "", "", "r".repeat(grid.columns), "1111111111rr"]), rng = random.new(1)
  expect build_bridge(edit sheet, edit rng, Point { x, y }) == is_built
}
