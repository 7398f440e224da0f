test "the groups change between 6 and 7, and between 8 and 9" {
  expect Tally.of([0, 1, 6, 7, 8, 9]) == Tally { fans: 1, neutrals: 2, critics: 3 }
  expect Tally.of([10, 10, 9, 8, 3]).score() == 2
}

test "points are rounded to the nearest, and alike in both directions" {
  expect Tally { fans: 2, neutrals: 1 }.points() == 67
  expect Tally { fans: 1, critics: 2 }.points() == -33
  expect Tally { fans: 1, neutrals: 7 }.points() == 13
  expect Tally { critics: 1, neutrals: 7 }.points() == -13
  expect Tally {}.points() is none
}
