fn ratings(answers: [(Str, Rating)]) -> Ratings {
  Map.of(answers, ((client, rating)) => (Text(client), rating))
}

test "each kind of client lands in the right part" {
  earlier = ratings([("leaps", 3), ("slips", 9), ("steady", 9), ("quiet", 10), ("gone", 9)])
  later = ratings([("new", 0), ("steady", 10), ("slips", 8), ("leaps", 9), ("lukewarm", 7)])
  Explanation { moves, bridge } = explain(earlier, later)

  expect bridge == Bridge { start: 3, went_silent: -2, changed_minds: 1, new_voices: -1, end: 1 }
  expect moves.size == 7 and moves.get("leaps")?.effect() == 2
  expect moves.get("steady")?.part() is none
  expect moves.get("lukewarm")?.part() == :new_voices
}

test "a critic who goes silent raises the score" {
  expect explain(ratings([("ann", 2)]), Map()).bridge
    == Bridge { start: -1, went_silent: 1, changed_minds: 0, new_voices: 0, end: 0 }
}

test "in points, a new neutral dilutes the score" {
  expect in_points([Move { before: 9, after: 9 }, Move { after: 7 }])
    == Bridge { start: 100, went_silent: 0, changed_minds: 0, new_voices: -50, end: 50 }
}

test "in points, rounds with nobody in common can't be compared" {
  expect in_points([Move { before: 9 }, Move { after: 0 }]) is none
}

test "in points, a part with nobody in it is never blamed" (moves: List<Move>) {
  points = in_points(moves) else return
  for part in Part.all {
    if not moves.any(move => move.part() == part) { expect points.step(part) == 0 }
  }
}
