fn from_two(went_silent: Int, changed_minds: Int, new_voices: Int) -> Bridge {
  end = 2 + went_silent + changed_minds + new_voices
  Bridge { start: 2, went_silent, changed_minds, new_voices, end }
}

test "the headline says which way the score went" {
  expect headline("It", from_two(1, 0, 2)) == "It rose by 3, from +2 to +5"
  expect headline("It", from_two(-3, 0, 0)) == "It fell by 3, from +2 to −1"
  expect headline("It", from_two(1, -1, 0)) == "It held at +2"
}

test "the main reason is never a part that pushed the other way" {
  expect main_reason(from_two(-4, 2, 3)) == "The biggest reason is new voices."
  expect main_reason(from_two(-3, 4, -2)) == "The biggest reason is clients who went silent."
}

test "a tie has no single reason" {
  expect main_reason(from_two(2, 1, 2))
    == "The biggest reasons, equally, are clients who went silent and new voices."
  expect main_reason(from_two(-1, -1, -1)) == "All three parts moved it equally."
  expect main_reason(from_two(1, -1, 0)) == "There was movement underneath, but it canceled out."
  expect main_reason(from_two(0, 0, 0)) == "Each of the three parts came to zero."
}
