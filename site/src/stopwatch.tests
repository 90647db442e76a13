test "rounding doesn't add up over the sections" {
  expect whole_minutes([90s, 180s, 270s, 360s]) == [2, 1, 2, 1]
}

test "a very short section gets a minute from the next, and a very long one is cut to an hour" {
  expect whole_minutes([5s, 4m]) == [1, 3]
  expect whole_minutes([3h]) == [60]
}
