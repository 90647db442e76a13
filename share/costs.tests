test "a cost is to one decimal place, with halves rounded up" {
  costs = [(2, 8), (5, 8), (31, 8), (3, 20), (1, 20), (1, 21), (0, 5), (900, 5)]
  expect costs.map(((minutes, listeners)) => Text("{cost_each(minutes, listeners)}"))
    == ["0.3", "0.6", "3.9", "0.2", "0.1", "0.0", "0.0", "180.0"]
}
