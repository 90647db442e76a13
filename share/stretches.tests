// Makes stretches from pairs of minutes.
pub fn spans(pairs: [(Minute, Minute)]) -> List<Stretch> {
  pairs.map(((from, to)) => Stretch { from, to })
}

test "stretches that touch or overlap are joined, in whatever order they come" {
  expect join(spans([(2, 5), (5, 7)])) == spans([(2, 7)])
  expect join(spans([(4, 9), (2, 5)])) == spans([(2, 9)])
  expect join(spans([(2, 9), (3, 4), (2, 9)])) == spans([(2, 9)])
  expect join(spans([(8, 10), (0, 2), (2, 8)])) == spans([(0, 10)])
  expect join(spans([(179, 180), (0, 179)])) == spans([(0, 180)])
}

test "one followed minute keeps two stretches apart" {
  expect join(spans([(6, 7), (2, 5)])) == spans([(2, 5), (6, 7)])
  expect join([]).is_empty()
}

test "a joined stretch keeps the earliest reason that was given in it" {
  marked = [
    Stretch { from: 6, to: 9, reason: :notation },
    Stretch { from: 4, to: 6, reason: :too_fast },
    Stretch { from: 2, to: 4 },
    Stretch { from: 12, to: 13 },
  ]

  expect join(marked)
    == [Stretch { from: 2, to: 9, reason: :too_fast }, Stretch { from: 12, to: 13 }]
}

test "joining again changes nothing" (marked: List<Stretch>) {
  expect join(join(marked)) == join(marked)
}

test "a cut takes out its own minutes and no others" (marked: List<Stretch>, cut: Stretch) {
  kept = without(join(marked), cut)
  expect are_apart(kept)
  for minute in 0..max_talk_minutes {
    expect is_lost(kept, minute) == (is_lost(marked, minute) and not is_lost([cut], minute))
  }
}

test "a reason stays with the first part that's left of its stretch" {
  whole = [Stretch { from: 2, to: 9, reason: :too_fast }]
  expect without(whole, Stretch { from: 4, to: 5 })
    == [Stretch { from: 2, to: 4, reason: :too_fast }, Stretch { from: 5, to: 9 }]
  expect without(whole, Stretch { from: 0, to: 5 })
    == [Stretch { from: 5, to: 9, reason: :too_fast }]
}
