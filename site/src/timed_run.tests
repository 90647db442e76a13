import ../../share/outline { sample_outline }

fn sample() -> Typed { Typed.of(sample_outline()) }

// The sample's rows with these ids, in this order. Any other id is a new row of 5 minutes.
fn with_rows(ids: [Int]) -> Typed {
  rows = ids.map(id => sample().row(id) else TypedRow { id, title: "New", minutes: 5 })
  Typed { ..sample(), rows }
}

fn running(typed: Typed) -> TimedRun {
  TimedRun(0, sample(), typed, Presses { started: Clock.now() })
}

fn order_of(mine: [Int], theirs: [Int]) -> List<Int> {
  running(with_rows(mine)).over(with_rows(theirs)).ids()
}

test "both sides' sections are added, removed and moved" {
  expect order_of([1, 2, 7, 3, 4], [4, 1, 2, 3, 8]) == [4, 1, 2, 7, 3, 8]
  expect order_of([2, 1, 3], [8, 1, 3, 9, 4]) == [8, 1, 3, 9]
  expect order_of([2, 1, 3, 4], [1, 2, 4, 3]) == [2, 1, 3, 4]
  expect order_of([1, 2], [3, 4]).is_empty()
}

type RowId = Int where 1 <= it <= 7

test "if only one side has changed the sections, they're just as that side has them" (
  ids: [RowId],
) {
  var distinct = List<Int>()
  for id in ids {
    if not distinct.has(id) { distinct.push(id) }
  }

  expect order_of(distinct, [1, 2, 3, 4]) == distinct
  expect order_of([1, 2, 3, 4], distinct) == distinct
}

test "a time stands against new minutes from elsewhere, even if it's what was planned" {
  var saved = sample()
  saved.rows[0].minutes = 11
  expect running(sample()).over(saved) == saved

  timed = running(sample()).finished([4, 9, 7, 3])
  expect timed.over(saved).rows.map(row => row.minutes) == [4, 9, 7, 3]
  expect timed.would_replace(saved) == ["the minutes of “Motivation”"]
}

test "a change from elsewhere is kept, or else it's named as one that would be replaced" {
  var mine = with_rows([1, 2, 3]), saved = sample()
  mine.title = "Bosons"
  saved.date = saved.date?.plus_days(1)
  saved.rows[1].title = "Fusion"
  shown = running(mine).over(saved)
  expect shown.title == "Bosons" and shown.date == saved.date and shown.rows == saved.rows[..3]
  expect running(mine).would_replace(saved).is_empty()

  saved.title = "Quarks"
  saved.rows[3].title = "Summary"
  mine.date = mine.date?.plus_days(2)
  expect running(mine).would_replace(saved)
    == ["the title “Quarks”", "the date", "the section “Summary”"]
}
