// A run is one timing of a talk, from when the stopwatch is started until its times are saved or
// discarded. It holds all that's needed to show it in any tab, and to give each section its own
// time whatever is saved meanwhile.
import json { Json }
import ../../share/outline { SectionMinutes }
import ./stopwatch { Presses }
import ./typed_outline { Typed, TypedRow }

pub type RunStage =
  | timing(Presses)
  | timed                  // The stopwatch has finished, and the times are waiting to be saved.
  | timing_again(Presses)  // The last times are kept until there are new ones.

pub fn RunStage.of(presses: Presses?, has_times: Bool) -> RunStage {
  so_far = presses else return :timed
  if has_times { :timing_again(so_far) } else { :timing(so_far) }
}

pub type TimedRun {
  pub readonly id: Int,
  pub readonly base: Typed,   // what was saved when the run began, which is blank for a new talk
  pub readonly typed: Typed,  // what the form had then, with the times once they've been taken

  // Devices store a run's stage as these two. Other files go by `stage`.
  presses: Presses?,
  has_times: Bool,
}

pub TimedRun is Json { presses as "run" }

// `has_times` says that `typed` has an earlier run's, which haven't been saved.
pub fn TimedRun.new(
  id: Int,
  base: Typed,
  typed: Typed,
  presses: Presses,
  has_times: Bool = false,
) -> TimedRun {
  TimedRun { id, base, typed, presses, has_times }
}

pub fn TimedRun.stage(self) -> RunStage { RunStage.of(@presses, @has_times) }

pub fn TimedRun.with_presses(self, presses: Presses) -> TimedRun { TimedRun { ..self, presses } }

// What's left if the stopwatch is stopped before Finish.
pub fn TimedRun.abandoned(self) -> TimedRun? {
  if @has_times { TimedRun { ..self, presses: none } } else { none }
}

// `lengths` are those of the sections that the run began with.
pub fn TimedRun.finished(self, lengths: [SectionMinutes]) -> TimedRun {
  require lengths.size == @typed.rows.size
  claim result.has_times and result.presses is none and result.typed.rows.size == lengths.size
  claim every position, row in result.typed.rows {
    row.id == @typed.rows[position].id and row.minutes == lengths[position]
  }

  rows = List.filled_by(lengths.size, position => TypedRow {
    ..@typed.rows[position],
    minutes: lengths[position],
  })

  TimedRun { ..self, typed: Typed { ..@typed, rows }, presses: none, has_times: true }
}

// What the editor should show, given what's saved now. A part that only one side has changed keeps
// that change, and if both have, this side's stands.
pub fn TimedRun.over(self, saved: Typed) -> Typed {
  // No section gets another's time, and one that wasn't timed keeps its minutes.
  claim every row in result.rows {
    match @typed.row(row.id) {
      some(timed) => not @has_times or row.minutes == timed.minutes
      none => saved.row(row.id) == row
    }
  }

  // No time is lost, unless its section was removed elsewhere.
  claim every timed in @typed.rows {
    (any row in result.rows { row.id == timed.id })
      == (saved.row(timed.id) is not none or @base.row(timed.id) is none)
  }

  Typed {
    title: merged(@base.title, @typed.title, saved.title),
    date: merged(@base.date, @typed.date, saved.date),
    rows: merged_order(@base.ids(), @typed.ids(), saved.ids())
      .filter_map(id => @row_over(saved, id)),
  }
}

// It's none if either side has removed the section.
fn TimedRun.row_over(self, saved: Typed, id: Int) -> TypedRow? {
  match (@base.row(id), @typed.row(id), saved.row(id)) {
    (some(base), some(mine), some(theirs)) => TypedRow {
      id,
      title: merged(base.title, mine.title, theirs.title),
      minutes: if @has_times {
        mine.minutes
      } else {
        merged(base.minutes, mine.minutes, theirs.minutes)
      },
    }
    (none, some(added), _) | (none, none, some(added)) => added
    else => none
  }
}

fn merged<T: Equal + Copy>(base: T, mine: T, theirs: T) -> T {
  if mine == base { theirs } else { mine }
}

// The ids of both sides. They're in my order if I've moved any, and otherwise in theirs. An id that
// only the other side has comes after the one that it follows there.
fn merged_order(base: [Int], mine: [Int], theirs: [Int]) -> List<Int> {
  claim every id in mine { result.has(id) }

  have_moved = mine.filter(id => base.has(id)) != base.filter(id => mine.has(id))
  (leading, other) = if have_moved { (mine, theirs) } else { (theirs, mine) }
  var order: List<Int> = leading, next = 0
  for id in other {
    if not order.has(id) { order.insert(next, id) }
    next = 1 + (order.find(id) else never)
  }

  order
}

// What someone has saved since the run began, and saving its outline would replace.
pub fn TimedRun.would_replace(self, saved: Typed) -> List<Text> {
  shown = @over(saved)
  var replaced = List<Text>()
  if is_replaced(@base.title, saved.title, shown.title) {
    replaced.push("the title “{saved.title}”")
  }

  if is_replaced(@base.date, saved.date, shown.date) { replaced.push("the date") }
  for theirs in saved.rows {
    base = @base.row(theirs.id) else continue
    row = shown.row(theirs.id)
    if is_replaced(some(base.title), theirs.title, row?.title) {
      replaced.push("the section “{theirs.title}”")
    } else if is_replaced(base.minutes, theirs.minutes, row?.minutes) {
      replaced.push("the minutes of “{theirs.title}”")
    }
  }

  replaced
}

fn is_replaced<T: Equal>(base: T, theirs: T, shown: T) -> Bool {
  theirs != base and theirs != shown
}
