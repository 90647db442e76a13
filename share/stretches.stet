// The stretches of a talk that one listener couldn't follow.
import json { Json }
import ./outline { max_talk_minutes }

pub type Minute = Int where 0 <= it <= max_talk_minutes

// Why someone got lost. These are fixed, since their own words would give them away.
pub table Reason | label: Str {
  too_fast       | "Too fast"
  notation       | "Unfamiliar terms or notation"
  skipped_step   | "A step was skipped"
  no_motivation  | "Couldn't see where it was going"
  crowded_slide  | "Too much on the slide"
  drifted_off    | "My mind wandered"
}

// `from` is the first minute that they missed, and `to` is the first that they followed again.
pub data Stretch { from: Minute, to: Minute, reason: Reason? = none }
  where from < to, "A stretch has to end after it begins."

Stretch is Json

pub fn Stretch.length(self) -> Int { @to - @from }

pub fn is_lost(stretches: [Stretch], minute: Int) -> Bool {
  claim result == any stretch in stretches { stretch.from <= minute < stretch.to }

  stretches.any(stretch => stretch.from <= minute < stretch.to)
}

// Whether they're in order, with at least one followed minute between each and the next.
pub fn are_apart(stretches: [Stretch]) -> Bool {
  claim result == every i in 1..stretches.size { stretches[i - 1].to < stretches[i].from }

  for i in 1..stretches.size {
    if stretches[i - 1].to >= stretches[i].from { return false }
  }

  true
}

// Joins stretches that touch or overlap, and puts them in order. Each keeps the earliest reason
// that was given in it.
pub fn join(marked: [Stretch]) -> List<Stretch> {
  claim are_apart(result)
  claim every minute: Int { is_lost(result, minute) == is_lost(marked, minute) }

  var joined = List<Stretch>()
  for minute in 0..max_talk_minutes {
    invariant are_apart(joined) and every stretch in joined { stretch.to <= minute }
    invariant every past: Int {
      is_lost(joined, past) == (past < minute and is_lost(marked, past))
    }

    if not is_lost(marked, minute) { continue }
    reason = marked.first_where(it => it.from == minute and it.reason is not none)?.reason
    if edit joined.last() is some(last) and last.to == minute {
      last.to = minute + 1
      if last.reason is none { last.reason = reason }
    } else {
      joined.push(Stretch { from: minute, to: minute + 1, reason })
    }
  }

  joined
}

// Takes the minutes of `cut` out. If that splits a stretch, its reason stays with the first part.
pub fn without(stretches: [Stretch], cut: Stretch) -> List<Stretch> {
  var kept = List<Stretch>()
  for stretch in stretches {
    has_head = stretch.from < cut.from
    if has_head {
      kept.push(Stretch { ..stretch, to: min(stretch.to, cut.from) })
    }

    if stretch.to > cut.to {
      reason = if has_head { none } else { stretch.reason }
      kept.push(Stretch { from: max(stretch.from, cut.to), to: stretch.to, reason })
    }
  }

  kept
}
