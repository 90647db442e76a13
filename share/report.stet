// What one listener says about a talk. A report doesn't say who sent it.
import ./stretches { Stretch, are_apart, is_lost }

// With fewer reports than this, a speaker could tell too much about each of them.
pub const min_reports = 5

// Whether the listener works in the talk's field.
pub type Background = specialist | outsider

// With no stretches, it says that they followed the whole talk.
pub data Report { background: Background, stretches: List<Stretch> = [] }

// A report as it's saved and counted.
pub type JoinedReport = Report where are_apart(it.stretches)

// Whether it has the background and just the minutes that were marked, in stretches that don't
// touch.
pub spec fn Report.is_joined_from(self, marked: Report) -> Bool {
  @background == marked.background and are_apart(@stretches) and every minute: Int {
    is_lost(@stretches, minute) == is_lost(marked.stretches, minute)
  }
}

pub fn Report.joined(self) -> JoinedReport {
  claim result.is_joined_from(self)
  claim every length: Int { result.fits_in(length) == @fits_in(length) }

  joined = stretches.join(@stretches)
  prove every stretch in joined { is_lost(@stretches, stretch.to - 1) }
  prove every stretch in @stretches { is_lost(joined, stretch.to - 1) }
  Report { background: @background, stretches: joined }
}

pub fn Report.fits_in(self, talk_minutes: Int) -> Bool {
  claim result == every stretch in @stretches { stretch.to <= talk_minutes }

  @stretches.all(stretch => stretch.to <= talk_minutes)
}
