// What one listener says about a talk. A report doesn't say who sent it.
import ./stretches { Stretch, are_apart }

// With fewer reports than this, a speaker could tell too much about each of them.
pub const min_reports = 5

// Whether the listener works in the talk's field.
pub type Background = specialist | outsider

// With no stretches, it says that they followed the whole talk.
pub data Report { background: Background, stretches: List<Stretch> = [] }

// A report as it's saved and counted.
pub type JoinedReport = Report where are_apart(it.stretches)

pub fn Report.joined(self) -> JoinedReport {
  Report { background: @background, stretches: stretches.join(@stretches) }
}

pub fn Report.fits_in(self, talk_minutes: Int) -> Bool {
  claim result == every stretch in @stretches { stretch.to <= talk_minutes }

  @stretches.all(stretch => stretch.to <= talk_minutes)
}
