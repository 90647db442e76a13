// The rehearsals of one talk. Ids sort in the order that talks were added, so numbers aren't saved.
import ./state { Talks }

// As in "Rehearsal 2 of 3".
pub data Place { number: Int, count: Int }

pub spec fn are_in_one_series(talks: Talks, id: Str, other_id: Str) -> Bool {
  talks.row(id) is some(talk)
    and talks.row(other_id) is some(other)
    and talk.speaker_id == other.speaker_id
    and (talk.begun_by else id) == (other.begun_by else other_id)
}

// The ids of all the rehearsals in a talk's series, in order.
pub fn rehearsals_of(talks: Talks, id: Str) -> List<Text> {
  claim every other_id: Text {
    result.has(other_id) == are_in_one_series(talks, id, other_id)
  }

  claim every i in 1..result.size { result[i - 1] < result[i] }

  talk = talks.get(id) else return []
  talks.all_with_key(it => it.series, talk.series(id)).keys()
}

// A talk that's alone in its series has no number.
pub fn place_of(talks: Talks, id: Str) -> Place? {
  spec all = rehearsals_of(talks, id)
  claim match result {
    some(place) => place.count == all.size > 1 and all.get(place.number - 1) == id
    none => all.size <= 1
  }

  ids = rehearsals_of(talks, id)
  if ids.size <= 1 { return none }
  Place { number: 1 + (ids.find(id) else panic("a talk is in its own series")), count: ids.size }
}
