// The sample talk's sections begin at minutes 0, 4, 10 and 18, and it ends at 20.
import ./outline { sample_outline }
import ./stretches { Minute, spans }

const sections = sample_outline().sections

fn lost_for(pairs: [(Minute, Minute)]) -> Report {
  Report { background: :outsider, stretches: spans(pairs) }
}

test "the whole of a stretch is charged to the section where it began" {
  expect charges(sections, spans([(3, 19)])) == [16, 0, 0, 0]
  expect charges(sections, spans([(4, 10), (9, 20), (19, 20)])) == [0, 17, 0, 1]
  expect charges(sections, []) == [0, 0, 0, 0]
}

test "sections that cost the same share a rank, and stay in order" {
  minutes = [3, 9, 0, 9, 3]
  expect costliest_first(minutes) == [1, 3, 0, 4, 2]
  expect [0, 1, 2, 3, 4].map(position => rank_of(minutes, position)) == [3, 1, 5, 1, 3]
}

test "someone who gets lost twice in a section is one listener there" {
  reports = [lost_for([(4, 5), (7, 12)]), lost_for([(2, 6)]), lost_for([])]
  expect [0, 1, 2, 3].map(position => lost_in(sections, position, reports)) == [1, 1, 0, 0]
}

test "the section with the first minute that was followed again brought someone back" {
  reports = [lost_for([(1, 4)]), lost_for([(4, 5), (7, 9)]), lost_for([(6, 10), (18, 20)])]
  expect [0, 1, 2, 3].map(position => back_in(sections, position, reports)) == [0, 2, 1, 0]
}
