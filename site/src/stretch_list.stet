// A listener's stretches, read back to them in words.
import icons { Icon }
import ../../share/outline { Section, section_at, start_of }
import ../../share/stretches { Reason, Stretch, without }

// Where in the talk a minute is, as in "2 min into Braiding". It's none once the talk is over.
fn place(sections: [Section], minute: Size) -> Text? {
  position = try section_at(sections, minute)
  (title, offset) = (sections[position].title, minute - start_of(sections, position))
  if offset == 0 { "at the start of “{title}”" } else { "{offset} min into “{title}”" }
}

fn story(sections: [Section], stretch: Stretch) -> Text {
  // The speaker can shorten the talk under marks that haven't been sent yet.
  lost = place(sections, stretch.from) else "after the end"
  back = place(sections, stretch.to) else return "Lost {lost}, until the end."
  if section_at(sections, stretch.from) == section_at(sections, stretch.to) {
    return "Lost {lost}, and back {stretch.length()} min later."
  }

  "Lost {lost}, and back {back}."
}

pub view StretchList(sections: [Section], marks: List<Stretch>, on.mark: List<Stretch>) {
  fn give_reason(position: Size, reason: Reason?) {
    var changed = copy marks
    changed[position].reason = reason
    on.mark(changed)
  }

  <Tally sections={sections} marks={marks}/>
  <ul tabindex="-1" class="stretches">
    for position, stretch in marks key stretch.from {
      span = "minutes {stretch.from} to {stretch.to}"
      <li>
        <p>{story(sections, stretch)}</p>
        <button
          type="button"
          class="ghost icon small"
          aria-label="Unmark {span}"
          on.click={on.mark(without(marks, stretch))}
        >
          <Icon name={icons.x}/>
        </button>
        <select
          aria-label="Reason for {span}"
          value={stretch.reason}
          on.change={give_reason(position, value)}
        >
          <option value="">"Say why (optional)"</option>
          for reason in Reason.all { <option value={reason}>{reason.label}</option> }
        </select>
      </li>
    }
  </ul>
}

// The same, for a report that can no longer be changed.
pub view FinalStretchList(sections: [Section], marks: [Stretch]) {
  <Tally sections={sections} marks={marks}/>
  <ul class="stretches">
    for stretch in marks key stretch.from {
      <li>
        <p>
          {story(sections, stretch)}
          if stretch.reason is some(reason) { <small class="muted">" {reason.label}"</small> }
        </p>
      </li>
    }
  </ul>
}

view Tally(sections: [Section], marks: [Stretch]) {
  live missed = marks.sum(stretch => stretch.length())

  <p class="tally" role="status">
    if marks.is_empty() {
      "Nothing is marked, which says that you followed the whole talk."
    } else {
      "You missed {@missed} of {outline.length_of(sections)} min."
    }
  </p>
}
