// The pieces that several screens use to describe a talk.
import locale
import ../../share/outline { Section, start_of }
import ../../src/talks { Place, Talk }

// Says who gave a talk, when, and for how long.
pub fn byline(talk: Talk) -> Text {
  "{talk.speaker} · {locale.date(talk.outline.date)} · {talk.outline.length()} min"
}

// When a section runs, as in "4–10 min".
pub fn time_span(sections: [Section], position: Size) -> Text {
  "{start_of(sections, position)}–{start_of(sections, position + 1)} min"
}

// `children` are the screen's buttons.
pub view TalkHeader(talk: Talk, children: view()) {
  <title>{talk.outline.title}</title>
  <header>
    <hgroup>
      <RehearsalNumber place={talk.place}/>
      <h1>{talk.outline.title}</h1>
      <p>{byline(talk)}</p>
    </hgroup>
    children()
  </header>
}

pub view RehearsalNumber(place: Place?) {
  if place is some(it) {
    <p class="rehearsal-number">"Rehearsal {it.number} of {it.count}"</p>
  }
}

pub view SectionNumber(position: Int) { <span class="section-number">"{position + 1}"</span> }

pub view SectionList(sections: [Section]) {
  <ol class="list sections">
    for position, section in sections key position {
      <li>
        <SectionNumber position={position}/>
        <div>{section.title}</div>
        <span class="muted number">{time_span(sections, position)}</span>
      </li>
    }
  </ol>
}
