// What a closed talk's reports add up to.
import ../../share/findings { Findings, SectionFindings }
import ../../share/outline { Section }
import ./chart { Chart }

pub view FindingsView(sections: [Section], found: Findings) {
  var chosen: Size? = none

  // It starts with the most costly section, if any cost anything.
  live shaded = found.ranking.first_where(section => match @chosen {
    some(position) => section.position == position
    none => section.minutes_missed > 0
  })

  <figure class="card stack">
    <h2>"Who was still following"</h2>
    <Chart sections={sections} found={found} shaded={@shaded} on.choose={@chosen = value}/>
    <figcaption role="status">
      if @shaded is some(section) {
        <Cost
          title={sections[section.position].title}
          section={section}
          listeners={found.everyone.listeners}
        />
      } else {
        "Everyone followed the whole talk."
      }
    </figcaption>
    if found.groups is none {
      <p class="alert">
        "Specialists and outsiders aren't drawn apart, since one of those groups is a single person, and its curve would be their report."
      </p>
    }
  </figure>
}

view Cost(title: Str, section: SectionFindings, listeners: Int) {
  if section.listeners_lost == 0 {
    "Nobody got lost in “{title}”."
  } else {
    <span class="swatch"></span>
    <b>"“{title}”"</b>
    " lost {section.listeners_lost} of {listeners} listeners, who missed {section.minutes_missed} min in all. The shading shows what you'd win back by keeping them."
  }
}
