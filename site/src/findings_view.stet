// What a closed talk's reports add up to.
import browser
import icons { Icon }
import ../../share/findings { Findings, SectionFindings }
import ../../share/outline { Section }
import ./chart { Chart }
import ./curves_csv { curves_csv }
import ./percents { average_percent, percent }
import ./ranking { Ranking, Recoveries }

pub view FindingsView(sections: [Section], found: Findings) {
  var chosen: Size? = none

  // It starts with the most costly section, if any cost anything.
  live shaded = found.ranking.first_where(section => match @chosen {
    some(position) => section.position == position
    none => section.minutes_missed > 0
  })

  <Summary found={found}/>
  <figure id="curves" class="card stack">
    <div class="row">
      <h2>"Who was still following"</h2>
      <button
        class="ghost small end"
        aria-label="Download as CSV"
        on.click={Files.download(File([curves_csv(sections, found)], "curves.csv"))}
      >
        <Icon name={icons.download}/>
        "CSV"
      </button>
    </div>
    <Chart sections={sections} found={found} shaded={@shaded} on.choose={@chosen = value}/>
    <figcaption role="status">
      if @shaded is some(section) {
        <ShadingCaption
          title={sections[section.position].title}
          section={section}
          listeners={found.everyone.listeners}
        />
      } else {
        "Everyone followed the whole talk."
      }
    </figcaption>
    if found.groups is none {
      <p class="alert">
        "Specialists and outsiders aren't drawn apart, since one of those groups is a single person, and its curve would be their report."
      </p>
    }
  </figure>
  <div class="with-aside">
    <div class="stack">
      <hgroup>
        <h2>"What cost the most"</h2>
        <p>"Each section is charged with all that was missed by those who got lost in it."</p>
      </hgroup>
      <Ranking
        sections={sections}
        found={found}
        chosen={@shaded?.position}
        on.choose={
          @chosen = value
          Window.scroll_into_view("curves")
        }
      />
    </div>
    <aside class="stack">
      <hgroup>
        <h2>"What brought people back"</h2>
        <p>"These are where listeners found the thread again."</p>
      </hgroup>
      <Recoveries sections={sections} found={found}/>
    </aside>
  </div>
}

view Summary(found: Findings) {
  live everyone = found.everyone
  live fewest = @everyone.following.min() else panic("a talk lasts at least a minute")
  live first_low = @everyone.following.find(@fewest) else panic("that's one of them")

  <dl class="stats">
    <div>
      <dt>"Following, on average"</dt>
      <dd>"{average_percent(@everyone)}%"</dd>
    </div>
    <div>
      <dt>
        "Lowest point"
        if @fewest < @everyone.listeners { ", at {@first_low} min" }
      </dt>
      <dd>"{percent(@fewest, @everyone.listeners)}%"</dd>
    </div>
    <div><dt>"Never got lost"</dt><dd>"{found.never_lost} of {@everyone.listeners}"</dd></div>
    <div>
      <dt>"Still lost at the end"</dt><dd>"{found.lost_at_end} of {@everyone.listeners}"</dd>
    </div>
  </dl>
}

// Says what the section that's shaded in a chart cost.
pub view ShadingCaption(title: Str, section: SectionFindings, listeners: Int) {
  if section.listeners_lost == 0 {
    "Nobody got lost in “{title}”."
  } else {
    <span class="swatch"></span>
    <b>"“{title}”"</b>
    " lost {section.listeners_lost} of {listeners} listeners, who missed {section.minutes_missed} min in all. The shading shows what you'd win back by keeping them."
  }
}
