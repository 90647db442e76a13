// The sections that cost the most, and those that brought people back.
import fields
import extra/data_table
import ../../share/findings { Findings, SectionFindings }
import ../../share/groups { Group, subgroups }
import ../../share/outline { Section }
import ./percents { percent }
import ./talk_parts { time_span }

data RankingRow { position: Size, title: Text, minutes_missed: Int, listeners_lost: Int }

RankingRow is fields.Fields

// `chosen` is the section that's shaded in the chart.
pub view Ranking(sections: [Section], found: Findings, chosen: Size?, on.choose: Size) {
  live costly = found.ranking.filter(section => section.minutes_missed > 0)
  live rows = @costly.map(section => RankingRow {
    position: section.position,
    title: sections[section.position].title,
    minutes_missed: section.minutes_missed,
    listeners_lost: section.listeners_lost,
  })

  live columns = [
    data_table.column("title", "Section", sortable: false, cell_class: "wrap"),
    data_table.column("listeners_lost", "Listeners lost", width: 130),
    data_table.column("minutes_missed", "Minutes missed", width: 220),
  ]

  live table = data_table.table(
    @rows,
    row => "{row.position}",
    @columns,
    default_sort: "-minutes_missed",
    is_paged: false,
  )

  <data_table.Table table={@table} label="Ranking" empty="No section lost anyone." class="ranking">
    view cell(row, field) {
      section = @costly.first_where(it => it.position == row.position) else return
      match field {
        "title" => <SectionCell
          sections={sections}
          section={section}
          is_chosen={chosen == row.position}
          on.click={on.choose(row.position)}
        />
        "minutes_missed" => <CostBar section={section} most={@costly[0].minutes_missed}/>
        else => "{@table.cell_text(row, field)}"
      }
    }
  </data_table.Table>
  if found.groups is not none and not @costly.is_empty() {
    <p class="key muted">
      for group in subgroups {
        <span class={group.members}>"Missed by {group.members}"</span>
      }
    </p>
  }
}

view SectionCell(sections: [Section], section: SectionFindings, is_chosen: Bool, on.click) {
  live reasons = section.reasons.map(given => "{given.reason.label} ({given.count})")

  <div class="section">
    <span class="rank" aria-label="Rank {section.rank}">"{section.rank}"</span>
    <button class="plain" class.chosen={is_chosen} aria-pressed={is_chosen} on.click={on.click()}>
      {sections[section.position].title}
    </button>
    <small class="muted">
      "Section {section.position + 1}, {time_span(sections, section.position)}"
    </small>
    if not @reasons.is_empty() { <small class="reasons">{@reasons.join(" · ")}</small> }
  </div>
}

data BarPart { key group: Group, minutes: Int }

// The bar is split between the groups, if those are shown.
view CostBar(section: SectionFindings, most: Int) {
  live split =
    subgroups.filter_map(group => BarPart { group, minutes: try group.minutes_missed(section) })
  live parts: List<BarPart> = if @split.is_empty() {
    [BarPart { group: :everyone, minutes: section.minutes_missed }]
  } else {
    @split
  }

  <div class="cost">
    <span class="track">
      for part in @parts if part.minutes > 0 {
        <span
          class={part.group.members}
          style.width="{percent(part.minutes, most)}%"
          role="img"
          aria-label="{part.minutes} min missed by {part.group.members}"
        ></span>
      }
    </span>
    <b>"{section.minutes_missed}"</b>
  </div>
  if not @split.is_empty() {
    <small class="split muted">
      {@split.map(part => "{part.minutes} by {part.group.members}").join(", ")}
    </small>
  }
}

pub view Recoveries(sections: [Section], found: Findings) {
  live helpful = found.ranking
    .filter(section => section.listeners_back > 0)
    .sorted_by(section => (-section.listeners_back, section.position))

  if @helpful.is_empty() {
    <p class="empty">
      if found.lost_at_end == 0 {
        "Nobody needed bringing back."
      } else {
        "Nobody who got lost came back."
      }
    </p>
  }
  <ol class="list recoveries">
    for section in @helpful {
      <li>
        <div>
          {sections[section.position].title}
          <small>"Section {section.position + 1}, {time_span(sections, section.position)}"</small>
        </div>
        <span class="badge success">
          "{section.listeners_back} of {section.listeners_awaited} came back"
        </span>
      </li>
    }
  </ol>
}
