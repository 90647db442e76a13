// Two rehearsals' charts, and the table of what changed. It gives no verdict.
import locale
import ../../share/comparison { Comparison, ComparisonRow, Rehearsal }
import ./chart { Chart }
import ./comparison_table { ComparisonTable }
import ./findings_view { ShadingCaption }
import ./percents { average_percent }

pub view ComparisonView(compared: Comparison) {
  live rows = compared.rows(:everyone)
  live scale = max(compared.earlier.outline.length(), compared.later.outline.length())
  var chosen: ComparisonRow? = none

  <div id="charts" class="stack">
    <RehearsalChart
      rehearsal={compared.earlier}
      side="Earlier"
      scale={@scale}
      title={@chosen?.title}
      position={@chosen?.section?.earlier}
      on.choose={@chosen = @rows.first_where(row => row.section?.earlier == value)}
    />
    <RehearsalChart
      rehearsal={compared.later}
      side="Later"
      scale={@scale}
      title={@chosen?.title}
      position={@chosen?.section?.later}
      on.choose={@chosen = @rows.first_where(row => row.section?.later == value)}
    />
  </div>
  <ComparisonTable
    compared={compared}
    chosen={@chosen?.section}
    on.choose={
      @chosen = value
      Window.scroll_into_view("charts")
    }
  />
}

// `title` is that of the chosen section, and `position` is none if this rehearsal doesn't have it.
view RehearsalChart(
  rehearsal: Rehearsal,
  side: Str,
  scale: Int,
  title: Str?,
  position: Size?,
  on.choose: Size,
) {
  live outline = rehearsal.outline
  live everyone = rehearsal.found.everyone
  live shaded = position.map(it => rehearsal.section(it))

  <figure class="card stack" aria-label="{side} rehearsal">
    <hgroup>
      <h2>"{side}: rehearsal {rehearsal.number}"</h2>
      <p>
        "{locale.date(@outline.date)} · {@outline.length()} min · {@everyone.listeners} listeners · {average_percent(@everyone)}% following"
      </p>
    </hgroup>
    <Chart
      sections={@outline.sections}
      found={rehearsal.found}
      shaded={@shaded}
      shared_scale={scale}
      on.choose={on.choose(value)}
    />
    <figcaption role="status">
      if @shaded is some(section) {
        <ShadingCaption
          title={@outline.sections[section.position].title}
          section={section}
          listeners={@everyone.listeners}
        />
      } else if title is some(missing) {
        "The section that you chose, “{missing}”, isn't in this rehearsal."
      } else {
        "Choose a section to shade it."
      }
    </figcaption>
  </figure>
}
