// What each section cost in two rehearsals.
import fields
import extra/data_table
import ../../share/comparison { Comparison, ComparisonRow, Figures, Pairing, Rehearsal }
import ../../share/costs { Cost }
import ../../share/groups { Group }
import ./group_switch { GroupSwitch }

// What the data table holds. Its cells are drawn from the comparison's row at this position.
data RowLabel { position: Size, title: Text }

RowLabel is fields.Fields

// `chosen` is the section that's shaded in the charts.
pub view ComparisonTable(compared: Comparison, chosen: Pairing?, on.choose: ComparisonRow) {
  var group = Group.everyone
  live rows = compared.rows(@group)
  live labels =
    List.filled_by(@rows.size, position => RowLabel { position, title: @rows[position].title })
  live columns = [
    data_table.column("title", "Section", sortable: false, cell_class: "wrap"),
    data_table.column("earlier", "Earlier", numeric: true, has_data: false),
    data_table.column("later", "Later", numeric: true, has_data: false),
    data_table.column("change", "Change", numeric: true, has_data: false),
  ]

  live table = data_table.table(@labels, label => "{label.position}", @columns, is_paged: false)

  <div class="stack costs">
    <hgroup>
      <h2>"What each section cost"</h2>
      <p>
        "A cost is the minutes charged to a section, divided by the number of {@group.members}. "
        if @group is :everyone {
          "Under it is how many got lost there."
        } else {
          "Only theirs are counted."
        }
      </p>
    </hgroup>
    <GroupSwitch compared={compared} group={edit @group}/>
    <data_table.Table table={@table} label="Costs" cards={false} class="comparison">
      view cell(label, field) {
        row = @rows.get(label.position) else return
        match field {
          "earlier" => <CostCell
            figures={row.earlier}
            rehearsal={compared.earlier}
            otherwise="New"
          />
          "later" => <CostCell figures={row.later} rehearsal={compared.later} otherwise="Cut"/>
          "change" => if row.change() is some(change) { <b>{signed(change)}</b> }
          else => <TitleCell row={row} is_chosen={row.section == chosen} on.click={on.choose(row)}/>
        }
      }
    </data_table.Table>
    <p class="muted">"Small audiences differ by chance, so a change may not come from the talk."</p>
  </div>
}

fn signed(change: Cost) -> Text {
  sign = if change.units > 0 { "+" } else if change.units < 0 { "−" } else { "" }
  "{sign}{change.abs()}"
}

view TitleCell(row: ComparisonRow, is_chosen: Bool, on.click) {
  if row.section is none {
    <b>{row.title}</b>
  } else {
    <button class="plain" class.chosen={is_chosen} aria-pressed={is_chosen} on.click={on.click()}>
      {row.title}
    </button>
  }
}

view CostCell(figures: Figures?, rehearsal: Rehearsal, otherwise: Str) {
  if figures is some(shown) {
    "{shown.cost}"
    if shown.listeners_lost is some(lost) {
      <small class="muted">" ({lost} of {rehearsal.found.everyone.listeners})"</small>
    }
  } else {
    <span class="badge">{otherwise}</span>
  }
}
