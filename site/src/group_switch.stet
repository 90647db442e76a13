// Chooses whose costs a comparison's table gives.
import ../../share/comparison { Comparison, Rehearsal }
import ../../share/groups { Group, subgroups }

pub view GroupSwitch(compared: Comparison, edit group: Group) {
  live offered = Group.all.filter(it => compared.offers(it))
  live reasons = [why_not(compared.earlier), why_not(compared.later)].filter_map(it => it)

  if @offered.size > 1 {
    <div class="row">
      <div class="segmented" role="group" aria-label="Whose costs">
        for choice in @offered {
          <button aria-pressed={@group == choice} on.click={@group = choice}>{choice.label}</button>
        }
      </div>
    </div>
  }
  if not @reasons.is_empty() { <p class="alert">{@reasons.join(" ")}</p> }
}

// Returns none if the rehearsal draws both groups' curves.
fn why_not(rehearsal: Rehearsal) -> Text? {
  since = "can't be compared, since rehearsal {rehearsal.number}"
  if rehearsal.found.groups is none {
    return "The groups {since} had a single person in one of them, and its costs would be their report."
  }

  empty = try subgroups.first_where(group => group.curve_in(rehearsal.found) is none)
  "{empty.label} {since} had none."
}
