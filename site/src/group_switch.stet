// Chooses whose costs a comparison's table gives.
import ../../share/comparison { Comparison, Rehearsal }
import ../../share/report { Background }

// `group` is none for everyone.
pub view GroupSwitch(compared: Comparison, edit group: Background?) {
  live offered = Background.all.filter(background => compared.offers(background))
  live reasons = [why_not(compared.earlier), why_not(compared.later)].filter_map(it => it)

  if not @offered.is_empty() {
    <div class="row">
      <div class="segmented" role="group" aria-label="Whose costs">
        <button aria-pressed={@group is none} on.click={@group = none}>"Everyone"</button>
        for background in @offered {
          <button aria-pressed={@group == background} on.click={@group = background}>
            if background is :specialist { "Specialists" } else { "Outsiders" }
          </button>
        }
      </div>
    </div>
  }
  if not @reasons.is_empty() { <p class="alert">{@reasons.join(" ")}</p> }
}

// Returns none if the rehearsal draws both groups' curves.
fn why_not(rehearsal: Rehearsal) -> Text? {
  since = "can't be compared, since rehearsal {rehearsal.number}"
  groups = rehearsal.found.groups
    else return "The groups {since} had a single person in one of them, and its costs would be their report."

  if groups.specialists.listeners == 0 { return "Specialists {since} had none." }
  if groups.outsiders.listeners == 0 { return "Outsiders {since} had none." }
  none
}
