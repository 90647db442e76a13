// A finished rehearsal, beside an earlier one.
import icons { Icon }
import locale
import widgets/menus
import ../../src/comparisons
import ./comparison_view { ComparisonView }
import ./layout { Shell }

view ComparisonScreen(id: Text, earlier_id: Text) at "/talks/{id}/compare/{earlier_id}" in Shell {
  live compared = await Server.comparisons.get(id, earlier_id)
  live choices = await Server.comparisons.choices(id)

  <title>"Comparing rehearsals of {@compared.later.outline.title}"</title>
  <header>
    <hgroup>
      <h1>{@compared.later.outline.title}</h1>
      <p>
        "Rehearsal {@compared.later.number}, compared with rehearsal {@compared.earlier.number}"
      </p>
    </hgroup>
    <div class="row">
      if @choices.size > 1 {
        <menus.Menu>
          view label() { "Compare with another" <Icon name={icons.chevron_down}/> }
          for choice in @choices.reversed() if choice.id != earlier_id {
            <menus.MenuLink href="/talks/{id}/compare/{choice.id}">
              "Rehearsal {choice.number}, {locale.date(choice.date)}"
            </menus.MenuLink>
          }
        </menus.Menu>
      }
      <a class="button ghost" href="/talks/{id}">
        <Icon name={icons.arrow_left}/>"Back to the talk"
      </a>
    </div>
  </header>
  <ComparisonView compared={@compared}/>
}

// Leads from a finished rehearsal to its comparison with the latest one before it, if there is one.
pub view CompareLink(id: Str) {
  live choices = Server.comparisons.choices(id)

  if @choices?.last() is some(latest) {
    <a class="button primary" href="/talks/{id}/compare/{latest.id}">
      <Icon name={icons.git_compare_arrows}/>
      "Compare with rehearsal {latest.number}"
    </a>
  }
}
