// The ways in which someone can leave a screen and come back to it.
import test_tabs { BrowserTab, TabStorageArea }
import server/scenarios { TestClient }

pub type Detour =
  | stays
  | reloads
  | goes_back            // by Back, and returns by a link
  | follows_a_link       // to the first screen, and returns by a link
  | visits_another       // by its address, and returns by Back
  | closes_the_tab       // and opens its address in a new one
  | starts_in_a_new_tab  // once this one is closed, and returns by a link

// Returns the tab that they end up in. `link` is the one that they return by, `new_tab_at` is where
// they'd find that in a new tab, and `meanwhile` runs while they're away.
pub fn Detour.take_while(
  self,
  person: TestClient,
  tab: BrowserTab,
  link: Str = "",
  new_tab_at: Str = "/",
  meanwhile: fn(),
) -> BrowserTab {
  address = tab.address()
  match self {
    :stays | :reloads => {}
    :goes_back => tab.back()
    :follows_a_link => tab.click("Talks")
    :visits_another => tab.visit("/")
    :closes_the_tab | :starts_in_a_new_tab => tab.close()
  }

  meanwhile()
  match self {
    :stays => {}
    :reloads => tab.reload()
    :goes_back | :follows_a_link => tab.click(link)
    :visits_another => tab.back()
    :closes_the_tab => return person.open_tab(address)
    :starts_in_a_new_tab => {
      new_tab = person.open_tab(new_tab_at)
      new_tab.click(link)
      return new_tab
    }
  }

  tab
}

// The same, with nothing happening meanwhile.
pub fn Detour.take_in(
  self,
  person: TestClient,
  tab: BrowserTab,
  link: Str = "",
  new_tab_at: Str = "/",
) -> BrowserTab {
  @take_while(person, tab, link: link, new_tab_at: new_tab_at, () => {})
}

// Erases what the page has stored, as a killed browser may, but leaves the form's own draft.
pub fn lose(tab: BrowserTab, area: TabStorageArea) {
  for key in tab.stored_keys(area) {
    if not key.starts_with("stet-") { tab.store(area, key, none) }
  }
}
