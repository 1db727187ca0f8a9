// Helpers for the tests that open the page.
import test_tabs { BrowserTab, css, in_row, open_blank_tab }

// What the matching elements say, with ordinary spaces in place of those that don't break.
pub fn shown(tab: BrowserTab, selector: Str) -> List<Text> { plain(tab.texts(css(selector))) }

// The same, within the table's row for one wine.
pub fn in_wine(tab: BrowserTab, name: Str, selector: Str) -> Text {
  plain(tab.texts(in_row(name, css(selector)))).join("|")
}

fn plain(texts: [Text]) -> List<Text> { texts.map(text => text.replace("\u{a0}", " ")) }

pub fn price_of(tab: BrowserTab, name: Str) -> Text { in_wine(tab, name, ".price") }

// Each wine of the price table, with its new price.
pub fn new_prices(tab: BrowserTab) -> List<Text> {
  shown(tab, ".wine button, .price").chunks(2).map(pair => pair.join(" at "))
}

// Fills in a field that saves when Enter is pressed.
pub fn enter(tab: BrowserTab, field: Str, text: Str) {
  tab.type(field, text)
  tab.press_in(field, "enter")
}

// A window that's tall enough for the table to draw every wine of the example.
pub fn open_page() -> BrowserTab {
  tab = open_blank_tab()
  tab.resize(1360, 1800)
  tab.visit("/")
  tab
}

// Opens the dialog and pastes the list, but doesn't use it.
pub fn paste_list(tab: BrowserTab, list: Str) {
  tab.click("Paste costs")
  tab.paste("The list", list)
}

// Pastes a list that doesn't say what its costs are for, and answers that they're the packs'.
pub fn paste_and_answer(tab: BrowserTab, list: Str) {
  paste_list(tab, list)
  tab.click("The pack")
}

// A list replaces the example, unless this is done before it's used.
pub fn keep_example(tab: BrowserTab) { tab.click("Clear the example wines first") }

// Pastes a list that has headings, and uses every line beneath them.
pub fn use_list(tab: BrowserTab, list: Str, keeps_example: Bool = false) {
  paste_list(tab, list)
  if keeps_example { keep_example(tab) }
  tab.click("Use {(list.lines().size - 1).with_noun("line", "lines")}")
}

// Opens the page, with the list's wines in place of the example's.
pub fn open_cellar(list: Str, max_rise: Str = "") -> BrowserTab {
  tab = open_page()
  use_list(tab, list)
  if not max_rise.is_empty() { enter(tab, "Raise by at most", max_rise) }
  tab
}

// These two put headings over lines such as "Roux;Morgon 2025;6;10,50".
pub fn by_bottle(lines: [Str]) -> Text {
  "Domaine;Vin;Colisage;Prix HT bouteille\n{lines.join("\n")}"
}

pub fn by_case(lines: [Str]) -> Text { "Domaine;Vin;Colisage;Prix HT carton\n{lines.join("\n")}" }

// With no limit, Morgon goes to 21,50 € and Fleurie to 22,50 €, and Gamay is held.
pub const roux_wines = """
  Domaine;Vin;Colisage;Prix HT carton;Prix actuel
  Roux;Morgon 2025;6;63,00;19,50
  Roux;Fleurie 2025;6;67,20;20,00
  Roux;Gamay 2025;12;69,60;11,50
  """

// Two growers' wines, whose prices don't move.
pub const her_wines = """
  Domaine;Vin;Colisage;Prix HT carton;Prix actuel
  Domaine Roux;Morgon 2024;6;58,20;19,50
  Domaine Roux;Morgon Vieilles Vignes 2023;6;72,00;23,90
  Domaine Roux;Chénas 2023;6;60,00;20,50
  Domaine Faure;Saint-Joseph 2023;6;90,00;28,00
  Domaine Faure;Saint-Joseph Blanc 2023;6;96,00;30,00
  Domaine Faure;Cornas;6;156,00;48,00
  """

// Two of `her_wines` at a bottle's cost, as their grower spells them.
pub const roux_list = ["Dom. Roux;Morgon 2025;6;10,50", "Dom. Roux;Morgon VV 2024;6;12,00"]

pub fn open_labels(tab: BrowserTab) { tab.click(css("[role=tab]", showing: "Labels")) }

pub fn mark_shelved(tab: BrowserTab) {
  open_labels(tab)
  tab.click("Mark as shelved")
  tab.click("Put them on the shelves")
}

pub fn shelve_and_return(tab: BrowserTab) {
  mark_shelved(tab)
  tab.click(css("[role=tab]", showing: "Prices"))
}

pub fn pick(tab: BrowserTab, field: Str, option: Str) {
  tab.click(field)
  tab.click(css("[role=option]", text: option))
}

// What the wine's sheet lists under "Linked names".
pub fn links_on(tab: BrowserTab, wine: Str) -> List<Text> {
  tab.click(wine)
  links = shown(tab, ".links li > span")
  tab.click("Close")
  links
}

pub fn saved(tab: BrowserTab) -> Text {
  tab.stored(:local, "ardoise") else panic("nothing is saved")
}

pub fn download_backup(tab: BrowserTab) -> Text {
  tab.click("Backups")
  tab.click("Download a backup")
  tab.downloads()[0].text()
}

pub fn open_backup(tab: BrowserTab, text: Str) {
  tab.add_file("backup.json", "application/json", text.bytes)
  tab.type(css("input[type=file]"), "backup.json")
}
