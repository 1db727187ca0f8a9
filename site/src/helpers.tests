// Helpers for the tests that open the page.
import test_tabs { BrowserTab, css, in_row }

// What the matching elements say, with ordinary spaces in place of those that don't break.
pub fn shown(tab: BrowserTab, selector: Str) -> List<Text> { plain(tab.texts(css(selector))) }

// The same, within the table's row for one wine.
pub fn in_wine(tab: BrowserTab, name: Str, selector: Str) -> Text {
  plain(tab.texts(in_row(name, css(selector)))).join("|")
}

fn plain(texts: [Text]) -> List<Text> { texts.map(text => text.replace("\u{a0}", " ")) }
