// Reads back what the page shows and saves, for the page tests.
import test_tabs { BrowserTab, css }
import ./pointing { uncle_ray }

pub fn totals(tab: BrowserTab) -> List<Text> { tab.texts(css(".entry .total")) }
pub fn standings(tab: BrowserTab) -> List<Text> { tab.texts(css(".entry .standing")) }
pub fn reasons(tab: BrowserTab) -> List<Text> { tab.texts(css(".entry .reason")) }
pub fn ratings(tab: BrowserTab) -> List<Text> { tab.texts(css(".entry .rating")) }
pub fn numerals(tab: BrowserTab) -> List<Text> { tab.texts(css(".entry .numeral")) }
pub fn put_away_line(tab: BrowserTab) -> Text? { tab.texts(css(".put-away")).first() }
pub fn winner(tab: BrowserTab) -> Text { tab.texts(css(".verdict .winner")).join("|") }
pub fn stance(tab: BrowserTab) -> Text { tab.texts(css(".stance")).join("|") }
pub fn weights(tab: BrowserTab) -> List<Text> { tab.texts(css(".weight")) }

pub fn place_of(tab: BrowserTab, name: Str) -> Text? {
  tab.attribute(css(".guest", showing: name), "transform")
}

pub fn is_uncle_where_he_began(tab: BrowserTab) -> Bool {
  place_of(tab, "Uncle Ray") == "translate({uncle_ray.x} {uncle_ray.y})"
}

pub fn saved_text(tab: BrowserTab) -> Text {
  tab.stored(:local, "evening") else panic("nothing was saved")
}
