import test_tabs { BrowserTab, css, open_tab }

with test_tabs

fn place_of(tab: BrowserTab, name: Str) -> Text? {
  tab.attribute(css(".guest", showing: name), "transform")
}

test "a wedge is drawn between its two edges" {
  tab = open_tab("/")
  expect tab.count(css(".plan .wedge")) == 5
  expect tab.texts(css(".plan .ring")) == ["I", "II", "III", "IV", "V"]

  // These are 450 times the sine and cosine of 75°, 102° and 130°.
  outline = tab.attribute(css(".wedge.ink-0 .wash"), "d") else ""
  expect outline.starts_with("M434.7 -116.5 A450 450 0 0 1 440.2 93.6 A450 450 0 0 1 344.7 289.3")
}

test "guests are drawn where they stand, and one who can see has a sightline" {
  tab = open_tab("/")
  expect place_of(tab, "Uncle Ray") == "translate(155.6 -109)"
  expect place_of(tab, "Little Ivy") == "translate(-174.3 15.3)"
  expect tab.texts(css(".guest.witness")) == ["Little Ivy"]
  expect tab.attribute(css(".sightline"), "x1") == "-174.3"
}
