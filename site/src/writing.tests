// Writes in the book by way of a trick's form, for the page tests.
import test_tabs { BrowserTab }
import ./pointing { click_and_pause }

// This leaves the form open.
pub fn begin_trick(tab: BrowserTab, name: Str) {
  click_and_pause(tab, "Add a trick")
  tab.type("Name", name)
}

pub fn add_trick(tab: BrowserTab, name: Str) {
  begin_trick(tab, name)
  click_and_pause(tab, "Save")
}

// Changes one field of a trick, and saves it.
pub fn revise(tab: BrowserTab, name: Str, field: Str, text: Str) {
  click_and_pause(tab, "Revise {name}")
  tab.type(field, text)
  click_and_pause(tab, "Save")
}

pub fn tear_out(tab: BrowserTab, name: Str) {
  click_and_pause(tab, "Revise {name}")
  click_and_pause(tab, "Tear it out")
}
