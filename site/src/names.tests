import test_tabs { css, open_tab }
import ./pointing { click_and_pause }

with test_tabs

test "no form lets in a name that reads as blank or as another, however it's spaced" {
  set_time_limit(120s)
  gap = each("  ", "\u{a0}", " \u{3000}", "\u{200b} ", " \u{2060}")
  tab = open_tab("/")
  click_and_pause(tab, "Guest list")
  for field in [css("dialog li:last-child input"), "New guest’s name"] {
    for name in [gap, "Uncle{gap}Ray", "{gap}Grandma{gap}"] {
      tab.type(field, name)
      tab.press("enter")
    }
  }

  tab.press("escape")
  expect tab.stored(:local, "evening") is none
  click_and_pause(tab, "Add a trick")
  for name in [gap, "{gap}The Wedded{gap}Rings"] {
    tab.type("Name", name)
    click_and_pause(tab, "Save")
    expect tab.stored(:local, "evening") is none
  }
}
