import test_tabs { open_blank_tab, open_tab, role }
import ./reading { reasons, totals, winner }

with test_tabs

test "tricks, weights, guests and wedges all outlast a reload" {
  tab = open_tab("/")
  tab.type("Weight of Surprise", "10")
  for _ in 0..3 { tab.press_in("Uncle Ray", "right") }
  tab.press_in("Wedge’s start", "left")
  tab.click("Add a trick")
  tab.type("Name", "The Shy Thimble")
  tab.click("Save")
  tab.reload()
  expect totals(tab) == ["80", "78", "73", "67", "69", "60"]
  expect reasons(tab)[0] == "Uncle Ray would see the coin clipped behind your fingers."
}

test "a save that breaks the rules is set aside, and the page says so" {
  tab = open_tab("/")
  tab.type("Weight of Surprise", "10")
  text = tab.stored(:local, "evening") else panic("nothing was saved")
  (sound, damaged) = each((`"surprise":10`, `"surprise":11`), (`"id":2`, `"id":1`), (`{`, `[`))
  tab.store(:local, "evening", text.replace(sound, damaged))
  tab.reload()
  expect tab.has_text(role(:alert), "couldn’t be read")
  expect totals(tab) == ["72", "70", "65", "57", "63"]
}

test "the page still works when nothing can be saved" {
  tab = open_tab("/")
  tab.set_storage_full(true)
  tab.type("Weight of Reset time", "0")
  tab.type("Weight of Surprise", "0")
  expect totals(tab) == ["30", "32", "23", "13", "37"]
}

test "saving a revision puts back a trick that another tab tore out meanwhile" {
  (first, second) = (open_tab("/"), open_tab("/"))
  first.click("Revise The Restless Queen")
  first.type("Rating for Surprise", "5")
  second.click("Revise The Restless Queen")
  second.click("Tear it out")
  second.type("Weight of Pocket space", "4")
  first.click("Save")
  expect totals(first) == ["77", "66", "58", "67", "82"] and totals(second) == totals(first)
}
