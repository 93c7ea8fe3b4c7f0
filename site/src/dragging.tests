// Drags of the magician are in pivot.tests, and those of a ◆ are in studying.tests.
import test_tabs { open_tab }
import ./pointing { carry_uncle, plan, uncle_ray }
import ./reading { is_uncle_where_he_began, place_of, ratings, reasons, standings, totals, winner }
import ./writing { revise }

with test_tabs

test "moving the uncle behind the sofa knocks out the favorite, and alters no rating or total" {
  tab = open_tab("/")
  before = (ratings(tab), totals(tab))
  carry_uncle(tab, 270.0, 0.0)
  tab.pointer_up()
  tab.point_at(plan, 0.0, -100.0)
  expect tab.attribute("Uncle Ray", "aria-valuetext") == "90° right, 2.7 m away"
  expect winner(tab) == "The Restless Queen"
  expect standings(tab)
    == ["Ruled out", "Tonight’s trick", "Ruled out", "In the running", "Runner-up"]
  expect reasons(tab)[0] == "Uncle Ray would see the coin clipped behind your fingers."
  expect (ratings(tab), totals(tab)) == before
}

test "the verdict follows a drag, and Escape takes it back" {
  tab = open_tab("/")
  carry_uncle(tab, 270.0, 0.0)
  expect winner(tab) == "The Restless Queen"
  tab.press("escape")
  tab.point_at(plan, 260.0, 10.0)
  tab.pointer_up()
  expect winner(tab) == "The Miser’s Farewell"
  expect is_uncle_where_he_began(tab)
}

test "a guest who's dragged off the plan stops at the wall" {
  tab = open_tab("/")
  carry_uncle(tab, 500.0, 0.0)
  tab.pointer_up()
  expect place_of(tab, "Uncle Ray") == "translate(285 0)"
}

test "a guest who's held by the shoulder doesn't jump to the pointer" {
  tab = open_tab("/")
  (aside, below) = each((0.0, 15.0), (15.0, 0.0))
  tab.point_at(plan, uncle_ray.x + aside, uncle_ray.y + below)
  tab.pointer_down()
  tab.point_at(plan, 270.0 + aside, below)
  tab.pointer_up()
  expect tab.attribute("Uncle Ray", "aria-valuetext") == "90° right, 2.7 m away"
}

test "a drag that's called off isn't saved along with a change that was made during it" {
  tab = open_tab("/")
  carry_uncle(tab, 270.0, 0.0)
  tab.press_in("Grandma", "right")
  tab.press(each("escape", "ctrl+z"))
  tab.pointer_up()
  expect is_uncle_where_he_began(tab)
}

test "a drag keeps a rating that another tab revised while it was under way" {
  (first, second) = (open_tab("/"), open_tab("/"))
  carry_uncle(first, 270.0, 0.0)
  revise(second, "The Sealed Prophecy", "Rating for Surprise", "5")
  first.pointer_up()
  expect totals(first) == ["72", "70", "65", "57", "79"] and totals(second) == totals(first)
  expect standings(second)[0] == "Ruled out"
}
