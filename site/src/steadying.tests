import json
import test_tabs { BoundingBox, BrowserTab, css, role, wait }
import ./angles { Wedge }
import ./geometry { Point }
import ./pointing { Pointer, on_plan, on_track, open_phone, plan, scroll_to, uncle_ray }
import ./reading { totals }
import ./staging { example_after, full_house, open_evening, uncle_behind_sofa }
import ./tricks { Trick }

with test_tabs

const pocket = "Weight of Pocket space"

type Held = guest | weight

// Takes hold of Uncle Ray or a weight, and moves it. What should stay still is given, as it was.
fn take_hold(tab: BrowserTab, pointer: Pointer, held: Held) -> (Text, BoundingBox) {
  (still, from, to) = match held {
    :guest => (plan, on_plan(tab, uncle_ray), on_plan(tab, Point { x: 270.0, y: 0.0 }))
    :weight => (
      css(".weights label:last-of-type input"),
      on_track(tab, pocket, 0.3),
      on_track(tab, pocket, 1.0),
    )
  }

  before = tab.bounding_box(still)
  pointer.go_down(tab, from)
  pointer.move_to(tab, to)
  (still, before)
}

// Each thing but the columns that could move the page. The scripts in test/ try those.
type Disturbance = warning_goes | other_tab_saves | wheel | page_down | focus_leaves

test "what's held stays still, whatever else happens, and the page is free once it's let go" {
  set_time_limit(120s)
  (pointer, width) = each((Pointer.finger, 320), (Pointer.mouse, 390))
  (held, disturbance) = (each(Held.all), each(Disturbance.all))
  tab = open_phone(width, 900)
  if disturbance == :warning_goes {
    tab.store(:local, "evening", "damaged")
    expect tab.count(role(:alert)) == 1
  }

  shown = tab.screen()
  (still, before) = take_hold(tab, pointer, held)
  expect tab.screen() != shown
  match disturbance {
    :warning_goes => {
      tab.press_in("Grandma", "left")
      expect tab.count(role(:alert)) == 0
    }
    :other_tab_saves => tab.store(:local, "evening", json.encode(full_house()))
    :wheel => tab.scroll_by(still, 0.0, 200.0)
    :page_down => tab.press("pagedown")
    :focus_leaves => tab.focus("Restore the example")
  }

  wait(1s)
  expect tab.bounding_box(still) == before

  pointer.let_go(tab)
  scroll_to(tab, 9000.0)
  footer = tab.bounding_box(css("footer"))
  expect 840.0 < footer.y + footer.height < 860.0
}

test "the plan stays under the pointer when a drag puts away a whole row of columns" {
  set_time_limit(120s)
  var planned = example_after([uncle_behind_sofa])
  for name in ["Six", "Seven", "Eight"] {
    planned.apply(:add_trick(Trick {
      ..planned.tricks[3],
      name,
      wedge: Wedge { start: 95, width: 10 },
    }))
  }

  tab = open_evening(planned)
  tab.resize(1280, 1600)
  tab.click("Short list")
  tab.scroll_by(plan, 0.0, 120.0)
  before = tab.bounding_box(plan)
  expect totals(tab).size == 7

  tab.point_at(plan, 197.0, 34.7)
  tab.pointer_down()
  tab.point_at(plan, uncle_ray.x, uncle_ray.y)
  expect totals(tab).size == 4 and tab.bounding_box(plan) == before
}
