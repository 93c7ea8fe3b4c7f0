// While the plan or a weight is held, it stays still on the screen, whatever comes and goes.
import browser
import page

// How things stood when he took hold of what `selector` finds.
data Anchor { selector: Text, top: F64, scroll_y: F64, page_height: F64 }

var anchor: Anchor? = none

// The page keeps this height meanwhile. If it changed, the page might scroll, or a scrollbar might
// come or go.
pub live page_height = @anchor?.page_height

// The pixels that make up for whatever has come or gone above the thing that's held.
pub var slack = 0.0

// If he takes hold of a second thing, it's still the first that stays put.
pub fn keep_still(selector: Str) {
  if @anchor is not none { return }
  (held, root) = (page.rect(selector) else return, page.rect("html") else return)
  @anchor = Anchor { selector, top: held.y, scroll_y: window.scroll_y, page_height: root.height }
}

pub fn let_settle() {
  @anchor = none
  @slack = 0.0
}

task undo_any_drift {
  run while @anchor is not none

  MutationObserver(_ => put_back())
    .observe(document, subtree: true, child_list: true, character_data: true)
  window.on_scroll(_ => put_back())
  window.on_wheel(event => event.prevent_default(), passive: false)
  await until @anchor is none
}

fn put_back() {
  was = @anchor else return
  if window.scroll_y != was.scroll_y { window.scroll_to(top: was.scroll_y) }
  @slack += was.top - (page.rect(was.selector) else return).y
}
