// While the plan or a weight is held, it stays still on the screen, whatever comes and goes.
import browser
import page

// How things stood when he took hold of what `selector` finds.
data Hold { selector: Text, top: F64, scroll_y: F64, page_height: F64 }

var hold: Hold? = none
var pointers = Set<Int>()

// The page keeps this height meanwhile. If it changed, the page might scroll, or a scrollbar might
// come or go.
pub live page_height = @hold?.page_height

// The pixels that make up for whatever has come or gone above the thing that's held.
pub var slack = 0.0

// This has to come before the pointer's first change. It lasts until every such pointer has let go.
pub fn keep_still(selector: Str, pointer: Int) {
  @pointers.add(pointer)
  if @hold is not none { return }
  (held, root) = (page.rect(selector) else return, page.rect("html") else return)
  @hold = Hold { selector, top: held.y, scroll_y: window.scroll_y, page_height: root.height }
}

task undo_any_drift {
  run while @hold is not none

  MutationObserver(_ => put_back())
    .observe(document, subtree: true, child_list: true, character_data: true)
  window.on_scroll(_ => put_back())
  window.on_wheel(event => event.prevent_default(), passive: false)
  window.on_pointerup(event => let_go(event), capture: true)
  window.on_pointercancel(event => let_go(event), capture: true)

  // A menu can swallow a release.
  window.on_pointermove(
    event => if event.pointer_type != "touch" and event.buttons == 0 { let_go(event) },
    capture: true,
  )
  await until @hold is none
}

fn put_back() {
  was = @hold else return
  if window.scroll_y != was.scroll_y { window.scroll_to(top: was.scroll_y) }
  @slack += was.top - (page.rect(was.selector) else return).y
}

fn let_go(event: browser.PointerEvent) {
  _ = @pointers.swap_remove(event.pointer_id)
  if not @pointers.is_empty() { return }
  @hold = none
  @slack = 0.0
}
