import icons { Icon }
import extra/undo { History }
import widgets/dialog
import widgets/shortcuts
import widgets/tooltips
import ./advising
import ./columns { Columns }
import ./editor { Editor, Notices }
import ./holding
import ./party
import ./room { Room }
import ./steadying
import ./verdict { Verdict }
import ./weight_panel { WeightPanel }

// Only a trick's form, Undo, Redo and restoring the example can alter a rating. A handler that uses
// none of those, even one that's added later, can only change the evening by party.save_adjustment.
claim never uses Storage.set except [party.save_adjustment, party.write_in_book, run, offer_example]
claim never uses party.write_in_book except [editor.TrickForm]

// Recording a step throws away what could be redone, so it's left to the one function that looks
// for a real change first.
claim never uses History.record except [party.remember]

// Apart from the sliders, the only change of weight that's made is the one that the advice gave.
claim never uses party.slide except [WeightPanel]

claim before party.make(step) {
  if step is :reweigh(change) {
    any advising.advice(_) returned given { given?.change == change }
  }
}

type Shortcut = undo | redo

const commands = [
  shortcuts.Command { id: Shortcut.undo, label: "Undo", keys: "mod+z" },
  shortcuts.Command { id: Shortcut.redo, label: "Redo", keys: "mod+shift+z" },
]

fn run(shortcut: Shortcut) {
  holding.cancel()
  match shortcut {
    :undo => party.step_back()
    :redo => party.step_forward()
  }
}

action offer_example() {
  skip if running

  detail = "It takes the place of your own tricks, guests and weights."
  if await dialog.confirm(
    "Restore the example party?",
    detail: detail,
    accept: "Restore",
    is_destructive: true,
  ) {
    party.restore_example()
  }
}

view Page() {
  var listener = shortcuts.Listener()

  fn hear(key: KeyEvent) {
    if key.key == "Escape" { holding.cancel() }
    if @listener.press(key, commands) is some(shortcut) { run(shortcut) }
  }

  <main
    class="light"
    class.steady={steadying.page_height is not none}
    style.--held-height="{steadying.page_height else 0.0}px"
    on.keydown={hear(event)}
  >
    <Masthead/>
    if party.is_unreadable {
      <p class="alert warning" role="alert">
        "What was saved here couldn’t be read, so this is the example party."
      </p>
    }
    <div class="desk" style.margin-top="{steadying.slack}px">
      <WeightPanel/>
      <Room/>
      <Verdict/>
    </div>
    <Columns/>
    <Colophon/>
    <Editor/>
    <dialog.ConfirmDialog/>
    <Notices/>
    <tooltips.Tooltips/>
  </main>
}

view Masthead() {
  <header>
    <hgroup>
      <h1>"Which Trick Tonight"</h1>
      <p>"or, the Drawing-Room Conjurer’s Guide to Not Being Found Out"</p>
    </hgroup>
    <div class="row history">
      <button class="small ghost" disabled={not party.can_undo} on.click={run(:undo)}>
        <Icon name={icons.undo_2}/>"Undo"
      </button>
      <button class="small ghost" disabled={not party.can_redo} on.click={run(:redo)}>
        <Icon name={icons.redo_2}/>"Redo"
      </button>
    </div>
  </header>
}

view Colophon() {
  <footer>
    <p class="aside">
      "Each total is your ratings times tonight’s weights. One guest in a wedge, or on its very edge, "
      "rules that trick out, and neither distance nor furniture will hide it. "
      "Your secrets stay in this browser."
    </p>
    <button class="small" on.click={offer_example()}>"Restore the example"</button>
  </footer>
}
