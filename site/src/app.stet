import widgets/toasts
import widgets/tooltips
import ./columns { Columns }
import ./dragging
import ./editor { Editor }
import ./party
import ./room { Room }
import ./sliders { Sliders }
import ./verdict { Verdict }

view Page() {
  <main class="light" on.keydown.escape={dragging.cancel()}>
    <header>
      <hgroup>
        <h1>"Which Trick Tonight"</h1>
        <p>"or, the Drawing-Room Conjurer’s Guide to Not Being Found Out"</p>
      </hgroup>
    </header>
    if party.is_unreadable {
      <p class="alert warning" role="alert">
        "What was saved here couldn’t be read, so this is the example party."
      </p>
    }
    <div class="desk">
      <Sliders/>
      <Room/>
      <Verdict/>
    </div>
    <Columns/>
    <Editor/>
    <toasts.ToastList/>
    <tooltips.Tooltips/>
  </main>
}
