// The form in which a trick is written into the book, or revised. Nothing changes until it's saved.
import router
import unicode
import widgets/dialog
import widgets/toasts
import ./angles { Wedge }
import ./engravings { Engraving }
import ./evening { Step }
import ./names
import ./party
import ./presses { DoubleTapGuard }
import ./scoring { Criterion, Rating, Ratings }
import ./slider { Slider }
import ./studying
import ./tricks { Figure, Trick }
import ./wedge_fields { WedgeFields }
import ./wording

// Most tricks show from behind, so a new one starts that way.
const blank = Trick {
  name: "",
  ratings: Ratings { surprise: 3, reliability: 3, reset: 3, pocket: 3 },
  wedge: Wedge { start: 135, width: 90 },
}

var opened: Trick? = none

pub fn begin_new() { @opened = blank }
pub fn begin_revising(trick: Trick) { @opened = trick }

pub view Editor() {
  if @opened is some(trick) { <TrickDialog key={trick.id} original={trick}/> }
}

// The page's notices are hidden while a form is open, since they would cover its buttons.
pub view Notices() {
  <toasts.ToastList class="notices" class.withheld={@opened is not none}/>
}

// A half-written entry isn't lost by accident. Escape and a reload ask first, and a stray click
// outside doesn't close this kind of dialog.
view TrickDialog(original: Trick) {
  var draft = original
  live is_changed = @draft != original

  task guard_the_tab {
    run while @is_changed

    await router.ask_before_leaving("Leave without saving this entry?")
  }

  action dismiss() {
    skip if running

    if @is_changed {
      is_sure = await dialog.confirm(
        "Discard what you have written?",
        accept: "Discard",
        decline: "Keep writing",
        is_destructive: true,
      )
      if not is_sure { return }
    }

    @opened = none
  }

  <dialog.AlertDialog class="editor" aria-labelledby="editor-title" on.close={dismiss()}>
    <DoubleTapGuard/>
    <TrickForm original={original} draft={edit @draft}/>
  </dialog.AlertDialog>
}

view TrickForm(original: Trick, edit draft: Trick) {
  var problem: Text? = none

  // A trick that another tab has changed or removed meanwhile counts as new, so that saving loses
  // neither tab's work.
  live place = party.current.tricks.find(original)
  live is_new = @place is none
  live last_place = min(party.current.tricks.size, evening.max_tricks - 1)
  live position = @place else @last_place

  fn save() {
    trick = tidied(@draft)
    step: Step = if @is_new { :add_trick(trick) } else { :revise_trick(original, trick) }
    @problem = party.objection_to(step)
    if @problem is not none { return Window.focus("trick-name") }

    studying.choose(if @is_new { party.current.next_id } else { trick.id })
    party.write_in_book(step)
    @opened = none
  }

  fn remove() {
    step = Step.remove_trick(original)
    @problem = party.objection_to(step)
    if @problem is not none { return }

    party.write_in_book(step)
    toasts.show("{original.name} was torn out of the book. Undo brings it back.")
    @opened = none
  }

  <form class="ink-{@position}" on.submit={save()}>
    <h2 id="editor-title" class="caps ruled">
      if @is_new { "A new entry" } else { "Revise this entry" }
    </h2>
    <div class="stack">
      if @is_new and original != blank {
        <p class="alert warning" role="status">
          "This entry was changed in another tab, so Save adds yours as a new one."
        </p>
      }
      <label>
        "Name"
        <input
          id="trick-name"
          maxlength="40"
          aria-invalid={@problem is not none}
          value={edit @draft.name}
        />
      </label>
      if @problem is some(problem) { <p class="danger" role="alert">{problem}</p> }
      <label>"The effect" <textarea maxlength="200" value={edit @draft.effect}></textarea></label>
      <FigurePicker chosen={edit @draft.figure}/>
      <div class="ratings">
        <RatingField criterion={:surprise} rating={edit @draft.ratings.surprise}/>
        <RatingField criterion={:reliability} rating={edit @draft.ratings.reliability}/>
        <RatingField criterion={:reset} rating={edit @draft.ratings.reset}/>
        <RatingField criterion={:pocket} rating={edit @draft.ratings.pocket}/>
      </div>
    </div>
    <WedgeFields trick={edit @draft} position={@position}/>
    <footer>
      if not @is_new {
        <button type="button" class="ghost remove" on.click={remove()}>"Tear it out"</button>
      }
      <button type="button" on.click={@opened = none}>"Cancel"</button>
      <button class="primary">"Save"</button>
    </footer>
  </form>
}

fn tidied(draft: Trick) -> Trick {
  Trick {
    ..draft,
    name: names.tidied(draft.name),
    effect: unicode.trim(draft.effect),
    secret: unicode.trim(draft.secret),
  }
}

view FigurePicker(edit chosen: Figure) {
  <div class="figures" role="group" aria-label="Engraving">
    for figure in Figure.all {
      <button
        type="button"
        class="plain"
        aria-label={figure.label}
        aria-pressed={figure == @chosen}
        on.click={@chosen = figure}
      >
        <Engraving figure={figure}/>
      </button>
    }
  </div>
}

view RatingField(criterion: Criterion, edit rating: Rating) {
  live reading = "{@rating}, {wording.rating_phrase(criterion, @rating)}"

  <label>
    <span>{criterion.label}<span class="aside">" {@reading}"</span></span>
    <Slider
      aria-label="Rating for {criterion.label}"
      aria-valuetext={@reading}
      min="1"
      max={scoring.max_rating}
      current={@rating}
      on.slide={@rating = value}
    />
  </label>
}
