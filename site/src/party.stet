// The evening that's being planned, which is saved in the browser, and its history for Undo.
import storage
import extra/undo { History }
import ./evening { Evening, Step }
import ./example
import ./judging
import ./placings
import ./scoring { Reweighting }
import ./turning { Turn }

type Drag = Step where it is :face(_) | :move_guest(_, _) | :set_wedge(_, _)

// Undo would erase another tab's work, so the history is forgotten when one saves.
live saved = storage.slot("evening", example.evening(), on.outside_change: forget_history())

var history = History<Evening>.new()
var before_slide: Evening? = none

pub live is_unreadable = @saved.is_unreadable
pub live can_undo = @history.can_undo()
pub live can_redo = @history.can_redo()

// A drag that's under way shows everywhere on the page, but isn't kept until it's let go.
var trial: Drag? = none

pub live current = with_trial(@saved.value, @trial)
pub live entries = @current.entries()
pub live placings = placings.of(@current)
pub live verdict = judging.decide(@entries)
pub live favorite = judging.favorite(@entries)

fn with_trial(take base: Evening, step: Drag?) -> Evening {
  claim evening.keeps_ratings(old base, result)

  if step is some(tried) { base.adjust(tried) }
  base
}

// A tab that was frozen may have missed another's save, so each change starts by looking again.
fn catch_up() -> Evening {
  @saved.read_again()
  copy @saved.value
}

pub fn objection_to(step: Step) -> Text? { catch_up().objection(step) }

// Every slide, drag and arrow key is saved here. The claims in app.stet leave them no other way.
fn save_adjustment(step: Step) {
  proved require step.is_adjustment()

  // The example stands in while nothing has been saved.
  claim never uses Evening.apply except [Evening.adjust, example.evening]

  @saved.change(it => it.adjust(step))
}

pub fn make(step: Step) {
  proved require step.is_adjustment()

  before = begin_step()
  save_adjustment(step)
  remember(before)
}

// A turn's promise only holds for the evening that it was offered for. If this tab slept through a
// save, it shows what's now on offer instead.
pub fn take_turn(turn: Turn) {
  shown = copy @current
  if catch_up() == shown { make(:face(turn.to)) }
}

pub fn write_in_book(step: Step) {
  before = begin_step()
  @saved.change(it => it.apply(step))
  remember(before)
}

// All the notches of one slide are undone together.
pub fn slide(change: Reweighting) {
  before = catch_up()
  if @before_slide is none { @before_slide = before }
  save_adjustment(:reweigh(change))
}

pub fn end_slide() { remember(@before_slide.take() else return) }

pub fn restore_example() {
  before = begin_step()
  @saved.set(example.evening())
  remember(before)
}

pub fn try_out(step: Step) {
  proved require step is :face(_) | :move_guest(_, _) | :set_wedge(_, _)

  @trial = step
}

pub fn drop_trial() { @trial = none }
pub fn keep_trial() { make(@trial.take() else return) }

pub fn step_back() {
  var shown = begin_step()
  if @history.undo(edit shown) { @saved.set(shown) }
}

pub fn step_forward() {
  var shown = begin_step()
  if @history.redo(edit shown) { @saved.set(shown) }
}

// A browser doesn't report the end of a slide that comes back to where it began.
fn begin_step() -> Evening {
  before = catch_up()
  end_slide()
  before
}

fn remember(before: Evening) {
  if before != @saved.value { @history.record(before) }
}

fn forget_history() {
  @history.clear()
  @before_slide = none
}
