// The evening that's being planned, which is saved in the browser. Other files can only change it
// by a step.
import storage
import ./evening { Evening, Step }
import ./example
import ./judging

live saved = storage.slot("evening", example.party())

pub live is_unreadable = @saved.is_unreadable

// A drag that's under way shows everywhere on the page, but isn't kept until it's let go.
var trial: Step? = none

pub live current = with_trial(@saved.value, @trial)
pub live entries = @current.entries()
pub live verdict = judging.decide(@entries)
pub live favorite = judging.favorite(@entries)

fn with_trial(take base: Evening, step: Step?) -> Evening {
  if step is some(tried) { base.apply(tried) }
  base
}

pub fn make(step: Step) { @saved.change(it => it.apply(step)) }

pub fn try_out(step: Step) { @trial = step }
pub fn drop_trial() { @trial = none }
pub fn keep_trial() { make(@trial.take() else return) }
