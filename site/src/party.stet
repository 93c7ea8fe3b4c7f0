// The evening that's being planned. Other files can only change it by a step.
import ./evening { Evening, Step }
import ./example
import ./judging

var settled = example.party()

// A drag that's under way shows everywhere on the page, but isn't kept until it's let go.
var trial: Step? = none

pub live current = with_trial(@settled, @trial)
pub live entries = @current.entries()
pub live verdict = judging.decide(@entries)
pub live favorite = judging.favorite(@entries)

fn with_trial(take base: Evening, step: Step?) -> Evening {
  if step is some(tried) { base.apply(tried) }
  base
}

pub fn make(step: Step) { @settled.apply(step) }

pub fn try_out(step: Step) { @trial = step }
pub fn drop_trial() { @trial = none }
pub fn keep_trial() { make(@trial.take() else return) }
