// The evening that's being planned. Other files can only change it by a step.
import ./evening { Step }
import ./example
import ./judging

pub var current = example.party()

pub live entries = @current.entries()
pub live verdict = judging.decide(@entries)
pub live favorite = judging.favorite(@entries)

pub fn make(step: Step) { @current.apply(step) }
