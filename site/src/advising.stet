// The advice under the winner, which names the change of one weight that would put the runner-up
// ahead. judging.find_upset finds that change. Below the code are the proofs that it comes true.
import ./evening { Evening }
import ./judging { Entry }
import ./scoring { Reweighting, Weights }

// The sentence under the winner, and the change that it names, if it names one.
pub data Advice { sentence: Text, change: Reweighting? = none }

pub fn advice(evening: Evening) -> Advice? {
  spec verdict = judging.decide(evening.entries())
  claim (result is none) == (verdict is :no_winner)
  claim if verdict is :unopposed(_) { result?.change is none }
  claim if verdict is :contested(winner, runner_up) {
    result is some(given) and is_about(given, evening.entries(), winner, runner_up, evening.weights)
  }

  entries = evening.entries()
  match judging.decide(entries) {
    :no_winner => none
    :unopposed(_) => Advice {
      sentence: "It is the only trick standing, so no weight can unseat it.",
    }
    :contested(winner, runner_up) => contest_advice(entries, winner, runner_up, evening.weights)
  }
}

fn contest_advice(entries: [Entry], winner: Size, runner_up: Size, weights: Weights) -> Advice {
  name = entries[runner_up].trick.name
  match judging.find_upset(entries, winner, runner_up, weights) {
    :out_of_reach => Advice { sentence: "No single change of weight would put {name} ahead." }
    :wins(change) | :passes_winner(change) => {
      foretold = outcome(entries, winner, runner_up, weights.after(change))
      Advice { sentence: "{instruction(change, weights)}, and {name} {foretold}.", change }
    }
  }
}

fn instruction(change: Reweighting, weights: Weights) -> Text {
  current = weights.get(change.criterion)
  verb = if change.weight > current { "Raise" } else { "Lower" }
  "{verb} {change.criterion.label} from {current} to {change.weight}"
}

// What the runner-up does under these weights.
fn outcome(entries: [Entry], winner: Size, runner_up: Size, weights: Weights) -> Text {
  totals = judging.totals_under(entries, weights)
  (ours, theirs) = (totals[runner_up], totals[winner])
  tonight = judging.winner_under(entries, weights) else panic("two tricks are still safe")
  if tonight == runner_up { return winning(ours, theirs) }
  "{passing(ours, theirs)}, though {entries[tonight].trick.name} then has {totals[tonight]}"
}

fn winning(ours: Int, theirs: Int) -> Text {
  if ours == theirs {
    return "draws level at {ours}, and wins as the earlier in the book"
  }

  "goes ahead, {ours} to {theirs}"
}

fn passing(ours: Int, theirs: Int) -> Text {
  if ours == theirs {
    return "draws level at {ours}, and passes it as the earlier in the book"
  }

  "passes it, {ours} to {theirs}"
}

// The change is the one that's found for these two, and the sentence gives that same change,
// the runner-up's name, and what comes of it.
spec fn is_about(
  given: Advice,
  entries: [Entry],
  winner: Size,
  runner_up: Size,
  weights: Weights,
) -> Bool {
  given.change == judging.find_upset(entries, winner, runner_up, weights).change()
    and if given.change is some(change) {
      foretold = outcome(entries, winner, runner_up, weights.after(change))
      given.sentence
        == "{instruction(change, weights)}, and {entries[runner_up].trick.name} {foretold}."
    } else {
      given.sentence
        == "No single change of weight would put {entries[runner_up].trick.name} ahead."
    }
}

spec fn describes(
  words: Str,
  shown: [Entry],
  winner: Size,
  runner_up: Size,
  tonight: Size,
) -> Bool {
  (ours, theirs, third) = (shown[runner_up].total, shown[winner].total, shown[tonight])
  if tonight == runner_up { return words == winning(ours, theirs) }
  words == "{passing(ours, theirs)}, though {third.trick.name} then has {third.total}"
}

spec fn differs_only_in_weights(evening: Evening, tried: Evening) -> Bool {
  tried.tricks == evening.tricks
    and tried.guests == evening.guests
    and tried.facing == evening.facing
}

// What's foreseen for other weights is what the page shows once they're tried.
proof fn foresight_comes_true(evening: Evening, tried: Evening) {
  require differs_only_in_weights(evening, tried)

  claim tried.entries().size == evening.entries().size
  claim every at, entry in evening.entries() {
    tried.entries()[at].trick == entry.trick
      and tried.entries()[at].is_ruled_out() == entry.is_ruled_out()
      and tried.entries()[at].total == scoring.total(entry.trick.ratings, tried.weights)
  }

  claim judging.decide(tried.entries()).winner()
    == judging.winner_under(evening.entries(), tried.weights)
}

// Advice would mislead him if he took it, and the same trick still won.
pub proof fn taking_the_advice_unseats_the_winner(evening: Evening, tried: Evening) {
  require differs_only_in_weights(evening, tried)

  spec verdict = judging.decide(evening.entries())
  claim if advice(evening)?.change is some(change)
      and tried.weights == evening.weights.after(change) {
    judging.decide(tried.entries()).winner() != verdict.winner()
      and verdict is :contested(winner, runner_up)
      and judging.outranks(tried.entries(), runner_up, winner)
  }

  foresight_comes_true(evening, tried)
}

// It would mislead him too if he could find a slide that it had missed, or a shorter way to win.
pub proof fn the_advice_misses_no_slide(
  evening: Evening,
  given: Advice,
  slide: Reweighting,
  tried: Evening,
) {
  require advice(evening) == given
  require differs_only_in_weights(evening, tried)
  require tried.weights == evening.weights.after(slide)

  spec verdict = judging.decide(evening.entries())
  claim if verdict is :contested(winner, runner_up)
      and judging.outranks(tried.entries(), runner_up, winner) {
    given.change is not none
  }

  claim if verdict is :contested(_, runner_up)
      and judging.decide(tried.entries()).winner() == runner_up {
    given.change is some(change)
      and evening.weights.notches_to(change) <= evening.weights.notches_to(slide)
  }

  foresight_comes_true(evening, tried)
}

// Once he tries the weight, the page shows the totals that were quoted, and tonight's trick is the
// third one that was named, or else the runner-up.
pub proof fn the_outcome_comes_true(
  evening: Evening,
  winner: Size,
  runner_up: Size,
  tried: Evening,
) {
  require judging.decide(evening.entries()) == :contested(winner, runner_up)
  require differs_only_in_weights(evening, tried)

  spec shown = tried.entries()
  claim if outcome(evening.entries(), winner, runner_up, tried.weights) returns foretold {
    judging.decide(shown).winner() is some(tonight)
      and describes(foretold, shown, winner, runner_up, tonight)
  }

  foresight_comes_true(evening, tried)
}
