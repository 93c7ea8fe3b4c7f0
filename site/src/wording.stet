// The sentences in which the page explains itself.
import ./angles { Bearing, Facing, Wedge }
import ./evening { Evening }
import ./guests { Spot }
import ./judging { Entry }
import ./scoring { Criterion, Rating, Reweighting, Weights }
import ./turning { Clearance, Remedy, Turn }

// The sentence under the winner, and the change that it names, if it names one.
pub data Advice { sentence: Text, change: Reweighting? = none }

pub fn rating_phrase(criterion: Criterion, rating: Rating) -> Text {
  scale = match criterion {
    :surprise => ["polite nods", "raised brows", "real puzzlement", "gasps", "shrieks"]
    :reliability => ["a gamble", "shaky", "usually works", "seldom fails", "never fails"]
    :reset => ["once a night", "ten minutes", "a minute or two", "a few seconds", "instant"]
    :pocket => ["needs a case", "every pocket", "a bulge", "one pocket", "next to none"]
  }

  scale[rating - 1]
}

// As in "Ann, Bob and Cy".
pub fn listed(names: [Text]) -> Text {
  claim every name in names { result.contains(name) }

  if names.size < 2 { return names.join("") }
  last = names.size - 1
  "{names[..last].join(", ")} and {names[last]}"
}

pub fn direction(bearing: Bearing) -> Text {
  match bearing {
    0 => "dead ahead"
    1..=179 => "{bearing}° right"
    180 => "dead behind"
    else => "{360 - bearing}° left"
  }
}

pub fn stance(facing: Facing) -> Text {
  if facing == 0 { "Facing the hearth" } else { "Facing {sideways(facing)} of the hearth" }
}

fn sideways(degrees: Int) -> Text {
  if degrees < 0 { "{-degrees}° left" } else { "{degrees}° right" }
}

pub fn whereabouts(spot: Spot, facing: Facing) -> Text {
  bearing = angles.relative(spot.bearing, facing)
  "{direction(bearing)}, {(F64(spot.distance) / 100.0).to_fixed(1)} m away"
}

// Where a guest stands, and which tricks they'd see through from there.
pub fn outlook(spot: Spot, facing: Facing, seen: [Text]) -> Text {
  finding = if seen.is_empty() { "suspects nothing" } else { "sees through {listed(seen)}" }
  "Stands {whereabouts(spot, facing)}, and {finding}."
}

pub fn exposure(wedge: Wedge) -> Text {
  match wedge.width {
    0 => "Safe from every side."
    360 => "Shows from every side."
    else => "Shows from {direction(wedge.start)}, clockwise to {direction(wedge.end())}."
  }
}

// Why a trick is ruled out.
pub fn reason(entry: Entry) -> Text {
  claim every guest in entry.witnesses { result.contains(guest.name) }
  claim result.starts_with("{listed(entry.witnesses.map(guest => guest.name))} would see ")

  written = entry.trick.secret.strip_suffix(".") else entry.trick.secret
  secret = if written.is_blank() { "how it is done" } else { written }
  "{listed(entry.witnesses.map(guest => guest.name))} would see {secret}."
}

pub fn room_to_spare(clearance: Clearance) -> Text {
  warning = if clearance.is_close() { "A close call: " } else { "" }
  "{warning}{clearance.guest.name} is {clearance.degrees}° from seeing it."
}

pub fn way_out(remedy: Remedy) -> Text? {
  claim (result == "No turn would hide it.") == (remedy is :hopeless)

  match remedy {
    :stay => none
    :turn(turn) => "Turn {sideways(turn.to - turn.from)}, and you have {turn.room}° to spare."
    :hopeless => "No turn would hide it."
  }
}

pub fn rescue(name: Str, turn: Turn) -> Text {
  "Turn {sideways(turn.to - turn.from)}, and {name} is tonight’s trick, with {turn.room}° to spare."
}

pub fn margin(winner: Entry, runner_up: Entry) -> Text {
  lead = winner.total - runner_up.total
  if lead == 0 {
    return "Level with {runner_up.trick.name}, but earlier in the book."
  }

  "{lead.with_noun("point", "points")} clear of {runner_up.trick.name}."
}

pub fn deficit(entry: Entry, winner: Entry) -> Text {
  gap = winner.total - entry.total
  if gap == 0 { "Level on points." } else { "{gap.with_noun("point", "points")} behind." }
}

// The line under the short list.
pub fn put_away(entries: [Entry], positions: [Size]) -> Text? {
  claim (result is none) == positions.is_empty()
  claim if result is some(line) {
    every at in positions { line.contains(entries[at].trick.name) }
  }

  if positions.is_empty() { return none }
  "Put away: {listed(positions.map(at => entries[at].trick.name))}."
}

pub fn advice(evening: Evening) -> Advice? {
  spec verdict = judging.decide(evening.entries())
  claim (result is none) == (verdict is :no_winner)
  claim if verdict is :unopposed(_) { result?.change is none }
  claim if verdict is :contested(winner, runner_up) {
    result is some(given) and is_about(given, evening.entries(), winner, runner_up, evening.weights)
  }

  entries = evening.entries()
  match judging.decide(entries) {
    :no_winner => none
    :unopposed(_) => Advice {
      sentence: "It is the only trick standing, so no weight can unseat it.",
    }
    :contested(winner, runner_up) => contest_advice(entries, winner, runner_up, evening.weights)
  }
}

// The change is the one that's found for these two, and the sentence gives that same change,
// the runner-up's name, and what comes of it.
spec fn is_about(
  given: Advice,
  entries: [Entry],
  winner: Size,
  runner_up: Size,
  weights: Weights,
) -> Bool {
  given.change == judging.find_upset(entries, winner, runner_up, weights).change()
    and if given.change is some(change) {
      foretold = outcome(entries, winner, runner_up, weights.after(change))
      given.sentence
        == "{instruction(change, weights)}, and {entries[runner_up].trick.name} {foretold}."
    } else {
      given.sentence
        == "No single change of weight would put {entries[runner_up].trick.name} ahead."
    }
}

spec fn differs_only_in_weights(evening: Evening, tried: Evening) -> Bool {
  tried.tricks == evening.tricks
    and tried.guests == evening.guests
    and tried.facing == evening.facing
}

// What's foreseen for other weights is what the page shows once they're tried.
proof fn foresight_comes_true(evening: Evening, tried: Evening) {
  require differs_only_in_weights(evening, tried)

  claim tried.entries().size == evening.entries().size
  claim every at, entry in evening.entries() {
    tried.entries()[at].trick == entry.trick
      and tried.entries()[at].is_ruled_out() == entry.is_ruled_out()
      and tried.entries()[at].total == scoring.total(entry.trick.ratings, tried.weights)
  }

  claim judging.decide(tried.entries()).winner()
    == judging.winner_under(evening.entries(), tried.weights)
}

// Advice would mislead him if he took it, and the same trick still won.
pub proof fn taking_the_advice_unseats_the_winner(evening: Evening, tried: Evening) {
  require differs_only_in_weights(evening, tried)

  spec verdict = judging.decide(evening.entries())
  claim if advice(evening)?.change is some(change)
      and tried.weights == evening.weights.after(change) {
    judging.decide(tried.entries()).winner() != verdict.winner()
      and verdict is :contested(winner, runner_up)
      and judging.outranks(tried.entries(), runner_up, winner)
  }

  foresight_comes_true(evening, tried)
}

// It would mislead him too if he could find a slide that it had missed, or a shorter way to win.
pub proof fn the_advice_misses_no_slide(
  evening: Evening,
  given: Advice,
  slide: Reweighting,
  tried: Evening,
) {
  require advice(evening) == given
  require differs_only_in_weights(evening, tried)
  require tried.weights == evening.weights.after(slide)

  spec verdict = judging.decide(evening.entries())
  claim if verdict is :contested(winner, runner_up)
      and judging.outranks(tried.entries(), runner_up, winner) {
    given.change is not none
  }

  claim if verdict is :contested(_, runner_up)
      and judging.decide(tried.entries()).winner() == runner_up {
    given.change is some(change)
      and evening.weights.notches_to(change) <= evening.weights.notches_to(slide)
  }

  foresight_comes_true(evening, tried)
}

fn contest_advice(entries: [Entry], winner: Size, runner_up: Size, weights: Weights) -> Advice {
  name = entries[runner_up].trick.name
  match judging.find_upset(entries, winner, runner_up, weights) {
    :out_of_reach => Advice { sentence: "No single change of weight would put {name} ahead." }
    :wins(change) | :passes_winner(change) => {
      foretold = outcome(entries, winner, runner_up, weights.after(change))
      Advice { sentence: "{instruction(change, weights)}, and {name} {foretold}.", change }
    }
  }
}

// What the runner-up does under these weights.
fn outcome(entries: [Entry], winner: Size, runner_up: Size, weights: Weights) -> Text {
  totals = judging.totals_under(entries, weights)
  (ours, theirs) = (totals[runner_up], totals[winner])
  tonight = judging.winner_under(entries, weights) else panic("two tricks are still safe")
  if tonight == runner_up { return winning(ours, theirs) }
  "{passing(ours, theirs)}, though {entries[tonight].trick.name} then has {totals[tonight]}"
}

// Once he tries the weight, the page shows the totals that were quoted, and tonight's trick is the
// third one that was named, or else the runner-up.
pub proof fn the_outcome_comes_true(
  evening: Evening,
  winner: Size,
  runner_up: Size,
  tried: Evening,
) {
  require judging.decide(evening.entries()) == :contested(winner, runner_up)
  require differs_only_in_weights(evening, tried)

  spec shown = tried.entries()
  claim if outcome(evening.entries(), winner, runner_up, tried.weights) returns foretold {
    judging.decide(shown).winner() is some(tonight)
      and describes(foretold, shown, winner, runner_up, tonight)
  }

  foresight_comes_true(evening, tried)
}

spec fn describes(
  words: Str,
  shown: [Entry],
  winner: Size,
  runner_up: Size,
  tonight: Size,
) -> Bool {
  (ours, theirs, third) = (shown[runner_up].total, shown[winner].total, shown[tonight])
  if tonight == runner_up { return words == winning(ours, theirs) }
  words == "{passing(ours, theirs)}, though {third.trick.name} then has {third.total}"
}

fn winning(ours: Int, theirs: Int) -> Text {
  if ours == theirs {
    return "draws level at {ours}, and wins as the earlier in the book"
  }

  "goes ahead, {ours} to {theirs}"
}

fn passing(ours: Int, theirs: Int) -> Text {
  if ours == theirs {
    return "draws level at {ours}, and passes it as the earlier in the book"
  }

  "passes it, {ours} to {theirs}"
}

fn instruction(change: Reweighting, weights: Weights) -> Text {
  current = weights.get(change.criterion)
  verb = if change.weight > current { "Raise" } else { "Lower" }
  "{verb} {change.criterion.label} from {current} to {change.weight}"
}

pub fn numeral(position: Size) -> Text {
  ["I", "II", "III", "IV", "V", "VI", "VII", "VIII"][position]
}
