// The sentences in which the page explains itself.
import ./angles { Bearing, Wedge }
import ./evening { Evening }
import ./guests { Spot }
import ./judging { Entry }
import ./scoring { Criterion, Rating, Reweighting, Weights }

// The sentence under the winner, and the change that it names, if it names one.
pub data Advice { sentence: Text, change: Reweighting? = none }

pub fn rating_phrase(criterion: Criterion, rating: Rating) -> Text {
  scale = match criterion {
    :surprise => ["polite nods", "raised brows", "real puzzlement", "gasps", "shrieks"]
    :reliability => ["a gamble", "shaky", "usually works", "seldom fails", "never fails"]
    :reset => ["once a night", "ten minutes", "a minute or two", "a few seconds", "instant"]
    :pocket => ["needs a case", "every pocket", "a bulge", "one pocket", "next to none"]
  }

  scale[rating - 1]
}

// As in "Ann, Bob and Cy".
pub fn listed(names: [Text]) -> Text {
  claim every name in names { result.contains(name) }

  if names.size < 2 { return names.join("") }
  last = names.size - 1
  "{names[..last].join(", ")} and {names[last]}"
}

pub fn direction(bearing: Bearing) -> Text {
  match bearing {
    0 => "dead ahead"
    1..=179 => "{bearing}° right"
    180 => "dead behind"
    else => "{360 - bearing}° left"
  }
}

pub fn whereabouts(spot: Spot) -> Text {
  "{direction(spot.bearing)}, {(F64(spot.distance) / 100.0).to_fixed(1)} m away"
}

// Where a guest stands, and which tricks they'd see through from there.
pub fn outlook(spot: Spot, seen: [Text]) -> Text {
  finding = if seen.is_empty() { "suspects nothing" } else { "sees through {listed(seen)}" }
  "Stands {whereabouts(spot)}, and {finding}."
}

pub fn exposure(wedge: Wedge) -> Text {
  match wedge.width {
    0 => "Safe from every side."
    360 => "Shows from every side."
    else => "Shows from {direction(wedge.start)}, clockwise to {direction(wedge.end())}."
  }
}

// Why a trick is ruled out.
pub fn reason(entry: Entry) -> Text {
  claim every guest in entry.witnesses { result.contains(guest.name) }
  claim result.starts_with("{listed(entry.witnesses.map(guest => guest.name))} would see ")

  written = entry.trick.secret.strip_suffix(".") else entry.trick.secret
  secret = if written.is_blank() { "how it is done" } else { written }
  "{listed(entry.witnesses.map(guest => guest.name))} would see {secret}."
}

pub fn margin(winner: Entry, runner_up: Entry) -> Text {
  lead = winner.total - runner_up.total
  if lead == 0 {
    return "Level with {runner_up.trick.name}, but earlier in the book."
  }

  "{lead.with_noun("point", "points")} clear of {runner_up.trick.name}."
}

pub fn deficit(entry: Entry, winner: Entry) -> Text {
  gap = winner.total - entry.total
  if gap == 0 { "Level on points." } else { "{gap.with_noun("point", "points")} behind." }
}

pub fn advice(evening: Evening) -> Advice? {
  spec verdict = judging.decide(evening.entries())
  claim (result is none) == (verdict is :no_winner)
  claim if verdict is :unopposed(_) { result?.change is none }
  claim if verdict is :contested(winner, runner_up) {
    result is some(given) and is_about(given, evening.entries(), winner, runner_up, evening.weights)
  }

  // Whatever it offers really does put the runner-up ahead of the winner.
  claim if result?.change is some(change) {
    verdict is :contested(winner, runner_up)
      and scoring.total(evening.tricks[runner_up].ratings, evening.weights.after(change))
        > scoring.total(evening.tricks[winner].ratings, evening.weights.after(change))
  }

  entries = evening.entries()
  match judging.decide(entries) {
    :no_winner => none
    :unopposed(_) => Advice {
      sentence: "It is the only trick standing, so no weight can unseat it.",
    }
    :contested(winner, runner_up) => contest_advice(entries, winner, runner_up, evening.weights)
  }
}

// The change is the one that's found for these two, and the sentence opens with that same change
// and the runner-up's name.
spec fn is_about(
  given: Advice,
  entries: [Entry],
  winner: Size,
  runner_up: Size,
  weights: Weights,
) -> Bool {
  given.change == judging.find_upset(entries, winner, runner_up, weights).change()
    and if given.change is some(change) {
      given.sentence.starts_with(
        "{instruction(change, weights)}, and {entries[runner_up].trick.name} "
      )
    } else {
      given.sentence
        == "No single change of weight would put {entries[runner_up].trick.name} ahead."
    }
}

// Advice would mislead him if he took it, and the same trick still won.
pub proof fn taking_the_advice_unseats_the_winner(evening: Evening, tried: Evening) {
  require tried.tricks == evening.tricks and tried.guests == evening.guests

  claim if advice(evening)?.change is some(change)
      and tried.weights == evening.weights.after(change) {
    judging.decide(tried.entries()).winner() != judging.decide(evening.entries()).winner()
  }
}

// It would mislead him too if he could find a slide that it had missed, or a shorter way to win.
pub proof fn the_advice_misses_no_slide(evening: Evening, slide: Reweighting, tried: Evening) {
  require tried.tricks == evening.tricks and tried.guests == evening.guests
  require tried.weights == evening.weights.after(slide)

  spec verdict = judging.decide(evening.entries())
  claim if verdict is :contested(winner, runner_up)
      and judging.outranks(tried.entries(), runner_up, winner) {
    advice(evening)?.change is not none
  }

  claim if verdict is :contested(_, runner_up)
      and judging.decide(tried.entries()).winner() == runner_up {
    advice(evening)?.change is some(change)
      and evening.weights.notches_to(change) <= evening.weights.notches_to(slide)
  }
}

fn contest_advice(entries: [Entry], winner: Size, runner_up: Size, weights: Weights) -> Advice {
  name = entries[runner_up].trick.name
  match judging.find_upset(entries, winner, runner_up, weights) {
    :out_of_reach => Advice { sentence: "No single change of weight would put {name} ahead." }
    :wins(change) => {
      totals = totals_under(entries, weights.after(change))
      outcome = "{name} goes ahead, {totals[runner_up]} to {totals[winner]}"
      Advice { sentence: "{instruction(change, weights)}, and {outcome}.", change }
    }
    :passes_winner(change) => {
      totals = totals_under(entries, weights.after(change))
      outcome = "{name} passes it, {totals[runner_up]} to {totals[winner]}"
      third = strongest_rival(entries, totals, runner_up)
      snag = "{entries[third].trick.name} then has {totals[third]}"
      Advice { sentence: "{instruction(change, weights)}, and {outcome}, though {snag}.", change }
    }
  }
}

fn instruction(change: Reweighting, weights: Weights) -> Text {
  current = weights.get(change.criterion)
  verb = if change.weight > current { "Raise" } else { "Lower" }
  "{verb} {change.criterion.label} from {current} to {change.weight}"
}

fn totals_under(entries: [Entry], weights: Weights) -> List<Int> {
  entries.map(entry => scoring.total(entry.trick.ratings, weights))
}

fn strongest_rival(entries: [Entry], totals: [Int], challenger: Size) -> Int {
  rivals = List
    .filled_by(entries.size, at => at)
    .filter(at => at != challenger and not entries[at].is_ruled_out())
  rivals.min_by(at => -totals[at]) else panic("the winner is always a rival")
}

pub fn numeral(position: Size) -> Text {
  ["I", "II", "III", "IV", "V", "VI", "VII", "VIII"][position]
}
