// Which tricks the room rules out, which of the rest wins, and what would change that.
import ./angles { Facing }
import ./guests { Guest }
import ./scoring { Part, Reweighting, Weights }
import ./tricks { Trick }

// All that a trick's column shows. The witnesses are the guests who would see its secret.
pub data Entry { trick: Trick, parts: List<Part>, total: Int, witnesses: List<Guest> }

// Each Size here is a position in the list of entries.
pub type Verdict = no_winner | unopposed(winner: Size) | contested(winner: Size, runner_up: Size)

// What one change of weight can do for the runner-up. With `passes_winner`, every change that takes
// it past the winner leaves some third trick ahead of it.
pub type Upset = wins(Reweighting) | passes_winner(Reweighting) | out_of_reach

pub fn Entry.is_ruled_out(self) -> Bool { not @witnesses.is_empty() }

pub fn can_see(guest: Guest, trick: Trick, facing: Facing) -> Bool {
  trick.wedge.cast(facing).covers(guest.spot.bearing)
}

pub fn assess(trick: Trick, weights: Weights, audience: [Guest], facing: Facing) -> Entry {
  claim result.trick == trick

  // Neither ratings nor weights have any say in whether a trick is ruled out.
  spec wedge = trick.wedge.cast(facing)
  claim result.is_ruled_out() == any guest in audience { wedge.covers(guest.spot.bearing) }
  claim result.witnesses == audience.filter(guest => wedge.covers(guest.spot.bearing))

  claim result.parts == scoring.parts(trick.ratings, weights)
  claim result.total == result.parts.sum(part => part.points)

  Entry {
    trick,
    parts: scoring.parts(trick.ratings, weights),
    total: scoring.total(trick.ratings, weights),
    witnesses: audience.filter(guest => can_see(guest, trick, facing)),
  }
}

// The highest of the totals that qualify. A tie goes to the earlier one.
pub fn best(totals: [Int], qualifies: pure fn(Size) -> Bool) -> Size? {
  claim if result is some(found) { found < totals.size and qualifies(found) }
  claim every at, total in totals {
    if qualifies(at) {
      result is some(found) and (totals[found] > total or (totals[found] == total and found <= at))
    }
  }

  var leader: Size? = none
  for at, total in totals {
    if not qualifies(at) { continue }
    if leader is some(so_far) and totals[so_far] >= total { continue }
    leader = at
  }

  leader
}

// The trick that would win if nobody could see anything.
pub fn favorite(entries: [Entry]) -> Size? {
  claim (result is none) == entries.is_empty()
  claim if result is some(at) {
    at < entries.size and every entry in entries { entry.total <= entries[at].total }
  }

  best(entries.map(entry => entry.total), _ => true)
}

spec fn is_safe(entries: [Entry], at: Int) -> Bool {
  0 <= at < entries.size and not entries[at].is_ruled_out()
}

pub spec fn outranks(entries: [Entry], upper: Int, lower: Int) -> Bool {
  lead = entries[upper].total - entries[lower].total
  lead > 0 or (lead == 0 and upper < lower)
}

pub fn decide(entries: [Entry]) -> Verdict {
  claim (result is :no_winner) == every entry in entries { entry.is_ruled_out() }
  claim if result is :unopposed(winner) {
    is_safe(entries, winner)
      and every at in 0..entries.size { is_safe(entries, at) == (at == winner) }
  }

  claim if result is :contested(winner, runner_up) {
    is_safe(entries, winner)
      and is_safe(entries, runner_up)
      and outranks(entries, winner, runner_up)
      and every at in 0..entries.size {
        at == winner
          or at == runner_up
          or not is_safe(entries, at)
          or outranks(entries, runner_up, at)
      }
  }

  totals = entries.map(entry => entry.total)
  winner = best(totals, at => not entries[at].is_ruled_out()) else return :no_winner
  match best(totals, at => at != winner and not entries[at].is_ruled_out()) {
    some(runner_up) => :contested(winner, runner_up)
    none => :unopposed(winner)
  }
}

pub fn Verdict.winner(self) -> Size? {
  match self {
    :no_winner => none
    :unopposed(winner) | :contested(winner, _) => winner
  }
}

pub spec fn Upset.change(self) -> Reweighting? {
  match self {
    :wins(change) | :passes_winner(change) => change
    :out_of_reach => none
  }
}

// Drawing level is enough for the earlier of the two.
spec fn would_pass(entries: [Entry], challenger: Int, rival: Int, weights: Weights) -> Bool {
  ours = scoring.total(entries[challenger].trick.ratings, weights)
  theirs = scoring.total(entries[rival].trick.ratings, weights)
  ours > theirs or (ours == theirs and challenger < rival)
}

spec fn would_win(entries: [Entry], challenger: Int, weights: Weights) -> Bool {
  every at in 0..entries.size {
    at == challenger or not is_safe(entries, at) or would_pass(entries, challenger, at, weights)
  }
}

pub fn totals_under(entries: [Entry], weights: Weights) -> List<Int> {
  entries.map(entry => scoring.total(entry.trick.ratings, weights))
}

pub fn winner_under(entries: [Entry], weights: Weights) -> Size? {
  claim if result is some(winner) { is_safe(entries, winner) }
  claim every at in 0..entries.size {
    if is_safe(entries, at) { (result == at) == would_win(entries, at, weights) }
  }

  best(totals_under(entries, weights), at => not entries[at].is_ruled_out())
}

fn is_ahead(entries: [Entry], one: Size, other: Size, weights: Weights) -> Bool {
  require one < entries.size and other < entries.size and one != other
  claim result == would_pass(entries, one, other, weights)

  best(totals_under(entries, weights), at => at == one or at == other) == one
}

// A change that wins the night for the runner-up is preferred to a smaller one that doesn't.
pub fn find_upset(entries: [Entry], winner: Size, runner_up: Size, weights: Weights) -> Upset {
  require winner < entries.size and runner_up < entries.size
  require winner != runner_up and not entries[runner_up].is_ruled_out()

  claim if result is :wins(change) { would_win(entries, runner_up, weights.after(change)) }
  claim every other: Reweighting {
    if would_win(entries, runner_up, weights.after(other)) {
      result is :wins(change) and weights.notches_to(change) <= weights.notches_to(other)
    }
  }

  claim if result is :passes_winner(change) {
    would_pass(entries, runner_up, winner, weights.after(change)) and every other: Reweighting {
      if would_pass(entries, runner_up, winner, weights.after(other)) {
        weights.notches_to(change) <= weights.notches_to(other)
      }
    }
  }

  claim if result is :out_of_reach {
    every other: Reweighting {
      not would_pass(entries, runner_up, winner, weights.after(other))
    }
  }

  winning = scoring.smallest_change(weights, tried => winner_under(entries, tried) == runner_up)
  if winning is some(change) { return :wins(change) }

  match scoring.smallest_change(weights, tried => is_ahead(entries, runner_up, winner, tried)) {
    some(change) => :passes_winner(change)
    none => :out_of_reach
  }
}
