// How each trick's column is marked, and whose turn the verdict repeats.
import ./angles { Facing }
import ./evening { Evening }
import ./judging { Entry, Verdict }
import ./turning { Clearance, Remedy, Turn }
import ./wording

pub table Standing | label: Str {
  winner           | "Tonight’s trick"
  runner_up        | "Runner-up"
  safe             | "In the running"
  ruled_out        | "Ruled out"
}

// He goes by the words on a column, so these belong to no other standing.
claim every standing: Standing {
  (standing.label == "Tonight’s trick") == (standing == :winner)
    and (standing.label == "Runner-up") == (standing == :runner_up)
}

pub data Placing {
  entry: Entry,
  standing: Standing,
  reason: Text?,
  clearance: Clearance?,
  remedy: Remedy,
}

pub fn of(evening: Evening) -> List<Placing> {
  claim result.map(placing => placing.entry) == evening.entries()

  // A column says "Ruled out", and gives its reason, exactly when a guest is in its wedge as he
  // now faces.
  claim every at, placing in result {
    if any guest in evening.guests {
      evening.tricks[at].wedge.cast(evening.facing).covers(guest.spot.bearing)
    } {
      placing.standing.label == "Ruled out" and placing.reason == wording.reason(placing.entry)
    } else {
      placing.standing.label != "Ruled out" and placing.reason is none
    }
  }

  spec decided = judging.decide(evening.entries())
  claim every at, placing in result {
    (placing.standing == :winner) == (decided.winner() == at)
      and (placing.standing == :runner_up) == (decided is :contested(_, second) and second == at)
  }

  claim every at, placing in result {
    placing.clearance == turning.clearance(evening.tricks[at], evening.guests, evening.facing)
      and placing.remedy == turning.remedy(evening.tricks[at], evening.guests, evening.facing)
  }

  entries = evening.entries()
  verdict = judging.decide(entries)
  var placings = List<Placing>()
  for position, entry in entries {
    reason: Text? = if entry.is_ruled_out() { wording.reason(entry) } else { none }
    placings.push(Placing {
      entry,
      standing: standing_of(entry, position, verdict),
      reason,
      clearance: turning.clearance(entry.trick, evening.guests, evening.facing),
      remedy: turning.remedy(entry.trick, evening.guests, evening.facing),
    })
  }

  placings
}

fn standing_of(entry: Entry, position: Size, verdict: Verdict) -> Standing {
  if entry.is_ruled_out() { return :ruled_out }
  if verdict.winner() == position { return :winner }
  if verdict is :contested(_, second) and second == position { :runner_up } else { :safe }
}

// An offer would mislead him if he took it and the column then said anything else, or if he could
// have had as much room by turning less.
pub proof fn a_turn_keeps_its_promise(evening: Evening, at: Size, turn: Turn, tried: Evening) {
  require at < evening.tricks.size and of(evening)[at].remedy == :turn(turn)
  require tried.tricks == evening.tricks and tried.guests == evening.guests

  spec shown = of(tried)[at]
  claim if tried.facing == turn.to {
    shown.standing != :ruled_out and shown.clearance?.degrees == turn.room
  }

  claim if (tried.facing - evening.facing).abs() < (turn.to - evening.facing).abs() {
    shown.standing == :ruled_out or (shown.clearance is some(left) and left.degrees < turn.room)
  }
}

// The ruled-out trick that a turn would make tonight's, and that turn.
pub fn rescue(placings: [Placing]) -> (Size, Turn)? {
  totals = placings.map(placing => placing.entry.total)
  at = try judging.best(totals, it => placings[it].remedy is not :hopeless)
  :turn(turn) = placings[at].remedy else return none
  if placings[at].entry.is_ruled_out() { (at, turn) } else { none }
}

// It's ruled out, some turn would hide it, and it would be ahead of the winner, if there is one.
spec fn is_worth_a_turn(evening: Evening, at: Size) -> Bool {
  entries = evening.entries()
  entries[at].is_ruled_out()
    and (any other: Facing {
      not turning.is_seen(evening.tricks[at], evening.guests, other)
    })
    and if judging.decide(entries).winner() is some(winner) {
      judging.outranks(entries, at, winner)
    } else {
      true
    }
}

pub proof fn the_verdict_picks_the_best_turn(evening: Evening, other: Size) {
  require other < evening.tricks.size

  spec picked = rescue(of(evening))
  claim if picked is some((at, turn)) {
    is_worth_a_turn(evening, at) and of(evening)[at].remedy == :turn(turn)
  }

  claim if is_worth_a_turn(evening, other) {
    picked is some((at, _)) and (at == other or judging.outranks(evening.entries(), at, other))
  }
}

// The verdict would mislead him if its turn also hid some better trick, which then won instead.
pub proof fn the_verdicts_turn_wins(evening: Evening, at: Size, turn: Turn, tried: Evening) {
  require rescue(of(evening)) == some((at, turn))
  require tried.tricks == evening.tricks and tried.guests == evening.guests
  require tried.weights == evening.weights and tried.facing == turn.to

  claim of(tried)[at].standing == :winner and of(tried)[at].clearance?.degrees == turn.room

  spec now = evening.entries()
  spec then = tried.entries()
  prove at < now.size and of(evening)[at].remedy == :turn(turn)
  a_turn_keeps_its_promise(evening, at, turn, tried)
  prove every other, entry in then {
    entry.total == now[other].total and of(evening)[other].entry == now[other]
  }

  // Whatever is safe after the turn wasn't hopeless, so it's among those that this trick beat.
  prove every other, entry in then {
    entry.is_ruled_out() or of(evening)[other].remedy is not :hopeless
  }

  prove every other, entry in then {
    entry.is_ruled_out() or other == at or judging.outranks(then, at, other)
  }

  prove not then[at].is_ruled_out()
  prove judging.decide(then).winner() == at
}
