// The sentences in which the page explains itself. The advice has its own, in advising.stet.
import ./angles { Bearing, Facing, Wedge }
import ./guests { Spot }
import ./judging { Entry }
import ./scoring { Criterion, Rating }
import ./turning { Clearance, Remedy, Turn }

pub fn numeral(position: Size) -> Text {
  ["I", "II", "III", "IV", "V", "VI", "VII", "VIII"][position]
}

pub fn rating_phrase(criterion: Criterion, rating: Rating) -> Text {
  scale = match criterion {
    :surprise => ["polite nods", "raised brows", "real puzzlement", "gasps", "shrieks"]
    :reliability => ["a gamble", "shaky", "usually works", "seldom fails", "never fails"]
    :reset => ["once a night", "ten minutes", "a minute or two", "a few seconds", "instant"]
    :pocket => ["needs a case", "every pocket", "a bulge", "one pocket", "next to none"]
  }

  scale[rating - 1]
}

// As in "Ann, Bob and Cy".
pub fn listed(names: [Text]) -> Text {
  claim every name in names { result.contains(name) }

  if names.size < 2 { return names.join("") }
  last = names.size - 1
  "{names[..last].join(", ")} and {names[last]}"
}

pub fn direction(bearing: Bearing) -> Text {
  match bearing {
    0 => "dead ahead"
    1..=179 => "{bearing}° right"
    180 => "dead behind"
    else => "{360 - bearing}° left"
  }
}

pub fn stance(facing: Facing) -> Text {
  if facing == 0 { "Facing the hearth" } else { "Facing {sideways(facing)} of the hearth" }
}

fn sideways(degrees: Int) -> Text {
  if degrees < 0 { "{-degrees}° left" } else { "{degrees}° right" }
}

pub fn whereabouts(spot: Spot, facing: Facing) -> Text {
  bearing = angles.relative(spot.bearing, facing)
  "{direction(bearing)}, {(F64(spot.distance) / 100.0).to_fixed(1)} m away"
}

// Where a guest stands, and which tricks they'd see through from there.
pub fn outlook(spot: Spot, facing: Facing, seen: [Text]) -> Text {
  finding = if seen.is_empty() { "suspects nothing" } else { "sees through {listed(seen)}" }
  "Stands {whereabouts(spot, facing)}, and {finding}."
}

pub fn exposure(wedge: Wedge) -> Text {
  match wedge.width {
    0 => "Safe from every side."
    360 => "Shows from every side."
    else => "Shows from {direction(wedge.start)}, clockwise to {direction(wedge.end())}."
  }
}

// Why a trick is ruled out.
pub fn reason(entry: Entry) -> Text {
  claim every guest in entry.witnesses { result.contains(guest.name) }
  claim result.starts_with("{listed(entry.witnesses.map(guest => guest.name))} would see ")

  written = entry.trick.secret.strip_suffix(".") else entry.trick.secret
  secret = if written.is_blank() { "how it is done" } else { written }
  "{listed(entry.witnesses.map(guest => guest.name))} would see {secret}."
}

pub fn room_to_spare(clearance: Clearance) -> Text {
  warning = if clearance.is_close() { "A close call: " } else { "" }
  "{warning}{clearance.guest.name} is {clearance.degrees}° from seeing it."
}

pub fn way_out(remedy: Remedy) -> Text? {
  claim (result == "No turn would hide it.") == (remedy is :hopeless)

  match remedy {
    :stay => none
    :turn(turn) => "Turn {sideways(turn.to - turn.from)}, and you have {turn.room}° to spare."
    :hopeless => "No turn would hide it."
  }
}

pub fn rescue(name: Str, turn: Turn) -> Text {
  "Turn {sideways(turn.to - turn.from)}, and {name} is tonight’s trick, with {turn.room}° to spare."
}

pub fn margin(winner: Entry, runner_up: Entry) -> Text {
  lead = winner.total - runner_up.total
  if lead == 0 {
    return "Level with {runner_up.trick.name}, but earlier in the book."
  }

  "{lead.with_noun("point", "points")} clear of {runner_up.trick.name}."
}

pub fn deficit(entry: Entry, winner: Entry) -> Text {
  gap = winner.total - entry.total
  if gap == 0 { "Level on points." } else { "{gap.with_noun("point", "points")} behind." }
}

// The line under the short list.
pub fn put_away(entries: [Entry], positions: [Size]) -> Text? {
  claim (result is none) == positions.is_empty()
  claim if result is some(line) {
    every at in positions { line.contains(entries[at].trick.name) }
  }

  if positions.is_empty() { return none }
  "Put away: {listed(positions.map(at => entries[at].trick.name))}."
}
