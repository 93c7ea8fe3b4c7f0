// Which columns the short list puts away.
import ./evening { Evening }
import ./judging
import ./placings { Placing }

const far_behind = 10

// Their positions in the book. A ruled-out trick is never among them, since it has to stay visible
// with its reason.
pub fn put_away(placed: [Placing], is_on: Bool) -> List<Size> {
  claim every position in result { position < placed.size }
  claim every at in 1..result.size { result[at - 1] < result[at] }
  claim every at, placing in placed {
    result.has(at)
      == (is_on
        and placing.standing == :safe
        and placed.first_where(other => other.standing == :winner) is some(winner)
        and winner.entry.total - placing.entry.total >= far_behind)
  }

  if not is_on { return [] }
  winner = placed.first_where(placing => placing.standing == :winner) else return []

  var positions = List<Size>()
  for position, placing in placed {
    if placing.standing == :safe and winner.entry.total - placing.entry.total >= far_behind {
      positions.push(position)
    }
  }

  positions
}

pub proof fn just_the_far_behind_are_put_away(evening: Evening, is_on: Bool, at: Size) {
  require at < evening.tricks.size

  spec entries = evening.entries()
  claim put_away(placings.of(evening), is_on).has(at)
    == (is_on
      and judging.decide(entries) is :contested(winner, runner_up)
      and at != runner_up
      and not entries[at].is_ruled_out()
      and entries[at].total + 10 <= entries[winner].total)

  spec placed = placings.of(evening)
  prove every other, placing in placed { placing.entry == entries[other] }
}

// He'd be misled if he lost sight of either of the two that he's choosing between, or of a trick
// that a guest would see through, or if a safe trick that stayed were worse than one that went.
pub proof fn nothing_that_he_needs_is_put_away(
  evening: Evening,
  is_on: Bool,
  gone: Size,
  kept: Size,
) {
  require put_away(placings.of(evening), is_on).has(gone)
  require kept < evening.tricks.size and not put_away(placings.of(evening), is_on).has(kept)

  spec placed = placings.of(evening)
  claim placed[gone].standing.label != "Tonight’s trick"
  claim placed[gone].standing.label != "Runner-up"
  claim every guest in evening.guests {
    not judging.can_see(guest, evening.tricks[gone], evening.facing)
  }

  claim placed[kept].standing == :ruled_out or judging.outranks(evening.entries(), kept, gone)
}
