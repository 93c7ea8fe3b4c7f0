// How much room a trick has to spare, and which way he should turn to give it more.
import ./angles { Facing }
import ./guests { Guest }
import ./judging { can_see }
import ./tricks { Trick }

const ample_room = 10

// A safe trick's room to spare, and the guest who's that near to seeing it.
pub data Clearance { guest: Guest, degrees: Int }

pub fn Clearance.is_close(self) -> Bool {
  claim result == (@degrees < 10)

  @degrees < ample_room
}

pub spec fn is_seen(trick: Trick, audience: [Guest], facing: Facing) -> Bool {
  any guest in audience { trick.wedge.cast(facing).covers(guest.spot.bearing) }
}

pub fn clearance(trick: Trick, audience: [Guest], facing: Facing) -> Clearance? {
  claim (result is none)
    == (trick.wedge.width == 0 or audience.is_empty() or is_seen(trick, audience, facing))

  spec gaps = audience.map(guest => trick.wedge.cast(facing).gap_to(guest.spot.bearing))
  claim if result is some(found) {
    found.degrees > 0 and every gap in gaps { found.degrees <= gap }
  }

  // Of equally near guests, it names the earlier.
  claim if result is some(found) {
    gaps.find(found.degrees) is some(at) and audience[at] == found.guest
  }

  if trick.wedge.width == 0 or audience.any(guest => can_see(guest, trick, facing)) { return none }
  wedge = trick.wedge.cast(facing)
  nearest = try audience.min_by(guest => wedge.gap_to(guest.spot.bearing))
  Clearance { guest: nearest, degrees: wedge.gap_to(nearest.spot.bearing) }
}
