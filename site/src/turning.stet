// How much room a trick has to spare, and which way he should turn to give it more.
import ./angles { Facing, max_facing }
import ./guests { Guest }
import ./judging { can_see }
import ./tricks { Trick }

const ample_room = 10

// A safe trick's room to spare, and the guest who's that near to seeing it.
pub data Clearance { guest: Guest, degrees: Int }

// A turn that's offered, and the room that it would leave.
pub data Turn { from: Facing, to: Facing, room: Int }

pub type Remedy = stay | turn(Turn) | hopeless

pub fn Clearance.is_close(self) -> Bool {
  claim result == (@degrees < 10)

  @degrees < ample_room
}

pub spec fn is_seen(trick: Trick, audience: [Guest], facing: Facing) -> Bool {
  any guest in audience { trick.wedge.cast(facing).covers(guest.spot.bearing) }
}

pub fn clearance(trick: Trick, audience: [Guest], facing: Facing) -> Clearance? {
  claim (result is none)
    == (trick.wedge.width == 0 or audience.is_empty() or is_seen(trick, audience, facing))

  spec gaps = audience.map(guest => trick.wedge.cast(facing).gap_to(guest.spot.bearing))
  claim if result is some(found) {
    found.degrees > 0 and every gap in gaps { found.degrees <= gap }
  }

  // Of equally near guests, it names the earlier.
  claim if result is some(found) {
    gaps.find(found.degrees) is some(at) and audience[at] == found.guest
  }

  if trick.wedge.width == 0 or audience.any(guest => can_see(guest, trick, facing)) { return none }
  wedge = trick.wedge.cast(facing)
  nearest = try audience.min_by(guest => wedge.gap_to(guest.spot.bearing))
  Clearance { guest: nearest, degrees: wedge.gap_to(nearest.spot.bearing) }
}

pub fn remedy(trick: Trick, audience: [Guest], facing: Facing) -> Remedy {
  claim (result is :hopeless) == every other: Facing { is_seen(trick, audience, other) }

  // He stays just when the trick is safe, and is no close call that a turn would better.
  claim (result is :stay)
    == (not is_seen(trick, audience, facing) and every other: Facing {
      comfort(trick, audience, other) <= comfort(trick, audience, facing)
    })

  claim if result is :turn(turn) {
    turn.from == facing
      and turn.to != facing
      and clearance(trick, audience, turn.to)?.degrees == turn.room
  }

  claim if result is :turn(turn) {
    every other: Facing {
      other == turn.to
        or comfort(trick, audience, other) < min(turn.room, 10)
        or (comfort(trick, audience, other) == min(turn.room, 10) and is_handier(turn, other))
    }
  }

  if trick.wedge.width == 0 or audience.is_empty() { return :stay }
  if room_at(trick, audience, facing) >= ample_room { return :stay }

  to = every_facing().min_by(other => {
    (-min(room_at(trick, audience, other), ample_room), (other - facing).abs(), -other)
  }) else panic("there are always facings")

  room = room_at(trick, audience, to)
  if room == 0 { return :hopeless }
  if to == facing { :stay } else { :turn(Turn { from: facing, to, room }) }
}

// More room is better, but any that's 10° or more will do.
spec fn comfort(trick: Trick, audience: [Guest], facing: Facing) -> Int {
  if is_seen(trick, audience, facing) { return 0 }
  if clearance(trick, audience, facing) is some(found) { min(found.degrees, 10) } else { 10 }
}

// It's a smaller turn than the other, or as small and to the right.
spec fn is_handier(turn: Turn, other: Facing) -> Bool {
  (ours, theirs) = ((turn.to - turn.from).abs(), (other - turn.from).abs())
  ours < theirs or (ours == theirs and turn.to > turn.from)
}

// With a wedge and an audience, only a trick that's ruled out has no room.
fn room_at(trick: Trick, audience: [Guest], facing: Facing) -> Int {
  clearance(trick, audience, facing)?.degrees else 0
}

fn every_facing() -> List<Facing> {
  claim every facing: Facing { result.has(facing) }

  var facings = List<Facing>()
  for facing in -max_facing..=max_facing { facings.push(facing) }
  facings
}
