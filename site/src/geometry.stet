// Turns bearings into points on the plan, and back. The plan is in centimeters, with the magician
// at its origin and the hearth up the page, so that left of the hearth is the reader's left.
import ./angles { Bearing, Facing }
import ./guests { Distance, Spot }

pub data Point { x: F64, y: F64 }

// How far a rectangle reaches from the magician.
pub data Bounds { ahead: F64, aside: F64, behind: F64 }

pub const sheet = Bounds { ahead: 255.0, aside: 335.0, behind: 150.0 }
pub const walls = Bounds { ahead: 240.0, aside: 320.0, behind: 135.0 }

// Guests keep far enough from the walls to be drawn whole.
const standing_room = Bounds { ahead: 212.0, aside: 285.0, behind: 98.0 }

// How far away a guest may stand at each bearing. It's worked out by the build, so that browsers
// whose sines differ a little still agree on which saved guests are indoors.
const farthest: List<Distance> = List.filled_by(360, bearing => {
  standing_room.reach(bearing).round().to_int_clamped(guests.min_distance, guests.max_distance)
})

pub fn Point.rounded(self) -> Point { Point { x: @x.round_to(1), y: @y.round_to(1) } }

pub fn Bounds.width(self) -> F64 { 2.0 * @aside }
pub fn Bounds.height(self) -> F64 { @ahead + @behind }

// The distance to the rectangle's edge along a bearing.
fn Bounds.reach(self, bearing: Bearing) -> F64 {
  step = along(bearing, 1.0)
  depth = if step.y < 0.0 { @ahead } else { @behind }
  1.0 / max(step.x.abs() / @aside, step.y.abs() / depth)
}

pub fn along(bearing: Bearing, distance: F64) -> Point {
  angle = F64(bearing).to_radians()
  Point { x: distance * angle.sin(), y: -distance * angle.cos() }
}

pub fn on_wall(bearing: Bearing) -> Point { along(bearing, walls.reach(bearing)) }

pub fn point_of(spot: Spot) -> Point { along(spot.bearing, F64(spot.distance)) }

pub fn bearing_of(point: Point) -> Bearing {
  angles.turned(0, point.x.atan2(-point.y).to_degrees().round().to_int_clamped(-180, 180))
}

pub fn is_indoors(spot: Spot) -> Bool { spot.distance <= farthest[spot.bearing] }

// The walls can shorten the distance but never change the bearing, which is all that's judged.
pub fn indoors(bearing: Bearing, distance: F64) -> Spot {
  claim result.bearing == bearing and is_indoors(result)

  wanted = distance.round().to_int_clamped(guests.min_distance, guests.max_distance)
  Spot { bearing, distance: min(wanted, farthest[bearing]) }
}

pub fn spot_at(point: Point) -> Spot { indoors(bearing_of(point), point.x.hypot(point.y)) }

// The place in front of the magician that's farthest from everyone who's already there.
pub fn free_spot(taken: [Spot], facing: Facing) -> Spot {
  var places = List<Spot>()
  for distance in [150.0, 95.0, 210.0, 290.0] {
    for degrees in 0..=60 by 10 {
      places.push(indoors(angles.turned(0, facing + degrees), distance))
      places.push(indoors(angles.turned(0, facing - degrees), distance))
    }
  }

  places.min_by(place => -elbow_room(place, taken)) else panic("there are always places")
}

fn elbow_room(place: Spot, taken: [Spot]) -> Int {
  here = point_of(place)
  gaps = taken.map(spot => {
    there = point_of(spot)
    (here.x - there.x).hypot(here.y - there.y).to_int_clamped(0, 1000)
  })

  gaps.min() else 0
}
