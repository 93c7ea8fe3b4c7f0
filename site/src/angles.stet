// Directions from the magician, and the wedges of them from which a secret shows. They're all whole
// degrees, so whether someone stands in a wedge never hangs on how a float was rounded.

// Degrees clockwise from straight ahead, so 90 is to the right and 180 is behind. In the room,
// ahead is the hearth. In a trick's own wedge, and in words, it's the way that he faces.
pub type Bearing = Int where 0 <= it < 360

// Degrees to the right of the hearth, or to its left if they're negative.
pub type Facing = Int where -max_facing <= it <= max_facing

pub const max_facing = 60

pub type Width = Int where 0 <= it <= 360

// A wedge sweeps clockwise from `start`. A trick that's safe from every side has a width of 0.
pub data Wedge { start: Bearing, width: Width }

pub type Edge = start | end

pub fn turned(bearing: Bearing, degrees: Int) -> Bearing {
  claim result == (bearing + degrees).floor_mod(360)

  (bearing + degrees.floor_mod(360)) % 360
}

// Degrees clockwise from one bearing to another, going the short way round.
fn short_turn(from: Bearing, to: Bearing) -> Int { (to - from + 180).floor_mod(360) - 180 }

// A bearing in the room, as it is from the way that he faces.
pub fn relative(bearing: Bearing, facing: Facing) -> Bearing { turned(bearing, -facing) }

// He turns the short way toward a bearing in the room, and stops at the limit. So a pointer that
// strays across the line behind him doesn't spin him to the other limit.
pub fn turn_toward(bearing: Bearing, from: Facing) -> Facing {
  claim every facing: Facing {
    if turned(0, facing) == bearing { result == facing }
  }

  turn_by(short_turn(turned(0, from), bearing), from)
}

pub fn turn_by(degrees: Int, from: Facing) -> Facing {
  (from + degrees).clamp(-max_facing, max_facing)
}

// Where a trick's wedge falls in the room.
pub fn Wedge.cast(self, facing: Facing) -> Wedge { Wedge { ..self, start: turned(@start, facing) } }

pub fn Wedge.middle(self) -> Bearing { turned(@start, @width / 2) }
pub fn Wedge.end(self) -> Bearing { turned(@start, @width) }

pub fn Wedge.bearing_of(self, edge: Edge) -> Bearing {
  if edge == :start { @start } else { @end() }
}

// Turns one edge clockwise. It stops at the other edge, so that a slip of the hand can't close the
// wedge or turn it inside out.
pub fn Wedge.with_edge_turned(self, edge: Edge, degrees: Int) -> Wedge {
  claim lands_or_stops(self, edge, degrees, result)

  match edge {
    :end => Wedge { start: @start, width: (@width + degrees).clamp(1, 360) }
    :start => {
      width = (@width - degrees).clamp(1, 360)
      Wedge { start: turned(@end(), -width), width }
    }
  }
}

// The other edge stays put. This one lands where it was sent, unless it meets the other on the way,
// which leaves a sliver if the wedge was closing, and a full circle if it was opening.
spec fn lands_or_stops(was: Wedge, edge: Edge, degrees: Int, now: Wedge) -> Bool {
  other = if edge == :start { Edge.end } else { Edge.start }
  asked = if edge == :start { was.width - degrees } else { was.width + degrees }
  if now.bearing_of(other) != was.bearing_of(other) { return false }
  if asked < 1 { return now.width == 1 }
  if asked > 360 { return now.width == 360 }
  now.width == asked and now.bearing_of(edge) == (was.bearing_of(edge) + degrees).floor_mod(360)
}

// An edge in the hand. The pointer's bearing alone doesn't say which way round it came, so this
// counts all the degrees that it has swept since it took hold.
pub type EdgeDrag { original: Wedge, edge: Edge, pointer: Bearing, swept: Int }
  claim @pointer == turned(@original.bearing_of(@edge), @swept)

pub fn EdgeDrag.new(wedge: Wedge, edge: Edge) -> EdgeDrag {
  claim result.original == wedge and result.edge == edge and result.swept == 0

  EdgeDrag { original: wedge, edge, pointer: wedge.bearing_of(edge), swept: 0 }
}

// Gives the wedge as it is once the pointer has moved on, the short way round, to a bearing.
pub fn EdgeDrag.follow(edit self, pointer: Bearing) -> Wedge {
  claim @original == old @original and @edge == old @edge and @pointer == pointer
  claim -180 <= @swept - old @swept < 180
  claim lands_or_stops(@original, @edge, @swept, result)

  // The wedge never jumps: it opens or closes by no more than the pointer has just moved.
  claim every shown: Wedge {
    if lands_or_stops(@original, @edge, old @swept, shown) {
      (result.width - shown.width).abs() <= (@swept - old @swept).abs()
    }
  }

  @swept += short_turn(@pointer, pointer)
  @pointer = pointer
  @original.with_edge_turned(@edge, @swept)
}

// Both edges count as inside, since a glimpse is enough to spoil a trick.
pub fn Wedge.covers(self, bearing: Bearing) -> Bool {
  // A sweep that passes straight ahead meets the bearing on its second lap.
  spec is_swept = @start <= bearing <= @start + @width or bearing + 360 <= @start + @width
  claim result == (@width > 0 and is_swept)

  @width > 0 and (bearing - @start).floor_mod(360) <= @width
}

// The fewest degrees between a bearing and either edge.
pub fn Wedge.gap_to(self, bearing: Bearing) -> Int {
  min(short_turn(bearing, @start).abs(), short_turn(bearing, @end()).abs())
}

// Someone outside a wedge sees nothing until they've walked the whole gap, and then they can.
pub proof fn the_gap_is_the_shortest_walk_in(wedge: Wedge, bearing: Bearing, walk: Int) {
  require wedge.width > 0 and not wedge.covers(bearing)

  spec gap = wedge.gap_to(bearing)
  claim gap > 0
  claim if -gap < walk < gap { not wedge.covers(turned(bearing, walk)) }
  claim wedge.covers(turned(bearing, gap)) or wedge.covers(turned(bearing, -gap))
}

// Someone who walks from one edge to the other is in the wedge at every step.
pub proof fn a_wedge_has_no_gaps(wedge: Wedge, degrees: Width) {
  claim if wedge.width > 0 and degrees <= wedge.width { wedge.covers(turned(wedge.start, degrees)) }
}

// The plan turns the wedge, and the words turn the guest's direction. They never disagree.
pub proof fn a_wedge_turns_with_him(wedge: Wedge, facing: Facing, bearing: Bearing) {
  claim relative(bearing, facing) == (bearing - facing).floor_mod(360)
  claim wedge.cast(facing).covers(bearing) == wedge.covers(relative(bearing, facing))
}
