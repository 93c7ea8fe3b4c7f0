// Directions from the magician, and the wedges of them from which a secret shows. They're all whole
// degrees, so whether someone stands in a wedge never hangs on how a float was rounded.

// Degrees clockwise from straight ahead, so 90 is at his right hand and 180 is behind him.
pub type Bearing = Int where 0 <= it < 360

pub type Width = Int where 0 <= it <= 360

// A wedge sweeps clockwise from `start`. A trick that's safe from every side has a width of 0.
pub data Wedge { start: Bearing, width: Width }

pub type Edge = start | end

pub fn turned(bearing: Bearing, degrees: Int) -> Bearing {
  (bearing + degrees.floor_mod(360)) % 360
}

pub fn Wedge.middle(self) -> Bearing { turned(@start, @width / 2) }
pub fn Wedge.end(self) -> Bearing { turned(@start, @width) }

pub fn Wedge.bearing_of(self, edge: Edge) -> Bearing {
  if edge == :start { @start } else { @end() }
}

// Swings one edge the short way round to a bearing. It stops at the other edge, so that a slip of
// the hand can't close the wedge or turn it inside out.
pub fn Wedge.with_edge_at(self, edge: Edge, bearing: Bearing) -> Wedge {
  claim result.width > 0
  claim if edge == :start { result.end() == @end() } else { result.start == @start }

  swing = (bearing - @bearing_of(edge) + 180).floor_mod(360) - 180
  match edge {
    :end => Wedge { start: @start, width: (@width + swing).clamp(1, 360) }
    :start => {
      width = (@width - swing).clamp(1, 360)
      Wedge { start: turned(@end(), -width), width }
    }
  }
}

// Both edges count as inside, since a glimpse is enough to spoil a trick.
pub fn Wedge.covers(self, bearing: Bearing) -> Bool {
  // A sweep that passes straight ahead meets the bearing on its second lap.
  spec is_swept = @start <= bearing <= @start + @width or bearing + 360 <= @start + @width
  claim result == (@width > 0 and is_swept)

  @width > 0 and (bearing - @start).floor_mod(360) <= @width
}

// Someone who walks from one edge to the other is in the wedge at every step.
pub proof fn a_wedge_has_no_gaps(wedge: Wedge, degrees: Width) {
  claim if wedge.width > 0 and degrees <= wedge.width { wedge.covers(turned(wedge.start, degrees)) }
}
