// What the magician is turned by: his figure, an arrow on a track in front of it, and a button.
import ./angles { Facing, max_facing }
import ./arrow_keys
import ./geometry { Point }
import ./holding
import ./party
import ./turning { Turn }
import ./wording

const his_middle = Point { x: 0.0, y: 0.0 }
const track = 66.0

fn on_track(degrees: Int) -> Point { geometry.along(angles.turned(0, degrees), track).rounded() }

pub view Pivot(facing: Facing) {
  <g
    class="pivot"
    tabindex="0"
    role="slider"
    aria-label="Your facing"
    aria-valuemin={-max_facing}
    aria-valuemax={max_facing}
    aria-valuenow={facing}
    aria-valuetext={wording.stance(facing)}
    on.keydown={arrow_keys.pivot(event)}
  >
    <Arc class="track" degrees={max_facing}/>
    for limit in [-max_facing, max_facing] {
      <path class="stop" transform="rotate({limit})" d="M0 {-track - 5.0} v10"/>
    }
    // Held by the figure, he faces the way that he's pulled.
    <circle class="reach" r="28" on.pointerdown={holding.grab(:figure, his_middle, event)}/>
    <g
      class="arrow"
      transform="rotate({facing})"
      on.pointerdown={holding.grab(:arrow, on_track(facing), event)}
    >
      <path class="gaze" d="M0 -30 V{-track}"/>
      <Arc class="shaft" degrees={18}/>
      <path class="tip" transform="rotate(-18)" d="M1 {-track - 6.0} l-11 6 l11 6 z"/>
      <path class="tip" transform="rotate(18)" d="M-1 {-track - 6.0} l11 6 l-11 6 z"/>
      <circle class="knob" cy={-track} r="7"/>
      <circle class="reach" cy={-track} r="34"/>
    </g>
  </g>
}

// The track, for so many degrees on each side of straight ahead.
view Arc(degrees: Int, ...path) {
  end = on_track(degrees)
  <path d="M{-end.x} {end.y} A{track} {track} 0 0 1 {end.x} {end.y}" .../>
}

// What's offered during a drag can't be taken, since the drag may yet be called off.
pub view TryTurn(turn: Turn) {
  <button class="small try-turn" on.click={if holding.in_hand is none { party.take_turn(turn) }}>
    "Try that turn"
  </button>
}
