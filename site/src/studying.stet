// One trick's wedge is picked out on the plan, and has a handle on each edge.
import ./angles { Edge, EdgeDrag }
import ./arrow_keys
import ./geometry
import ./holding
import ./party
import ./tricks { Trick }
import ./wording

var chosen_id: Int? = none

// Until he chooses, it's the favorite's. The winner's would jump away as soon as a guest walked in.
pub live position: Size? = if @chosen_id is some(id)
    and party.current.find_trick(id) is some(found) {
  found
} else {
  party.favorite
}

pub fn choose(id: Int) { @chosen_id = id }

pub view Chooser() {
  studied = party.current.tricks.get(@position else return) else return

  <div class="chooser" role="group" aria-label="Wedge to adjust">
    for at, trick in party.current.tricks {
      <button
        class="plain ink-{at}"
        aria-label="Wedge {wording.numeral(at)}"
        aria-pressed={trick.id == studied.id}
        data-tip={trick.name}
        on.click={choose(trick.id)}
      >
        {wording.numeral(at)}
      </button>
    }
    <span class="aside studied-name">{studied.name}</span>
  </div>
}

pub view Handles() {
  at = @position else return
  trick = party.current.tricks.get(at) else return

  if trick.wedge.width == 0 { return }
  <g class="ink-{at}">
    for edge in Edge.all { <Handle trick={trick} edge={edge}/> }
  </g>
}

// A handle slides along the walls, where no guest can stand on it.
view Handle(trick: Trick, edge: Edge) {
  live bearing = trick.wedge.bearing_of(edge)
  live point = geometry.on_wall(angles.turned(@bearing, party.current.facing)).rounded()

  <g
    class="handle"
    transform="translate({@point.x} {@point.y})"
    tabindex="0"
    role="slider"
    aria-label="Wedge’s {edge.name}"
    aria-valuemax="359"
    aria-valuenow={@bearing}
    aria-valuetext={wording.direction(@bearing)}
    on.pointerdown={holding.grab(:edge(trick.id, EdgeDrag(trick.wedge, edge)), @point, event)}
    on.keydown={arrow_keys.swing(trick, edge, event)}
  >
    <circle r="18"/>
    <path d="M0 -11 l11 11 l-11 11 l-11 -11 z"/>
  </g>
}
