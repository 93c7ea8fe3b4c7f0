// The plan of the room, with every trick's wedge and every guest.
import ./arrow_keys
import ./evening { Evening }
import ./geometry { Point, walls }
import ./guest_list { GuestList }
import ./guests { Guest }
import ./holding
import ./judging
import ./party
import ./pivot { Pivot }
import ./scenery { Plan }
import ./studying
import ./wedges { CastWedge, Ring }
import ./wording

var pointed_id: Int? = none
var focused_id: Int? = none

pub view Room() {
  var shows_guest_list = false
  live facing = party.current.facing

  <section class="room" aria-labelledby="room-title">
    <h2 id="room-title" class="caps ruled">"Where they will stand"</h2>
    <Plan
      facing={@facing}
      class="plan"
      role="group"
      aria-label="Plan of the room"
      on.pointerdown={holding.press(event)}
      on.pointermove={holding.follow(event)}
      on.pointerup={holding.release(event)}
      on.pointercancel={holding.cancel()}
    >
      view wedges() {
        for position, trick in party.current.tricks {
          <CastWedge
            wedge={trick.wedge.cast(@facing)}
            position={position}
            is_studied={studying.position == position}
          />
        }
        for position, trick in party.current.tricks {
          <Ring wedge={trick.wedge.cast(@facing)} position={position}/>
        }
      }
      <Pivot facing={@facing}/>
      for guest in party.current.guests { <Token guest={guest}/> }
      <RaisedNames/>
      <studying.Handles/>
    </Plan>
    <p class="stance">{wording.stance(@facing)}</p>
    <div class="row tools">
      <studying.Chooser/>
      <button class="small" on.click={@shows_guest_list = true}>"Guest list"</button>
    </div>
    if @shows_guest_list { <GuestList on.close={@shows_guest_list = false}/> }
    <p class="aside caption">
      "Anyone in a wedge sees that trick’s secret. Drag a guest, or a ◆ to adjust the wedge. "
      "Drag yourself round to turn."
    </p>
  </section>
}

fn sees_any_trick(guest: Guest, evening: Evening) -> Bool {
  evening.tricks.any(trick => judging.can_see(guest, trick, evening.facing))
}

view Token(guest: Guest) {
  live point = geometry.point_of(guest.spot).rounded()
  live is_witness = sees_any_trick(guest, party.current)

  if @is_witness {
    hands = geometry.along(guest.spot.bearing, 22.0)
    <line class="sightline" x1={@point.x} y1={@point.y} x2={hands.x} y2={hands.y}/>
  }
  <g
    class="guest"
    class.witness={@is_witness}
    transform="translate({@point.x} {@point.y})"
    tabindex="0"
    role="slider"
    aria-label={guest.name}
    aria-valuemax="359"
    aria-valuenow={guest.spot.bearing}
    aria-valuetext={wording.whereabouts(guest.spot, party.current.facing)}
    on.pointerdown={holding.grab(:guest(guest.id), @point, event)}
    on.keydown={arrow_keys.walk(guest, event)}
    on.pointerenter={@pointed_id = guest.id}
    on.pointerleave={@pointed_id = none}
    on.focus={@focused_id = guest.id}
    on.blur={@focused_id = none}
  >
    <g class="body">
      <circle class="reach" r="24"/>
      // Seen from above, with shoulders square to the magician and nose toward him.
      <g transform="rotate({guest.spot.bearing})">
        <rect class="shoulders" x="-18" y="-9" width="36" height="16" rx="8"/>
        <path class="head" d="M-3 9.5 a9 9 0 1 1 6 0 l-3 5 z"/>
        <path class="hair" d="M-8.8 3 a9 9 0 1 1 17.6 0 q-6 -1 -8 -4 q-3 3 -9.6 4"/>
      </g>
      <NameTag name={guest.name} point={@point}/>
    </g>
  </g>
}

// These are drawn again over the crowd, since moving a guest to the front would lose their focus
// and change the order of Tab.
view RaisedNames() {
  if @focused_id is some(id) { <RaisedName id={id}/> }
  if @pointed_id is some(id) { <RaisedName id={id}/> }
  if holding.in_hand is some(:guest(id)) { <RaisedName id={id}/> }
}

view RaisedName(id: Int) {
  guest = party.current.guests[party.current.find_guest(id) else return]
  point = geometry.point_of(guest.spot).rounded()

  <g
    class="raised"
    class.witness={sees_any_trick(guest, party.current)}
    transform="translate({point.x} {point.y})"
    aria-hidden="true"
  >
    <g class="body"><NameTag name={guest.name} point={point}/></g>
  </g>
}

// A ◆ on a wall covers this much of the floor, and a name reaches this far below its guest. Both
// are measured on a phone, where they're drawn largest.
const handle_overhang = 20.0
const name_depth = 52.0

// By the back wall a name goes above its guest. Only the browser knows how wide it is, so the style
// sheet is told how much room there is on each side.
view NameTag(name: Str, point: Point) {
  reach = walls.aside - handle_overhang
  fits_below = point.y + name_depth <= walls.behind - handle_overhang

  <text
    y={if fits_below { 31 } else { -23 }}
    style.--room-left="{(reach + point.x).round()}px"
    style.--room-right="{(reach - point.x).round()}px"
  >
    {name}
  </text>
}
