// The half of a trick's form that sets its wedge, and tries it on tonight's guests.
import ./geometry
import ./judging
import ./party
import ./scenery { Plan }
import ./slider { Slider }
import ./tricks { Trick }
import ./wedges { CastWedge }
import ./wording

pub view WedgeFields(edit trick: Trick, position: Size) {
  live entry =
    judging.assess(@trick, party.current.weights, party.current.guests, party.current.facing)

  <div class="stack">
    <figure>
      <Preview trick={@trick} position={position}/>
      <figcaption class="aside" class.seen={@entry.is_ruled_out()}>
        if @entry.is_ruled_out() {
          {wording.reason(@entry)}
        } else {
          "Nobody stands in this wedge tonight."
        }
      </figcaption>
    </figure>
    <label>
      <span>
        "The wedge starts"<span class="aside">" {wording.direction(@trick.wedge.start)}"</span>
      </span>
      <Slider
        aria-label="Start of the wedge"
        min="0"
        max="359"
        current={@trick.wedge.start}
        on.slide={@trick.wedge.start = value}
      />
    </label>
    <label>
      <span>
        "It sweeps clockwise"
        <span class="aside">
          " {@trick.wedge.width}°"
          if @trick.wedge.width == 0 { ", so it is safe from every side" }
        </span>
      </span>
      <Slider
        aria-label="Width of the wedge"
        min="0"
        max="360"
        current={@trick.wedge.width}
        on.slide={@trick.wedge.width = value}
      />
    </label>
    <label>
      "From there, they would see"
      <input maxlength="80" placeholder="how it is done" value={edit @trick.secret}/>
    </label>
  </div>
}

view Preview(trick: Trick, position: Size) {
  live facing = party.current.facing

  <Plan facing={@facing} class="preview" role="img" aria-label={wording.exposure(trick.wedge)}>
    view wedges() {
      <CastWedge wedge={trick.wedge.cast(@facing)} position={position} is_studied={true}/>
    }
    for guest in party.current.guests {
      point = geometry.point_of(guest.spot).rounded()
      <circle class.seen={judging.can_see(guest, trick, @facing)} cx={point.x} cy={point.y} r="11"/>
    }
  </Plan>
}
