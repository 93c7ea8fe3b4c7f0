import ./example
import ./guests { Spot }
import ./model { Model }
import ./placings
import ./tricks { Trick }

test "a reason names everyone who would see, even if the secret was left blank" {
  var planned = example.evening()
  expect reason(planned.entries()[2]) == "Little Ivy would see the gap in the key ring."
  planned.apply(:move_guest(6, Spot { bearing: 230, distance: 90 }))
  planned.apply(:move_guest(7, Spot { bearing: 285, distance: 90 }))
  planned.apply(:revise_trick(planned.tricks[2], Trick { ..planned.tricks[2], secret: "" }))
  expect reason(planned.entries()[2])
    == "Uncle Ray, Grandma and Little Ivy would see how it is done."
}

test "a wedge is described from the magician's own left and right" {
  expect exposure(Wedge { start: 115, width: 100 })
    == "Shows from 115° right, clockwise to 145° left."
  expect exposure(Wedge { start: 180, width: 180 })
    == "Shows from dead behind, clockwise to dead ahead."
  expect exposure(Wedge { start: 10, width: 0 }) == "Safe from every side."
  expect exposure(Wedge { start: 10, width: 360 }) == "Shows from every side."
}

// Guests and edges at multiples of 6° often tie, and narrow wedges often fit between guests.
type Sixth = Int where 0 <= it < 60

test "room and turns are what a plain model gives, word for word" (
  wedges: [(Sixth, Sixth); 5],
  places: [Sixth; 5],
  facing: Facing,
) {
  var planned = example.evening()
  planned.apply(:face(facing))
  for at, place in places {
    planned.apply(:move_guest(planned.guests[at].id, Spot { bearing: place * 6, distance: 90 }))
  }

  for spread in [1, 2, 6] {
    for at, (start, width) in wedges {
      planned.apply(:set_wedge(planned.tricks[at].id, Wedge {
        start: start * 6,
        width: width * spread,
      }))
    }

    placed = placings.of(planned)
    var said = List<Text>()
    for placing in placed {
      if placing.clearance is some(clearance) { said.push(room_to_spare(clearance)) }
      if way_out(placing.remedy) is some(sentence) { said.push(sentence) }
    }

    expect said == Model(planned).leeway()
    expect placings.rescue(placed).map(((at, turn)) => rescue(planned.tricks[at].name, turn))
      == Model(planned).rescue()
  }
}
