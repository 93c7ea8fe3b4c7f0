import ./example
import ./guests { Spot }
import ./model { Model }
import ./placings
import ./scoring { Ratings }
import ./tricks { Trick }

// The example's first few tricks with other ratings, under even weights, in an empty room.
fn advice_for(rows: [(Rating, Rating)]) -> Text? {
  var party = Evening(Weights { surprise: 5, reliability: 5, reset: 5, pocket: 5 })
  for at, (surprise, reliability) in rows {
    ratings = Ratings { surprise, reliability, reset: 3, pocket: 3 }
    party.apply(:add_trick(Trick { ..example.party().tricks[at], ratings }))
  }

  advice(party)?.sentence
}

test "the advice names the change, and the totals that it would give" {
  expect advice_for([(4, 3), (2, 4)])
    == "Lower Surprise from 5 to 2, and The Restless Queen goes ahead, 54 to 53."
}

test "the advice owns up when a third trick would do as well" {
  expect advice_for([(2, 4), (3, 3), (4, 2)])
    == "Raise Surprise from 5 to 6, and The Restless Queen passes it, 63 to 62, "
      + "though The Wedded Rings then has 64."
}

test "the advice says when no weight would help" {
  expect advice_for([(4, 4), (3, 4)])
    == "No single change of weight would put The Restless Queen ahead."
  expect advice_for([(4, 4)]) == "It is the only trick standing, so no weight can unseat it."
  expect advice_for([]) is none
}

// Ratings that are close together often tie.
type Middling = Int where 2 <= it <= 4

test "the advice is what a plain model gives, word for word" (
  stars: [[Middling; 4]; 5],
  weights: Weights,
) {
  var party = example.party()
  for at, row in stars {
    ratings = Ratings { surprise: row[0], reliability: row[1], reset: row[2], pocket: row[3] }
    party.apply(:revise_trick(party.tricks[at], Trick { ..party.tricks[at], ratings }))
  }

  for criterion in Criterion.all {
    party.apply(:reweigh(Reweighting { criterion, weight: weights.get(criterion) }))
    expect advice(party)?.sentence == Model(party).advice()
  }
}

test "a reason names everyone who would see, even if the secret was left blank" {
  var party = example.party()
  expect reason(party.entries()[2]) == "Little Ivy would see the gap in the key ring."
  party.apply(:move_guest(6, Spot { bearing: 230, distance: 90 }))
  party.apply(:move_guest(7, Spot { bearing: 285, distance: 90 }))
  party.apply(:revise_trick(party.tricks[2], Trick { ..party.tricks[2], secret: "" }))
  expect reason(party.entries()[2]) == "Uncle Ray, Grandma and Little Ivy would see how it is done."
}

test "a wedge is described from the magician's own left and right" {
  expect exposure(Wedge { start: 115, width: 100 })
    == "Shows from 115° right, clockwise to 145° left."
  expect exposure(Wedge { start: 180, width: 180 })
    == "Shows from dead behind, clockwise to dead ahead."
  expect exposure(Wedge { start: 10, width: 0 }) == "Safe from every side."
  expect exposure(Wedge { start: 10, width: 360 }) == "Shows from every side."
}

// Guests and edges at multiples of 6° often tie, and narrow wedges often fit between guests.
type Sixth = Int where 0 <= it < 60

test "room and turns are what a plain model gives, word for word" (
  wedges: [(Sixth, Sixth); 5],
  places: [Sixth; 5],
  facing: Facing,
) {
  var party = example.party()
  party.apply(:face(facing))
  for at, place in places {
    party.apply(:move_guest(party.guests[at].id, Spot { bearing: place * 6, distance: 90 }))
  }

  for spread in [1, 2, 6] {
    for at, (start, width) in wedges {
      party.apply(:set_wedge(party.tricks[at].id, Wedge {
        start: start * 6,
        width: width * spread,
      }))
    }

    columns = placings.of(party)
    var said = List<Text>()
    for column in columns {
      if column.clearance is some(clearance) { said.push(room_to_spare(clearance)) }
      if way_out(column.remedy) is some(sentence) { said.push(sentence) }
    }

    expect said == Model(party).leeway()
    expect placings.rescue(columns).map(((at, turn)) => rescue(party.tricks[at].name, turn))
      == Model(party).rescue()
  }
}
