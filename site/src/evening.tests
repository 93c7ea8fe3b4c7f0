import ./example

const behind_sofa = Spot { bearing: 90, distance: 270 }

fn winner_of(evening: Evening) -> Size? { judging.decide(evening.entries()).winner() }

test "the uncle knocks out the favorite from behind the sofa, until he goes home" {
  var party = example.party()
  expect winner_of(party) == 0
  party.apply(:move_guest(6, behind_sofa))
  expect winner_of(party) == 1
  expect party.entries().map(entry => entry.total) == [72, 70, 65, 57, 63]
  party.apply(:remove_guest(6))
  expect winner_of(party) == 0
}

test "a step about someone who has gone does nothing" {
  var party = example.party()
  party.apply(:move_guest(99, behind_sofa))
  party.apply(:rename_guest(99, "Nobody"))
  party.apply(:set_wedge(99, Wedge { start: 0, width: 360 }))
  gone = Trick { ..party.tricks[0], id: 99, name: "Gone" }
  party.apply(:revise_trick(gone, gone))
  expect party == example.party()
}

test "a step about one guest leaves the others where they stand" {
  was = example.party().guests
  var party = example.party()
  party.apply(:remove_guest(7))
  party.apply(:rename_guest(9, "Theo"))
  party.apply(:invite("Nan", behind_sofa))
  nan = Guest { id: 11, name: "Nan", spot: behind_sofa }
  expect party.guests == [was[0], was[2], Guest { ..was[3], name: "Theo" }, was[4], nan]
}

test "the room and the book fill up" {
  var party = example.party()
  for number in 0..30 {
    party.apply(:invite("Neighbor {number}", behind_sofa))
    party.apply(:add_trick(Trick { ..party.tricks[0], name: "Trick {number}" }))
  }

  expect (party.guests.size, party.tricks.size) == (20, 8)
}

test "the last id is given out, and after that only what needs a new one is refused" {
  var party = Evening { ..example.party(), next_id: Int.max_value() - 1 }
  party.apply(:invite("Nan", behind_sofa))
  party.apply(:invite("Pop", behind_sofa))
  party.apply(:add_trick(Trick { ..party.tricks[0], name: "Another" }))
  party.apply(:move_guest(6, behind_sofa))
  expect (party.guests.size, party.tricks.size) == (6, 5) and party.guests[0].spot == behind_sofa
}

test "no two tricks or guests ever share an id" (steps: List<Step>) {
  var party = example.party()
  for step in steps { party.apply(step) }
  ids = party.tricks.map(trick => trick.id) + party.guests.map(guest => guest.id)
  expect Set.of(ids).size == ids.size
}

test "no step gives out a name that's blank or taken" {
  var party = example.party()
  (guest, trick) = each(("", ""), ("\u{a0}", "\u{a0}"), (" GRANDMA", "the wedded rings "))
  party.apply(:invite(guest, behind_sofa))
  party.apply(:rename_guest(6, guest))
  party.apply(:add_trick(Trick { ..party.tricks[0], name: trick }))
  party.apply(:revise_trick(party.tricks[0], Trick { ..party.tricks[0], name: trick }))
  expect party == example.party()
}

test "a name isn't taken from its own bearer" {
  var party = example.party()
  party.apply(:rename_guest(7, "GRANDMA"))
  party.apply(:revise_trick(party.tricks[2], Trick { ..party.tricks[2], name: "The wedded rings" }))
  expect (party.guests[1].name, party.tricks[2].name) == ("GRANDMA", "The wedded rings")
}

test "no step puts a guest beyond the wall" {
  var party = example.party()
  garden = Spot { bearing: 180, distance: 400 }
  party.apply(:invite("Gardener", garden))
  party.apply(:move_guest(6, garden))
  expect party == example.party()
}
