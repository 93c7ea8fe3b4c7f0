import ./example

const behind_sofa = Spot { bearing: 90, distance: 270 }

fn winner_of(evening: Evening) -> Size? { judging.decide(evening.entries()).winner() }

test "the uncle knocks out the favorite from behind the sofa, until he goes home" {
  var planned = example.evening()
  expect winner_of(planned) == 0
  planned.apply(:move_guest(6, behind_sofa))
  expect winner_of(planned) == 1
  expect planned.entries().map(entry => entry.total) == [72, 70, 65, 57, 63]
  planned.apply(:remove_guest(6))
  expect winner_of(planned) == 0
}

test "a step about someone who has gone does nothing" {
  var planned = example.evening()
  planned.apply(:move_guest(99, behind_sofa))
  planned.apply(:rename_guest(99, "Nobody"))
  planned.apply(:set_wedge(99, Wedge { start: 0, width: 360 }))
  gone = Trick { ..planned.tricks[0], id: 99, name: "Gone" }
  planned.apply(:revise_trick(gone, gone))
  expect planned == example.evening()
}

test "a step about one guest leaves the others where they stand" {
  was = example.evening().guests
  var planned = example.evening()
  planned.apply(:remove_guest(7))
  planned.apply(:rename_guest(9, "Theo"))
  planned.apply(:invite("Nan", behind_sofa))
  nan = Guest { id: 11, name: "Nan", spot: behind_sofa }
  expect planned.guests == [was[0], was[2], Guest { ..was[3], name: "Theo" }, was[4], nan]
}

test "the room and the book fill up" {
  var planned = example.evening()
  for number in 0..30 {
    planned.apply(:invite("Neighbor {number}", behind_sofa))
    planned.apply(:add_trick(Trick { ..planned.tricks[0], name: "Trick {number}" }))
  }

  expect (planned.guests.size, planned.tricks.size) == (20, 8)
}

test "the last id is given out, and after that only what needs a new one is refused" {
  var planned = Evening { ..example.evening(), next_id: Int.max_value() - 1 }
  planned.apply(:invite("Nan", behind_sofa))
  planned.apply(:invite("Pop", behind_sofa))
  planned.apply(:add_trick(Trick { ..planned.tricks[0], name: "Another" }))
  planned.apply(:move_guest(6, behind_sofa))
  expect (planned.guests.size, planned.tricks.size) == (6, 5)
    and planned.guests[0].spot == behind_sofa
}

test "no two tricks or guests ever share an id" (steps: List<Step>) {
  var planned = example.evening()
  for step in steps { planned.apply(step) }
  ids = planned.tricks.map(trick => trick.id) + planned.guests.map(guest => guest.id)
  expect Set.of(ids).size == ids.size
}

test "no step gives out a name that's blank or taken" {
  var planned = example.evening()
  (guest, trick) = each(("", ""), ("\u{a0}", "\u{a0}"), (" GRANDMA", "the wedded rings "))
  planned.apply(:invite(guest, behind_sofa))
  planned.apply(:rename_guest(6, guest))
  planned.apply(:add_trick(Trick { ..planned.tricks[0], name: trick }))
  planned.apply(:revise_trick(planned.tricks[0], Trick { ..planned.tricks[0], name: trick }))
  expect planned == example.evening()
}

test "a name isn't taken from its own bearer" {
  var planned = example.evening()
  planned.apply(:rename_guest(7, "GRANDMA"))
  planned.apply(:revise_trick(planned.tricks[2], Trick {
    ..planned.tricks[2],
    name: "The wedded rings",
  }))

  expect (planned.guests[1].name, planned.tricks[2].name) == ("GRANDMA", "The wedded rings")
}

test "no step puts a guest beyond the wall" {
  var planned = example.evening()
  garden = Spot { bearing: 180, distance: 400 }
  planned.apply(:invite("Gardener", garden))
  planned.apply(:move_guest(6, garden))
  expect planned == example.evening()
}
