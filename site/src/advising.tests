import ./example
import ./model { Model }
import ./scoring { Criterion, Rating, Ratings }
import ./tricks { Trick }

// The example's first few tricks with other ratings, under even weights, in an empty room.
fn advice_for(rows: [(Rating, Rating)]) -> Text? {
  var planned = Evening(Weights { surprise: 5, reliability: 5, reset: 5, pocket: 5 })
  for at, (surprise, reliability) in rows {
    ratings = Ratings { surprise, reliability, reset: 3, pocket: 3 }
    planned.apply(:add_trick(Trick { ..example.evening().tricks[at], ratings }))
  }

  advice(planned)?.sentence
}

test "the advice names the change, and the totals that it would give" {
  expect advice_for([(4, 3), (2, 4)])
    == "Lower Surprise from 5 to 2, and The Restless Queen goes ahead, 54 to 53."
}

test "the advice owns up when a third trick would do as well" {
  expect advice_for([(2, 4), (3, 3), (4, 2)])
    == "Raise Surprise from 5 to 6, and The Restless Queen passes it, 63 to 62, "
      + "though The Wedded Rings then has 64."
}

test "the advice says when no weight would help" {
  expect advice_for([(4, 4), (3, 4)])
    == "No single change of weight would put The Restless Queen ahead."
  expect advice_for([(4, 4)]) == "It is the only trick standing, so no weight can unseat it."
  expect advice_for([]) is none
}

// Ratings that are close together often tie.
type Middling = Int where 2 <= it <= 4

test "the advice is what a plain model gives, word for word" (
  stars: [[Middling; 4]; 5],
  weights: Weights,
) {
  var planned = example.evening()
  for at, row in stars {
    ratings = Ratings { surprise: row[0], reliability: row[1], reset: row[2], pocket: row[3] }
    planned.apply(:revise_trick(planned.tricks[at], Trick { ..planned.tricks[at], ratings }))
  }

  for criterion in Criterion.all {
    planned.apply(:reweigh(Reweighting { criterion, weight: weights.get(criterion) }))
    expect advice(planned)?.sentence == Model(planned).advice()
  }
}
