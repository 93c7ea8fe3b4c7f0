import ./angles { Bearing, Wedge }
import ./guests { Spot }
import ./scoring { Rating, Ratings }

const even = Weights { surprise: 5, reliability: 5, reset: 5, pocket: 5 }
const no_wedge = Wedge { start: 0, width: 0 }
const right_side = Wedge { start: 60, width: 60 }

fn trick(stars: [Rating], wedge: Wedge = no_wedge) -> Trick {
  ratings = Ratings { surprise: stars[0], reliability: stars[1], reset: stars[2], pocket: stars[3] }
  Trick { id: 0, name: "Trick", ratings, wedge }
}

fn assess_all(book: [Trick], uncle_at: Bearing = 0, weights: Weights = even) -> List<Entry> {
  uncle = Guest { id: 0, name: "Uncle", spot: Spot { bearing: uncle_at, distance: 200 } }
  book.map(each => assess(each, weights, [uncle], 0))
}

test "one guest in the wedge rules out a perfect trick" {
  book = [trick([1, 1, 1, 1]), trick([5, 5, 5, 5], wedge: right_side)]
  expect decide(assess_all(book, uncle_at: 59)) == :contested(1, 0)
  expect decide(assess_all(book, uncle_at: 60)) == :unopposed(0)
  expect favorite(assess_all(book, uncle_at: 60)) == 1
}

test "there's no winner without a safe trick" {
  expect decide([]) == :no_winner
  expect decide(assess_all([trick([5, 5, 5, 5], wedge: right_side)], uncle_at: 90)) == :no_winner
}

test "a tie goes to the earlier entry" {
  book = [trick([1, 1, 1, 1]), trick([2, 4, 3, 3]), trick([4, 2, 3, 3]), trick([3, 3, 3, 3])]
  expect decide(assess_all(book)) == :contested(1, 2)
}

test "an upset that would hand the night to a third trick is passed over for one that doesn't" {
  // Surprise at 6 makes these 62, 63 and 64. Reliability at 4 makes them 55, 57 and 57.
  entries = assess_all([trick([2, 5, 2, 3]), trick([3, 3, 3, 3]), trick([4, 3, 1, 4])])
  expect find_upset(entries, 0, 1, even)
    == :wins(Reweighting { criterion: :reliability, weight: 4 })
}

test "a runner-up that's between two others can pass the winner, but only win if the third is out" {
  book = [trick([2, 4, 3, 3]), trick([3, 3, 3, 3]), trick([4, 2, 3, 3], wedge: right_side)]
  change = Reweighting { criterion: :surprise, weight: 6 }
  expect find_upset(assess_all(book), 0, 1, even) == :passes_winner(change)
  expect find_upset(assess_all(book, uncle_at: 90), 0, 1, even) == :wins(change)
}

test "a runner-up that's better at something may still be too far behind" {
  entries = assess_all([trick([5, 5, 5, 1]), trick([1, 1, 1, 2])])
  expect find_upset(entries, 0, 1, even) == :out_of_reach
}

test "drawing level is enough for the earlier trick, but not for the later" {
  (showy, steady) = (trick([5, 3, 3, 3]), trick([4, 3, 3, 3]))
  change = Reweighting { criterion: :surprise, weight: 0 }
  expect find_upset(assess_all([steady, showy]), 1, 0, even) == :wins(change)
  expect find_upset(assess_all([showy, steady]), 0, 1, even) == :out_of_reach
}
