const weights = Weights { surprise: 8, reliability: 5, reset: 2, pocket: 3 }
const showy = Ratings { surprise: 5, reliability: 2, reset: 4, pocket: 3 }
const steady = Ratings { surprise: 2, reliability: 5, reset: 4, pocket: 4 }

test "each part is a rating times its weight, and the total is their sum" {
  expect parts(showy, weights).map(part => part.points) == [40, 10, 8, 9]
  expect total(showy, weights) == 67
  expect total(steady, weights) == 61
}

fn change_to_outscore(challenger: Ratings, rival: Ratings, from: Weights) -> Reweighting? {
  smallest_change(from, tried => total(challenger, tried) > total(rival, tried))
}

test "of two slides that are equally short, the earlier criterion's is chosen" {
  // Two notches off surprise would make it 57 each. Three more on reliability would work too.
  expect change_to_outscore(steady, showy, weights)
    == Reweighting { criterion: :surprise, weight: 5 }
}

test "a weight may have to go to the end of its slider" {
  challenger = Ratings { ..showy, reliability: 1, reset: 2, pocket: 4 }
  expect change_to_outscore(challenger, showy, weights)
    == Reweighting { criterion: :pocket, weight: 10 }
}

test "no weight gives a higher total to a trick that's better at nothing" (any_weights: Weights) {
  expect change_to_outscore(Ratings { ..showy, reset: 3 }, showy, any_weights) is none
  expect change_to_outscore(showy, showy, any_weights) is none
}
