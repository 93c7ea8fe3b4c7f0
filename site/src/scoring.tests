const weights = Weights { surprise: 8, reliability: 5, reset: 2, pocket: 3 }
const showy = Ratings { surprise: 5, reliability: 2, reset: 4, pocket: 3 }
const steady = Ratings { surprise: 2, reliability: 5, reset: 4, pocket: 4 }

test "each part is a rating times its weight, and the total is their sum" {
  expect parts(showy, weights).map(part => part.points) == [40, 10, 8, 9]
  expect total(showy, weights) == 67
  expect total(steady, weights) == 61
}

test "an upset has to do more than draw level" {
  // Two notches off surprise would make it 57 each. Three more on reliability would work too.
  expect smallest_upset(steady, [showy], weights) == Reweighting { criterion: :surprise, weight: 5 }
}

test "a weight may have to go to the end of its slider" {
  challenger = Ratings { ..showy, reliability: 1, reset: 2, pocket: 4 }
  expect smallest_upset(challenger, [showy], weights)
    == Reweighting { criterion: :pocket, weight: 10 }
}

test "no weight helps a trick that's better at nothing" (any_weights: Weights) {
  expect smallest_upset(Ratings { ..showy, reset: 3 }, [showy], any_weights) is none
  expect smallest_upset(showy, [showy], any_weights) is none
}
