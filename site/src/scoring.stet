// How ratings and weights make a total, and how little a weight has to move to change the order.

pub table Criterion | label: Str {
  surprise          | "Surprise"
  reliability       | "Reliability"
  reset             | "Reset time"
  pocket            | "Pocket space"
}

// Higher is always better, so a 5 for reset time is the quickest, and for pocket space the
// smallest.
pub type Rating = Int where 1 <= it <= max_rating
pub type Weight = Int where 0 <= it <= max_weight

pub const max_rating = 5
pub const max_weight = 10

pub data Ratings { surprise: Rating, reliability: Rating, reset: Rating, pocket: Rating }
pub data Weights { surprise: Weight, reliability: Weight, reset: Weight, pocket: Weight }

// A new value for a single weight.
pub data Reweighting { criterion: Criterion, weight: Weight }

// One line of the sum that's shown beneath a total.
pub data Part { key criterion: Criterion, rating: Rating, weight: Weight, points: Int }

pub fn Ratings.get(self, criterion: Criterion) -> Rating {
  match criterion {
    :surprise => @surprise
    :reliability => @reliability
    :reset => @reset
    :pocket => @pocket
  }
}

pub fn Weights.get(self, criterion: Criterion) -> Weight {
  match criterion {
    :surprise => @surprise
    :reliability => @reliability
    :reset => @reset
    :pocket => @pocket
  }
}

pub fn Weights.after(self, change: Reweighting) -> Weights {
  claim every criterion: Criterion {
    result.get(criterion)
      == if criterion == change.criterion { change.weight } else { @get(criterion) }
  }

  match change.criterion {
    :surprise => Weights { ..self, surprise: change.weight }
    :reliability => Weights { ..self, reliability: change.weight }
    :reset => Weights { ..self, reset: change.weight }
    :pocket => Weights { ..self, pocket: change.weight }
  }
}

// How far a slider has to move to make this change.
pub fn Weights.notches_to(self, change: Reweighting) -> Int {
  spec from = @get(change.criterion)
  claim result >= 0 and (from + result == change.weight or from - result == change.weight)

  (change.weight - @get(change.criterion)).abs()
}

pub fn total(ratings: Ratings, weights: Weights) -> Int {
  ratings.surprise * weights.surprise
    + ratings.reliability * weights.reliability
    + ratings.reset * weights.reset
    + ratings.pocket * weights.pocket
}

pub fn parts(ratings: Ratings, weights: Weights) -> List<Part> {
  claim result.sum(part => part.points) == total(ratings, weights)
  claim result.map(part => part.criterion) == Criterion.all
  claim every part in result {
    part.rating == ratings.get(part.criterion)
      and part.weight == weights.get(part.criterion)
      and part.points == part.rating * part.weight
  }

  Criterion.all.map(criterion => {
    (rating, weight) = (ratings.get(criterion), weights.get(criterion))
    Part { criterion, rating, weight, points: rating * weight }
  })
}

// The shortest move of one slider that leaves weights that suffice, if there is one. Of two that
// are equally short, it gives the one for the earlier criterion.
pub fn smallest_change(weights: Weights, suffices: pure fn(Weights) -> Bool) -> Reweighting? {
  claim if result is some(change) { suffices(weights.after(change)) }
  claim every other: Reweighting {
    if suffices(weights.after(other)) {
      result is some(change) and weights.notches_to(change) <= weights.notches_to(other)
    }
  }

  every_reweighting()
    .filter(change => suffices(weights.after(change)))
    .min_by(change => weights.notches_to(change))
}

fn every_reweighting() -> List<Reweighting> {
  claim every change: Reweighting { result.has(change) }

  var changes = List<Reweighting>()
  for criterion in Criterion.all {
    for weight in 0..=max_weight { changes.push(Reweighting { criterion, weight }) }
  }

  changes
}
