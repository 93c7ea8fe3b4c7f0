// The weights, by which he says what matters on this occasion.
import ./holding
import ./party
import ./scoring { Criterion, Reweighting }
import ./slider { Slider }
import ./tally { Tally }

table question(criterion: Criterion) -> Str {
  :surprise    => "Must it astonish?"
  :reliability => "Must it work with shaking hands?"
  :reset       => "Will they cry “Again!”?"
  :pocket      => "Will you carry it through dinner?"
}

pub view WeightPanel() {
  <section class="weights" aria-labelledby="weights-title">
    <h2 id="weights-title" class="caps ruled">"What matters tonight"</h2>
    for criterion in Criterion.all {
      weight = party.current.weights.get(criterion)
      <label>
        <span class="name"><i class="swatch shade-{criterion.name}"></i>{criterion.label}</span>
        <b class="weight">"× {weight}"</b>
        <Slider
          id="weight-{criterion.name}"
          class="slider"
          aria-label="Weight of {criterion.label}"
          min="0"
          max={scoring.max_weight}
          current={weight}
          on.grab={holding.take_hold("#weight-{criterion.name}", value)}
          on.slide={party.slide(Reweighting { criterion, weight: value })}
          on.settle={party.end_slide()}
        />
        <span class="aside">{question(criterion)}</span>
      </label>
    }
    <Tally/>
  </section>
}
