// The totals in small, so that a slider's effect shows while the columns are out of sight.
import ./party
import ./wording

// It only repeats the columns, so screen readers are spared it.
pub view Tally() {
  live highest = party.entries.map(entry => entry.total).max() else 0

  <div class="tally" aria-hidden="true">
    for position, entry in party.entries key entry.trick.id {
      share = if @highest == 0 { 0 } else { 100 * entry.total / @highest }
      <div class="ink-{position}" class.out={entry.is_ruled_out()}>
        <span class="score">
          if party.verdict.winner() == position { "★" } "{entry.total}"
        </span>
        <span class="well"><i style.height="{share}%"></i></span>
        <b>{wording.numeral(position)}</b>
      </div>
    }
  </div>
}
