// The winner, and under it the change of weight or the turn that would put another trick ahead.
import ./advising
import ./engravings { Engraving }
import ./party
import ./pivot { TryTurn }
import ./placings
import ./wording

pub view Verdict() {
  <section class="verdict" aria-labelledby="verdict-title" tabindex="-1">
    <h2 id="verdict-title" class="caps ruled">"Tonight, rehearse"</h2>
    <div class="choice" role="status">
      if party.verdict.winner() is some(position) {
        <Winner position={position}/>
      } else {
        <NoWinner/>
      }
    </div>
    <Advice/>
    <FallenFavorite/>
    <Rescue/>
  </section>
}

view Winner(position: Size) {
  winner = party.entries.get(position) else return

  <div class="ink-{position}"><Engraving figure={winner.trick.figure}/></div>
  <p class="winner">{winner.trick.name}</p>
  if party.verdict is :contested(_, runner_up) {
    <p class="aside margin">{wording.margin(winner, party.entries[runner_up])}</p>
  }
  if party.placings[position].clearance is some(clearance) and clearance.is_close() {
    <p class="close-call">{wording.room_to_spare(clearance)}</p>
  }
}

view NoWinner() {
  <Engraving figure={:hat}/>
  <p class="winner">"Nothing, as yet"</p>
  <p class="aside margin">
    if party.entries.is_empty() {
      "The book is empty. Add a trick to begin."
    } else {
      "Every trick would be seen through. Move someone out of a wedge."
    }
  </p>
}

view Advice() {
  advice = advising.advice(party.current) else return

  <p class="advice">{advice.sentence}</p>
  if advice.change is some(change) {
    <button class="small" on.click={party.make(:reweigh(change))}>"Try that weight"</button>
  }
}

// Explains a winner whose total isn't the highest on the page.
view FallenFavorite() {
  winner = party.entries[party.verdict.winner() else return]
  favorite = party.entries[party.favorite else return]

  if favorite.total > winner.total {
    <p class="fallen">"{favorite.trick.name} scores higher, but {wording.reason(favorite)}"</p>
  }
}

view Rescue() {
  (at, turn) = placings.rescue(party.placings) else return

  <p class="rescue">{wording.rescue(party.entries[at].trick.name, turn)}</p>
  <TryTurn turn={turn}/>
}
