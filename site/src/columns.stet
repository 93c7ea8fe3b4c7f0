// The candidates, side by side like the entries of a conjuring manual.
import icons { Icon }
import ./editor
import ./engravings { Engraving }
import ./evening
import ./party
import ./pivot { TryTurn }
import ./placings { Placing }
import ./scoring { Part }
import ./shortlist
import ./wording

// This is no part of the evening, so it's neither saved nor undone.
var is_short = false

pub view Columns() {
  live put_away = shortlist.put_away(party.placings, @is_short)
  live is_full = party.entries.size >= evening.max_tricks

  <section class="book" aria-labelledby="book-title">
    <div class="row">
      <h2 id="book-title" class="caps ruled">"The candidates"</h2>
      if @is_full {
        <span class="aside">"The book holds {evening.max_tricks}, and is full."</span>
      }
      <div class="row end controls">
        <ShortListSwitch/>
        <button class="small primary" disabled={@is_full} on.click={editor.begin_new()}>
          <Icon name={icons.plus}/>"Add a trick"
        </button>
      </div>
    </div>
    if party.entries.is_empty() {
      <p class="aside blank-page">"These pages are waiting for your first trick."</p>
    }
    <div class="entries" tabindex="-1">
      for position, placing in party.placings key placing.entry.trick.id {
        if @put_away.has(position) { continue }
        <Column placing={placing} position={position}/>
      }
    </div>
    if wording.put_away(party.entries, @put_away) is some(line) {
      <p class="aside put-away">{line}</p>
    }
  </section>
}

// Without autocomplete="off", a browser may put the switch back as it was before a reload.
view ShortListSwitch() {
  claim never uses Storage

  <label class="short-list">
    <input type="checkbox" role="switch" autocomplete="off" checked={edit @is_short}/>
    "Short list"
  </label>
}

view Column(placing: Placing, position: Size) {
  (entry, standing) = (placing.entry, placing.standing)

  <article class="entry ink-{position} is-{standing.name}" aria-label={entry.trick.name}>
    <header>
      <p class="caps numeral">"No. {wording.numeral(position)}"</p>
      <h3>{entry.trick.name}</h3>
    </header>
    <div class="judgment">
      <p class="caps standing">{standing.label}</p>
      if placing.reason is some(reason) {
        <p class="reason">{reason}</p>
      } else if standing == :winner {
        <p class="aside gap">"The best that nobody can see through."</p>
      } else if party.verdict.winner() is some(winner) {
        <p class="aside gap">{wording.deficit(entry, party.entries[winner])}</p>
      }
    </div>
    <Leeway placing={placing}/>
    <Engraving figure={entry.trick.figure}/>
    <Sum total={entry.total} parts={entry.parts}/>
    <p class="effect">{entry.trick.effect}</p>
    <p class="aside exposure">{wording.exposure(entry.trick.wedge)}</p>
    <button
      class="small revise"
      aria-label="Revise {entry.trick.name}"
      on.click={editor.begin_revising(entry.trick)}
    >
      <Icon name={icons.feather}/>"Revise"
    </button>
  </article>
}

// It's drawn even when it's empty, to keep its place in the rows that the columns share.
view Leeway(placing: Placing) {
  <div class="leeway">
    if placing.clearance is some(clearance) {
      <p class="spare" class.close-call={clearance.is_close()}>
        {wording.room_to_spare(clearance)}
      </p>
    }
    if wording.way_out(placing.remedy) is some(sentence) { <p class="way-out">{sentence}</p> }
    if placing.remedy is :turn(turn) { <TryTurn turn={turn}/> }
  </div>
}

view Sum(total: Int, parts: [Part]) {
  live perfect = parts.sum(part => part.weight * scoring.max_rating)

  <div class="sum">
    <p><b class="total">"{total}"</b><span class="aside">" of {@perfect}"</span></p>
    <div class="bar" aria-hidden="true">
      for part in parts {
        if part.points == 0 { continue }
        share = 100.0 * F64(part.points) / F64(@perfect)
        <i class="shade-{part.criterion.name}" style.width="{share.round_to(1)}%"></i>
      }
    </div>
    <ul aria-label="Each rating times its weight">
      for part in parts { <PartLine part={part}/> }
    </ul>
  </div>
}

view PartLine(part: Part) {
  <li>
    <span><i class="swatch shade-{part.criterion.name}"></i>{part.criterion.label}</span>
    <span class="working">
      "{part.rating} × {part.weight} = "<b class="points">"{part.points}"</b>
    </span>
    <span class="rating">
      <span class="stars" aria-hidden="true">
        "{"★".repeat(part.rating)}{"☆".repeat(scoring.max_rating - part.rating)}"
      </span>
      <span class="aside">" {wording.rating_phrase(part.criterion, part.rating)}"</span>
    </span>
  </li>
}
