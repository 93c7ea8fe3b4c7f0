// The drawer in which guests are invited, renamed and sent home.
import icons { Icon }
import widgets/dialog
import widgets/toasts
import ./evening { Step }
import ./geometry
import ./guests { Guest }
import ./judging
import ./names
import ./party
import ./presses { DoubleTapGuard }
import ./wording

// A longer name wouldn't fit under its owner on the plan.
const max_name_length = 20

// The next guest's name outlasts the drawer, which a stray click can close.
var newcomer = ""

pub view GuestList(on.close) {
  var problem: Text? = none

  fn invite() {
    spot = geometry.free_spot(party.current.guests.map(guest => guest.spot), party.current.facing)
    step = Step.invite(names.tidied(@newcomer), spot)
    @problem = party.objection_to(step)
    if @problem is not none { return }
    party.make(step)
    @newcomer = ""
  }

  // Someone who types a name and goes straight to Done means that guest to come.
  fn finish() {
    if not @newcomer.is_blank() { invite() }
    if @newcomer.is_blank() { on.close() }
  }

  <dialog.Sheet side={:right} aria-labelledby="guests-title" on.close={on.close()}>
    <DoubleTapGuard/>
    <div class="stack">
      <h2 id="guests-title" class="caps ruled">"The guests"</h2>
      <Invitation name={edit @newcomer} problem={@problem} on.invite={invite()}/>
      if party.current.guests.is_empty() {
        <p class="aside">"Nobody is coming yet, so every trick is safe."</p>
      }
      <ul tabindex="-1">
        for guest in party.current.guests { <GuestRow guest={guest}/> }
      </ul>
      <button class="primary" on.click={finish()}>"Done"</button>
    </div>
  </dialog.Sheet>
}

view Invitation(edit name: Text, problem: Text?, on.invite) {
  live is_full = party.current.guests.size >= evening.max_guests

  <form on.submit={on.invite()}>
    <input
      aria-label="New guest’s name"
      placeholder="Who else is coming?"
      maxlength={max_name_length}
      value={edit @name}
    />
    <button disabled={@is_full}>"Invite"</button>
    if @is_full {
      <p class="aside">"The room holds {evening.max_guests}, and is full."</p>
    }
    if problem is some(text) { <p class="danger" role="alert">{text}</p> }
  </form>
}

view GuestRow(guest: Guest) {
  live facing = party.current.facing
  live seen = party.current.tricks.filter(trick => judging.can_see(guest, trick, @facing))

  // A press on any other control can cause this, so a message in the list would move that control
  // from under the pointer.
  fn rename(typed: Str) {
    step = Step.rename_guest(guest.id, names.tidied(typed))
    match party.objection_to(step) {
      some(problem) => toasts.show(problem, kind: :error)
      none => party.make(step)
    }
  }

  <li>
    <input
      aria-label="Name of {guest.name}"
      maxlength={max_name_length}
      value={guest.name}
      on.change={rename(value)}
    />
    <button
      class="ghost icon"
      aria-label="Send {guest.name} home"
      on.click={party.make(:remove_guest(guest.id))}
    >
      <Icon name={icons.x}/>
    </button>
    <p class="aside outlook">
      {wording.outlook(guest.spot, @facing, @seen.map(trick => trick.name))}
    </p>
  </li>
}
