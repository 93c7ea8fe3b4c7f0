// All that the magician has set down about one party, and the steps by which he can change it.
import json { Json }
import ./angles { Facing, Wedge }
import ./geometry
import ./guests { Guest, Spot }
import ./judging { Entry }
import ./names
import ./scoring { Reweighting, Weights }
import ./tricks { Trick }

// The plan has a ring and an ink for each trick, and floor for about this many names.
pub const max_tricks = 8
pub const max_guests = 20

// Only a save that's edited by hand gets its counter this far.
const end_of_ids = Int.max_value()

// A saved evening is tested against these claims as it's read, and set aside if it breaks one.
pub type Evening {
  pub readonly tricks: List<Trick>,
  pub readonly guests: List<Guest>,
  pub readonly weights: Weights,
  pub readonly next_id: Int,
  pub readonly facing: Facing = 0,
} where tricks.size <= max_tricks and guests.size <= max_guests
  // Tricks and guests draw their ids from one counter, and no two tricks or two guests share one.
  claim every at, trick in @tricks {
    trick.id < @next_id and every earlier in 0..at { @tricks[earlier].id != trick.id }
  }
  claim every at, guest in @guests {
    guest.id < @next_id and every earlier in 0..at { @guests[earlier].id != guest.id }
  }
  // An id of 0 marks a trick that isn't in the book yet, so none that's in it may have that.
  claim @next_id > 0 and every trick in @tricks { trick.id > 0 }
  // Each has a name of its own.
  claim every trick in @tricks {
    not names.is_blank(trick.name)
      and not @tricks.any(other => other.id != trick.id and names.are_alike(other.name, trick.name))
  }
  claim every guest in @guests {
    not names.is_blank(guest.name)
      and not @guests.any(other => other.id != guest.id and names.are_alike(other.name, guest.name))
  }
  // Nobody rules a trick out from beyond the walls.
  claim every guest in @guests { geometry.is_indoors(guest.spot) }

pub Evening is Json

pub fn Evening.new(weights: Weights) -> Evening {
  Evening { tricks: [], guests: [], weights, next_id: 1 }
}

// A step that replaces or removes a trick holds it as he last saw it. Its id alone won't do, since
// another tab may have revised it, or have used Undo and given that id to a different trick.
pub type Step =
  | reweigh(Reweighting)
  | face(Facing)
  | invite(name: Text, spot: Spot)
  | move_guest(id: Int, spot: Spot)
  | rename_guest(id: Int, name: Text)
  | remove_guest(id: Int)
  | add_trick(Trick)
  | revise_trick(seen: Trick, revised: Trick)
  | set_wedge(id: Int, wedge: Wedge)
  | remove_trick(seen: Trick)

// All but the steps that write in the book, which only a trick's form may take.
pub fn Step.is_adjustment(self) -> Bool {
  self is not :add_trick(_) | :revise_trick(_, _) | :remove_trick(_)
}

// The same tricks, in the same order, each with the ratings that it had.
pub spec fn keeps_ratings(was: Evening, now: Evening) -> Bool {
  now.tricks.size == was.tricks.size and every at, trick in now.tricks {
    trick.id == was.tricks[at].id and trick.ratings == was.tricks[at].ratings
  }
}

// Another tab may have removed or revised what a step names, or taken its name or the last place.
// It then does nothing, and nor does one that would put a guest outdoors.
pub fn Evening.apply(edit self, step: Step) {
  // Whatever was saved, no step ends in "Something went wrong".
  claim never panics

  // He never loses a trick, or a version of one, that he hasn't seen.
  claim if step is :revise_trick(seen, _) | :remove_trick(seen) {
    every trick in old @tricks { trick == seen or @tricks.has(trick) }
  }

  // What he has written is either kept, or refused with a reason for its form to show.
  claim if (old self).objection(step) is none { is_kept(self, step) } else { self == old self }

  // Each step does just what was asked, and leaves everything else as it was, in the same order.
  claim @weights == weights_after(old self, step)
  claim @facing == facing_after(old self, step)
  claim @guests == guests_after(old self, step)
  claim @tricks == tricks_after(old self, step)

  match step {
    :reweigh(change) => @weights = @weights.after(change)
    :face(facing) => @facing = facing
    :invite(name, spot) => {
      if @guests.size == max_guests or not names.is_free(name, @guest_names()) { return }
      if @next_id == end_of_ids or not geometry.is_indoors(spot) { return }
      @guests.push(Guest { id: @next_id, name, spot })
      @next_id += 1
    }
    :move_guest(id, spot) => {
      if not geometry.is_indoors(spot) { return }
      if @find_guest(id) is some(at) { @guests[at].spot = spot }
    }
    :rename_guest(id, name) => {
      if not names.is_free(name, @guest_names(except: id)) { return }
      if @find_guest(id) is some(at) { @guests[at].name = name }
    }
    :remove_guest(id) => @guests.retain(guest => guest.id != id)
    :add_trick(trick) => {
      if @tricks.size == max_tricks or not names.is_free(trick.name, @trick_names()) { return }
      if @next_id == end_of_ids { return }
      @tricks.push(Trick { ..trick, id: @next_id })
      @next_id += 1
    }
    :revise_trick(seen, revised) => {
      if not names.is_free(revised.name, @trick_names(except: seen.id)) { return }
      if @tricks.find(seen) is some(at) { @tricks[at] = Trick { ..revised, id: seen.id } }
    }
    :set_wedge(id, wedge) => if @find_trick(id) is some(at) { @tricks[at].wedge = wedge }
    :remove_trick(seen) => @tricks.retain(trick => trick != seen)
  }
}

// This is `apply` for every step but those of a trick's form.
pub fn Evening.adjust(edit self, step: Step) {
  proved require step.is_adjustment()

  // No change to the weights, the guests, a wedge or his facing ever alters a rating.
  claim keeps_ratings(old self, self)

  // Otherwise it does just what `apply` does.
  claim @weights == weights_after(old self, step)
  claim @facing == facing_after(old self, step)
  claim @guests == guests_after(old self, step)
  claim @tricks == tricks_after(old self, step)

  @apply(step)
}

// Why a form's step would be refused, if it would.
pub fn Evening.objection(self, step: Step) -> Text? {
  match step {
    :invite(_, _) | :add_trick(_) if @next_id == end_of_ids =>
      "This evening has no numbers left for new tricks or guests. "
        + "Restore the example to start afresh."
    :invite(_, _) if @guests.size == max_guests => "There’s no room. Send someone home first."
    :invite(_, spot) if not geometry.is_indoors(spot) => "That spot is outdoors."
    :invite(name, _) => names.problem(name, @guest_names())
    :rename_guest(id, _) if @find_guest(id) is none => "That guest has gone home."
    :rename_guest(id, name) => names.problem(name, @guest_names(except: id))
    :add_trick(_) if @tricks.size == max_tricks => "The book is full. Tear out another trick first."
    :add_trick(trick) => names.problem(trick.name, @trick_names())
    :revise_trick(seen, _) | :remove_trick(seen) if not @tricks.has(seen) =>
      "This entry has changed since you opened it."
    :revise_trick(seen, revised) => names.problem(revised.name, @trick_names(except: seen.id))
    else => none
  }
}

spec fn is_kept(evening: Evening, step: Step) -> Bool {
  match step {
    :invite(name, _) | :rename_guest(_, name) => any guest in evening.guests { guest.name == name }
    :add_trick(written) | :revise_trick(_, written) => any trick in evening.tricks {
      trick == Trick { ..written, id: trick.id }
    }
    else => true
  }
}

spec fn weights_after(evening: Evening, step: Step) -> Weights {
  if step is :reweigh(change) { evening.weights.after(change) } else { evening.weights }
}

spec fn facing_after(evening: Evening, step: Step) -> Facing {
  if step is :face(facing) { facing } else { evening.facing }
}

spec fn guests_after(evening: Evening, step: Step) -> [Guest] {
  present = evening.guests
  match step {
    :invite(name, spot)
      if present.size < max_guests
        and evening.next_id < Int.max_value()
        and geometry.is_indoors(spot)
        and suits_guest(present, evening.next_id, name) =>
          present + [Guest { id: evening.next_id, name, spot }]
    :move_guest(id, spot) if geometry.is_indoors(spot) =>
      present.map(guest => if guest.id == id { Guest { ..guest, spot } } else { guest })
    :rename_guest(id, name) if suits_guest(present, id, name) =>
      present.map(guest => if guest.id == id { Guest { ..guest, name } } else { guest })
    :remove_guest(id) => present.filter(guest => guest.id != id)
    else => present
  }
}

spec fn tricks_after(evening: Evening, step: Step) -> [Trick] {
  book = evening.tricks
  match step {
    :add_trick(added)
      if book.size < max_tricks
        and evening.next_id < Int.max_value()
        and suits_trick(book, evening.next_id, added.name) =>
          book + [Trick { ..added, id: evening.next_id }]
    :revise_trick(seen, revised) if suits_trick(book, seen.id, revised.name) =>
      book.map(trick => if trick == seen { Trick { ..revised, id: seen.id } } else { trick })
    :set_wedge(id, wedge) =>
      book.map(trick => if trick.id == id { Trick { ..trick, wedge } } else { trick })
    :remove_trick(seen) => book.filter(trick => trick != seen)
    else => book
  }
}

spec fn suits_guest(present: [Guest], id: Int, name: Str) -> Bool {
  not names.is_blank(name)
    and every other in present { other.id == id or not names.are_alike(other.name, name) }
}

spec fn suits_trick(book: [Trick], id: Int, name: Str) -> Bool {
  not names.is_blank(name)
    and every other in book { other.id == id or not names.are_alike(other.name, name) }
}

pub fn Evening.guest_names(self, except: Int? = none) -> List<Text> {
  @guests.filter(guest => guest.id != except).map(guest => guest.name)
}

pub fn Evening.trick_names(self, except: Int? = none) -> List<Text> {
  @tricks.filter(trick => trick.id != except).map(trick => trick.name)
}

pub fn Evening.find_guest(self, id: Int) -> Size? { @guests.find_where(guest => guest.id == id) }
pub fn Evening.find_trick(self, id: Int) -> Size? { @tricks.find_where(trick => trick.id == id) }

// Every trick has an entry, in the book's own order, whether or not it's ruled out.
pub fn Evening.entries(self) -> List<Entry> {
  claim result.size == @tricks.size
  claim every at, entry in result {
    entry == judging.assess(@tricks[at], @weights, @guests, @facing)
  }

  @tricks.map(trick => judging.assess(trick, @weights, @guests, @facing))
}

// The harm that the page exists to prevent is a week spent on a trick that someone will see
// through.
pub proof fn nobody_sees_through_the_winner(evening: Evening) {
  claim if judging.decide(evening.entries()).winner() is some(at) {
    every guest in evening.guests {
      not evening.tricks[at].wedge.cast(evening.facing).covers(guest.spot.bearing)
    }
  }
}

// Nor should he settle for less than a trick that nobody would have seen through.
pub proof fn no_safe_trick_beats_the_winner(evening: Evening) {
  claim every trick in evening.tricks {
    if every guest in evening.guests {
      not trick.wedge.cast(evening.facing).covers(guest.spot.bearing)
    } {
      judging.decide(evening.entries()).winner() is some(at)
        and scoring.total(evening.tricks[at].ratings, evening.weights)
          >= scoring.total(trick.ratings, evening.weights)
    }
  }
}
