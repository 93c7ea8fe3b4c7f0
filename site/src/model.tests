// A plain model of the page, written from the brief. It calls none of the page's own rules.
import test_tabs { BrowserTab, css }
import ./evening { Evening }
import ./pointing { click_and_pause }
import ./reading { numerals, put_away_line, reasons, standings, totals, winner }
import ./writing { revise, tear_out }

const criteria = ["Surprise", "Reliability", "Reset time", "Pocket space"]
const book_numerals = ["I", "II", "III", "IV", "V", "VI", "VII", "VIII"]

table Arrow | press: Str    | across: Int | upward: Int {
  left      | "left"        | -5          | 0
  right     | "right"       | 5           | 0
  up        | "up"          | 0           | 5
  down      | "down"        | 0           | -5
  nudge     | "shift+right" | 1           | 0
  browsers  | "ctrl+left"   | 0           | 0
}

// Each of these picks from a list, going round it if the list is shorter.
type Pick = Int where 0 <= it < 5
type Presses = Int where 1 <= it <= 12
type Notch = Int where 0 <= it <= 10

pub type Action =
  | slide(criterion: Pick, to: Notch)
  | walk(guest: Pick, arrow: Arrow, presses: Presses)
  | pivot(arrow: Arrow, presses: Presses)
  | swing(trick: Pick, is_start: Bool, arrow: Arrow, presses: Presses)
  | rate(trick: Pick, criterion: Pick, stars: Pick)
  | tear_out(trick: Pick)
  | send_home(guest: Pick)
  | take_advice
  | take_turn(trick: Pick)
  | flip_short_list
  | reload

data ModelTrick { name: Text, ratings: List<Int>, start: Int, width: Int }
data ModelGuest { name: Text, bearing: Int }
data ModelTurn { degrees: Int, room: Int }

pub type Model {
  tricks: List<ModelTrick>,
  guests: List<ModelGuest>,
  weights: List<Int>,
  facing: Int,
  is_short: Bool = false,
}

pub fn Model.new(planned: Evening) -> Model {
  tricks = planned.tricks.map(trick => {
    rated = trick.ratings
    ratings: List<Int> = [rated.surprise, rated.reliability, rated.reset, rated.pocket]
    ModelTrick { name: trick.name, ratings, start: trick.wedge.start, width: trick.wedge.width }
  })

  guests = planned.guests.map(guest => ModelGuest { name: guest.name, bearing: guest.spot.bearing })
  slid = planned.weights
  weights: List<Int> = [slid.surprise, slid.reliability, slid.reset, slid.pocket]
  Model { tricks, guests, weights, facing: planned.facing }
}

// Does the same thing on the page and in the model.
pub fn Model.act(edit self, tab: BrowserTab, action: Action) {
  match action {
    :slide(criterion, to) => {
      tab.type("Weight of {criteria[criterion % 4]}", "{to}")
      @weights[criterion % 4] = to
    }
    :walk(pick, arrow, presses) => if not @guests.is_empty() {
      edit guest = @guests[pick % @guests.size]
      for _ in 0..presses { tab.press_in(guest.name, arrow.press) }
      guest.bearing = (guest.bearing + presses * arrow.across).floor_mod(360)

      // A click that lowered this guest's name would send the test to Chromium, which is slow.
      tab.focus("Guest list")
    }
    :pivot(arrow, presses) => {
      for _ in 0..presses { tab.press_in("Your facing", arrow.press) }
      @facing = (@facing + presses * arrow.across).clamp(-60, 60)
    }
    :swing(pick, is_start, arrow, presses) => if not @tricks.is_empty() {
      at = pick % @tricks.size
      tab.click(css(".chooser .ink-{at}"))
      for _ in 0..presses {
        tab.press_in(if is_start { "Wedge’s start" } else { "Wedge’s end" }, arrow.press)
      }

      edit trick = @tricks[at]
      trick.swing(is_start, presses * (arrow.across + arrow.upward))
      expect tab.attribute("Wedge’s start", "aria-valuenow") == "{trick.start}"
      expect tab.attribute("Wedge’s end", "aria-valuenow") == "{(trick.start + trick.width) % 360}"
    }
    :rate(pick, criterion, stars) => if @pick_column(pick) is some(at) {
      edit trick = @tricks[at]
      revise(tab, trick.name, "Rating for {criteria[criterion % 4]}", "{stars + 1}")
      trick.ratings[criterion % 4] = stars + 1
    }
    :tear_out(pick) => if @pick_column(pick) is some(at) { tear_out(tab, @tricks.remove(at).name) }
    :send_home(pick) => if not @guests.is_empty() {
      click_and_pause(tab, "Guest list")
      tab.click("Send {@guests.remove(pick % @guests.size).name} home")
      click_and_pause(tab, "Done")
    }
    :take_advice => if @advised_weights() is some(weights) {
      tab.click("Try that weight")
      @weights = weights
    }
    :take_turn(pick) => {
      offered = @columns().filter(trick => @offer(trick) is not none)
      if offered.is_empty() { return }
      trick = offered[pick % offered.size]
      tab.click(css(".entry[aria-label='{trick.name}'] .try-turn"))
      @facing += @offer(trick)?.degrees else panic("it was offered")
    }
    :flip_short_list => {
      tab.click("Short list")
      @is_short = not @is_short
    }
    :reload => {
      tab.reload()
      @is_short = false
    }
  }
}

// The place in the book of a trick that has a column.
fn Model.pick_column(self, pick: Pick) -> Size? {
  columns = @columns()
  if columns.is_empty() { none } else { @tricks.find(columns[pick % columns.size]) }
}

pub fn Model.expect_shown(self, tab: BrowserTab) {
  columns = @columns()
  expect tab.is_checked("Short list") == @is_short and put_away_line(tab) == @put_away_line()
  expect numerals(tab)
    == columns.filter_map(trick => @tricks.find(trick)).map(at => "No. {book_numerals[at]}")
  expect tab.count(css(".tally .score")) == @tricks.size

  sums = columns.flat_map(trick => List.filled_by(4, at => {
    "{trick.ratings[at]} × {@weights[at]} = {trick.ratings[at] * @weights[at]}"
  }))

  expect tab.texts(css(".working")) == sums
  expect totals(tab) == columns.map(trick => "{trick.total(@weights)}")

  expect tab.attribute("Your facing", "aria-valuenow") == "{@facing}"

  ranking = @ranking()
  expect winner(tab) == (ranking.first()?.name else "Nothing, as yet")
  expect standings(tab) == columns.map(trick => mark(ranking.find(trick)))
  expect tab.texts(css(".advice")).first() == @advice()
  expect tab.is_visible("Try that weight") == (@advised_weights() is not none)
  expect tab.texts(css(".leeway p")) == @leeway()
  expect tab.texts(css(".rescue")).first() == @rescue()

  (ruled_out, given) = (@tricks.filter(trick => not ranking.has(trick)), reasons(tab))
  expect given.size == ruled_out.size
  for guest in @guests {
    expect tab.attribute(guest.name, "aria-valuenow") == "{guest.bearing}"
    for at, trick in ruled_out {
      expect given[at].contains(guest.name) == trick.shows_to(guest, @facing)
    }
  }
}

fn mark(rank: Size?) -> Text {
  match rank {
    some(0) => "Tonight’s trick"
    some(1) => "Runner-up"
    some(_) => "In the running"
    none => "Ruled out"
  }
}

fn ModelTrick.total(self, weights: [Int]) -> Int {
  List.filled_by(4, at => @ratings[at] * weights[at]).sum()
}

fn ModelTrick.shows_to(self, guest: ModelGuest, facing: Int) -> Bool {
  if @width == 0 { return false }
  List
    .filled_by(@width + 1, degrees => (facing + @start + degrees).floor_mod(360))
    .has(guest.bearing)
}

// Goes a degree at a time, until the other edge is in the way.
fn ModelTrick.swing(edit self, is_start: Bool, degrees: Int) {
  step = degrees.clamp(-1, 1)
  for _ in 0..degrees.abs() {
    width = if is_start { @width - step } else { @width + step }
    if width < 1 or width > 360 { return }
    @width = width
    if is_start { @start = (@start + step).floor_mod(360) }
  }
}

// The safe tricks, best first.
fn Model.ranking(self) -> List<ModelTrick> {
  @tricks
    .filter(trick => not @guests.any(guest => trick.shows_to(guest, @facing)))
    .sorted_by(trick => -trick.total(@weights))
}

// Goes down the safe tricks from third place. Those that are ruled out have to stay visible.
fn Model.columns(self) -> List<ModelTrick> {
  ranking = @ranking()
  var kept = copy @tricks
  for rank in 2..ranking.size {
    if @is_short and ranking[rank].total(@weights) + 10 <= ranking[0].total(@weights) {
      kept.retain(trick => trick != ranking[rank])
    }
  }

  kept
}

fn Model.put_away_line(self) -> Text? {
  columns = @columns()
  var others = @tricks.filter(trick => not columns.has(trick)).map(trick => trick.name)
  last = try others.pop()
  if others.is_empty() { "Put away: {last}." } else { "Put away: {others.join(", ")} and {last}." }
}

// Tries each slide, the shortest first, and looks at where the runner-up is then placed.
fn Model.advised_weights(self) -> List<Int>? {
  [first, second, ..] = @ranking() else return none
  for must_win in [true, false] {
    for notches in 1..=10 {
      for at in 0..4 {
        for weight in [@weights[at] - notches, @weights[at] + notches] {
          var tried = copy self
          tried.weights[at] = weight
          rivals = tried.ranking().filter(trick => must_win or trick == first or trick == second)
          if 0 <= weight <= 10 and rivals[0] == second { return tried.weights }
        }
      }
    }
  }

  none
}

pub fn Model.advice(self) -> Text? {
  first = try @ranking().first()
  second =
    @ranking().get(1) else return "It is the only trick standing, so no weight can unseat it."
  weights =
    @advised_weights() else return "No single change of weight would put {second.name} ahead."

  at = [0, 1, 2, 3].first_where(it => weights[it] != @weights[it]) else panic("nothing was slid")
  verb = if weights[at] < @weights[at] { "Lower" } else { "Raise" }
  opening = "{verb} {criteria[at]} from {@weights[at]} to {weights[at]}, and {second.name}"
  (ours, theirs) = (second.total(weights), first.total(weights))
  tonight = Model { ..self, weights }.ranking()[0]
  though = "though {tonight.name} then has {tonight.total(weights)}"
  match (tonight == second, ours == theirs) {
    (true, false) => "{opening} goes ahead, {ours} to {theirs}."
    (true, true) => "{opening} draws level at {ours}, and wins as the earlier in the book."
    (false, false) => "{opening} passes it, {ours} to {theirs}, {though}."
    (false, true) =>
      "{opening} draws level at {ours}, and passes it as the earlier in the book, {though}."
  }
}

// How far a guest is past the wedge's end, or short of its start. It's 0 or less inside.
fn ModelTrick.room_from(self, guest: ModelGuest, facing: Int) -> Int {
  past_start = (guest.bearing - facing - @start).floor_mod(360)
  min(past_start - @width, 360 - past_start)
}

// Tries each turn, the smallest first and right before left, and stops once it has 10° to spare.
fn Model.offer(self, trick: ModelTrick) -> ModelTurn? {
  if trick.width == 0 { return none }
  var best = ModelTurn { degrees: 0, room: 0 }
  for size in 0..=120 {
    for degrees in [size, -size] {
      if best.room >= 10 or (@facing + degrees).abs() > 60 { continue }
      room = try @guests.map(guest => trick.room_from(guest, @facing + degrees)).min()
      if room > best.room { best = ModelTurn { degrees, room } }
    }
  }

  if best.degrees == 0 { none } else { best }
}

fn ModelTurn.words(self) -> Text {
  "Turn {@degrees.abs()}° {if @degrees > 0 { "right" } else { "left" }}"
}

// All that the columns say of room and turns.
pub fn Model.leeway(self) -> List<Text> {
  safe = @ranking()
  var said = List<Text>()
  for trick in @columns() {
    nearest = @guests.sorted_by(guest => trick.room_from(guest, @facing)).first() else continue
    if safe.has(trick) and trick.width > 0 {
      room = trick.room_from(nearest, @facing)
      sentence = "{nearest.name} is {room}° from seeing it."
      said.push(if room < 10 { "A close call: {sentence}" } else { sentence })
    }

    if @offer(trick) is some(turn) {
      said.push("{turn.words()}, and you have {turn.room}° to spare.")
    } else if not safe.has(trick) {
      said.push("No turn would hide it.")
    }
  }

  said
}

// Goes down from the best trick, as far as the winner.
pub fn Model.rescue(self) -> Text? {
  tonight = @ranking().first()?.name
  for trick in @tricks.sorted_by(it => -it.total(@weights)) {
    if trick.name == tonight { break }
    turn = @offer(trick) else continue
    return "{turn.words()}, and {trick.name} is tonight’s trick, with {turn.room}° to spare."
  }

  none
}
