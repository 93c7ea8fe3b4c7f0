// A trick, as the magician describes and rates it.
import ./angles { Wedge }
import ./scoring { Ratings }

// The engraving at the head of an entry.
pub table Figure | label: Str {
  coin           | "Coin"
  cards          | "Cards"
  rings          | "Rings"
  cups           | "Cups"
  envelope       | "Envelope"
  hat            | "Top hat"
}

pub data Trick {
  // A trick gets its id when it's added to an evening.
  key id: Int = 0,
  name: Text,
  // What the audience is meant to see.
  effect: Text = "",
  // What someone in the wedge sees instead, as in "the gap in the key ring".
  secret: Text = "",
  figure: Figure = :hat,
  ratings: Ratings,
  wedge: Wedge,
}
