// The evening that a first visit finds. One trick is already ruled out, and Uncle Ray is a few
// steps from spoiling the favorite.
import ./angles { Wedge }
import ./evening { Evening }
import ./guests { Spot }
import ./scoring { Ratings, Weights }
import ./tricks { Trick }

pub fn evening() -> Evening {
  var planned = Evening(Weights { surprise: 8, reliability: 5, reset: 2, pocket: 3 })
  for trick in book { planned.apply(:add_trick(trick)) }
  for (name, spot) in family { planned.apply(:invite(name, spot)) }
  planned
}

const book: List<Trick> = [
  Trick {
    name: "The Miser’s Farewell",
    effect: "A borrowed coin melts away at the fingertips, and is found under its owner’s teacup.",
    secret: "the coin clipped behind your fingers",
    figure: :coin,
    ratings: Ratings { surprise: 4, reliability: 3, reset: 5, pocket: 5 },
    wedge: Wedge { start: 75, width: 55 },
  },
  Trick {
    name: "The Restless Queen",
    effect: "A chosen card, lost in the pack, climbs out by itself when it is called by name.",
    secret: "your little finger pushing the card",
    figure: :cards,
    ratings: Ratings { surprise: 4, reliability: 4, reset: 3, pocket: 4 },
    wedge: Wedge { start: 115, width: 100 },
  },
  Trick {
    name: "The Wedded Rings",
    effect: "Three solid rings pass through one another, and part again at a breath.",
    secret: "the gap in the key ring",
    figure: :rings,
    ratings: Ratings { surprise: 4, reliability: 4, reset: 5, pocket: 1 },
    wedge: Wedge { start: 230, width: 55 },
  },
  Trick {
    name: "The Wandering Olive",
    effect: "An olive strolls from cup to cup, and returns from its travels as a lemon.",
    secret: "the lemon waiting in your palm",
    figure: :cups,
    ratings: Ratings { surprise: 5, reliability: 2, reset: 2, pocket: 1 },
    wedge: Wedge { start: 150, width: 95 },
  },
  Trick {
    name: "The Sealed Prophecy",
    effect: "An envelope, on the mantel since lunch, foretells a number that the guests make up.",
    secret: "the pencil lead under your thumbnail",
    figure: :envelope,
    ratings: Ratings { surprise: 3, reliability: 5, reset: 1, pocket: 4 },
    wedge: Wedge { start: 170, width: 20 },
  },
]

const family: List<(Text, Spot)> = [
  ("Uncle Ray", Spot { bearing: 55, distance: 190 }),
  ("Grandma", Spot { bearing: 318, distance: 245 }),
  ("Aunt Bea", Spot { bearing: 24, distance: 180 }),
  ("Cousin Theo", Spot { bearing: 345, distance: 155 }),
  ("Little Ivy", Spot { bearing: 265, distance: 175 }),
]
