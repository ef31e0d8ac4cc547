// Helpers for tests that build a small shop and look a set up in it.
import time { Date }
import ./catalog { Catalog }
import ./effort { Effort }
import ./listing { Listing, Money, Part, PartList, Stock }
import ./part_set { PartSet }
import ./sourcing
import ./vehicle { Fitment, Vehicle }

pub const car = Vehicle { engine: "V6", built: Date { year: 2004, month: 2, day: 16 } }

// Reads a list such as "PUMP BOLT*4".
pub fn list(text: Str) -> PartList {
  var parts = PartList()
  for word in text.words() {
    (number, quantity) = word.cut('*')
    parts[number] = (quantity else "1").to_int() else panic("not a quantity")
  }

  parts
}

// A part that fits `car`.
pub fn stocked(on_hand: Int, cents: Int, contains: Str = "") -> Part {
  stock = Stock { on_hand, price: Money.units(cents) }
  Part { name: "part", fits: [Fitment { engine: "V6" }], stock, contains: list(contains) }
}

pub fn replaced(take part: Part, by: Str) -> Part {
  part.replaced_by.push(list(by))
  part
}

pub fn for_another_engine(part: Part) -> Part { Part { ..part, fits: [Fitment { engine: "L4" }] } }

pub fn for_later_builds(part: Part) -> Part {
  Part { ..part, fits: [Fitment { engine: "V6", from: Date.of(2004, 2, 17) }] }
}

pub fn look_up(listing: Listing, needs: PartList) -> PartSet? {
  var effort = Effort { steps_left: 1_000_000 }
  sourcing.cheapest_set(Catalog(listing), car, needs, edit effort)
}
