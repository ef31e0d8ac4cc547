// Helpers for tests that build a small shop and look a set up in it.
import time { Date }
import ./calls { Failure, StepLimits, full_steps }
import ./catalog { Catalog }
import ./effort { Effort }
import ./listing { Days, Listing, Money, OrderTerms, Part, PartList, PartNumber, Stock }
import ./lookup { Lookup }
import ./part_set { PartSet }
import ./sourcing
import ./vehicle { Fitment, Vehicle }

pub const car = Vehicle { engine: "V6", built: Date { year: 2004, month: 2, day: 16 } }

// Reads a list such as "PUMP BOLT*4".
pub fn list(text: Str) -> PartList {
  var parts = PartList()
  for word in text.words() {
    (number, quantity) = word.cut('*')
    parts[number] = (quantity else "1").to_int() else panic("not a quantity")
  }

  parts
}

// A part that fits `car`.
pub fn stocked(on_hand: Int, cents: Int, contains: Str = "") -> Part {
  stock = Stock { on_hand, price: Money.units(cents) }
  Part { name: "part", fits: [Fitment { engine: "V6" }], stock, contains: list(contains) }
}

pub fn orderable(part: Part, cents: Int, days: Int, pack: Int = 1) -> Part {
  Part { ..part, order: OrderTerms { price: Money.units(cents), days, pack } }
}

pub fn replaced(take part: Part, by: Str) -> Part {
  part.replaced_by.push(list(by))
  part
}

pub fn for_another_engine(part: Part) -> Part { Part { ..part, fits: [Fitment { engine: "L4" }] } }

pub fn for_later_builds(part: Part) -> Part {
  Part { ..part, fits: [Fitment { engine: "V6", from: Date.of(2004, 2, 17) }] }
}

pub fn catalog(take parts: List<(PartNumber, Part)>) -> Catalog {
  Catalog(Listing { parts: Map.of_pairs(parts) })
}

pub fn lookup(catalog: Catalog, needs: PartList, have: PartList, within_days: Days?) -> Lookup {
  Lookup { catalog, vehicle: car, needs, have, within_days }
}

// A set or a plan, and whether it's called the cheapest or the best.
pub data Found { set: PartSet, is_sure: Bool }

pub fn find_set(
  catalog: Catalog,
  needs: PartList,
  have: PartList = Map(),
  steps: Int = full_steps.search,
  spare: Int = full_steps.spare,
) -> Found fails Failure {
  limits = StepLimits { search: steps, spare }
  answer = calls.look_up(lookup(catalog, needs, have, 0), :set, limits)
  :set(set, is_sure) = take answer else panic("not a set")
  Found { set, is_sure }
}

pub fn plan_order(
  catalog: Catalog,
  needs: PartList,
  within_days: Days?,
  have: PartList = Map(),
  steps: Int = full_steps.search,
  spare: Int = full_steps.spare,
) -> Found fails Failure {
  limits = StepLimits { search: steps, spare }
  answer = calls.look_up(lookup(catalog, needs, have, within_days), :plan, limits)
  :plan(set, is_sure) = take answer else panic("not a plan")
  Found { set, is_sure }
}

pub fn look_up(
  listing: Listing,
  needs: PartList,
  within_days: Days = 0,
  have: PartList = Map(),
) -> PartSet? {
  var effort = Effort(1_000_000)
  sourcing.cheapest_set(lookup(Catalog(listing), needs, have, within_days), edit effort)
}

// Each of these filters lists all of the others as interchanges. The first five are on the shelf.
pub fn filters(count: Size) -> Listing {
  numbers = List<PartNumber>.filled_by(count, index => "F{index}")
  var listing = Listing {}
  for index, number in numbers {
    part = stocked(if index < 5 { 10 } else { 0 }, 500 + 100 * index)
    listing.parts[number] = Part {
      ..part,
      interchanges_with: numbers.filter(other => other != number),
    }
  }

  listing
}

// Each of these kits holds four of the bolt B, and costs a dollar more than the last.
pub fn bolt_in_kits(count: Size, bolt: Part) -> Listing {
  var listing = Listing {}
  listing.parts["B"] = bolt
  listing.parts["P"] = stocked(0, 0)
  for index in 0..count {
    listing.parts["K{index}"] = stocked(1, 2000 + 100 * index, "P B*4")
  }

  listing
}

// Twenty brands of the plug S cost the same, in boxes of mixed sizes. No search for 61 can be sure.
pub fn plugs() -> List<(PartNumber, Part)> {
  var parts: List<(PartNumber, Part)> = [("S", stocked(0, 0))]
  for index in 0..20 {
    count = 4 + 2 * (index % 3)
    parts.push(("S{index}", Part { ..stocked(0, 0), interchanges_with: ["S"] }))
    parts.push(("X{index}", stocked(9, 500 * count, "S{index}*{count}")))
  }

  parts
}

// The same goes for 1,234 of the clip C0, whose brands are ordered in packs of mixed sizes.
pub fn clips() -> List<(PartNumber, Part)> {
  List<(PartNumber, Part)>.filled_by(8, index => {
    var clip = orderable(stocked(0, 0), 50, days: 3, pack: [10, 20, 50, 100, 250][index % 5])
    if index > 0 { clip.interchanges_with.push("C0") }
    ("C{index}", clip)
  })
}

// Every part is on the shelf loose, under so many overlapping kits that a search runs out of steps.
pub fn tangled_shop() -> (Listing, PartList) {
  var listing = Listing {}, needs = PartList()
  prices = List.filled_by(150, index => 1 + 37 * index % 199)
  for index, dollars in prices {
    listing.parts["P{index}"] = stocked(99, dollars * 100)
    needs["P{index}"] = 1 + 53 * index % 99
  }

  for kit in 0..150 {
    contents = List.filled_by(20, j => ((kit + j * j) % 150, 1 + (kit + 3 * j) % 16))
    worth = contents.sum(((index, quantity)) => prices[index] * quantity)
    var part = stocked(9, worth * (85 + kit % 15) / 100 * 100)
    for (index, quantity) in contents {
      part.contains["P{index}"] = quantity + (part.contains.get("P{index}") else 0)
    }

    listing.parts["K{kit}"] = part
  }

  (listing, needs)
}
