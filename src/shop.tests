// Helpers for tests that build a small shop and look a set up in it.
import time { Date }
import ./calls { Failure, StepLimits, full_steps }
import ./catalog { Catalog }
import ./effort { Effort }
import ./listing { Days, Listing, Money, OrderTerms, Part, PartList, PartNumber, Stock }
import ./lookup { Lookup }
import ./part_set { PartSet }
import ./sourcing
import ./vehicle { Fitment, Vehicle }

pub const car = Vehicle { engine: "V6", built: Date { year: 2004, month: 2, day: 16 } }

// A search that takes no more than this is prompt.
pub const prompt_steps = full_steps.search / 10

// Reads a list such as "PUMP BOLT*4".
pub fn list(text: Str) -> PartList {
  var parts = PartList()
  for word in text.words() {
    (number, quantity) = word.cut('*')
    parts[number] = (quantity else "1").to_int() else panic("not a quantity")
  }

  parts
}

// A part that fits `car`.
pub fn stocked(on_hand: Int, cents: Int, contains: Str = "") -> Part {
  stock = Stock { on_hand, price: Money.units(cents) }
  Part { name: "part", fits: [Fitment { engine: "V6" }], stock, contains: list(contains) }
}

pub fn orderable(part: Part, cents: Int, days: Int, pack: Int = 1) -> Part {
  Part { ..part, order: OrderTerms { price: Money.units(cents), days, pack } }
}

pub fn replaced(take part: Part, by: Str) -> Part {
  part.replaced_by.push(list(by))
  part
}

pub fn for_another_engine(part: Part) -> Part { Part { ..part, fits: [Fitment { engine: "L4" }] } }

pub fn for_later_builds(part: Part) -> Part {
  Part { ..part, fits: [Fitment { engine: "V6", from: Date.of(2004, 2, 17) }] }
}

// Every small catalog is written this way. A part takes the place of one with the same number.
pub fn catalog(parts: [(Str, Part)], take added_to: Listing = Listing {}) -> Catalog {
  for (number, part) in parts { added_to.parts[number] = part }
  Catalog(added_to)
}

pub fn lookup(catalog: Catalog, needs: PartList, have: PartList, within_days: Days?) -> Lookup {
  Lookup { catalog, vehicle: car, needs, have, within_days }
}

// A set or a plan, and whether it's called the cheapest or the best.
pub data Found { set: PartSet, is_sure: Bool }

pub fn find_set(
  catalog: Catalog,
  needs: PartList,
  have: PartList = Map(),
  steps: Int = full_steps.search,
  spare: Int = full_steps.spare,
) -> Found fails Failure {
  limits = StepLimits { search: steps, spare }
  answer = calls.look_up(lookup(catalog, needs, have, 0), :set, limits)
  :set(set, is_sure) = take answer else panic("not a set")
  Found { set, is_sure }
}

pub fn plan_order(
  catalog: Catalog,
  needs: PartList,
  within_days: Days?,
  have: PartList = Map(),
  steps: Int = full_steps.search,
  spare: Int = full_steps.spare,
) -> Found fails Failure {
  limits = StepLimits { search: steps, spare }
  answer = calls.look_up(lookup(catalog, needs, have, within_days), :plan, limits)
  :plan(set, is_sure) = take answer else panic("not a plan")
  Found { set, is_sure }
}

// Searches the whole list at once, with no fallback.
pub fn cheapest(
  catalog: Catalog,
  needs: PartList,
  within_days: Days = 0,
  have: PartList = Map(),
) -> PartSet? {
  var effort = Effort(1_000_000)
  sourcing.cheapest_set(lookup(catalog, needs, have, within_days), edit effort)
}

// Each of these filters lists all of the others as interchanges. The first five are on the shelf.
pub fn filters(count: Size) -> Listing {
  numbers = List<PartNumber>.filled_by(count, index => "F{index}")
  var listing = Listing {}
  for index, number in numbers {
    part = stocked(if index < 5 { 10 } else { 0 }, 500 + 100 * index)
    listing.parts[number] = Part {
      ..part,
      interchanges_with: numbers.filter(other => other != number),
    }
  }

  listing
}

// Each of these kits holds four of the bolt B, and costs a dollar more than the last.
pub fn bolt_in_kits(count: Size, bolt: Part) -> Listing {
  var listing = Listing {}
  listing.parts["B"] = bolt
  listing.parts["P"] = stocked(0, 0)
  for index in 0..count {
    listing.parts["K{index}"] = stocked(1, 2000 + 100 * index, "P B*4")
  }

  listing
}

// Twenty brands of the plug S cost the same, in boxes of mixed sizes. No search for 61 can be sure.
pub fn plugs() -> Listing {
  var listing = Listing {}
  listing.parts["S"] = stocked(0, 0)
  for index in 0..20 {
    count = 4 + 2 * (index % 3)
    listing.parts["S{index}"] = Part { ..stocked(0, 0), interchanges_with: ["S"] }
    listing.parts["X{index}"] = stocked(9, 500 * count, "S{index}*{count}")
  }

  listing
}

// The same goes for 1,234 of the clip C0, whose brands are ordered in packs of mixed sizes.
pub fn clips() -> Listing {
  var listing = Listing {}
  for index in 0..8 {
    var clip = orderable(stocked(0, 0), 50, days: 3, pack: [10, 20, 50, 100, 250][index % 5])
    if index > 0 { clip.interchanges_with.push("C0") }
    listing.parts["C{index}"] = clip
  }

  listing
}

// It holds the loose parts at these positions, and costs this share of what they do.
pub data LargeKit { contents: Map<Int, Int>, percent: Int }

// The loose parts P0, P1 and so on, under the kits K0, K1 and so on. All are on the shelf, and
// every price is a whole number of `unit` cents.
pub fn under_large_kits(prices: [Int], kits: [LargeKit], unit: Int) -> Listing {
  var listing = Listing {}
  for index, price in prices { listing.parts["P{index}"] = stocked(99, price * unit) }
  for kit, LargeKit { contents, percent } in kits {
    worth = contents.map((index, quantity) => prices[index] * quantity).sum()
    words = contents.map((index, quantity) => "P{index}*{quantity}").join(" ")
    listing.parts["K{kit}"] = stocked(9, worth * percent / 100 * unit, words)
  }

  listing
}

// So many kits overlap that a search for the list runs out of steps. A kit's formula may name a
// part twice, and without `adds_repeats` only the later quantity counts.
pub fn tangled_shop(count: Size = 150, adds_repeats: Bool = true) -> (Listing, PartList) {
  kits = List.filled_by(count, kit => {
    var contents = Map<Int, Int>()
    for j in 0..20 {
      edit quantity = contents.get_or_insert((kit + j * j) % count, 0)
      quantity = (if adds_repeats { quantity } else { 0 }) + 1 + (kit + 3 * j) % 16
    }

    LargeKit { contents, percent: 85 + kit % 15 }
  })

  dollars = List.filled_by(count, index => 1 + 37 * index % 199)
  needs = list(List.filled_by(count, index => "P{index}*{1 + 53 * index % 99}").join(" "))
  (under_large_kits(dollars, kits, unit: 100), needs)
}
