// Lists that could keep a search busy, and must get their answers in few steps or in a call's
// memory.
import random
import tasks
import ./calls { Answers, Request }
import ./catalog { Catalog }
import ./listing { Listing, PartList }
import ./shop { car, find_set, list, plan_order, prompt_steps, replaced, stocked }
import ./words { agreed_summary, summary }

test "a long list under many large kits gets its cheapest set" {
  var rng = random.new(1)
  cents = List.filled_by(30, _ => 50 + rng.below(20_000))
  kits = List.filled_by(30, _ => {
    contents = Map.of_pairs(List.filled_by(20, _ => (rng.below(30), 1 + rng.below(16))))
    shop.LargeKit { contents, percent: 85 + rng.below(15) }
  })

  needs = list(List.filled_by(30, index => "P{index}*{1 + rng.below(99)}").join(" "))
  expect find_set(Catalog(shop.under_large_kits(cents, kits, unit: 1)), needs).is_sure
}

// Half of each of OLD's replacements is on the shelf, and eight kits hold the same bolt as they do.
fn shop_with_half_replacements() -> Listing {
  var listing = Listing {}
  listing.parts["OLD"] = replaced(replaced(stocked(0, 0), "A*2 BOLT"), "C*2 BOLT")
  for number in ["A", "C"] { listing.parts[number] = stocked(1, 500) }
  listing.parts["BOLT"] = stocked(99, 100)
  for index in 0..8 {
    listing.parts["P{index}"] = stocked(9, 1000)
    listing.parts["K{index}"] = stocked(9, 1100, "P{index} BOLT*2")
  }

  listing
}

fn ten_lines(bolts: Int) -> PartList {
  list("OLD BOLT*{bolts} P0*4 P1*4 P2*4 P3*4 P4*4 P5*4 P6*4 P7*4")
}

test "a ten-line list with one line that can't be had promptly blames that line" {
  catalog = Catalog(shop_with_half_replacements())
  expect summary(() => find_set(catalog, ten_lines(30), steps: prompt_steps))
    == "no_complete_set [OLD]"
}

test "a ten-line list that needs a dearer replacement promptly gets its cheapest set" {
  var listing = shop_with_half_replacements()
  listing.parts["OLD"].replaced_by.push(list("D"))
  listing.parts["D"] = stocked(1, 4000)
  catalog = Catalog(listing)
  (bolts, expected) = each((30, "375.00, best"), (31, "376.00, best"))
  expect summary(() => find_set(catalog, ten_lines(bolts), steps: prompt_steps)) == expected
}

// Eight to twelve kits hold the same hardware. The old numbers need some too, and compete for a few
// scarce parts that they use in twos and threes.
fn random_short_list(edit rng: random.Rng) -> (Catalog, PartList) {
  var listing = Listing {}, needs = PartList()
  hardware = List.filled_by(1 + rng.below(2), index => "BOLT{index}")
  for number in hardware {
    listing.parts[number] = stocked(99, 100)
    needs[number] = 10 + rng.below(40)
  }

  for index in 0..3 {
    listing.parts["SCARCE{index}"] = stocked(1 + rng.below(4), 500)
  }

  listing.parts["DEAR"] = stocked(rng.below(4), 4000)
  for index in 0..=rng.below(3) {
    var part = replaced(stocked(0, 0), "DEAR")
    for _ in 0..2 {
      part = replaced(part, "SCARCE{rng.below(3)}*{2 + rng.below(2)} BOLT0")
    }

    listing.parts["OLD{index}"] = part
    needs["OLD{index}"] = 1 + rng.below(2)
  }

  loose_count = 10 - needs.size
  for index in 0..loose_count {
    listing.parts["P{index}"] = stocked(9, 1000)
    needs["P{index}"] = 1 + rng.below(6)
  }

  // Kits that are all alike give the most ties.
  variety = 1 + 2 * rng.below(2)
  for index in 0..8 + rng.below(5) {
    var kit = stocked(9, 1100 + 30 * rng.below(variety), "P{index % loose_count}")
    for number in hardware { kit.contains[number] = 2 + rng.below(variety) }
    listing.parts["K{index}"] = kit
  }

  (Catalog(listing), needs)
}

test "any ten-line list promptly gets its cheapest set, or hears that there's none" {
  var rng = random.new(1), sets_found = 0
  for _ in 0..300 {
    (catalog, needs) = random_short_list(edit rng)
    found = find_set(catalog, needs, steps: prompt_steps) catch failure {
      expect failure.code == :no_complete_set
      expect failure.message != "other parts may be short as well"
      continue
    }

    expect found.is_sure
    sets_found += 1
  }

  expect 100 < sets_found < 270
}

test "any ten-line list promptly gets its best plan, whatever packs its parts come in" {
  set_time_limit(120s)
  var rng = random.new(2)
  for _ in 0..150 {
    (stocked_catalog, needs) = random_short_list(edit rng)
    var listing = copy stocked_catalog.listing
    for number, edit part in listing.parts {
      if number.starts_with("OLD") { continue }
      cents = (part.stock else panic("it's stocked")).price.units
      pack = if number.starts_with("BOLT") { 10 + rng.below(40) } else { 1 + rng.below(3) }
      part = shop.orderable(part, cents * (80 + rng.below(35)) / 100, 1 + rng.below(7), pack)
      if rng.below(2) == 0 { part.stock = none }
    }

    catalog = Catalog(listing)
    expect plan_order(catalog, needs, none, steps: prompt_steps).is_sure
    expect plan_order(catalog, needs, 30, steps: prompt_steps).is_sure
  }
}

test "any ten-line list promptly gets a sure answer, whatever the customer brought" {
  set_time_limit(120s)
  var rng = random.new(17)
  for _ in 0..150 {
    (catalog, needs) = random_short_list(edit rng)
    numbers = catalog.listing.parts.keys()
    var have = PartList()
    for _ in 0..=rng.below(8) { have[numbers[rng.below(numbers.size)]] = 1 + rng.below(5) }

    outcome = summary(() => find_set(catalog, needs, have, steps: prompt_steps, spare: 0))
    expect outcome.ends_with(", best") or outcome.starts_with("no_complete_set")
  }
}

test "a pack of bolts is promptly weighed against 3,000 kits that hold that bolt" {
  kit_days = each(2, 3)
  var rng = random.new(3), listing = Listing {}
  listing.parts["BOLT"] = shop.orderable(stocked(0, 0), 50, days: 3, pack: 25)
  for index in 0..3000 {
    listing.parts["P{index}"] = stocked(0, 0)
    kit = stocked(0, 0, "P{index} BOLT*{1 + rng.below(8)}")
    listing.parts["K{index}"] = shop.orderable(kit, 2400 + rng.below(9000), kit_days)
  }

  listing.parts["K0"] = shop.orderable(stocked(0, 0, "P0 BOLT*8"), 2400, kit_days)
  catalog = Catalog(listing)
  expect summary(() => plan_order(catalog, list("P0 BOLT*36"), 30, steps: prompt_steps))
    == "49.00 on day 3, best"
}

// Six families of four successive kits, which share bolts. Many parts are now sold in a kit, and
// some come back in a later one.
fn shop_with_kit_families(edit rng: random.Rng) -> Catalog {
  var listing = Listing {}
  for bolt in 0..3 { listing.parts["B{bolt}"] = stocked(9, 100) }
  for family in 0..6 {
    for age in 0..4 {
      listing.parts["P{family}-{age}"] = stocked(rng.below(3), 3000 + rng.below(4000))
      listing.parts["G{family}-{age}"] = stocked(rng.below(3), 200 + rng.below(600))
      inner = ["P", "G"].map(kind => "{kind}{family}-{age * rng.below(2)}")
      bolts = "B{rng.below(3)}*{1 + rng.below(6)}"
      var kit = stocked(rng.below(3), 3500 + rng.below(4500), "{inner.join(" ")} {bolts}")
      if age < 3 { kit = replaced(kit, "K{family}-{age + 1}") }
      listing.parts["K{family}-{age}"] = kit
      for number in inner {
        if rng.below(2) == 0 {
          listing.parts[number].replaced_by.push(list("K{family}-{age}"))
        }
      }
    }
  }

  Catalog(listing)
}

test "a short list promptly gets a sure answer, though its parts lead through families of kits" {
  set_time_limit(120s)
  var rng = random.new(25), sets_found = 0
  for _ in 0..300 {
    catalog = shop_with_kit_families(edit rng)
    numbers = catalog.listing.parts.keys()
    needs = list(List.filled_by(6, _ => "{numbers[rng.below(numbers.size)]}").join(" "))
    outcome = summary(() => find_set(catalog, needs, steps: prompt_steps, spare: 0))
    expect outcome.ends_with(", best") or outcome.starts_with("no_complete_set")
    if outcome.ends_with(", best") { sets_found += 1 }
  }

  expect sets_found > 50
}

// Like `agreed_summary`, with just the memory that a call has.
fn agreed_in_memory(catalog: Catalog, needs: Str) -> Text {
  within_days = each(none, some(30))
  limits = tasks.Limits { memory: 256 << 20 }
  tasks.isolated(limits: limits, () => agreed_summary(catalog, list(needs), within_days))
}

test "a filter is found among hundreds of numbers that all list each other" {
  set_time_limit(120s)
  catalog = Catalog(shop.filters(each(200, 400)))
  (needs, expected) =
    each(("F0", "5.00, best"), ("F199*12", "62.00, best"), ("F199*51", "no_complete_set [F199]"))
  expect agreed_in_memory(catalog, needs) == expected
}

test "seven bolts are found among thousands of kits that hold them" {
  set_time_limit(120s)
  (count, bolt) = each((1500, stocked(2, 80)), (20_000, stocked(7, 3000)))
  expect agreed_in_memory(Catalog(shop.bolt_in_kits(count, bolt)), "B*7") == "41.00, best"
}

type Knot = all_list_each_other | long_chain | chain_of_kits | many_kits | varied_kits | one_bolt

// A catalog that's far too large to search in full, and a list whose own numbers are on the shelf.
fn knotted_shop(knot: Knot) -> (Catalog, PartList) {
  var listing = Listing {}, needs = list("0*7")
  listing.parts["0"] = stocked(7, 90_000)
  match knot {
    :all_list_each_other => {
      listing = shop.filters(500)
      for _, edit part in listing.parts { part.stock = stocked(1, 500).stock }
      needs = list(listing.parts.keys().join(" "))
    }
    :long_chain => for index in 1..200_000 {
      listing.parts["{index - 1}"].replaced_by.push(list("{index}"))
      listing.parts["{index}"] = stocked(1, 500)
    }
    :chain_of_kits => for index in 1..3000 {
      listing.parts["{index - 1}"].replaced_by.push(list("{index}"))
      listing.parts["P{index}"] = stocked(0, 0)
      listing.parts["{index}"] = stocked(1, 500, "P{index}")
    }
    :many_kits => for index in 0..300_000 { listing.parts["K{index}"] = stocked(1, 500, "0*4") }
    :varied_kits => {
      listing.parts["1"] = stocked(9999, 900)
      needs["1"] = 9999
      for index in 1..4000 {
        listing.parts["K{index}"] = stocked(1, 2000 + 7 * index, "0*4 1*{index}")
      }
    }
    :one_bolt => for index in 1..20_000 {
      listing.parts["{index}"] = replaced(stocked(1, 100_000), "NEW{index}*2 0*3")
      listing.parts["NEW{index}"] = stocked(3, 300)
      needs["{index}"] = 1
    }
  }

  (Catalog(listing), needs)
}

test "in a call's memory, a list that's on the shelf gets a set, whatever it's linked to" {
  set_time_limit(120s)
  (catalog, needs) = knotted_shop(each(Knot.all))
  limits = tasks.Limits { memory: 256 << 20 }
  expect tasks.isolated(
    limits: limits,
    () => find_set(catalog, needs, steps: prompt_steps * 2),
  ) succeeds

  // A second attempt takes far less.
  request = Request.find_set(:given(car), [:given(needs)], none)
  small = tasks.Limits { memory: 64 << 20 }
  expect tasks.isolated(
    limits: small,
    () => calls.answer(catalog, request, Answers(), :in_less_memory),
  ) is :set(_, false)
}
