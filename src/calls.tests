import random
import ./listing { Listing, Part }
import ./model
import ./shop { Found, car, find_set, list, plan_order, prompt_steps, replaced, stocked }
import ./words { agreed_summary, summary }

test "a search that has no steps left to find every shortage says that there may be others" {
  catalog = shop.catalog([("A", stocked(1, 100)), ("B", stocked(1, 100)), ("C", stocked(1, 100))])

  // The longer list is split, which leaves it enough steps to blame its first line.
  (needs, all, first) = each(("A*2 B C*2", "A, C", "A"), ("A*2", "A", ""))
  var outcomes = List.filled_by(400, steps => {
    summary(() => find_set(catalog, list(needs), steps: steps, spare: 0), :full)
  })

  outcomes.reverse()
  outcomes.dedup()
  expect outcomes == [
    "no_complete_set [{all}] the shelf has too little that fits for these",
    "no_complete_set [{first}] other parts may be short as well",
    "too_complex [] there are too many choices, so ask for fewer parts",
  ]
}

test "a search whose time is up is busy, and doesn't pass for a shortage" {
  catalog = shop.catalog([("PLUG", stocked(9, 300))])
  request = Request.find_set(:given(car), [:given(list("PLUG"))], none)
  expect tasks.limit_waits(0s, () => answer(catalog, request, Answers())) fails Failure {
    code: :busy,
    ..,
  }

  expect answer(catalog, request, Answers()) is :set(_, true)
}

test "a call needs each answer once, however often it refers to it" {
  lists = List<Input<PartList>>.filled(50_000, :answer_of(1))
  expect Request.find_set(:answer_of(0), lists, none).references() == [0, 1]
  expect Request.find_set(:answer_of(0), lists, some(:answer_of(1))).references() == [0, 1]
}

test "a long list under many large kits gets its cheapest set" {
  var rng = random.new(1)
  cents = List.filled_by(30, _ => 50 + rng.below(20_000))
  kits = List.filled_by(30, _ => {
    contents = Map.of_pairs(List.filled_by(20, _ => (rng.below(30), 1 + rng.below(16))))
    shop.LargeKit { contents, percent: 85 + rng.below(15) }
  })

  needs = list(List.filled_by(30, index => "P{index}*{1 + rng.below(99)}").join(" "))
  expect find_set(Catalog(shop.under_large_kits(cents, kits, unit: 1)), needs).is_sure
}

test "looking through kits that don't fit uses up steps too" {
  var listing = Listing {}, needs = list("MISSING")
  listing.parts["MISSING"] = stocked(0, 1)
  listing.parts["BOLT"] = stocked(999, 1)
  for index in 0..500 {
    listing.parts["OLD{index}"] = replaced(stocked(0, 1), "BOLT")
    listing.parts["KIT{index}"] = shop.for_another_engine(stocked(1, 1, "BOLT"))
    needs["OLD{index}"] = 1
  }

  // To try each number alone takes 250,000 looks at a kit.
  expect find_set(Catalog(listing), needs, steps: 200_000, spare: 40_000) fails Failure {
    code: :no_complete_set,
    message: "other parts may be short as well",
    parts: ["MISSING"],
    reasons: _,
  }
}

type Link = replacement | interchange

// However 10,000 numbers are tied together, two million steps are worth far less than the limit
// here.
test "a search's steps limit its time, and an unstocked number is named wherever it's listed" {
  (link, is_chain) = (each(Link.all), each(true, false))
  (on_hand, contents) = (each(0, 1), each("", "BOLT"))
  missing = ["FIRST", "MIDDLE", "LAST"]

  var listing = Listing {}, needs = list("FIRST")
  for number in missing { listing.parts[number] = stocked(0, 1) }
  listing.parts["BOLT"] = stocked(1, 1)
  listing.parts["0"] = stocked(1, 1, contents)
  for index in 1..10_000 {
    var part = stocked(on_hand, 1, contents)
    next = "{if is_chain { index - 1 } else { 0 }}"
    match link {
      :replacement => part.replaced_by.push(list(next))
      :interchange => part.interchanges_with.push(next)
    }

    listing.parts["{index}"] = part
    needs["{index}"] = 1
    if index == 5000 { needs["MIDDLE"] = 1 }
  }

  needs["LAST"] = 1
  catalog = Catalog(listing)
  limits = tasks.Limits { cpu: :total(2s) }
  expect tasks.isolated(
    limits: limits,
    () => summary(() => find_set(catalog, needs, steps: 1_000_000, spare: 1_000_000)),
  ) == "no_complete_set [FIRST, MIDDLE, LAST]"
}

// Half of each of OLD's replacements is on the shelf, and eight kits hold the same bolt as they do.
fn shop_with_half_replacements() -> Listing {
  var listing = Listing {}
  listing.parts["OLD"] = replaced(replaced(stocked(0, 0), "A*2 BOLT"), "C*2 BOLT")
  for number in ["A", "C"] { listing.parts[number] = stocked(1, 500) }
  listing.parts["BOLT"] = stocked(99, 100)
  for index in 0..8 {
    listing.parts["P{index}"] = stocked(9, 1000)
    listing.parts["K{index}"] = stocked(9, 1100, "P{index} BOLT*2")
  }

  listing
}

fn ten_lines(bolts: Int) -> PartList {
  list("OLD BOLT*{bolts} P0*4 P1*4 P2*4 P3*4 P4*4 P5*4 P6*4 P7*4")
}

test "a ten-line list with one line that can't be had promptly blames that line" {
  catalog = Catalog(shop_with_half_replacements())
  expect summary(() => find_set(catalog, ten_lines(30), steps: prompt_steps))
    == "no_complete_set [OLD]"
}

test "with a dearer replacement in stock, that list promptly gets its cheapest set" {
  var listing = shop_with_half_replacements()
  listing.parts["OLD"].replaced_by.push(list("D"))
  listing.parts["D"] = stocked(1, 4000)
  catalog = Catalog(listing)
  (bolts, expected) = each((30, "375.00, best"), (31, "376.00, best"))
  expect summary(() => find_set(catalog, ten_lines(bolts), steps: prompt_steps)) == expected
}

// Eight to twelve kits hold the same hardware. The old numbers need some too, and compete for a few
// scarce parts that they use in twos and threes.
fn random_short_list(edit rng: random.Rng) -> (Catalog, PartList) {
  var listing = Listing {}, needs = PartList()
  hardware = List.filled_by(1 + rng.below(2), index => "BOLT{index}")
  for number in hardware {
    listing.parts[number] = stocked(99, 100)
    needs[number] = 10 + rng.below(40)
  }

  for index in 0..3 {
    listing.parts["SCARCE{index}"] = stocked(1 + rng.below(4), 500)
  }

  listing.parts["DEAR"] = stocked(rng.below(4), 4000)
  for index in 0..=rng.below(3) {
    var part = replaced(stocked(0, 0), "DEAR")
    for _ in 0..2 {
      part = replaced(part, "SCARCE{rng.below(3)}*{2 + rng.below(2)} BOLT0")
    }

    listing.parts["OLD{index}"] = part
    needs["OLD{index}"] = 1 + rng.below(2)
  }

  loose_count = 10 - needs.size
  for index in 0..loose_count {
    listing.parts["P{index}"] = stocked(9, 1000)
    needs["P{index}"] = 1 + rng.below(6)
  }

  // Kits that are all alike give the most ties.
  variety = 1 + 2 * rng.below(2)
  for index in 0..8 + rng.below(5) {
    var kit = stocked(9, 1100 + 30 * rng.below(variety), "P{index % loose_count}")
    for number in hardware { kit.contains[number] = 2 + rng.below(variety) }
    listing.parts["K{index}"] = kit
  }

  (Catalog(listing), needs)
}

test "any ten-line list promptly gets its cheapest set, or hears that there's none" {
  var rng = random.new(1), sets_found = 0
  for _ in 0..300 {
    (catalog, needs) = random_short_list(edit rng)
    found = find_set(catalog, needs, steps: prompt_steps) catch failure {
      expect failure.code == :no_complete_set
      expect failure.message != "other parts may be short as well"
      continue
    }

    expect found.is_sure
    sets_found += 1
  }

  expect 100 < sets_found < 270
}

test "a long list that runs out of steps still names a number that's short by itself" {
  var (listing, needs) = shop.tangled_shop()
  listing.parts["OLD"] = replaced(replaced(stocked(0, 0), "A*2 P0"), "C*2 P0")
  for number in ["A", "C"] { listing.parts[number] = stocked(1, 500) }
  needs["OLD"] = 1
  catalog = Catalog(listing)
  expect summary(() => find_set(catalog, needs, steps: 1_000_000)) == "no_complete_set [OLD]"
}

test "a number that's been seen to be short isn't lost to a long look at another" {
  var listing = Listing {}, needs = PartList()
  listing.parts["HUB"] = stocked(1, 1)
  for index in 0..10_000 {
    listing.parts["{index}"] = Part { ..stocked(1, 1), interchanges_with: ["HUB"] }
    needs["{index}"] = 1
  }

  listing.parts["MISSING"] = stocked(0, 1)
  needs["MISSING"] = 1
  catalog = Catalog(listing)

  // Any one of the others alone is too large to search.
  limits = tasks.Limits { memory: 256 << 20 }
  expect tasks.isolated(
    limits: limits,
    () => summary(() => find_set(catalog, needs, steps: 1_000_000)),
  ) == "no_complete_set [MISSING]"
}

test "when there's no plan, the numbers to blame and their reasons are the clerk's" {
  set_time_limit(120s)
  var rng = random.new(9), counts = Map<Obstacle, Int>()
  for _ in 0..8000 {
    var (clerk, needs) = model.random_job(edit rng)
    catalog = Catalog(clerk.listing) catch :circular(_) { continue }
    within_days = model.random_wait(edit rng)
    _ = plan_order(catalog, needs, within_days) catch failure {
      expected = clerk.obstacles(needs, within_days)
      expect failure.code == :no_plan
      expect failure.parts == expected.keys() and failure.reasons == expected
      for _, obstacle in expected { counts.increment(obstacle) }
    }
  }

  expect Obstacle.all.all(obstacle => counts[obstacle] > 100)
}

test "a part that fits is only unavailable, though it would take more than any shelf could hold" {
  var listing = Listing {}
  for link in 0..10 {
    listing.parts["{link}"] = replaced(Part { name: "gone" }, "{link + 1}*9999")
  }

  listing.parts["10"] = shop.orderable(stocked(0, 0), 1, days: 1)
  catalog = Catalog(listing)
  expect summary(() => plan_order(catalog, list("0"), 0)) == "no_plan [0 unavailable]"
}

test "with few steps, a number is blamed only once its reason is known" {
  catalog = shop.catalog([
    ("A", shop.orderable(stocked(0, 0), 100, days: 9)),
    ("B", replaced(stocked(0, 0), "A")),
  ])

  var outcomes = List.filled_by(400, spare_steps => {
    summary(() => plan_order(catalog, list("A B"), 8, steps: 0, spare: spare_steps), :full)
  })

  outcomes.dedup()
  expect outcomes == [
    "too_complex [] there are too many choices, so ask for fewer parts",
    "no_plan [] other parts may be short as well",
    "no_plan [A too_late] other parts may be short as well",
    "no_plan [A too_late, B too_late] too little that fits can be pulled or ordered in time for these",
  ]
}

test "any ten-line list promptly gets its best plan, whatever packs its parts come in" {
  set_time_limit(120s)
  var rng = random.new(2)
  for _ in 0..150 {
    (stocked_catalog, needs) = random_short_list(edit rng)
    var listing = copy stocked_catalog.listing
    for number, edit part in listing.parts {
      if number.starts_with("OLD") { continue }
      cents = (part.stock else panic("it's stocked")).price.units
      pack = if number.starts_with("BOLT") { 10 + rng.below(40) } else { 1 + rng.below(3) }
      part = shop.orderable(part, cents * (80 + rng.below(35)) / 100, 1 + rng.below(7), pack)
      if rng.below(2) == 0 { part.stock = none }
    }

    catalog = Catalog(listing)
    expect plan_order(catalog, needs, none, steps: prompt_steps).is_sure
    expect plan_order(catalog, needs, 30, steps: prompt_steps).is_sure
  }
}

test "a pack of bolts is promptly weighed against 3,000 kits that hold that bolt" {
  kit_days = each(2, 3)
  var rng = random.new(3), listing = Listing {}
  listing.parts["BOLT"] = shop.orderable(stocked(0, 0), 50, days: 3, pack: 25)
  for index in 0..3000 {
    listing.parts["P{index}"] = stocked(0, 0)
    kit = stocked(0, 0, "P{index} BOLT*{1 + rng.below(8)}")
    listing.parts["K{index}"] = shop.orderable(kit, 2400 + rng.below(9000), kit_days)
  }

  listing.parts["K0"] = shop.orderable(stocked(0, 0, "P0 BOLT*8"), 2400, kit_days)
  catalog = Catalog(listing)
  expect summary(() => plan_order(catalog, list("P0 BOLT*36"), 30, steps: prompt_steps))
    == "49.00 on day 3, best"
}

test "with the customer's own parts, a set, or the numbers to blame and why, are the clerk's" {
  set_time_limit(120s)
  var rng = random.new(14), excused = 0
  for _ in 0..8000 {
    var (clerk, needs) = model.random_visit(edit rng)
    catalog = Catalog(clerk.listing) catch :circular(_) { continue }
    within_days = model.random_wait(edit rng)
    _ = plan_order(catalog, needs, within_days, clerk.have) catch failure {
      expect failure.code == :no_plan and failure.reasons == clerk.obstacles(needs, within_days)
    }

    found = find_set(catalog, needs, clerk.have) catch failure {
      expect failure.code == :no_complete_set and clerk.best_score(needs) is none
      expect failure.parts == clerk.short_numbers(needs)
      clerk.have = PartList()
      if failure.parts != clerk.short_numbers(needs) { excused += 1 }
      continue
    }

    Found { set, is_sure: is_cheapest } = found
    expect is_cheapest and clerk.best_score(needs) == model.score_of(catalog.listing, set)
  }

  expect excused > 100
}

test "any ten-line list promptly gets a sure answer, whatever the customer brought" {
  set_time_limit(120s)
  var rng = random.new(17)
  for _ in 0..150 {
    (catalog, needs) = random_short_list(edit rng)
    numbers = catalog.listing.parts.keys()
    var have = PartList()
    for _ in 0..=rng.below(8) { have[numbers[rng.below(numbers.size)]] = 1 + rng.below(5) }

    outcome = summary(() => find_set(catalog, needs, have, steps: prompt_steps, spare: 0))
    expect outcome.ends_with(", best") or outcome.starts_with("no_complete_set")
  }
}

// K holds P and G, and is replaced by P2 and G.
fn shop_with_revised_kit(kits_on_hand: Int) -> Catalog {
  shop.catalog([
    ("K", replaced(stocked(kits_on_hand, 4000, "P G"), "P2 G")),
    ("P", stocked(9, 6000)),
    ("P2", stocked(9, 7000)),
    ("G", stocked(9, 500)),
  ])
}

test "the customer's old kit is opened for a part of its own that replaced it" {
  catalog = shop_with_revised_kit(each(0, 9))
  (needs, expected) = each(
    ("P G", "own K*1 for 0.00, best"),
    ("G", "own K*1 for 0.00, best"),
    ("P2 G", "P2*1 own K*1 for 70.00, best"),
    ("P2", "P2*1 for 70.00, best"),
    ("P*2 G*2", "G*1 P*1 own K*1 for 65.00, best"),
  )
  expect summary(() => find_set(catalog, list(needs), have: list("K")), :full) == expected
  expect summary(() => plan_order(catalog, list(needs), 9, have: list("K")), :full) == expected
}

test "the shop's old kit stays shut for such a part" {
  catalog = shop_with_revised_kit(9)
  expect summary(() => find_set(catalog, list("P G")), :full) == "G*1 P*1 for 65.00, best"
}

test "the customer's old kit stays shut for a kit that replaced it" {
  catalog = shop.catalog([
    ("OLD", replaced(stocked(0, 0, "A G"), "NEW")),
    ("NEW", stocked(0, 0, "A B")),
    ("A", stocked(5, 6000)),
    ("B", stocked(5, 800)),
    ("G", stocked(0, 0)),
  ])
  expect summary(() => find_set(catalog, list("NEW"), have: list("OLD")), :full)
    == "A*1 B*1 for 68.00, best"
}

test "whatever has replaced the customer's kit, any of what's in it costs nothing" {
  var rng = random.new(19), boxes = 0
  for _ in 0..5000 {
    (clerk, _) = model.random_lookup(edit rng)
    catalog = Catalog(clerk.listing) catch :circular(_) { continue }
    for kit, part in clerk.listing.parts {
      needs = part.contains.filter((_, _) => rng.below(3) > 0)
      if needs.is_empty() or not clerk.listing.fits(kit, car) { continue }
      max_steps = rng.below(2) * full_steps.search
      expect summary(() => find_set(catalog, needs, have: list(kit), steps: max_steps))
        .starts_with("0.00,")
      boxes += 1
    }
  }

  expect boxes > 1000
}

// P is now sold in K, which is replaced by K2. Only K2 is on the shelf, unless `changes` say so.
fn shop_with_new_kit(changes: [(Str, Part)] = []) -> Catalog {
  usual = shop.catalog([
    ("P", replaced(stocked(0, 0), "K")),
    ("P2", stocked(0, 0)),
    ("G", stocked(0, 0)),
    ("K", replaced(stocked(0, 0, "P G"), "K2")),
    ("K2", stocked(1, 7000, "P2 G")),
  ])
  shop.catalog(changes, added_to: usual.listing)
}

test "a part that's now sold in a kit is followed to that kit's replacement" {
  catalog = shop_with_new_kit()
  expect agreed_summary(catalog, list("P"), each(none, some(30))) == "70.00, best"
  expect summary(() => find_set(catalog, list("P"), have: list("K2")), :full)
    == "own K2*1 for 0.00, best"

  set = find_set(catalog, list("P")).set
  steps = set.swaps.map(swap => "{swap.substitution.part} {swap.substitution.by.keys().join(" ")}")
  expect steps == ["P K", "K K2"]
}

test "all that stands for that kit counts for the one part" {
  expect agreed_summary(shop_with_new_kit(), list("P*2")) == "no_complete_set [P]"
  expect agreed_summary(shop_with_new_kit([("G", stocked(9, 500))]), list("P G")) == "75.00, best"
}

test "it's followed to an interchange of the kit too, and through any number of kits" {
  twin = Part { ..stocked(0, 0, "P G"), interchanges_with: ["K2"] }
  expect agreed_summary(shop_with_new_kit([("K", twin)]), list("P")) == "70.00, best"

  changes = [("K2", replaced(stocked(0, 0, "P G*2"), "K3")), ("K3", stocked(1, 8000, "P2 G"))]
  expect agreed_summary(shop_with_new_kit(changes), list("P")) == "80.00, best"
}

test "the part's own kit is still opened for it" {
  catalog = shop_with_new_kit([("K", replaced(stocked(1, 6000, "P G"), "K2"))])
  expect agreed_summary(catalog, list("P G")) == "60.00, best"
  expect agreed_summary(catalog, list("P*2")) == "130.00, best"
}

test "a catalog still loads if the kit's replacement leads back to the part" {
  expect agreed_summary(shop_with_new_kit([("K2", stocked(1, 7000, "P G*2"))]), list("P"))
    == "70.00, best"

  changes = [("K", replaced(stocked(9, 100, "P G"), "P G")), ("P", replaced(stocked(9, 5000), "K"))]
  expect agreed_summary(shop_with_new_kit(changes), list("P")) == "50.00, best"
}

test "the new kit and the new part don't lead back to the old ones" {
  catalog = shop_with_new_kit([
    ("P", replaced(stocked(9, 5000), "K")),
    ("G", stocked(9, 500)),
    ("K", replaced(stocked(9, 6000, "P G"), "K2")),
    ("K2", stocked(0, 0, "P2 G")),
  ])
  expect agreed_summary(catalog, list("K2")) == "no_complete_set [K2]"
  expect agreed_summary(catalog, list("P2")) == "no_complete_set [P2]"
}

test "where parts are now sold in kits, a plan or the reasons for none are the clerk's" {
  set_time_limit(120s)
  var rng = random.new(20), followed = 0
  for _ in 0..8000 {
    var (clerk, needs) = model.random_kit_job(edit rng)
    catalog = Catalog(clerk.listing) catch :circular(_) { continue }
    within_days = model.random_wait(edit rng)
    best = clerk.best_rating(needs, within_days)
    found = plan_order(catalog, needs, within_days, clerk.have) catch failure {
      expect best is none and failure.reasons == clerk.obstacles(needs, within_days)
      continue
    }

    expect found.is_sure
    plan = found.set
    expect best == model.rating_of(catalog.listing, plan)
    is_followed = plan.swaps.any(swap => {
      swap.substitution.by.any((kit, _) => catalog.kits_with(swap.substitution.part).has(kit))
    })

    if is_followed { followed += 1 }
  }

  expect followed > 100
}

// Like `agreed_summary`, with just the memory that a call has.
fn agreed_in_memory(catalog: Catalog, needs: Str) -> Text {
  within_days = each(none, some(30))
  limits = tasks.Limits { memory: 256 << 20 }
  tasks.isolated(limits: limits, () => agreed_summary(catalog, list(needs), within_days))
}

test "a filter is found among hundreds of numbers that all list each other" {
  set_time_limit(120s)
  catalog = Catalog(shop.filters(each(200, 400)))
  (needs, expected) =
    each(("F0", "5.00, best"), ("F199*12", "62.00, best"), ("F199*51", "no_complete_set [F199]"))
  expect agreed_in_memory(catalog, needs) == expected
}

test "seven bolts are found among thousands of kits that hold them" {
  set_time_limit(120s)
  (count, bolt) = each((1500, stocked(2, 80)), (20_000, stocked(7, 3000)))
  expect agreed_in_memory(Catalog(shop.bolt_in_kits(count, bolt)), "B*7") == "41.00, best"
}

type Knot = all_list_each_other | long_chain | chain_of_kits | many_kits | varied_kits | one_bolt

// A catalog that's far too large to search in full, and a list whose own numbers are on the shelf.
fn knotted_shop(knot: Knot) -> (Catalog, PartList) {
  var listing = Listing {}, needs = list("0*7")
  listing.parts["0"] = stocked(7, 90_000)
  match knot {
    :all_list_each_other => {
      listing = shop.filters(500)
      for _, edit part in listing.parts { part.stock = stocked(1, 500).stock }
      needs = list(listing.parts.keys().join(" "))
    }
    :long_chain => for index in 1..200_000 {
      listing.parts["{index - 1}"].replaced_by.push(list("{index}"))
      listing.parts["{index}"] = stocked(1, 500)
    }
    :chain_of_kits => for index in 1..3000 {
      listing.parts["{index - 1}"].replaced_by.push(list("{index}"))
      listing.parts["P{index}"] = stocked(0, 0)
      listing.parts["{index}"] = stocked(1, 500, "P{index}")
    }
    :many_kits => for index in 0..300_000 { listing.parts["K{index}"] = stocked(1, 500, "0*4") }
    :varied_kits => {
      listing.parts["1"] = stocked(9999, 900)
      needs["1"] = 9999
      for index in 1..4000 {
        listing.parts["K{index}"] = stocked(1, 2000 + 7 * index, "0*4 1*{index}")
      }
    }
    :one_bolt => for index in 1..20_000 {
      listing.parts["{index}"] = replaced(stocked(1, 100_000), "NEW{index}*2 0*3")
      listing.parts["NEW{index}"] = stocked(3, 300)
      needs["{index}"] = 1
    }
  }

  (Catalog(listing), needs)
}

test "in a call's memory, a list that's on the shelf gets a set, whatever it's linked to" {
  set_time_limit(120s)
  (catalog, needs) = knotted_shop(each(Knot.all))
  limits = tasks.Limits { memory: 256 << 20 }
  expect tasks.isolated(
    limits: limits,
    () => find_set(catalog, needs, steps: prompt_steps * 2),
  ) succeeds

  // A second attempt takes far less.
  request = Request.find_set(:given(car), [:given(needs)], none)
  small = tasks.Limits { memory: 64 << 20 }
  expect tasks.isolated(limits: small, () => answer(catalog, request, Answers(), :in_less_memory))
    is :set(_, false)
}

// Six families of four successive kits, which share bolts. Many parts are now sold in a kit, and
// some come back in a later one.
fn shop_with_kit_families(edit rng: random.Rng) -> Catalog {
  var listing = Listing {}
  for bolt in 0..3 { listing.parts["B{bolt}"] = stocked(9, 100) }
  for family in 0..6 {
    for age in 0..4 {
      listing.parts["P{family}-{age}"] = stocked(rng.below(3), 3000 + rng.below(4000))
      listing.parts["G{family}-{age}"] = stocked(rng.below(3), 200 + rng.below(600))
      inner = ["P", "G"].map(kind => "{kind}{family}-{age * rng.below(2)}")
      bolts = "B{rng.below(3)}*{1 + rng.below(6)}"
      var kit = stocked(rng.below(3), 3500 + rng.below(4500), "{inner.join(" ")} {bolts}")
      if age < 3 { kit = replaced(kit, "K{family}-{age + 1}") }
      listing.parts["K{family}-{age}"] = kit
      for number in inner {
        if rng.below(2) == 0 {
          listing.parts[number].replaced_by.push(list("K{family}-{age}"))
        }
      }
    }
  }

  Catalog(listing)
}

test "a short list promptly gets a sure answer, though its parts lead through families of kits" {
  set_time_limit(120s)
  var rng = random.new(25), sets_found = 0
  for _ in 0..300 {
    catalog = shop_with_kit_families(edit rng)
    numbers = catalog.listing.parts.keys()
    needs = list(List.filled_by(6, _ => "{numbers[rng.below(numbers.size)]}").join(" "))
    outcome = summary(() => find_set(catalog, needs, steps: prompt_steps, spare: 0))
    expect outcome.ends_with(", best") or outcome.starts_with("no_complete_set")
    if outcome.ends_with(", best") { sets_found += 1 }
  }

  expect sets_found > 50
}

test "the customer's old kit stays shut for a number that only interchanges with a part in it" {
  catalog = shop.catalog([
    ("K", replaced(stocked(0, 0, "P G"), "P2 G")),
    ("P", stocked(1, 6000)),
    ("P2", stocked(1, 7000)),
    ("G", stocked(1, 500)),
    ("T", Part { ..stocked(1, 600), interchanges_with: ["G"] }),
  ])
  expect summary(() => find_set(catalog, list("T"), have: list("K")), :full) == "G*1 for 5.00, best"
  expect summary(() => find_set(catalog, list("T P"), have: list("K")), :full)
    == "own K*1 for 0.00, best"
}

test "a part's own kit that has to stay shut is sold whole for it only by way of an interchange" {
  catalog = shop.catalog([
    ("K", replaced(stocked(1, 4000, "P G"), "P2 G")),
    ("P", replaced(stocked(1, 6000), "K")),
    ("P2", stocked(1, 7000)),
    ("G", stocked(1, 500)),
  ])
  expect summary(() => find_set(catalog, list("P")), :full) == "K*1 for 40.00, best"
  expect summary(() => find_set(catalog, list("P G")), :full) == "G*1 P*1 for 65.00, best"

  with_twin = shop.catalog(
    [("KX", Part { ..stocked(0, 0), interchanges_with: ["K"] })],
    added_to: catalog.listing,
  )
  expect summary(() => find_set(with_twin, list("P G")), :full) == "G*1 K*1 for 45.00, best"
}

test "a part is followed to its own kit's replacement that comes in packs" {
  catalog = shop_with_new_kit([("K2", shop.orderable(stocked(0, 0, "P2 G"), 5500, 4, pack: 2))])
  expect summary(() => plan_order(catalog, list(each("P", "P G")), none), :full)
    == "K2*2 for 110.00 on day 4, best"
  expect summary(() => plan_order(catalog, list("P*3"), none), :full)
    == "K2*4 for 220.00 on day 4, best"
  expect summary(() => plan_order(catalog, list("P"), 3)) == "no_plan [P too_late]"
}
