import random
import ./calls { full_steps }
import ./catalog { Catalog }
import ./listing { Days, Listing, Part, PartList }
import ./model
import ./part_set { PartSet, Pick }
import ./shop { Found, car, find_set, list, plan_order, prompt_steps, replaced, stocked }
import ./words { summary }

test "with fewer steps a search settles for a dearer set and says so, and then takes the list as it is or gives up" {
  (on_hand, last_resort) = each((6, "too_complex []"), (7, "21.00, unsure"))
  plugs = shop.catalog([("PLUG", stocked(on_hand, 300)), ("PACK", stocked(9, 800, "PLUG*4"))])

  var outcomes = List.filled_by(400, steps => {
    summary(() => find_set(plugs, list("PLUG*7"), steps: steps, spare: 0))
  })

  outcomes.reverse()
  outcomes.dedup()
  expect outcomes == ["16.00, best", "17.00, unsure", last_resort]
}

test "a long list that runs out of steps gets its parts loose, through a replacement too" {
  var (listing, needs) = shop.tangled_shop()
  listing.parts["WAS"] = replaced(stocked(0, 0), "P0")
  _ = needs.swap_remove("P0")
  needs[each("P0", "WAS")] = 1
  catalog = Catalog(listing)
  expect summary(() => find_set(catalog, needs, steps: 1_000_000)) == "731720.00, unsure"
}

test "a list whose own numbers are all on the shelf gets a set, however they're tied together" {
  (has_kits, replacement) = (each(true, false), each("", "NEW#", "NEW# BOLT", "NEW#*2 BOLT*3"))
  var rng = random.new(1), listing = Listing {}, needs = PartList()
  listing.parts["BOLT"] = stocked(5000, 1)
  for index in 0..2000 {
    var part = stocked(9, 1000)
    if not replacement.is_empty() { part = replaced(part, replacement.replace("#", "{index}")) }
    listing.parts["{index}"] = part
    listing.parts["NEW{index}"] = stocked(rng.below(9), 300)
    needs["{index}"] = 1 + rng.below(9)
    if has_kits {
      contents = List.filled_by(6, _ => "{rng.below(2000)}").join(" ")
      listing.parts["KIT{index}"] = stocked(9, 4000 + rng.below(1500), contents)
    }
  }

  expect find_set(Catalog(listing), needs, steps: 1_000_000, spare: 500_000) succeeds
}

test "a plan that runs out of steps takes its parts loose, and keeps to its days" {
  var (listing, needs) = shop.tangled_shop()
  listing.parts["P0"] = shop.orderable(stocked(0, 0), 300, days: 2)
  listing.parts["P0"].replaced_by.push(list("SLOW"))
  listing.parts["SLOW"] = shop.orderable(stocked(0, 0), 100, days: 9)
  catalog = Catalog(listing)

  within_days: Days? = each(none, 8, 9)
  expect summary(() => plan_order(catalog, needs, within_days, steps: 1_000_000))
    == if within_days == 9 { "731720.00 on day 9, unsure" } else { "731722.00 on day 2, unsure" }
}

test "with too few steps, a search does as well as a clerk who opens no kit, and tells no lies" {
  var rng = random.new(5), fallbacks = 0
  for _ in 0..5000 {
    var (clerk, needs) = model.random_lookup(edit rng)
    catalog = Catalog(clerk.listing) catch :circular(_) { continue }
    max_steps = rng.below(2) * rng.below(1000)
    best = clerk.best_score(needs)
    best_unopened = clerk.best_score(needs, opens_kits: false)

    found = find_set(catalog, needs, steps: max_steps) catch failure {
      expect best_unopened is none
      expect failure.parts == clerk.short_numbers(needs)
      expect if failure.code == :too_complex { failure.parts.is_empty() } else { best is none }
      continue
    }

    Found { set, is_sure: is_cheapest } = found
    score = model.score_of(catalog.listing, set)
    expect not is_cheapest or best == score
    if max_steps == 0 {
      expect not is_cheapest and set.picks.all(pick => pick.opened == 0) and best_unopened == score
      fallbacks += 1
    }
  }

  expect fallbacks > 200
}

fn can_be_had_as_listed(listing: Listing, needs: PartList, days: Int) -> Bool {
  needs.all((number, quantity) => {
    Part { stock, order, .. } = listing.parts[number]
    listing.fits(number, car)
      and ((stock?.on_hand else 0) >= quantity or (order is some(terms) and terms.days <= days))
  })
}

// The only kits of the shop's that a fallback may open are those that are left over from a pack.
fn opens_spare_kits(catalog: Catalog, plan: PartSet) -> Bool {
  kits = plan.sold().filter(pick => pick.opened > 0)
  for Pick { item, .. } in kits {
    expect plan.ordered().any(pick => pick.item.part == item.part)
    expect (catalog.listing.parts[item.part].order?.pack else 1) > 1
  }

  not kits.is_empty()
}

test "with too few steps, a plan does as well as a clerk who opens no kit, and tells no lies" {
  set_time_limit(120s)
  var rng = random.new(10), fallbacks = 0
  for _ in 0..10_000 {
    var (clerk, needs) = model.random_job(edit rng)
    catalog = Catalog(clerk.listing) catch :circular(_) { continue }
    within_days = model.random_wait(edit rng)
    max_steps = min(rng.below(4), 1) * rng.below(2000)
    spare_steps = if rng.below(2) == 0 { full_steps.spare } else { rng.below(300) }
    best = clerk.best_rating(needs, within_days)
    best_unopened = clerk.best_rating(needs, within_days, opens_kits: false)

    found = plan_order(
      catalog,
      needs,
      within_days,
      steps: max_steps,
      spare: spare_steps,
    ) catch failure {
      expect not can_be_had_as_listed(clerk.listing, needs, within_days else 365)
      expect spare_steps < full_steps.spare or best_unopened is none
      if failure.code == :too_complex { continue }

      obstacles = clerk.obstacles(needs, within_days)
      expect best is none and failure.reasons.all((number, why) => obstacles.get(number) == why)
      expect failure.reasons == obstacles or failure.message == "other parts may be short as well"
      continue
    }

    Found { set: plan, is_sure: is_best } = found
    rating = model.rating_of(catalog.listing, plan)
    expect plan.ready_in_days() <= (within_days else 365) and (not is_best or best == rating)
    if max_steps == 0 and spare_steps == full_steps.spare {
      expect not is_best
      if opens_spare_kits(catalog, plan) {
        expect best_unopened is some((day, score)) and rating.0 <= day and rating.1 <= score
      } else {
        expect best_unopened == rating
      }

      fallbacks += 1
    }
  }

  expect fallbacks > 100
}

test "a fallback costs what a clerk charges who opens only the customer's kits" {
  set_time_limit(120s)
  var rng = random.new(16), opened = 0
  for _ in 0..8000 {
    var (clerk, needs) = model.random_visit(edit rng)
    catalog = Catalog(clerk.listing) catch :circular(_) { continue }
    within_days = model.random_wait(edit rng)
    spare_steps = if rng.below(2) == 0 { full_steps.spare } else { rng.below(300) }
    best = clerk.best_rating(needs, within_days, opens_kits: false)

    found = plan_order(
      catalog,
      needs,
      within_days,
      clerk.have,
      steps: 0,
      spare: spare_steps,
    ) catch failure {
      expect not can_be_had_as_listed(clerk.listing, needs, within_days else 365)
      expect spare_steps < full_steps.spare or best is none
      obstacles = clerk.obstacles(needs, within_days)
      expect failure.reasons.all((number, why) => obstacles.get(number) == why)
      continue
    }

    expect not found.is_sure
    plan = found.set
    opens_spares = opens_spare_kits(catalog, plan)
    if spare_steps < full_steps.spare { continue }
    (day, score) = best else panic("the clerk has no plan")
    if opens_spares {
      expect plan.ready_in_days() <= day and plan.total().units <= score.cents
      continue
    }

    expect plan.ready_in_days() == day and plan.total().units == score.cents
    if plan.picks.any(pick => pick.opened > 0) { opened += 1 }
  }

  expect opened > 100
}

test "a long list that runs out of steps still opens the customer's kits, however many" {
  (listing, needs) = shop.tangled_shop()
  catalog = Catalog(listing)
  kits = list(List.filled_by(150, index => "K{index}*9").join(" "))
  max_steps = each(0, 1_000_000)
  expect summary(() => find_set(catalog, needs, have: kits, steps: max_steps)) == "0.00, unsure"
  expect summary(() => plan_order(catalog, needs, 9, have: kits, steps: max_steps))
    == "0.00, unsure"

  saved = listing.parts["K0"].contains.map((number, quantity) => {
    (listing.parts[number].stock else panic("it's stocked")).price * min(quantity, needs[number])
  })

  expect summary(() => find_set(catalog, needs, have: list("K0"), steps: max_steps))
    == "{731_720 - saved.sum()}, unsure"
}

// So many lines lead to one bolt that there are too few steps to follow them all.
fn shop_with_one_bolt() -> (Catalog, PartList) {
  var listing = Listing {}, needs = PartList()
  listing.parts["BOLT"] = stocked(5000, 1)
  for index in 0..2000 {
    listing.parts["{index}"] = replaced(stocked(9, 1000), "NEW{index} BOLT")
    listing.parts["NEW{index}"] = stocked(9, 300)
    needs["{index}"] = 1
  }

  listing.parts["KIT"] = stocked(0, 0, "NEW7 BOLT 8")
  (Catalog(listing), needs)
}

test "a list that's taken as listed is still followed to what the customer brought" {
  (catalog, needs) = shop_with_one_bolt()
  (have, total) = each(("NEW7 BOLT", "19990.00"), ("KIT 9", "19970.00"), ("BOLT", "20000.00"))
  expect summary(() => find_set(catalog, needs, list(have), steps: 0, spare: 500_000))
    == "{total}, unsure"
  expect summary(() => plan_order(catalog, needs, 9, list(have), steps: 0, spare: 500_000))
    == "{total}, unsure"
}

test "if following to the customer's parts takes too long, their own numbers and kits still count" {
  (catalog, needs) = shop_with_one_bolt()
  have = list("KIT 9 BOLT*2000 " + List.filled_by(2000, index => "NEW{index}").join(" "))
  expect summary(() => find_set(catalog, needs, have, steps: 0, spare: 500_000))
    == "19980.00, unsure"
}

// Parts and a list for them, on which a search settles, or else falls back.
fn hard_job(kind: Int) -> (Listing, PartList) {
  if kind == 0 { return (shop.plugs(), list("S*61")) }
  if kind == 1 { return (shop.clips(), list("C0*1234")) }
  shop.tangled_shop()
}

test "wherever they're listed among hard lines, easy lines cost what the clerk charges for them" {
  set_time_limit(120s)
  var rng = random.new(22), compared = 0
  for _ in 0..700 {
    var (clerk, easy) = model.random_visit(edit rng)
    _ = Catalog(clerk.listing) catch :circular(_) { continue }
    kind = rng.below(3)
    var (listing, hard) = hard_job(kind)
    days: Days = if kind == 1 { 3 + rng.below(3) } else { rng.below(2) * rng.below(6) }
    best = clerk.best_score(easy, within_days: days) else continue

    for number, part in clerk.listing.parts { listing.parts[number] = part }
    catalog = Catalog(listing)
    var lines = hard.entry_list() + easy.entry_list()
    rng.shuffle(edit lines)
    needs = Map.of(lines, line => (line.key, line.value))
    found = if days == 0 {
      find_set(catalog, needs, clerk.have, steps: 300_000)
    } else {
      plan_order(catalog, needs, days, clerk.have, steps: 300_000)
    }

    expect not found.is_sure
    picks = found.set.picks.filter(pick => clerk.listing.parts.has(pick.item.part))
    expect PartSet { picks, swaps: [] }.total().units == best.cents
    compared += 1
  }

  expect compared > 100
}

test "however few the steps, a car on the lift gets the set that find_set would give" {
  var rng = random.new(11), sets_found = 0
  for _ in 0..10_000 {
    (clerk, needs) = model.random_job(edit rng)
    catalog = Catalog(clerk.listing) catch :circular(_) { continue }
    (max_steps, spare_steps) = (rng.below(500), rng.below(200))
    found = find_set(catalog, needs, steps: max_steps, spare: spare_steps) catch _ { continue }
    expect plan_order(catalog, needs, none, steps: max_steps, spare: spare_steps) == found
    sets_found += 1
  }

  expect sets_found > 300
}

// Each kit and each part is replaced by the next. The kits cost less in pairs that take two days.
fn shop_with_successive_kits(count: Size) -> Catalog {
  var listing = Listing {}
  listing.parts["G"] = stocked(1, 300)
  for index in 0..count {
    var kit = shop.orderable(
      stocked(1, 5000 + 100 * index, "P{index} G"),
      4000 + 100 * index,
      days: 2,
      pack: 2,
    )
    var part = stocked(0, 0)
    if index < count - 1 {
      kit = replaced(kit, "K{index + 1}")
      part = replaced(part, "P{index + 1}")
    }

    listing.parts["K{index}"] = kit
    listing.parts["P{index}"] = part
  }

  Catalog(listing)
}

test "under a long run of kits, a customer who can wait pays no more than the shelf's set" {
  set_time_limit(120s)
  (catalog, needs) = (shop_with_successive_kits(each(40, 80)), list("K0*3 P0 G*2"))
  expect summary(() => find_set(catalog, needs, steps: prompt_steps)) == "209.00, best"
  Found { set: plan, is_sure: is_best } = plan_order(catalog, needs, 30, steps: prompt_steps)
  expect plan.total() <= 209.00 and (not is_best or plan.total() == 163.00)
}

test "under many large kits, a plan that settles costs no more than the shelf's set" {
  set_time_limit(120s)
  var (listing, needs) = shop.tangled_shop(50, adds_repeats: false)
  for index in 0..50 {
    days = [1, 2, 3, 5, 10][index % 5]
    for (number, pack) in [("P{index}", 1 + 3 * (index % 2)), ("K{index}", 1)] {
      edit part = listing.parts[number]
      part = shop.orderable(part, (part.stock else panic("it's stocked")).price.units, days, pack)
    }

    if index % 3 == 0 { listing.parts["P{index}"].stock = none }
  }

  catalog = Catalog(listing)
  set = find_set(catalog, needs).set
  plan = plan_order(catalog, needs, 2).set
  expect set.total() == 270860.00 and plan.total() <= set.total()
}

test "however few the steps, being willing to wait never costs more than the shelf's set" {
  set_time_limit(120s)
  var rng = random.new(24), compared = 0
  for _ in 0..6000 {
    (listing, needs) = model.random_long_job(edit rng)
    catalog = Catalog(listing)
    have = if rng.below(2) == 0 {
      model.random_list(edit rng, listing.parts.size, 6)
    } else {
      PartList()
    }

    (max_steps, spare_steps) = (rng.below(1 << rng.below(15)), rng.below(2000))
    found = find_set(catalog, needs, have, steps: max_steps, spare: spare_steps) catch _ {
      continue
    }

    set = found.set
    for within_days in [0, 1 + rng.below(model.longest_wait)] {
      plan = plan_order(catalog, needs, within_days, have, steps: max_steps, spare: spare_steps).set
      expect plan.total() <= set.total()
    }

    compared += 1
  }

  expect compared > 500
}
