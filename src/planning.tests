import random
import ./catalog { Catalog }
import ./listing { Listing, PartList }
import ./model
import ./shop { list, orderable, replaced, stocked }
import ./words { price, summary }

// The best plan, which a search has to be sure of in a hundredth of a call's steps.
fn sure_plan(catalog: Catalog, needs: PartList, within_days: Days?) -> PartSet? {
  var effort = Effort(1_000_000)
  plan = best_plan(shop.lookup(catalog, needs, Map(), within_days), edit effort)
  expect not effort.was_cut_short
  plan
}

test "a new kit isn't made up from an old kit's part and an ordered one" {
  catalog = shop.catalog([
    ("A", stocked(0, 0)),
    ("G", stocked(0, 0)),
    ("B", orderable(stocked(0, 0), 200, days: 1)),
    ("OLD", replaced(stocked(1, 1000, "A G"), "NEW")),
    ("NEW", orderable(stocked(0, 0, "A B"), 5000, days: 4)),
  ])
  expect price(sure_plan(catalog, list("NEW G"), none)) == "60.00 on day 4"
  expect price(sure_plan(catalog, list("NEW G"), 3)) == "none"
  expect summary(() => shop.plan_order(catalog, list("NEW G"), 3)) == "no_plan [NEW too_late]"
}

test "a list with a different wait for each day of the year takes few steps" {
  var listing = Listing {}, needs = PartList()
  for days in 1..=365 {
    listing.parts["W{days}"] = replaced(stocked(0, 0), "P{days}")
    listing.parts["P{days}"] = orderable(stocked(0, 0), 1000, days)
    needs["W{days}"] = 1
  }

  catalog = Catalog(listing)
  expect price(sure_plan(catalog, needs, none)) == "3650.00 on day 365"
  expect price(sure_plan(catalog, needs, 365)) == "3650.00 on day 365"
  expect price(sure_plan(catalog, needs, 364)) == "none"
  expect summary(() => shop.plan_order(catalog, needs, 364)) == "no_plan [W365 too_late]"
}

test "of two plans at one price, the sooner wins, though it orders more items" {
  catalog = shop.catalog([
    ("OLD", replaced(orderable(stocked(0, 0), 1000, days: 9), "NEW")),
    ("NEW", orderable(stocked(0, 0), 100, days: 2, pack: 10)),
  ])
  expect price(sure_plan(catalog, list("OLD"), 30)) == "10.00 on day 2"
}

test "two lines that share only an old kit's replacement are planned together" {
  catalog = shop.catalog([
    ("G", orderable(stocked(0, 0), 1000, days: 6)),
    ("B", orderable(stocked(0, 0), 200, days: 1)),
    ("OLD", replaced(stocked(1, 1000, "G"), "NEW")),
    ("NEW", stocked(0, 0, "B")),
  ])
  within_days: Days? = each(none, 30)
  expect price(sure_plan(catalog, list("NEW G"), within_days)) == "12.00 on day 6"
}

test "an old kit that one line keeps shut isn't counted on for another" {
  catalog = shop.catalog([
    ("G", orderable(stocked(0, 0), 1000, days: 6)),
    ("NEW", orderable(stocked(0, 0), 200, days: 1)),
    ("OLD", replaced(stocked(1, 1000, "G NEW"), "NEW")),
  ])
  within_days: Days? = each(none, 30)
  expect price(sure_plan(catalog, list("NEW G"), within_days)) == "12.00 on day 6"
}

test "a plan is as good as the best that the clerk finds by trying every day" {
  set_time_limit(120s)
  var rng = random.new(8), orders = 0
  for _ in 0..8000 {
    var (clerk, needs) = model.random_job(edit rng)
    catalog = Catalog(clerk.listing) catch :circular(_) { continue }
    within_days = model.random_wait(edit rng)
    var effort = Effort(1_000_000)
    found = best_plan(shop.lookup(catalog, needs, Map(), within_days), edit effort)
    expect not effort.was_cut_short
    expect found.map(plan => model.rating_of(catalog.listing, plan))
      == clerk.best_rating(needs, within_days)
    if found is some(plan) and plan.ready_in_days() > 0 { orders += 1 }
  }

  expect orders > 700
}

test "planning a list in portions finds what searching all of it on every day does" {
  set_time_limit(120s)
  var rng = random.new(12), orders = 0
  for _ in 0..4000 {
    (listing, needs) = model.random_long_job(edit rng)
    within_days = model.random_wait(edit rng)
    catalog = Catalog(listing)
    var effort = Effort(100_000_000), sets = List<PartSet>()
    for day in 0..=(within_days else model.longest_wait) {
      sets.push(
        sourcing.cheapest_set(shop.lookup(catalog, needs, Map(), day), edit effort) else continue
      )
    }

    best = if within_days is none { sets.first() } else { sets.min_by(set => set.total()) }
    found = best_plan(shop.lookup(catalog, needs, Map(), within_days), edit effort)
    expect found.map(plan => model.rating_of(catalog.listing, plan))
      == best.map(plan => model.rating_of(catalog.listing, plan))
    if found is some(plan) and plan.ready_in_days() > 0 { orders += 1 }
  }

  expect orders > 700
}

test "with the customer's own parts, a plan is as good as the clerk's best" {
  set_time_limit(120s)
  var rng = random.new(13), uses = 0
  for _ in 0..12_000 {
    var (clerk, needs) = model.random_visit(edit rng)
    catalog = Catalog(clerk.listing) catch :circular(_) { continue }
    within_days = model.random_wait(edit rng)
    var effort = Effort(1_000_000)
    found = best_plan(shop.lookup(catalog, needs, clerk.have, within_days), edit effort)
    expect not effort.was_cut_short
    expect found.map(plan => model.rating_of(catalog.listing, plan))
      == clerk.best_rating(needs, within_days)
    if found is some(plan) and not plan.used().is_empty() { uses += 1 }
  }

  expect uses > 1000
}

test "on longer lists, bringing parts never makes a plan dearer, or leaves a job without one" {
  set_time_limit(120s)
  var rng = random.new(18), savings = 0
  for _ in 0..2000 {
    (listing, needs) = model.random_long_job(edit rng)
    have = model.random_list(edit rng, listing.parts.size, 6)
    catalog = Catalog(listing)
    var effort = Effort(100_000_000), sets = List<PartSet>()
    for day in 0..=model.longest_wait {
      sets.push(
        sourcing.cheapest_set(shop.lookup(catalog, needs, have, day), edit effort) else continue
      )
    }

    found = best_plan(shop.lookup(catalog, needs, have, model.longest_wait), edit effort)
    expect found.map(plan => model.rating_of(catalog.listing, plan))
      == sets.min_by(set => set.total()).map(plan => model.rating_of(catalog.listing, plan))

    without =
      best_plan(shop.lookup(catalog, needs, Map(), model.longest_wait), edit effort) else continue
    expect found is some(plan) and plan.total() <= without.total()
    if found?.total() != without.total() { savings += 1 }
  }

  expect savings > 200
}
