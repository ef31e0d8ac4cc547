import random
import tasks
import ./calls { Failure }
import ./catalog { Catalog }
import ./listing { Listing, Part, PartList }
import ./model
import ./shop { Found, find_set, list, plan_order, replaced, stocked }
import ./words { summary }

test "a search that has no steps left to find every shortage says that there may be others" {
  catalog = shop.catalog([("A", stocked(1, 100)), ("B", stocked(1, 100)), ("C", stocked(1, 100))])

  // The longer list is split, which leaves it enough steps to blame its first line.
  (needs, all, first) = each(("A*2 B C*2", "A, C", "A"), ("A*2", "A", ""))
  var outcomes = List.filled_by(400, steps => {
    summary(() => find_set(catalog, list(needs), steps: steps, spare: 0), :full)
  })

  outcomes.reverse()
  outcomes.dedup()
  expect outcomes == [
    "no_complete_set [{all}] the shelf has too little that fits for these",
    "no_complete_set [{first}] other parts may be short as well",
    "too_complex [] there are too many choices, so ask for fewer parts",
  ]
}

test "looking through kits that don't fit uses up steps too" {
  var listing = Listing {}, needs = list("MISSING")
  listing.parts["MISSING"] = stocked(0, 1)
  listing.parts["BOLT"] = stocked(999, 1)
  for index in 0..500 {
    listing.parts["OLD{index}"] = replaced(stocked(0, 1), "BOLT")
    listing.parts["KIT{index}"] = shop.for_another_engine(stocked(1, 1, "BOLT"))
    needs["OLD{index}"] = 1
  }

  // To try each number alone takes 250,000 looks at a kit.
  expect find_set(Catalog(listing), needs, steps: 200_000, spare: 40_000) fails Failure {
    code: :no_complete_set,
    message: "other parts may be short as well",
    parts: ["MISSING"],
    reasons: _,
  }
}

type Link = replacement | interchange

// However 10,000 numbers are tied together, two million steps are worth far less than the limit
// here.
test "a search's steps limit its time, and an unstocked number is named wherever it's listed" {
  (link, is_chain) = (each(Link.all), each(true, false))
  (on_hand, contents) = (each(0, 1), each("", "BOLT"))
  missing = ["FIRST", "MIDDLE", "LAST"]

  var listing = Listing {}, needs = list("FIRST")
  for number in missing { listing.parts[number] = stocked(0, 1) }
  listing.parts["BOLT"] = stocked(1, 1)
  listing.parts["0"] = stocked(1, 1, contents)
  for index in 1..10_000 {
    var part = stocked(on_hand, 1, contents)
    next = "{if is_chain { index - 1 } else { 0 }}"
    match link {
      :replacement => part.replaced_by.push(list(next))
      :interchange => part.interchanges_with.push(next)
    }

    listing.parts["{index}"] = part
    needs["{index}"] = 1
    if index == 5000 { needs["MIDDLE"] = 1 }
  }

  needs["LAST"] = 1
  catalog = Catalog(listing)
  limits = tasks.Limits { cpu: :total(2s) }
  expect tasks.isolated(
    limits: limits,
    () => summary(() => find_set(catalog, needs, steps: 1_000_000, spare: 1_000_000)),
  ) == "no_complete_set [FIRST, MIDDLE, LAST]"
}

test "a long list that runs out of steps still names a number that's short by itself" {
  var (listing, needs) = shop.tangled_shop()
  listing.parts["OLD"] = replaced(replaced(stocked(0, 0), "A*2 P0"), "C*2 P0")
  for number in ["A", "C"] { listing.parts[number] = stocked(1, 500) }
  needs["OLD"] = 1
  catalog = Catalog(listing)
  expect summary(() => find_set(catalog, needs, steps: 1_000_000)) == "no_complete_set [OLD]"
}

test "a number that's been seen to be short isn't lost to a long look at another" {
  var listing = Listing {}, needs = PartList()
  listing.parts["HUB"] = stocked(1, 1)
  for index in 0..10_000 {
    listing.parts["{index}"] = Part { ..stocked(1, 1), interchanges_with: ["HUB"] }
    needs["{index}"] = 1
  }

  listing.parts["MISSING"] = stocked(0, 1)
  needs["MISSING"] = 1
  catalog = Catalog(listing)

  // Any one of the others alone is too large to search.
  limits = tasks.Limits { memory: 256 << 20 }
  expect tasks.isolated(
    limits: limits,
    () => summary(() => find_set(catalog, needs, steps: 1_000_000)),
  ) == "no_complete_set [MISSING]"
}

test "when there's no plan, the numbers to blame and their reasons are the clerk's" {
  set_time_limit(120s)
  var rng = random.new(9), counts = Map<Obstacle, Int>()
  for _ in 0..8000 {
    var (clerk, needs) = model.random_job(edit rng)
    catalog = Catalog(clerk.listing) catch :circular(_) { continue }
    within_days = model.random_wait(edit rng)
    _ = plan_order(catalog, needs, within_days) catch failure {
      expected = clerk.obstacles(needs, within_days)
      expect failure.code == :no_plan
      expect failure.parts == expected.keys() and failure.reasons == expected
      for _, obstacle in expected { counts.increment(obstacle) }
    }
  }

  expect Obstacle.all.all(obstacle => counts[obstacle] > 100)
}

test "a part that fits is only unavailable, though it would take more than any shelf could hold" {
  var listing = Listing {}
  for link in 0..10 {
    listing.parts["{link}"] = replaced(Part { name: "gone" }, "{link + 1}*9999")
  }

  listing.parts["10"] = shop.orderable(stocked(0, 0), 1, days: 1)
  catalog = Catalog(listing)
  expect summary(() => plan_order(catalog, list("0"), 0)) == "no_plan [0 unavailable]"
}

test "with few steps, a number is blamed only once its reason is known" {
  catalog = shop.catalog([
    ("A", shop.orderable(stocked(0, 0), 100, days: 9)),
    ("B", replaced(stocked(0, 0), "A")),
  ])

  var outcomes = List.filled_by(400, spare_steps => {
    summary(() => plan_order(catalog, list("A B"), 8, steps: 0, spare: spare_steps), :full)
  })

  outcomes.dedup()
  expect outcomes == [
    "too_complex [] there are too many choices, so ask for fewer parts",
    "no_plan [] other parts may be short as well",
    "no_plan [A too_late] other parts may be short as well",
    "no_plan [A too_late, B too_late] too little that fits can be pulled or ordered in time for these",
  ]
}

test "with the customer's own parts, a set, or the numbers to blame and why, are the clerk's" {
  set_time_limit(120s)
  var rng = random.new(14), excused = 0
  for _ in 0..8000 {
    var (clerk, needs) = model.random_visit(edit rng)
    catalog = Catalog(clerk.listing) catch :circular(_) { continue }
    within_days = model.random_wait(edit rng)
    _ = plan_order(catalog, needs, within_days, clerk.have) catch failure {
      expect failure.code == :no_plan and failure.reasons == clerk.obstacles(needs, within_days)
    }

    found = find_set(catalog, needs, clerk.have) catch failure {
      expect failure.code == :no_complete_set and clerk.best_score(needs) is none
      expect failure.parts == clerk.short_numbers(needs)
      clerk.have = PartList()
      if failure.parts != clerk.short_numbers(needs) { excused += 1 }
      continue
    }

    Found { set, is_sure: is_cheapest } = found
    expect is_cheapest and clerk.best_score(needs) == model.score_of(catalog.listing, set)
  }

  expect excused > 100
}
