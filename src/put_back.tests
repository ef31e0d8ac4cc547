import random
import ./catalog { Catalog }
import ./effort { Effort }
import ./model
import ./planning
import ./shop { Found, find_set, list, plan_order, prompt_steps, replaced, stocked }
import ./words { price, summary }

test "a fallback opens the rest of a pack of kits, rather than sell what's in them" {
  catalog = shop.catalog([
    ("A", stocked(9, 500)),
    ("KIT", shop.orderable(stocked(0, 0, "A B"), 100, 1, pack: 2)),
    ("B", stocked(0, 0)),
  ])
  expect summary(() => plan_order(catalog, list("KIT A*2"), 9, steps: 0)) == "7.00 on day 1, unsure"
}

test "the last resort still opens the customer's kits" {
  catalog = shop.catalog([("PLUG", stocked(9, 300)), ("PACK", stocked(0, 0, "PLUG*4"))])
  expect summary(
    () => find_set(catalog, list("PLUG*7"), have: list("PACK"), steps: 0, spare: 0),
    :full,
  ) == "PLUG*3 own PACK*1 for 9.00, unsure"
}

test "a hard line of plugs doesn't have the customer pay for a part that's in their kit" {
  set_time_limit(120s)
  catalog = shop.catalog(
    [
      ("OLD", replaced(stocked(0, 0, "A G"), "NEW")),
      ("NEW", stocked(0, 0, "A B")),
      ("A", stocked(5, 6000)),
      ("B", stocked(0, 0)),
      ("G", stocked(0, 0)),
    ],
    added_to: shop.plugs(),
  )
  needs =
    list(each("S*61 OLD A", "S*61 A OLD", "OLD S*61 A", "A S*61 OLD", "OLD A S*61", "A OLD S*61"))
  have = list("OLD*2")
  set = find_set(catalog, needs, have, steps: prompt_steps / 4).set
  plan = plan_order(catalog, needs, each(none, some(30)), have, steps: prompt_steps / 4).set
  for found in [set, plan] {
    expect price(found) == "310.00" and found.used() == Map.of_pairs([("OLD", 2)])
  }
}

test "a hard line of clips doesn't have the customer order a pack and pull a kit too" {
  set_time_limit(120s)
  catalog = shop.catalog(
    [("B", shop.orderable(stocked(0, 0), 800, days: 2, pack: 10)), ("K", stocked(2, 3400, "B*4"))],
    added_to: shop.clips(),
  )
  needs = list(each("C0*1234 B*5", "B*5 C0*1234"))
  plan = plan_order(catalog, needs, each(none, some(7)), steps: prompt_steps).set
  expect plan.total() == 688.00 and plan.ordered().sum(pick => pick.quantity) == 1240
  expect plan.pulled().map(pick => "{pick.item.part}*{pick.quantity}") == ["K*2"]
}

test "with too few steps, a plan uses the customer's parts before the shop's, and tells no lies" {
  set_time_limit(120s)
  var rng = random.new(15), settled = 0
  for _ in 0..12_000 {
    var (clerk, needs) = model.random_visit(edit rng)
    catalog = Catalog(clerk.listing) catch :circular(_) { continue }
    within_days = model.random_wait(edit rng)
    var effort = Effort(1_000_000, reserve: 1_000_000 - rng.below(2000))
    found = planning.best_plan(shop.lookup(catalog, needs, clerk.have, within_days), edit effort)
    best = clerk.best_rating(needs, within_days)
    expect (found is none) == (best is none)
    plan = found else continue
    expect effort.was_cut_short or best == model.rating_of(catalog.listing, plan)
    expect not clerk.could_put_back(
      needs,
      extras(shop.lookup(catalog, needs, clerk.have, within_days), plan),
    )
    if effort.was_cut_short { settled += 1 }
  }

  expect settled > 100
}

test "however few the steps, nothing that's sold could simply be put back" {
  set_time_limit(120s)
  var rng = random.new(23), unsure = 0
  for _ in 0..20_000 {
    var (clerk, needs) = match rng.below(3) {
      0 => model.random_job(edit rng)
      1 => model.random_visit(edit rng)
      else => model.random_kit_job(edit rng)
    }

    catalog = Catalog(clerk.listing) catch :circular(_) { continue }
    (steps, spare_steps) = (rng.below(3000), rng.below(1000))
    found = (if rng.below(4) == 0 {
      find_set(catalog, needs, clerk.have, steps: steps, spare: spare_steps)
    } else {
      plan_order(
        catalog,
        needs,
        model.random_wait(edit rng),
        clerk.have,
        steps: steps,
        spare: spare_steps,
      )
    }) catch _ {
      continue
    }

    Found { set, is_sure } = found
    expect not clerk.could_put_back(needs, set)
    if not is_sure { unsure += 1 }
  }

  expect unsure > 1000
}
