// Tests of parts that are now sold in a kit, and are followed to what stands for that kit.
import random
import ./catalog { Catalog }
import ./listing { Part }
import ./model
import ./shop { find_set, list, plan_order, replaced, stocked }
import ./words { agreed_summary, summary }

// P is now sold in K, which is replaced by K2. Only K2 is on the shelf, unless `changes` say so.
fn shop_with_new_kit(changes: [(Str, Part)] = []) -> Catalog {
  usual = shop.catalog([
    ("P", replaced(stocked(0, 0), "K")),
    ("P2", stocked(0, 0)),
    ("G", stocked(0, 0)),
    ("K", replaced(stocked(0, 0, "P G"), "K2")),
    ("K2", stocked(1, 7000, "P2 G")),
  ])
  shop.catalog(changes, added_to: usual.listing)
}

test "a part that's now sold in a kit is followed to that kit's replacement" {
  catalog = shop_with_new_kit()
  expect agreed_summary(catalog, list("P"), each(none, some(30))) == "70.00, best"
  expect summary(() => find_set(catalog, list("P"), have: list("K2")), :full)
    == "own K2*1 for 0.00, best"

  set = find_set(catalog, list("P")).set
  steps = set.swaps.map(swap => "{swap.substitution.part} {swap.substitution.by.keys().join(" ")}")
  expect steps == ["P K", "K K2"]
}

test "all that stands for a part's own kit counts for that one part" {
  expect agreed_summary(shop_with_new_kit(), list("P*2")) == "no_complete_set [P]"
  expect agreed_summary(shop_with_new_kit([("G", stocked(9, 500))]), list("P G")) == "75.00, best"
}

test "a part is followed to an interchange of its own kit, and through any number of kits" {
  twin = Part { ..stocked(0, 0, "P G"), interchanges_with: ["K2"] }
  expect agreed_summary(shop_with_new_kit([("K", twin)]), list("P")) == "70.00, best"

  changes = [("K2", replaced(stocked(0, 0, "P G*2"), "K3")), ("K3", stocked(1, 8000, "P2 G"))]
  expect agreed_summary(shop_with_new_kit(changes), list("P")) == "80.00, best"
}

test "a part's own kit is opened for it, though that kit has been replaced" {
  catalog = shop_with_new_kit([("K", replaced(stocked(1, 6000, "P G"), "K2"))])
  expect agreed_summary(catalog, list("P G")) == "60.00, best"
  expect agreed_summary(catalog, list("P*2")) == "130.00, best"
}

test "a part is followed to its own kit's replacement that comes in packs" {
  catalog = shop_with_new_kit([("K2", shop.orderable(stocked(0, 0, "P2 G"), 5500, 4, pack: 2))])
  expect summary(() => plan_order(catalog, list(each("P", "P G")), none), :full)
    == "K2*2 for 110.00 on day 4, best"
  expect summary(() => plan_order(catalog, list("P*3"), none), :full)
    == "K2*4 for 220.00 on day 4, best"
  expect summary(() => plan_order(catalog, list("P"), 3)) == "no_plan [P too_late]"
}

test "a catalog loads though the replacement of a part's own kit leads back to the part" {
  expect agreed_summary(shop_with_new_kit([("K2", stocked(1, 7000, "P G*2"))]), list("P"))
    == "70.00, best"

  changes = [("K", replaced(stocked(9, 100, "P G"), "P G")), ("P", replaced(stocked(9, 5000), "K"))]
  expect agreed_summary(shop_with_new_kit(changes), list("P")) == "50.00, best"
}

test "the kit that replaced a part's own kit doesn't lead back to it, and nor does its new part" {
  catalog = shop_with_new_kit([
    ("P", replaced(stocked(9, 5000), "K")),
    ("G", stocked(9, 500)),
    ("K", replaced(stocked(9, 6000, "P G"), "K2")),
    ("K2", stocked(0, 0, "P2 G")),
  ])
  expect agreed_summary(catalog, list("K2")) == "no_complete_set [K2]"
  expect agreed_summary(catalog, list("P2")) == "no_complete_set [P2]"
}

test "a part's own kit that has to stay shut is sold whole for it only by way of an interchange" {
  catalog = shop.catalog([
    ("K", replaced(stocked(1, 4000, "P G"), "P2 G")),
    ("P", replaced(stocked(1, 6000), "K")),
    ("P2", stocked(1, 7000)),
    ("G", stocked(1, 500)),
  ])
  expect summary(() => find_set(catalog, list("P")), :full) == "K*1 for 40.00, best"
  expect summary(() => find_set(catalog, list("P G")), :full) == "G*1 P*1 for 65.00, best"

  with_twin = shop.catalog(
    [("KX", Part { ..stocked(0, 0), interchanges_with: ["K"] })],
    added_to: catalog.listing,
  )
  expect summary(() => find_set(with_twin, list("P G")), :full) == "G*1 K*1 for 45.00, best"
}

test "where parts are now sold in kits, a plan or the reasons for none are the clerk's" {
  set_time_limit(120s)
  var rng = random.new(20), followed = 0
  for _ in 0..8000 {
    var (clerk, needs) = model.random_kit_job(edit rng)
    catalog = Catalog(clerk.listing) catch :circular(_) { continue }
    within_days = model.random_wait(edit rng)
    best = clerk.best_rating(needs, within_days)
    found = plan_order(catalog, needs, within_days, clerk.have) catch failure {
      expect best is none and failure.reasons == clerk.obstacles(needs, within_days)
      continue
    }

    expect found.is_sure
    plan = found.set
    expect best == model.rating_of(catalog.listing, plan)
    is_followed = plan.swaps.any(swap => {
      swap.substitution.by.any((kit, _) => catalog.kits_with(swap.substitution.part).has(kit))
    })

    if is_followed { followed += 1 }
  }

  expect followed > 100
}
