import random
import ./calls { full_steps }
import ./catalog { Catalog }
import ./listing { Part }
import ./model
import ./shop { car, find_set, list, plan_order, replaced, stocked }
import ./words { summary }

// K holds P and G, and is replaced by P2 and G.
fn shop_with_revised_kit(kits_on_hand: Int) -> Catalog {
  shop.catalog([
    ("K", replaced(stocked(kits_on_hand, 4000, "P G"), "P2 G")),
    ("P", stocked(9, 6000)),
    ("P2", stocked(9, 7000)),
    ("G", stocked(9, 500)),
  ])
}

test "the customer's old kit is opened for a part of its own that replaced it" {
  catalog = shop_with_revised_kit(each(0, 9))
  (needs, expected) = each(
    ("P G", "own K*1 for 0.00, best"),
    ("G", "own K*1 for 0.00, best"),
    ("P2 G", "P2*1 own K*1 for 70.00, best"),
    ("P2", "P2*1 for 70.00, best"),
    ("P*2 G*2", "G*1 P*1 own K*1 for 65.00, best"),
  )
  expect summary(() => find_set(catalog, list(needs), have: list("K")), :full) == expected
  expect summary(() => plan_order(catalog, list(needs), 9, have: list("K")), :full) == expected
}

test "the shop's old kit stays shut for a part of its own that replaced it" {
  catalog = shop_with_revised_kit(9)
  expect summary(() => find_set(catalog, list("P G")), :full) == "G*1 P*1 for 65.00, best"
}

test "the customer's old kit stays shut for a number that only interchanges with a part in it" {
  catalog = shop.catalog([
    ("K", replaced(stocked(0, 0, "P G"), "P2 G")),
    ("P", stocked(1, 6000)),
    ("P2", stocked(1, 7000)),
    ("G", stocked(1, 500)),
    ("T", Part { ..stocked(1, 600), interchanges_with: ["G"] }),
  ])
  expect summary(() => find_set(catalog, list("T"), have: list("K")), :full) == "G*1 for 5.00, best"
  expect summary(() => find_set(catalog, list("T P"), have: list("K")), :full)
    == "own K*1 for 0.00, best"
}

test "the customer's old kit stays shut for a kit that replaced it" {
  catalog = shop.catalog([
    ("OLD", replaced(stocked(0, 0, "A G"), "NEW")),
    ("NEW", stocked(0, 0, "A B")),
    ("A", stocked(5, 6000)),
    ("B", stocked(5, 800)),
    ("G", stocked(0, 0)),
  ])
  expect summary(() => find_set(catalog, list("NEW"), have: list("OLD")), :full)
    == "A*1 B*1 for 68.00, best"
}

test "whatever has replaced the customer's kit, any of what's in it costs nothing" {
  var rng = random.new(19), boxes = 0
  for _ in 0..5000 {
    (clerk, _) = model.random_lookup(edit rng)
    catalog = Catalog(clerk.listing) catch :circular(_) { continue }
    for kit, part in clerk.listing.parts {
      needs = part.contains.filter((_, _) => rng.below(3) > 0)
      if needs.is_empty() or not clerk.listing.fits(kit, car) { continue }
      max_steps = rng.below(2) * full_steps.search
      expect summary(() => find_set(catalog, needs, have: list(kit), steps: max_steps))
        .starts_with("0.00,")
      boxes += 1
    }
  }

  expect boxes > 1000
}
