import ./effort { Effort }
import ./listing { Part }
import ./lookup { Lookup, Scope }
import ./part_set { PartSet }
import ./shop { find_set, list, replaced, stocked }
import ./sourcing
import ./words { price, summary }

test "a search that settles still doesn't sell what the customer brought" {
  plugs = shop.catalog([("PLUG", stocked(6, 300)), ("PACK", stocked(9, 800, "PLUG*4"))])

  var outcomes = List.filled_by(400, max_steps => {
    summary(() => find_set(plugs, list("PLUG*7"), have: list("PACK*2"), steps: max_steps, spare: 0))
  })

  outcomes.dedup()
  expect outcomes == ["too_complex []", "0.00, unsure", "0.00, best"]
}

// The set of a search that settles for its first answer.
fn hurried_set(parts: [(Str, Part)], needs: Str, have: Str, scope: Scope) -> PartSet? {
  catalog = shop.catalog(parts)
  var effort = Effort.hurried(1_000_000)
  sourcing.cheapest_set(
    Lookup { ..shop.lookup(catalog, list(needs), list(have), 9), scope },
    edit effort,
  )
}

test "a search that settles doesn't sell or order an old kit that the customer brought" {
  kit = each(stocked(1, 800, "A B"), shop.orderable(stocked(0, 0, "A B"), 600, days: 1, pack: 3))
  parts = [
    ("A", shop.orderable(stocked(1, 400), 500, days: 3, pack: 3)),
    ("B", shop.orderable(stocked(0, 0), 1000, days: 1)),
    ("OLD", replaced(kit, "B*2")),
  ]
  expect price(hurried_set(parts, "A OLD", "OLD A B", each(Scope.any_set, Scope.kits_shut)))
    == "0.00"
}

test "a search that settles doesn't keep a part that it bought for a substitution that it dropped" {
  parts = [
    ("A", stocked(0, 0)),
    ("B", replaced(stocked(0, 0), "BOX")),
    ("C", stocked(2, 3)),
    ("D", stocked(2, 11)),
    ("KIT", replaced(stocked(2, 19, "A C B*2"), "D")),
    ("OWN", replaced(stocked(0, 0, "D"), "B")),
    ("BOX", replaced(stocked(1, 15, "A C*2"), "C")),
  ]
  expect price(hurried_set(parts, "KIT D*2", "OWN A*2", :any_set)) == "0.22"
}

test "a search that settles doesn't sell an old kit to keep whole, when the customer brought two" {
  parts = [
    ("A", stocked(0, 0)),
    ("B", stocked(1, 11)),
    ("C", stocked(3, 8)),
    ("OLD", replaced(stocked(1, 8, "A*2 B C*2"), "C")),
    ("OLDER", replaced(stocked(0, 0), "OLD")),
  ]
  expect price(hurried_set(parts, "A OLDER", "OLD*2", each(Scope.any_set, Scope.kits_shut)))
    == "0.00"
}
