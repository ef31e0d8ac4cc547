import ./listing { Listing, Part, PartList }
import ./shop { cheapest, for_another_engine, for_later_builds, list, replaced, stocked }
import ./words { items, price }

fn set_for(needs: Str, parts: [(Str, Part)], have: Str = "") -> PartSet? {
  cheapest(shop.catalog(parts), list(needs), have: list(have))
}

fn gone() -> Part { Part { name: "no longer made" } }

test "a number is followed through three replacements, to a pump and an adapter" {
  expect items(set_for("A*2", [
    ("A", replaced(gone(), "B")),
    ("B", replaced(gone(), "C")),
    ("C", replaced(gone(), "PUMP ADAPTER")),
    ("PUMP", stocked(5, 6400)),
    ("ADAPTER", stocked(5, 1100)),
  ])) == "ADAPTER*2 PUMP*2"
}

test "a pump isn't offered without its adapter" {
  adapter = each(stocked(0, 1), for_another_engine(stocked(1, 1)), for_later_builds(stocked(1, 1)))
  old_pump = replaced(gone(), "PUMP ADAPTER")
  expect set_for("OLD", [("OLD", old_pump), ("PUMP", stocked(1, 1)), ("ADAPTER", adapter)]) is none
}

test "an old part is sold for its own number, and never for the new one" {
  parts = [("OLD", replaced(stocked(5, 100), "NEW")), ("NEW", stocked(2, 900))]
  expect items(set_for("OLD*6", parts)) == "NEW*1 OLD*5"
  expect items(set_for("OLD NEW", parts)) == "NEW*1 OLD*1"
  expect set_for("NEW*3", parts) is none
}

test "a scarce part goes to the need that has no other choice" {
  expect items(set_for("A B", [
    ("A", replaced(stocked(1, 900), "SHARED")),
    ("B", replaced(gone(), "SHARED")),
    ("SHARED", stocked(1, 100)),
  ])) == "A*1 SHARED*1"
}

test "a kit is used just when it costs less, whether or not it was asked for" {
  (cents, expected) = each((299, "KIT*1"), (300, "A*1 B*1"), (301, "A*1 B*1"))
  parts = [("A", stocked(1, 100)), ("B", stocked(1, 200)), ("KIT", stocked(1, cents, "A B"))]
  expect items(set_for(each("A B", "KIT"), parts)) == expected
}

test "a kit that's asked for isn't swapped for another of the same price" {
  expect items(set_for("ASKED B", [
    ("A", stocked(0, 0)),
    ("B", stocked(0, 0)),
    ("C", stocked(3, 0)),
    ("OTHER", stocked(2, 1, "A C B")),
    ("ASKED", stocked(2, 1, "C*2 A*2")),
  ])) == "ASKED*1 OTHER*1"
}

test "only the kits that are made up from other parts count as substitutions" {
  catalog = shop.catalog([("A", stocked(9, 100)), ("KIT", stocked(2, 150, "A*2"))])
  (needs, made_up) = each(("KIT*2", 0), ("KIT A*2", 0), ("KIT*3", 1))
  expect cheapest(catalog, list(needs))?.swaps.sum(swap => swap.times) == made_up
}

test "packs and single parts are mixed, and a cheaper pack may leave some over" {
  parts = [("PLUG", stocked(9, 300)), ("PACK", stocked(9, 800, "PLUG*4"))]
  expect items(set_for("PLUG*6", parts)) == "PACK*1 PLUG*2"
  expect items(set_for("PLUG*7", parts)) == "PACK*2"
}

test "a kit isn't offered if anything in it doesn't fit" {
  extra = for_later_builds(gone())
  expect items(set_for("A", [("A", stocked(1, 900)), ("B", extra), ("KIT", stocked(1, 1, "A B"))]))
    == "A*1"
}

test "an old kit isn't opened to make up the kit that replaced it" {
  parts = [
    ("A", stocked(0, 0)),
    ("OLD", replaced(stocked(5, 100, "A*2"), "NEW")),
    ("NEW", stocked(5, 900, "A*2")),
  ]
  expect items(set_for("NEW", parts)) == "NEW*1"
  expect items(set_for("OLD NEW", parts)) == "NEW*1 OLD*1"
  expect items(set_for("A*2", parts)) == "OLD*1"
}

test "an old kit isn't opened for a new one, even across interchanges and several replacements" {
  twin = Part { ..stocked(5, 100, "A*2"), interchanges_with: ["OLD"] }
  expect items(set_for(each("NEW", "OTHER"), [
    ("A", stocked(0, 0)),
    ("TWIN", twin),
    ("OLD", replaced(gone(), "MIDDLE")),
    ("MIDDLE", gone()),
    ("ALIAS", replaced(Part { ..gone(), interchanges_with: ["MIDDLE"] }, "NEW")),
    ("OTHER", replaced(gone(), "NEW")),
    ("NEW", stocked(5, 900, "A*2")),
  ])) == "NEW*1"
}

test "an old kit is opened for an old part, though that part also leads to the new kit" {
  (needs, expected) = each(
    ("PUMP", "OLD*1"),
    ("PUMP GASKET", "OLD*1"),
    ("PUMP*3", "NEW*1 OLD*2"),
    ("OLD GASKET", "OLD*2"),
    ("NEW GASKET", "NEW*1 OLD*1"),
  )
  expect items(set_for(needs, [
    ("PUMP", replaced(stocked(0, 0), "NEW")),
    ("NEW-PUMP", stocked(0, 0)),
    ("GASKET", stocked(0, 0)),
    ("OLD", replaced(stocked(2, 4000, "PUMP GASKET"), "NEW")),
    ("NEW", stocked(1, 9000, "NEW-PUMP GASKET")),
  ])) == expected
}

test "a set either opens the old kit or makes up the new one, whichever costs less" {
  (cents, expected) = each((100, "NEW*1 OLD*1"), (101, "A*2 B*1"))
  expect items(set_for("NEW B", [
    ("A", stocked(2, 10)),
    ("B", stocked(1, 181)),
    ("OLD", replaced(stocked(1, 100, "A*2 B"), "NEW")),
    ("NEW", stocked(1, cents, "A*2")),
  ])) == expected
}

test "a kit that was replaced by its own contents is sold whole, but isn't opened for them" {
  parts = [
    ("A", stocked(1, 900)),
    ("B", stocked(1, 900)),
    ("OLDER", replaced(gone(), "A")),
    ("KIT", replaced(stocked(5, 100, "A B"), "A B")),
  ]
  expect items(set_for(each("A", "OLDER"), parts)) == "A*1"
  expect items(set_for(each("KIT A", "KIT OLDER"), parts)) == "A*1 KIT*1"
}

test "a free part isn't added without a need" {
  parts = [
    ("A", replaced(stocked(9, 0), "B*2")),
    ("B", stocked(9, 0)),
    ("KIT", stocked(9, 0, "A B")),
  ]
  expect items(set_for("A*3", parts)) == "A*3"
}

test "quantities that multiply along a chain don't overflow" {
  var listing = Listing {}
  for link in 0..10 {
    listing.parts["{link}"] = replaced(gone(), "{link + 1}*9999")
  }

  listing.parts["10"] = stocked(1_000_000, 100_000_000)
  expect cheapest(Catalog(listing), list("0*9999")) is none
  expect cheapest(Catalog(listing), list("9*100"))?.total() == 999_900_000_000
}

test "the rest of a pack of old kits stays shut, so the new kit may still be made up" {
  catalog = shop.catalog([
    ("A", stocked(9, 1000)),
    ("OLD", shop.orderable(replaced(stocked(0, 0, "A"), "NEW"), 100, 1, pack: 3)),
    ("NEW", stocked(0, 0, "A")),
  ])
  expect cheapest(catalog, list("OLD NEW"), within_days: 1)?.total() == 13.00
}

test "at most a million of a number are ordered, in whole packs" {
  (pack, on_hand, total) =
    each((1, 0, "10000.00 on day 1"), (3, 0, "none"), (3, 1, "10000.00 on day 1"))
  catalog = shop.catalog([
    ("OLD", replaced(gone(), "NEW*1000")),
    ("NEW", shop.orderable(stocked(on_hand, 1), 1, 1, pack)),
  ])
  found = cheapest(catalog, list("OLD*1000"), within_days: 1)
  expect price(found) == total
  expect cheapest(catalog, list("OLD*1000 NEW"), within_days: 1) is none
}

test "a million each of many dear kits don't overflow" {
  var listing = Listing {}, needs = PartList()
  for index in 0..100 {
    listing.parts["A{index}"] = stocked(0, 0)
    listing.parts["KIT{index}"] = shop.orderable(stocked(0, 0, "A{index}"), 100_000_000, 1)
    listing.parts["OLD{index}"] = replaced(gone(), "KIT{index}*1000")
    needs["OLD{index}"] = 1000
  }

  expect cheapest(Catalog(listing), needs, within_days: 1)?.total() == 100_000_000_000_000
}

test "a part that was brought stands for an older number, and never for a newer one" {
  parts = [("OLD", replaced(stocked(5, 100), "NEW")), ("NEW", stocked(5, 900))]
  expect items(set_for("OLD*3", parts, have: "NEW*2")) == "OLD*1 own NEW*2"
  expect items(set_for("NEW", parts, have: "OLD")) == "NEW*1"
  expect items(set_for("OLD NEW", parts, have: "NEW")) == "OLD*1 own NEW*1"
}

test "a pump that was brought still needs its adapter" {
  old_pump = replaced(gone(), "PUMP ADAPTER")
  parts = [("OLD", old_pump), ("PUMP", stocked(0, 6400)), ("ADAPTER", stocked(1, 1100))]
  expect items(set_for("OLD", parts, have: "PUMP")) == "ADAPTER*1 own PUMP*1"
  expect set_for("OLD*2", parts, have: "PUMP*2") is none
}

test "a kit that was brought counts as itself or as its contents, but not both" {
  parts = [("A", stocked(9, 100)), ("B", stocked(9, 100)), ("KIT", stocked(0, 0, "A B"))]
  expect items(set_for(each("KIT", "A B"), parts, have: "KIT*2")) == "own KIT*1"
  expect items(set_for("KIT A", parts, have: "KIT")) == "A*1 own KIT*1"
}

test "a kit that was brought stays shut if it would go backward, or anything in it doesn't fit" {
  parts = [
    ("A", stocked(0, 0)),
    ("B", for_later_builds(gone())),
    ("MISFIT", stocked(0, 0, "A*2 B")),
    ("OLD", replaced(stocked(0, 0, "A*2"), "NEW")),
    ("NEW", stocked(5, 900, "A*2")),
  ]
  expect items(set_for("NEW", parts, have: "OLD MISFIT")) == "NEW*1"
  expect items(set_for("A*2", parts, have: "OLD MISFIT")) == "own OLD*1"
}

test "the customer's item is used before the shop's, even one that's free" {
  parts = [("A", stocked(9, 0)), ("KIT", stocked(0, 0, "A*2"))]
  expect items(set_for("A*3", parts, have: "A*2 KIT")) == "A*1 own A*2"
}

test "a part's own kit doesn't lead to a kit that the part replaced, however often it's listed" {
  pump = each(replaced(stocked(0, 0), "KIT"), replaced(replaced(stocked(0, 0), "KIT"), "KIT"))
  expect items(set_for("PUMP BOLT", [
    ("PUMP", pump),
    ("BOLT", stocked(1, 100)),
    ("KIT", replaced(stocked(0, 0, "PUMP"), "MIDDLE")),
    ("MIDDLE", replaced(replaced(stocked(1, 100), "PUMP"), "NEWEST")),
    ("NEWEST", stocked(1, 900)),
  ])) == "BOLT*1 NEWEST*1"
}

test "an old kit isn't sold for a part of the new kit, though it's sold for that part alone" {
  parts = [
    ("A", replaced(stocked(0, 0), "FIRST")),
    ("B", stocked(9, 100)),
    ("C", stocked(0, 0)),
    ("FIRST", replaced(stocked(0, 0, "A"), "SECOND")),
    ("SECOND", replaced(stocked(9, 100, "C"), "THIRD")),
    ("THIRD", stocked(1, 900, "A B")),
  ]
  expect items(set_for("THIRD B", parts)) == "B*1 THIRD*1"
  expect items(set_for("A B", parts)) == "B*1 SECOND*1"
}

test "the step to a part's own kit doesn't sell that kit whole, to get around staying shut" {
  expect items(set_for("P G", [
    ("P", replaced(stocked(1, 6000), "K")),
    ("P2", stocked(1, 7000)),
    ("G", stocked(9, 500)),
    ("K", replaced(stocked(1, 4000, "P G"), "P2 G")),
  ])) == "G*1 P*1"
}

test "a part's own kit doesn't lead to an older part that comes inside some other kit" {
  expect set_for("NEW", [
    ("NEW", replaced(stocked(0, 0), "KIT")),
    ("KIT", replaced(stocked(0, 0, "NEW"), "OLD")),
    ("OLD", replaced(stocked(0, 0), "NEW")),
    ("BOX", stocked(1, 100, "OLD")),
  ]) is none
}
