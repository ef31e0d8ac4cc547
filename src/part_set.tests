import ./listing { Part }
import ./shop { list, orderable, replaced, stocked }

fn pump_shop() -> Listing {
  catalog = shop.catalog([
    ("OLD", replaced(Part { name: "old pump" }, "NEW BOLT*2")),
    ("NEW", stocked(2, 5000)),
    ("BOLT", orderable(stocked(9, 100), 50, days: 3, pack: 25)),
    ("KIT", Part { name: "kit", contains: list("NEW BOLT*2") }),
  ])
  catalog.listing
}

fn pick(part: PartNumber, quantity: Size, opened: Size = 0) -> Pick {
  Pick { item: Item { part, price: 1.25 }, quantity, opened }
}

fn set_of(picks: [Pick], replaced_pumps: Size = 0) -> PartSet {
  substitution = Substitution { part: "OLD", reason: :replaced, by: list("NEW BOLT*2") }
  PartSet { picks, swaps: [Swap { substitution, times: replaced_pumps }] }
}

test "a replacement's parts come on top of those that were needed anyway" {
  needs = list("OLD*2 BOLT")
  expect set_of([pick("NEW", 2), pick("BOLT", 5)], 2).is_complete(pump_shop(), needs)
  expect not set_of([pick("NEW", 2), pick("BOLT", 4)], 2).is_complete(pump_shop(), needs)
  expect not set_of([pick("NEW", 2), pick("BOLT", 5)], 1).is_complete(pump_shop(), needs)
  expect not set_of([]).is_complete(pump_shop(), needs)
}

test "a kit counts as itself or as its contents, but not both" {
  opened = set_of([pick("KIT", 1, opened: 1)])
  whole = set_of([pick("KIT", 1)])
  expect opened.is_complete(pump_shop(), list("NEW BOLT*2"))
  expect whole.is_complete(pump_shop(), list("KIT"))
  expect not each(opened, whole).is_complete(pump_shop(), list("KIT BOLT"))
  expect set_of([pick("KIT", 2, opened: 1)]).is_complete(pump_shop(), list("KIT BOLT"))
}

test "a set can't take more than the shelf has, even in two picks" {
  expect set_of([pick("NEW", 2)]).is_obtainable(pump_shop())
  expect not set_of([pick("NEW", 3)]).is_obtainable(pump_shop())
  expect not set_of([pick("NEW", 2), pick("NEW", 1)]).is_obtainable(pump_shop())
  expect not set_of([pick("OLD", 1)]).is_obtainable(pump_shop())
}

fn ordered(part: PartNumber, quantity: Size) -> Pick {
  Pick { item: Item { part, price: 0.50, days: 3 }, quantity, opened: 0 }
}

test "a set orders only what can be ordered, in whole packs, up to a million items" {
  expect set_of([pick("BOLT", 9), ordered("BOLT", each(25, 1_000_000))]).is_obtainable(pump_shop())
  expect not set_of([ordered("BOLT", each(9, 26, 1_000_025))]).is_obtainable(pump_shop())
  expect not set_of([ordered("BOLT", 1_000_000), ordered("BOLT", 25)]).is_obtainable(pump_shop())
  expect not set_of([ordered("NEW", 1)]).is_obtainable(pump_shop())
}

fn brought(part: PartNumber, quantity: Size) -> Pick {
  Pick { item: Item { part, price: 0, is_brought: true }, quantity, opened: 0 }
}

test "a set can't use more than the customer brought, even in two picks" {
  have = list("BOLT*4")
  expect set_of([brought("BOLT", 4), pick("BOLT", 9)]).gives_credit(pump_shop(), have)
  expect not set_of([brought("BOLT", 5)]).gives_credit(pump_shop(), have)
  expect not set_of([brought("BOLT", 4), brought("BOLT", 1)]).gives_credit(pump_shop(), have)
  expect not set_of([brought("NEW", 1)]).gives_credit(pump_shop(), have)
}

test "a set can't sell an item or a pack while the customer's own go unused" {
  have = list("BOLT*30")
  expect not set_of([pick("BOLT", 1)]).gives_credit(pump_shop(), have)
  expect not set_of([brought("BOLT", 29), pick("BOLT", 1)]).gives_credit(pump_shop(), have)
  expect not set_of([brought("BOLT", 5), ordered("BOLT", 25)]).gives_credit(pump_shop(), have)
  expect set_of([brought("BOLT", 6), ordered("BOLT", 25)]).gives_credit(pump_shop(), have)
}

expect set_of([pick("NEW", 2), pick("BOLT", 5)]).total() == 8.75
