// Takes out of a set whatever it can do without, keeping its substitutions.
//
// A best set has nothing to spare. But one from a search that settled or fell back may sell a pack
// that no line needs, or a part that's in a kit that's left over or that the customer brought.
//
// Two earlier steps take items back too, and none of the three can do another's job:
// - `own_first.drop_unneeded_uses` works on a cover, in mid-search. It undoes the assumption that
//   all of the customer's items are used, and it alone can drop a substitution.
// - `Layout.prefer_brought` swaps the shop's item for the customer's of the same number. Even a
//   best set can need that in a tie, and every set has to have it to pass its check.
// - `extras` comes last, on a whole answer that isn't called the best. It alone can use an item, or
//   open a kit, that a fallback never looked at.
import ./effort { Effort, TooComplex }
import ./listing { Listing, PartList, PartNumber }
import ./lookup { Lookup }
import ./old_parts
import ./part_set { Item, PartSet, Pick, Swap }

// These are for finding out what has replaced each item. If they run out, the other kits stay shut,
// and the customer's other items stay unused.
const max_steps = 20_000_000

// What's on the counter of one number, and how many the list and its substitutions call for.
data Pile {
  called_for: Int = 0,
  own: Int = 0,
  sold: Int = 0,
  from_kits: Int = 0,
  opens_own: Bool = false,
  opens_all: Bool = false,
}

type Piles = Map<PartNumber, Pile>

fn Pile.spare(self) -> Int { @own + @sold + @from_kits - max(@called_for, 0) }

// Every kit that's spare is opened, if it may be.
fn Pile.opened(self) -> Int {
  if @opens_all { @spare() } else if @opens_own { min(@spare(), @own) } else { 0 }
}

pub fn extras(lookup: Lookup, take set: PartSet) -> PartSet {
  claim identical(result.swaps, (old set).swaps)
  claim every pick in result.picks {
    any before in (old set).picks { pick.item == before.item }
      or pick.item.may_serve(lookup.catalog.listing, lookup.vehicle, lookup.needs, 0)
  }

  Lookup { catalog, needs, have, .. } = lookup
  var piles = piles_called_for(needs, set.swaps), effort = Effort(max_steps)
  unused = unused_items(lookup, set, piles, edit effort)
  items = set.picks.map(pick => pick.item) + unused

  // All that the customer brought goes on the counter first.
  var counts: List<Int> = set.picks.map(pick => Int(pick.quantity)) + unused.map(_ => 0)
  for index, item in items {
    if item.is_brought { counts[index] = have[item.part] }
    edit pile = piles.get_or_insert(item.part, Pile {})
    if item.is_brought { pile.own += counts[index] } else { pile.sold += counts[index] }
  }

  open_spare_kits(lookup, set, items, edit piles, edit effort)

  // The shop's go back first, from the dearest pack down. Then the customer's that weren't used do.
  packs = items.map(item => pack_size(catalog.listing, item))
  for index in List.filled_by(items.size, index => index).sorted_by(index => {
    (items[index].is_brought, -items[index].price.units * packs[index], -index)
  }) {
    counts[index] -= put_back(
      catalog.listing,
      edit piles,
      items[index],
      counts[index],
      packs[index],
    )
  }

  PartSet { picks: picks_from(items, counts, piles), swaps: set.swaps }
}

fn piles_called_for(needs: PartList, swaps: [Swap]) -> Piles {
  var piles = Piles()
  for number, quantity in needs { piles[number] = Pile { called_for: quantity } }
  for Swap { substitution, times } in swaps {
    piles.get_or_insert(substitution.part, Pile {}).called_for -= times
    for number, quantity in substitution.by {
      piles.get_or_insert(number, Pile {}).called_for += times * quantity
    }
  }

  piles
}

fn is_called_for(piles: Piles, number: PartNumber) -> Bool {
  (piles.get(number)?.called_for else 0) > 0
}

fn is_worth_opening(listing: Listing, piles: Piles, kit: PartNumber) -> Bool {
  listing.parts[kit].contains.any((inner, _) => is_called_for(piles, inner))
}

// The customer's items that the set has none of, and could have a use for.
fn unused_items(lookup: Lookup, set: PartSet, piles: Piles, edit effort: Effort) -> List<Item> {
  claim every item in result {
    item.may_serve(lookup.catalog.listing, lookup.vehicle, lookup.needs, 0)
  }

  Lookup { catalog, vehicle, have, .. } = lookup
  used = set.used()
  var items = List<Item>()
  for number, _ in have {
    if used.has(number) or not catalog.listing.fits(number, vehicle) { continue }
    if not is_called_for(piles, number) and not is_worth_opening(catalog.listing, piles, number) {
      continue
    }

    item = Item { part: number, price: 0, is_brought: true }
    is_usable = old_parts.is_usable(lookup, item, edit effort) catch TooComplex(_) { false }
    if is_usable { items.push(item) }
  }

  items
}

fn open_spare_kits(
  lookup: Lookup,
  set: PartSet,
  items: [Item],
  edit piles: Piles,
  edit effort: Effort,
) {
  catalog = lookup.catalog
  already_open = Set.of(
    set.picks.filter(pick => pick.opened > 0).map(pick => (pick.item.part, pick.item.is_brought))
  )
  swapped = set.swapped_numbers()
  for item in items {
    if not is_worth_opening(catalog.listing, piles, item.part) or piles[item.part].spare() == 0 {
      continue
    }

    may_open = already_open.has((item.part, item.is_brought))
      or (old_parts.set_may_open(lookup, swapped, item, edit effort) catch TooComplex(_) { false })
    if not may_open { continue }

    change_pile(catalog.listing, edit piles, item.part, (edit pile) => {
      if item.is_brought { pile.opens_own = true } else { pile.opens_all = true }
    })
  }
}

fn pack_size(listing: Listing, item: Item) -> Int {
  if item.is_ordered() and listing.parts[item.part].order is some(terms) { terms.pack } else { 1 }
}

// Takes as many whole packs of these `count` items off the counter as it can, and says how many
// items.
fn put_back(listing: Listing, edit piles: Piles, item: Item, count: Int, pack: Int) -> Int {
  pile = piles[item.part]
  var needless = pile.opened()
  for inner, quantity in listing.parts[item.part].contains {
    if is_called_for(piles, inner) { needless = min(needless, piles[inner].spare() / quantity) }
  }

  // Any spare items that aren't opened are the shop's, unless none may be.
  is_open = item.is_brought and pile.opens_own
  extra =
    min(count, needless + if is_open { 0 } else { pile.spare() - pile.opened() }) / pack * pack
  change_pile(listing, edit piles, item.part, (edit changed) => {
    if item.is_brought { changed.own -= extra } else { changed.sold -= extra }
  })

  extra
}

// Keeps the piles of a kit's contents in step with its own.
fn change_pile(listing: Listing, edit piles: Piles, number: PartNumber, change: fn(edit Pile)) {
  before = piles[number].opened()
  change(edit piles[number])
  more = piles[number].opened() - before
  for inner, quantity in listing.parts[number].contains {
    piles.get_or_insert(inner, Pile {}).from_kits += more * quantity
  }
}

fn picks_from(items: [Item], counts: [Int], piles: Piles) -> List<Pick> {
  claim every pick in result { items.has(pick.item) }

  // The customer's kits are opened before the shop's.
  var picks = List<Pick>(), to_open = Map<PartNumber, Int>()
  for index, item in items {
    (quantity, pile) = (Size(counts[index]), piles[item.part])
    if quantity == 0 { continue }
    var opened = min(pile.opened(), pile.own)
    if not item.is_brought {
      edit left = to_open.get_or_insert(item.part, pile.opened() - opened)
      opened = min(quantity, left)
      left -= opened
    }

    picks.push(Pick { item, quantity, opened })
  }

  picks
}
