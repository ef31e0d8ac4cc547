// Gathers what could be pulled, ordered or used from `have` for a lookup.
import ./catalog { newer_ranks_lower }
import ./effort { Effort }
import ./listing { PartList, PartNumber, Quantity }
import ./lookup { Lookup }
import ./old_parts
import ./part_set { Item }

const cells_per_offer = 6  // the memory that it takes, apart from the numbers in it

// A set that outgrows its table holds that and the next at once.
const copies_while_growing = 2

// The numbers that the needs lead to, and those of them whose substitutions are followed.
pub data Reach { wanted: Set<PartNumber>, followed: Set<PartNumber> }

// One way to get a number. Its column counts packs, and only an order's have several items.
pub data Supply { item: Item, max_items: Size, pack: Quantity = 1 }

pub data Offer {
  supply: Supply,
  is_kit: Bool,
  may_open: Bool,
  pieces: PartList,  // the contents of a kit that may be opened, and otherwise the item itself
  newer: Set<PartNumber>,  // for a kit that may be opened, the wanted numbers that have replaced it
}

pub fn find_reach(lookup: Lookup, edit effort: Effort) -> Reach {
  Lookup { catalog, needs, .. } = lookup
  starts = find_starts(lookup, edit effort)
  followed = catalog.reachable(starts, :all, edit effort)
  effort.hold(catalog.cells_per_number * (needs.size + followed.size))
  Reach { wanted: Set.of(needs.keys()).union(followed), followed }
}

// The needs whose substitutions are followed.
fn find_starts(lookup: Lookup, edit effort: Effort) -> List<PartNumber> {
  claim if succeeds {
    every number in result { lookup.needs.has(number) }
  }

  match lookup.scope {
    :any_set | :kits_shut => lookup.needs.keys()
    :as_listed(days) => short_as_listed(lookup.by_day(days))
    :toward_have(days) => {
      met_ranks = ranks_met_by_have(lookup, edit effort)
      short = Set.of(short_as_listed(lookup.by_day(days)))
      lookup.needs.keys().filter(number => {
        short.has(number) or met_ranks.has(lookup.catalog.ranks[number])
      })
    }
  }
}

// The ranks that the customer's items, and the contents of the customer's kits, could stand for.
fn ranks_met_by_have(lookup: Lookup, edit effort: Effort) -> Set<Int> {
  Lookup { catalog, needs, have, .. } = lookup
  reached = catalog.reachable(needs.keys(), :all, edit effort)
  var brought = Set<PartNumber>()
  for number in find_candidates(lookup, reached, edit effort) {
    if not have.has(number) { continue }
    brought.add(number)
    brought.extend(catalog.listing.parts[number].contains.keys())
  }

  catalog.ranks_met_by(reached, edit effort, number => brought.has(number))
}

// The needs that can't be met in time by their very numbers, from `have`, the shelf and an order.
pub fn short_as_listed(lookup: Lookup) -> List<PartNumber> {
  lookup.needs.keys().filter(number => {
    supplies(lookup, number).sum(supply => supply.max_items) < lookup.needs[number]
  })
}

// The ways to get `number` in time, if it fits. The customer's comes first.
pub fn supplies(lookup: Lookup, number: PartNumber) -> List<Supply> {
  claim every supply in result {
    supply.item.part == number
      and supply.item.is_for_sale(lookup.catalog.listing, lookup.vehicle, lookup.days())
  }

  claim every at, supply in result { at == 0 or not supply.item.is_brought }

  Lookup { catalog, vehicle, have, .. } = lookup
  part = catalog.listing.parts[number]
  var found = List<Supply>()
  if have.get(number) is some(quantity) {
    item = Item { part: number, price: 0, is_brought: true }
    found.push(Supply { item, max_items: quantity })
  }

  if part.stock is some(stock) and stock.on_hand > 0 {
    found.push(Supply { item: Item { part: number, price: stock.price }, max_items: stock.on_hand })
  }

  if part.order is some(terms) and terms.days <= lookup.days() {
    item = Item { part: number, price: terms.price, days: terms.days }
    found.push(Supply { item, max_items: terms.max_items(), pack: terms.pack })
  }

  if found.is_empty() or catalog.listing.fits(number, vehicle) { found } else { [] }
}

// The wanted numbers, and the kits that could be opened for them.
pub fn find_candidates(
  lookup: Lookup,
  wanted: Set<PartNumber>,
  edit effort: Effort,
) -> Set<PartNumber> {
  var candidates = copy wanted
  if not lookup.opens_kits() and lookup.have.is_empty() { return candidates }

  for number in wanted {
    kits = lookup.catalog.kits_with(number)
    effort.look_up(kits.size)
    if lookup.opens_kits() {
      most_numbers = candidates.size + kits.size
      effort.check_room(copies_while_growing * lookup.catalog.cells_per_number * most_numbers)
    }

    for kit in kits {
      if lookup.opens_any(kit) { candidates.add(kit) }
    }
  }

  candidates
}

pub fn find_offers(lookup: Lookup, reach: Reach, edit effort: Effort) -> List<Offer> {
  claim if succeeds {
    every offer in result {
      offer.supply.item.may_serve(
        lookup.catalog.listing,
        lookup.vehicle,
        lookup.needs,
        lookup.days(),
      )
    }
  }

  Lookup { catalog, needs, .. } = lookup
  Reach { wanted, followed } = reach
  opens_kits = lookup.opens_kits()
  oldest_need = needs.keys().max_by(number => catalog.ranks[number]) else return []
  proof newer_ranks_lower(catalog)
  var offers = List<Offer>()
  for number in find_candidates(lookup, wanted, edit effort) {
    part = catalog.listing.parts[number]
    effort.look_up(part.contains.size)
    found = supplies(lookup, number)
    if found.is_empty() { continue }

    // A kit that's taken as listed has to stay whole to count for its own number.
    is_as_listed = not opens_kits and wanted.has(number) and not followed.has(number)
    is_openable = part.is_kit() and lookup.opens_any(number) and not is_as_listed

    // A part's own kit may lead to a number that every need has replaced.
    may_be_older = catalog.ranks[number] > catalog.ranks[oldest_need]
    all_newer = if is_openable or may_be_older {
      catalog.newer_than(number, edit effort)
    } else {
      Set<PartNumber>()
    }

    // If the customer's kit has to stay shut, then so do the shop's.
    var may_open = is_openable
    for supply in take found {
      replacers = old_parts.replacers_if_usable(lookup, supply.item, all_newer) else continue
      prove any need, _ in needs { not supply.item.is_replaced_by(catalog.listing, need) } by {
        cases may_be_older
      }

      newer = replacers.intersection(wanted)
      may_open = may_open
        and (opens_kits or supply.item.is_brought)
        and old_parts.needs_may_open(lookup, supply.item, newer, edit effort)
      if not may_open and not wanted.has(number) { continue }
      pieces: PartList = if may_open { part.contains } else { Map.of_pairs([(number, 1)]) }
      effort.hold(cells_per_offer + catalog.cells_per_number * (pieces.size + newer.size))
      offers.push(Offer { supply, is_kit: part.is_kit(), may_open, pieces, newer })
    }
  }

  offers
}
