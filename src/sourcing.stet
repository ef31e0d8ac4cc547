// Follows replaced numbers and kits to the cheapest complete set on the shelf.
//
// That's posed as a covering problem, with a row for each number that the needs lead to. There's a
// column for each item that could be sold, followed by one for each substitution.
import graph
import ./catalog { Catalog }
import ./cover
import ./listing { Listing, PartList, PartNumber, Substitution }
import ./part_set { Item, PartSet, Pick, Swap }
import ./simplex { Column, Effort, Problem, TooComplex }
import ./vehicle { Vehicle }

data Offer { item: Item, on_hand: Size, pieces: PartList }

// Returns none if the shelf can't cover the needs.
pub fn cheapest_set(
  catalog: Catalog,
  vehicle: Vehicle,
  needs: PartList,
  edit effort: Effort,
) -> PartSet? fails TooComplex {
  // Every part fits, and is at the shelf's price.
  claim if succeeds and result is some(set) {
    every pick in set.picks { is_for_sale(catalog.listing, pick.item, vehicle) }
  }

  // Every substitution is the catalog's, in the catalog's direction.
  claim if succeeds and result is some(set) {
    every swap in set.swaps { catalog.listing.allows(swap.substitution) }
  }

  claim if succeeds and result is some(set) {
    set.covers(catalog.listing, needs) and set.is_on_shelf(catalog.listing)
  }

  wanted = graph.reachable(needs.keys(), number => {
    catalog.substitutions(number).flat_map(substitution => substitution.by.keys())
  })

  offers = find_offers(catalog, vehicle, wanted)
  substitutions = find_substitutions(catalog, wanted)
  problem = pose(catalog, needs, wanted.keys(), offers, substitutions)
  set = set_from((try cover.cheapest(problem, edit effort)).uses, offers, substitutions)

  // The search isn't proved, so its arithmetic is checked.
  if not set.is_complete(catalog.listing, needs) { panic("the search left a need uncovered") }
  if not set.is_in_stock(catalog.listing) { panic("the search took more than the shelf has") }
  set
}

spec fn is_for_sale(listing: Listing, item: Item, vehicle: Vehicle) -> Bool {
  listing.is_made_for(item.part, vehicle)
    and listing.parts.get(item.part)?.stock is some(stock)
    and item.price == stock.price
}

fn find_offers(catalog: Catalog, vehicle: Vehicle, wanted: Set<PartNumber>) -> List<Offer> {
  claim every offer in result { is_for_sale(catalog.listing, offer.item, vehicle) }

  var candidates = copy wanted, offers = List<Offer>()
  for number in wanted { candidates.extend(catalog.kits_with(number)) }
  for number in candidates {
    part = catalog.listing.parts[number]
    stock = part.stock else continue
    if stock.on_hand == 0 or not catalog.listing.fits(number, vehicle) { continue }

    is_opened = part.is_kit() and not is_replaced_by_any(catalog, number, wanted)
    item = Item { part: number, price: stock.price, is_opened }
    offers.push(Offer { item, on_hand: stock.on_hand, pieces: item.pieces(catalog.listing) })
  }

  offers
}

// An old kit may list the same contents as the one that replaced it. Opening it to make up the new
// one would follow that replacement backward.
fn is_replaced_by_any(catalog: Catalog, kit: PartNumber, wanted: Set<PartNumber>) -> Bool {
  successors = graph.reachable([kit], number => {
    catalog.substitutions(number)
      .filter(substitution => substitution.reason is not :kit_contents)
      .flat_map(substitution => substitution.by.keys())
  })

  successors.any(number => wanted.has(number) and catalog.ranks[number] < catalog.ranks[kit])
}

// Each substitution comes before those for the parts that it leads to, apart from interchanges.
fn find_substitutions(catalog: Catalog, wanted: Set<PartNumber>) -> List<Substitution> {
  claim every substitution in result { catalog.listing.allows(substitution) }

  var found = List<Substitution>()
  for number in wanted.keys().sorted_by(number => -catalog.ranks[number]) {
    found.append(catalog.substitutions(number))
  }

  found
}

fn pose(
  catalog: Catalog,
  needs: PartList,
  wanted: [PartNumber],
  offers: [Offer],
  substitutions: [Substitution],
) -> Problem {
  var rows = Map<PartNumber, Size>(), columns = List<Column>()
  for row, number in wanted { rows[number] = row }
  most = most_needed(catalog, needs, offers, substitutions)

  // Leaving out what could never be used keeps the search's bounds tight.
  for offer in offers {
    var amounts = Map<Size, Int>(), useful = 0
    for number, quantity in offer.pieces {
      row = rows.get(number) else continue
      needed = most[catalog.ranks[number]]
      amounts[row] = min(quantity, needed)
      useful = max(useful, needed.ceil_div(quantity))
    }

    columns.push(Column {
      cost: offer.item.price.units,
      limit: min(offer.on_hand, useful),
      amounts,
    })
  }

  for Substitution { part, by, .. } in substitutions {
    var amounts = Map.of_pairs(by.map((number, quantity) => (rows[number], -quantity)))
    amounts.increment(rows[part])
    columns.push(Column { cost: 0, limit: most[catalog.ranks[part]], amounts })
  }

  break_ties(edit columns, offers.map(offer => catalog.listing.parts[offer.item.part].is_kit()))
  Problem { needs: wanted.map(number => needs.get(number) else 0), columns }
}

// For each rank, a bound on how many of its parts a set could have any use for.
fn most_needed(
  catalog: Catalog,
  needs: PartList,
  offers: [Offer],
  substitutions: [Substitution],
) -> Map<Int, Int> {
  var most = Map<Int, Int>()
  for number, quantity in needs { most.get_or_insert(catalog.ranks[number], 0) += quantity }

  // Quantities multiply along a chain, but each part that's needed takes at least one real piece.
  pieces_on_shelf = offers.sum(offer => offer.on_hand * offer.pieces.values().sum())
  for Substitution { part, reason, by } in substitutions {
    if reason is :interchange { continue }
    times = most[catalog.ranks[part]]
    for number, quantity in by {
      edit needed = most.get_or_insert(catalog.ranks[number], 0)
      needed = min(needed + times * quantity, pieces_on_shelf)
    }
  }

  most
}

// Among sets of one price, this favors the fewest kits, and then the fewest items and
// substitutions. Each weight exceeds all that the lesser ones could add up to.
fn break_ties(edit columns: [Column], is_kit: [Bool]) {
  kit_weight = 1 + i128(columns.sum(column => column.limit))
  var cent_weight = kit_weight
  for index in 0..is_kit.size {
    if is_kit[index] { cent_weight += kit_weight * columns[index].limit }
  }

  for index, edit column in columns {
    column.cost = column.cost * cent_weight + 1
    if is_kit.get(index) == true { column.cost += kit_weight }
  }
}

fn set_from(uses: [Size], offers: [Offer], substitutions: [Substitution]) -> PartSet {
  claim every pick in result.picks {
    any offer in offers { pick.item == offer.item }
  }

  claim every swap in result.swaps {
    any substitution in substitutions { identical(swap.substitution, substitution) }
  }

  var picks = List<Pick>(), swaps = List<Swap>()
  for index, offer in offers {
    if uses[index] > 0 { picks.push(Pick { item: offer.item, quantity: uses[index] }) }
  }

  for index, substitution in substitutions {
    times = uses[offers.size + index]
    if times > 0 { swaps.push(Swap { substitution, times }) }
  }

  PartSet { picks, swaps }
}
