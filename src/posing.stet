// Poses a lookup as a covering problem, with a row for each number that its needs lead to. Further
// rows keep the rules on kits.
import ./catalog { Catalog }
import ./effort { Effort }
import ./layout { KitColumn, Layout }
import ./listing { PartNumber, Substitution }
import ./lookup { Lookup }
import ./offers { Offer, Supply }
import ./simplex { Column, Problem }
import ./whole { Whole, one, zero }

const cells_per_row = 4  // the memory that it takes

// Returns the problem, and what a cent counts for in its costs.
pub fn pose(
  lookup: Lookup,
  wanted: [PartNumber],
  edit layout: Layout,
  edit effort: Effort,
) -> (Problem, Whole) {
  claim identical(layout.offers, (old layout).offers)
    and identical(layout.substitutions, (old layout).substitutions)

  // The columns take less than what they stand for.
  effort.check_room(effort.cells_held / 2)
  var problem = Problem {
    needs: wanted.map(number => lookup.needs.get(number) else 0),
    columns: make_columns(lookup, wanted, layout, edit effort),
    fractions_first: layout.offers.any(offer => offer.supply.item.is_ordered())
      or layout.has_own_kit_steps(),
  }

  cent_weight = set_costs(edit problem.columns, layout)
  favor_whole_kits(edit problem, edit layout)
  keep_one_way(edit problem, layout, edit effort)
  lead_past_own_kits(edit problem, layout)
  effort.hold(problem.cells())
  (problem, cent_weight)
}

// The columns of the offers and the substitutions, with no costs yet.
fn make_columns(
  lookup: Lookup,
  wanted: [PartNumber],
  layout: Layout,
  edit effort: Effort,
) -> List<Column> {
  ranks = lookup.catalog.ranks
  var rows = Map<PartNumber, Size>(), columns = List<Column>()
  for row, number in wanted { rows[number] = row }
  most = most_needed(lookup, layout.offers, layout.substitutions, edit effort)

  // Leaving out what could never be used keeps the search's bounds tight.
  for offer in layout.offers {
    Supply { max_items, pack, .. } = offer.supply
    var amounts = Map<Size, Int>(), useful = 0
    for number, quantity in offer.pieces {
      row = rows.get(number) else continue
      needed = most[ranks[number]]
      amounts[row] = min(quantity * pack, needed)
      useful = max(useful, needed.ceil_div(quantity))
    }

    columns.push(Column {
      cost: zero,
      limit: min(max_items, useful).ceil_div(pack),
      amounts,
      is_pack: pack > 1,
    })
  }

  for Substitution { part, by, .. } in layout.substitutions {
    var amounts = Map.of_pairs(by.map((number, quantity) => (rows[number], -quantity)))
    amounts.increment(rows[part])
    columns.push(Column { cost: zero, limit: most[ranks[part]], amounts })
  }

  columns
}

// For each rank, a bound on how many of its parts a set could have any use for.
fn most_needed(
  lookup: Lookup,
  offers: [Offer],
  substitutions: [Substitution],
  edit effort: Effort,
) -> Map<Int, Int> {
  Lookup { catalog, needs, .. } = lookup
  var most = Map<Int, Int>()
  for number, quantity in needs { most.get_or_insert(catalog.ranks[number], 0) += quantity }

  // An old kit stays shut by making itself up, which the rest of its pack has to have room to do.
  for Offer { supply, newer, .. } in offers {
    if not newer.is_empty() {
      most.get_or_insert(catalog.ranks[supply.item.part], 0) += supply.pack - 1
    }
  }

  // Quantities multiply along a chain, but each part that's needed takes at least one real piece.
  all_pieces = offers.sum(offer => offer.supply.max_items * offer.pieces.values().sum())
  pass_down(catalog, edit most, substitutions, all_pieces)

  // A part's own kit ranks above it, so each step to one takes another pass. No piece needs to take
  // the same step twice.
  steps_up = substitutions.filter(substitution => substitution.reason is :own_kit)
  var last_added = copy most
  for _ in steps_up {
    var added = Map<Int, Int>()
    for Substitution { part, by, .. } in steps_up {
      (times, kit_rank) = (last_added[catalog.ranks[part]], catalog.ranks[by.key_at(0)])
      if times > 0 and most[kit_rank] < all_pieces { added.get_or_insert(kit_rank, 0) += times }
    }

    if added.is_empty() { break }
    effort.look_up(substitutions.size)
    pass_down(catalog, edit added, substitutions, all_pieces)
    for rank, times in added {
      most[rank] = max(most[rank], min(most[rank] + times, all_pieces))
    }

    last_added = added
  }

  most
}

// Adds what the counts of each rank could call for in the ranks below it.
fn pass_down(
  catalog: Catalog,
  edit counts: Map<Int, Int>,
  substitutions: [Substitution],
  limit: Int,
) {
  for Substitution { part, reason, by } in substitutions {
    times = counts.get_or_insert(catalog.ranks[part], 0)
    if reason is :interchange | :own_kit { continue }
    for number, quantity in by {
      edit needed = counts.get_or_insert(catalog.ranks[number], 0)
      needed = Int(min(needed + i128(times) * quantity, limit))
    }
  }
}

// Price comes first. Among sets of one price, this favors the fewest items ordered, then the fewest
// kits, and then the fewest items and substitutions. Each weight exceeds all that the lesser ones
// could add up to. Returns a cent's weight.
fn set_costs(edit columns: [Column], layout: Layout) -> Whole {
  var most_uses: i128 = 0, most_kits = 0, most_ordered = 0
  for index in 0..layout.substitutions.size {
    edit column = columns[layout.substitution_column(index)]
    column.cost = one
    most_uses += column.limit
  }

  for column, Offer { supply, is_kit, .. } in layout.offers {
    items = columns[column].limit * supply.pack
    most_uses += items
    if is_kit { most_kits += items }
    if supply.item.is_ordered() { most_ordered += items }
  }

  kit_weight = Whole.small(most_uses + 1)
  order_weight = kit_weight.times(:small(most_kits + 1))
  cent_weight = order_weight.times(:small(most_ordered + 1))
  for column, Offer { supply, is_kit, .. } in layout.offers {
    var weight = cent_weight.times(:small(supply.item.price.units)).plus(one)
    if is_kit { weight = weight.plus(kit_weight) }
    if supply.item.is_ordered() { weight = weight.plus(order_weight) }
    columns[column].cost = weight.times(:small(supply.pack))
  }

  cent_weight
}

// A kit that may be opened meets a need for its own number through the substitution of its
// contents. But it's then sold whole, so that mustn't count against it in a tie. This moves the
// substitution's cost to a new column, which is used only for the kits that are made up instead.
fn favor_whole_kits(edit problem: Problem, edit layout: Layout) {
  for index in 0..layout.substitutions.size {
    Substitution { part, reason, .. } = layout.substitutions[index]
    if reason is not :kit_contents { continue }
    kits = layout.kits.get(part) else continue

    row = problem.add_row(0, kits.map(kit => (kit.column, kit.pack)))
    edit contents = problem.columns[layout.substitution_column(index)]
    made_up = Column { ..contents, amounts: Map.of_pairs([(row, 1)]) }
    contents.amounts[row] = -1
    contents.cost = zero
    layout.set_counting_column(index, problem.add_column(made_up))
  }
}

// For each number, the positions of the substitutions that make it up, and of those that call for
// it.
data SwapIndex {
  making_up: Map<PartNumber, List<Size>> = Map(),
  swapping_in: Map<PartNumber, List<Size>> = Map(),
}

// Gives each old kit a choice: either it's opened, or its rivals are used. Those are the
// substitutions that could pass its pieces off as a number that replaced it.
fn keep_one_way(edit problem: Problem, layout: Layout, edit effort: Effort) {
  var swaps = SwapIndex {}
  for index, Substitution { part, reason, by } in layout.substitutions {
    if reason is :kit_contents | :own_kit { swaps.making_up.get_or_insert(part, []).push(index) }
    for number, _ in by { swaps.swapping_in.get_or_insert(number, []).push(index) }
  }

  for number, kits in layout.kits {
    // The rivals of the customer's kit are rivals of the shop's too, which may have more.
    own_rivals = swaps.rivals_of(layout, kits.first_where(kit => kit.is_brought))
    shop_rivals = swaps.rivals_of(layout, kits.first_where(kit => not kit.is_brought))
    making_itself = swaps.making_up.get(number) else []
    if not own_rivals.is_empty() {
      add_choice(edit problem, layout, kits, making_itself, own_rivals, edit effort)
    }

    further_rivals = shop_rivals.difference(own_rivals)
    if not further_rivals.is_empty() {
      sold = kits.filter(kit => not kit.is_brought)
      add_choice(edit problem, layout, sold, making_itself, further_rivals, edit effort)
    }
  }
}

fn SwapIndex.rivals_of(self, layout: Layout, kit: KitColumn?) -> Set<Size> {
  Offer { newer, pieces, .. } = layout.offers[kit?.column else return Set()]
  var rivals = Set<Size>()
  for number in newer { rivals.extend(@making_up.get(number) else []) }
  for number, _ in pieces {
    if newer.has(number) and @swapping_in.get(number) is some(found) { rivals.extend(found) }
  }

  rivals
}

// Lets a set open these kits or use their rivals, but not both. A kit that only makes itself up
// counts as neither.
fn add_choice(
  edit problem: Problem,
  layout: Layout,
  kits: [KitColumn],
  making_itself: [Size],
  rivals: Set<Size>,
  edit effort: Effort,
) {
  effort.check_room(cells_per_row * (problem.needs.size + rivals.size))
  is_opened = problem.add_column(Column { cost: zero, limit: 1, amounts: Map(), is_choice: true })
  most_kits = kits.sum(kit => problem.columns[kit.column].limit * kit.pack)
  row = problem.add_row(0, [(is_opened, most_kits)])
  for kit in kits { problem.columns[kit.column].amounts[row] = -kit.pack }
  if making_itself is [index] {
    problem.columns[layout.substitution_column(index)].amounts[row] = 1
  }

  for rival in rivals {
    column = layout.substitution_column(rival)
    limit = problem.columns[column].limit
    rival_row = problem.add_row(-limit, [(is_opened, -limit), (column, -1)])
    Substitution { part, reason, .. } = layout.substitutions[rival]
    if reason is :kit_contents and layout.kits.get(part) is some(whole) {
      for kit in whole { problem.columns[kit.column].amounts[rival_row] = kit.pack }
    }
  }
}

// A part's own kit supplies it only by being opened. So each step to that kit has to go on to
// something that replaces it or interchanges with it.
fn lead_past_own_kits(edit problem: Problem, layout: Layout) {
  var rows = Map<PartNumber, Size>()
  for index, Substitution { reason, by, .. } in layout.substitutions {
    if reason is not :own_kit { continue }
    row = rows.get_or_insert_by(by.key_at(0), () => problem.add_row(0, []))
    problem.columns[layout.substitution_column(index)].amounts[row] = -1
  }

  for index, Substitution { part, reason, .. } in layout.substitutions {
    if reason is :replaced | :interchange and rows.get(part) is some(row) {
      problem.columns[layout.substitution_column(index)].amounts[row] = 1
    }
  }
}
