// Follows replaced numbers and kits to the cheapest complete set that can be had by some day.
//
// That's posed as a covering problem, with a row for each number that the needs lead to. There's a
// column for each item that could be pulled or ordered, or that the customer has, followed by one
// for each substitution.
import ./catalog { Catalog }
import ./cover { Cover }
import ./effort { Effort, TooComplex }
import ./interchanges { Shortcuts, Stops }
import ./listing { Days, Listing, Money, PartList, PartNumber, Quantity, Substitution }
import ./lookup { Lookup }
import ./offers { Offer, Supply, find_offers, find_reach }
import ./own_first
import ./part_set { Item, PartSet, Pick, Swap, WayBack }
import ./simplex { Column, Problem }
import ./whole { Whole, one, zero }

// The memory that each takes, apart from the numbers in it.
const cells_per_row = 4
const cells_per_substitution = 3

// The columns of each kit that may be opened, each with the size of its pack.
type KitColumns = Map<PartNumber, List<(Size, Int)>>

// Returns none if no set in the lookup's scope covers its needs, in time and for at most
// `max_total`.
pub fn cheapest_set(lookup: Lookup, edit effort: Effort, max_total: Money? = none) -> PartSet?
    fails TooComplex {
  claim if succeeds and result is some(set) { set.is_valid(lookup) }

  Lookup { catalog, needs, have, .. } = lookup
  reach = find_reach(lookup, edit effort)
  offers = find_offers(lookup, reach, edit effort)
  shortcuts = find_shortcuts(lookup, reach.followed, offers, edit effort)
  substitutions = find_substitutions(catalog, reach.followed, shortcuts, edit effort)
  (problem, cent_weight) = pose(lookup, reach.wanted.keys(), offers, substitutions, edit effort)
  budget = max_total.map(total => cent_weight.times(:small(total.units + 1)))
  found = try solve(lookup, problem, offers, substitutions, budget, edit effort)
  var set = set_from(found.uses, offers, substitutions)

  // Ranks would put the step to a part's own kit after the steps from that kit.
  if set.uses_own_kit() {
    set.swaps.sort_by(swap => {
      reach.followed.position(swap.substitution.part) else panic("it's followed")
    })
  }

  set.check(catalog, needs, have)
  set
}

// Finds the cheapest cover that has no way back to an older number. Only a circle through a part's
// own kit can make one, so it's dealt with when it happens, by trying each way to block it.
fn solve(
  lookup: Lookup,
  take problem: Problem,
  offers: [Offer],
  substitutions: [Substitution],
  budget: Whole?,
  edit effort: Effort,
) -> Cover? fails TooComplex {
  (own, breaks_tie) = (brought_columns(offers), lookup.scope is :any_set)
  if not substitutions.any(substitution => substitution.reason is :own_kit) {
    return own_first.cheapest(problem, own, edit effort, budget, breaks_tie)
  }

  effort.hold(problem.cells())
  held = effort.cells_held
  found = try own_first.cheapest(problem, own, edit effort, budget, breaks_tie)
  set = set_from(found.uses, offers, substitutions)
  if not set.uses_own_kit() { return found }
  way_back = set.find_way_back(lookup.catalog, lookup.needs, edit effort) else return found

  var best: Cover? = none
  for (need, amounts) in blocks(way_back, lookup.needs, offers, substitutions) {
    if best is not none and effort.is_low() {
      effort.was_cut_short = true
      break
    }

    effort.cells_held = held
    var narrower = copy problem
    _ = add_row(edit narrower, need, amounts)

    // allow(may-not-terminate): each level blocks another way, and spends effort on what's left.
    other = solve(lookup, narrower, offers, substitutions, budget, edit effort) else continue
    if other.cost.compare(best?.cost else other.cost.plus(one)) < 0 { best = other }
  }

  best
}

// The rows, any one of which blocks a way back. Either all of the older number is passed on, or one
// of the steps isn't taken.
fn blocks(
  way_back: WayBack,
  needs: PartList,
  offers: [Offer],
  substitutions: [Substitution],
) -> List<(Int, List<(Size, Int)>)> {
  WayBack { older, steps } = way_back
  kit_columns = columns_of_kits(offers)
  var passing_on = List<(Size, Int)>(), without = steps.map(_ => List<(Size, Int)>())
  var made_up = offers.size + substitutions.size
  for index, substitution in substitutions {
    Substitution { part, reason, by } = substitution

    // `favor_whole_kits` counts the kits that are really made up in columns of their own.
    var column = offers.size + index
    if reason is :kit_contents and kit_columns.has(part) {
      column = made_up
      made_up += 1
    }

    amount = Int(part == older and reason is not :kit_contents) - (by.get(older) else 0)
    if amount != 0 { passing_on.push((column, amount)) }
    if steps.find(substitution) is some(step) { without[step].push((column, -1)) }
  }

  [(Int(needs.get(older) else 0), passing_on)] + without.map(amounts => (0, amounts))
}

fn find_shortcuts(
  lookup: Lookup,
  followed: Set<PartNumber>,
  offers: [Offer],
  edit effort: Effort,
) -> Shortcuts {
  Lookup { catalog, needs, .. } = lookup
  groups = interchanges.large_groups(catalog, followed)
  if groups.is_empty() { return Shortcuts() }

  var stops = Stops { called_for: Set.of(needs.keys()) }
  for number in followed {
    part = catalog.listing.parts[number]
    for list in part.replaced_by + [part.contains] {
      stops.called_for.extend(list.keys())
      if not list.is_empty() { stops.could_be_met.add(number) }
    }
  }

  for Offer { pieces, newer, .. } in offers {
    stops.could_be_met.extend(pieces.keys())
    stops.may_be_barred.extend(pieces.keys().filter(number => newer.has(number)))
  }

  interchanges.find_shortcuts(catalog, groups, stops, edit effort)
}

// Each substitution comes before those for the parts that it leads to, apart from interchanges and
// steps to a part's own kit.
fn find_substitutions(
  catalog: Catalog,
  followed: Set<PartNumber>,
  take shortcuts: Shortcuts,
  edit effort: Effort,
) -> List<Substitution> {
  claim if succeeds {
    every substitution in result {
      followed.has(substitution.part) and catalog.listing.allows(substitution)
    }
  }

  var found = List<Substitution>()
  for number in followed.keys().sorted_by(number => -catalog.ranks[number]) {
    var substitutions = catalog.substitutions(number)
    if edit shortcuts.get(number) is some(others) {
      // Each is crossed off as it's kept, since it may be listed both ways.
      substitutions.retain(
        swap => swap.reason is not :interchange or others.swap_remove(swap.by.key_at(0))
      )
    }

    effort.hold(
      substitutions.sum(
        substitution => cells_per_substitution + catalog.cells_per_number * substitution.by.size
      )
    )
    found.append(substitutions)
  }

  found
}

// Returns the problem, and what a cent counts for in its costs.
fn pose(
  lookup: Lookup,
  wanted: [PartNumber],
  offers: [Offer],
  substitutions: [Substitution],
  edit effort: Effort,
) -> (Problem, Whole) {
  Lookup { catalog, needs, .. } = lookup

  // The columns take less than what they stand for.
  effort.check_room(effort.cells_held / 2)
  var rows = Map<PartNumber, Size>(), columns = List<Column>()
  for row, number in wanted { rows[number] = row }
  most = most_needed(lookup, offers, substitutions, edit effort)

  // Leaving out what could never be used keeps the search's bounds tight.
  for offer in offers {
    Supply { max_items, pack, .. } = offer.supply
    var amounts = Map<Size, Int>(), useful = 0
    for number, quantity in offer.pieces {
      row = rows.get(number) else continue
      needed = most[catalog.ranks[number]]
      amounts[row] = min(quantity * pack, needed)
      useful = max(useful, needed.ceil_div(quantity))
    }

    columns.push(Column {
      cost: zero,
      limit: min(max_items, useful).ceil_div(pack),
      amounts,
      is_pack: pack > 1,
    })
  }

  for Substitution { part, by, .. } in substitutions {
    var amounts = Map.of_pairs(by.map((number, quantity) => (rows[number], -quantity)))
    amounts.increment(rows[part])
    columns.push(Column { cost: zero, limit: most[catalog.ranks[part]], amounts })
  }

  cent_weight = set_costs(edit columns, offers)
  var problem = Problem {
    needs: wanted.map(number => needs.get(number) else 0),
    columns,
    fractions_first: offers.any(offer => offer.supply.item.is_ordered())
      or substitutions.any(substitution => substitution.reason is :own_kit),
  }

  kit_columns = columns_of_kits(offers)
  favor_whole_kits(edit problem, offers, substitutions, kit_columns)
  keep_one_way(edit problem, offers, substitutions, kit_columns, edit effort)
  lead_past_own_kits(edit problem, offers.size, substitutions)
  effort.hold(problem.cells())
  (problem, cent_weight)
}

// For each rank, a bound on how many of its parts a set could have any use for.
fn most_needed(
  lookup: Lookup,
  offers: [Offer],
  substitutions: [Substitution],
  edit effort: Effort,
) -> Map<Int, Int> {
  Lookup { catalog, needs, .. } = lookup
  var most = Map<Int, Int>()
  for number, quantity in needs { most.get_or_insert(catalog.ranks[number], 0) += quantity }

  // An old kit stays shut by making itself up, which the rest of its pack has to have room to do.
  for Offer { supply, newer, .. } in offers {
    if not newer.is_empty() {
      most.get_or_insert(catalog.ranks[supply.item.part], 0) += supply.pack - 1
    }
  }

  // Quantities multiply along a chain, but each part that's needed takes at least one real piece.
  all_pieces = offers.sum(offer => offer.supply.max_items * offer.pieces.values().sum())
  pass_down(catalog, edit most, substitutions, all_pieces)

  // A part's own kit ranks above it, so each step to one takes another pass. No piece needs to take
  // the same step twice.
  steps_up = substitutions.filter(substitution => substitution.reason is :own_kit)
  var last_added = copy most
  for _ in steps_up {
    var added = Map<Int, Int>()
    for Substitution { part, by, .. } in steps_up {
      (times, kit_rank) = (last_added[catalog.ranks[part]], catalog.ranks[by.key_at(0)])
      if times > 0 and most[kit_rank] < all_pieces { added.get_or_insert(kit_rank, 0) += times }
    }

    if added.is_empty() { break }
    effort.look_up(substitutions.size)
    pass_down(catalog, edit added, substitutions, all_pieces)
    for rank, times in added {
      most[rank] = max(most[rank], min(most[rank] + times, all_pieces))
    }

    last_added = added
  }

  most
}

// Adds what the counts of each rank could call for in the ranks below it.
fn pass_down(
  catalog: Catalog,
  edit counts: Map<Int, Int>,
  substitutions: [Substitution],
  limit: Int,
) {
  for Substitution { part, reason, by } in substitutions {
    times = counts.get_or_insert(catalog.ranks[part], 0)
    if reason is :interchange | :own_kit { continue }
    for number, quantity in by {
      edit needed = counts.get_or_insert(catalog.ranks[number], 0)
      needed = Int(min(needed + i128(times) * quantity, limit))
    }
  }
}

// Price comes first. Among sets of one price, this favors the fewest items ordered, then the fewest
// kits, and then the fewest items and substitutions. Each weight exceeds all that the lesser ones
// could add up to. Returns a cent's weight.
fn set_costs(edit columns: [Column], offers: [Offer]) -> Whole {
  var most_uses: i128 = 0, most_kits = 0, most_ordered = 0
  for column in columns[offers.size..] { most_uses += column.limit }
  for index, Offer { supply, is_kit, .. } in offers {
    items = columns[index].limit * supply.pack
    most_uses += items
    if is_kit { most_kits += items }
    if supply.item.is_ordered() { most_ordered += items }
  }

  kit_weight = Whole.small(most_uses + 1)
  order_weight = kit_weight.times(:small(most_kits + 1))
  cent_weight = order_weight.times(:small(most_ordered + 1))
  for edit column in columns[offers.size..] { column.cost = one }
  for index, Offer { supply, is_kit, .. } in offers {
    var weight = cent_weight.times(:small(supply.item.price.units)).plus(one)
    if is_kit { weight = weight.plus(kit_weight) }
    if supply.item.is_ordered() { weight = weight.plus(order_weight) }
    columns[index].cost = weight.times(:small(supply.pack))
  }

  cent_weight
}

// A kit that may be opened meets a need for its own number through the substitution of its
// contents. But it's then sold whole, so that mustn't count against it in a tie. This moves the
// substitution's cost to a new column, which is used only for the kits that are made up instead.
fn favor_whole_kits(
  edit problem: Problem,
  offers: [Offer],
  substitutions: [Substitution],
  kit_columns: KitColumns,
) {
  for index, substitution in substitutions {
    if substitution.reason is not :kit_contents { continue }
    packs = kit_columns.get(substitution.part) else continue

    row = add_row(edit problem, 0, packs)
    edit contents = problem.columns[offers.size + index]
    made_up = Column { ..contents, amounts: Map.of_pairs([(row, 1)]) }
    contents.amounts[row] = -1
    contents.cost = zero
    problem.columns.push(made_up)
  }
}

// Gives each old kit a choice: either it's opened, or the substitutions are used that could pass
// its pieces off as a number that replaced it. A kit that only makes itself up counts as neither.
fn keep_one_way(
  edit problem: Problem,
  offers: [Offer],
  substitutions: [Substitution],
  kit_columns: KitColumns,
  edit effort: Effort,
) {
  var making_up = Map<PartNumber, List<Size>>(), swapping_in = Map<PartNumber, List<Size>>()
  for index, Substitution { part, reason, by } in substitutions {
    if reason is :kit_contents | :own_kit { making_up.get_or_insert(part, []).push(index) }
    for number, _ in by { swapping_in.get_or_insert(number, []).push(index) }
  }

  for kit, packs in kit_columns {
    // The shop's kits may have more rivals than the customer's, whose column comes first.
    rivals = find_rivals(offers[packs[0].0], making_up, swapping_in)
    shop_rivals = find_rivals(offers[packs[packs.size - 1].0], making_up, swapping_in)
    for (choosers, barred) in [(packs[..], rivals), (packs[1..], shop_rivals.difference(rivals))] {
      if barred.is_empty() { continue }
      effort.check_room(cells_per_row * (problem.needs.size + barred.size))

      is_opened = problem.columns.size
      problem.columns.push(Column { cost: zero, limit: 1, amounts: Map(), is_choice: true })
      most_kits = choosers.sum(((column, pack)) => problem.columns[column].limit * pack)
      row = add_row(edit problem, 0, [(is_opened, most_kits)])
      for (column, pack) in choosers { problem.columns[column].amounts[row] = -pack }
      if making_up.get(kit) is some([own]) { problem.columns[offers.size + own].amounts[row] = 1 }

      for rival in barred {
        limit = problem.columns[offers.size + rival].limit
        rival_row = add_row(edit problem, -limit, [(is_opened, -limit), (offers.size + rival, -1)])
        Substitution { part, reason, .. } = substitutions[rival]
        if reason is :kit_contents and kit_columns.get(part) is some(whole) {
          for (column, pack) in whole { problem.columns[column].amounts[rival_row] = pack }
        }
      }
    }
  }
}

// The substitutions that can't be used in a set that opens this kit.
fn find_rivals(
  kit: Offer,
  making_up: Map<PartNumber, List<Size>>,
  swapping_in: Map<PartNumber, List<Size>>,
) -> Set<Size> {
  var rivals = Set<Size>()
  for number in kit.newer { rivals.extend(making_up.get(number) else []) }
  for number, _ in kit.pieces {
    if kit.newer.has(number) and swapping_in.get(number) is some(found) { rivals.extend(found) }
  }

  rivals
}

// A part's own kit supplies it only by being opened. So each step to that kit has to go on to
// something that replaces it or interchanges with it.
fn lead_past_own_kits(edit problem: Problem, first_column: Size, substitutions: [Substitution]) {
  var rows = Map<PartNumber, Size>()
  for index, Substitution { reason, by, .. } in substitutions {
    if reason is not :own_kit { continue }
    row = rows.get_or_insert_by(by.key_at(0), () => add_row(edit problem, 0, []))
    problem.columns[first_column + index].amounts[row] = -1
  }

  for index, Substitution { part, reason, .. } in substitutions {
    if reason is :replaced | :interchange and rows.get(part) is some(row) {
      problem.columns[first_column + index].amounts[row] = 1
    }
  }
}

fn columns_of_kits(offers: [Offer]) -> KitColumns {
  var columns = KitColumns()
  for index, Offer { supply, may_open, .. } in offers {
    if may_open {
      columns.get_or_insert(supply.item.part, []).push((index, supply.pack))
    }
  }

  columns
}

fn brought_columns(offers: [Offer]) -> List<Size> {
  var columns = List<Size>()
  for index, offer in offers {
    if offer.supply.item.is_brought { columns.push(index) }
  }

  columns
}

fn add_row(edit problem: Problem, need: Int, amounts: [(Size, Int)]) -> Size {
  row = problem.needs.size
  problem.needs.push(need)
  for (column, amount) in amounts { problem.columns[column].amounts[row] = amount }
  row
}

fn set_from(uses: [Size], offers: [Offer], substitutions: [Substitution]) -> PartSet {
  claim every pick in result.picks {
    any offer in offers {
      pick.item == offer.supply.item and (offer.may_open or pick.opened == 0)
    }
  }

  claim every swap in result.swaps {
    any substitution in substitutions { identical(swap.substitution, substitution) }
  }

  var to_open = Map<PartNumber, Int>()
  for index, Offer { supply, may_open, .. } in offers {
    if may_open and uses[index] > 0 {
      to_open.get_or_insert(supply.item.part, 0) += uses[index] * supply.pack
    }
  }

  var swaps = List<Swap>()
  for index, substitution in substitutions {
    var times = uses[offers.size + index]

    // A kit that would be opened just to make itself up stays whole.
    if substitution.reason is :kit_contents and edit to_open.get(substitution.part) is some(left) {
      whole = min(times, left)
      left -= whole
      times -= whole
    }

    if times > 0 { swaps.push(Swap { substitution, times }) }
  }

  packs = prefer_brought(uses[..offers.size], offers)
  var picks = List<Pick>()
  for index, offer in offers {
    quantity = packs[index] * offer.supply.pack
    if quantity == 0 { continue }
    opened = if offer.may_open {
      min(quantity, to_open.get(offer.supply.item.part) else 0)
    } else {
      0
    }

    if opened > 0 { to_open[offer.supply.item.part] -= opened }
    picks.push(Pick { item: offer.supply.item, quantity, opened })
  }

  PartSet { picks, swaps }
}

// A tie, or a search that stopped early, may take the shop's item where the customer has the very
// same. This takes the customer's instead, whose offer comes just before the shop's.
fn prefer_brought(take uses: List<Size>, offers: [Offer]) -> List<Size> {
  for own in brought_columns(offers) {
    Supply { item, max_items, .. } = offers[own].supply
    for index in own + 1..offers.size {
      Supply { item: sold, pack, .. } = offers[index].supply
      if sold.part != item.part { break }
      packs = min(uses[index], (max_items - uses[own]) / pack)
      uses[index] -= packs
      uses[own] += packs * pack
    }
  }

  uses
}
