// Follows replaced numbers and kits to the cheapest complete set that can be had by some day.
//
// That's posed as a covering problem, with a row for each number that the needs lead to. There's a
// column for each item that could be pulled or ordered, or that the customer has, followed by one
// for each substitution.
import graph
import ./catalog { Catalog, newer_ranks_lower }
import ./cover { Cover }
import ./effort { Effort, TooComplex }
import ./interchanges { Shortcuts, Stops }
import ./listing { Days, Listing, Money, PartList, PartNumber, Quantity, Substitution }
import ./lookup { Lookup }
import ./own_first
import ./part_set { Item, PartSet, Pick, Swap, WayBack }
import ./simplex { Column, Problem }
import ./whole { Whole, one, zero }

// The memory that each takes, apart from the numbers in it.
const cells_per_row = 4
const cells_per_offer = 6
const cells_per_substitution = 3

// A list's portions and their items hold each number about this many times.
const copies_in_a_split = 4

// One way to get a number. Its column counts packs, and only an order's have several items.
data Supply { item: Item, max_items: Size, pack: Quantity = 1 }

data Offer {
  supply: Supply,
  is_kit: Bool,
  may_open: Bool,
  pieces: PartList,  // the contents of a kit that may be opened, and otherwise the item itself
  newer: Set<PartNumber>,  // for a kit that may be opened, the wanted numbers that have replaced it
}

// The columns of each kit that may be opened, each with the size of its pack.
type KitColumns = Map<PartNumber, List<(Size, Int)>>

// Some lines of a list, all the numbers that bear on them, and all that could be had for them.
pub data Portion { needs: PartList = Map(), numbers: List<PartNumber> = [], items: List<Item> = [] }

// The later days on which something could arrive, in order.
pub fn Portion.days_after(self, day: Days) -> List<Days> {
  Set.of(@items.map(item => item.days)).keys().filter(other => other > day).sorted()
}

// Returns none if no set in the lookup's scope covers its needs, in time and for at most
// `max_total`.
pub fn cheapest_set(lookup: Lookup, edit effort: Effort, max_total: Money? = none) -> PartSet?
    fails TooComplex {
  claim if succeeds and result is some(set) { set.is_valid(lookup) }

  Lookup { catalog, needs, have, .. } = lookup
  reach = find_reach(lookup, edit effort)
  offers = find_offers(lookup, reach, edit effort)
  shortcuts = find_shortcuts(lookup, reach.followed, offers, edit effort)
  substitutions = find_substitutions(catalog, reach.followed, shortcuts, edit effort)
  (problem, cent_weight) = pose(lookup, reach.wanted.keys(), offers, substitutions, edit effort)
  budget = max_total.map(total => cent_weight.times(:small(total.units + 1)))
  found = try solve(lookup, problem, offers, substitutions, budget, edit effort)
  var set = set_from(found.uses, offers, substitutions)

  // Ranks would put the step to a part's own kit after the steps from that kit.
  if set.uses_own_kit() {
    set.swaps.sort_by(swap => {
      reach.followed.position(swap.substitution.part) else panic("it's followed")
    })
  }

  set.check(catalog, needs, have)
  set
}

// Finds the cheapest cover that has no way back to an older number. Only a circle through a part's
// own kit can make one, so it's dealt with when it happens, by trying each way to block it.
fn solve(
  lookup: Lookup,
  take problem: Problem,
  offers: [Offer],
  substitutions: [Substitution],
  budget: Whole?,
  edit effort: Effort,
) -> Cover? fails TooComplex {
  (own, breaks_tie) = (brought_columns(offers), lookup.scope is :any_set)
  if not substitutions.any(substitution => substitution.reason is :own_kit) {
    return own_first.cheapest(problem, own, edit effort, budget, breaks_tie)
  }

  effort.hold(problem.cells())
  held = effort.cells_held
  found = try own_first.cheapest(problem, own, edit effort, budget, breaks_tie)
  set = set_from(found.uses, offers, substitutions)
  if not set.uses_own_kit() { return found }
  way_back = set.find_way_back(lookup.catalog, lookup.needs, edit effort) else return found

  var best: Cover? = none
  for (need, amounts) in blocks(way_back, lookup.needs, offers, substitutions) {
    if best is not none and effort.is_low() {
      effort.was_cut_short = true
      break
    }

    effort.cells_held = held
    var narrower = copy problem
    _ = add_row(edit narrower, need, amounts)

    // allow(may-not-terminate): each level blocks another way, and spends effort on what's left.
    other = solve(lookup, narrower, offers, substitutions, budget, edit effort) else continue
    if other.cost.compare(best?.cost else other.cost.plus(one)) < 0 { best = other }
  }

  best
}

// The rows, any one of which blocks a way back. Either all of the older number is passed on, or one
// of the steps isn't taken.
fn blocks(
  way_back: WayBack,
  needs: PartList,
  offers: [Offer],
  substitutions: [Substitution],
) -> List<(Int, List<(Size, Int)>)> {
  WayBack { older, steps } = way_back
  kit_columns = columns_of_kits(offers)
  var passing_on = List<(Size, Int)>(), without = steps.map(_ => List<(Size, Int)>())
  var made_up = offers.size + substitutions.size
  for index, substitution in substitutions {
    Substitution { part, reason, by } = substitution

    // `favor_whole_kits` counts the kits that are really made up in columns of their own.
    var column = offers.size + index
    if reason is :kit_contents and kit_columns.has(part) {
      column = made_up
      made_up += 1
    }

    amount = Int(part == older and reason is not :kit_contents) - (by.get(older) else 0)
    if amount != 0 { passing_on.push((column, amount)) }
    if steps.find(substitution) is some(step) { without[step].push((column, -1)) }
  }

  [(Int(needs.get(older) else 0), passing_on)] + without.map(amounts => (0, amounts))
}

// Splits a list into portions that can't affect each other's sets, on any day that it allows.
pub fn split_list(lookup: Lookup, edit effort: Effort) -> List<Portion> fails TooComplex {
  claim if succeeds {
    every portion in result {
      every number, _ in portion.needs { lookup.needs.has(number) }
    }
  }

  catalog = lookup.catalog
  Reach { wanted, followed } = find_reach(lookup, edit effort)
  var nodes = Map<PartNumber, Size>(), ties = graph.UnionFind(), items = List<Item>()
  for node, number in find_candidates(lookup, wanted, edit effort).keys() {
    effort.hold(copies_in_a_split * catalog.cells_per_number)
    nodes[number] = node
  }

  for number in followed {
    for next in catalog.next_numbers(number, into_kits: true) {
      _ = ties.union(nodes[number], nodes[next])
    }
  }

  var old_kits = List<PartNumber>()
  for number, node in nodes {
    part = catalog.listing.parts[number]
    effort.look_up(part.contains.size)
    found = supplies(lookup, number)
    items.append(found.map(supply => supply.item))
    if found.is_empty() or not part.is_kit() or not lookup.opens_any(number) { continue }

    if not followed.has(number) and catalog.has_stand_in(number) { old_kits.push(number) }
    for inner, _ in part.contains {
      if wanted.has(inner) { _ = ties.union(node, nodes[inner]) }
    }
  }

  // A need for a number that replaced a kit can keep it shut, though they share no part.
  for (number, next) in steps_toward(catalog, old_kits, wanted, edit effort) {
    _ = ties.union(nodes.get_or_insert(number, nodes.size), nodes.get_or_insert(next, nodes.size))
  }

  portions_of(lookup.needs, items, nodes, ties.labels(nodes.size))
}

// Numbers are in one portion if their nodes have the same label.
fn portions_of(
  needs: PartList,
  take items: List<Item>,
  nodes: Map<PartNumber, Size>,
  labels: [Size],
) -> List<Portion> {
  claim every portion in result {
    every number, _ in portion.needs { needs.has(number) }
  }

  var portions = Map<Size, Portion>()
  for number, quantity in needs {
    portions.get_or_insert(labels[nodes[number]], Portion {}).needs[number] = quantity
  }

  for item in take items { portions[labels[nodes[item.part]]].items.push(item) }
  for number, node in nodes {
    if edit portions.get(labels[node]) is some(portion) { portion.numbers.push(number) }
  }

  portions.values()
}

// The replacements and interchanges on the ways from `starts` to any of the `wanted` numbers.
fn steps_toward(
  catalog: Catalog,
  starts: [PartNumber],
  wanted: Set<PartNumber>,
  edit effort: Effort,
) -> List<(PartNumber, PartNumber)> {
  numbers = catalog.reachable(starts, into_kits: false, edit effort).keys()
  effort.hold(3 * catalog.cells_per_number * numbers.size)
  var leading_ranks = Set<Int>(), steps = List<(PartNumber, PartNumber)>()
  for number in numbers.sorted_by(number => catalog.ranks[number]) {
    nexts = catalog.next_numbers(number, into_kits: false)
    leads = wanted.has(number) or nexts.any(next => leading_ranks.has(catalog.ranks[next]))
    if leads { leading_ranks.add(catalog.ranks[number]) }
  }

  for number in numbers {
    for next in catalog.next_numbers(number, into_kits: false) {
      if leading_ranks.has(catalog.ranks[next]) { steps.push((number, next)) }
    }

    effort.check_room(catalog.cells_per_number * 2 * steps.size)
  }

  steps
}

// The numbers that the needs lead to, and those of them whose substitutions are followed.
data Reach { wanted: Set<PartNumber>, followed: Set<PartNumber> }

// Begins a search, which holds nothing from the one before.
fn find_reach(lookup: Lookup, edit effort: Effort) -> Reach {
  Lookup { catalog, needs, .. } = lookup
  effort.cells_held = 0
  starts = find_starts(lookup, edit effort)
  followed = catalog.reachable(starts, into_kits: true, edit effort)
  effort.hold(catalog.cells_per_number * (needs.size + followed.size))
  Reach { wanted: Set.of(needs.keys()).union(followed), followed }
}

// The needs whose substitutions are followed.
fn find_starts(lookup: Lookup, edit effort: Effort) -> List<PartNumber> {
  claim if succeeds {
    every number in result { lookup.needs.has(number) }
  }

  match lookup.scope {
    :any_set | :kits_shut => lookup.needs.keys()
    :as_listed(days) => short_as_listed(lookup.by_day(days))
    :toward_have(days) => {
      met_ranks = ranks_met_by_have(lookup, edit effort)
      short = Set.of(short_as_listed(lookup.by_day(days)))
      lookup.needs.keys().filter(number => {
        short.has(number) or met_ranks.has(lookup.catalog.ranks[number])
      })
    }
  }
}

// The ranks that the customer's items, and the contents of the customer's kits, could stand for.
fn ranks_met_by_have(lookup: Lookup, edit effort: Effort) -> Set<Int> {
  Lookup { catalog, needs, have, .. } = lookup
  reached = catalog.reachable(needs.keys(), into_kits: true, edit effort)
  var brought = Set<PartNumber>()
  for number in find_candidates(lookup, reached, edit effort) {
    if not have.has(number) { continue }
    brought.add(number)
    brought.extend(catalog.listing.parts[number].contains.keys())
  }

  catalog.ranks_met_by(reached, edit effort, number => brought.has(number))
}

// The needs that can't be met in time by their very numbers, from `have`, the shelf and an order.
pub fn short_as_listed(lookup: Lookup) -> List<PartNumber> {
  lookup.needs.keys().filter(number => {
    supplies(lookup, number).sum(supply => supply.max_items) < lookup.needs[number]
  })
}

// The ways to get `number` in time, if it fits.
fn supplies(lookup: Lookup, number: PartNumber) -> List<Supply> {
  claim every supply in result {
    supply.item.part == number
      and supply.item.is_for_sale(lookup.catalog.listing, lookup.vehicle, lookup.days())
  }

  Lookup { catalog, vehicle, have, .. } = lookup
  part = catalog.listing.parts[number]
  var found = List<Supply>()
  if have.get(number) is some(quantity) {
    item = Item { part: number, price: 0, is_brought: true }
    found.push(Supply { item, max_items: quantity })
  }

  if part.stock is some(stock) and stock.on_hand > 0 {
    found.push(Supply { item: Item { part: number, price: stock.price }, max_items: stock.on_hand })
  }

  if part.order is some(terms) and terms.days <= lookup.days() {
    item = Item { part: number, price: terms.price, days: terms.days }
    found.push(Supply { item, max_items: terms.max_items(), pack: terms.pack })
  }

  if found.is_empty() or catalog.listing.fits(number, vehicle) { found } else { [] }
}

// The wanted numbers, and the kits that could be opened for them.
fn find_candidates(
  lookup: Lookup,
  wanted: Set<PartNumber>,
  edit effort: Effort,
) -> Set<PartNumber> {
  var candidates = copy wanted
  if not lookup.opens_kits() and lookup.have.is_empty() { return candidates }

  for number in wanted {
    kits = lookup.catalog.kits_with(number)
    effort.look_up(kits.size)
    if lookup.opens_kits() {
      effort.check_room(2 * lookup.catalog.cells_per_number * (candidates.size + kits.size))
    }

    for kit in kits {
      if lookup.opens_any(kit) { candidates.add(kit) }
    }
  }

  candidates
}

fn find_offers(lookup: Lookup, reach: Reach, edit effort: Effort) -> List<Offer> {
  claim if succeeds {
    every offer in result {
      offer.supply.item.may_serve(
        lookup.catalog.listing,
        lookup.vehicle,
        lookup.needs,
        lookup.days(),
      )
    }
  }

  Lookup { catalog, needs, .. } = lookup
  Reach { wanted, followed } = reach
  opens_kits = lookup.opens_kits()
  oldest_need = needs.keys().max_by(number => catalog.ranks[number]) else return []
  proof newer_ranks_lower(catalog)
  var offers = List<Offer>()
  for number in find_candidates(lookup, wanted, edit effort) {
    part = catalog.listing.parts[number]
    effort.look_up(part.contains.size)
    found = supplies(lookup, number)
    if found.is_empty() { continue }

    // A kit that's taken as listed has to stay whole to count for its own number.
    is_as_listed = not opens_kits and wanted.has(number) and not followed.has(number)
    is_openable = part.is_kit() and lookup.opens_any(number) and not is_as_listed

    // A part's own kit may lead to a number that every need has replaced.
    may_be_older = catalog.ranks[number] > catalog.ranks[oldest_need]
    all_newer = if is_openable or may_be_older {
      catalog.newer_than(number, edit effort)
    } else {
      Set<PartNumber>()
    }

    // The customer's kit comes first, and if that has to stay shut, then so do the shop's.
    var may_open = is_openable
    for supply in take found {
      replacers = supply.item.replacers(catalog.listing, all_newer)
      if needs.all((need, _) => replacers.has(need)) { break }
      prove any need, _ in needs { not supply.item.is_replaced_by(catalog.listing, need) } by {
        cases may_be_older
      }

      newer = replacers.intersection(wanted)
      may_open = may_open
        and (opens_kits or supply.item.is_brought)
        and needs_may_open(lookup, supply.item, newer, edit effort)
      if not may_open and not wanted.has(number) { continue }
      pieces: PartList = if may_open { part.contains } else { Map.of_pairs([(number, 1)]) }
      effort.hold(cells_per_offer + catalog.cells_per_number * (pieces.size + newer.size))
      offers.push(Offer { supply, is_kit: part.is_kit(), may_open, pieces, newer })
    }
  }

  offers
}

// The needs alone may keep an old kit shut. Otherwise that depends on the rest of the set.
pub fn needs_may_open(
  lookup: Lookup,
  kit: Item,
  newer: Set<PartNumber>,
  edit effort: Effort,
) -> Bool {
  Lookup { catalog, needs, .. } = lookup
  contents = catalog.listing.parts[kit.part].contains
  if contents.any((inner, _) => newer.has(inner) and needs.has(inner)) { return false }
  if not kit.is_brought or newer.is_empty() or contents.any((inner, _) => needs.has(inner)) {
    return true
  }

  // A number that replaced the customer's kit may lead to a part in it, but some other need has to
  // lead there too.
  others = needs.keys().filter(need => not newer.has(need))
  reached = catalog.reachable(others, into_kits: true, edit effort)
  contents.any((inner, _) => reached.has(inner))
}

fn find_shortcuts(
  lookup: Lookup,
  followed: Set<PartNumber>,
  offers: [Offer],
  edit effort: Effort,
) -> Shortcuts {
  Lookup { catalog, needs, .. } = lookup
  groups = interchanges.large_groups(catalog, followed)
  if groups.is_empty() { return Shortcuts() }

  var stops = Stops { called_for: Set.of(needs.keys()) }
  for number in followed {
    part = catalog.listing.parts[number]
    for list in part.replaced_by + [part.contains] {
      stops.called_for.extend(list.keys())
      if not list.is_empty() { stops.could_be_met.add(number) }
    }
  }

  for Offer { pieces, newer, .. } in offers {
    stops.could_be_met.extend(pieces.keys())
    stops.may_be_barred.extend(pieces.keys().filter(number => newer.has(number)))
  }

  interchanges.find_shortcuts(catalog, groups, stops, edit effort)
}

// Each substitution comes before those for the parts that it leads to, apart from interchanges and
// steps to a part's own kit.
fn find_substitutions(
  catalog: Catalog,
  followed: Set<PartNumber>,
  take shortcuts: Shortcuts,
  edit effort: Effort,
) -> List<Substitution> {
  claim if succeeds {
    every substitution in result {
      followed.has(substitution.part) and catalog.listing.allows(substitution)
    }
  }

  var found = List<Substitution>()
  for number in followed.keys().sorted_by(number => -catalog.ranks[number]) {
    var substitutions = catalog.substitutions(number)
    if edit shortcuts.get(number) is some(others) {
      // Each is crossed off as it's kept, since it may be listed both ways.
      substitutions.retain(
        swap => swap.reason is not :interchange or others.swap_remove(swap.by.key_at(0))
      )
    }

    effort.hold(
      substitutions.sum(
        substitution => cells_per_substitution + catalog.cells_per_number * substitution.by.size
      )
    )
    found.append(substitutions)
  }

  found
}

// Returns the problem, and what a cent counts for in its costs.
fn pose(
  lookup: Lookup,
  wanted: [PartNumber],
  offers: [Offer],
  substitutions: [Substitution],
  edit effort: Effort,
) -> (Problem, Whole) {
  Lookup { catalog, needs, .. } = lookup

  // The columns take less than what they stand for.
  effort.check_room(effort.cells_held / 2)
  var rows = Map<PartNumber, Size>(), columns = List<Column>()
  for row, number in wanted { rows[number] = row }
  most = most_needed(lookup, offers, substitutions, edit effort)

  // Leaving out what could never be used keeps the search's bounds tight.
  for offer in offers {
    Supply { max_items, pack, .. } = offer.supply
    var amounts = Map<Size, Int>(), useful = 0
    for number, quantity in offer.pieces {
      row = rows.get(number) else continue
      needed = most[catalog.ranks[number]]
      amounts[row] = min(quantity * pack, needed)
      useful = max(useful, needed.ceil_div(quantity))
    }

    columns.push(Column {
      cost: zero,
      limit: min(max_items, useful).ceil_div(pack),
      amounts,
      is_pack: pack > 1,
    })
  }

  for Substitution { part, by, .. } in substitutions {
    var amounts = Map.of_pairs(by.map((number, quantity) => (rows[number], -quantity)))
    amounts.increment(rows[part])
    columns.push(Column { cost: zero, limit: most[catalog.ranks[part]], amounts })
  }

  cent_weight = set_costs(edit columns, offers)
  var problem = Problem {
    needs: wanted.map(number => needs.get(number) else 0),
    columns,
    fractions_first: offers.any(offer => offer.supply.item.is_ordered())
      or substitutions.any(substitution => substitution.reason is :own_kit),
  }

  kit_columns = columns_of_kits(offers)
  favor_whole_kits(edit problem, offers, substitutions, kit_columns)
  keep_one_way(edit problem, offers, substitutions, kit_columns, edit effort)
  lead_past_own_kits(edit problem, offers.size, substitutions)
  effort.hold(problem.cells())
  (problem, cent_weight)
}

// For each rank, a bound on how many of its parts a set could have any use for.
fn most_needed(
  lookup: Lookup,
  offers: [Offer],
  substitutions: [Substitution],
  edit effort: Effort,
) -> Map<Int, Int> {
  Lookup { catalog, needs, .. } = lookup
  var most = Map<Int, Int>()
  for number, quantity in needs { most.get_or_insert(catalog.ranks[number], 0) += quantity }

  // An old kit stays shut by making itself up, which the rest of its pack has to have room to do.
  for Offer { supply, newer, .. } in offers {
    if not newer.is_empty() {
      most.get_or_insert(catalog.ranks[supply.item.part], 0) += supply.pack - 1
    }
  }

  // Quantities multiply along a chain, but each part that's needed takes at least one real piece.
  all_pieces = offers.sum(offer => offer.supply.max_items * offer.pieces.values().sum())
  pass_down(catalog, edit most, substitutions, all_pieces)

  // A part's own kit ranks above it, so each step to one takes another pass. No piece needs to take
  // the same step twice.
  steps_up = substitutions.filter(substitution => substitution.reason is :own_kit)
  var last_added = copy most
  for _ in steps_up {
    var added = Map<Int, Int>()
    for Substitution { part, by, .. } in steps_up {
      (times, kit_rank) = (last_added[catalog.ranks[part]], catalog.ranks[by.key_at(0)])
      if times > 0 and most[kit_rank] < all_pieces { added.get_or_insert(kit_rank, 0) += times }
    }

    if added.is_empty() { break }
    effort.look_up(substitutions.size)
    pass_down(catalog, edit added, substitutions, all_pieces)
    for rank, times in added {
      most[rank] = max(most[rank], min(most[rank] + times, all_pieces))
    }

    last_added = added
  }

  most
}

// Adds what the counts of each rank could call for in the ranks below it.
fn pass_down(
  catalog: Catalog,
  edit counts: Map<Int, Int>,
  substitutions: [Substitution],
  limit: Int,
) {
  for Substitution { part, reason, by } in substitutions {
    times = counts.get_or_insert(catalog.ranks[part], 0)
    if reason is :interchange | :own_kit { continue }
    for number, quantity in by {
      edit needed = counts.get_or_insert(catalog.ranks[number], 0)
      needed = Int(min(needed + i128(times) * quantity, limit))
    }
  }
}

// Price comes first. Among sets of one price, this favors the fewest items ordered, then the fewest
// kits, and then the fewest items and substitutions. Each weight exceeds all that the lesser ones
// could add up to. Returns a cent's weight.
fn set_costs(edit columns: [Column], offers: [Offer]) -> Whole {
  var most_uses: i128 = 0, most_kits = 0, most_ordered = 0
  for column in columns[offers.size..] { most_uses += column.limit }
  for index, Offer { supply, is_kit, .. } in offers {
    items = columns[index].limit * supply.pack
    most_uses += items
    if is_kit { most_kits += items }
    if supply.item.is_ordered() { most_ordered += items }
  }

  kit_weight = Whole.small(most_uses + 1)
  order_weight = kit_weight.times(:small(most_kits + 1))
  cent_weight = order_weight.times(:small(most_ordered + 1))
  for edit column in columns[offers.size..] { column.cost = one }
  for index, Offer { supply, is_kit, .. } in offers {
    var weight = cent_weight.times(:small(supply.item.price.units)).plus(one)
    if is_kit { weight = weight.plus(kit_weight) }
    if supply.item.is_ordered() { weight = weight.plus(order_weight) }
    columns[index].cost = weight.times(:small(supply.pack))
  }

  cent_weight
}

// A kit that may be opened meets a need for its own number through the substitution of its
// contents. But it's then sold whole, so that mustn't count against it in a tie. This moves the
// substitution's cost to a new column, which is used only for the kits that are made up instead.
fn favor_whole_kits(
  edit problem: Problem,
  offers: [Offer],
  substitutions: [Substitution],
  kit_columns: KitColumns,
) {
  for index, substitution in substitutions {
    if substitution.reason is not :kit_contents { continue }
    packs = kit_columns.get(substitution.part) else continue

    row = add_row(edit problem, 0, packs)
    edit contents = problem.columns[offers.size + index]
    made_up = Column { ..contents, amounts: Map.of_pairs([(row, 1)]) }
    contents.amounts[row] = -1
    contents.cost = zero
    problem.columns.push(made_up)
  }
}

// Gives each old kit a choice: either it's opened, or the substitutions are used that could pass
// its pieces off as a number that replaced it. A kit that only makes itself up counts as neither.
fn keep_one_way(
  edit problem: Problem,
  offers: [Offer],
  substitutions: [Substitution],
  kit_columns: KitColumns,
  edit effort: Effort,
) {
  var making_up = Map<PartNumber, List<Size>>(), swapping_in = Map<PartNumber, List<Size>>()
  for index, Substitution { part, reason, by } in substitutions {
    if reason is :kit_contents | :own_kit { making_up.get_or_insert(part, []).push(index) }
    for number, _ in by { swapping_in.get_or_insert(number, []).push(index) }
  }

  for kit, packs in kit_columns {
    // The shop's kits may have more rivals than the customer's, whose column comes first.
    rivals = find_rivals(offers[packs[0].0], making_up, swapping_in)
    shop_rivals = find_rivals(offers[packs[packs.size - 1].0], making_up, swapping_in)
    for (choosers, barred) in [(packs[..], rivals), (packs[1..], shop_rivals.difference(rivals))] {
      if barred.is_empty() { continue }
      effort.check_room(cells_per_row * (problem.needs.size + barred.size))

      is_opened = problem.columns.size
      problem.columns.push(Column { cost: zero, limit: 1, amounts: Map(), is_choice: true })
      most_kits = choosers.sum(((column, pack)) => problem.columns[column].limit * pack)
      row = add_row(edit problem, 0, [(is_opened, most_kits)])
      for (column, pack) in choosers { problem.columns[column].amounts[row] = -pack }
      if making_up.get(kit) is some([own]) { problem.columns[offers.size + own].amounts[row] = 1 }

      for rival in barred {
        limit = problem.columns[offers.size + rival].limit
        rival_row = add_row(edit problem, -limit, [(is_opened, -limit), (offers.size + rival, -1)])
        Substitution { part, reason, .. } = substitutions[rival]
        if reason is :kit_contents and kit_columns.get(part) is some(whole) {
          for (column, pack) in whole { problem.columns[column].amounts[rival_row] = pack }
        }
      }
    }
  }
}

// The substitutions that can't be used in a set that opens this kit.
fn find_rivals(
  kit: Offer,
  making_up: Map<PartNumber, List<Size>>,
  swapping_in: Map<PartNumber, List<Size>>,
) -> Set<Size> {
  var rivals = Set<Size>()
  for number in kit.newer { rivals.extend(making_up.get(number) else []) }
  for number, _ in kit.pieces {
    if kit.newer.has(number) and swapping_in.get(number) is some(found) { rivals.extend(found) }
  }

  rivals
}

// A part's own kit supplies it only by being opened. So each step to that kit has to go on to
// something that replaces it or interchanges with it.
fn lead_past_own_kits(edit problem: Problem, first_column: Size, substitutions: [Substitution]) {
  var rows = Map<PartNumber, Size>()
  for index, Substitution { reason, by, .. } in substitutions {
    if reason is not :own_kit { continue }
    row = rows.get_or_insert_by(by.key_at(0), () => add_row(edit problem, 0, []))
    problem.columns[first_column + index].amounts[row] = -1
  }

  for index, Substitution { part, reason, .. } in substitutions {
    if reason is :replaced | :interchange and rows.get(part) is some(row) {
      problem.columns[first_column + index].amounts[row] = 1
    }
  }
}

fn columns_of_kits(offers: [Offer]) -> KitColumns {
  var columns = KitColumns()
  for index, Offer { supply, may_open, .. } in offers {
    if may_open {
      columns.get_or_insert(supply.item.part, []).push((index, supply.pack))
    }
  }

  columns
}

fn brought_columns(offers: [Offer]) -> List<Size> {
  var columns = List<Size>()
  for index, offer in offers {
    if offer.supply.item.is_brought { columns.push(index) }
  }

  columns
}

fn add_row(edit problem: Problem, need: Int, amounts: [(Size, Int)]) -> Size {
  row = problem.needs.size
  problem.needs.push(need)
  for (column, amount) in amounts { problem.columns[column].amounts[row] = amount }
  row
}

fn set_from(uses: [Size], offers: [Offer], substitutions: [Substitution]) -> PartSet {
  claim every pick in result.picks {
    any offer in offers {
      pick.item == offer.supply.item and (offer.may_open or pick.opened == 0)
    }
  }

  claim every swap in result.swaps {
    any substitution in substitutions { identical(swap.substitution, substitution) }
  }

  var to_open = Map<PartNumber, Int>()
  for index, Offer { supply, may_open, .. } in offers {
    if may_open and uses[index] > 0 {
      to_open.get_or_insert(supply.item.part, 0) += uses[index] * supply.pack
    }
  }

  var swaps = List<Swap>()
  for index, substitution in substitutions {
    var times = uses[offers.size + index]

    // A kit that would be opened just to make itself up stays whole.
    if substitution.reason is :kit_contents and edit to_open.get(substitution.part) is some(left) {
      whole = min(times, left)
      left -= whole
      times -= whole
    }

    if times > 0 { swaps.push(Swap { substitution, times }) }
  }

  packs = prefer_brought(uses[..offers.size], offers)
  var picks = List<Pick>()
  for index, offer in offers {
    quantity = packs[index] * offer.supply.pack
    if quantity == 0 { continue }
    opened = if offer.may_open {
      min(quantity, to_open.get(offer.supply.item.part) else 0)
    } else {
      0
    }

    if opened > 0 { to_open[offer.supply.item.part] -= opened }
    picks.push(Pick { item: offer.supply.item, quantity, opened })
  }

  PartSet { picks, swaps }
}

// A tie, or a search that stopped early, may take the shop's item where the customer has the very
// same. This takes the customer's instead, whose offer comes just before the shop's.
fn prefer_brought(take uses: List<Size>, offers: [Offer]) -> List<Size> {
  for own in brought_columns(offers) {
    Supply { item, max_items, .. } = offers[own].supply
    for index in own + 1..offers.size {
      Supply { item: sold, pack, .. } = offers[index].supply
      if sold.part != item.part { break }
      packs = min(uses[index], (max_items - uses[own]) / pack)
      uses[index] -= packs
      uses[own] += packs * pack
    }
  }

  uses
}
