// Compares the search with a clerk who tries every way of finding each piece, one at a time.
import random
import ./blame { Obstacle }
import ./calls { Answers }
import ./catalog { Catalog }
import ./listing { Days, Listing, Part, PartList, PartNumber }
import ./part_set { Item, PartSet, Pick, Swap }
import ./shop { for_another_engine, for_later_builds, stocked }

// `tried` has the numbers that this piece has already been, so that interchanges don't loop.
data Piece { number: PartNumber, tried: List<PartNumber> }
data Spare { number: PartNumber, kit: PartNumber, is_brought: Bool }

data Counter {
  pulled: List<PartNumber> = [],
  handed_over: List<PartNumber> = [],  // by the customer
  unpacked: List<PartNumber> = [],     // the rest of the packs that have been ordered
  opened: List<PartNumber> = [],       // the shop's kits
  opened_own: List<PartNumber> = [],
  made_up: List<PartNumber> = [],  // and the parts that were followed to their own kits
  swapped: List<(PartNumber, PartNumber)> = [],
  met: List<PartNumber> = [],  // by an item or a spare piece, or by being made up
  looked_for: List<PartNumber> = [],
  spare: List<Spare> = [],
  score: Score = Score {},
}

pub type Clerk {
  pub listing: Listing,
  pub have: PartList = Map(),
  misfits: Set<PartNumber>,
  newer: Map<PartNumber, List<PartNumber>> = Map(),
  lists_for: Map<PartNumber, List<List<PartNumber>>> = Map(),  // each number's `stand_ins`
  kits_for: Map<PartNumber, List<PartNumber>> = Map(),  // and its `own_kits`
  leads_to: Map<PartNumber, List<PartNumber>> = Map(),  // and all that it's `reached`
  opens_kits: Bool = true,  // The customer's are opened either way.
  within_days: Int = 0,
  asked_for: List<PartNumber> = [],
  best: Score? = none,
}

// The lowest score wins, and its fields count in this order.
pub data Score is Ordered {
  cents: Int = 0,
  ordered: Int = 0,
  kits: Int = 0,
  items_and_swaps: Int = 0,
}

fn one_by_one(list: PartList) -> List<PartNumber> {
  list.entry_list().flat_map(entry => List.filled(entry.value, entry.key))
}

// "Now sold in the kit" isn't a one-way replacement.
fn Clerk.replacements(self, number: PartNumber) -> List<List<PartNumber>> {
  lists = @listing.parts[number].replaced_by.map(list => one_by_one(list))
  lists.filter(list => not (list is [kit] and @listing.parts[kit].contains.has(number)))
}

fn Clerk.own_kits(self, number: PartNumber) -> List<PartNumber> {
  lists = @listing.parts[number].replaced_by.map(list => one_by_one(list))
  kits = lists.filter(list => not @replacements(number).has(list)).flatten()
  kits.filter(kit => not @stand_ins(kit).is_empty())
}

fn Clerk.stand_ins(self, number: PartNumber) -> List<List<PartNumber>> {
  part = @listing.parts[number]
  var lists = @replacements(number)
  for other, other_part in @listing.parts {
    if part.interchanges_with.has(other) or other_part.interchanges_with.has(number) {
      lists.push([other])
    }
  }

  lists
}

fn Clerk.reached(
  self,
  start: PartNumber,
  into_contents: Bool = false,
  to_own_kits: Bool = false,
) -> List<PartNumber> {
  var numbers: List<PartNumber> = [start], at = 0
  while at < numbers.size {
    for next in @stand_ins(numbers[at]).flatten() { numbers.push_unique(next) }
    if into_contents {
      for inner, _ in @listing.parts[numbers[at]].contains { numbers.push_unique(inner) }
    }

    if to_own_kits {
      for kit in @own_kits(numbers[at]) { numbers.push_unique(kit) }
    }

    at += 1
  }

  numbers
}

fn Clerk.sees_circle(self) -> Bool {
  @listing.parts.any((number, part) => {
    one_way = @replacements(number).flatten() + part.contains.keys()
    one_way.any(next => @reached(next, into_contents: true).has(number))
  })
}

fn Clerk.newer_than(self, older: PartNumber) -> List<PartNumber> {
  @reached(older).filter(number => not @reached(number).has(older))
}

// A reply doesn't say where each piece goes, so it mustn't leave room to use one backward.
fn Clerk.could_be_misread(self, counter: Counter) -> Bool {
  counter.opened.any(kit => {
    @newer[kit].any(number => {
      counter.made_up.has(number)
        or (counter.looked_for.has(number) and @listing.parts[kit].contains.has(number))
    })
  }) or counter.opened_own.any(kit => not @may_open_own(kit, counter.made_up))
}

// Nor may its substitutions lead from a number to one that it replaced, and stop there.
fn Clerk.goes_backward(self, counter: Counter) -> Bool {
  counter.met.any(older => {
    if @newer[older].is_empty() { return false }
    var sources: List<PartNumber> = [older], at = 0
    while at < sources.size {
      for (from, to) in counter.swapped {
        if to == sources[at] { sources.push_unique(from) }
      }

      at += 1
    }

    sources.any(number => @newer[older].has(number))
  })
}

// The customer's kit isn't replaced by what's in it. But it isn't opened just for numbers that did
// replace it.
fn Clerk.may_open_own(self, kit: PartNumber, made_up: [PartNumber]) -> Bool {
  contents = @listing.parts[kit].contains
  newer = @newer[kit].filter(number => not contents.has(number))
  if newer.is_empty() { return true }
  not newer.any(number => made_up.has(number)) and @asked_for.any(need => {
    not newer.has(need) and @leads_to[need].any(number => contents.has(number))
  })
}

// Each way to get one `number`: from the customer, from the shelf, from a pack that's been paid
// for, or in a new pack.
fn Clerk.sell(self, counter: Counter, number: PartNumber) -> List<Counter> {
  part = @listing.parts[number]
  if @misfits.has(number) or part.contains.any((inner, _) => @misfits.has(inner)) { return [] }

  var ways = List<Counter>()
  if counter.handed_over.count(other => other == number) < (@have.get(number) else 0) {
    var after = copy counter
    after.handed_over.push(number)
    after.score.pay(part, 0, 1)
    ways.push(after)
  }

  if part.stock is some(stock) and counter.pulled.count(other => other == number) < stock.on_hand {
    var after = copy counter
    after.pulled.push(number)
    after.score.pay(part, stock.price.units, 1)
    ways.push(after)
  }

  if counter.unpacked.find(number) is some(at) {
    var after = copy counter
    _ = after.unpacked.remove(at)
    ways.push(after)
  } else if part.order is some(terms) and terms.days <= @within_days {
    var after = copy counter
    after.unpacked.grow_by(terms.pack - 1, number)
    after.score.pay(part, terms.price.units, terms.pack)
    after.score.ordered += terms.pack
    ways.push(after)
  }

  ways
}

fn Score.pay(edit self, part: Part, cents: Int, items: Int) {
  @cents += cents * items
  if part.contains.size > 0 { @kits += items }
  @items_and_swaps += items
}

fn Clerk.find(edit self, pieces: [Piece], take counter: Counter) {
  if @best is some(best) and counter.score >= best { return }
  if @could_be_misread(counter) or @goes_backward(counter) { return }
  Piece { number, tried } = pieces.first() else {
    @best = counter.score
    return
  }

  counter.looked_for.push_unique(number)
  rest = pieces[1..]
  path = tried + [number]

  // A spare piece is free, and saving it for a later piece of the same number would gain nothing.
  // But one from the shop's old kit never stands for a number that replaced that kit.
  usable = counter.spare.find_where(spare => {
    spare.number == number
      and (spare.is_brought or not path.any(step => @newer[spare.kit].has(step)))
  })

  if usable is some(at) {
    _ = counter.spare.remove(at)
    return @find(rest, counter.meeting(number))
  }

  for after in @sell(counter, number) { @find(rest, after.meeting(number)) }

  for kit in @listing.parts.keys() {
    contents = one_by_one(@listing.parts[kit].contains)
    if not contents.has(number) { continue }
    for after in @sell(counter, kit) {
      is_brought = after.handed_over != counter.handed_over
      if not @opens_kits and not is_brought { continue }
      var opened = copy after
      opened.spare.append(contents.map(inner => Spare { number: inner, kit, is_brought }))
      if is_brought { opened.opened_own.push(kit) } else { opened.opened.push(kit) }
      @find(pieces, opened)
    }
  }

  counter.score.items_and_swaps += 1
  for list in copy @lists_for[number] {
    if list.any(next => tried.has(next)) { continue }
    @find(pieces_for(list, path) + rest, counter.swapping(number, list))
  }

  contents = one_by_one(@listing.parts[number].contains)
  if contents.size > 0 {
    if contents.any(inner => tried.has(inner)) { return }
    counter.made_up.push(number)
    return @find(
      pieces_for(contents, path) + rest,
      counter.meeting(number).swapping(number, contents),
    )
  }

  // All that stands for a part's own kit counts for that one part.
  counter.made_up.push(number)
  counter.score.items_and_swaps += 1
  for kit in copy @kits_for[number] {
    for list in copy @lists_for[kit] {
      if tried.has(number) or list.any(next => path.has(next)) { continue }
      @find(pieces_for(list, path) + rest, counter.swapping(number, [kit]).swapping(kit, list))
    }
  }
}

fn Counter.meeting(take self, number: PartNumber) -> Counter {
  @met.push_unique(number)
  self
}

fn Counter.swapping(take self, number: PartNumber, list: [PartNumber]) -> Counter {
  for next in list { @swapped.push_unique((number, next)) }
  self
}

fn pieces_for(numbers: [PartNumber], tried: [PartNumber]) -> List<Piece> {
  numbers.map(number => Piece { number, tried })
}

pub fn Clerk.best_score(
  edit self,
  needs: PartList,
  opens_kits: Bool = true,
  within_days: Int = 0,
) -> Score? {
  @within_days = within_days
  @opens_kits = opens_kits
  @asked_for = needs.keys()
  @best = none
  @find(pieces_for(one_by_one(needs), []), Counter {})
  @best
}

pub fn Clerk.short_numbers(edit self, needs: PartList) -> List<PartNumber> {
  needs.keys().filter(number => @best_score(Map.of_pairs([(number, needs[number])])) is none)
}

// A plan's day and score.
pub type Rating = (Int, Score)

// The first day with a set is the day of the soonest plan, and the first day with the lowest price
// is that of the cheapest.
pub fn Clerk.best_rating(
  edit self,
  needs: PartList,
  within_days: Days?,
  opens_kits: Bool = true,
) -> Rating? {
  var best: Rating? = none
  for day in 0..=(within_days else longest_wait) {
    score = @best_score(needs, opens_kits, day) else continue
    if within_days is none { return (day, score) }
    if best is some((_, earlier)) and earlier.cents <= score.cents { continue }
    best = (day, score)
  }

  best
}

pub fn Clerk.obstacles(
  edit self,
  needs: PartList,
  within_days: Days?,
) -> Map<PartNumber, Obstacle> {
  var endless = copy self, found = Map<PartNumber, Obstacle>()
  for _, edit part in endless.listing.parts { part.stock = stocked(1_000_000, 1).stock }
  for number, quantity in needs {
    alone = Map.of_pairs([(number, quantity)])
    if @best_score(alone, within_days: within_days else longest_wait) is not none { continue }
    found[number] = if @best_score(alone, within_days: longest_wait) is not none {
      :too_late
    } else if endless.best_score(alone) is none {
      :nothing_fits
    } else {
      :unavailable
    }
  }

  found
}

// Whether an item or a pack that costs something could go back, with the same substitutions. The
// customer's unused items may take its place, and so may the contents of any kit that's left over.
pub fn Clerk.could_put_back(edit self, needs: PartList, set: PartSet) -> Bool {
  var picks = set.sold()
  for number, quantity in @have {
    item = Item { part: number, price: 0, is_brought: true }
    if @listing.fits(number, shop.car) { picks.push(Pick { item, quantity, opened: 0 }) }
  }

  @asked_for = needs.keys()
  var counter = Counter { looked_for: needs.keys() }
  for Swap { substitution, .. } in set.swaps {
    counter.looked_for.append(substitution.by.keys())
    if substitution.reason is :kit_contents | :own_kit { counter.made_up.push(substitution.part) }
  }

  for index, Pick { item, quantity, .. } in picks {
    if item.price == 0 { continue }
    terms = if item.days > 0 { @listing.parts[item.part].order } else { none }
    var fewer = PartSet { picks, swaps: set.swaps }
    fewer.picks[index] = Pick { item, quantity: quantity - (terms?.pack else 1), opened: 0 }
    if @could_cover(needs, fewer, counter) { return true }
  }

  false
}

// Tries every way of opening the picks from this one on.
fn Clerk.could_cover(
  self,
  needs: PartList,
  take set: PartSet,
  counter: Counter,
  at: Size = 0,
) -> Bool {
  Pick { item, quantity, .. } =
    copy (set.picks.get(at) else return set.is_complete(@listing, needs))
  opening = if item.is_brought {
    Counter { ..counter, opened_own: [item.part] }
  } else {
    Counter { ..counter, opened: [item.part] }
  }

  may_open = @listing.parts[item.part].is_kit() and not @could_be_misread(opening)
  for opened in 0..=(if may_open { quantity } else { 0 }) {
    set.picks[at] = Pick { item, quantity, opened }
    if @could_cover(needs, copy set, counter, at + 1) { return true }
  }

  false
}

pub fn rating_of(listing: Listing, plan: PartSet) -> Rating {
  (plan.ready_in_days(), score_of(listing, plan))
}

pub fn score_of(listing: Listing, set: PartSet) -> Score {
  kits = set.picks.filter(pick => listing.parts[pick.item.part].contains.size > 0)
  Score {
    cents: set.total().units,
    ordered: set.picks.filter(pick => pick.item.days > 0).sum(pick => pick.quantity),
    kits: kits.sum(pick => pick.quantity),
    items_and_swaps: set.picks.sum(pick => pick.quantity) + set.swaps.sum(swap => swap.times),
  }
}

pub const longest_wait = 5

// The numbers from `loose_count` on are kits. Prices are in cents, and below these limits.
data ShopKind {
  loose_count: Int,
  part_count: Int,
  loose_price: Int,
  kit_price: Int,
  has_old_kits: Bool = false,  // Each kit is also replaced by a lower number.
  has_orders: Bool = false,
  has_interchanges: Bool = false,  // Many loose parts interchange, and few are replaced.
  has_own_kits: Bool = false,      // Many parts are now sold in a kit, and kits replace each other.
}

pub fn random_list(edit rng: random.Rng, numbers: Int, max_size: Int) -> PartList {
  var list = PartList()
  for _ in 0..=rng.below(max_size) { list["{rng.below(numbers)}"] = 1 + rng.below(3) / 2 }
  list
}

fn random_part(edit rng: random.Rng, kind: ShopKind, is_kit: Bool) -> Part {
  price_limit = if is_kit { kind.kit_price } else { kind.loose_price }
  var part = stocked(rng.below(if kind.has_orders { 2 } else { 4 }), rng.below(price_limit))
  if kind.has_orders and rng.below(3) > 0 {
    part =
      shop.orderable(part, rng.below(price_limit), 1 + rng.below(longest_wait), 1 + rng.below(3))
  }

  if is_kit { part.contains = random_list(edit rng, kind.loose_count, 3) }
  while rng.below(4) == 0 {
    part.replaced_by.push(random_list(edit rng, kind.part_count, 2))
  }

  if rng.below(8) == 0 { part.interchanges_with.push("{rng.below(kind.part_count)}") }
  part
}

fn sell_in_kits(edit rng: random.Rng, edit listing: Listing, kind: ShopKind) {
  for _, edit part in listing.parts {
    if rng.below(3) > 0 { part.replaced_by = [] }
    if rng.below(3) == 0 { part.stock = none }

    // The clerk would take minutes to go around circles with more pieces than this.
    while part.contains.values().sum() > 2 { part.contains.swap_remove(part.contains.keys()[0]) }
    part.replaced_by.retain(list => list.values().sum() <= 2)
  }

  for kit in kind.loose_count..kind.part_count {
    for inner in listing.parts["{kit}"].contains.keys() {
      if rng.below(2) == 0 { listing.parts[inner].replaced_by.push(shop.list("{kit}")) }
    }

    if rng.below(4) > 0 {
      listing.parts["{kit}"].replaced_by.push(shop.list("{rng.below(kit)}"))
    }
  }
}

fn random_clerk(edit rng: random.Rng, kind: ShopKind) -> Clerk {
  var listing = Listing {}, misfits = Set<PartNumber>()
  for index in 0..kind.part_count {
    var part = random_part(edit rng, kind, is_kit: index >= kind.loose_count)
    if kind.has_interchanges and not part.is_kit() {
      part.replaced_by.truncate(rng.below(3) / 2)
      part.interchanges_with = ["{rng.below(kind.loose_count)}"]
      if rng.below(2) == 0 { part.stock = none }
    }

    if kind.has_old_kits and part.is_kit() { part = shop.replaced(part, "{rng.below(index)}") }
    if rng.below(8) == 0 {
      part = if rng.below(2) == 0 { for_another_engine(part) } else { for_later_builds(part) }
      misfits.add("{index}")
    }

    listing.parts["{index}"] = part
  }

  if kind.has_own_kits { sell_in_kits(edit rng, edit listing, kind) }
  var clerk = Clerk { listing, misfits }
  clerk.newer = Map.of(clerk.listing.parts.keys(), number => (number, clerk.newer_than(number)))
  clerk.lists_for = Map.of(clerk.listing.parts.keys(), number => (number, clerk.stand_ins(number)))
  clerk.kits_for = Map.of(clerk.listing.parts.keys(), number => (number, clerk.own_kits(number)))
  clerk.leads_to = Map.of(clerk.listing.parts.keys(), number => {
    (number, clerk.reached(number, into_contents: true, to_own_kits: true))
  })

  clerk
}

pub fn random_lookup(edit rng: random.Rng) -> (Clerk, PartList) {
  has_old_kits = rng.below(2) == 0
  kind = ShopKind { loose_count: 4, part_count: 7, loose_price: 12, kit_price: 20, has_old_kits }
  (random_clerk(edit rng, kind), random_list(edit rng, kind.part_count, 3))
}

// Little is on the shelf, and most parts can be ordered. Where prices are low, many plans tie.
pub fn random_job(edit rng: random.Rng, has_orders: Bool = true) -> (Clerk, PartList) {
  (loose_price, kit_price) = if rng.below(2) == 0 { (2, 2) } else { (12, 16) }
  has_old_kits = rng.below(2) == 0
  kind = ShopKind {
    loose_count: 3,
    part_count: 6,
    loose_price,
    kit_price,
    has_old_kits,
    has_orders,
  }

  (random_clerk(edit rng, kind), random_list(edit rng, kind.part_count, 3))
}

// A job for a customer who brought a few parts. The clerk would take minutes in some larger shops.
pub fn random_visit(edit rng: random.Rng) -> (Clerk, PartList) {
  has_orders = rng.below(2) == 0
  var (clerk, needs) = random_job(edit rng, has_orders)
  clerk.have = random_list(edit rng, clerk.listing.parts.size, 4)
  (clerk, needs)
}

// A job in a shop whose parts lead to their own kits, and often from there back to themselves.
pub fn random_kit_job(edit rng: random.Rng) -> (Clerk, PartList) {
  kind = ShopKind {
    loose_count: 3,
    part_count: 6,
    loose_price: 12,
    kit_price: 6,
    has_orders: rng.below(3) == 0,
    has_own_kits: true,
  }

  var clerk = random_clerk(edit rng, kind)
  if rng.below(3) == 0 { clerk.have = random_list(edit rng, kind.part_count, 2) }
  (clerk, random_list(edit rng, kind.part_count, 2))
}

// Too large for the clerk. Only kits are replaced by kits, and by lower ones, so there's no circle.
pub fn random_long_job(edit rng: random.Rng) -> (Listing, PartList) {
  kind = ShopKind { loose_count: 8, part_count: 13, loose_price: 3, kit_price: 4, has_orders: true }
  var listing = Listing {}
  for index in 0..kind.part_count {
    var part = random_part(edit rng, kind, is_kit: index >= kind.loose_count)
    part.replaced_by = []
    part.interchanges_with = []
    if index > 0 and rng.below(2) == 0 { part.replaced_by.push(random_list(edit rng, index, 2)) }
    listing.parts["{index}"] = part
  }

  (listing, random_list(edit rng, kind.part_count, 6))
}

pub fn random_wait(edit rng: random.Rng) -> Days? {
  if rng.below(3) == 0 { none } else { rng.below(longest_wait + 1) }
}

// Makes one lookup in each shop, and returns how many found a set.
fn compare_in_shops(count: Int, kind: ShopKind) -> Int {
  var rng = random.new(1), sets_found = 0
  for _ in 0..count {
    var clerk = random_clerk(edit rng, kind)
    needs = random_list(edit rng, kind.part_count, 3)
    catalog = Catalog(clerk.listing) catch :circular(_) { continue }

    request = calls.Request.find_set(:given(shop.car), [:given(needs)], none)
    answer = calls.answer(catalog, request, Answers()) catch failure {
      expect failure.code == :no_complete_set and clerk.best_score(needs) is none
      expect failure.parts == clerk.short_numbers(needs)
      continue
    }

    :set(set, is_cheapest) = answer else panic("not a set")
    expect is_cheapest and clerk.best_score(needs) == score_of(catalog.listing, set)
    sets_found += 1
  }

  sets_found
}

test "a search finds a set as good as the clerk's best, or blames the numbers that the clerk does" {
  set_time_limit(120s)
  kind = ShopKind { loose_count: 5, part_count: 8, loose_price: 12, kit_price: 25 }
  expect compare_in_shops(20_000, kind) > 4000
}

test "where many sets have one price, a search breaks the tie as the clerk does" {
  kind = ShopKind { loose_count: 3, part_count: 6, loose_price: 2, kit_price: 2 }
  expect compare_in_shops(20_000, kind) > 3000
}

test "where kits have been replaced, a search opens just those that the clerk may" {
  kind = ShopKind {
    loose_count: 3,
    part_count: 7,
    loose_price: 12,
    kit_price: 12,
    has_old_kits: true,
  }

  expect compare_in_shops(20_000, kind) > 1500
}

test "a catalog is refused just when the clerk sees a circle in it" {
  var rng = random.new(6), refusals = 0
  for _ in 0..5000 {
    (clerk, _) = random_lookup(edit rng)
    _ = Catalog(clerk.listing) catch :circular(_) {
      expect clerk.sees_circle()
      refusals += 1
      continue
    }

    expect not clerk.sees_circle()
  }

  expect 1000 < refusals < 4500
}

test "where parts can be ordered, a search finds a set as good as the clerk's best by that day" {
  set_time_limit(120s)
  var rng = random.new(7), orders = 0
  for _ in 0..5000 {
    var (clerk, needs) = random_job(edit rng)
    within_days: Days = rng.below(longest_wait + 1)
    catalog = Catalog(clerk.listing) catch :circular(_) { continue }
    found = shop.cheapest(catalog, needs, within_days)
    score = found.map(set => score_of(clerk.listing, set))
    expect score == clerk.best_score(needs, within_days: within_days)
    if score is some(best) and best.ordered > 0 { orders += 1 }
  }

  expect orders > 400
}

// Each group of interchanges is made a large one, with numbers that lead nowhere else.
fn with_large_groups(take listing: Listing) -> Catalog {
  for number in listing.parts.keys() {
    if listing.parts[number].interchanges_with.is_empty() { continue }
    twins = List<PartNumber>.filled_by(24, index => "{number}-{index}")
    for twin in twins {
      listing.parts[twin] = Part { name: "twin", interchanges_with: twins }
    }

    listing.parts[number].interchanges_with.push(twins[0])
  }

  Catalog(listing)
}

test "where a group lists a great many interchanges, a search still finds the clerk's best" {
  set_time_limit(120s)
  var rng = random.new(21), swapped = 0
  for _ in 0..4000 {
    kind = ShopKind {
      loose_count: 5,
      part_count: 7,
      loose_price: 3,
      kit_price: 3,
      has_old_kits: true,
      has_interchanges: true,
    }

    var clerk = random_clerk(edit rng, kind)
    needs = random_list(edit rng, kind.part_count, 2)
    _ = Catalog(clerk.listing) catch :circular(_) { continue }
    found = shop.cheapest(with_large_groups(clerk.listing), needs)
    expect found.map(set => score_of(clerk.listing, set)) == clerk.best_score(needs)
    if found is some(set) and set.swaps.any(swap => swap.substitution.reason is :interchange) {
      swapped += 1
    }
  }

  expect swapped > 200
}

test "in a large group of interchanges, a search goes around a part that would keep an old kit shut" {
  catalog = shop.catalog([
    ("A", Part { ..stocked(0, 100), interchanges_with: ["NEW", "B"] }),
    ("B", Part { ..stocked(0, 100), interchanges_with: ["C"] }),
    ("C", Part { ..stocked(0, 100), interchanges_with: ["D"] }),
    ("NEW", Part { ..stocked(0, 100), interchanges_with: ["D"] }),
    ("D", stocked(1, 100)),
    ("G", stocked(0, 0)),
    ("OLD", shop.replaced(stocked(1, 100, "NEW G"), "NEW")),
  ])
  expect shop.cheapest(with_large_groups(catalog.listing), shop.list("A G"))?.swaps.size == 3
}
