// A set of parts to pull, order or use from those that the customer brought, and what it takes for
// one to cover a list of needs.
import ./catalog { Catalog }
import ./effort { Effort, TooComplex }
import ./listing { Days, Listing, Money, PartList, PartNumber, Price, Substitution, max_ordered }
import ./lookup { Lookup }
import ./vehicle { Vehicle }

pub data PartSet { picks: List<Pick>, swaps: List<Swap> }

// Unless the customer brought it, an item that takes no days is pulled, and any other is ordered.
pub data Item { part: PartNumber, price: Price, days: Days = 0, is_brought: Bool = false }

pub fn Item.is_ordered(self) -> Bool { @days > 0 }

// A kit that the customer brought doesn't count as replaced by a part that's in it.
pub spec fn Item.is_replaced_by(self, listing: Listing, number: PartNumber) -> Bool {
  listing.supersedes(number, @part)
    and not (@is_brought and listing.parts.get(@part) is some(kit) and kit.contains.has(number))
}

// Those of the `newer` numbers that count as having replaced this item.
pub fn Item.replacers(self, listing: Listing, newer: Set<PartNumber>) -> Set<PartNumber> {
  claim every number in newer {
    if @is_replaced_by(listing, number) { result.has(number) }
  }

  newer.filter(number => not (@is_brought and listing.parts[@part].contains.has(number)))
}

// `opened` of these are kits that count as their contents, and not as themselves.
pub data Pick { item: Item, quantity: Size, opened: Size } where opened <= quantity

pub data Swap { substitution: Substitution, times: Size }

pub fn PartSet.total(self) -> Money { @picks.sum(pick => pick.item.price * pick.quantity) }

pub fn PartSet.sold(self) -> List<Pick> { @picks.filter(pick => not pick.item.is_brought) }

pub fn PartSet.pulled(self) -> List<Pick> {
  claim result == @picks.filter(pick => pick.item.days == 0 and not pick.item.is_brought)

  @picks.filter(pick => not pick.item.is_ordered() and not pick.item.is_brought)
}

pub fn PartSet.ordered(self) -> List<Pick> {
  claim result == @picks.filter(pick => pick.item.days != 0)

  @picks.filter(pick => pick.item.is_ordered())
}

// The customer's items that the set relies on.
pub fn PartSet.used(self) -> Map<PartNumber, Int> {
  claim every number: PartNumber { (result.get(number) else 0) == @count_used(number) }

  var used = Tally {}
  for pick in @picks {
    if pick.item.is_brought { used.add(pick.item.part, pick.quantity) }
  }

  used.counts
}

pub spec fn PartSet.count_used(self, number: PartNumber) -> Int {
  @picks.sum(pick => if pick.item.is_brought and pick.item.part == number {
    pick.quantity
  } else {
    0
  })
}

// The customer isn't counted as having more than was said, and isn't sold an item, or a pack, while
// as many of that very number go unused.
pub spec fn PartSet.is_fair(self, listing: Listing, have: PartList) -> Bool {
  every number: PartNumber { @count_used(number) <= count_in(have, number) }
    and every pick in @picks {
      unused = count_in(have, pick.item.part) - @count_used(pick.item.part)
      pick.item.is_brought
        or unused <= 0
        or (pick.item.days > 0
          and listing.parts.get(pick.item.part)?.order is some(terms)
          and unused < terms.pack)
    }
}

pub fn PartSet.ready_in_days(self) -> Days {
  claim every pick in @picks { pick.item.days <= result }
  claim result == 0 or any pick in @picks { pick.item.days == result }

  @picks.map(pick => pick.item.days).max() else 0
}

// How many of `number` the customer walks out with.
pub spec fn PartSet.in_hand(self, listing: Listing, number: PartNumber) -> Int {
  @picks.sum(pick => count_in_pick(listing, pick, number))
}

// How many of `number` the set is good for. Each swap does without some of one number, and calls
// for the parts that take their place.
pub spec fn PartSet.supplied(self, listing: Listing, number: PartNumber) -> Int {
  @in_hand(listing, number) - @swaps.sum(swap => added_need(swap, number))
}

pub spec fn PartSet.covers(self, listing: Listing, needs: PartList) -> Bool {
  every number: PartNumber { @supplied(listing, number) >= count_in(needs, number) }
}

pub spec fn added_need(swap: Swap, number: PartNumber) -> Int {
  swap.times * count_in(swap.substitution.by, number)
    - if swap.substitution.part == number { swap.times } else { 0 }
}

spec fn count_in(list: PartList, number: PartNumber) -> Int { list.get(number) else 0 }

spec fn count_in_pick(listing: Listing, pick: Pick, number: PartNumber) -> Int {
  part = listing.parts.get(pick.item.part) else return 0
  whole = if pick.item.part == number { pick.quantity - pick.opened } else { 0 }
  whole + pick.opened * count_in(part.contains, number)
}

// Whether pieces of a kit that `number` has replaced could end up standing for `number`. A set
// doesn't say where each piece goes, so they could if it's made up or followed to its own kit at
// all, or is called for and is in that kit.
pub spec fn PartSet.may_go_backward(
  self,
  listing: Listing,
  number: PartNumber,
  is_asked_for: Bool,
) -> Bool {
  any pick in @picks { @may_pass_off(listing, pick, number, is_asked_for) }
}

spec fn PartSet.may_pass_off(
  self,
  listing: Listing,
  pick: Pick,
  number: PartNumber,
  is_asked_for: Bool,
) -> Bool {
  is_inside = listing.parts.get(pick.item.part) is some(kit) and kit.contains.has(number)
  pick.opened > 0
    and pick.item.is_replaced_by(listing, number)
    and (@makes_up(number) or (is_inside and (is_asked_for or @swaps_in(number))))
}

pub spec fn PartSet.makes_up(self, number: PartNumber) -> Bool {
  any swap in @swaps {
    swap.substitution.reason is :kit_contents | :own_kit and swap.substitution.part == number
  }
}

pub spec fn PartSet.swaps_in(self, number: PartNumber) -> Bool {
  any swap in @swaps { swap.substitution.by.has(number) }
}

// Someone who needs a number that nothing may stand in for gets that very number, in full, however
// many of the parts that it replaced are in the set.
pub proof fn newest_number_is_supplied(
  listing: Listing,
  set: PartSet,
  needs: PartList,
  number: PartNumber,
) {
  require set.covers(listing, needs), every swap in set.swaps { listing.allows(swap.substitution) }
  require listing.parts.get(number) is some(part)
    and part.replaced_by.is_empty()
    and not part.is_kit()
  require every other: PartNumber {
    not listing.lists_interchange(number, other) and not listing.lists_interchange(other, number)
  }

  claim set.in_hand(listing, number) >= count_in(needs, number)
}

// All that's claimed of the answer to a lookup.
pub spec fn PartSet.is_valid(self, lookup: Lookup) -> Bool {
  (listing, needs) = (lookup.catalog.listing, lookup.needs)
  @is_for_sale(listing, lookup.vehicle, lookup.days())
    and @is_fair(listing, lookup.have)
    and @covers(listing, needs)
    // Every substitution is the catalog's, in the catalog's direction.
    and every swap in @swaps { listing.allows(swap.substitution) }
    // An old kit is never opened to make up a number that replaced it.
    and every number: PartNumber { not @may_go_backward(listing, number, needs.has(number)) }
    // Someone who needs only newer numbers never gets the old one, whole or opened.
    and every pick in @picks {
      any number, _ in needs { not pick.item.is_replaced_by(listing, number) }
    }
}

// Every part fits, and can be had in time at that price. Within 0 days, that means on the shelf.
// What the customer brought has to fit too, and is free and here at once.
pub spec fn PartSet.is_for_sale(
  self,
  listing: Listing,
  vehicle: Vehicle,
  within_days: Int,
) -> Bool {
  @is_within_supply(listing)
    and every pick in @picks { pick.item.is_for_sale(listing, vehicle, within_days) }
}

pub spec fn Item.is_for_sale(self, listing: Listing, vehicle: Vehicle, within_days: Int) -> Bool {
  listing.is_made_for(@part, vehicle) and @is_listed(listing) and @days <= within_days
}

// It's for sale, and isn't too old for every one of the needs.
pub spec fn Item.may_serve(
  self,
  listing: Listing,
  vehicle: Vehicle,
  needs: PartList,
  within_days: Int,
) -> Bool {
  @is_for_sale(listing, vehicle, within_days)
    and any number, _ in needs { not @is_replaced_by(listing, number) }
}

pub spec fn Item.is_listed(self, listing: Listing) -> Bool {
  part = listing.parts.get(@part) else return false
  if @is_brought {
    @price == 0 and @days == 0
  } else if @days == 0 {
    part.stock is some(stock) and @price == stock.price
  } else {
    part.order is some(terms) and @price == terms.price and @days == terms.days
  }
}

// A number is pulled at most once and ordered at most once, so each pick can be judged alone.
pub spec fn PartSet.is_within_supply(self, listing: Listing) -> Bool {
  every at, pick in @picks {
    pick.is_within_supply(listing)
      and every earlier in 0..at { not @picks[earlier].item.shares_source(pick.item) }
  }
}

spec fn Item.shares_source(self, other: Item) -> Bool {
  @part == other.part and (@days == 0) == (other.days == 0) and @is_brought == other.is_brought
}

spec fn Pick.is_within_supply(self, listing: Listing) -> Bool {
  if @item.is_brought { return true }  // `is_fair` limits these.
  part = listing.parts.get(@item.part) else return false
  if @item.days == 0 {
    part.stock is some(stock) and @quantity <= stock.on_hand
  } else {
    part.order is some(terms) and @quantity % terms.pack == 0 and @quantity <= 1_000_000
  }
}

// The search isn't proved, so its answers are checked.
pub fn PartSet.check(self, catalog: Catalog, needs: PartList, have: PartList) fails TooComplex {
  claim if succeeds {
    @covers(catalog.listing, needs)
      and @is_within_supply(catalog.listing)
      and @is_fair(catalog.listing, have)
  }

  claim if succeeds {
    every number: PartNumber {
      not @may_go_backward(catalog.listing, number, needs.has(number))
    }
  }

  if not @is_complete(catalog.listing, needs) { panic("the search left a need uncovered") }
  if not @is_obtainable(catalog.listing) { panic("the search took what can't be had") }
  if not @gives_credit(catalog.listing, have) {
    panic("the search miscounted what the customer brought")
  }

  if not @is_one_way(catalog, needs) { panic("the search opened an old kit for a newer number") }
}

pub fn PartSet.is_complete(self, listing: Listing, needs: PartList) -> Bool {
  claim if result { @covers(listing, needs) }

  var missing = Tally {}
  missing.add_list(needs, 1)
  for at, swap in @swaps {
    invariant every number: PartNumber {
      missing.count(number)
        == count_in(needs, number) + @swaps[..at].sum(done => added_need(done, number))
    }

    missing.add(swap.substitution.part, -swap.times)
    missing.add_list(swap.substitution.by, swap.times)
  }

  var held = Tally {}
  for at, pick in @picks {
    invariant every number: PartNumber {
      held.count(number) == @picks[..at].sum(done => count_in_pick(listing, done, number))
    }

    held.add(pick.item.part, pick.quantity - pick.opened)
    held.add_list(listing.parts[pick.item.part].contains, pick.opened)
  }

  missing.counts.all((number, count) => held.count(number) >= count)
}

pub fn PartSet.is_obtainable(self, listing: Listing) -> Bool {
  claim if result { @is_within_supply(listing) }

  var seen = Set<(PartNumber, Bool, Bool)>()
  for at, pick in @picks {
    invariant every done in 0..at {
      seen.has((@picks[done].item.part, @picks[done].item.days > 0, @picks[done].item.is_brought))
    }

    invariant every done in 0..at {
      every earlier in 0..done { not @picks[earlier].item.shares_source(@picks[done].item) }
    }

    if not seen.add((pick.item.part, pick.item.is_ordered(), pick.item.is_brought)) { return false }
  }

  @picks.all(pick => {
    if pick.item.is_brought { return true }
    part = listing.parts[pick.item.part]
    if pick.item.is_ordered() {
      part.order is some(terms) and pick.quantity % terms.pack == 0 and pick.quantity <= max_ordered
    } else {
      part.stock is some(stock) and pick.quantity <= stock.on_hand
    }
  })
}

pub fn PartSet.gives_credit(self, listing: Listing, have: PartList) -> Bool {
  claim if result { @is_fair(listing, have) }

  used = @used()
  used.all((number, count) => count <= (have.get(number) else 0)) and @picks.all(pick => {
    if pick.item.is_brought { return true }
    quantity = have.get(pick.item.part) else return true
    terms = if pick.item.is_ordered() { listing.parts[pick.item.part].order } else { none }
    quantity - (used.get(pick.item.part) else 0) < (terms?.pack else 1)
  })
}

pub fn PartSet.is_one_way(self, catalog: Catalog, needs: PartList) -> Bool {
  claim if succeeds and result {
    every number: PartNumber {
      not @may_go_backward(catalog.listing, number, needs.has(number))
    }
  }

  swapped = @swapped_numbers()
  var effort = Effort(Int.max_value())  // The search has counted these same walks.
  for at, pick in @picks {
    invariant every done in @picks[..at] {
      every number: PartNumber {
        not @may_pass_off(catalog.listing, done, number, needs.has(number))
      }
    }

    if pick.opened == 0 { continue }
    newer = pick.item.replacers(catalog.listing, catalog.newer_than(pick.item.part, edit effort))
    if swapped.keep_shut(catalog.listing, needs, pick.item, newer) { return false }
  }

  true
}

// The numbers that a set's swaps make up or follow to their own kits, and those that they call for.
pub data SwappedNumbers { made_up: Set<PartNumber>, swapped_in: Set<PartNumber> }

pub fn PartSet.swapped_numbers(self) -> SwappedNumbers {
  claim every number: PartNumber {
    if @makes_up(number) { result.made_up.has(number) }
  }

  claim every number: PartNumber {
    if @swaps_in(number) { result.swapped_in.has(number) }
  }

  kit_swaps = @swaps.filter(swap => swap.substitution.reason is :kit_contents | :own_kit)
  SwappedNumbers {
    made_up: Set.of(kit_swaps.map(swap => swap.substitution.part)),
    swapped_in: Set.of(@swaps.flat_map(swap => swap.substitution.by.keys())),
  }
}

// Whether pieces of this kit could be passed off as one of the `newer` numbers that replaced it.
pub fn SwappedNumbers.keep_shut(
  self,
  listing: Listing,
  needs: PartList,
  kit: Item,
  newer: Set<PartNumber>,
) -> Bool {
  contents = listing.parts[kit.part].contains
  newer.any(number => {
    @made_up.has(number)
      or (contents.has(number) and (needs.has(number) or @swapped_in.has(number)))
  })
}

pub fn PartSet.uses_own_kit(self) -> Bool {
  @swaps.any(swap => swap.substitution.reason is :own_kit)
}

type Tally { counts: Map<PartNumber, Int> = Map() }

fn Tally.count(self, number: PartNumber) -> Int { @counts.get(number) else 0 }

fn Tally.add(edit self, added: PartNumber, amount: Int) { @counts[added] = @count(added) + amount }

fn Tally.add_list(edit self, list: PartList, times: Size) {
  claim every number: PartNumber {
    @count(number) == (old self).count(number) + times * count_in(list, number)
  }

  for number, quantity in list { @add(number, times * quantity) }
}
