// Compares the search with a clerk who tries every way of finding each piece, one at a time.
import random
import ./calls { Answers }
import ./catalog { Catalog }
import ./listing { Listing, Part, PartList, PartNumber }
import ./part_set { PartSet }
import ./shop { for_another_engine, for_later_builds, stocked }

// `tried` has the numbers that this piece has already been, so that interchanges don't loop.
data Piece { number: PartNumber, tried: List<PartNumber> = [] }
data Counter { sold: List<PartNumber> = [], spare: List<PartNumber> = [], score: Score = Score {} }
type Clerk { listing: Listing, misfits: Set<PartNumber>, best: Score? = none }

// The lowest score wins, and its fields count in this order.
data Score is Ordered { cents: Int = 0, kits: Int = 0, items_and_swaps: Int = 0 }

fn one_by_one(list: PartList) -> List<PartNumber> {
  list.entry_list().flat_map(entry => List.filled(entry.value, entry.key))
}

fn Clerk.stand_ins(self, number: PartNumber, with_contents: Bool) -> List<List<PartNumber>> {
  part = @listing.parts[number]
  var lists = part.replaced_by.map(list => one_by_one(list))
  if with_contents and part.contains.size > 0 { lists.push(one_by_one(part.contains)) }
  for other, other_part in @listing.parts {
    if part.interchanges_with.has(other) or other_part.interchanges_with.has(number) {
      lists.push([other])
    }
  }

  lists
}

fn Clerk.reached(self, take numbers: List<PartNumber>, with_contents: Bool) -> List<PartNumber> {
  var at = 0
  while at < numbers.size {
    for next in @stand_ins(numbers[at], with_contents).flatten() { numbers.push_unique(next) }
    at += 1
  }

  numbers
}

fn Clerk.kits_to_open(self, needs: PartList) -> List<PartNumber> {
  wanted = @reached(needs.keys(), true)
  @listing.parts.keys().filter(kit => {
    @reached([kit], false).all(next => not wanted.has(next) or @reached([next], false).has(kit))
  })
}

fn Clerk.sell(self, take counter: Counter, number: PartNumber) -> Counter? {
  part = @listing.parts[number]
  stock = try part.stock
  if @misfits.has(number) or part.contains.any((inner, _) => @misfits.has(inner)) { return none }
  if counter.sold.count(sold => sold == number) == stock.on_hand { return none }

  counter.sold.push(number)
  counter.score.cents += stock.price.units
  if part.contains.size > 0 { counter.score.kits += 1 }
  counter.score.items_and_swaps += 1
  counter
}

fn Clerk.find(edit self, pieces: [Piece], counter: Counter, kits: [PartNumber]) {
  if @best is some(best) and counter.score >= best { return }
  Piece { number, tried } = pieces.first() else {
    @best = counter.score
    return
  }

  // A spare piece is free, and saving it for a later piece of the same number would gain nothing.
  rest = pieces[1..]
  if counter.spare.find(number) is some(at) {
    spare = counter.spare[..at] + counter.spare[at + 1..]
    return @find(rest, Counter { ..counter, spare }, kits)
  }

  if @sell(counter, number) is some(after) { @find(rest, after, kits) }

  for kit in kits {
    contents = one_by_one(@listing.parts[kit].contains)
    if contents.has(number) and @sell(copy counter, kit) is some(after) {
      @find(pieces, Counter { ..after, spare: after.spare + contents }, kits)
    }
  }

  var swapped = copy counter
  swapped.score.items_and_swaps += 1
  for list in @stand_ins(number, true) {
    if list.any(next => tried.has(next)) { continue }
    @find(list.map(next => Piece { number: next, tried: tried + [number] }) + rest, swapped, kits)
  }
}

fn Clerk.best_score(edit self, needs: PartList) -> Score? {
  @best = none
  @find(one_by_one(needs).map(number => Piece { number }), Counter {}, @kits_to_open(needs))
  @best
}

fn score_of(listing: Listing, set: PartSet) -> Score {
  kits = set.picks.filter(pick => listing.parts[pick.item.part].contains.size > 0)
  Score {
    cents: set.total().units,
    kits: kits.sum(pick => pick.quantity),
    items_and_swaps: set.picks.sum(pick => pick.quantity) + set.swaps.sum(swap => swap.times),
  }
}

// The numbers from `loose_count` on are kits. Prices are in cents, and below these limits.
data ShopKind { loose_count: Int, part_count: Int, loose_price: Int, kit_price: Int }

fn random_list(edit rng: random.Rng, numbers: Int, max_size: Int) -> PartList {
  var list = PartList()
  for _ in 0..=rng.below(max_size) { list["{rng.below(numbers)}"] = 1 + rng.below(3) / 2 }
  list
}

fn random_part(edit rng: random.Rng, kind: ShopKind, is_kit: Bool) -> Part {
  var part =
    stocked(rng.below(4), rng.below(if is_kit { kind.kit_price } else { kind.loose_price }))
  if is_kit { part.contains = random_list(edit rng, kind.loose_count, 3) }
  while rng.below(4) == 0 {
    part.replaced_by.push(random_list(edit rng, kind.part_count, 2))
  }

  if rng.below(8) == 0 { part.interchanges_with.push("{rng.below(kind.part_count)}") }
  part
}

fn random_clerk(edit rng: random.Rng, kind: ShopKind) -> Clerk {
  var listing = Listing {}, misfits = Set<PartNumber>()
  for index in 0..kind.part_count {
    var part = random_part(edit rng, kind, is_kit: index >= kind.loose_count)
    if rng.below(8) == 0 {
      part = if rng.below(2) == 0 { for_another_engine(part) } else { for_later_builds(part) }
      misfits.add("{index}")
    }

    listing.parts["{index}"] = part
  }

  Clerk { listing, misfits }
}

// Makes one lookup in each shop, and returns how many found a set.
fn compare_in_shops(count: Int, kind: ShopKind) -> Int {
  var rng = random.new(1), sets_found = 0
  for _ in 0..count {
    var clerk = random_clerk(edit rng, kind)
    needs = random_list(edit rng, kind.part_count, 3)
    catalog = Catalog(clerk.listing) catch :circular(_) { continue }

    request = calls.Request.find_set(:given(shop.car), [:given(needs)])
    answer = calls.answer(catalog, request, Answers()) catch failure {
      expect failure.code == :no_complete_set and clerk.best_score(needs) is none
      expect failure.parts == needs.keys().filter(number => {
        clerk.best_score(Map.of_pairs([(number, needs[number])])) is none
      })

      continue
    }

    :set(set, is_cheapest) = answer else panic("not a set")
    expect is_cheapest and clerk.best_score(needs) == score_of(catalog.listing, set)
    sets_found += 1
  }

  sets_found
}

test "a search finds a set as good as the clerk's best, or blames the numbers that the clerk does" {
  kind = ShopKind { loose_count: 5, part_count: 8, loose_price: 12, kit_price: 25 }
  expect compare_in_shops(20_000, kind) > 4000
}

test "where many sets have one price, a search breaks the tie as the clerk does" {
  kind = ShopKind { loose_count: 3, part_count: 6, loose_price: 2, kit_price: 2 }
  expect compare_in_shops(20_000, kind) > 3000
}
