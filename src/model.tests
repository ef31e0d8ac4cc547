// Compares the search with a clerk who tries every way of finding each piece, one at a time.
import random
import ./catalog { CatalogError }
import ./listing { Listing, Part, PartList, PartNumber }
import ./shop { for_another_engine, for_later_builds, look_up, stocked }

// `tried` has the numbers that this piece has already been, so that interchanges don't loop.
data Piece { number: PartNumber, tried: List<PartNumber> = [] }
data Counter { sold: List<PartNumber> = [], spare: List<PartNumber> = [], cents: Int = 0 }
type Clerk { listing: Listing, misfits: Set<PartNumber>, needs: PartList, best_cents: Int? = none }

fn one_by_one(list: PartList) -> List<PartNumber> {
  list.entry_list().flat_map(entry => List.filled(entry.value, entry.key))
}

fn Clerk.stand_ins(self, number: PartNumber, with_contents: Bool) -> List<List<PartNumber>> {
  part = @listing.parts[number]
  var lists = part.replaced_by.map(list => one_by_one(list))
  if with_contents and part.contains.size > 0 { lists.push(one_by_one(part.contains)) }
  for other, other_part in @listing.parts {
    if part.interchanges_with.has(other) or other_part.interchanges_with.has(number) {
      lists.push([other])
    }
  }

  lists
}

fn Clerk.reached(self, take numbers: List<PartNumber>, with_contents: Bool) -> List<PartNumber> {
  var at = 0
  while at < numbers.size {
    for next in @stand_ins(numbers[at], with_contents).flatten() { numbers.push_unique(next) }
    at += 1
  }

  numbers
}

fn Clerk.kits_to_open(self) -> List<PartNumber> {
  wanted = @reached(@needs.keys(), true)
  @listing.parts.keys().filter(kit => {
    @reached([kit], false).all(next => not wanted.has(next) or @reached([next], false).has(kit))
  })
}

fn Clerk.sell(self, take counter: Counter, number: PartNumber) -> Counter? {
  part = @listing.parts[number]
  stock = try part.stock
  if @misfits.has(number) or part.contains.any((inner, _) => @misfits.has(inner)) { return none }
  if counter.sold.count(sold => sold == number) == stock.on_hand { return none }

  counter.sold.push(number)
  counter.cents += stock.price.units
  counter
}

fn Clerk.find(edit self, pieces: [Piece], counter: Counter, kits: [PartNumber]) {
  if @best_cents is some(best) and counter.cents >= best { return }
  Piece { number, tried } = pieces.first() else {
    @best_cents = counter.cents
    return
  }

  rest = pieces[1..]
  if counter.spare.find(number) is some(at) {
    @find(rest, Counter { ..counter, spare: counter.spare[..at] + counter.spare[at + 1..] }, kits)
  }

  if @sell(counter, number) is some(after) { @find(rest, after, kits) }

  for kit in kits {
    contents = one_by_one(@listing.parts[kit].contains)
    if contents.has(number) and @sell(copy counter, kit) is some(after) {
      @find(pieces, Counter { ..after, spare: after.spare + contents }, kits)
    }
  }

  for list in @stand_ins(number, true) {
    if list.any(next => tried.has(next)) { continue }
    @find(list.map(next => Piece { number: next, tried: tried + [number] }) + rest, counter, kits)
  }
}

const loose_count = 5
const part_count = 8  // The numbers from `loose_count` on are kits.

fn random_list(edit rng: random.Rng, numbers: Int, max_size: Int) -> PartList {
  var list = PartList()
  for _ in 0..=rng.below(max_size) { list["{rng.below(numbers)}"] = 1 + rng.below(3) / 2 }
  list
}

fn random_part(edit rng: random.Rng, is_kit: Bool) -> Part {
  var part = stocked(rng.below(4), rng.below(if is_kit { 25 } else { 12 }))
  if is_kit { part.contains = random_list(edit rng, loose_count, 3) }
  while rng.below(4) == 0 { part.replaced_by.push(random_list(edit rng, part_count, 2)) }
  if rng.below(8) == 0 { part.interchanges_with.push("{rng.below(part_count)}") }
  part
}

fn random_clerk(edit rng: random.Rng) -> Clerk {
  var listing = Listing {}, misfits = Set<PartNumber>()
  for index in 0..part_count {
    var part = random_part(edit rng, is_kit: index >= loose_count)
    if rng.below(8) == 0 {
      part = if rng.below(2) == 0 { for_another_engine(part) } else { for_later_builds(part) }
      misfits.add("{index}")
    }

    listing.parts["{index}"] = part
  }

  Clerk { listing, misfits, needs: random_list(edit rng, part_count, 3) }
}

test "the search finds a set whenever the clerk does, and at the clerk's best price" {
  set_time_limit(300s)
  var rng = random.new(1), sets_found = 0
  for _ in 0..5000 {
    var clerk = random_clerk(edit rng)
    set = look_up(clerk.listing, clerk.needs) catch CatalogError(error) {
      expect error is :circular(_)
      continue
    }

    pieces = one_by_one(clerk.needs).map(number => Piece { number })
    clerk.find(pieces, Counter {}, clerk.kits_to_open())
    expect set?.total().units == clerk.best_cents
    if set is not none { sets_found += 1 }
  }

  expect sets_found > 1000
}
