// A listing whose entries are known to agree with each other, with indexes for following them.
import graph
import ./effort { Effort, TooComplex, bytes_per_cell }
import ./listing {
  Listing, Part, PartList, PartNumber, Reason, RepairVersion, Substitution, is_one_way,
}

part proofs/catalog

// For each number, the parts whose entries mention it.
type Index = Map<PartNumber, List<PartNumber>>

// Which of the catalog's links a walk follows. A number's stand-ins are what replaces it or
// interchanges with it. `all` also leads from a kit to its contents, and from a part to its own
// kit.
pub type Links = stand_ins | all

pub type Catalog {
  pub readonly listing: Listing,
  pub readonly ranks: Map<PartNumber, Int>,  // Only parts that interchange have the same rank.
  pub readonly cells_per_number: Int,        // the memory that its longest number takes in a set
  interchanges: Index,
  kits: Index,
}
  claim every number, part in @listing.parts { is_ranked(@listing, @ranks, number, part) }
  claim every number, others in @interchanges {
    every other in others { @listing.lists_interchange(other, number) }
  }
  claim every number, part in @listing.parts {
    is_indexed(@interchanges, number, part.interchanges_with)
  }

spec fn is_indexed(index: Index, number: PartNumber, mentioned: [PartNumber]) -> Bool {
  every other in mentioned { index.get(other) is some(numbers) and numbers.has(number) }
}

// A part ranks above its replacements and its contents, so neither can lead back to it. Only
// the step to its own kit goes up.
spec fn is_ranked(
  listing: Listing,
  ranks: Map<PartNumber, Int>,
  number: PartNumber,
  part: Part,
) -> Bool {
  ranks.get(number) is some(rank)
    and every list in part.replaced_by {
      listing.names_own_kit(number, list) or every next, _ in list { is_below(ranks, next, rank) }
    }
    and every inner, _ in part.contains { is_below(ranks, inner, rank) }
    and every other in part.interchanges_with { ranks.get(other) == rank }
}

spec fn is_below(ranks: Map<PartNumber, Int>, number: PartNumber, limit: Int) -> Bool {
  ranks.get(number) is some(rank) and rank < limit
}

pub spec fn Catalog.ranks_no_higher(self, number: PartNumber, other: PartNumber) -> Bool {
  (@ranks.get(number) else 0) <= (@ranks.get(other) else 0)
}

// Whether a walk has no step from this number to a kit that it's now sold in.
spec fn Catalog.only_descends(self, number: PartNumber, links: Links) -> Bool {
  part = @listing.parts.get(number) else return true
  links is :stand_ins or every list in part.replaced_by { not @listing.names_own_kit(number, list) }
}

pub type CatalogError =
  | ambiguous_repair(Text)
  | unknown_part(entry: Text, number: PartNumber)
  | empty_replacement(PartNumber)
  | nested_kit(PartNumber)
  | circular(PartNumber)

pub CatalogError is Shown {
  fn text(self) -> LogLine {
    match self {
      :ambiguous_repair(name) => "two versions of the repair {name} fit the same vehicle"
      :unknown_part(entry, number) => "the entry {entry} mentions {number}, which isn't a part"
      :empty_replacement(number) => "the part {number} is replaced by an empty list"
      :nested_kit(number) => "the kit {number} contains a kit, so list that kit's parts instead"
      :circular(number) => "the replacements or contents of {number} lead back to it"
    }
  }
}

pub fn Catalog.new(take listing: Listing) -> Catalog fails CatalogError {
  claim if succeeds { identical(result.listing, old listing) }

  for name, versions in listing.repairs {
    if is_ambiguous(versions) { fail CatalogError.ambiguous_repair(name) }
    for version in versions { check_known(listing, name, version.parts.keys()) }
  }

  for number, part in listing.parts { check_part(listing, number, part) }

  Catalog {
    ranks: rank_parts(listing),
    cells_per_number: cells_for_number(listing.parts.map((number, _) => number.size).max() else 0),
    interchanges: index_interchanges(listing),
    kits: index_kits(listing),
    listing,
  }
}

// This is an estimate. A number takes a cell for its entry in a set and one for its text. Long text
// counts for twice its size, since what holds it is rounded up.
fn cells_for_number(bytes: Size) -> Int { 2 + 2 * bytes / bytes_per_cell }

// Everything that can directly take the place of one `number`.
pub fn Catalog.substitutions(self, number: PartNumber) -> List<Substitution> {
  claim every substitution in result {
    substitution.part == number and @listing.allows(substitution)
  }

  part = @listing.parts[number]
  var found = List<Substitution>()
  for by in part.replaced_by {
    reason = @reason_to_follow(number, by, :all) else continue
    found.push(Substitution { part: number, reason, by })
  }

  if part.is_kit() {
    found.push(Substitution { part: number, reason: :kit_contents, by: part.contains })
  }

  for other in @interchanges_of(number) {
    found.push(Substitution { part: number, reason: :interchange, by: Map.of_pairs([(other, 1)]) })
  }

  found
}

// Says why one of a number's `replaced_by` lists is followed, or none if it isn't. A part's own kit
// is found from the part anyway, so it's followed only if something stands for it.
fn Catalog.reason_to_follow(self, number: PartNumber, list: PartList, links: Links) -> Reason? {
  if not @listing.names_own_kit(number, list) { return :replaced }
  if links is :all and @has_stand_in(list.key_at(0)) { :own_kit } else { none }
}

// Whether anything replaces this kit or interchanges with it.
pub fn Catalog.has_stand_in(self, kit: PartNumber) -> Bool { @count_next(kit, :stand_ins) > 0 }

// Returns `starts` and every number that they lead to, nearest first. `graph.reachable` does the
// same, but its claims can't be used of a step that may panic.
pub fn Catalog.reachable(
  self,
  starts: [PartNumber],
  links: Links,
  edit effort: Effort,
) -> Set<PartNumber> fails TooComplex {
  claim if succeeds {
    every start in starts { result.has(start) }
  }

  claim if succeeds { @listing.is_closed(result, into_contents: links is :all) }

  // It never goes up in rank, unless some part could be followed to its own kit.
  claim if succeeds and every number in result { @only_descends(number, links) } {
    every number in result {
      any start in starts { @ranks_no_higher(number, start) }
    }
  }

  var found = Set.of(starts), newest = found.keys()
  while not newest.is_empty() {
    invariant if every number in found { @only_descends(number, links) } {
      every number in found {
        any start in starts { @ranks_no_higher(number, start) }
      }
    }

    invariant every start in starts { found.has(start) }
    invariant every number in newest { found.has(number) }
    invariant every number in found {
      newest.has(number) or every next: PartNumber {
        if @listing.leads_to(number, next, into_contents: links is :all) { found.has(next) }
      }
    }

    effort.look_up(newest.sum(number => 1 + @count_next(number, links)))
    newest = @add_next(edit found, newest, links, effort)
  }

  found
}

// Adds what these numbers lead to, and returns those that weren't there yet.
fn Catalog.add_next(
  self,
  edit found: Set<PartNumber>,
  numbers: [PartNumber],
  links: Links,
  effort: Effort,
) -> List<PartNumber> fails TooComplex {
  claim if succeeds {
    every number: PartNumber {
      found.has(number) == ((old found).has(number) or result.has(number))
    }
  }

  claim if succeeds {
    every number in numbers {
      every next: PartNumber {
        if @listing.leads_to(number, next, into_contents: links is :all) { found.has(next) }
      }
    }
  }

  claim if succeeds and every number in numbers { @only_descends(number, links) } {
    every next in result {
      any number in numbers { @ranks_no_higher(next, number) }
    }
  }

  var added = List<PartNumber>()
  for number in numbers {
    // The next numbers are held twice: as they're collected, and once they're added.
    effort.check_room(@cells_per_number * (found.size + 2 * @count_next(number, links)))
    added.append(add_new(edit found, @next_numbers(number, links)))
  }

  added
}

// Returns the numbers that weren't there yet.
fn add_new(edit found: Set<PartNumber>, numbers: [PartNumber]) -> List<PartNumber> {
  claim every number: PartNumber {
    found.has(number) == ((old found).has(number) or numbers.has(number))
      and result.has(number) == (found.has(number) and not (old found).has(number))
  }

  var added = List<PartNumber>()
  for number in numbers {
    if found.add(number) { added.push(number) }
  }

  added
}

pub fn Catalog.next_numbers(self, number: PartNumber, links: Links) -> List<PartNumber> {
  claim every next: PartNumber {
    if @listing.leads_to(number, next, into_contents: links is :all) { result.has(next) }
  }

  // Apart from a part's own kit, it returns only what the listing leads to.
  claim if @only_descends(number, links) {
    every next in result {
      @listing.leads_to(number, next, into_contents: links is :all)
        and @ranks_no_higher(next, number)
    }
  }

  part = @listing.parts[number]
  var numbers = part.replaced_by.flat_map(list => {
    if @reason_to_follow(number, list, links) is none { [] } else { list.keys() }
  })

  if links is :all { numbers.append(part.contains.keys()) }
  numbers + @interchanges_of(number)
}

// A bound on the size of `next_numbers`, so that a search that can't afford them doesn't collect
// them.
fn Catalog.count_next(self, number: PartNumber, links: Links) -> Int {
  part = @listing.parts[number]
  part.replaced_by.sum(list => list.size)
    + (if links is :all { part.contains.size } else { 0 })
    + @count_interchanges(number)
}

// A number is here twice if each of the two lists the other.
pub fn Catalog.interchanges_of(self, number: PartNumber) -> List<PartNumber> {
  @listing.parts[number].interchanges_with + mentions(@interchanges, number)
}

pub fn Catalog.count_interchanges(self, number: PartNumber) -> Int {
  @listing.parts[number].interchanges_with.size + mentions(@interchanges, number).size
}

// The numbers that have replaced `number` one way, directly or through others.
pub fn Catalog.newer_than(self, number: PartNumber, edit effort: Effort) -> Set<PartNumber>
    fails TooComplex {
  claim if succeeds {
    every newer: PartNumber {
      if @listing.supersedes(newer, number) { result.has(newer) }
    }
  }

  successors = @reachable([number], :stand_ins, edit effort)
  proof successors_are_reached(@listing, number, successors)
  proof newer_ranks_lower(self)
  Set.of(successors.keys().filter(next => @ranks[next] < @ranks[number]))
}

// Which of the `reached` numbers could be met with no end of the parts that are at hand. Numbers
// that interchange share a rank, and so an answer.
pub fn Catalog.ranks_met_by(
  self,
  reached: Set<PartNumber>,
  edit effort: Effort,
  is_at_hand: fn(PartNumber) -> Bool,
) -> Set<Int> fails TooComplex {
  numbers = reached.keys().sorted_by(number => @ranks[number])
  var met_ranks = Set<Int>()
  loop {
    known = met_ranks.size
    for number in numbers {
      is_met = is_at_hand(number) or @substitutions(number).any(substitution => {
        substitution.by.all((other, _) => met_ranks.has(@ranks[other]))
      })

      if is_met { met_ranks.add(@ranks[number]) }
    }

    // A part ranks below its own kit, so it learns of that kit in the next pass.
    if met_ranks.size == known or not reached.any(number => @follows_own_kit(number)) {
      return met_ranks
    }

    effort.look_up(numbers.sum(number => 1 + @count_next(number, :all)))
  }
}

// Whether this part is followed to a kit that it's now sold in.
pub fn Catalog.follows_own_kit(self, number: PartNumber) -> Bool {
  @listing.parts[number].replaced_by.any(list => @reason_to_follow(number, list, :all) == :own_kit)
}

pub fn Catalog.kits_with(self, number: PartNumber) -> [PartNumber] { mentions(@kits, number) }

fn mentions(index: Index, number: PartNumber) -> [PartNumber] { index.get(number) else [] }

// Once a one-way replacement has been followed, no further steps arrive back at the old number,
// except by way of a part's own kit.
pub proof fn no_way_back(catalog: Catalog, steps: [Substitution]) {
  require catalog.listing.is_chain(steps), is_one_way(steps)
  require every step in steps { step.reason is not :own_kit }
  claim not steps[steps.size - 1].by.has(steps[0].part)

  chain_descends(catalog, steps)
}

fn check_known(listing: Listing, entry: Str, numbers: [PartNumber]) {
  for number in numbers {
    if not listing.parts.has(number) { fail CatalogError.unknown_part(entry, number) }
  }
}

fn check_part(listing: Listing, number: PartNumber, part: Part) {
  check_known(listing, number, one_way_targets(listing, number) + part.interchanges_with)
  if part.replaced_by.any(list => list.is_empty()) { fail CatalogError.empty_replacement(number) }
  if part.contains.any((inner, _) => listing.parts[inner].is_kit()) {
    fail CatalogError.nested_kit(number)
  }
}

fn one_way_targets(listing: Listing, number: PartNumber) -> List<PartNumber> {
  part = listing.parts[number]
  lists = part.replaced_by.filter(list => not listing.names_own_kit(number, list))
  lists.flat_map(list => list.keys()) + part.contains.keys()
}

fn rank_parts(listing: Listing) -> Map<PartNumber, Int> {
  claim if succeeds {
    every number, part in listing.parts { is_ranked(listing, result, number, part) }
  }

  var edges = List<(PartNumber, PartNumber)>(), ranks = Map<PartNumber, Int>()
  for number, part in listing.parts {
    for next in one_way_targets(listing, number) { edges.push((number, next)) }
    for other in part.interchanges_with { edges.extend([(number, other), (other, number)]) }
  }

  for rank, group in graph.strongly_connected_components(listing.parts.keys(), edges) {
    for number in group { ranks[number] = rank }
  }

  for number, part in listing.parts {
    if not has_proper_rank(listing, ranks, number, part) { fail CatalogError.circular(number) }
  }

  ranks
}

fn has_proper_rank(
  listing: Listing,
  ranks: Map<PartNumber, Int>,
  number: PartNumber,
  part: Part,
) -> Bool {
  claim result == is_ranked(listing, ranks, number, part)

  rank = ranks[number]
  part.replaced_by.all(list => {
    listing.names_own_kit(number, list) or list.all((next, _) => ranks[next] < rank)
  })
    and part.contains.all((inner, _) => ranks[inner] < rank)
    and part.interchanges_with.all(other => ranks[other] == rank)
}

fn index_interchanges(listing: Listing) -> Index {
  claim every number, others in result {
    every other in others { listing.lists_interchange(other, number) }
  }

  claim every number, part in listing.parts { is_indexed(result, number, part.interchanges_with) }

  var index = Index()
  for number, part in listing.parts {
    invariant every done, entry in listing.parts {
      _rest.has(done) or is_indexed(index, done, entry.interchanges_with)
    }

    spec before = index
    for at, other in part.interchanges_with {
      invariant is_indexed(index, number, part.interchanges_with[..at])
      invariant every done, entry in listing.parts {
        if is_indexed(before, done, entry.interchanges_with) {
          is_indexed(index, done, entry.interchanges_with)
        }
      }

      index.get_or_insert(other, []).push(number)
    }
  }

  index
}

fn index_kits(listing: Listing) -> Index {
  var index = Index()
  for number, part in listing.parts {
    for inner, _ in part.contains { index.get_or_insert(inner, []).push(number) }
  }

  index
}

fn is_ambiguous(versions: [RepairVersion]) -> Bool {
  for index, version in versions {
    for earlier in versions[..index] {
      if version.fits.any(one => earlier.fits.any(other => one.overlaps(other))) { return true }
    }
  }

  false
}
