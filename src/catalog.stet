// A listing whose entries are known to agree with each other, with indexes for following them.
import graph
import ./listing { Listing, Part, PartNumber, RepairVersion, Substitution }

// For each number, the parts whose entries mention it.
type Index = Map<PartNumber, List<PartNumber>>

pub type Catalog {
  pub readonly listing: Listing,
  pub readonly ranks: Map<PartNumber, Int>,  // Only parts that interchange have the same rank.
  interchanges: Index,
  kits: Index,
}
  claim every number, part in @listing.parts { is_ranked(@ranks, number, part) }
  claim every number, others in @interchanges {
    every other in others { @listing.lists_interchange(other, number) }
  }

// A part ranks above its replacements and its contents, so neither can lead back to it.
spec fn is_ranked(ranks: Map<PartNumber, Int>, number: PartNumber, part: Part) -> Bool {
  ranks.get(number) is some(rank)
    and every list in part.replaced_by {
      every next, _ in list { is_below(ranks, next, rank) }
    }
    and every inner, _ in part.contains { is_below(ranks, inner, rank) }
    and every other in part.interchanges_with { ranks.get(other) == rank }
}

spec fn is_below(ranks: Map<PartNumber, Int>, number: PartNumber, limit: Int) -> Bool {
  ranks.get(number) is some(rank) and rank < limit
}

pub type CatalogError =
  | ambiguous_repair(Text)
  | unknown_part(entry: Text, number: PartNumber)
  | empty_replacement(PartNumber)
  | nested_kit(PartNumber)
  | circular(PartNumber)

pub CatalogError is Shown {
  fn text(self) -> LogLine {
    match self {
      :ambiguous_repair(name) => "two versions of the repair {name} fit the same vehicle"
      :unknown_part(entry, number) => "the entry {entry} mentions {number}, which isn't a part"
      :empty_replacement(number) => "the part {number} is replaced by an empty list"
      :nested_kit(number) => "the kit {number} contains a kit, so list that kit's parts instead"
      :circular(number) => "the replacements or contents of {number} lead back to it"
    }
  }
}

pub fn Catalog.new(take listing: Listing) -> Catalog fails CatalogError {
  claim if succeeds { identical(result.listing, listing) }

  for name, versions in listing.repairs {
    if is_ambiguous(versions) { fail CatalogError.ambiguous_repair(name) }
    for version in versions { check_known(listing, name, version.parts.keys()) }
  }

  for number, part in listing.parts { check_part(listing, number, part) }

  Catalog {
    ranks: rank_parts(listing),
    interchanges: index_interchanges(listing),
    kits: index_kits(listing),
    listing,
  }
}

// Everything that can directly take the place of one `number`.
pub fn Catalog.substitutions(self, number: PartNumber) -> List<Substitution> {
  claim every substitution in result { @listing.allows(substitution) }

  part = @listing.parts[number]
  var found = part.replaced_by.map(by => Substitution { part: number, reason: :replaced, by })
  if part.is_kit() {
    found.push(Substitution { part: number, reason: :kit_contents, by: part.contains })
  }

  for other in part.interchanges_with + mentions(@interchanges, number) {
    found.push(Substitution { part: number, reason: :interchange, by: Map.of_pairs([(other, 1)]) })
  }

  found
}

pub fn Catalog.kits_with(self, number: PartNumber) -> List<PartNumber> { mentions(@kits, number) }

fn mentions(index: Index, number: PartNumber) -> List<PartNumber> { index.get(number) else [] }

// Once a one-way replacement has been followed, no further steps arrive back at the old number.
pub proof fn no_way_back(catalog: Catalog, steps: [Substitution]) {
  require is_chain(catalog.listing, steps), steps[0].reason is :replaced
  claim not steps[steps.size - 1].by.has(steps[0].part)

  chain_descends(catalog, steps)
}

spec fn is_chain(listing: Listing, steps: [Substitution]) -> Bool {
  steps.size > 0
    and every step in steps { listing.allows(step) }
    and every at in 1..steps.size { steps[at - 1].by.has(steps[at].part) }
}

proof fn chain_descends(catalog: Catalog, steps: [Substitution]) {
  require is_chain(catalog.listing, steps), steps[0].reason is :replaced
  claim catalog.ranks.get(steps[0].part) is some(rank)
    and every next, _ in steps[steps.size - 1].by { is_below(catalog.ranks, next, rank) }

  if steps.size > 1 { chain_descends(catalog, steps[..steps.size - 1]) }
  step_descends(catalog, steps[steps.size - 1])
}

proof fn step_descends(catalog: Catalog, step: Substitution) {
  require catalog.listing.allows(step)
  claim catalog.ranks.get(step.part) is some(rank) and every next, _ in step.by {
    is_below(catalog.ranks, next, if step.reason is :interchange { rank + 1 } else { rank })
  }
}

fn check_known(listing: Listing, entry: Str, numbers: [PartNumber]) {
  for number in numbers {
    if not listing.parts.has(number) { fail CatalogError.unknown_part(entry, number) }
  }
}

fn check_part(listing: Listing, number: PartNumber, part: Part) {
  check_known(listing, number, one_way_targets(part) + part.interchanges_with)
  if part.replaced_by.any(list => list.is_empty()) { fail CatalogError.empty_replacement(number) }
  if part.contains.any((inner, _) => listing.parts[inner].is_kit()) {
    fail CatalogError.nested_kit(number)
  }
}

fn one_way_targets(part: Part) -> List<PartNumber> {
  part.replaced_by.flat_map(list => list.keys()) + part.contains.keys()
}

fn rank_parts(listing: Listing) -> Map<PartNumber, Int> {
  claim if succeeds {
    every number, part in listing.parts { is_ranked(result, number, part) }
  }

  var edges = List<(PartNumber, PartNumber)>(), ranks = Map<PartNumber, Int>()
  for number, part in listing.parts {
    for next in one_way_targets(part) { edges.push((number, next)) }
    for other in part.interchanges_with { edges.extend([(number, other), (other, number)]) }
  }

  for rank, group in graph.strongly_connected_components(listing.parts.keys(), edges) {
    for number in group { ranks[number] = rank }
  }

  for number, part in listing.parts {
    if not has_proper_rank(ranks, number, part) { fail CatalogError.circular(number) }
  }

  ranks
}

fn has_proper_rank(ranks: Map<PartNumber, Int>, number: PartNumber, part: Part) -> Bool {
  claim result == is_ranked(ranks, number, part)

  rank = ranks[number]
  part.replaced_by.all(list => list.all((next, _) => ranks[next] < rank))
    and part.contains.all((inner, _) => ranks[inner] < rank)
    and part.interchanges_with.all(other => ranks[other] == rank)
}

fn index_interchanges(listing: Listing) -> Index {
  claim every number, others in result {
    every other in others { listing.lists_interchange(other, number) }
  }

  var index = Index()
  for number, part in listing.parts {
    for other in part.interchanges_with { index.get_or_insert(other, []).push(number) }
  }

  index
}

fn index_kits(listing: Listing) -> Index {
  var index = Index()
  for number, part in listing.parts {
    for inner, _ in part.contains { index.get_or_insert(inner, []).push(number) }
  }

  index
}

fn is_ambiguous(versions: [RepairVersion]) -> Bool {
  for index, version in versions {
    for earlier in versions[..index] {
      if version.fits.any(one => earlier.fits.any(other => one.overlaps(other))) { return true }
    }
  }

  false
}
