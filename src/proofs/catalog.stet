// Lemmas about where a chain of substitutions can lead.
part of catalog

proof fn chain_descends(catalog: Catalog, steps: [Substitution]) {
  require catalog.listing.is_chain(steps), every step in steps { step.reason is not :own_kit }
  claim catalog.ranks.get(steps[0].part) is some(rank)
    and every next, _ in steps[steps.size - 1].by {
      is_below(catalog.ranks, next, if is_one_way(steps) { rank } else { rank + 1 })
    }

  if steps.size > 1 { chain_descends(catalog, steps[..steps.size - 1]) }
  step_descends(catalog, steps[steps.size - 1])
}

proof fn chain_stays_in(listing: Listing, steps: [Substitution], numbers: Set<PartNumber>) {
  require listing.is_chain(steps), every step in steps { step.reason is :replaced | :interchange }
  require numbers.has(steps[0].part), listing.is_closed(numbers, false)
  claim every next, _ in steps[steps.size - 1].by { numbers.has(next) }

  if steps.size > 1 { chain_stays_in(listing, steps[..steps.size - 1], numbers) }
  spec last = steps[steps.size - 1]
  prove every next, _ in last.by { listing.leads_to(last.part, next, false) }
}

proof fn step_descends(catalog: Catalog, step: Substitution) {
  require catalog.listing.allows(step), step.reason is not :own_kit
  claim catalog.ranks.get(step.part) is some(rank) and every next, _ in step.by {
    is_below(catalog.ranks, next, if step.reason is :interchange { rank + 1 } else { rank })
  }
}

proof fn successors_are_reached(listing: Listing, older: PartNumber, reached: Set<PartNumber>) {
  require reached.has(older), listing.is_closed(reached, false)
  claim every newer: PartNumber {
    if listing.supersedes(newer, older) { reached.has(newer) }
  }

  prove every steps: List<Substitution> {
    if listing.is_succession(steps) and steps[0].part == older {
      every next, _ in steps[steps.size - 1].by { reached.has(next) }
    }
  } by {
    chain_stays_in(listing, steps, reached)
  }
}

pub proof fn newer_ranks_lower(catalog: Catalog) {
  claim every newer: PartNumber {
    every older: PartNumber {
      if catalog.listing.supersedes(newer, older) { not catalog.ranks_no_higher(older, newer) }
    }
  }

  prove every steps: List<Substitution> {
    if catalog.listing.is_succession(steps) {
      every next, _ in steps[steps.size - 1].by { not catalog.ranks_no_higher(steps[0].part, next) }
    }
  } by {
    chain_descends(catalog, steps)
  }
}
