// Lemmas about where a chain of substitutions can lead.
part of catalog

proof fn chain_descends(catalog: Catalog, steps: [Substitution]) {
  require catalog.listing.is_chain(steps)
  claim catalog.ranks.get(steps[0].part) is some(rank)
    and every next, _ in steps[steps.size - 1].by {
      is_below(catalog.ranks, next, if is_one_way(steps) { rank } else { rank + 1 })
    }

  if steps.size > 1 { chain_descends(catalog, steps[..steps.size - 1]) }
  step_descends(catalog, steps[steps.size - 1])
}

proof fn chain_stays_in(listing: Listing, steps: [Substitution], numbers: Set<PartNumber>) {
  require listing.is_chain(steps), every step in steps { step.reason is not :kit_contents }
  require numbers.has(steps[0].part), listing.is_closed(numbers, false)
  claim every next, _ in steps[steps.size - 1].by { numbers.has(next) }

  if steps.size > 1 { chain_stays_in(listing, steps[..steps.size - 1], numbers) }
  spec last = steps[steps.size - 1]
  prove every next, _ in last.by { listing.leads_to(last.part, next, false) }
}

proof fn step_descends(catalog: Catalog, step: Substitution) {
  require catalog.listing.allows(step)
  claim catalog.ranks.get(step.part) is some(rank) and every next, _ in step.by {
    is_below(catalog.ranks, next, if step.reason is :interchange { rank + 1 } else { rank })
  }
}

proof fn successors_are_reached(catalog: Catalog, older: PartNumber, reached: Set<PartNumber>) {
  require reached.has(older), catalog.listing.is_closed(reached, false)
  claim every newer: PartNumber {
    if catalog.listing.supersedes(newer, older) {
      reached.has(newer)
        and catalog.ranks.get(older) is some(rank)
        and is_below(catalog.ranks, newer, rank)
    }
  }

  prove every steps: List<Substitution> {
    if catalog.listing.is_succession(steps) and steps[0].part == older {
      catalog.ranks.get(older) is some(rank) and every next, _ in steps[steps.size - 1].by {
        reached.has(next) and is_below(catalog.ranks, next, rank)
      }
    }
  } by {
    chain_descends(catalog, steps)
    chain_stays_in(catalog.listing, steps, reached)
  }
}
