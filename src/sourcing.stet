// Follows replaced numbers and kits to the cheapest complete set that can be had by some day.
//
// It gathers the offers and the substitutions, poses them as a covering problem, solves that, and
// reads the set out of the cover.
import ./catalog { Catalog }
import ./effort { Effort, TooComplex }
import ./interchanges { Shortcuts, Stops }
import ./layout { Layout }
import ./listing { Money, PartNumber, Substitution }
import ./lookup { Lookup }
import ./offers { Offer, find_offers, find_reach }
import ./part_set { PartSet }
import ./posing
import ./ways_back

const cells_per_substitution = 3  // the memory that it takes, apart from the numbers in it

// Returns none if no set in the lookup's scope covers its needs, in time and for at most
// `max_total`.
pub fn cheapest_set(lookup: Lookup, edit effort: Effort, max_total: Money? = none) -> PartSet?
    fails TooComplex {
  claim if succeeds and result is some(set) { set.is_valid(lookup) }

  Lookup { catalog, needs, have, .. } = lookup
  effort.free_all()
  reach = find_reach(lookup, edit effort)
  offers = find_offers(lookup, reach, edit effort)
  shortcuts = find_shortcuts(lookup, reach.followed, offers, edit effort)
  substitutions = find_substitutions(catalog, reach.followed, shortcuts, edit effort)
  var layout = Layout(offers, substitutions)
  (problem, cent_weight) = posing.pose(lookup, reach.wanted.keys(), edit layout, edit effort)
  budget = max_total.map(total => cent_weight.times(:small(total.units + 1)))
  found = try ways_back.solve(lookup, problem, layout, budget, edit effort)
  var set = layout.set_from(found.uses)

  // Ranks would put the step to a part's own kit after the steps from that kit.
  if set.uses_own_kit() {
    set.swaps.sort_by(swap => {
      reach.followed.position(swap.substitution.part) else panic("it's followed")
    })
  }

  set.check(catalog, needs, have)
  set
}

fn find_shortcuts(
  lookup: Lookup,
  followed: Set<PartNumber>,
  offers: [Offer],
  edit effort: Effort,
) -> Shortcuts {
  Lookup { catalog, needs, .. } = lookup
  groups = interchanges.large_groups(catalog, followed)
  if groups.is_empty() { return Shortcuts() }

  var stops = Stops { called_for: Set.of(needs.keys()) }
  for number in followed {
    part = catalog.listing.parts[number]
    for list in part.replaced_by + [part.contains] {
      stops.called_for.extend(list.keys())
      if not list.is_empty() { stops.could_be_met.add(number) }
    }
  }

  for Offer { pieces, newer, .. } in offers {
    stops.could_be_met.extend(pieces.keys())
    stops.may_be_barred.extend(pieces.keys().filter(number => newer.has(number)))
  }

  interchanges.find_shortcuts(catalog, groups, stops, edit effort)
}

// Each substitution comes before those for the parts that it leads to, apart from interchanges and
// steps to a part's own kit.
fn find_substitutions(
  catalog: Catalog,
  followed: Set<PartNumber>,
  take shortcuts: Shortcuts,
  edit effort: Effort,
) -> List<Substitution> {
  claim if succeeds {
    every substitution in result {
      followed.has(substitution.part) and catalog.listing.allows(substitution)
    }
  }

  var found = List<Substitution>()
  for number in followed.keys().sorted_by(number => -catalog.ranks[number]) {
    var substitutions = catalog.substitutions(number)
    if edit shortcuts.get(number) is some(others) {
      // Each is crossed off as it's kept, since it may be listed both ways.
      substitutions.retain(
        swap => swap.reason is not :interchange or others.swap_remove(swap.by.key_at(0))
      )
    }

    effort.hold(
      substitutions.sum(
        substitution => cells_per_substitution + catalog.cells_per_number * substitution.by.size
      )
    )
    found.append(substitutions)
  }

  found
}
