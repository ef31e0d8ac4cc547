// Says when an item that has been replaced may still be used, and when such a kit may be opened.
//
// What a lookup's needs rule out is decided here. The rest depends on the set's substitutions: a
// search keeps to that by the rows in posing.stet, and `SwappedNumbers` judges a finished set.
import ./effort { Effort, TooComplex }
import ./listing { PartNumber }
import ./lookup { Lookup }
import ./part_set { Item, SwappedNumbers }

// Returns those of the `newer` numbers that count as having replaced the item. It's none if every
// need is among them, since the item may then not be used at all, whole or opened.
pub fn replacers_if_usable(lookup: Lookup, item: Item, newer: Set<PartNumber>) -> Set<PartNumber>? {
  claim if result is not none {
    any need, _ in lookup.needs {
      not (newer.has(need) and item.is_replaced_by(lookup.catalog.listing, need))
    }
  }

  replacers = item.replacers(lookup.catalog.listing, newer)
  if lookup.needs.all((need, _) => replacers.has(need)) { none } else { replacers }
}

pub fn is_usable(lookup: Lookup, item: Item, edit effort: Effort) -> Bool fails TooComplex {
  claim if succeeds and result {
    any need, _ in lookup.needs { not item.is_replaced_by(lookup.catalog.listing, need) }
  }

  replacers_if_usable(lookup, item, lookup.catalog.newer_than(item.part, edit effort)) is not none
}

// The needs alone may keep an old kit shut. Otherwise that depends on the rest of the set.
pub fn needs_may_open(
  lookup: Lookup,
  kit: Item,
  newer: Set<PartNumber>,
  edit effort: Effort,
) -> Bool {
  Lookup { catalog, needs, .. } = lookup
  contents = catalog.listing.parts[kit.part].contains
  if contents.any((inner, _) => newer.has(inner) and needs.has(inner)) { return false }
  if not kit.is_brought or newer.is_empty() or contents.any((inner, _) => needs.has(inner)) {
    return true
  }

  // A number that replaced the customer's kit may lead to a part in it, but some other need has to
  // lead there too.
  others = needs.keys().filter(need => not newer.has(need))
  reached = catalog.reachable(others, :all, edit effort)
  contents.any((inner, _) => reached.has(inner))
}

// Whether a kit may be opened in a set whose substitutions are already chosen.
pub fn set_may_open(lookup: Lookup, swapped: SwappedNumbers, kit: Item, edit effort: Effort) -> Bool
    fails TooComplex {
  Lookup { catalog, needs, .. } = lookup
  newer =
    replacers_if_usable(lookup, kit, catalog.newer_than(kit.part, edit effort)) else return false
  not swapped.keep_shut(catalog.listing, needs, kit, newer)
    and needs_may_open(lookup, kit, newer, edit effort)
}
