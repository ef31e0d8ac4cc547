// Splits a list into portions that can't affect each other's sets.
import graph
import ./catalog { Catalog }
import ./effort { Effort, TooComplex }
import ./listing { Days, PartList, PartNumber }
import ./lookup { Lookup }
import ./offers { Reach, find_candidates, find_reach, supplies }
import ./part_set { Item }

// A list's portions and their items hold each number about this many times.
const copies_in_a_split = 4

// `steps_toward` holds each number as it's reached, in a list, and in order of rank.
const copies_in_a_walk = 3

const numbers_in_a_step = 2  // where it starts and where it ends

// Some lines of a list, all the numbers that bear on them, and all that could be had for them.
pub data Portion { needs: PartList = Map(), numbers: List<PartNumber> = [], items: List<Item> = [] }

// The later days on which something could arrive, in order.
pub fn Portion.days_after(self, day: Days) -> List<Days> {
  Set.of(@items.map(item => item.days)).keys().filter(other => other > day).sorted()
}

// The portions are independent on any day that the lookup allows.
pub fn split_list(lookup: Lookup, edit effort: Effort) -> List<Portion> fails TooComplex {
  claim if succeeds {
    every portion in result {
      every number, _ in portion.needs { lookup.needs.has(number) }
    }
  }

  catalog = lookup.catalog
  effort.free_all()
  Reach { wanted, followed } = find_reach(lookup, edit effort)
  var nodes = Map<PartNumber, Size>(), ties = graph.UnionFind(), items = List<Item>()
  for node, number in find_candidates(lookup, wanted, edit effort).keys() {
    effort.hold(copies_in_a_split * catalog.cells_per_number)
    nodes[number] = node
  }

  for number in followed {
    for next in catalog.next_numbers(number, :all) { _ = ties.union(nodes[number], nodes[next]) }
  }

  var old_kits = List<PartNumber>()
  for number, node in nodes {
    part = catalog.listing.parts[number]
    effort.look_up(part.contains.size)
    found = supplies(lookup, number)
    items.append(found.map(supply => supply.item))
    if found.is_empty() or not part.is_kit() or not lookup.opens_any(number) { continue }

    if not followed.has(number) and catalog.has_stand_in(number) { old_kits.push(number) }
    for inner, _ in part.contains {
      if wanted.has(inner) { _ = ties.union(node, nodes[inner]) }
    }
  }

  // A need for a number that replaced a kit can keep it shut, though they share no part.
  for (number, next) in steps_toward(catalog, old_kits, wanted, edit effort) {
    _ = ties.union(nodes.get_or_insert(number, nodes.size), nodes.get_or_insert(next, nodes.size))
  }

  portions_of(lookup.needs, items, nodes, ties.labels(nodes.size))
}

// Numbers are in one portion if their nodes have the same label.
fn portions_of(
  needs: PartList,
  take items: List<Item>,
  nodes: Map<PartNumber, Size>,
  labels: [Size],
) -> List<Portion> {
  claim every portion in result {
    every number, _ in portion.needs { needs.has(number) }
  }

  var portions = Map<Size, Portion>()
  for number, quantity in needs {
    portions.get_or_insert(labels[nodes[number]], Portion {}).needs[number] = quantity
  }

  for item in take items { portions[labels[nodes[item.part]]].items.push(item) }
  for number, node in nodes {
    if edit portions.get(labels[node]) is some(portion) { portion.numbers.push(number) }
  }

  portions.values()
}

// The replacements and interchanges on the ways from `starts` to any of the `wanted` numbers.
fn steps_toward(
  catalog: Catalog,
  starts: [PartNumber],
  wanted: Set<PartNumber>,
  edit effort: Effort,
) -> List<(PartNumber, PartNumber)> {
  numbers = catalog.reachable(starts, :stand_ins, edit effort).keys()
  effort.hold(copies_in_a_walk * catalog.cells_per_number * numbers.size)
  var leading_ranks = Set<Int>(), steps = List<(PartNumber, PartNumber)>()
  for number in numbers.sorted_by(number => catalog.ranks[number]) {
    nexts = catalog.next_numbers(number, :stand_ins)
    leads = wanted.has(number) or nexts.any(next => leading_ranks.has(catalog.ranks[next]))
    if leads { leading_ranks.add(catalog.ranks[number]) }
  }

  for number in numbers {
    for next in catalog.next_numbers(number, :stand_ins) {
      if leading_ranks.has(catalog.ranks[next]) { steps.push((number, next)) }
    }

    effort.check_room(numbers_in_a_step * catalog.cells_per_number * steps.size)
  }

  steps
}
