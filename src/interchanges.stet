// Picks out the interchanges that a search needs, in a group of numbers that lists a great many.
//
// A cross-reference list of 400 numbers that all name each other has 160,000 interchanges. But each
// of them counts the same, so a best set only takes a shortest way from a number that's called for
// to one that could be met.
import ./catalog { Catalog }
import ./effort { Effort, TooComplex }
import ./listing { PartNumber }

// A group with no more than this for each number is searched as it's listed.
const max_plain_interchanges = 32

// For each number in a large group, the others that it's worth swapping for.
pub type Shortcuts = Map<PartNumber, Set<PartNumber>>

// What a search can do at a number, other than swap it.
pub data Stops {
  called_for: Set<PartNumber> = Set(),
  could_be_met: Set<PartNumber> = Set(),
  may_be_barred: Set<PartNumber> = Set(),  // A set may have to go around these.
}

// Groups the numbers by rank, and returns the groups that list a great many interchanges.
pub fn large_groups(catalog: Catalog, numbers: Set<PartNumber>) -> List<List<PartNumber>> {
  if numbers.all(number => catalog.count_interchanges(number) <= max_plain_interchanges) {
    return []
  }

  numbers.keys().group_by(number => catalog.ranks[number]).values().filter(group => {
    group.sum(number => catalog.count_interchanges(number)) > max_plain_interchanges * group.size
  })
}

pub fn find_shortcuts(
  catalog: Catalog,
  groups: [List<PartNumber>],
  stops: Stops,
  edit effort: Effort,
) -> Shortcuts fails TooComplex {
  Stops { called_for, could_be_met, may_be_barred } = stops
  var shortcuts = Shortcuts()
  for group in groups {
    for number in group { shortcuts[number] = Set() }
    ends = group.filter(number => could_be_met.has(number) or may_be_barred.has(number))
    for start in group {
      if not called_for.has(start) and not may_be_barred.has(start) { continue }
      var came_from = shortest_ways(catalog, start, group.size, may_be_barred, edit effort)
      effort.look_up(ends.size)
      for end in ends {
        var number = copy end
        while number != start and came_from.swap_remove(number) is some(before) {
          if shortcuts[before].add(number) { effort.hold(catalog.cells_per_number) }
          number = before
        }
      }
    }
  }

  shortcuts
}

// For each number that's reached without passing a barred one, the number that comes before it.
fn shortest_ways(
  catalog: Catalog,
  start: PartNumber,
  group_size: Size,
  may_be_barred: Set<PartNumber>,
  edit effort: Effort,
) -> Map<PartNumber, PartNumber> {
  var came_from = Map.of_pairs([(copy start, copy start)]), at = 0
  while at < came_from.size < group_size {
    number = copy came_from.key_at(at)
    at += 1
    if number != start and may_be_barred.has(number) { continue }
    effort.look_up(catalog.count_interchanges(number))
    for other in catalog.interchanges_of(number) { _ = came_from.get_or_insert(other, number) }
  }

  came_from
}
