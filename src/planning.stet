// Chooses the day by which a plan is ready. A plan is a set, some of whose parts may be ordered.
//
// Waiting longer never loses a set or makes the cheapest one dearer. So the best day can be found
// by halving the list of days on which something could arrive.
import ./catalog { Catalog }
import ./effort { Effort, TooComplex }
import ./listing { Days, PartList, PartNumber, Quantity, max_days }
import ./part_set { PartSet }
import ./sourcing { Scope }
import ./vehicle { Vehicle }

// Why a number has no plan.
pub type Obstacle = too_late | nothing_fits | unavailable

// Returns none if no plan in the scope is ready in time. If it has to settle for a plan that may
// not be the best, it sets `effort.was_cut_short`.
pub fn best_plan(
  catalog: Catalog,
  vehicle: Vehicle,
  needs: PartList,
  within_days: Days?,
  edit effort: Effort,
  scope: Scope = :any_set,
) -> PartSet? fails TooComplex {
  match within_days {
    none => soonest_plan(catalog, vehicle, needs, edit effort, scope)
    some(days) => cheapest_plan(catalog, vehicle, needs, days, edit effort, scope)
  }
}

fn soonest_plan(
  catalog: Catalog,
  vehicle: Vehicle,
  needs: PartList,
  edit effort: Effort,
  scope: Scope,
) -> PartSet? {
  // The shelf comes first, with all of the steps, so that this finds whatever `find_set` would.
  if sourcing.cheapest_set(catalog, vehicle, needs, edit effort, scope) is some(set) { return set }

  var days = sourcing.lead_times(catalog, vehicle, needs, edit effort, scope)
  var soonest: PartSet? = none
  {
    while days.get(days.size / 2) is some(day) {
      found = effort.in_a_hurry(hurried => {
        sourcing.cheapest_set(catalog, vehicle, needs, edit hurried, scope, day)
      })

      if found is some(set) {
        days.retain(other => other < set.ready_in_days())
        soonest = set
      } else {
        days.retain(other => other > day)
      }
    }

    day = (try soonest).ready_in_days()
    sourcing.cheapest_set(catalog, vehicle, needs, edit effort, scope, day)
  } catch TooComplex(too_complex) {
    if soonest is none { fail too_complex }
    effort.was_cut_short = true
    soonest
  }
}

fn cheapest_plan(
  catalog: Catalog,
  vehicle: Vehicle,
  needs: PartList,
  within_days: Days,
  edit effort: Effort,
  scope: Scope,
) -> PartSet? {
  var best = try sourcing.cheapest_set(catalog, vehicle, needs, edit effort, scope, within_days)
  if best.ready_in_days() == 0 { return best }

  {
    var days = [Days(0)] + sourcing.lead_times(catalog, vehicle, needs, edit effort, scope)
    days.retain(other => other < best.ready_in_days())

    // Any sooner plan usually costs more, which the last of these days shows at once.
    var next = days.last()
    while not effort.was_cut_short and next is some(day) {
      found = sourcing.cheapest_set(catalog, vehicle, needs, edit effort, scope, day, best.total())
      if found is some(set) {
        days.retain(other => other < set.ready_in_days())
        best = set
      } else {
        days.retain(other => other > day)
      }

      next = days.get(days.size / 2)
    }
  } catch TooComplex(_) {
    effort.was_cut_short = true
  }

  best
}

// Whether there's a plan for this number alone.
pub fn has_plan(
  catalog: Catalog,
  vehicle: Vehicle,
  number: PartNumber,
  quantity: Quantity,
  within_days: Days,
  edit effort: Effort,
) -> Bool fails TooComplex {
  alone = Map.of_pairs([(number, quantity)])
  sourcing.count_available(catalog.listing, vehicle, number, within_days) >= quantity
    or sourcing.cheapest_set(catalog, vehicle, alone, edit effort, :any_set, within_days)
      is not none
}

// For a number that has no plan within these days.
pub fn find_obstacle(
  catalog: Catalog,
  vehicle: Vehicle,
  number: PartNumber,
  quantity: Quantity,
  within_days: Days,
  edit effort: Effort,
) -> Obstacle fails TooComplex {
  if not could_fit(catalog, vehicle, number, edit effort) { return :nothing_fits }
  is_late =
    within_days < max_days and has_plan(catalog, vehicle, number, quantity, max_days, edit effort)
  if is_late { :too_late } else { :unavailable }
}

// Whether `number` could be had from a shelf with no end of every part. No kit need be opened
// there, since a kit fits only if its parts do. Numbers that interchange share a rank, and so an
// answer.
fn could_fit(catalog: Catalog, vehicle: Vehicle, number: PartNumber, edit effort: Effort) -> Bool {
  reached = catalog.reachable([number], into_kits: true, edit effort)
  var met_ranks = Set<Int>()
  for next in reached.keys().sorted_by(next => catalog.ranks[next]) {
    is_met = catalog.listing.fits(next, vehicle)
      or catalog.substitutions(next).any(substitution => {
        substitution.by.all((other, _) => met_ranks.has(catalog.ranks[other]))
      })

    if is_met { met_ranks.add(catalog.ranks[next]) }
  }

  met_ranks.has(catalog.ranks[number])
}
