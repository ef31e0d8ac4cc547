// Finds the numbers that are to blame when a lookup has no answer, by trying each line alone.
import ./catalog { Catalog }
import ./effort { Effort, TooComplex }
import ./listing { PartList, PartNumber, Substitution, max_days }
import ./lookup { Goal, Lookup }
import ./offers
import ./sourcing
import ./vehicle { Vehicle }

// Why a number has no plan.
pub type Obstacle = too_late | nothing_fits | unavailable

pub data Blame {
  parts: List<PartNumber>,
  reasons: Map<PartNumber, Obstacle>,  // Only a plan gives these.
  is_whole: Bool,  // There were steps enough for every line.
  is_any_short: Bool,  // This counts a number even if there were no steps left to find its reason.
}

type Verdict = can_be_had | short(reason: Obstacle?)

// Each line may use all of `have`.
pub fn find(lookup: Lookup, goal: Goal, unused_steps: Int, spare_steps: Int) -> Blame {
  needs = lookup.needs
  var short = Set<PartNumber>()
  verdicts = look_at_each(needs, unused_steps, spare_steps, (number, effort) => {
    line = Map.of_pairs([(number, needs[number])])
    alone = lookup.for_lines(line)
    if not short.has(number) and has_answer(alone, goal, edit effort) { return :can_be_had }
    short.add(number)
    :short(if goal is :plan { find_obstacle(alone, edit effort) } else { none })
  })

  var parts = List<PartNumber>(), reasons = Map<PartNumber, Obstacle>()
  for number, _ in needs {
    some(:short(reason)) = verdicts.get(number) else continue
    parts.push(number)
    if reason is some(obstacle) { reasons[number] = obstacle }
  }

  Blame {
    parts,
    reasons,
    is_whole: verdicts.size == needs.size,
    is_any_short: not short.is_empty(),
  }
}

// Returns what `look` finds for each number, unless it runs out of steps. Each first gets an equal
// share of the spare steps, so that a slow one can't hide the rest. The slow ones then take turns
// with any steps that the search left unused.
fn look_at_each(
  needs: PartList,
  unused_steps: Int,
  spare_steps: Int,
  look: fn(PartNumber, edit Effort) -> Verdict fails TooComplex,
) -> Map<PartNumber, Verdict> {
  var found = Map<PartNumber, Verdict>()
  for (all_steps, shares) in [(spare_steps, needs.size), (unused_steps, 1)] {
    var effort = Effort(all_steps)
    for number, _ in needs {
      if found.has(number) { continue }
      steps = min(all_steps / shares, effort.steps_left)
      ending = effort.lend(Effort.hurried(steps), share => look(number, edit share))
      if ending is :finished(verdict) | :cut_short(verdict) { found[number] = verdict }
    }
  }

  found
}

// Only a plan saves its steps on a number that can be had as listed. Doing that for a set too would
// change what a failure says when the steps run out.
fn has_answer(alone: Lookup, goal: Goal, edit effort: Effort) -> Bool fails TooComplex {
  (goal is :plan and offers.short_as_listed(alone).is_empty())
    or sourcing.cheapest_set(alone, edit effort) is not none
}

// For a lookup of one line, which has no plan.
fn find_obstacle(alone: Lookup, edit effort: Effort) -> Obstacle fails TooComplex {
  number = alone.needs.key_at(0)
  if not could_fit(alone.catalog, alone.vehicle, number, edit effort) { return :nothing_fits }
  is_late = alone.days() < max_days and has_answer(alone.by_day(max_days), :plan, edit effort)
  if is_late { :too_late } else { :unavailable }
}

// Whether `number` could be had from a shelf with no end of every part. No kit need be opened
// there, since a kit fits only if its parts do. That shelf also has whatever the customer brought.
fn could_fit(catalog: Catalog, vehicle: Vehicle, number: PartNumber, edit effort: Effort) -> Bool {
  reached = catalog.reachable([number], :all, edit effort)
  met_ranks =
    catalog.ranks_met_by(reached, edit effort, next => catalog.listing.fits(next, vehicle))
  if not met_ranks.has(catalog.ranks[number]) { return false }
  not reached.any(next => catalog.follows_own_kit(next))
    or fits_going_forward(catalog, vehicle, number, [], edit effort)
}

// A part's own kit may lead to a number that fits, but that one of those on the `way` has replaced.
fn fits_going_forward(
  catalog: Catalog,
  vehicle: Vehicle,
  number: PartNumber,
  way: [PartNumber],
  edit effort: Effort,
  is_own_kit: Bool = false,
) -> Bool fails TooComplex {
  effort.look_up(1 + way.size)
  if way.has(number) { return false }
  may_stop = not is_own_kit and not catalog.newer_than(number, edit effort).has_any(Set.of(way))
  if may_stop and catalog.listing.fits(number, vehicle) { return true }

  further = way + [number]
  for Substitution { reason, by, .. } in catalog.substitutions(number) {
    if reason is :kit_contents and not may_stop { continue }
    all_fit = by.all((next, _) => {
      // allow(may-not-terminate): each level spends effort.
      fits_going_forward(catalog, vehicle, next, further, edit effort, reason is :own_kit)
    })

    if all_fit { return true }
  }

  false
}
