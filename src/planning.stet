// Chooses the day by which a plan is ready. A plan is a set, some of whose parts may be ordered.
//
// Waiting longer never loses a set or makes the cheapest one dearer. So the best day can be found
// by halving the list of days on which something could arrive. That's done for each independent
// portion of a list in turn, since searching all of a long list for each day would take too long.
//
// The plan itself comes from one search of the whole list, and all of this shares one Effort. If
// that isn't enough, search.stet asks again for each portion, with steps of its own.
import ./effort { Effort, TooComplex }
import ./listing { Days }
import ./lookup { Lookup }
import ./part_set { PartSet }
import ./portions { Portion, split_list }
import ./sourcing

// Returns none if no plan in the scope is ready in time. If it has to settle for a plan that may
// not be the best, it sets `effort.was_cut_short`.
pub fn best_plan(lookup: Lookup, edit effort: Effort) -> PartSet? fails TooComplex {
  claim if succeeds and result is some(plan) { plan.is_valid(lookup) }

  if lookup.within_days is none {
    soonest_plan(lookup, edit effort)
  } else {
    cheapest_plan(lookup, edit effort)
  }
}

fn soonest_plan(lookup: Lookup, edit effort: Effort) -> PartSet? {
  // The shelf comes first, with all of the steps, so that this finds whatever `find_set` would.
  if sourcing.cheapest_set(lookup.by_day(0), edit effort) is some(set) { return set }

  portions = split_list(lookup, edit effort)
  var day = try portions.flat_map(portion => portion.days_after(0)).min()
  for portion in portions {
    day = try first_day_with_set(lookup, portion, day, edit effort)
  }

  sourcing.cheapest_set(lookup.by_day(day), edit effort)
}

fn first_day_with_set(
  lookup: Lookup,
  portion: Portion,
  earliest: Days,
  edit effort: Effort,
) -> Days? {
  var days = portion.days_after(earliest), next: Days? = earliest, first: Days? = none
  while next is some(day) {
    // Once some day is known to work, the reserve is kept for finding that day's set.
    steps = if first is none { effort.steps_left } else { effort.steps_above_reserve() }
    ending = effort.lend(Effort.hurried(steps), share => {
      sourcing.cheapest_set(lookup.for_lines(portion.needs).by_day(day), edit share)
    })

    :finished(found) | :cut_short(found) = ending else {
      if first is none { fail TooComplex {} }
      effort.was_cut_short = true
      break
    }

    if found is not none { first = day }
    days.retain(other => if found is none { other > day } else { other < day })
    next = days.get(days.size / 2)
  }

  first
}

fn cheapest_plan(lookup: Lookup, edit effort: Effort) -> PartSet? {
  claim if succeeds and result is some(plan) { plan.is_valid(lookup) }

  best = try sourcing.cheapest_set(lookup, edit effort)
  if best.ready_in_days() == 0 or effort.was_cut_short { return best }

  {
    picks = Map.of(best.picks, pick => (pick.item, pick))
    var day: Days = 0
    for portion in split_list(lookup, edit effort) {
      share = PartSet { picks: portion.items.filter_map(item => picks.get(item)), swaps: [] }
      day = first_day_at_price(lookup, portion, share, day, edit effort)
    }

    if day >= best.ready_in_days() { return best }

    // This finds nothing only if it's cut short.
    sourcing.cheapest_set(lookup.by_day(day), edit effort, best.total()) else best
  } catch TooComplex(_) {
    effort.was_cut_short = true
    best
  }
}

// The first day from `earliest` on by which the portion can be had for as little as `cheapest`.
fn first_day_at_price(
  lookup: Lookup,
  portion: Portion,
  cheapest: PartSet,
  earliest: Days,
  edit effort: Effort,
) -> Days {
  var first = cheapest.ready_in_days()
  if first <= earliest { return earliest }

  // Any sooner set usually costs more, which the last of these days shows at once.
  var days = [earliest] + portion.days_after(earliest).filter(other => other < first)
  var next = days.last()
  total = cheapest.total()
  while next is some(day) {
    found = sourcing.cheapest_set(lookup.for_lines(portion.needs).by_day(day), edit effort, total)
    if found is not none { first = day }
    days.retain(other => if found is none { other > day } else { other < day })
    next = days.get(days.size / 2)
  }

  first
}
