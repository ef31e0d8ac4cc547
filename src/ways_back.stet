// Solves a lookup's covering problem without leading from a number to one that it replaced.
//
// Only a circle through a part's own kit can make such a way back, so it's dealt with when it
// happens, by trying each way to block it.
import ./cover { Cover }
import ./effort { Effort, TooComplex }
import ./layout { Layout }
import ./listing { PartList, PartNumber, Substitution }
import ./lookup { Lookup }
import ./own_first
import ./part_set { PartSet, Swap }
import ./simplex { Problem }
import ./whole { Whole, one }

// Swaps that lead to `older` from a number that replaced it.
data WayBack { older: PartNumber, steps: List<Substitution> }

data Row { need: Int = 0, amounts: List<(Size, Int)> = [] }

// Finds the cheapest cover that has no way back.
pub fn solve(
  lookup: Lookup,
  take problem: Problem,
  layout: Layout,
  budget: Whole?,
  edit effort: Effort,
) -> Cover? fails TooComplex {
  (own, breaks_tie) = (layout.brought.values(), lookup.scope is :any_set)
  if not layout.has_own_kit_steps() {
    return own_first.cheapest(problem, own, edit effort, budget, breaks_tie)
  }

  effort.hold(problem.cells())
  mark = effort.mark()
  found = try own_first.cheapest(problem, own, edit effort, budget, breaks_tie)
  set = layout.set_from(found.uses)
  if not set.uses_own_kit() { return found }
  way_back = find_way_back(lookup, set, edit effort) else return found

  var best: Cover? = none
  for Row { need, amounts } in blocks(way_back, lookup.needs, layout) {
    if best is not none and effort.is_low() {
      effort.was_cut_short = true
      break
    }

    effort.free_since(mark)
    var narrower = copy problem
    _ = narrower.add_row(need, amounts)

    // allow(may-not-terminate): each level blocks another way, and spends effort on what's left.
    other = solve(lookup, narrower, layout, budget, edit effort) else continue
    if other.cost.compare(best?.cost else other.cost.plus(one)) < 0 { best = other }
  }

  best
}

// A part's own kit may lead through an older number to whatever else replaces that. But a set goes
// backward if it stops at that number, to supply it or make it up.
fn find_way_back(lookup: Lookup, set: PartSet, edit effort: Effort) -> WayBack? fails TooComplex {
  var stopping = Map<PartNumber, Int>(), leading_to = Map<PartNumber, List<Substitution>>()
  for number, quantity in lookup.needs { stopping[number] = quantity }
  for Swap { substitution, times } in set.swaps {
    if substitution.reason is not :kit_contents {
      stopping.get_or_insert(substitution.part, 0) -= times
    }

    for number, quantity in substitution.by {
      stopping.get_or_insert(number, 0) += times * quantity
      leading_to.get_or_insert(number, []).push(substitution)
    }
  }

  for older, _ in leading_to {
    if stopping[older] <= 0 { continue }
    newer = lookup.catalog.newer_than(older, edit effort)
    if newer.is_empty() { continue }

    // Each number that leads to `older`, with its step and the number that comes next.
    var onward = Map<PartNumber, (Substitution, PartNumber)>(), waiting: List<PartNumber> = [older]
    while waiting.pop() is some(next) {
      for step in leading_to.get(next) else [] {
        effort.look_up(step.by.size)
        if step.part == older or onward.has(step.part) { continue }
        onward[step.part] = (step, next)
        waiting.push(step.part)
      }
    }

    var number = onward.keys().first_where(source => newer.has(source)) else continue
    var steps = List<Substitution>()
    while onward.get(number) is some((step, next)) {
      steps.push(step)
      number = next
    }

    return WayBack { older, steps }
  }

  none
}

// The rows, any one of which blocks a way back. Either all of the older number is passed on, or one
// of the steps isn't taken.
fn blocks(way_back: WayBack, needs: PartList, layout: Layout) -> List<Row> {
  WayBack { older, steps } = way_back
  var passing_on = Row { need: needs.get(older) else 0 }, without = steps.map(_ => Row {})
  for index, substitution in layout.substitutions {
    Substitution { part, reason, by } = substitution
    column = layout.counting_column(index)
    amount = Int(part == older and reason is not :kit_contents) - (by.get(older) else 0)
    if amount != 0 { passing_on.amounts.push((column, amount)) }
    if steps.find(substitution) is some(step) { without[step].amounts.push((column, -1)) }
  }

  [passing_on] + without
}
