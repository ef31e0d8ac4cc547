// Solves a covering problem in which some columns are the customer's own items.
//
// A search that has to stop early could leave such an item unused, and buy its like. So all of them
// are put on the counter first, and only the rest is searched for. That can't raise the price, and
// it's no harder than a search without them. Any steps that are left go to breaking the tie.
import ./cover { Cover }
import ./effort { Effort, TooComplex }
import ./simplex { Column, Problem }
import ./whole { Whole, zero }

// Like `cover.cheapest`. The `own` columns have no price, and cost just what they count in a tie.
// Without `breaks_tie`, any cover of the lowest price may be returned.
pub fn cheapest(
  take problem: Problem,
  own: [Size],
  edit effort: Effort,
  budget: Whole?,
  breaks_tie: Bool,
) -> Cover? fails TooComplex {
  if own.is_empty() { return cover.cheapest(problem, edit effort, budget) }

  // An old kit takes from a row if opening it would rule something out. The search has to choose
  // whether to use it, but is given no reason to spare it.
  harmless = own.filter(index => problem.columns[index].amounts.all((_, amount) => amount >= 0))
  mark = effort.mark()
  effort.hold(problem.cells())
  var rest = using_up(problem, harmless)
  for index in own { rest.columns[index].cost = zero }

  var uses = (try cover.cheapest(rest, edit effort, budget)).uses
  effort.free_since(mark)
  for index in harmless { uses[index] = problem.columns[index].limit }
  first = drop_unneeded_uses(problem, uses, last: own)
  if not breaks_tie { return first }
  if effort.is_low() {
    effort.was_cut_short = true
    return first
  }

  better = cover.cheapest(problem, edit effort, first.cost) catch TooComplex(_) {
    effort.was_cut_short = true
    none
  }

  better else first
}

// The problem that's left when these columns are used to their limits.
fn using_up(take problem: Problem, columns: [Size]) -> Problem {
  for index in columns {
    column = replace(edit problem.columns[index], Column { cost: zero, limit: 0, amounts: Map() })
    for row, amount in column.amounts { problem.needs[row] -= amount * column.limit }
  }

  problem
}

// Drops whatever uses the rows can do without. The `last` columns are kept in preference to the
// others, and the cheaper ones in preference to the dearer. put_back.stet says how this differs
// from the other steps that take items back.
fn drop_unneeded_uses(problem: Problem, take uses: List<Size>, last: [Size]) -> Cover {
  Problem { needs, columns, .. } = problem
  var surplus = needs.map(need => -need)
  for index, column in columns {
    for row, amount in column.amounts { surplus[row] += amount * uses[index] }
  }

  var dearest_first = List.filled_by(columns.size, index => index).filter(index => uses[index] > 0)
  dearest_first.sort_with((one, other) => columns[one].cost.compare(columns[other].cost) > 0)

  // A substitution that's dropped can leave more of the others over, so they get a second turn.
  kept = Set.of(last)
  others = dearest_first.filter(index => not kept.has(index))
  for index in others + others + dearest_first.filter(index => kept.has(index)) {
    var extra = uses[index]
    for row, amount in columns[index].amounts {
      if amount > 0 { extra = min(extra, surplus[row] / amount) }
    }

    for row, amount in columns[index].amounts { surplus[row] -= amount * extra }
    uses[index] -= extra
  }

  cost = whole.sum(dearest_first, index => columns[index].cost.times(:small(uses[index])))
  Cover { cost, uses }
}
