// Finds the cheapest whole-number solution of a covering problem, by branch and bound.
//
// Most lines of a parts list have nothing to do with each other once the kits are chosen. So the
// search settles the kits first, and then solves each independent group by itself, which
// adds their times where a plain search would multiply them. Kits that share a bolt aren't
// independent, but many choices of them leave the same group, so each group's outcome is kept.
import graph
import ./effort { Effort, TooComplex }
import ./simplex { Column, Problem, Relaxation }
import ./whole { Whole }

const max_finding_numbers = 3_000_000  // about 25 MB

pub data Cover { cost: Whole, uses: List<Size> }

// Rows that share no column with any others. `columns` has their columns' positions in the whole.
data Group { problem: Problem, columns: List<Size> }
data RelaxedGroup { group: Group, relaxation: Relaxation }

// What has been found out about groups, by their columns' ids and their rows' needs.
data Findings { known: Map<(List<Size>, List<Int>), Finding> = Map(), numbers: Int = 0 }
type Finding = cheapest(Cover) | nothing_under(budget: Whole?)

// Only a cover that costs less than `budget` counts. If `effort` runs low, this returns the best
// one so far, and sets `effort.was_cut_short`.
pub fn cheapest(take problem: Problem, edit effort: Effort, budget: Whole? = none) -> Cover?
    fails TooComplex {
  for index, edit column in problem.columns { column.id = index }
  var findings = Findings {}
  cover_groups(try relax_groups(problem, edit effort), budget, edit findings, edit effort)
}

fn relax_groups(problem: Problem, edit effort: Effort) -> List<RelaxedGroup>? {
  effort.spend(problem.size())
  effort.hold(problem.cells())
  var relaxed = List<RelaxedGroup>()
  for group in split(problem) {
    relaxed.push(RelaxedGroup { relaxation: try simplex.relax(group.problem, edit effort), group })
  }

  relaxed
}

// Returns the cheapest cover, if it costs less than `budget`. There's no budget until some other
// cover has been found, by this search or by its caller.
fn cover_groups(
  groups: [RelaxedGroup],
  budget: Whole?,
  edit findings: Findings,
  edit effort: Effort,
) -> Cover? {
  // Until a group is solved, the total counts the least that it could cost.
  var cost = whole.sum(groups, relaxed => relaxed.relaxation.bound)
  if not is_under(budget, cost) { return none }

  var uses = List<Size>.filled(groups.sum(relaxed => relaxed.group.columns.size), 0)
  for RelaxedGroup { group, relaxation } in groups {
    cost = cost.minus(relaxation.bound)
    share = budget.map(all => all.minus(cost))

    // allow(may-not-terminate): each level removes a column, and spends effort on all that remain.
    found = try cover_group(group.problem, relaxation, share, edit findings, edit effort)
    cost = cost.plus(found.cost)
    for index, column in group.columns { uses[column] = found.uses[index] }
  }

  Cover { cost, uses }
}

fn cover_group(
  problem: Problem,
  relaxation: Relaxation,
  budget: Whole?,
  edit findings: Findings,
  edit effort: Effort,
) -> Cover? {
  if relaxation.uses.all(used => used.is_whole()) {
    return Cover { cost: relaxation.cost.floor(), uses: relaxation.uses.map(used => used.count()) }
  }

  key = (problem.columns.map(column => column.id), copy problem.needs)
  match findings.known.get(key) {
    some(:cheapest(cover)) => return if is_under(budget, cover.cost) { cover } else { none }
    some(:nothing_under(none)) => return none
    some(:nothing_under(some(tried))) if not is_under(budget, tried) => return none
    else => {}
  }

  too_dear = relaxation.cost_with.filter_map(((column, cost)) => {
    if is_under(budget, cost) { none } else { column }
  })

  mark = effort.mark()
  found = if too_dear.is_empty() {
    branch(problem, relaxation, budget, edit findings, edit effort)
  } else {
    cover_without(problem, Set.of(too_dear), budget, edit findings, edit effort)
  }

  effort.free_since(mark)
  if findings.numbers < max_finding_numbers {
    findings.numbers += 30 + 2 * problem.columns.size + problem.needs.size
    findings.known[key] = if found is some(cover) {
      :cheapest(cover)
    } else {
      :nothing_under(budget)
    }
  }

  found
}

// Drops many columns at once. A pack of bolts nearly always leaves a fraction, and it would be slow
// to rule out each kit with that bolt in turn.
fn cover_without(
  problem: Problem,
  dropped: Set<Size>,
  budget: Whole?,
  edit findings: Findings,
  edit effort: Effort,
) -> Cover? {
  kept =
    List.filled_by(problem.columns.size, index => index).filter(index => not dropped.has(index))
  effort.hold(problem.cells())
  smaller = Problem { ..problem, columns: kept.map(index => problem.columns[index]) }
  found =
    try cover_groups(try relax_groups(smaller, edit effort), budget, edit findings, edit effort)

  var uses = List<Size>.filled(problem.columns.size, 0)
  for index, column in kept { uses[column] = found.uses[index] }
  Cover { cost: found.cost, uses }
}

// Tries each count of one column that could lead to the cheapest cover.
fn branch(
  problem: Problem,
  relaxation: Relaxation,
  budget: Whole?,
  edit findings: Findings,
  edit effort: Effort,
) -> Cover? {
  is_cramped = effort.is_cramped()
  chosen = column_to_settle(problem, relaxation, is_hurried: effort.is_low() or is_cramped)
  column = problem.columns[chosen]
  rounded_down = Int(relaxation.uses[chosen].count())

  // One more pack is the quickest way to a cover, whose cost then rules out most others. One more
  // of any column takes the fewest levels, each of which holds a copy of the problem.
  var sweeps = [(rounded_down, -1), (rounded_down + 1, 1)]
  if column.is_pack or is_cramped { sweeps.reverse() }

  // The relaxed cost never falls as the count moves away from the relaxation's. So once it's too
  // high, or there's no solution, nothing further in that direction is worth trying.
  var best: Cover? = none
  mark = effort.mark()
  for (start, direction) in sweeps {
    var count = start
    while 0 <= count <= column.limit {
      spent = column.cost.times(:small(count))
      budget_left = (best?.cost else budget).map(all => all.minus(spent))
      if budget_left is not none and effort.is_low() {
        effort.was_cut_short = true
        return best
      }

      effort.free_since(mark)
      {
        effort.check_room(2 * problem.cells())
        groups = relax_groups(settle(copy problem, chosen, count), edit effort) else break
        least = whole.sum(groups, relaxed => relaxed.relaxation.cost.floor())
        if not is_under(budget_left, least) { break }

        if cover_groups(groups, budget_left, edit findings, edit effort) is some(rest) {
          uses = rest.uses[..chosen] + [count] + rest.uses[chosen..]
          best = Cover { cost: rest.cost.plus(spent), uses }
        }
      } catch TooComplex(too_complex) {
        // Running out of memory doesn't lose a cover that's been found.
        if budget_left is none { fail too_complex }
        effort.was_cut_short = true
        return best
      }

      count += direction
    }
  }

  best
}

fn is_under(budget: Whole?, cost: Whole) -> Bool { cost.compare(budget else return true) < 0 }

// A choice that's half made comes first. So does half a substitution, since no choice of kits can
// mend it, unless there are fewer kits to settle. Kits that tie several rows together are next, and
// the dearest of those decides the most. In a hurry, it's quicker to reach some cover by settling
// only the fractions. With `fractions_first` that's always quicker, since most other kits are then
// dropped. Part of a pack counts as half a substitution.
fn column_to_settle(problem: Problem, relaxation: Relaxation, is_hurried: Bool) -> Size {
  is_fraction = relaxation.uses.map(used => not used.is_whole())
  is_half_swap = List.filled_by(problem.columns.size, index => {
    column = problem.columns[index]
    is_fraction[index] and (column.is_pack or takes_several(column))
  })

  are_swaps_first = is_half_swap.count(is_half => is_half) <= problem.columns.count(joins_rows)
  priorities = List.filled_by(problem.columns.size, index => {
    column = problem.columns[index]
    (
      column.is_choice and is_fraction[index],
      are_swaps_first and is_half_swap[index],
      is_bundle(column),
      (is_hurried or problem.fractions_first) and is_fraction[index],
      joins_rows(column),
    )
  })

  var chosen: Size = 0
  for index, priority in priorities {
    is_dearer = problem.columns[index].cost.compare(problem.columns[chosen].cost) > 0
    if priority > priorities[chosen] or (priority == priorities[chosen] and is_dearer) {
      chosen = index
    }
  }

  chosen
}

fn joins_rows(column: Column) -> Bool { column.amounts.count((_, amount) => amount > 0) > 1 }

// Only bundles cause fractions. The other columns move single pieces, as in a network flow.
fn is_bundle(column: Column) -> Bool {
  column.amounts.values().sum(amount => max(amount, 0)) > 1 or takes_several(column)
}

fn takes_several(column: Column) -> Bool {
  column.amounts.values().sum(amount => min(amount, 0)) < -1
}

// The problem that's left when one column is used exactly `count` times.
fn settle(take problem: Problem, column: Size, count: Int) -> Problem {
  for row, amount in problem.columns.remove(column).amounts { problem.needs[row] -= amount * count }
  problem
}

fn split(problem: Problem) -> List<Group> {
  // The graph's nodes are the rows, followed by the columns.
  row_count = problem.needs.size
  links = graph.Graph.filled_by(row_count + problem.columns.size, (edges, node) => {
    if node >= row_count {
      edges.add_all(problem.columns[node - row_count].amounts.keys())
    }
  })

  components = links.connected_components()

  empty = Group {
    problem: Problem { needs: [], columns: [], fractions_first: problem.fractions_first },
    columns: [],
  }

  var groups = List.filled(components.count, empty), new_rows = List<Size>()
  for row, need in problem.needs {
    edit needs = groups[components.labels[row]].problem.needs
    new_rows.push(needs.size)
    needs.push(need)
  }

  for index, column in problem.columns {
    amounts = Map.of_pairs(column.amounts.map((row, amount) => (new_rows[row], amount)))
    edit group = groups[components.labels[row_count + index]]
    group.problem.columns.push(Column { ..column, amounts })
    group.columns.push(index)
  }

  groups
}
