import random

fn solve(problem: Problem) -> Cover? {
  var effort = Effort(100_000)
  cheapest(problem, edit effort)
}

// Tries every count of every column.
fn least_cost(needs: [Int], columns: [Column]) -> Whole? {
  column = columns.first() else return if needs.all(need => need <= 0) { whole.zero } else { none }
  var least: Whole? = none
  for count in 0..=column.limit {
    left = List.filled_by(needs.size, row => needs[row] - count * (column.amounts.get(row) else 0))
    rest = least_cost(left, columns[1..]) else continue
    cost = rest.plus(column.cost.times(:small(count)))
    least = cost.min(least else cost)
  }

  least
}

fn random_problem(edit rng: random.Rng) -> Problem {
  needs = List.filled_by(1 + rng.below(4), _ => rng.below(8) - 1)
  columns = List.filled_by(2 + rng.below(6), _ => {
    var amounts = Map<Size, Int>()
    for row in 0..needs.size {
      if rng.below(2) == 0 { amounts[row] = rng.below(7) - 2 }
    }

    Column { cost: :small(rng.below(12)), limit: rng.below(4), amounts }
  })

  Problem { needs, columns }
}

// Returns how many of the problems had a cover.
fn compare_with_trying_everything(problems: [Problem]) -> Int {
  var solved = 0
  for problem in problems {
    found = solve(problem)
    expect found?.cost == least_cost(problem.needs, problem.columns)

    Cover { cost, uses } = found else continue
    var total = whole.zero, left = copy problem.needs
    for index, column in problem.columns {
      expect uses[index] <= column.limit
      total = total.plus(column.cost.times(:small(uses[index])))
      for row, amount in column.amounts { left[row] -= amount * uses[index] }
    }

    expect total == cost and left.all(need => need <= 0)
    solved += 1
  }

  solved
}

test "the solver finds what trying everything finds" {
  var rng = random.new(1)
  expect compare_with_trying_everything(List.filled_by(3000, _ => random_problem(edit rng))) > 1000
}

// Every column gives to the same rows, so many choices leave the same group, under other budgets.
fn problem_with_shared_rows(edit rng: random.Rng) -> Problem {
  needs = List.filled_by(1 + rng.below(2), _ => rng.below(20))
  columns = List.filled_by(6, _ => {
    amounts = Map.of_pairs(List.filled_by(needs.size, row => (Size(row), rng.below(7) - 2)))
    Column { cost: :small(2 + rng.below(6)), limit: 1 + rng.below(3), amounts }
  })

  Problem { needs, columns }
}

// Packs of nearly one price for each piece, so a group is often met again with more to spend.
fn problem_with_close_prices(edit rng: random.Rng) -> Problem {
  needs = List.filled_by(2, _ => rng.below(16))
  columns = List.filled_by(9, _ => {
    amounts = Map.of_pairs(List.filled_by(needs.size, row => (Size(row), 2 * rng.below(3))))
    Column { cost: :small(10 * amounts.values().sum() + rng.below(8)), limit: 1, amounts }
  })

  Problem { needs, columns }
}

test "the solver finds the cheapest cover where it meets the same group again" {
  var rng = random.new(4)
  problems = List.filled_by(5000, _ => problem_with_shared_rows(edit rng))
    + List.filled_by(5000, _ => problem_with_close_prices(edit rng))
  expect compare_with_trying_everything(problems) > 1000
}

test "the solver finds the cheapest cover in the ways that it searches orders" {
  var rng = random.new(5)
  var problems = List.filled_by(2000, _ => random_problem(edit rng))
    + List.filled_by(2000, _ => problem_with_shared_rows(edit rng))
    + List.filled_by(2000, _ => problem_with_close_prices(edit rng))
  for edit problem in problems {
    problem.fractions_first = true
    for edit column in problem.columns { column.is_pack = rng.below(3) == 0 }
  }

  expect compare_with_trying_everything(problems) > 1000
}

test "counting each row and the cost in far smaller units changes nothing but the cost's units" {
  is_huge = each(false, true)
  var rng = random.new(3)
  for _ in 0..3000 {
    var problem = random_problem(edit rng)
    least = least_cost(problem.needs, problem.columns)

    scales = problem.needs.map(_ => 1 + rng.below(1 << rng.below(50)))
    var cost_scale = Whole.small(i128(1 + rng.below(1 << 50)) << rng.below(50))
    if is_huge { cost_scale = cost_scale.times(:small(1 << 100)) }
    for row, edit need in problem.needs { need *= scales[row] }
    for edit column in problem.columns {
      column.cost = column.cost.times(cost_scale)
      for row, edit amount in column.amounts { amount *= scales[row] }
    }

    expect solve(problem)?.cost == least.map(cost => cost.times(cost_scale))
  }
}

test "forty awkward pack sizes under one kit don't multiply the work" {
  var columns: List<Column> = [
    Column {
      cost: :small(1000),
      limit: 1,
      amounts: Map.of_pairs(List.filled_by(40, row => (Size(row), 6))),
    },
  ]
  for row in 0..40 {
    columns.push(Column { cost: :small(3), limit: 9, amounts: Map.of_pairs([(row, 1)]) })
    columns.push(Column { cost: :small(10), limit: 9, amounts: Map.of_pairs([(row, 4)]) })
  }

  expect solve(Problem { needs: List.filled(40, 6), columns })?.cost == :small(40 * 16)
}

test "forty awkward replacements under one kit don't multiply the work" {
  // Each old number takes two of either new one, and there are three of each on the shelf.
  var needs = List<Int>(), columns = List<Column>(), in_kit = Map<Size, Int>()
  for _ in 0..40 {
    old_row = needs.size
    needs.extend([3, 0, 0])
    columns.push(Column { cost: :small(20), limit: 3, amounts: Map.of_pairs([(old_row, 1)]) })
    for row in old_row + 1..needs.size {
      columns.push(Column { cost: :small(3), limit: 3, amounts: Map.of_pairs([(row, 1)]) })
      columns.push(Column {
        cost: :small(0),
        limit: 3,
        amounts: Map.of_pairs([(old_row, 1), (row, -2)]),
      })

      in_kit[row] = 2
    }
  }

  columns.push(Column { cost: :small(1000), limit: 1, amounts: in_kit })
  expect solve(Problem { needs, columns })?.cost == :small(1000 + 40 * 6)
}

test "a hurried solver finds a cover if there is one, and says if it may not be the cheapest" {
  var rng = random.new(2)
  for _ in 0..1000 {
    problem = random_problem(edit rng)
    var effort = Effort(100_000, reserve: 100_000 - rng.below(200))
    found = cheapest(problem, edit effort)
    least = least_cost(problem.needs, problem.columns)
    expect (found is none) == (least is none)
    expect effort.was_cut_short or found?.cost == least
  }
}
