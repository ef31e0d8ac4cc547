import random

fn solve(problem: Problem) -> Cover? {
  var effort = Effort { steps_left: 100_000 }
  cheapest(problem, edit effort)
}

// Tries every count of every column.
fn least_cost(needs: [Int], columns: [Column]) -> i128? {
  column = columns.first() else return if needs.all(need => need <= 0) { 0 } else { none }
  var costs = List<i128>()
  for count in 0..=column.limit {
    left = List.filled_by(needs.size, row => needs[row] - count * (column.amounts.get(row) else 0))
    if least_cost(left, columns[1..]) is some(cost) { costs.push(cost + column.cost * count) }
  }

  costs.min()
}

fn random_problem(edit rng: random.Rng) -> Problem {
  needs = List.filled_by(1 + rng.below(4), _ => rng.below(8) - 1)
  columns = List.filled_by(2 + rng.below(6), _ => {
    var amounts = Map<Size, Int>()
    for row in 0..needs.size {
      if rng.below(2) == 0 { amounts[row] = rng.below(7) - 2 }
    }

    Column { cost: rng.below(12), limit: rng.below(4), amounts }
  })

  Problem { needs, columns }
}

test "it finds what trying everything finds" {
  var rng = random.new(1), solved = 0
  for _ in 0..3000 {
    problem = random_problem(edit rng)
    found = solve(problem)
    expect found?.cost == least_cost(problem.needs, problem.columns)

    Cover { cost, uses } = found else continue
    var total: i128 = 0, left = copy problem.needs
    for index, column in problem.columns {
      expect uses[index] <= column.limit
      total += column.cost * uses[index]
      for row, amount in column.amounts { left[row] -= amount * uses[index] }
    }

    expect total == cost and left.all(need => need <= 0)
    solved += 1
  }

  expect solved > 1000
}

test "counting each row and the cost in far smaller units changes nothing but the cost's units" {
  var rng = random.new(3)
  for _ in 0..3000 {
    var problem = random_problem(edit rng)
    least = least_cost(problem.needs, problem.columns)

    scales = problem.needs.map(_ => 1 + rng.below(1 << rng.below(50)))
    cost_scale = i128(1 + rng.below(1 << 50)) << rng.below(50)
    for row, edit need in problem.needs { need *= scales[row] }
    for edit column in problem.columns {
      column.cost *= cost_scale
      for row, edit amount in column.amounts { amount *= scales[row] }
    }

    expect solve(problem)?.cost == least.map(cost => cost * cost_scale)
  }
}

test "forty awkward pack sizes under one kit don't multiply the work" {
  var columns: List<Column> = [
    Column {
      cost: 1000,
      limit: 1,
      amounts: Map.of_pairs(List.filled_by(40, row => (Size(row), 6))),
    },
  ]
  for row in 0..40 {
    columns.push(Column { cost: 3, limit: 9, amounts: Map.of_pairs([(row, 1)]) })
    columns.push(Column { cost: 10, limit: 9, amounts: Map.of_pairs([(row, 4)]) })
  }

  expect solve(Problem { needs: List.filled(40, 6), columns })?.cost == 40 * 16
}

test "in a hurry it still finds a cover if there is one, and says if it may not be the cheapest" {
  var rng = random.new(2)
  for _ in 0..1000 {
    problem = random_problem(edit rng)
    var effort = Effort { steps_left: 100_000, reserve: 100_000 - rng.below(200) }
    found = cheapest(problem, edit effort)
    least = least_cost(problem.needs, problem.columns)
    expect (found is none) == (least is none)
    expect effort.was_cut_short or found?.cost == least
  }
}
