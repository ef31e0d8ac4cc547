fn column(cost: Int, limit: Size, amounts: [(Size, Int)]) -> Column {
  Column { cost: :small(cost), limit, amounts: Map.of_pairs(amounts) }
}

// Returns the cost, and then each column's use, in hundredths.
fn solve(take needs: List<Int>, take columns: List<Column>, steps: Int = 1000) -> List<Int>? {
  var effort = Effort(steps)
  relaxation = try relax(Problem { needs, columns }, edit effort)
  ([relaxation.cost] + relaxation.uses).map(value => {
    Int(Fraction { ..value, numerator: value.numerator.times(:small(100)) }.count())
  })
}

test "a relaxation takes a fraction of the pack that's cheapest for each piece" {
  expect solve([6], [column(3, 9, [(0, 1)]), column(10, 9, [(0, 4)])]) == [1500, 0, 150]
}

test "a relaxation goes on to a dearer column when the cheap one reaches its limit" {
  expect solve([6], [column(3, 9, [(0, 1)]), column(10, 1, [(0, 4)])]) == [1600, 200, 100]
}

test "a column can meet one row by taking from another" {
  expect solve([2, 0], [column(0, 9, [(0, 1), (1, -3)]), column(5, 9, [(1, 1)])])
    == [3000, 200, 600]
}

test "three kits that overlap in pairs are each used half" {
  kits = [(0, 1), (1, 2), (0, 2)].map(((a, b)) => column(1, 1, [(a, 1), (b, 1)]))
  expect solve([1, 1, 1], kits) == [150, 50, 50, 50]
}

test "the bound counts the odd piece, however many packs could take turns at being split" {
  var effort = Effort(1000)
  columns = List.filled(5, column(10, 2, [(0, 2)])) + [column(7, 9, [(0, 1)])]
  relaxation = relax(Problem { needs: [7], columns }, edit effort) else panic("no relaxation")
  expect relaxation.cost.floor() == :small(35) and relaxation.bound == :small(37)
}

expect solve([], []) == [0]
expect solve([1], []) is none
expect solve([5], [column(1, 4, [(0, 1)])]) is none
expect solve([1], [column(1, 4, [(0, 1)])], steps: 3) fails TooComplex {}
