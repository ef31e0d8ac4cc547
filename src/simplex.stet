// Solves a covering problem as if parts could be bought in fractions. No choice in whole numbers
// costs less, so this tells a search what it needn't try.
//
// This is the dual simplex method. It works in exact fractions, so a cent is never lost to
// rounding.
import ./effort { Effort, TooComplex }
import ./whole { Whole, gcd, one, zero }

const steps_per_large_word = 40  // Numbers beyond an i128 take about this much longer.
const cells_per_equation = 5
const cells_per_term = 2

// Choose how often to use each column, so that every row gets what it needs at the least cost.
// `fractions_first` searches it in the ways that suit packs and a part's own kits. It's off for
// other problems, since it could change which of two equal sets the shelf gives.
pub data Problem { needs: List<Int>, columns: List<Column>, fractions_first: Bool = false }

// Each use gives `amounts` to some rows, and takes from those whose amounts are negative.
// A choice stands for no part, but decides which other columns may be used.
pub data Column {
  cost: Whole,
  limit: Size,
  amounts: Map<Size, Int>,
  is_choice: Bool = false,
  is_pack: Bool = false,  // It counts the packs of an order.
  id: Size = 0,           // A search sets this, to know the column again in smaller problems.
} where cost.sign() >= 0

pub fn Problem.size(self) -> Int {
  @needs.size + @columns.sum(column => 1 + column.amounts.size)
}

// The memory that it takes, with its relaxation.
pub fn Problem.cells(self) -> Int { @size() + 4 * @columns.size }

// Takes what each column gives to the new row, and returns that row.
pub fn Problem.add_row(edit self, need: Int, amounts: [(Size, Int)]) -> Size {
  row = @needs.size
  @needs.push(need)
  for (column, amount) in amounts { @columns[column].amounts[row] = amount }
  row
}

pub fn Problem.add_column(edit self, take column: Column) -> Size {
  @columns.push(column)
  @columns.size - 1
}

pub data Fraction { numerator: Whole, denominator: Whole } where denominator.sign() > 0

// No solution in whole numbers costs less than `bound`, which is at least `cost`. With
// `fractions_first`, for each column that's unused here, no solution uses it for less than
// `cost_with`.
pub data Relaxation {
  cost: Fraction,
  bound: Whole,
  uses: List<Fraction>,
  cost_with: List<(Size, Whole)> = [],
}

pub fn Fraction.floor(self) -> Whole { @numerator.floor_div(@denominator) }

pub fn Fraction.ceiling(self) -> Whole {
  if @is_whole() { @floor() } else { @floor().plus(one) }
}

// The whole part of a column's use.
pub fn Fraction.count(self) -> Size {
  :small(count) = @floor() else panic("no count is that large")
  Size(count)
}

pub fn Fraction.is_whole(self) -> Bool {
  @numerator.floor_div(@denominator).times(@denominator) == @numerator
}

// Says that divisor * variable = constant + the sum of the terms, each a factor times a variable.
// The variables are the columns' uses, followed by the rows' surpluses. Those in terms are now 0.
data Equation {
  variable: Size,
  divisor: Whole = one,
  constant: Whole,
  terms: Map<Size, Whole> = Map(),
}

type Tableau {
  equations: List<Equation>,
  cost: Equation,  // No factor here is ever negative, so raising a variable can't save anything.
  limits: List<Size>,
  is_flipped: List<Bool>,  // A flipped variable counts down from its column's limit.
}

// Returns none if even fractions can't meet the needs.
pub fn relax(problem: Problem, edit effort: Effort) -> Relaxation? fails TooComplex {
  effort.check_room(problem.cells() + cells_per_equation * problem.needs.size)
  var tableau = Tableau(problem)
  effort.spend(problem.size())
  var is_stalled = false
  while tableau.row_to_mend(is_stalled) is some(row) {
    if tableau.equations[row].constant.sign() > 0 { tableau.flip(row) }
    variable = try tableau.cheapest_to_raise(row)
    is_stalled = (tableau.cost.terms.get(variable) else zero) == zero
    tableau.pivot(row, variable, edit effort)
  }

  var relaxation = tableau.relaxation(edit effort)
  if problem.fractions_first { relaxation.cost_with = tableau.cost_with_each_unused() }
  relaxation
}

fn Tableau.new(problem: Problem) -> Tableau {
  Problem { needs, columns, .. } = problem
  var equations = List.filled_by(needs.size, row => {
    Equation { variable: columns.size + row, constant: :small(-i128(needs[row])) }
  })

  var cost = Equation { variable: columns.size + needs.size, constant: zero }
  for variable, column in columns {
    cost.terms[variable] = column.cost
    for row, amount in column.amounts { equations[row].terms[variable] = :small(amount) }
  }

  limits = columns.map(column => column.limit)
  Tableau { equations, cost, limits, is_flipped: List.filled(columns.size, false) }
}

// Finds an equation whose variable is out of range. Taking the shortest keeps the others short. But
// while the cost isn't rising, the method could go around in circles. Bland's rule prevents that,
// by taking the lowest variable, both here and for a tie in `cheapest_to_raise`.
fn Tableau.row_to_mend(self, is_stalled: Bool) -> Size? {
  var found: Size? = none, best_order = (0, 0)
  for row, equation in @equations {
    order: (Int, Int) = (if is_stalled { 0 } else { equation.terms.size }, equation.variable)
    if found is not none and best_order < order { continue }
    is_over = @limits.get(equation.variable) is some(limit)
      and equation.constant.compare(equation.divisor.times(:small(limit))) > 0
    if is_over or equation.constant.sign() < 0 {
      found = row
      best_order = order
    }
  }

  found
}

// Turns a variable that's over its limit into one that's below zero.
fn Tableau.flip(edit self, row: Size) {
  edit equation = @equations[row]
  equation.constant =
    equation.divisor.times(:small(@limits[equation.variable])).minus(equation.constant)
  for _, edit factor in equation.terms { factor = factor.negated() }
  @is_flipped[equation.variable] = not @is_flipped[equation.variable]
}

// Finds the variable that raises this row at the least cost for each unit.
fn Tableau.cheapest_to_raise(self, row: Size) -> Size? {
  var found: Size? = none, best_cost = zero, best_factor = one
  for variable, factor in @equations[row].terms {
    if factor.sign() <= 0 { continue }
    cost = @cost.terms.get(variable) else zero
    if found is some(best) {
      order = best_cost.times(factor).compare(cost.times(best_factor))
      if order < 0 or (order == 0 and best < variable) { continue }
    }

    found = variable
    best_cost = cost
    best_factor = factor
  }

  found
}

// Solves the row's equation for `variable`, and substitutes that into all the others.
fn Tableau.pivot(edit self, row: Size, variable: Size, edit effort: Effort) {
  solved = @equations[row].solved_for(variable)
  @equations[row] = solved
  effort.spend(@equations.size)
  var cells = 0
  for edit equation in @equations {
    equation.substitute(solved, edit effort)
    cells += cells_per_equation + cells_per_term * equation.terms.size
    effort.check_room(cells)
  }

  @cost.substitute(solved, edit effort)
}

fn Equation.solved_for(self, variable: Size) -> Equation {
  var solved = Equation { variable, divisor: @terms[variable], constant: @constant.negated() }
  for other, factor in @terms {
    if other != variable { solved.terms[other] = factor.negated() }
  }

  solved.terms[@variable] = @divisor
  solved
}

fn Equation.substitute(edit self, solved: Equation, edit effort: Effort) {
  weight = @terms.swap_remove(solved.variable) else return
  most_terms = @terms.size + solved.terms.size
  effort.spend(most_terms)

  @divisor = @divisor.times(solved.divisor)
  @constant = @constant.times(solved.divisor).plus(weight.times(solved.constant))
  for _, edit factor in @terms { factor = factor.times(solved.divisor) }
  for variable, added in solved.terms {
    edit factor = @terms.get_or_insert(variable, zero)
    factor = factor.plus(weight.times(added))
    if factor == zero { @terms.swap_remove(variable) }
  }

  // Terms that cancel would otherwise keep memory that isn't counted.
  if most_terms > 4 * @terms.size + 32 {
    effort.spend(most_terms)
    @terms.shrink_to_fit()
  }

  var large_words = 0
  for _, factor in @terms { large_words += factor.large_size() }
  effort.spend(large_words * steps_per_large_word)
  @reduce()
}

fn Equation.reduce(edit self) {
  var common = gcd(@divisor, @constant)
  for _, factor in @terms {
    if common == one { return }
    common = gcd(common, factor)
  }

  @divisor = @divisor.floor_div(common)
  @constant = @constant.floor_div(common)
  for _, edit factor in @terms { factor = factor.floor_div(common) }
}

fn Equation.value(self) -> Fraction { Fraction { numerator: @constant, denominator: @divisor } }

fn Tableau.relaxation(self, edit effort: Effort) -> Relaxation {
  var uses = List.filled(@limits.size, Fraction { numerator: zero, denominator: one })
  for equation in @equations {
    if equation.variable < uses.size { uses[equation.variable] = equation.value() }
  }

  for variable, edit used in uses {
    if @is_flipped[variable] {
      used.numerator = used.denominator.times(:small(@limits[variable])).minus(used.numerator)
    }
  }

  Relaxation { cost: @cost.value(), bound: @bound(edit effort), uses }
}

fn Tableau.cost_with_each_unused(self) -> List<(Size, Whole)> {
  @cost.terms.filter_map((variable, factor) => {
    if @is_flipped.get(variable) != false { return none }
    (variable, @cost.constant.plus(factor).floor_div(@cost.divisor))
  })
}

fn Tableau.bound(self, edit effort: Effort) -> Whole {
  var added = zero
  for equation in @equations {
    if equation.variable >= @limits.size or equation.value().is_whole() { continue }
    effort.spend(equation.terms.size)
    added = added.max(@cost_of_rounding(equation))
  }

  // A lower bound may always be lowered, and this keeps it about as large as a real cost.
  numerator = @cost.constant.plus(added.min(@cost.constant))
  Fraction { numerator, denominator: @cost.divisor }.ceiling()
}

// The least that's added to the cost's numerator by making this equation's variable whole. Its
// terms have to bring the constant up or down to a multiple of the divisor, and those that are
// multiples themselves don't help. This is Gomory's mixed-integer cut.
fn Tableau.cost_of_rounding(self, equation: Equation) -> Whole {
  Equation { divisor, constant, terms, .. } = equation
  excess = constant.floor_mod(divisor)
  var least: Whole? = none
  for variable, factor in terms {
    rise = factor.floor_mod(divisor)
    if rise == zero { continue }
    cost = @cost.terms.get(variable) else return zero
    up = cost.times(divisor.minus(excess)).floor_div(rise)
    down = cost.times(excess).floor_div(divisor.minus(rise))
    needed = up.max(down)
    least = needed.min(least else needed)
  }

  least else panic("a fraction comes from some term")
}
