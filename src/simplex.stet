// Solves a covering problem as if parts could be bought in fractions. No choice in whole numbers
// costs less, so this tells a search what it needn't try.
//
// This is the dual simplex method. It works in exact fractions, so a cent is never lost to
// rounding.

// Choose how often to use each column, so that every row gets what it needs at the least cost.
pub data Problem { needs: List<Int>, columns: List<Column> }

// Each use gives `amounts` to some rows, and takes from those whose amounts are negative.
// A choice stands for no part, but decides which other columns may be used.
pub data Column { cost: i128, limit: Size, amounts: Map<Size, Int>, is_choice: Bool = false }
  where cost >= 0

pub fn Problem.size(self) -> Int {
  @needs.size + @columns.sum(column => 1 + column.amounts.size)
}

pub data Fraction { numerator: i128, denominator: i128 } where denominator > 0
pub data Relaxation { cost: Fraction, uses: List<Fraction> }

pub data TooComplex {}

// Work is limited by counting steps and not by the clock, so a lookup always has the same outcome.
// The last `reserve` steps are kept for finding some solution, and aren't spent on a better one.
pub data Effort { steps_left: Int, reserve: Int = 0, was_cut_short: Bool = false }

pub fn Effort.is_low(self) -> Bool { @steps_left < @reserve }

pub fn Effort.spend(edit self, steps: Int) fails TooComplex {
  if steps > @steps_left { fail TooComplex {} }
  @steps_left -= steps
}

pub fn Fraction.floor(self) -> i128 { @numerator.floor_div(@denominator) }

pub fn Fraction.ceiling(self) -> i128 {
  if @is_whole() { @floor() } else { @floor() + 1 }
}

pub fn Fraction.is_whole(self) -> Bool { @numerator % @denominator == 0 }

// Says that divisor * variable = constant + the sum of the terms, each a factor times a variable.
// The variables are the columns' uses, followed by the rows' surpluses. Those in terms are now 0.
data Equation { variable: Size, divisor: i128 = 1, constant: i128, terms: Map<Size, i128> = Map() }

type Tableau {
  equations: List<Equation>,
  cost: Equation,  // No factor here is ever negative, so raising a variable can't save anything.
  limits: List<Size>,
  is_flipped: List<Bool>,  // A flipped variable counts down from its column's limit.
}

// Returns none if even fractions can't meet the needs.
pub fn relax(problem: Problem, edit effort: Effort) -> Relaxation? fails TooComplex {
  var tableau = Tableau(problem)
  effort.spend(problem.size())
  var is_stalled = false
  while tableau.row_to_mend(is_stalled) is some(row) {
    if tableau.equations[row].constant > 0 { tableau.flip(row) }
    variable = try tableau.cheapest_to_raise(row)
    is_stalled = (tableau.cost.terms.get(variable) else 0) == 0
    tableau.pivot(row, variable, edit effort)
  }

  tableau.relaxation()
}

fn Tableau.new(problem: Problem) -> Tableau {
  Problem { needs, columns } = problem
  var equations = List.filled_by(needs.size, row => {
    Equation { variable: columns.size + row, constant: -i128(needs[row]) }
  })

  var cost = Equation { variable: columns.size + needs.size, constant: 0 }
  for variable, column in columns {
    cost.terms[variable] = column.cost
    for row, amount in column.amounts { equations[row].terms[variable] = amount }
  }

  limits = columns.map(column => column.limit)
  Tableau { equations, cost, limits, is_flipped: List.filled(columns.size, false) }
}

// Finds an equation whose variable is out of range. Taking the shortest keeps the others short. But
// while the cost isn't rising, the method could go around in circles. Bland's rule prevents that,
// by taking the lowest variable, both here and for a tie in `cheapest_to_raise`.
fn Tableau.row_to_mend(self, is_stalled: Bool) -> Size? {
  var found: Size? = none, best_order = (0, 0)
  for row, equation in @equations {
    order: (Int, Int) = (if is_stalled { 0 } else { equation.terms.size }, equation.variable)
    if found is not none and best_order < order { continue }
    is_over = @limits.get(equation.variable) is some(limit)
      and equation.constant > times(limit, equation.divisor)
    if is_over or equation.constant < 0 {
      found = row
      best_order = order
    }
  }

  found
}

// Turns a variable that's over its limit into one that's below zero.
fn Tableau.flip(edit self, row: Size) {
  edit equation = @equations[row]
  equation.constant = times(@limits[equation.variable], equation.divisor) - equation.constant
  for _, edit factor in equation.terms { factor = times(factor, -1) }
  @is_flipped[equation.variable] = not @is_flipped[equation.variable]
}

// Finds the variable that raises this row at the least cost for each unit.
fn Tableau.cheapest_to_raise(self, row: Size) -> Size? {
  var found: Size? = none, best_cost: i128 = 0, best_factor: i128 = 1
  for variable, factor in @equations[row].terms {
    if factor <= 0 { continue }
    cost = @cost.terms.get(variable) else 0
    if found is some(best)
        and (times(best_cost, factor), best) < (times(cost, best_factor), variable) {
      continue
    }

    found = variable
    best_cost = cost
    best_factor = factor
  }

  found
}

// Solves the row's equation for `variable`, and substitutes that into all the others.
fn Tableau.pivot(edit self, row: Size, variable: Size, edit effort: Effort) {
  solved = @equations[row].solved_for(variable)
  @equations[row] = solved
  effort.spend(@equations.size)
  for edit equation in @equations { equation.substitute(solved, edit effort) }
  @cost.substitute(solved, edit effort)
}

fn Equation.solved_for(self, variable: Size) -> Equation {
  var solved = Equation { variable, divisor: @terms[variable], constant: times(@constant, -1) }
  for other, factor in @terms {
    if other != variable { solved.terms[other] = times(factor, -1) }
  }

  solved.terms[@variable] = @divisor
  solved
}

fn Equation.substitute(edit self, solved: Equation, edit effort: Effort) {
  weight = @terms.swap_remove(solved.variable) else return
  effort.spend(@terms.size + solved.terms.size)

  @divisor = times(@divisor, solved.divisor)
  @constant = plus(times(@constant, solved.divisor), times(weight, solved.constant))
  for _, edit factor in @terms { factor = times(factor, solved.divisor) }
  for variable, added in solved.terms {
    edit factor = @terms.get_or_insert(variable, 0)
    factor = plus(factor, times(weight, added))
    if factor == 0 { @terms.swap_remove(variable) }
  }

  @reduce()
}

fn Equation.reduce(edit self) {
  var common = gcd(@divisor, @constant)
  for _, factor in @terms {
    if common == 1 { return }
    common = gcd(common, factor)
  }

  @divisor /= common
  @constant /= common
  for _, edit factor in @terms { factor /= common }
}

fn Equation.value(self) -> Fraction { Fraction { numerator: @constant, denominator: @divisor } }

fn Tableau.relaxation(self) -> Relaxation {
  var uses = List.filled(@limits.size, Fraction { numerator: 0, denominator: 1 })
  for equation in @equations {
    if equation.variable < uses.size { uses[equation.variable] = equation.value() }
  }

  for variable, edit used in uses {
    if @is_flipped[variable] {
      used.numerator = times(@limits[variable], used.denominator) - used.numerator
    }
  }

  Relaxation { cost: @cost.value(), uses }
}

fn times(a: i128, b: i128) -> i128 { a.checked_mul(b) else fail TooComplex {} }
fn plus(a: i128, b: i128) -> i128 { a.checked_add(b) else fail TooComplex {} }

fn gcd(positive: i128, other: i128) -> i128 {
  var a = positive, b = other.floor_mod(positive)
  while b != 0 {
    a %= b
    swap(edit a, edit b)
  }

  a
}
