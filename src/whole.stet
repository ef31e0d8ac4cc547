// Whole numbers that never overflow. Nearly all fit in an i128, which is far quicker than `big`.
import big { Integer }

// A number is `large` only if it doesn't fit in `small`, so `==` compares values.
pub type Whole = small(i128) | large(Frozen<Integer>)

pub const zero = Whole.small(0)
pub const one = Whole.small(1)

pub fn Whole.sign(self) -> Int {
  match self {
    :small(n) => Int(n.sign())
    :large(n) => n.sign()
  }
}

// Returns -1, 0 or 1, as this is less than, equal to or greater than `other`.
pub fn Whole.compare(self, other: Whole) -> Int {
  if self is :small(a) and other is :small(b) {
    return if a < b { -1 } else if a > b { 1 } else { 0 }
  }

  @to_big().compare(other.to_big())
}

pub fn Whole.min(self, other: Whole) -> Whole {
  if @compare(other) < 0 { self } else { other }
}

pub fn Whole.max(self, other: Whole) -> Whole {
  if @compare(other) > 0 { self } else { other }
}

pub fn sum<T>(items: [T], value: fn(T) -> Whole) -> Whole {
  var total = zero
  for item in items { total = total.plus(value(item)) }
  total
}

pub fn Whole.negated(self) -> Whole { zero.minus(self) }

pub inline fn Whole.plus(self, other: Whole) -> Whole {
  if self is :small(a) and other is :small(b) and a.checked_add(b) is some(n) { return :small(n) }
  from_big(@to_big().add(other.to_big()))
}

pub fn Whole.minus(self, other: Whole) -> Whole {
  if self is :small(a) and other is :small(b) and a.checked_sub(b) is some(n) { return :small(n) }
  from_big(@to_big().sub(other.to_big()))
}

pub inline fn Whole.times(self, other: Whole) -> Whole {
  if self is :small(a) and other is :small(b) and a.checked_mul(b) is some(n) { return :small(n) }
  from_big(@to_big().mul(other.to_big()))
}

// Dividing takes much of a search's time, so this and `small_gcd` do it in 64 bits where they can.
pub inline fn Whole.floor_div(self, positive: Whole) -> Whole {
  if self is :small(a) and positive is :small(b) {
    if Int.of(a) is some(x) and Int.of(b) is some(y) { return :small(i128(x.floor_div(y))) }
    return :small(a.floor_div(b))
  }

  division = @to_big().div_rem_floor(positive.to_big()) else panic("a division by zero")
  from_big(division.quotient)
}

pub fn Whole.floor_mod(self, positive: Whole) -> Whole {
  @minus(@floor_div(positive).times(positive))
}

pub inline fn gcd(positive: Whole, other: Whole) -> Whole {
  if positive is :small(a) and other is :small(b) { return :small(small_gcd(a, b)) }
  from_big(positive.to_big().magnitude.gcd(other.to_big().magnitude).to_integer())
}

fn small_gcd(positive: i128, other: i128) -> i128 {
  if Int.of(other) is some(x) and Int.of(positive) is some(y) and x % y == 0 { return positive }
  var a = positive, b = other.floor_mod(positive)
  while b != 0 {
    a %= b
    swap(edit a, edit b)
  }

  a
}

// How many 64-bit words a large number has. It's 0 for a small one.
pub fn Whole.large_size(self) -> Int {
  if self is :large(n) { n.magnitude.limbs.size } else { 0 }
}

fn Whole.to_big(self) -> Integer {
  match self {
    :small(n) => Integer.from_i128(n)
    :large(n) => n.value
  }
}

fn from_big(take n: Integer) -> Whole {
  if n.to_i128() is some(small) { :small(small) } else { :large(Frozen.of(n)) }
}
