// Numbers on both sides of each end of an i128, and far beyond.
fn edges() -> List<Integer> {
  powers = [0, 63, 64, 127, 128, 300].map(bits => Integer.from_int(1).shl(bits))
  near = powers.flat_map(power => [-1, 0, 1].map(step => power.add_int(step)))
  near + near.map(n => n.neg())
}

test "small and large numbers give the answers that big does" {
  for a in edges() {
    x = from_big(a)
    expect x.sign() == a.sign() and x.negated() == from_big(a.neg())
    for b in edges() {
      y = from_big(b)
      expect x.compare(y) == a.sub(b).sign()
      expect x.plus(y) == from_big(a.add(b)) and x.minus(y) == from_big(a.sub(b))
      expect x.times(y) == from_big(a.mul(b))
      if b.sign() > 0 {
        expect a.div_rem_floor(b)?.quotient == x.floor_div(y).to_big()
        expect a.div_rem_floor(b)?.remainder == x.floor_mod(y).to_big()
        expect gcd(y, x).to_big() == a.magnitude.gcd(b.magnitude).to_integer()
      }
    }
  }
}
