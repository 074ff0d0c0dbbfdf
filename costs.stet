// The whole numbers that the solver works in. An i128 is fast, and an Integer can be of any size.

import big { Integer }

pub trait Cost: Copy + Owned + Equal {
  // The number that it stands for.
  spec amount(self) -> Int

  shifted(digits: Size, shift: Size) -> Self uses nothing
    claim result.amount() == digits * (1 << shift)

  plus(self, other: Self) -> Self uses nothing
    claim result.amount() == @amount() + other.amount()

  minus(self, other: Self) -> Self uses nothing
    claim result.amount() == @amount() - other.amount()

  is_below(self, other: Self) -> Bool uses nothing
    claim result == (@amount() < other.amount())
}

pub fn zero<C: Cost>() -> C { C.shifted(0, 0) }

pub i128 is Cost {
  spec fn amount(self) -> Int { self }
  fn shifted(digits: Size, shift: Size) -> i128 { i128(digits) << shift }
  fn plus(self, other: i128) -> i128 { self + other }
  fn minus(self, other: i128) -> i128 { self - other }
  fn is_below(self, other: i128) -> Bool { self < other }
}

pub Integer is Cost {
  spec fn amount(self) -> Int { @value() }

  fn shifted(digits: Size, shift: Size) -> Integer {
    proof big_power_is_shift(shift)
    Integer.from_int(digits).shl(shift)
  }

  fn plus(self, other: Integer) -> Integer { @add(other) }
  fn minus(self, other: Integer) -> Integer { @sub(other) }
  fn is_below(self, other: Integer) -> Bool { @compare(other) < 0 }
}

proof fn big_power_is_shift(n: Int) {
  require n >= 0
  claim big.power(2, n) == 1 << n

  if n > 0 { big_power_is_shift(n - 1) }
}
