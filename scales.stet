// Turns penalties into whole numbers without losing a digit, so that the solver's sums are exact.

import ./costs { Cost }
import ./matching { Candidate }

part proofs/exact_costs

// A finite F64's magnitude, as a multiple of the smallest one. This is how IEEE 754 defines it.
pub spec fn exact(length: F64) -> Int {
  fraction = Int(length.bits()) % (1 << 52)
  biased = Int(length.bits()) / (1 << 52) % 2048
  if biased == 0 { fraction } else { ((1 << 52) + fraction) * (1 << (biased - 1)) }
}

const digit_bits = 53

// An F64's magnitude, as digits * 2^exponent times the smallest F64.
data Binary { digits: Int where 0 <= it < 1 << digit_bits, exponent: Size }

fn Binary.new(length: F64) -> Binary {
  claim result.digits * (1 << result.exponent) == exact(length)

  fraction = Int(length.bits() & ((1 << 52) - 1))
  biased = Int((length.bits() >> 52) & 0x7ff)
  if biased == 0 { return Binary { digits: fraction, exponent: 0 } }
  Binary { digits: fraction + (1 << 52), exponent: biased - 1 }
}

pub type Scale {
  // The lowest exponent that's in use. Costs leave out the zeros below it.
  unit: Size,

  // Each skip costs 1 more than the limit, so that a tie goes to the way with more links. Costs end
  // in this many zeros, which keeps all those 1s together from outweighing any penalty.
  tie_bits: Size,

  limit: Binary,
}

pub fn Scale.new(rows: [List<Candidate>], limit: F64) -> Scale {
  claim result.suits(rows, limit)

  var lowest = Int.max_value(), highest = 0
  for row in rows {
    for candidate in row {
      length = Binary.new(candidate.penalty)
      if length.digits > 0 { lowest = min(lowest, length.exponent) }
      highest = max(highest, length.exponent)
    }
  }

  // Once the limit is above any possible total, raising it changes nothing. So a huge or infinite
  // one is lowered to a power of two past that point, which keeps the costs short.
  count_bits = rows.size.bit_width()
  past_any_total = Binary { digits: 1 << 52, exponent: highest + count_bits + 1 }
  given = Binary.new(limit)
  lowered = if limit.is_finite() and given.exponent < past_any_total.exponent {
    given
  } else {
    past_any_total
  }

  scale = Scale { unit: min(lowest, lowered.exponent), tie_bits: count_bits, limit: lowered }
  proof scale_suits(scale, rows, limit)
  scale
}

// Returns n such that no cost is above 2^n, including that of a skip.
pub fn Scale.cost_bits(self) -> Int { digit_bits + @limit.exponent - @unit + @tie_bits }

pub fn Scale.cost<C: Cost>(self, candidate: Candidate) -> C {
  claim result.amount() == @paid_for(candidate)

  @scaled<C>(Binary.new(candidate.penalty))
}

pub fn Scale.skip_cost<C: Cost>(self) -> C {
  claim result.amount() == @paid_for(none)

  @scaled<C>(@limit).plus(C.shifted(1, 0))
}

fn Scale.scaled<C: Cost>(self, length: Binary) -> C {
  require length.digits == 0 or length.exponent >= @unit
  claim result.amount() == @tie_weight() * @units(length)

  if length.digits == 0 { return costs.zero<C>() }
  C.shifted(length.digits, length.exponent - @unit + @tie_bits)
}
