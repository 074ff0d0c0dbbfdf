// What a scale's costs stand for.

part of scales

pub proof fn exact_keeps_order(short: F64, long: F64) {
  require 0.0 <= short <= long, long.is_finite()
  claim exact(short) <= exact(long)
}

// The length that one unit stands for, as a multiple of the smallest F64.
pub spec fn Scale.unit_size(self) -> Int {
  claim result > 0

  1 << @unit
}

pub spec fn Scale.tie_weight(self) -> Int {
  claim result > 0

  1 << @tie_bits
}

spec fn Scale.units(self, length: Binary) -> Int {
  opaque

  claim result >= 0

  if length.exponent < @unit { 0 } else { length.digits * (1 << (length.exponent - @unit)) }
}

pub spec fn Scale.limit_units(self) -> Int { @units(@limit) }

pub spec fn Scale.units_of(self, held: Candidate?) -> Int {
  if held is some(candidate) { @units(Binary.new(candidate.penalty)) } else { 0 }
}

// What the solver charges a row for a candidate, or for a skip.
pub spec fn Scale.paid_for(self, held: Candidate?) -> Int {
  if held is none { @tie_weight() * @limit_units() + 1 } else { @tie_weight() * @units_of(held) }
}

pub spec fn Scale.keeps(self, limit: F64) -> Bool {
  limit.is_finite() and @unit_size() * @limit_units() == exact(limit)
}

// Every penalty is a whole number of units. If the limit was lowered, it's still above any total.
pub spec fn Scale.suits(self, rows: [List<Candidate>], limit: F64) -> Bool {
  rows.size < @tie_weight()
    and (every candidates in rows {
      every candidate in candidates {
        @unit_size() * @units_of(candidate) == exact(candidate.penalty)
          and (@keeps(limit) or @tie_weight() * @units_of(candidate) <= @limit_units())
      }
    })
    and (@keeps(limit) or @limit_units() > 0)
    and if limit.is_finite() { @unit_size() * @limit_units() <= exact(limit) }
}

proof fn loses_nothing(scale: Scale, length: Binary) {
  require length.digits == 0 or length.exponent >= scale.unit
  claim scale.unit_size() * scale.units(length) == length.digits * (1 << length.exponent)
}

proof fn stays_under_limit(scale: Scale, length: Binary) {
  require scale.limit.digits == 1 << 52, scale.limit.exponent > length.exponent + scale.tie_bits
  claim scale.tie_weight() * scale.units(length) <= scale.limit_units()

  if length.exponent >= scale.unit {
    spec above = length.exponent - scale.unit
    spec room = scale.limit.exponent - length.exponent - scale.tie_bits
    shift_of_sum(above, scale.tie_bits)
    shift_of_sum(above + scale.tie_bits, room)
    prove 1 << room >= 2
    prove scale.limit_units() >= (1 << 53) * (1 << (above + scale.tie_bits))
  }
}

proof fn scale_suits(scale: Scale, rows: [List<Candidate>], limit: F64) {
  require rows.size < scale.tie_weight(), scale.unit <= scale.limit.exponent

  spec given = Binary.new(limit)
  spec is_given = limit.is_finite() and scale.limit == given

  require is_given
    or (scale.limit.digits == 1 << 52
      and scale.limit.exponent > 0
      and (not limit.is_finite() or given.exponent >= scale.limit.exponent))
  require every candidates in rows {
    every candidate in candidates {
      length = Binary.new(candidate.penalty)
      (length.digits == 0 or length.exponent >= scale.unit)
        and (is_given or scale.limit.exponent > length.exponent + scale.tie_bits)
    }
  }

  claim scale.suits(rows, limit)

  loses_nothing(scale, scale.limit)
  prove every candidate: Candidate {
    length = Binary.new(candidate.penalty)
    if length.digits == 0 or length.exponent >= scale.unit {
      scale.unit_size() * scale.units_of(candidate) == exact(candidate.penalty)
    }
  } by {
    // Each penalty is a whole number of units, because none has a lower exponent than the unit.
    loses_nothing(scale, Binary.new(candidate.penalty))
  }

  if not is_given {
    prove every length: Binary {
      if scale.limit.exponent > length.exponent + scale.tie_bits {
        scale.tie_weight() * scale.units(length) <= scale.limit_units()
      }
    } by {
      stays_under_limit(scale, length)
    }

    if limit.is_finite() {
      shift_of_sum(scale.limit.exponent, given.exponent - scale.limit.exponent)
    }
  }
}
