// How far past a bound a length may be, so that rounding alone doesn't get it refused.

part of impedance

// Each is a share of the bound.
// - `drawn` is for a length that was given or solved. In floats, 0.0007 / 0.07 is a little less
//   than 0.01.
// - `etched` is for a length at one end of a spread. Subtracting the tolerance keeps the rounding
//   of both numbers, and in range they can be 10,000 times what's left. So a length that's on a
//   bound in the caller's decimals may come out up to 2.3e-12 past it.
table Allowance | share: F64 {
  drawn         | 1e-15
  etched        | 1e-11
}

// The claims don't read those shares, so that a slip in one can't move them. They hold each between
// two slacks, which are shares of the bound too. A slack of 0.0 is the bound itself.

// A length that's no further than this past its bound is always accepted. For an etch, that's about
// twice what its rounding can come to.
spec fn least_slack(allowance: Allowance) -> F64 {
  match allowance {
    :drawn => 0.0
    :etched => 5e-12
  }
}

// A length that's further than this past its bound is never accepted.
spec fn most_slack(allowance: Allowance) -> F64 {
  match allowance {
    :drawn => 1e-14
    :etched => 1e-10
  }
}

fn Bounds.has_ratio(self, ratio: F64, allowance: Allowance) -> Bool {
  @low * (1.0 - allowance.share) <= ratio <= @high * (1.0 + allowance.share)
}

fn Stackup.allows_copper(self, length: F64, max_ratio: F64, allowance: Allowance) -> Bool {
  claim if max_ratio == 2.0 and is_positive(@thickness) and is_positive(length) {
    if result {
      is_thin_enough(self, length, most_slack(allowance))
    } else {
      @thickness > 2.0 * length and not is_thin_enough(self, length, least_slack(allowance))
    }
  }

  proof an_allowance_is_between_its_slacks(@thickness, allowance)

  @thickness * (1.0 - allowance.share) <= max_ratio * length
}
