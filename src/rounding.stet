// The two divisions that a bulletin makes. Both round halves away from zero.
import ./rainfall { Millimeters }

pub fn mean(total: Millimeters, count: Int) -> Millimeters {
  require count > 0
  claim result.units == rounded(total.units, count)

  share = total.div(count, :half_up)
  proof only_one_is_nearest(share.units, total.units, count)
  share
}

pub fn percent(part: Millimeters, whole: Millimeters) -> Int {
  require whole > 0
  claim result == rounded(100 * part.units, whole.units)

  part.units.mul_div(100, whole.units, :half_up) else panic("that much rain can't be recorded")
}

// The whole number that's nearest to a fraction.
pub spec fn rounded(numerator: Int, denominator: Int) -> Int {
  opaque
  if denominator <= 0 { return 0 }
  if numerator >= 0 {
    (2 * numerator + denominator) / (2 * denominator)
  } else {
    -((denominator - 2 * numerator) / (2 * denominator))
  }
}

proof fn only_one_is_nearest(near: Int, numerator: Int, denominator: Int) {
  require denominator > 0

  spec excess = 2 * (near * denominator - numerator)

  require if numerator >= 0 {
    -denominator < excess <= denominator
  } else {
    -denominator <= excess < denominator
  }

  claim near == rounded(numerator, denominator)
}
