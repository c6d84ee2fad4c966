// Divides a total into whole shares, by the largest remainder method.

pub const max_weight = 1_000_000_000

// No total is further from 0, since there are at most 2^56 records of at most 2^63 each.
pub const max_total: i128 = i128(1) << 119

pub type Ratio = Int where 0 <= it <= max_weight

// Returns a share for each weight. Each gets its exact share rounded down, and the units that are
// left go to the largest fractions, or to the earlier of two that tie. A negative total is divided
// as the positive one is.
pub fn divide(total: i128, weights: [Ratio]) -> List<i128> {
  require -max_total <= total <= max_total, weights.any(weight => weight > 0)

  size = total.abs()
  whole = weights.sum(weight => i128(weight))

  // `size * weight` may not fit in an i128, so the part of `size` that divides evenly goes apart.
  even = size / whole
  rest = size % whole
  var shares = weights.map(weight => even * weight + rest * weight / whole)
  fractions = weights.map(weight => rest * weight % whole)
  left = Int(size - shares.sum())
  for at in fractions.sorted_indexes((a, b) => a > b)[..left] { shares[at] += 1 }
  if total < 0 { shares.map(share => -share) } else { shares }
}
