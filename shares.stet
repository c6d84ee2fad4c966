// Divides a total into whole shares, by the largest remainder method.

part proofs/shares

pub const max_weight = 1_000_000_000

// No total is further from 0, since there are at most 2^56 records of at most 2^63 each.
pub const max_total: i128 = i128(1) << 119

pub type Ratio = Int where 0 <= it <= max_weight

// Returns a share for each weight. Each gets its exact share rounded down, and the units that are
// left go to the largest fractions, or to the earlier of two that tie. A negative total is divided
// as the positive one is.
pub fn divide(total: i128, weights: [Ratio]) -> List<i128> {
  proved require magnitude(total) <= max_total and weights.sum() > 0
  claim never panics
  claim is_division(total, weights, result)

  shares = divide_size(total.abs(), weights)
  if total < 0 { shares.map(share => -share) } else { shares }
}

fn divide_size(size: i128, weights: [Ratio]) -> List<i128> {
  proved require 0 <= size <= max_total and weights.sum() > 0
  claim is_division(size, weights, result)
  claim every share in result { 0 <= share <= max_total + 1 }

  whole = weights.sum(weight => i128(weight))
  var shares = List<i128>(), fractions = List<i128>(), left = size
  for at, weight in weights {
    invariant shares.size == at and fractions.size == at and left == size - shares.sum()
    invariant every i in 0..at {
      shares[i] == rounded_down(size, weights[i], whole)
        and 0 <= shares[i] <= size
        and fractions[i] == fraction(size, weights[i], whole)
    }

    invariant 0 <= left <= size
    invariant 0 <= size * weights[..at].sum() - shares.sum() * whole <= at * (whole - 1)

    (share, remainder) = scale(size, weight, whole)
    prove weights[..at + 1].sum() <= whole
    prove size * weights[..at + 1].sum() <= size * whole
    prove (shares.sum() + share) * whole <= size * whole
    shares.push(share)
    fractions.push(remainder)
    left -= share
  }

  prove left * whole <= weights.size * (whole - 1)
  prove left < weights.size
  order = fractions.sorted_indexes((a, b) => a > b)
  spec floors = shares
  for rank in 0..Int(left) {
    invariant shares.size == weights.size and shares.sum() == floors.sum() + rank
    invariant every i, at in order {
      shares[at] == floors[at] + if i < rank { 1 } else { 0 }
    }

    shares[order[rank]] += 1
  }

  shares
}

// Returns the quotient and the remainder of `size * weight / whole`. The product may not fit in an
// i128, so the part of `size` that divides evenly is multiplied apart from the rest.
fn scale(size: i128, weight: Ratio, whole: i128) -> (i128, i128) {
  proved require 0 <= size <= max_total and weight <= whole and 0 < whole <= max_weight << 56
  claim result.0 == rounded_down(size, weight, whole) and result.1 == fraction(size, weight, whole)
  claim result.0 * whole + result.1 == size * weight
  claim 0 <= result.0 <= size and 0 <= result.1 < whole

  rest = size % whole * weight
  (size / whole * weight + rest / whole, rest % whole)
}

pub spec fn magnitude(amount: Int) -> Int {
  if amount < 0 { -amount } else { amount }
}

spec fn rounded_down(total: Int, weight: Int, whole: Int) -> Int {
  require whole > 0

  magnitude(total) * weight / whole
}

// What rounding down loses, in units of 1 / `whole`.
pub spec fn fraction(total: Int, weight: Int, whole: Int) -> Int {
  require whole > 0

  magnitude(total) * weight % whole
}

// How many of the units that were left a share got.
pub spec fn extra(total: Int, weight: Int, whole: Int, share: Int) -> Int {
  require whole > 0

  (if total < 0 { -share } else { share }) - rounded_down(total, weight, whole)
}

// The shares add up, each is rounded down and may have one more unit, and none has that unit while
// a larger fraction, or an equal and earlier one, goes without.
pub spec fn is_division(total: Int, weights: [Ratio], shares: [i128]) -> Bool {
  whole = weights.sum()
  whole > 0
    and shares.size == weights.size
    and shares.sum() == total
    and (every at, share in shares { 0 <= extra(total, weights[at], whole, share) <= 1 })
    and every i in 0..shares.size {
      every j in 0..shares.size {
        if extra(total, weights[i], whole, shares[i]) > extra(total, weights[j], whole, shares[j]) {
          fraction(total, weights[i], whole) > fraction(total, weights[j], whole)
            or (fraction(total, weights[i], whole) == fraction(total, weights[j], whole) and i < j)
        }
      }
    }
}

// The share is less than one unit from `total * weight / whole`.
pub spec fn is_fair(share: Int, total: Int, weight: Int, whole: Int) -> Bool {
  -whole < share * whole - total * weight < whole
}
