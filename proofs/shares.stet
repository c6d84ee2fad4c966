// Lemmas about dividing a total.

part of shares

// No share has the other sign, so none is larger than the total.
pub proof fn shares_keep_the_sign(total: Int, weights: [Ratio], shares: [i128]) {
  require is_division(total, weights, shares)
  claim shares.sum(share => magnitude(share)) == magnitude(total)

  prove every at in 0..shares.size { rounded_down(total, weights[at], weights.sum()) >= 0 }
}

// If no item is larger than its match, and one is smaller, so is the sum.
proof fn smaller_sum(a: [i128], a_scale: Int, b: [i128], b_scale: Int, at: Int) {
  require a.size == b.size, every i in 0..a.size { a[i] * a_scale <= b[i] * b_scale }
  decreases a.size
  claim a.sum() * a_scale <= b.sum() * b_scale
  claim if 0 <= at < a.size and a[at] * a_scale < b[at] * b_scale {
    a.sum() * a_scale < b.sum() * b_scale
  }

  if a.size > 0 {
    smaller_sum(a[..a.size - 1], a_scale, b[..b.size - 1], b_scale, at)
  }
}

pub proof fn shares_are_fair(total: Int, weights: [Ratio], shares: [i128], at: Size) {
  require is_division(total, weights, shares), at < shares.size
  claim is_fair(shares[at], total, weights[at], weights.sum())

  whole = weights.sum()
  sign = if total < 0 { -1 } else { 1 }

  // A share that was exact can't have been rounded up, or the shares would add up to too much.
  if fraction(total, weights[at], whole) == 0
      and extra(total, weights[at], whole, shares[at]) == 1 {
    prove every i, share in shares { weights[i] * magnitude(total) <= share * (sign * whole) } by {
      prove extra(total, weights[i], whole, share) == 1 or fraction(total, weights[i], whole) == 0
    }

    smaller_sum(weights.map(weight => i128(weight)), magnitude(total), shares, sign * whole, at)
  }
}

// The rule leaves no choice.
pub proof fn a_division_is_unique(total: Int, weights: [Ratio], a: [i128], b: [i128]) {
  require is_division(total, weights, a), is_division(total, weights, b)
  claim a == b

  // If one gave a share more than the other did, it couldn't give any less, so its sum would be
  // more.
  prove every at in 0..a.size { a[at] == b[at] } by {
    if a[at] < b[at] {
      prove every i in 0..a.size { a[i] <= b[i] }
      smaller_sum(a, 1, b, 1, at)
    } else if a[at] > b[at] {
      prove every i in 0..a.size { b[i] <= a[i] }
      smaller_sum(b, 1, a, 1, at)
    }
  }
}
