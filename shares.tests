import big

test "the units that are left go to the largest fractions" {
  expect divide(13, [1, 2]) == [4, 9]
  expect divide(10, [1, 2, 4]) == [1, 3, 6]
  expect divide(13, [7]) == [13]
  expect divide(0, [1, 2]) == [0, 0]
}

test "a tie goes to the earlier weight" {
  expect divide(11, [1, 1, 1]) == [4, 4, 3]
  expect divide(10, [1, 3]) == [3, 7]
  expect divide(10, [3, 1]) == [8, 2]
}

test "a weight of 0 gets nothing, even if it's first" { expect divide(1, [0, 1, 1]) == [0, 1, 0] }

test "a negative total is divided as the positive one is" {
  expect divide(-13, [1, 2]) == [-4, -9]
  expect divide(-1, [1, 1]) == [-1, 0]
}

test "the largest total can be divided by the largest weights" {
  total = each(max_total, -max_total)
  expect divide(total, [max_weight, max_weight]) == [total / 2, total / 2]
}

test "the shares add up, and each is less than a unit from exact" (
  high: Int,
  low: Int,
  weights: List<Ratio>,
) {
  if weights.all(weight => weight == 0) { return }
  total = i128(high) * (1 << 55) + low
  whole = big.Integer.from_int(weights.sum())
  shares = divide(total, weights)
  expect shares.size == weights.size and shares.sum() == total
  for at, share in shares {
    exact = big.Integer.from_i128(total).mul_int(weights[at])
    expect big.Integer.from_i128(share).mul(whole).sub(exact).abs().compare(whole) < 0
  }
}
