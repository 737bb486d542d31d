fn shares_of(given: [(Patch, F64)]) -> [F64; patch_count] {
  var shares = [0.0; patch_count]
  for (patch, share) in given { shares[patch] = share }
  shares
}

test "a patch is picked as often as its chance says" {
  lottery = Lottery(shares_of([(0, 0.25), (7, 0.75)]))
  draws = 100_000
  var counts = [0; patch_count]
  for i in 0..draws { counts[lottery.pick((F64(i) + 0.5) / F64(draws))] += 1 }
  for patch, count in counts {
    expect F64(count).is_near(lottery.chance_of(patch) * F64(draws), 1.0)
  }

  expect 0.23 < lottery.chance_of(0) < 0.25 and 0.71 < lottery.chance_of(7) < 0.75
}

test "whatever the shares, every patch has a chance, and they add up to 1" (
  given: List<(Patch, F64)>,
) {
  lottery = Lottery(shares_of(given))
  chances = List.filled_by(patch_count, patch => lottery.chance_of(patch))
  expect chances.all(chance => chance > 0.0) and chances.sum().is_near(1.0, 1e-12)
  expect lottery.pick(0.0) == 0 and lottery.pick(1.0) == patch_count - 1
}
