import random

pub type Count = Int where it >= 0
pub type Percent = Int where 0 <= it <= 100

// Returns that share of the count. A fraction is rounded up or down by lot, so that a lone seed or
// plant has its fair chance.
pub fn share_of(count: Count, share: Percent, edit rng: random.Rng) -> Count {
  claim is_share(result, count, share)
  claim result <= count

  (count * share + rng.below(100)) / 100
}

// Whether the part is that percentage of the whole, rounded up or down.
pub spec fn is_share(part: Int, whole: Int, percent: Int) -> Bool {
  whole * percent - 100 < part * 100 < whole * percent + 100
}

test "a lone seed has its fair chance" {
  var rng = random.new(1), total = 0
  for _ in 0..10_000 { total += share_of(1, 30, edit rng) }
  expect 2850 < total < 3150
}
