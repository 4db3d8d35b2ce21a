import random

// Makes groups whose loss is close to their gain, which are the hard ones.
fn random_groups(seed: u64, count: Int, most_trades: Int, most_gain: Int) -> List<List<Trade>> {
  var rng = random.new(seed), groups = List<List<Trade>>()
  for _ in 0..count {
    var trades = List<Trade>(), total = no_trade
    for _ in 0..=rng.below(most_trades) {
      gain = 1 + rng.below(most_gain)
      total = total.plus(Trade { gain, loss: gain * (1 + rng.below(2)) + rng.below(9) })
      trades.push(total)
    }

    groups.push(trades)
  }

  groups
}

fn most_gain(groups: [List<Trade>]) -> Int { groups.sum(trades => trades[trades.size - 1].gain) }

// The textbook table, which has the least loss for every gain up to the target.
fn least_loss(groups: [List<Trade>], target: Int) -> Int {
  var least = List.filled_by(target + 1, gain => if gain == 0 { 0 } else { 1 << 40 })
  for trades in groups {
    for gain in reverse 1..=target {
      for trade in trades {
        least[gain] = min(least[gain], least[max(gain - trade.gain, 0)] + trade.loss)
      }
    }
  }

  least[target]
}

fn expect_sound(groups: [List<Trade>], target: Int, solution: Solution) {
  picked = solution.picks.map(pick => groups[Int(pick.group)][Int(pick.trade)])
  expect picked.sum(trade => trade.gain) >= target
  expect picked.sum(trade => trade.loss) == solution.loss
  expect Set.of(solution.picks.map(pick => pick.group)).size == solution.picks.size
}

test "it finds the least loss, and knows that it has" (seed: u64, count: u8, share: u8) {
  groups = random_groups(seed, Int(count) % 24, 4, 40)
  target = most_gain(groups) * Int(share) / 255
  solution = solve(groups, target, 1_000_000)
  expect_sound(groups, target, solution)
  expect solution.loss == least_loss(groups, target) and solution.floor == solution.loss
}

test "with no budget it still reaches the target, and its floor is true" (seed: u64, share: u8) {
  groups = random_groups(seed, 20, 4, 40)
  target = most_gain(groups) * Int(share) / 255
  solution = solve(groups, target, 0)
  expect_sound(groups, target, solution)
  expect solution.floor <= least_loss(groups, target)
}

test "it passes over a cheap giant when dearer small things cost less in all" {
  groups: List<List<Trade>> = [
    [Trade { gain: 1000, loss: 1000 }],
    [Trade { gain: 6, loss: 30 }],
    [Trade { gain: 4, loss: 40 }],
  ]
  expect solve(groups, 10, 1000).loss == 70 and solve(groups, 11, 1000).loss == 1000
}

test "a large problem ends within a thousandth of its floor" {
  groups = random_groups(1, 3000, 3, 1_000_000_000)
  target = most_gain(groups) / each(2, 7, 100)
  solution = solve(groups, target, 50_000)
  expect_sound(groups, target, solution)
  expect solution.loss - solution.floor <= solution.loss / 1000
}
