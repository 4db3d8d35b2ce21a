import random
import ./sharing { Share }

fn random_sharing(seed: u64, item_count: Int) -> Sharing {
  var rng = random.new(seed), shares = List<Share>()
  for _ in 0..=rng.below(2 * item_count) {
    items = Set.of(List.filled_by(1 + rng.below(3), _ => Size(rng.below(item_count)))).keys()
    gain = 1 + rng.below(50)
    shares.push(Share { items, trade: Trade { gain, loss: gain * (1 + rng.below(3)) } })
  }

  Sharing.new(List.filled_by(item_count, _ => 1 + rng.below(9)), shares)
}

fn trade_of(sharing: Sharing, is_taken: fn(Int) -> Bool) -> Trade {
  var total = no_trade
  for item, loss in sharing.item_losses {
    if is_taken(item) { total.loss += loss }
  }

  for share in sharing.shares {
    if share.items.all(item => is_taken(item)) { total = total.plus(share.trade) }
  }

  total
}

fn least_loss(sharing: Sharing, target: Int) -> Int {
  var least = Int.max_value()
  for mask in 0..(1 << sharing.item_losses.size) {
    trade = trade_of(sharing, item => ((mask >> item) & 1) == 1)
    if trade.gain >= target { least = min(least, trade.loss) }
  }

  least
}

fn expect_sound(sharing: Sharing, target: Int, answer: Answer) {
  trade = trade_of(sharing, item => answer.taken[item])
  expect trade.gain >= target and trade.loss == answer.loss
  for spare, is_taken in answer.taken {
    expect not is_taken
      or trade_of(sharing, item => item != spare and answer.taken[item]).gain < target
  }
}

test "it finds the least loss of every set of items" (seed: u64, count: u8, part: u8) {
  sharing = random_sharing(seed, 1 + Int(count) % 9)
  target = trade_of(sharing, _ => true).gain * Int(part) / 255
  answer = choose(sharing, target, 100_000)
  expect_sound(sharing, target, answer)
  expect answer.loss == least_loss(sharing, target) and answer.floor == answer.loss
}

test "with a narrow window it needs all that it takes, and its floor is true" (
  seed: u64,
  part: u8,
) {
  sharing = random_sharing(seed, 9)
  target = trade_of(sharing, _ => true).gain * Int(part) / 255
  answer = choose(sharing, target, each(0, 300))
  expect_sound(sharing, target, answer)
  expect answer.floor <= least_loss(sharing, target)
}

test "in a long chain of snapshots it takes the oldest run that's enough" {
  // Each file lasts for three snapshots, and later ones are worth more.
  var shares = List<Share>()
  for first in 0..58 {
    items: List<Size> = [first, first + 1, first + 2]
    shares.push(Share { items, trade: Trade { gain: 100, loss: 1000 + first } })
  }

  answer = choose(Sharing.new(List.filled(60, 5), shares), 2450, 5000)
  expect answer.taken == List.filled_by(60, item => item < 27)
}

test "a huge cluster leaves the smaller ones their full windows" {
  clusters = [1, 5, 18, 100_000].map(size => List<Size>.filled(size, 0))
  expect window_widths(clusters, 2_000_000) == [4, 5, 18, 4]
}

test "when everything has to go, the loss is known to be the least" (seed: u64) {
  sharing = random_sharing(seed, 9)
  answer = choose(sharing, trade_of(sharing, _ => true).gain, 0)
  expect answer.floor == answer.loss
}
