import random
import ./relaxation { Trade, no_trade }
import ./sharing { Share }

fn random_sharing(seed: u64, item_count: Int) -> Sharing {
  var rng = random.new(seed), shares = List<Share>()
  for _ in 0..=rng.below(2 * item_count) {
    items = Set.of(List.filled_by(1 + rng.below(3), _ => Size(rng.below(item_count)))).keys()
    gain = 1 + rng.below(50)
    shares.push(Share { items, trade: Trade { gain, loss: gain * (1 + rng.below(3)) } })
  }

  Sharing.new(List.filled_by(item_count, _ => 1 + rng.below(9)), shares)
}

fn trade_of(sharing: Sharing, is_taken: fn(Int) -> Bool) -> Trade {
  var total = no_trade
  for item, loss in sharing.item_losses {
    if is_taken(item) { total.loss += loss }
  }

  for share in sharing.shares {
    if share.items.all(item => is_taken(item)) { total = total.plus(share.trade) }
  }

  total
}

fn least_loss(sharing: Sharing, target: Int) -> Int {
  var least = Int.max_value()
  for mask in 0..(1 << sharing.item_losses.size) {
    trade = trade_of(sharing, item => ((mask >> item) & 1) == 1)
    if trade.gain >= target { least = min(least, trade.loss) }
  }

  least
}

fn expect_sound(sharing: Sharing, target: Int, answer: Answer) {
  trade = trade_of(sharing, item => answer.taken[item])
  expect trade.gain >= target and trade.loss == answer.loss
  for spare, is_taken in answer.taken {
    expect not is_taken
      or trade_of(sharing, item => item != spare and answer.taken[item]).gain < target
  }
}

test "it finds the least loss of every set of items" (seed: u64, count: u8, part: u8) {
  sharing = random_sharing(seed, 1 + Int(count) % 9)
  target = trade_of(sharing, _ => true).gain * Int(part) / 255
  answer = choose(sharing, target, 100_000)
  expect_sound(sharing, target, answer)
  expect answer.loss == least_loss(sharing, target) and answer.floor == answer.loss
}

test "with a narrow window it needs all that it takes, and its floor is true" (
  seed: u64,
  part: u8,
) {
  sharing = random_sharing(seed, 9)
  target = trade_of(sharing, _ => true).gain * Int(part) / 255
  answer = choose(sharing, target, each(0, 300))
  expect_sound(sharing, target, answer)
  expect answer.floor <= least_loss(sharing, target)
}

test "in a long chain of snapshots it takes the oldest run that's enough" {
  // Each file lasts for three snapshots, and later ones are worth more.
  var shares = List<Share>()
  for first in 0..58 {
    items: List<Size> = [first, first + 1, first + 2]
    shares.push(Share { items, trade: Trade { gain: 100, loss: 1000 + first } })
  }

  answer = choose(Sharing.new(List.filled(60, 5), shares), 2450, 5000)
  expect answer.taken == List.filled_by(60, item => item < 27)
}

test "when everything has to go, the loss is known to be the least" (seed: u64) {
  sharing = random_sharing(seed, 9)
  answer = choose(sharing, trade_of(sharing, _ => true).gain, 0)
  expect answer.floor == answer.loss
}

// A file in a store, with a name in each of these snapshots. Its own name is an item too.
data Stored { snapshots: List<Size>, gain: Int, rate: Int }

const snapshot_count = 4

// Has too many files for one window. Most are small, and a few are cheap giants. In some stores
// all are in the same snapshots, but for a few dear ones that are in none.
fn random_store(seed: u64) -> List<Stored> {
  var rng = random.new(seed)
  variety = 1 + rng.below(6)
  choices = List.filled_by(variety, _ => {
    Set.of(List.filled_by(1 + rng.below(3), _ => Size(rng.below(snapshot_count)))).keys()
  })

  List.filled_by(30 + rng.below(70), _ => {
    snapshots = choices[rng.below(variety)]
    match rng.below(20) {
      0 => Stored { snapshots, gain: 200 + rng.below(2000), rate: 100 }
      1 | 2 => Stored { snapshots: [], gain: 1 + rng.below(30), rate: 200 + rng.below(800) }
      else => Stored { snapshots, gain: 1 + rng.below(4), rate: 100 + rng.below(3) }
    }
  })
}

// Each name loses 1.
fn sharing_of(store: [Stored]) -> Sharing {
  names = List.filled_by(snapshot_count, at => store.count(file => file.snapshots.has(at)))
  shares = List.filled_by(store.size, at => {
    file = store[at]
    items = file.snapshots + [Size(snapshot_count + at)]
    Share { items, trade: Trade { gain: file.gain, loss: file.gain * file.rate } }
  })

  Sharing.new(names + List.filled(store.size, 1), shares)
}

// Tries every set of snapshots, with the textbook table for the files that it lets go.
fn least_store_loss(store: [Stored], target: Int) -> Int {
  var least = Int.max_value()
  for mask in 0..(1 << snapshot_count) {
    names = store.sum(file => file.snapshots.count(at => ((mask >> at) & 1) == 1))
    var losses = List.filled_by(target + 1, gain => if gain == 0 { names } else { 1 << 40 })
    for file in store.filter(file => file.snapshots.all(at => ((mask >> at) & 1) == 1)) {
      for gain in reverse 1..=target {
        losses[gain] =
          min(losses[gain], losses[max(gain - file.gain, 0)] + file.gain * file.rate + 1)
      }
    }

    least = min(least, losses[target])
  }

  least
}

test "in a store that's linked into snapshots, it loses at most twice the least" (
  seed: u64,
  part: u8,
) {
  store = random_store(seed)
  sharing = sharing_of(store)
  target = min(Int(part), store.sum(file => file.gain))
  answer = choose(sharing, target, 20_000)
  expect_sound(sharing, target, answer)
  least = least_store_loss(store, target)
  expect answer.floor <= least and answer.loss <= 2 * least
}

test "if every file is in the same snapshots, it finds the least loss" (seed: u64, part: u8) {
  store = random_store(seed).map(file => Stored { ..file, snapshots: [0, 1, 2] })
  target = min(Int(part), store.sum(file => file.gain))
  expect choose(sharing_of(store), target, 100_000).loss == least_store_loss(store, target)
}

test "if each snapshot has a giant of its own, it takes the small files of as few as it can" {
  store = List.filled_by(snapshot_count, at => at).flat_map(at => {
    List.filled_by(31, file => {
      Stored { snapshots: [at], gain: if file == 0 { 1024 } else { 1 }, rate: 1024 }
    })
  })

  target = each(20, 30, 50, 120)
  expect choose(sharing_of(store), target, 1_000_000).loss == least_store_loss(store, target)
}

test "with hundreds of cheap files in a snapshot, it takes some of them before dear ones" {
  store = List.filled(500, Stored { snapshots: [0], gain: 1, rate: 100 })
    + List.filled(100, Stored { snapshots: [], gain: 1, rate: 300 })
  expect choose(sharing_of(store), 100, each(0, 100_000)).loss == least_store_loss(store, 100)
}
