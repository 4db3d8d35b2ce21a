// Chooses which items to give up. Each cluster of items that share space becomes one group of the
// knapsack, with a trade for each set of its items that's worth considering.
//
// For a small cluster that's every set. A large one is put in order, cheapest first, and a window
// slides along it. Every set within the window is tried, with and without all the items before it.
// That can be far from the best, so `choose` then tries again on some smaller problems.
import ./knapsack
import ./relaxation { Trade, no_trade }
import ./sharing { Sharing }

const narrowest_window = 4
const widest_window = 20

// With more shares than this, another try takes a good part of the whole run.
const many_shares = 20_000

// No choice of items reaches the target for less than `floor`.
pub data Answer { taken: List<Bool>, loss: Int, floor: Int }

// A set of a cluster's items: the first `lead`, and those from `start` on whose bits are in `mask`.
data Subset { trade: Trade, lead: u32, start: u32, mask: u32 }

fn Subset.mark(self, cluster: [Size], edit taken: List<Bool>) {
  for item in cluster[..Int(@lead)] { taken[item] = true }
  for bit in 0..widest_window {
    if ((@mask >> bit) & 1) == 1 { taken[cluster[Int(@start) + bit]] = true }
  }
}

// Returns about how many sets a window of this width tries in a cluster.
fn set_count(cluster_size: Int, width: Int) -> Int {
  if cluster_size <= width { 1 << cluster_size } else { (4 * cluster_size / width) << width }
}

// Returns the width of each cluster's window. The clusters come smallest first, and each may use an
// even part of the budget that's left, so a huge one doesn't narrow the others.
fn window_widths(clusters: [List<Size>], budget: Size) -> List<Int> {
  var widths = List<Int>(), left: Int = budget
  for at, cluster in clusters {
    var width = narrowest_window
    if cluster.size > width {
      allowance = left / (clusters.size - at)
      width = min(cluster.size, widest_window)
      while width > narrowest_window and set_count(cluster.size, width) > allowance { width -= 1 }
      left -= set_count(cluster.size, width)
    }

    widths.push(width)
  }

  widths
}

// Where each item is in its cluster, and which of each share's items comes last there.
data Layout { places: List<Size>, last_items: List<Size> }

fn Layout.of(sharing: Sharing, clusters: [List<Size>]) -> Layout {
  var places = List<Size>.filled(sharing.item_losses.size, 0)
  for cluster in clusters {
    for place, item in cluster { places[item] = place }
  }

  last_items = sharing.shares.map(share => {
    share.items.max_by(item => places[item]) else panic("a share has an item")
  })

  Layout { places, last_items }
}

// Returns the trade for each set within the window, by its mask. With `has_lead`, the items before
// the window are gone too, and it's what the set adds to their trade.
fn trades_in(sharing: Sharing, layout: Layout, window: [Size], has_lead: Bool) -> List<Trade> {
  start = layout.places[window[0]]
  var trades = List.filled(1 << window.size, no_trade)
  for bit, item in window {
    trades[1 << bit].loss += sharing.item_losses[item]
    for index in sharing.shares_of[item] {
      if layout.last_items[index] != item { continue }
      share = sharing.shares[index]
      var mask = 0, needs_lead = false
      for other in share.items {
        offset = layout.places[other] - start
        if offset < 0 { needs_lead = true } else { mask |= 1 << offset }
      }

      if has_lead or not needs_lead { trades[mask] = trades[mask].plus(share.trade) }
    }
  }

  // Each set gets all that its subsets have.
  for bit in 0..window.size {
    for mask in 0..trades.size {
      if ((mask >> bit) & 1) == 1 { trades[mask] = trades[mask].plus(trades[mask ^ (1 << bit)]) }
    }
  }

  trades
}

// Returns the sets that free something and that no other beats. `before` is the lead's own trade.
fn unbeaten_subsets(trades: [Trade], before: Trade, lead: Int, start: Int) -> List<Subset> {
  var subsets = List<Subset>()
  for mask, added in trades {
    trade = before.plus(added)
    if trade.gain == 0 { continue }
    subsets.push(Subset { trade, lead: u32(lead), start: u32(start), mask: u32(mask) })
  }

  knapsack.keep_unbeaten(edit subsets, subset => subset.trade)
  subsets
}

fn subsets_of(sharing: Sharing, layout: Layout, cluster: [Size], width: Int) -> List<Subset> {
  var subsets = List<Subset>(), before = no_trade, start = 0
  loop {
    window = cluster[start..].first_items(width)
    with_lead = trades_in(sharing, layout, window, true)
    subsets.append(unbeaten_subsets(with_lead, before, start, start))
    if start > 0 {
      subsets.append(
        unbeaten_subsets(trades_in(sharing, layout, window, false), no_trade, 0, start)
      )
    }

    if start + window.size == cluster.size { break }
    stride = width / 2
    before = before.plus(with_lead[(1 << stride) - 1])
    start += stride
  }

  knapsack.keep_unbeaten(edit subsets, subset => subset.trade)
  subsets
}

fn choose_by_windows(
  sharing: Sharing,
  target: Int,
  budget: Size,
  hubs_first: Bool = false,
) -> Answer {
  var clusters = sharing.clusters()
  clusters.sort_by_int(cluster => cluster.size)
  sharing.order_cheapest_first(edit clusters)
  if hubs_first { sharing.put_hubs_first(edit clusters) }
  layout = Layout.of(sharing, clusters)
  widths = window_widths(clusters, budget)
  subsets =
    List.filled_by(clusters.size, at => subsets_of(sharing, layout, clusters[at], widths[at]))
  groups = subsets.map(group => group.map(subset => subset.trade))
  solution = knapsack.solve(groups, target, budget)

  var taken = List.filled(sharing.item_losses.size, false)
  for pick in solution.picks {
    subsets[Int(pick.group)][Int(pick.trade)].mark(clusters[Int(pick.group)], edit taken)
  }

  var selection = sharing.select(taken)
  selection.trim(sharing, target)
  loss = selection.total.loss

  // The knapsack's floor only covers the sets that it was offered.
  has_every_set = every at in 0..clusters.size { clusters[at].size <= widths[at] }
  floor = if has_every_set { solution.floor } else { sharing.floor(target) }
  Answer { taken: selection.taken, loss, floor }
}

// Whether another try could save enough to be worth its time.
fn Answer.may_improve(self, sharing: Sharing) -> Bool {
  @loss - @floor > if sharing.shares.size > many_shares { @loss / 100 } else { 0 }
}

// Switches to other items that reach the target, if they lose less.
fn Answer.consider(edit self, sharing: Sharing, target: Int, take taken: List<Bool>) {
  var selection = sharing.select(taken)
  selection.trim(sharing, target)
  if selection.total.loss < @loss {
    @loss = selection.total.loss
    @taken = selection.taken
  }
}

// A cheap giant comes early in its cluster, so it's in nearly every set that the windows offer,
// however far it overshoots. This leaves out what loses as much as the answer, then what loses half
// as much, and so on down to about an eighth. It stops early if a try has many shares. These
// tries have the hubs first, since neither order always wins.
fn Answer.try_without_giants(edit self, sharing: Sharing, target: Int, budget: Size) {
  var cap = @loss - 1, giant_count: Int? = none
  while @may_improve(sharing) and cap > @loss / 16 {
    giants = sharing.giants(cap)
    if giant_count != giants.size {
      giant_count = giants.size
      rest = sharing.without(giants)
      if rest.most_gain() < target { return }
      @consider(sharing, target, choose_by_windows(rest, target, budget, hubs_first: true).taken)
      if rest.shares.size > many_shares { return }
    }

    cap = min(cap / 2, @loss - 1)
  }
}

// Once it's settled which hubs go, the other items are no longer tied together, and the knapsack
// can pick among them freely.
fn Answer.try_with_same_hubs(edit self, sharing: Sharing, target: Int, budget: Size) {
  hubs = List.filled_by(@taken.size, item => @taken[item] and sharing.is_hub(item))
  if not @may_improve(sharing) or not hubs.has(true) { return }
  (rest, gain) = sharing.after_hubs(hubs)
  picked = choose_by_windows(rest, max(target - gain, 0), budget).taken
  @consider(sharing, target, List.filled_by(hubs.size, item => hubs[item] or picked[item]))
}

// The shares have to add up to the target. `budget` limits the work, as it does in the knapsack.
pub fn choose(sharing: Sharing, target: Int, budget: Size) -> Answer {
  var answer = choose_by_windows(sharing, target, budget)
  answer.try_without_giants(sharing, target, budget / 8)
  answer.try_with_same_hubs(sharing, target, budget / 8)
  answer
}
