// Makes one try at choosing the items to give up. Each cluster of items that share space becomes
// one group of the knapsack, with a trade for each set of its items that's worth considering.
//
// For a small cluster that's every set. In a large one, a window slides along the items, in the
// order given. Every set within the window is tried, with and without all the items before it.
import ./knapsack
import ./relaxation { Trade, no_trade }
import ./sharing { Selection, Sharing }

const narrowest_window = 4
const widest_window = 20

// A set of a cluster's items: the first `lead`, and those from `start` on whose bits are in `mask`.
data Subset { trade: Trade, lead: u32, start: u32, mask: u32 }

fn Subset.mark(self, cluster: [Size], edit taken: List<Bool>) {
  for item in cluster[..Int(@lead)] { taken[item] = true }
  for bit in 0..widest_window {
    if ((@mask >> bit) & 1) == 1 { taken[cluster[Int(@start) + bit]] = true }
  }
}

// Returns about how many sets a window of this width tries in a cluster.
fn set_count(cluster_size: Int, width: Int) -> Int {
  if cluster_size <= width { 1 << cluster_size } else { (4 * cluster_size / width) << width }
}

// Returns the width of each cluster's window. The clusters come smallest first, and each may use an
// even part of the budget that's left, so a huge one doesn't narrow the others.
fn window_widths(clusters: [List<Size>], budget: Size) -> List<Int> {
  var widths = List<Int>(), left: Int = budget
  for at, cluster in clusters {
    var width = narrowest_window
    if cluster.size > width {
      allowance = left / (clusters.size - at)
      width = min(cluster.size, widest_window)
      while width > narrowest_window and set_count(cluster.size, width) > allowance { width -= 1 }
      left -= set_count(cluster.size, width)
    }

    widths.push(width)
  }

  widths
}

// Where each item is in its cluster, and which of each share's items comes last there.
data Layout { places: List<Size>, last_items: List<Size> }

fn Layout.of(sharing: Sharing, clusters: [List<Size>]) -> Layout {
  var places = List<Size>.filled(sharing.item_losses.size, 0)
  for cluster in clusters {
    for place, item in cluster { places[item] = place }
  }

  last_items = sharing.shares.map(share => {
    share.items.max_by(item => places[item]) else panic("a share has an item")
  })

  Layout { places, last_items }
}

// Returns the trade for each set within the window, by its mask. With `has_lead`, the items before
// the window are gone too, and it's what the set adds to their trade.
fn trades_in(sharing: Sharing, layout: Layout, window: [Size], has_lead: Bool) -> List<Trade> {
  start = layout.places[window[0]]
  var trades = List.filled(1 << window.size, no_trade)
  for bit, item in window {
    trades[1 << bit].loss += sharing.item_losses[item]
    for index in sharing.shares_of[item] {
      if layout.last_items[index] != item { continue }
      share = sharing.shares[index]
      var mask = 0, needs_lead = false
      for other in share.items {
        offset = layout.places[other] - start
        if offset < 0 { needs_lead = true } else { mask |= 1 << offset }
      }

      if has_lead or not needs_lead { trades[mask] = trades[mask].plus(share.trade) }
    }
  }

  // Each set gets all that its subsets have.
  for bit in 0..window.size {
    for mask in 0..trades.size {
      if ((mask >> bit) & 1) == 1 { trades[mask] = trades[mask].plus(trades[mask ^ (1 << bit)]) }
    }
  }

  trades
}

// Returns the sets that free something and that no other beats. `before` is the lead's own trade.
fn unbeaten_subsets(trades: [Trade], before: Trade, lead: Int, start: Int) -> List<Subset> {
  var subsets = List<Subset>()
  for mask, added in trades {
    trade = before.plus(added)
    if trade.gain == 0 { continue }
    subsets.push(Subset { trade, lead: u32(lead), start: u32(start), mask: u32(mask) })
  }

  knapsack.keep_unbeaten(edit subsets, subset => subset.trade)
  subsets
}

fn subsets_of(sharing: Sharing, layout: Layout, cluster: [Size], width: Int) -> List<Subset> {
  var subsets = List<Subset>(), before = no_trade, start = 0
  loop {
    window = cluster[start..].first_items(width)
    with_lead = trades_in(sharing, layout, window, true)
    subsets.append(unbeaten_subsets(with_lead, before, start, start))
    if start > 0 {
      subsets.append(
        unbeaten_subsets(trades_in(sharing, layout, window, false), no_trade, 0, start)
      )
    }

    if start + window.size == cluster.size { break }
    stride = width / 2
    before = before.plus(with_lead[(1 << stride) - 1])
    start += stride
  }

  knapsack.keep_unbeaten(edit subsets, subset => subset.trade)
  subsets
}

// The clusters come smallest first. Returns the items to give up and, if every set was tried, a
// loss that no choice gets under.
pub fn choose(
  sharing: Sharing,
  clusters: [List<Size>],
  target: Int,
  budget: Size,
) -> (Selection, Int?) {
  layout = Layout.of(sharing, clusters)
  widths = window_widths(clusters, budget)
  subsets =
    List.filled_by(clusters.size, at => subsets_of(sharing, layout, clusters[at], widths[at]))
  groups = subsets.map(group => group.map(subset => subset.trade))
  solution = knapsack.solve(groups, target, budget)

  var taken = List.filled(sharing.item_losses.size, false)
  for pick in solution.picks {
    subsets[Int(pick.group)][Int(pick.trade)].mark(clusters[Int(pick.group)], edit taken)
  }

  // The knapsack's floor only covers the sets that it was offered.
  has_every_set = every at in 0..clusters.size { clusters[at].size <= widths[at] }
  floor: Int? = if has_every_set { solution.floor } else { none }
  (sharing.select_needed(taken, target), floor)
}
