// Describes what can be given up when hard links make things share their space. An item is
// something that goes or stays as one. A share is some space that only comes back when all of its
// items go. A hub is an item that's in several shares, as a snapshot is.
import graph
import ./relaxation { Relaxation, Trade, no_trade }

pub data Share { items: List<Size>, trade: Trade }

// An item has a loss of its own, beyond that of its shares.
pub type Sharing {
  pub readonly item_losses: List<Int>,
  pub readonly shares: List<Share>,
  pub readonly shares_of: List<List<Size>>,
}

// Each share names one item or more, and none of them twice.
pub fn Sharing.new(take item_losses: List<Int>, take shares: List<Share>) -> Sharing {
  var shares_of = List.filled(item_losses.size, List<Size>())
  for index, share in shares {
    for item in share.items { shares_of[item].push(index) }
  }

  Sharing { item_losses, shares, shares_of }
}

pub fn Sharing.is_hub(self, item: Size) -> Bool { @shares_of[item].size > 1 }

// Returns the space that comes back if everything goes.
pub fn Sharing.most_gain(self) -> Int { @shares.sum(share => share.trade.gain) }

// A giant is a share that, with its items, loses more than `cap`. For each one, this returns the
// item that's in the fewest shares, so that the giant stays and little else has to. A giant that's
// tied to nothing is passed over.
pub fn Sharing.items_to_keep_for_giants(self, cap: Int) -> Set<Size> {
  var kept = Set<Size>()
  for share in @shares {
    if share.trade.loss + share.items.sum(item => @item_losses[item]) <= cap { continue }
    item = share.items.min_by(other => @shares_of[other].size) else panic("a share has an item")
    if share.items.size > 1 or @is_hub(item) { kept.add(item) }
  }

  kept
}

// Returns what's left to choose from if these items stay.
pub fn Sharing.without(self, kept: Set<Size>) -> Sharing {
  Sharing.new(@item_losses, @shares.filter(share => not share.items.any(item => kept.has(item))))
}

// Returns what's left to choose from once the hubs that are `taken` have gone and the others stay,
// and the space that those hubs free by themselves.
pub fn Sharing.after_hubs(self, taken: [Bool]) -> (Sharing, Int) {
  var shares = List<Share>(), gain = 0
  for share in @shares {
    if share.items.any(item => @is_hub(item) and not taken[item]) { continue }
    items = share.items.filter(item => not @is_hub(item))
    if items.is_empty() { gain += share.trade.gain } else { shares.push(Share { ..share, items }) }
  }

  (Sharing.new(@item_losses, shares), gain)
}

// Returns the sets of items that are joined by shares. An item that's in no share is in none.
fn Sharing.clusters(self) -> List<List<Size>> {
  var joined = graph.UnionFind.new()
  for share in @shares {
    for item in share.items[1..] { _ = joined.union(share.items[0], item) }
  }

  var clusters = List<List<Size>>(), cluster_of = List<Size?>.filled(@item_losses.size, none)
  for item, shares in @shares_of {
    if shares.is_empty() { continue }
    root = joined.find(item)
    cluster = cluster_of[root] else clusters.size
    if cluster == clusters.size { clusters.push([]) }
    cluster_of[root] = cluster
    clusters[cluster].push(item)
  }

  clusters
}

// Returns a loss that no way of reaching the target can get under. An item that the target can't do
// without loses all of its own. Beyond that, each share may go alone, and bears an even part of its
// other items' losses.
pub fn Sharing.floor(self, target: Int) -> Int {
  all_gone = @select(List.filled(@item_losses.size, true))
  var certain = 0, uncertain = copy @item_losses
  for item, stake in all_gone.stakes {
    if all_gone.total.gain - stake.gain < target { certain += replace(edit uncertain[item], 0) }
  }

  steps = @shares.map(share => {
    borne = share.items.sum(item => uncertain[item] / @shares_of[item].size)
    Trade { gain: share.trade.gain, loss: share.trade.loss + borne }
  })

  certain + (Relaxation.new(steps).least_loss(target) else panic("the shares can reach the target"))
}

// Some items that are to go. `stakes` has the gain and the loss that depend on each of them.
pub type Selection {
  pub readonly taken: List<Bool>,
  pub readonly total: Trade,
  stakes: List<Trade>,
  is_complete: List<Bool>,
}

fn Sharing.select(self, take taken: List<Bool>) -> Selection {
  var total = no_trade, stakes = @item_losses.map(loss => Trade { gain: 0, loss })
  for item, loss in @item_losses {
    if taken[item] { total.loss += loss }
  }

  is_complete = @shares.map(share => share.items.all(item => taken[item]))
  for index, share in @shares {
    if not is_complete[index] { continue }
    total = total.plus(share.trade)
    for item in share.items { stakes[item] = stakes[item].plus(share.trade) }
  }

  Selection { taken, total, stakes, is_complete }
}

// Lets an item stay after all. Returns the other items whose stakes that lowers.
fn Selection.give_back(edit self, sharing: Sharing, item: Size) -> Set<Size> {
  @taken[item] = false
  @total = @total.minus(@stakes[item])
  var lowered = Set<Size>()
  for index in sharing.shares_of[item] {
    if not replace(edit @is_complete[index], false) { continue }
    share = sharing.shares[index]
    for other in share.items {
      @stakes[other] = @stakes[other].minus(share.trade)
      if other != item { lowered.add(other) }
    }
  }

  lowered
}

// Gives back items, the greatest loss first, until the target needs every one that's left.
fn Selection.trim(edit self, sharing: Sharing, target: Int) {
  loop {
    var spare = List<Size>()
    for item, is_taken in @taken {
      if is_taken and @total.gain - @stakes[item].gain >= target { spare.push(item) }
    }

    if spare.is_empty() { return }
    spare.sort_by_int(item => 0 - @stakes[item].loss)
    for item in spare {
      if @total.gain - @stakes[item].gain >= target { _ = @give_back(sharing, item) }
    }
  }
}

// Selects those of the `taken` items that the target needs.
pub fn Sharing.select_needed(self, take taken: List<Bool>, target: Int) -> Selection {
  var selection = @select(taken)
  selection.trim(self, target)
  selection
}

data Queued { stake: Trade, item: Size }

fn is_dearer(a: Queued, b: Queued) -> Bool { b.stake.is_cheaper(a.stake) }

// Orders each cluster so that its first few items, however many, are a cheap set to give up. It
// starts with all of them gone, and keeps giving back the dearest. Going the other way would miss
// items that are only worth taking together.
fn Sharing.order_cheapest_first(self, edit clusters: List<List<Size>>) {
  var selection = @select(List.filled(@item_losses.size, true))
  for edit cluster in clusters {
    if cluster.size == 1 { continue }
    var queue =
      Heap.of(cluster.map(item => Queued { stake: selection.stakes[item], item }), is_dearer)
    cluster.clear()
    while queue.pop(is_dearer) is some(next) {
      if not selection.taken[next.item] or next.stake != selection.stakes[next.item] { continue }
      cluster.push(next.item)
      for item in selection.give_back(self, next.item) {
        queue.push(Queued { stake: selection.stakes[item], item }, is_dearer)
      }
    }

    cluster.reverse()
  }
}

// Returns the clusters, smallest first, with each one's items cheapest first.
pub fn Sharing.clusters_cheapest_first(self) -> List<List<Size>> {
  var clusters = @clusters()
  clusters.sort_by_int(cluster => cluster.size)
  @order_cheapest_first(edit clusters)
  clusters
}

// These are keys to sort by, which leave room between one place and the next.
fn key_at(place: Int) -> Int { 2 * place }
fn key_just_after(place: Int) -> Int { key_at(place) + 1 }

// Moves each item that isn't a hub to just after the last that it needs, cheapest first. Before
// that it frees nothing, so a snapshot would only pay off with nearly all of its files.
pub fn Sharing.put_after_what_they_need(self, edit clusters: List<List<Size>>) {
  stakes = @select(List.filled(@item_losses.size, true)).stakes
  var places = List.filled(@item_losses.size, 0)
  for edit cluster in clusters {
    for place, item in cluster { places[item] = place }
    cluster.sort_with((a, b) => stakes[a].is_cheaper(stakes[b]))
    cluster.sort_by_int(item => {
      if @is_hub(item) { return key_at(places[item]) }
      needed = @shares[@shares_of[item][0]].items
      key_just_after(places[needed.max_by(other => places[other]) else item])
    })
  }
}
