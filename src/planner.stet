// Turns a tree and its standings into a problem for the search, and the answer into a plan.
import ./relaxation { Trade, no_trade }
import ./retention { Standing }
import ./safety { Approved, is_allowed, space_freed }
import ./search
import ./sharing { Share, Sharing }
import ./tree { File, Tree }

// This takes a second or two when it's all used.
const search_budget = 2_000_000

// No removal that frees as much of the target loses less than `floor`.
pub type Plan { pub readonly removal: Approved, pub readonly loss: Int, pub readonly floor: Int }

// A file's data is lost with its last name, at the highest rate among its names. Each name also
// loses as much as a KiB would, which is its rate.
pub fn data_loss(file: File, rate: Int) -> Int { file.bytes.ceil_div(1024) * rate }

// Returns the highest rate among each file's names.
pub fn file_rates(tree: Tree, standings: [Standing]) -> List<Int> {
  var rates = List.filled(tree.files.size, 0)
  for at, node in tree.nodes {
    if node.file is some(file) { rates[file] = max(rates[file], standings[at].rate()) }
  }

  rates
}

// Says which item each node goes with. An all-or-nothing folder is one item. So are all of a file's
// names outside such folders, since removing only some would free nothing.
data Items { of_node: List<Size?>, losses: List<Int> }

fn find_items(tree: Tree, standings: [Standing], can_go: [Bool]) -> Items {
  var of_node = List<Size?>.filled(tree.nodes.size, none), losses = List<Int>()
  var of_file = List<Size?>.filled(tree.files.size, none)
  for at, node in tree.nodes {
    if not can_go[at] { continue }
    if standings[at].unit is some(unit) {
      of_node[at] = of_node[unit.folder] else losses.size
    } else if node.file is some(file) {
      of_node[at] = of_file[file] else losses.size
      of_file[file] = of_node[at]
    }

    item = of_node[at] else continue
    if item == losses.size { losses.push(0) }
    if node.kind != :folder { losses[item] += standings[at].rate() }
  }

  Items { of_node, losses }
}

// Files that need the same items to go make one share.
fn find_shares(tree: Tree, standings: [Standing], can_go: [Bool], items: Items) -> List<Share> {
  var needs = List.filled(tree.files.size, List<Size>())
  for at, node in tree.nodes {
    if node.file is some(file) and items.of_node[at] is some(item) { needs[file].push(item) }
  }

  can_be_freed = safety.freed_files(tree, can_go)
  rates = file_rates(tree, standings)
  var trades = Map<List<Size>, Trade>()
  for at, file in tree.files {
    if not can_be_freed[at] or file.bytes == 0 { continue }
    needs[at].sort()
    needs[at].dedup()
    edit trade = trades.get_or_insert(needs[at], no_trade)
    trade = trade.plus(Trade { gain: file.bytes, loss: data_loss(file, rates[at]) })
  }

  trades.map((needed, trade) => Share { items: needed, trade })
}

// Proposes a folder in place of its contents when they all go, and there are at least two.
fn add_emptied_folders(tree: Tree, standings: [Standing], can_go: [Bool], edit gone: List<Bool>) {
  var entries = List.filled(tree.nodes.size, 0), has_survivor = List.filled(tree.nodes.size, false)
  for at in reverse 1..tree.nodes.size {
    if can_go[at] and entries[at] > 0 and not has_survivor[at] { gone[at] = true }
    parent = tree.nodes[at].parent
    entries[parent] += 1
    if not gone[at] { has_survivor[parent] = true }
  }

  for at, node in tree.nodes {
    if entries[at] == 1 and not gone[node.parent] and standings[at].unit is none {
      gone[at] = false
    }
  }
}

pub fn plan(tree: Tree, standings: [Standing], target: Size) -> Plan {
  require standings.size == tree.nodes.size
  claim is_allowed(tree, standings, result.removal.gone)
  claim result.removal.freed == space_freed(tree, result.removal.gone)
  claim result.removal.shortfall == max(target - result.removal.freed, 0)
  claim if result.removal.shortfall > 0 {
    every other: List<Bool> {
      if is_allowed(tree, standings, other) { space_freed(tree, other) <= result.removal.freed }
    }
  }

  can_go = safety.removable(tree, standings)
  items = find_items(tree, standings, can_go)
  shares = find_shares(tree, standings, can_go, items)
  reachable = min(target, shares.sum(share => share.trade.gain))
  answer = search.choose(Sharing.new(items.losses, shares), reachable, search_budget)

  var gone = items.of_node.map(item => item is some(chosen) and answer.taken[chosen])
  add_emptied_folders(tree, standings, can_go, edit gone)
  removal = safety.approve(tree, standings, target, gone) catch _ {
    panic("the search proposed a plan that failed its check")
  }

  Plan { removal, loss: answer.loss, floor: answer.floor }
}
