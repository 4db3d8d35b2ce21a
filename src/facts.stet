// Gathers what the rules go by, for each node of a tree at one time.
import ./contents { find_data, find_partly_unseen, has_data, is_partly_unseen }
import ./dating { Dating, find_times, find_times_on_disk, time_of, time_on_disk }
import ./tree { Tree }

pub type Facts {
  pub readonly tree: read Tree,
  pub readonly datings: [Dating],
  pub readonly now: i128,
  pub readonly times: List<i128>,
  pub readonly times_on_disk: List<i128>,
  pub readonly with_data: List<Bool>,
  pub readonly partly_unseen: List<Bool>,
}
  claim @times.size == @tree.nodes.size
    and every at in 0..@tree.nodes.size { @times[at] == time_of(@tree, @datings, at) }
  claim @times_on_disk.size == @tree.nodes.size
    and every at in 0..@tree.nodes.size { @times_on_disk[at] == time_on_disk(@tree, at) }
  claim @with_data.size == @tree.nodes.size
    and every at in 0..@tree.nodes.size { @with_data[at] == has_data(@tree, at) }
  claim @partly_unseen.size == @tree.nodes.size
    and every at in 0..@tree.nodes.size { @partly_unseen[at] == is_partly_unseen(@tree, at) }

pub fn Facts.new(tree: Tree, datings: [Dating], now: i128) -> Facts {
  claim identical(result.tree, tree) and result.datings == datings and result.now == now

  Facts {
    tree,
    datings,
    now,
    times: find_times(tree, datings),
    times_on_disk: find_times_on_disk(tree),
    with_data: find_data(tree),
    partly_unseen: find_partly_unseen(tree),
  }
}
