// Picks at most one trade from each group, to reach a target with the least loss.
//
// This is dynamic programming over the groups, largest first. After each group it keeps the partial
// plans that no other beats on both gain and loss, and whose relaxation could still beat the best
// whole plan. That's exact. Only when more are left than the budget allows does it drop some that
// might have won, and it then reports how low their loss could have been.
import ./relaxation { Relaxation, Trade, no_trade }

// However many groups share the budget, the search keeps this many partial plans.
const least_width = 4

pub data Pick { group: u32, trade: u32 }

// No choice of trades reaches the target for less than `floor`.
pub data Solution { picks: List<Pick>, loss: Int, floor: Int }

// Leaves only the items that no other beats on both gain and loss, in order of rising gain.
pub fn keep_unbeaten<T>(edit items: List<T>, trade_of: fn(T) -> Trade) {
  items.sort_with((a, b) => {
    (first, second) = (trade_of(a), trade_of(b))
    first.gain > second.gain or (first.gain == second.gain and first.loss < second.loss)
  })

  var least = Int.max_value()
  items.retain(item => {
    is_unbeaten = trade_of(item).loss < least
    if is_unbeaten { least = trade_of(item).loss }
    is_unbeaten
  })

  items.reverse()
}

// Adds the steps between the corners of a group's lower convex hull, which get dearer as they go.
fn add_hull_steps(edit steps: List<Trade>, trades: [Trade]) {
  start = steps.size
  var reached = no_trade
  for trade in trades {
    var step = trade.minus(reached)
    while steps.size > start and not steps[steps.size - 1].is_cheaper(step) {
      step = step.plus(steps.remove(steps.size - 1))
    }

    steps.push(step)
    reached = trade
  }
}

// A group's turn in the search. Its steps in the relaxation are those from `first_step` up to
// `end_step`.
data Stage { group: u32, first_step: Size, end_step: Size }

// Partial plans share their picks, as chains in one list. The first link stands for no picks.
data Link { pick: Pick, earlier: u32 }

// `bound` is the least loss that it could end with. `pick` isn't in its chain yet.
data Partial { total: Trade, bound: Int, chain: u32, pick: Pick? }

// Keeps the most promising plan in each of `width` equal ranges of gain, so that those left are
// varied. Returns the lowest bound among those it dropped.
fn thin(edit partials: List<Partial>, width: Int) -> Int {
  var lowest_dropped = Int.max_value()
  if partials.size <= width { return lowest_dropped }

  low = partials[0].total.gain
  span = (partials[partials.size - 1].total.gain - low) / width + 1
  var last = 0
  for at in 1..partials.size {
    partial = partials[at]
    if (partial.total.gain - low) / span == (partials[last].total.gain - low) / span {
      lowest_dropped = min(lowest_dropped, max(partial.bound, partials[last].bound))
      if partial.bound <= partials[last].bound { partials[last] = partial }
    } else {
      last += 1
      partials[last] = partial
    }
  }

  partials.truncate(last + 1)
  lowest_dropped
}

fn picks_of(links: [Link], last: Link) -> List<Pick> {
  var picks: List<Pick> = [last.pick], at = last.earlier
  while at != 0 {
    picks.push(links[Int(at)].pick)
    at = links[Int(at)].earlier
  }

  picks
}

// Makes one pass over the groups, and improves `best`'s loss and its floor as far as it can.
fn search(
  groups: [List<Trade>],
  stages: [Stage],
  take rest: Relaxation,
  target: Int,
  budget: Int,
  edit best: Solution,
) {
  var partials: List<Partial> = [Partial { total: no_trade, bound: 0, chain: 0, pick: none }]
  var links: List<Link> = [Link { pick: Pick { group: 0, trade: 0 }, earlier: 0 }]
  var next = List<Partial>(), finish: Link? = none, lowest_dropped = Int.max_value()
  for turn, stage in stages {
    trades = groups[Int(stage.group)]
    for step in stage.first_step..stage.end_step { rest.withdraw(step) }

    // The first groups are the largest and matter most, so they get more of the budget.
    width = max(budget / min(stages.size, 16 * (turn + 1)) / trades.size, least_width)
    lowest_dropped = min(lowest_dropped, thin(edit partials, width))

    next.clear()
    for edit partial in partials {
      if partial.pick.take() is some(pick) {
        links.push(Link { pick, earlier: partial.chain })
        partial.chain = u32(links.size - 1)
      }

      next.push(partial)
    }

    for partial in partials {
      for index, trade in trades {
        total = partial.total.plus(trade)
        if total.loss >= best.loss { break }
        pick = Pick { group: stage.group, trade: u32(index) }
        if total.gain < target {
          next.push(Partial { ..partial, total, pick })
        } else {
          best.loss = total.loss
          finish = Link { pick, earlier: partial.chain }
        }
      }
    }

    keep_unbeaten(edit next, partial => partial.total)
    partials.clear()
    for partial in next {
      bound = partial.total.loss + (rest.least_loss(target - partial.total.gain) else continue)
      if bound < best.loss { partials.push(Partial { ..partial, bound }) }
    }

    if partials.is_empty() { break }
  }

  if finish is some(last) { best.picks = picks_of(links, last) }
  best.floor = max(best.floor, min(best.loss, lowest_dropped))
}

// Each group has one trade or more, which rise in both gain and loss, and the largest trades have
// to add up to the target. `budget` is roughly how many partial plans may be looked at.
pub fn solve(groups: [List<Trade>], target: Int, budget: Size) -> Solution {
  if target <= 0 { return Solution { picks: [], loss: 0, floor: 0 } }

  var steps = List<Trade>(), stages = List<Stage>()
  for group, trades in groups {
    first_step = steps.size
    add_hull_steps(edit steps, trades)
    stages.push(Stage { group: u32(group), first_step, end_step: steps.size })
  }

  stages.sort_by_int(stage => {
    trades = groups[Int(stage.group)]
    0 - trades[trades.size - 1].gain
  })

  // A quick pass finds a good plan, which lets the full one drop far more.
  all_steps = Relaxation.new(steps)
  var best = Solution { picks: [], loss: Int.max_value(), floor: 0 }
  search(groups, stages, all_steps, target, budget / 32, edit best)
  if best.picks.is_empty() { panic("the groups can reach the target") }
  if best.floor < best.loss { search(groups, stages, all_steps, target, budget, edit best) }
  best
}
