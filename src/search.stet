// Chooses which items to give up. The first try offers the whole problem to the windows. In a large
// cluster that can be far from the best, so later tries offer them some smaller problems.
import ./sharing { Sharing }
import ./windows

// Each later try has an eighth of the first one's budget.
const retry_budget_divisor = 8

// With more shares than this, another try takes a good part of the whole run. It's then only made
// if the floor is more than a hundredth of the loss below it.
const many_shares = 20_000
const close_enough_divisor = 100

// A giant loses more than some cap, and a cap is always above a sixteenth of the answer's loss.
const lowest_cap_divisor = 16

// No choice of items reaches the target for less than `floor`.
pub data Answer { taken: List<Bool>, loss: Int, floor: Int }

fn first_try(sharing: Sharing, target: Int, budget: Size) -> Answer {
  (selection, floor) = windows.choose(sharing, sharing.clusters_cheapest_first(), target, budget)
  Answer {
    taken: selection.taken,
    loss: selection.total.loss,
    floor: floor else sharing.floor(target),
  }
}

// Whether another try could save enough to be worth its time.
fn Answer.may_improve(self, sharing: Sharing) -> Bool {
  @loss - @floor > if sharing.shares.size > many_shares { @loss / close_enough_divisor } else { 0 }
}

// Switches to other items that reach the target, if they lose less.
fn Answer.consider(edit self, sharing: Sharing, target: Int, take taken: List<Bool>) {
  selection = sharing.select_needed(taken, target)
  if selection.total.loss < @loss {
    @loss = selection.total.loss
    @taken = selection.taken
  }
}

// A cheap giant comes early in its cluster, so it's in nearly every set that the windows offer,
// however far it overshoots. This leaves out what loses as much as the answer, and then keeps
// halving that cap. It stops early if a try has many shares. These tries put the items in another
// order than the first does, since neither always wins.
fn Answer.try_without_giants(edit self, sharing: Sharing, target: Int, budget: Size) {
  var cap = @loss - 1, kept_count: Int? = none
  while @may_improve(sharing) and cap > @loss / lowest_cap_divisor {
    kept = sharing.items_to_keep_for_giants(cap)
    if kept_count != kept.size {
      kept_count = kept.size
      rest = sharing.without(kept)
      if rest.most_gain() < target { return }
      var clusters = rest.clusters_cheapest_first()
      rest.put_after_what_they_need(edit clusters)
      (picked, _) = windows.choose(rest, clusters, target, budget)
      @consider(sharing, target, picked.taken)
      if rest.shares.size > many_shares { return }
    }

    cap = min(cap / 2, @loss - 1)
  }
}

// Once it's settled which hubs go, the other items are no longer tied together, and the knapsack
// can pick among them freely.
fn Answer.try_with_same_hubs(edit self, sharing: Sharing, target: Int, budget: Size) {
  hubs = List.filled_by(@taken.size, item => @taken[item] and sharing.is_hub(item))
  if not @may_improve(sharing) or not hubs.has(true) { return }
  (rest, gain) = sharing.after_hubs(hubs)
  (picked, _) = windows.choose(rest, rest.clusters_cheapest_first(), max(target - gain, 0), budget)
  @consider(sharing, target, List.filled_by(hubs.size, item => hubs[item] or picked.taken[item]))
}

// The shares have to add up to the target. `budget` limits the work, as it does in the knapsack.
pub fn choose(sharing: Sharing, target: Int, budget: Size) -> Answer {
  var answer = first_try(sharing, target, budget)
  retry_budget = budget / retry_budget_divisor
  answer.try_without_giants(sharing, target, retry_budget)
  answer.try_with_same_hubs(sharing, target, retry_budget)
  answer
}
