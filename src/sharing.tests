fn share(items: [Size], gain: Int, loss: Int) -> Share {
  Share { items, trade: Trade { gain, loss } }
}

// Items 0 and 1 are only cheap together. Item 2 hangs on them, 3 is alone and 4 frees nothing.
fn sample() -> Sharing {
  Sharing.new(
    [2, 4, 1, 1, 1],
    [share([0, 1], 100, 100), share([1, 2], 10, 90), share([2], 10, 30), share([3], 50, 200)],
  )
}

expect sample().clusters() == [[0, 1, 2], [3]]

test "a share counts only when all its items are taken" {
  expect sample().select([true, false, true, false, false]).total == Trade { gain: 10, loss: 33 }
  expect sample().select([true, true, false, false, false]).total == Trade { gain: 100, loss: 106 }
}

test "items that are cheap together come first" {
  var clusters = sample().clusters()
  sample().order_cheapest_first(edit clusters)
  expect clusters[0].size == 3 and clusters[0][2] == 2
}

test "trimming gives back what the target doesn't need, and then what that left useless" {
  var selection = sample().select([true, true, true, true, true])
  selection.trim(sample(), 100)
  expect selection.taken == [true, true, false, false, false]
  selection.trim(sample(), 0)
  expect selection.total == no_trade
}

expect sample().floor(50) == 52

// 100 bytes can't be had without items 0 and 1, so each counts in full.
expect sample().floor(100) == 106

test "a giant is kept by its least connected item, unless it's tied to nothing" {
  expect sample().items_to_keep_for_giants(106).is_empty()
  expect sample().items_to_keep_for_giants(105) == Set.of([0])
  expect sample().without(Set.of([0])).most_gain() == 70
}

test "once the hubs are settled, what's left is no longer tied to them" {
  (rest, gain) = sample().after_hubs([false, true, true, false, false])
  expect gain == 20 and rest.clusters() == [[0], [3]]
  expect sample().after_hubs([false, false, true, false, false]).0.clusters() == [[3]]
}

test "what needs a hub is moved to just after it, cheapest first" {
  shares = [share([0, 1], 10, 30), share([0, 2], 10, 20), share([0, 3], 10, 10)]
  var clusters: List<List<Size>> = [[1, 2, 0, 3]]
  Sharing.new([3, 1, 1, 1], shares).put_after_what_they_need(edit clusters)
  expect clusters == [[0, 2, 1, 3]]
}
