data Offer { gain: u8, loss: u8, is_withdrawn: Bool }

test "it takes the cheapest steps that are left, and a part of the last" (
  offers: List<Offer>,
  needed: u16,
) {
  steps = offers.map(offer => Trade { gain: Int(offer.gain) + 1, loss: offer.loss })
  var relaxation = Relaxation.new(steps), left = List<Trade>()
  for number, offer in offers {
    if offer.is_withdrawn { relaxation.withdraw(number) } else { left.push(steps[number]) }
  }

  var missing = Int(needed) % 600, loss = 0
  for step in left.sorted_by(trade => F64(trade.loss) / F64(trade.gain)) {
    part = min(missing, step.gain)
    loss += (step.loss * part).ceil_div(step.gain)
    missing -= part
  }

  expect relaxation.least_loss(Int(needed) % 600) == if missing == 0 { loss } else { none }
}

test "large sizes don't overflow" {
  relaxation = Relaxation.new([Trade { gain: 1 << 54, loss: 1 << 61 }, Trade { gain: 1, loss: 1 }])
  expect relaxation.least_loss((1 << 53) + 1) == (1 << 60) + 1
}
