// Finds the least loss for a gain if any fraction of a step could be taken. No real plan does
// better, so the search uses it to drop what can't win.

// `gain` is in bytes, and is above 0.
pub data Trade { gain: Int, loss: Int }

pub fn Trade.plus(self, other: Trade) -> Trade {
  Trade { gain: @gain + other.gain, loss: @loss + other.loss }
}

pub fn Trade.minus(self, other: Trade) -> Trade {
  Trade { gain: @gain - other.gain, loss: @loss - other.loss }
}

// Compares the loss for each byte, exactly.
pub fn Trade.is_cheaper(self, other: Trade) -> Bool {
  i128(@loss) * i128(other.gain) < i128(other.loss) * i128(@gain)
}

pub const no_trade = Trade { gain: 0, loss: 0 }

// The steps are cheapest first. `sums` is a Fenwick tree over those that haven't been withdrawn,
// and `places` has each step's place by its number in the list that was given.
pub type Relaxation { steps: List<Trade>, sums: List<Trade>, places: List<Size> }

pub fn Relaxation.new(given: [Trade]) -> Relaxation {
  var numbered = List.filled_by(given.size, number => (given[number], number))
  numbered.sort_with((a, b) => a.0.is_cheaper(b.0))
  steps = numbered.map(entry => entry.0)

  var places = List<Size>.filled(given.size, 0)
  for place, (_, number) in numbered { places[number] = place }

  var sums = copy steps
  for at in 0..sums.size {
    above = at | (at + 1)
    if above < sums.size { sums[above] = sums[above].plus(sums[at]) }
  }

  Relaxation { steps, sums, places }
}

// Takes a step off offer. Each may be withdrawn once.
pub fn Relaxation.withdraw(edit self, number: Size) {
  var at: Int = @places[number]
  step = @steps[at]
  while at < @sums.size {
    @sums[at] = @sums[at].minus(step)
    at |= at + 1
  }
}

// Returns none if the steps on offer don't add up to `needed`.
pub fn Relaxation.least_loss(self, needed: Int) -> Int? {
  if needed <= 0 { return 0 }
  var count = 0, taken = no_trade, stride = 1 << (63 - u64(@sums.size | 1).leading_zeros())
  while stride > 0 {
    if count + stride <= @sums.size and taken.gain + @sums[count + stride - 1].gain < needed {
      count += stride
      taken = taken.plus(@sums[count - 1])
    }

    stride >>= 1
  }

  last = try @steps.get(count)
  part = last.loss.mul_div(needed - taken.gain, last.gain, :up) else panic("it's at most last.loss")
  taken.loss + part
}
