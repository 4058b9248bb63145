// The receiver keeps a weighted sum of acquisitions' results in each of its bins. Events play in
// the order that they're queued, and nothing can cancel one, so a weight or a result is applied at
// once.

must only panic explicitly

import ./clock { Tick }

pub const bin_count = 16_384

pub type BinNumber = Int where 0 <= it < bin_count

// An instruction named a bin that doesn't exist.
pub data BadBin { number: i32 }

// An acquisition would have taken this bin's sum outside 64 bits.
pub data SumOverflow { number: BinNumber }

// This bin's sum was read, but doesn't fit in a register.
pub data WideSum { number: BinNumber }

pub fn bin_number(number: i32) -> BinNumber fails BadBin {
  BinNumber.of(number) else fail BadBin { number }
}

pub data Bin {
  sum: Int = 0,
  count: Int = 0,

  // When its last acquisition ends. The processor can't read the sum till then.
  ready_at: Tick = 0,
}

// For the claims: a result that was added to a bin, with its weight and the tick that it ends on.
pub data Acquisition { bin: Int, measured: i32, weight: i32, end: Int }

pub type Receiver {
  pub readonly weight: i32 = 1,
  pub readonly bins: [Bin; bin_count] = [Bin {}; bin_count],

  // Every acquisition that was ever added.
  pub readonly history: ProofOnly<List<Acquisition>> = proof_only([]),
}
  // A bin holds all of its own acquisitions, once each, and no others. A claim's sums never wrap.
  claim every number in 0..bin_count {
    @bins[number].sum == weighted_sum(@history, number)
      and @bins[number].count == @history.count(each => each.bin == number)
  }
  claim every each in @history {
    0 <= each.bin < bin_count and each.end <= @bins[each.bin].ready_at
  }

pub spec fn weighted_sum(history: [Acquisition], bin: Int) -> Int {
  history.sum(each => if each.bin == bin { Int(each.measured) * each.weight } else { 0 })
}

pub fn Receiver.new() -> Receiver { Receiver {} }

pub fn Receiver.set_weight(edit self, weight: i32) { @weight = weight }

// Adds the result of an acquisition that ends at `end`.
pub fn Receiver.add(edit self, number: BinNumber, measured: i32, end: Tick) fails SumOverflow {
  proved require end >= @bins[number].ready_at

  // It's refused exactly when the sum wouldn't fit, and then nothing changes.
  claim fails == not (-(1 << 63) <= old @bins[number].sum + Int(measured) * @weight < 1 << 63)
  claim if fails SumOverflow(overflow) { overflow.number == number and self == old self }
  claim if succeeds {
    @history == old @history + [Acquisition { bin: number, measured, weight: @weight, end }]
  }

  weighted = Int(measured) * @weight
  edit bin = @bins[number]
  bin.sum = bin.sum.checked_add(weighted) else fail SumOverflow { number }
  bin.count += 1
  bin.ready_at = end
  @history = proof_only(@history + [Acquisition { bin: number, measured, weight: @weight, end }])
}

pub fn Receiver.total(self, number: BinNumber) -> i32 fails WideSum {
  i32.of(@bins[number].sum) else fail WideSum { number }
}

// Returns the numbers of the bins that have any acquisitions, lowest first.
pub fn Receiver.used_bins(self) -> List<BinNumber> {
  claim every number in 0..bin_count { result.has(number) == (@bins[number].count != 0) }
  claim every i in 1..result.size { result[i - 1] < result[i] }

  var used = List<BinNumber>()
  for number, bin in @bins {
    if bin.count != 0 { used.push(number) }
  }

  used
}
