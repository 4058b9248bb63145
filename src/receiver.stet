// The receiver keeps a weighted sum of acquisitions' results in each of its bins. Events play in
// the order that they're queued, and nothing can cancel one, so a weight or a result is applied at
// once.

must only panic explicitly

import ./clock { Tick }

pub const bin_count = 16_384

pub type BinNumber = Int where 0 <= it < bin_count

// An instruction named a bin that doesn't exist.
pub data BadBin { number: i32 }

// An acquisition would have taken this bin's sum outside 64 bits.
pub data SumOverflow { number: BinNumber }

// This bin's sum was read, but doesn't fit in a register.
pub data WideSum { number: BinNumber }

pub fn bin_number(number: i32) -> BinNumber fails BadBin {
  BinNumber.of(number) else fail BadBin { number }
}

pub data Bin {
  sum: Int = 0,
  count: Int = 0,
  // When its last acquisition ends. The processor can't read the sum till then.
  ready_at: Tick = 0,
}

pub type Receiver {
  pub readonly weight: i32 = 1,
  pub readonly bins: [Bin; bin_count] = [Bin {}; bin_count],
}

pub fn Receiver.new() -> Receiver { Receiver {} }

pub fn Receiver.set_weight(edit self, weight: i32) { @weight = weight }

// Adds the result of an acquisition that ends at `end`.
pub fn Receiver.add(edit self, number: BinNumber, measured: i32, end: Tick) fails SumOverflow {
  weighted = Int(measured) * @weight
  edit bin = @bins[number]
  bin.sum = bin.sum.checked_add(weighted) else fail SumOverflow { number }
  bin.count += 1
  bin.ready_at = end
}

pub fn Receiver.total(self, number: BinNumber) -> i32 fails WideSum {
  i32.of(@bins[number].sum) else fail WideSum { number }
}
