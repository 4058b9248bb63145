// The scripted measurement results. Each measurement takes the next number, and a script that
// repeats starts again when they run out.

must only panic explicitly

import io
import ./scanner { NumberReader }

// To start again, a script keeps its numbers, up to this many. That's half a megabyte, and any more
// would let memory grow with the run. A longer list is read again, if its input can go back.
pub const max_kept = 131_072

// An input that can only be read once had to start again, but had more numbers than were kept. It
// may be a pipe, or even a file on standard input that's open for writing or was partly read.
pub data TooLongToRepeat {}

// What a script does when it runs out.
type Repeat =
  | stop
  | keep(limit: Size)  // It's in its first round, and has kept every number so far.
  | replay(at: Int)    // It has run out, and the next number is the one that's kept at this place.
  | reread             // It has too many numbers to keep.

pub type Script {
  input: NumberReader,
  repeat: Repeat,
  kept: List<i32>,
  given_count: Int = 0,
  round_size: Int? = none,  // It's known once the input has run out for the first time.

  // Every number that `next` has returned.
  given: ProofOnly<List<i32>> = proof_only([]),
}
  // What's kept is all of the first round, and what's given is that, round and round.
  claim if @repeat is :keep(_) { @given == @kept }
  claim if @repeat is :replay(at) and @kept.size > 0 {
    at == @given.size % @kept.size
      and every i in 0..@given.size { @given[i] == @kept[i % @kept.size] }
  }

  // Every number is counted, and a round of a list that's kept is all of that list.
  claim @given_count == @given.size
  claim if @round_size is some(size) { 0 <= size <= @given.size }
  claim if @repeat is :keep(_) { @round_size is none }
  claim if @repeat is :replay(_) { @round_size == @kept.size }

pub fn Script.new(take reader: io.Reader, repeats: Bool = false, limit: Size = max_kept) -> Script {
  claim result.round_size is none
  claim result.given.size == 0 and result.repeat == if repeats { :keep(limit) } else { :stop }

  var kept = List<i32>()
  if repeats { kept.reserve(limit) }  // Growing by steps would take half as much memory again.
  Script { input: NumberReader(reader), repeat: if repeats { :keep(limit) } else { :stop }, kept }
}

// Returns none once the script has run out. One that repeats only does so if it has no numbers.
pub fn Script.next(edit self) -> i32? {
  claim if succeeds {
    @given == if result is some(number) { old @given + [number] } else { old @given }
  }

  // A number that's read is given at once, and nothing more is read until the next is needed.
  claim before NumberReader.next(_) { NumberReader.next never returned some(_) }
  claim if succeeds {
    every NumberReader.next returned read { read is none or result == read }
  }

  // A number comes from the input, unless that has ended and all of it was kept.
  claim if succeeds and @repeat is not :replay(_) { last NumberReader.next returned result }
  claim if succeeds and @repeat is :replay(_) {
    @kept == old @kept
      and (result is none) == @kept.is_empty()
      and (old @repeat is :replay(_)
        or (old @repeat is :keep(_) and NumberReader.next returned none))
  }

  // Only a script that was asked to repeat does so, and it goes on for as long as it's needed.
  claim if succeeds and result is none and old @repeat is :keep(_) { @given.size == 0 }
  claim match old @repeat {
    :stop => @repeat is :stop
    :keep(limit) => {
      @repeat == :keep(limit)
        or @repeat is :replay(_)
        or (@repeat is :reread and @kept.size >= limit)
    }
    :replay(_) => succeeds and @repeat is :replay(_)
    :reread => @repeat is :reread
  }

  // A round is the numbers that were given before the input first ended, whether or not they're
  // kept.
  claim if succeeds {
    is_first_end = old @round_size is none and NumberReader.next returned none
    @round_size == if is_first_end { old @given.size } else { old @round_size }
  }

  // Only one that was too long to keep is read again or refused, and only at its end.
  claim before io.Reader.seek(_, _) { old @repeat is :reread and NumberReader.next returned none }
  claim if fails TooLongToRepeat(_) { old @repeat is :reread and NumberReader.next returned none }

  var next: i32? = none
  if @repeat is not :replay(_) { next = @input.next() }
  if next is none and @round_size is none { @round_size = @given_count }
  match @repeat {
    :stop | :replay(_) => {}
    :keep(limit) => match next {
      none => @repeat = :replay(0)
      some(number) => if @kept.size < limit { @kept.push(number) } else { @repeat = :reread }
    }
    :reread => if next is none {
      if not @input.rewind() { fail TooLongToRepeat {} }
      next = @input.next()
    }
  }

  if @repeat is :replay(at) {
    next = @kept.get(at)
    @repeat = :replay(if at < @kept.size - 1 { at + 1 } else { 0 })
  }

  if next is some(number) {
    @given_count += 1
    @given = proof_only(@given + [number])
  }

  next
}

// A round that has used only some of the list's `size` numbers.
pub data UnfinishedRound { used: Int, size: Int }

// Returns the latest round, if the script has started again and is partway through it.
pub fn Script.unfinished_round(self) -> UnfinishedRound? {
  claim (result is not none)
    == (@round_size is some(size) and 0 < size < @given.size and @given.size % size != 0)

  // What's been given is some whole rounds, and then `used` numbers.
  claim if result is some(round) {
    round.size == @round_size
      and 0 < round.used < round.size
      and (@given.size - round.used) % round.size == 0
  }

  size = try @round_size
  if size == 0 or @given_count % size == 0 { return none }
  UnfinishedRound { used: @given_count % size, size }
}
