// The scripted measurement results. Each measurement takes the next number, and a script that
// repeats starts again when they run out.

must only panic explicitly

import io
import ./rounds { Rounds }
import ./scanner { NumberReader }

// To start again, a script keeps its numbers, up to this many. That's half a megabyte, and any more
// would let memory grow with the run. A longer list is read again, if its input can go back.
pub const max_kept = 131_072

// An input that can only be read once had to start again, but had more numbers than were kept. It
// may be a pipe, or even a file on standard input that's open for writing or was partly read.
pub data TooLongToRepeat {}

// What a script does when it runs out.
type Repeat =
  | stop
  | keep(limit: Size)  // It's in its first round, and has kept every number so far.
  | replay             // It has run out, and gives the numbers that it kept.
  | reread             // It has too many numbers to keep.

pub type Script {
  input: NumberReader,
  repeat: Repeat,
  kept: List<i32>,
  pub readonly rounds: Rounds,
}
  // What's kept is all of the first round, and what's given is that, round and round.
  claim if @repeat is :keep(_) { @rounds.given == @kept and @rounds.size is none }
  claim if @repeat is :replay { @rounds.size == @kept.size }
  claim if @repeat is :replay and @kept.size > 0 {
    every i in 0..@rounds.given.size { @rounds.given[i] == @kept[i % @kept.size] }
  }

pub fn Script.new(take reader: io.Reader, repeats: Bool = false, limit: Size = max_kept) -> Script {
  claim result.rounds.size is none
  claim result.rounds.given.size == 0
    and result.repeat == if repeats { :keep(limit) } else { :stop }

  var kept = List<i32>()
  if repeats { kept.reserve(limit) }  // Growing by steps would take half as much memory again.
  repeat: Repeat = if repeats { :keep(limit) } else { :stop }
  Script { input: NumberReader(reader), repeat, kept, rounds: Rounds() }
}

// Returns none once the script has run out. One that repeats only does so if it has no numbers.
pub fn Script.next(edit self) -> i32? {
  claim if succeeds {
    @rounds.given
      == if result is some(number) { old @rounds.given + [number] } else { old @rounds.given }
  }

  // A number that's read is given at once, and nothing more is read until the next is needed.
  claim before NumberReader.next(_) { NumberReader.next never returned some(_) }
  claim if succeeds {
    every NumberReader.next returned read { read is none or result == read }
  }

  // A number comes from the input, unless that has ended and all of it was kept.
  claim if succeeds and @repeat is not :replay { last NumberReader.next returned result }
  claim if succeeds and @repeat is :replay {
    @kept == old @kept
      and (result is none) == @kept.is_empty()
      and (old @repeat is :replay or (old @repeat is :keep(_) and NumberReader.next returned none))
  }

  // Only a script that was asked to repeat does so, and it goes on for as long as it's needed.
  claim if succeeds and result is none and old @repeat is :keep(_) { @rounds.given.size == 0 }
  claim match old @repeat {
    :stop => @repeat is :stop
    :keep(limit) => {
      @repeat == :keep(limit) or @repeat is :replay or (@repeat is :reread and @kept.size >= limit)
    }
    :replay => succeeds and @repeat is :replay
    :reread => @repeat is :reread
  }

  // A round is the numbers that were given before the input first ended, whether or not they're
  // kept.
  claim if succeeds {
    is_first_end = old @rounds.size is none and NumberReader.next returned none
    @rounds.size == if is_first_end { old @rounds.given.size } else { old @rounds.size }
  }

  // Only one that was too long to keep is read again or refused, and only at its end.
  claim before io.Reader.seek(_, _) { old @repeat is :reread and NumberReader.next returned none }
  claim if fails TooLongToRepeat(_) { old @repeat is :reread and NumberReader.next returned none }

  match @repeat {
    :stop => read_next(edit @input, edit @rounds)
    :keep(limit) => @read_and_keep(limit)
    :replay => @replay()
    :reread => @read_or_rewind()
  }
}

fn Script.read_and_keep(edit self, limit: Size) -> i32? {
  proved require @repeat == :keep(limit)

  number = read_next(edit @input, edit @rounds) else {
    @repeat = :replay
    return @replay()
  }

  if @kept.size < limit { @kept.push(number) } else { @repeat = :reread }
  number
}

fn Script.replay(edit self) -> i32? {
  proved require @repeat is :replay

  number = try @kept.get(@rounds.place)
  @rounds.count(number)
  number
}

fn Script.read_or_rewind(edit self) -> i32? {
  proved require @repeat is :reread

  if read_next(edit @input, edit @rounds) is some(number) { return number }
  if not @input.rewind() { fail TooLongToRepeat {} }
  read_next(edit @input, edit @rounds)
}

// Returns the input's next number and counts it, or else notes its end. This isn't a method, since
// a Script's claims don't hold again until its caller has dealt with the answer.
inline fn read_next(edit input: NumberReader, edit rounds: Rounds) -> i32? {
  next = input.next()
  if next is some(number) { rounds.count(number) } else { rounds.reach_end() }
  next
}
