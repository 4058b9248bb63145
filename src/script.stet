// The scripted measurement results: signed decimal numbers between blanks, with comments from # to
// the end of a line. They're read a byte at a time as they're needed, so neither a long script nor
// a long line takes more memory, and a pipe can supply them for ever.

must only panic explicitly

import io

// The script has something that isn't a number, or one that doesn't fit in 32 bits.
pub data BadResult { line_number: Int }

const byte_order_mark: [u8; 3] = [0xef, 0xbb, 0xbf]

type MarkBytes = Int where 0 <= it < 3
type Magnitude = Int where 0 <= it <= 1 << 31

type State =
  | start(MarkBytes)  // So far there have only been this many bytes of a byte-order mark.
  | between
  | comment
  | sign(is_negative: Bool)
  | digits(is_negative: Bool, magnitude: Magnitude)

// A line ends at LF, CR LF or a lone CR. So an LF that follows a CR doesn't end another.
type Scanner { state: State = :start(0), line_number: Int = 1, last_byte: u8 = 0 }

// Takes the next byte, and returns the number that it ends, if any.
fn Scanner.feed(edit self, byte: u8) -> i32? fails BadResult {
  previous = replace(edit @last_byte, byte)
  if @state is :start(seen) {
    if byte == byte_order_mark[seen] {
      @state = if seen + 1 < byte_order_mark.size { :start(seen + 1) } else { :between }
      return none
    }

    if seen > 0 { fail @bad_result() }
    @state = :between
  }

  if @state is :comment and byte is not ('\n' | '\r') { return none }

  if byte.is_space() or byte == '#' {
    number = @finish()
    if byte == '#' { @state = :comment }
    if byte == '\r' or (byte == '\n' and previous != '\r') { @line_number += 1 }
    return number
  }

  if byte is '+' | '-' and @state is :between {
    @state = :sign(byte == '-')
    return none
  }

  digit = byte.to_digit(10) else fail @bad_result()
  (is_negative, so_far) = match @state {
    :digits(negative, magnitude) => (negative, magnitude)
    :sign(negative) => (negative, 0)
    else => (false, 0)
  }

  @state = :digits(is_negative, Magnitude.of(so_far * 10 + digit) else fail @bad_result())
  none
}

// Ends the number that's being read, if there is one.
fn Scanner.finish(edit self) -> i32? fails BadResult {
  match replace(edit @state, :between) {
    :start(0) | :between | :comment => none
    :start(_) | :sign(_) => fail @bad_result()
    :digits(is_negative, magnitude) => {
      i32.of(if is_negative { -magnitude } else { magnitude }) else fail @bad_result()
    }
  }
}

fn Scanner.bad_result(self) -> BadResult { BadResult { line_number: @line_number } }

// To start again, a script keeps its numbers, up to this many. That's half a megabyte, and any more
// would let memory grow with the run. A longer list is read again, if its input can go back.
pub const max_kept = 131_072

// An input that can only be read once had to start again, but had more numbers than were kept. It
// may be a pipe, or even a file on standard input that's open for writing or was partly read.
pub data TooLongToRepeat {}

// What a script does when it runs out.
type Repeat =
  | stop
  | keep(limit: Size)  // It's in its first round, and has kept every number so far.
  | replay(at: Int)    // It has run out, and the next number is the one that's kept at this place.
  | reread             // It has too many numbers to keep.

pub type Script {
  reader: io.Reader,
  scanner: Scanner,
  repeat: Repeat,
  kept: List<i32>,
  given_count: Int = 0,
  round_size: Int? = none,  // It's known once the input has run out for the first time.

  // Every number that `next` has returned.
  given: ProofOnly<List<i32>> = proof_only([]),
}
  // What's kept is all of the first round, and what's given is that, round and round.
  claim if @repeat is :keep(_) { @given == @kept }
  claim if @repeat is :replay(at) and @kept.size > 0 {
    at == @given.size % @kept.size
      and every i in 0..@given.size { @given[i] == @kept[i % @kept.size] }
  }

  // Every number is counted, and a round of a list that's kept is all of that list.
  claim @given_count == @given.size
  claim if @round_size is some(size) { 0 <= size <= @given.size }
  claim if @repeat is :keep(_) { @round_size is none }
  claim if @repeat is :replay(_) { @round_size == @kept.size }

pub fn Script.new(take reader: io.Reader, repeats: Bool = false, limit: Size = max_kept) -> Script {
  claim result.round_size is none
  claim result.given.size == 0 and result.repeat == if repeats { :keep(limit) } else { :stop }

  var kept = List<i32>()
  if repeats { kept.reserve(limit) }  // Growing by steps would take half as much memory again.
  Script { reader, scanner: Scanner {}, repeat: if repeats { :keep(limit) } else { :stop }, kept }
}

// Returns none once the script has run out. One that repeats only does so if it has no numbers.
pub fn Script.next(edit self) -> i32? {
  claim if succeeds {
    @given == if result is some(number) { old @given + [number] } else { old @given }
  }

  // A number that's read is given at once, and nothing more is read until the next is needed.
  claim before Script.read_number(_) { Script.read_number never returned some(_) }
  claim if succeeds {
    every Script.read_number returned read { read is none or result == read }
  }

  // A number comes from the input, unless that has ended and all of it was kept.
  claim if succeeds and @repeat is not :replay(_) { last Script.read_number returned result }
  claim if succeeds and @repeat is :replay(_) {
    @kept == old @kept
      and (result is none) == @kept.is_empty()
      and (old @repeat is :replay(_)
        or (old @repeat is :keep(_) and Script.read_number returned none))
  }

  // Only a script that was asked to repeat does so, and it goes on for as long as it's needed.
  claim if succeeds and result is none and old @repeat is :keep(_) { @given.size == 0 }
  claim match old @repeat {
    :stop => @repeat is :stop
    :keep(limit) => {
      @repeat == :keep(limit)
        or @repeat is :replay(_)
        or (@repeat is :reread and @kept.size >= limit)
    }
    :replay(_) => succeeds and @repeat is :replay(_)
    :reread => @repeat is :reread
  }

  // A round is the numbers that were given before the input first ended, whether or not they're
  // kept.
  claim if succeeds {
    is_first_end = old @round_size is none and Script.read_number returned none
    @round_size == if is_first_end { old @given.size } else { old @round_size }
  }

  // Only one that was too long to keep is read again or refused, and only at its end.
  claim before io.Reader.seek(_, _) { old @repeat is :reread and Script.read_number returned none }
  claim if fails TooLongToRepeat(_) { old @repeat is :reread and Script.read_number returned none }

  var next: i32? = none
  if @repeat is not :replay(_) { next = @read_number() }
  if next is none and @round_size is none { @round_size = @given_count }
  match @repeat {
    :stop | :replay(_) => {}
    :keep(limit) => match next {
      none => @repeat = :replay(0)
      some(number) => if @kept.size < limit { @kept.push(number) } else { @repeat = :reread }
    }
    :reread => if next is none {
      if @reader.size() is none { fail TooLongToRepeat {} }
      _ = @reader.seek(0)
      @scanner = Scanner {}
      next = @read_number()
    }
  }

  if @repeat is :replay(at) {
    next = @kept.get(at)
    @repeat = :replay(if at < @kept.size - 1 { at + 1 } else { 0 })
  }

  if next is some(number) {
    @given_count += 1
    @given = proof_only(@given + [number])
  }

  next
}

// A round that has used only some of the list's `size` numbers.
pub data UnfinishedRound { used: Int, size: Int }

// Returns the latest round, if the script has started again and is partway through it.
pub fn Script.unfinished_round(self) -> UnfinishedRound? {
  claim (result is not none)
    == (@round_size is some(size) and 0 < size < @given.size and @given.size % size != 0)

  // What's been given is some whole rounds, and then `used` numbers.
  claim if result is some(round) {
    round.size == @round_size
      and 0 < round.used < round.size
      and (@given.size - round.used) % round.size == 0
  }

  size = try @round_size
  if size == 0 or @given_count % size == 0 { return none }
  UnfinishedRound { used: @given_count % size, size }
}

// Returns the input's next number, or none at its end.
fn Script.read_number(edit self) -> i32? {
  while @reader.fill(1) > 0 {
    var number: i32? = none, used = 0
    for index, byte in @reader.buffered() {
      number = @scanner.feed(byte)
      used = index + 1
      if number is not none { break }
    }

    @reader.skip(used)
    if number is not none { return number }
  }

  @scanner.finish()
}
