// Reads signed decimal numbers between blanks, with comments from # to the end of a line. It takes
// a byte at a time as they're needed, so neither a long list nor a long line takes more memory, and
// a pipe can supply them for ever.

must only panic explicitly

import io

// The input has something that isn't a number, or one that doesn't fit in 32 bits.
pub data BadResult { line_number: Int }

pub type NumberReader { reader: io.Reader, scanner: Scanner }

pub fn NumberReader.new(take reader: io.Reader) -> NumberReader {
  NumberReader { reader, scanner: Scanner {} }
}

// Returns the input's next number, or none at its end.
pub fn NumberReader.next(edit self) -> i32? {
  while @reader.fill(1) > 0 {
    var number: i32? = none, used = 0
    for index, byte in @reader.buffered() {
      number = @scanner.feed(byte)
      used = index + 1
      if number is not none { break }
    }

    @reader.skip(used)
    if number is not none { return number }
  }

  @scanner.finish()
}

// Goes back to the input's start. Returns false if it can only be read once.
pub fn NumberReader.rewind(edit self) -> Bool {
  if @reader.size() is none { return false }
  _ = @reader.seek(0)
  @scanner = Scanner {}
  true
}

const byte_order_mark: [u8; 3] = [0xef, 0xbb, 0xbf]

type MarkBytes = Int where 0 <= it < 3
type Magnitude = Int where 0 <= it <= 1 << 31

type State =
  | start(MarkBytes)  // So far there have only been this many bytes of a byte-order mark.
  | between
  | comment
  | sign(is_negative: Bool)
  | digits(is_negative: Bool, magnitude: Magnitude)

// A line ends at LF, CR LF or a lone CR. So an LF that follows a CR doesn't end another.
type Scanner { state: State = :start(0), line_number: Int = 1, last_byte: u8 = 0 }

// Takes the next byte, and returns the number that it ends, if any.
fn Scanner.feed(edit self, byte: u8) -> i32? fails BadResult {
  previous = replace(edit @last_byte, byte)
  if @state is :start(seen) {
    if byte == byte_order_mark[seen] {
      @state = if seen + 1 < byte_order_mark.size { :start(seen + 1) } else { :between }
      return none
    }

    if seen > 0 { fail @bad_result() }
    @state = :between
  }

  if @state is :comment and byte is not ('\n' | '\r') { return none }

  if byte.is_space() or byte == '#' {
    number = @finish()
    if byte == '#' { @state = :comment }
    if byte == '\r' or (byte == '\n' and previous != '\r') { @line_number += 1 }
    return number
  }

  if byte is '+' | '-' and @state is :between {
    @state = :sign(byte == '-')
    return none
  }

  digit = byte.to_digit(10) else fail @bad_result()
  (is_negative, so_far) = match @state {
    :digits(negative, magnitude) => (negative, magnitude)
    :sign(negative) => (negative, 0)
    else => (false, 0)
  }

  @state = :digits(is_negative, Magnitude.of(so_far * 10 + digit) else fail @bad_result())
  none
}

// Ends the number that's being read, if there is one.
fn Scanner.finish(edit self) -> i32? fails BadResult {
  match replace(edit @state, :between) {
    :start(0) | :between | :comment => none
    :start(_) | :sign(_) => fail @bad_result()
    :digits(is_negative, magnitude) => {
      i32.of(if is_negative { -magnitude } else { magnitude }) else fail @bad_result()
    }
  }
}

fn Scanner.bad_result(self) -> BadResult { BadResult { line_number: @line_number } }
