// These cover scanner.stet and rounds.stet too, by way of the script that uses them.
import system { FakeDisk }
import ./helpers { Ending }
import ./rounds { UnfinishedRound }
import ./scanner { BadResult }

with Fs, Disk, FileInfo, FileControl = FakeDisk.new()

fn results_in(text: Str) -> List<i32> {
  io.save("results", text)
  var script = Script(io.reader("results")), results = List<i32>()
  while script.next() is some(number) { results.push(number) }
  results
}

test "numbers, blanks and comments" {
  expect results_in("") == []
  expect results_in("1 -2\r\n\t007# 4 x\n# 5\n6") == [1, -2, 7, 6]
  expect results_in("-2147483648 2147483647 #") == [-2147483648, 2147483647]
}

test "a number may have a plus sign" {
  expect results_in("+12 +0\n+2147483647") == [12, 0, 2147483647]
  bad = each("+", "+ 1", "++1", "+-1", "-+1", "1+2", "+2147483648")
  expect results_in(bad) fails BadResult { line_number: 1 }
}

test "a file from Windows has a byte-order mark and CR LF" {
  expect results_in("\u{feff}# The responses\r\n12 57\r\n") == [12, 57]
}

test "anything else is refused, with its line" {
  bad = each("x", "1x", "-", "- 1", "--1", "1-", "1.5", "2147483648", "-2147483649", "99999999999")
  expect results_in("1 # one\n\n{bad}{each("", "\n")}") fails BadResult { line_number: 3 }
}

test "numbers read back as they were written" (numbers: List<i32>) {
  expect results_in(numbers.map(number => "{number}").join(" ")) == numbers
}

test "a number can cross from one chunk of the file to the next" {
  expect results_in("-123456789 ".repeat(2000)) == List.filled(2000, i32(-123456789))
}

test "every ending counts as one line, even across two chunks of the file" {
  lines = "{each("", " ", "  ")}{"7{each(Ending.all).text}".repeat(5000)}"
  expect results_in(lines) == List.filled(5000, i32(7))
  expect results_in("{lines}x") fails BadResult { line_number: 5001 }
}

const mark = "\u{feff}"

// Reads a whole script the plain way. Returns the numbers before its first mistake, and that line.
fn plainly_read(script: [u8]) -> (List<i32>, Int?) {
  var numbers = List<i32>()
  text = (script.strip_prefix(mark) else script).replace("\r\n", "\n")
  for index, line in text.split_in(ascii_set("\r\n")) {
    for word in line.cut('#').0.words() {
      number = word.to_int() else return (numbers, index + 1)
      numbers.push(i32.of(number) else return (numbers, index + 1))
    }
  }

  (numbers, none)
}

type MarkSize = Int where 1 <= it <= 3

type Piece =
  | number(i32)
  | blank
  | line_break(Ending)
  | comment
  | minus
  | plus
  | mark(MarkSize)  // A byte-order mark, or the start of one.
  | byte(u8)

fn bytes_of(pieces: [Piece]) -> List<u8> {
  var bytes = List<u8>()
  for piece in pieces {
    match piece {
      :number(number) => bytes.extend("{number}")
      :blank => bytes.push(' ')
      :line_break(ending) => bytes.extend(ending.text)
      :comment => bytes.push('#')
      :minus => bytes.push('-')
      :plus => bytes.push('+')
      :mark(size) => bytes.extend(mark.bytes[..size])
      :byte(byte) => bytes.push(byte)
    }
  }

  bytes
}

test "any script is read as it would be whole" (pieces: List<Piece>) {
  bytes = bytes_of(pieces)
  io.save("results", bytes)
  var script = Script(io.reader("results")), numbers = List<i32>(), bad_line: Int? = none
  {
    while script.next() is some(number) { numbers.push(number) }
  } catch BadResult(bad) {
    bad_line = bad.line_number
  }

  expect (numbers, bad_line) == plainly_read(bytes)
}

// Asks a script that repeats for `count` numbers. Returns those that it gave, and the line of any
// mistake. It keeps at most `limit` of them, and otherwise reads its file again.
fn repeated(bytes: [u8], count: Int, limit: Size) -> (List<i32>, Int?) {
  io.save("results", bytes)
  var script = Script(io.reader("results"), repeats: true, limit: limit), numbers = List<i32>()
  for _ in 0..count {
    next = script.next() catch BadResult(bad) { return (numbers, bad.line_number) }
    if next is some(number) { numbers.push(number) }
  }

  (numbers, none)
}

test "a script's end never runs into its start" {
  text = "{each("", mark)}{each("", "# 9\n")}1 -2 3{each("", " ", "\r", "\r\n", "#", " # 4")}"
  expect repeated(text, 8, limit: each(0..=4)) == ([1, -2, 3, 1, -2, 3, 1, -2], none)
}

test "one number repeats, and no numbers don't" {
  limit = each(0, 1, max_kept)
  expect repeated("7", 3, limit) == ([7, 7, 7], none)
  expect repeated(each("", mark, "\n", "# 7"), 3, limit) == ([], none)
}

test "a file of several chunks is read again from its first" {
  numbers = List.filled_by(3000, i => i32(1000 * i - 7))
  text = numbers.map(number => "{number}").join(" ")
  expect repeated(text, 9000, limit: 100) == (numbers + numbers + numbers, none)
}

test "any script goes round and round, unless it has a mistake" (pieces: List<Piece>) {
  bytes = bytes_of(pieces)
  (numbers, bad_line) = plainly_read(bytes)
  expected = if bad_line is none { numbers + numbers + numbers } else { numbers }
  limit = each(0, max(numbers.size - 1, 0), numbers.size, max_kept)
  expect repeated(bytes, max(3 * numbers.size, 1), limit) == (expected, bad_line)
}

test "a round is unfinished in the same way, whether the list is kept or read again" {
  io.save("results", "1 2 3{each("", "\n", " # 4")}")
  var script = Script(io.reader("results"), repeats: true, limit: each(0..=4))
  expected: List<Int?> = [none, none, none, 1, 2, none, 1, 2, none, 1]
  for used in expected {
    _ = script.next()
    expect script.rounds.unfinished() == used.map(count => UnfinishedRound { used: count, size: 3 })
  }
}
