import system { FakeDisk }

with Fs, Disk, FileInfo, FileControl = FakeDisk.new()

fn results_in(text: Str) -> List<i32> {
  io.save("results", text)
  var script = Script(io.reader("results")), results = List<i32>()
  while script.next() is some(number) { results.push(number) }
  results
}

test "numbers, blanks and comments" {
  expect results_in("") == []
  expect results_in("1 -2\r\n\t007# 4 x\n# 5\n6") == [1, -2, 7, 6]
  expect results_in("-2147483648 2147483647 #") == [-2147483648, 2147483647]
}

test "anything else is refused, with its line" {
  bad = each("x", "1x", "-", "- 1", "--1", "1-", "1.5", "2147483648", "-2147483649", "99999999999")
  expect results_in("1 # one\n\n{bad}{each("", "\n")}") fails BadResult { line_number: 3 }
}

test "numbers read back as they were written" (numbers: List<i32>) {
  expect results_in(numbers.map(number => "{number}").join(" ")) == numbers
}

test "a number can cross from one chunk of the file to the next" {
  expect results_in("-123456789 ".repeat(2000)) == List.filled(2000, i32(-123456789))
}
