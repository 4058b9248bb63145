import ./helpers { Ending, well_formed }

test "labels, comments and blank lines" {
  source = """
    # A comment: not a label
    top:
    \tadd r1,r2 , r3 - 4  # subtract four

    again: bne r1, r0, end
      jump top
    end:  jump 1
    """

  expect assemble(source) == [
    Instruction { op: :add, destination: 1, left: 2, right: 3, immediate: -4 },
    Instruction { op: :if_not_equal, left: 1, immediate: 3 },
    Instruction { op: :jump, immediate: 0 },
    Instruction { op: :jump, immediate: 1 },
  ]
}

test "a file from Windows has a byte-order mark and CR LF" {
  expect assemble("\u{feff}top:\r\nwait 5\r\njump top\r\n") == assemble("wait 5\njump 0")
}

table Line     | text: Str {
  empty        | ""
  comment      | "# excite"
  label        | "top:"
  pulse        | "pulse r1, 5"
  commented    | "wait 10  # settle"
  jump         | "jump top"
  bad_mnemonic | "play 1"
}

// Returns the program, or else its mistake.
fn meaning_of(source: [u8]) -> (List<Instruction>, BadLine?) {
  program = assemble(source) catch bad { return ([], bad) }
  (program, none)
}

test "a source means the same whichever line endings it has" (lines: List<(Line, Ending)>) {
  var mixed = "", plain = ""
  for (line, ending) in lines {
    mixed.add(line.text)

    // An LF straight after a CR would make one ending of the two.
    if mixed.ends_with("\r") and ending is :lf { mixed.add(" ") }
    mixed.add(ending.text)
    plain.add("{line.text}\n")
  }

  expect meaning_of(mixed) == meaning_of(plain)
}

test parse_value {
  "7", false            => (0, 7)
  "-2147483648", false  => (0, -2147483648)
  "0xc0000000", false   => (0, -0x40000000)
  "-0x40000000", false  => (0, -0x40000000)
  "r15", false          => (15, 0)
  "r2+0x10", false      => (2, 16)
  "r2 - 5", false       => (2, -5)
  "r1+-5", false        => (1, -5)
  "r1++5", false        => (1, 5)
  "r1-4294967295", true => (1, 1)
}

// Returns the message that a source is refused with.
fn refusal_of(source: Str) -> Text? { meaning_of(source).1.map(bad => "{bad.mistake.message}") }

// Tries the number as x in every instruction that has one, in each way that it can be written.
fn expect_exact_or_refused(number: Int) {
  for start in [
    "set r1,", "add r1, r2,", "sub r1, r2,", "mul r1, r2,", "and r1, r2,", "or r1, r2,",
    "xor r1, r2,", "shl r1, r2,", "shr r1, r2,", "wait", "pulse r1,", "measure r1,",
    "freq", "phase", "rotate", "acquire r1,", "weight", "total r1,",
  ] {
    for is_hex in [false, true] {
      (lowest, highest) = match (start is "freq" | "phase" | "rotate", is_hex) {
        (true, _) => (-0xffffffff, 0xffffffff)
        (false, true) => (-0x80000000, 0xffffffff)
        (false, false) => (-0x80000000, 0x7fffffff)
      }

      plain = written(number, is_hex)
      (sign, digits) = (if number < 0 { "-" } else { "+" }, plain.trim_prefix("-"))
      for x in [
        "{plain}",
        "{sign}{digits}",
        "r3+{plain}",
        "r3+{sign}{digits}",
        "r3 {sign} {digits}",
      ] {
        if lowest <= number <= highest {
          expect (assemble("{start} {x}")[0].immediate - number) % (1 << 32) == 0
        } else {
          range = " from {written(lowest, is_hex)} to {written(highest, is_hex)}"
          expect refusal_of("{start} {x}") is some(message) and message.ends_with(range)
        }
      }
    }
  }
}

fn written(number: Int, is_hex: Bool) -> Text {
  if not is_hex { return "{number}" }
  "{if number < 0 { "-" } else { "" }}0x{number.abs().hex(1)}"
}

test "any number keeps its 32 bits, or is refused" (high: i8, low: u32) {
  expect_exact_or_refused(Int(high % 3) * (1 << 32) + low)
}

test "a number at the edge of a range keeps its 32 bits, or is refused" {
  expect_exact_or_refused(each(-2..=2) * (1 << 31) + each(-1..=1))
}

test "a number of any length is only refused for its range" {
  start = "{each("wait", "phase")} {each("", "+", "-", "r1+", "r1-")}{each("", "0x")}"
  zeros = "0".repeat(each(12, 16, 19, 40))
  expect refusal_of("{start}1{zeros}") == refusal_of("{start}10000000000")
  expect assemble("{start}{zeros}1") == assemble("{start}1")
}

test "what isn't a number is refused with forms that work" {
  x = each("0X10", "20+r1", "99999999999+r1", "r1+r2", "R1", "1.5", "+", "+-1", "-+0x1", "0x-1")
  message = refusal_of("{each("wait", "phase")} {x}") else panic("it was accepted")
  forms = (message.cut_text("as in ").1 else "").replace(" or ", ", ").split_text(", ").list()
  expect forms.has("r1+20") and forms.all(form => refusal_of("wait {form}") is none)
}

// Returns the mistake in a program that has a labeled halt and then this line.
fn mistake_in(line: Str) -> Mistake? {
  _ = assemble("top: halt\n{line}") catch bad {
    expect bad.line_number == 2
    return bad.mistake
  }

  none
}

test mistake_in {
  "play 1"           => :unknown_mnemonic
  "halt 1"           => :operand_count
  "pulse r1"         => :operand_count
  "set r16, 1"       => :bad_register
  "pulse 1, 20"      => :bad_register
  "set rx, 1"        => :bad_register
  "wait 0x"          => :bad_number
  "wait 2147483648"  => :decimal_range
  "wait 0x100000000" => :hex_range
  "wait r1+"         => :bad_number
  "wait r1--1"       => :bad_number
  "wait r1-+5"       => :bad_number
  "set r1,"          => :bad_number
  "1st: halt"        => :bad_label
  ": halt"           => :bad_label
  "top: halt"        => :repeated_label
  "jump nowhere"     => :bad_target
  "jump 2"           => :bad_target
  "jump end\nend:"   => :bad_target
  "step_2: halt"     => none
  "jump top"         => none
}

// Returns the line that's named for a source that has a mistake on line 1, and whose limit falls
// between these two texts.
fn line_past_limit(within: Str, past: Str) -> Int? {
  _ = assemble("\u{feff}1st:" + " ".repeat(8_388_608 - 7 - within.size) + within + past) catch bad {
    expect bad.mistake == :too_many_bytes
    return bad.line_number
  }

  none
}

test line_past_limit {
  "", "x\n\n"     => 1
  "", "\n"        => 1
  "", "\r\n"      => 1
  "\r", "\n"      => 1
  "\r", "x"       => 2
  "\r", "\r"      => 2
  "\n", "\n"      => 2
  "\n\r\r\n", "x" => 4
}

test "a listing assembles to the same program" (drawn: List<Instruction>) {
  program = well_formed(drawn)
  expect assemble(listing(program)) == program
}
