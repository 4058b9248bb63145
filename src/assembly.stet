// Turns text into instructions, and back. Each part of a line is optional:
//
//   again:  pulse r1, r2+20  # a comment

must not panic

import ./instructions { Instruction, Op, Register, max_instructions }

pub const max_source_bytes = 8_388_608

pub table Mistake       | message: Str {
  too_many_bytes        | "a source holds at most 8,388,608 bytes"
  too_many_instructions | "a program holds at most 65,536 instructions"
  not_utf8              | "it isn't UTF-8 text"
  unknown_mnemonic      | "there's no such instruction"
  operand_count         | "the instruction has the wrong number of operands"
  bad_register          | "expected a register from r0 to r15"
  bad_number            | "expected a number, a register or their sum, as in 20, 0x10, r1 or r1+20"
  decimal_range         | "expected a number from -2147483648 to 2147483647"
  hex_range             | "expected a number from -0x80000000 to 0xffffffff"
  decimal_angle_range   | "expected an angle from -4294967295 to 4294967295"
  hex_angle_range       | "expected an angle from -0xffffffff to 0xffffffff"
  bad_label             | "a label has letters, digits and underscores, and can't begin with a digit"
  repeated_label        | "the label is already in use"
  bad_target            | "the target isn't the label or address of an instruction"
}

pub data BadLine { line_number: Int, mistake: Mistake }

// An instruction that hasn't been parsed yet, since it may name a label that comes later.
data Statement { line_number: Int, text: Str }

const byte_order_mark = "\u{feff}"

pub fn assemble(source: [u8]) -> List<Instruction> fails BadLine {
  claim if succeeds { source.size <= 8_388_608 and result.size <= 65_536 }

  if source.size > max_source_bytes {
    fail BadLine { line_number: line_of(source, max_source_bytes), mistake: :too_many_bytes }
  }

  // A label may be used before it's declared, so all the labels are found first.
  plain = with_lf_endings(source.strip_prefix(byte_order_mark) else source)
  (statements, labels) = find_statements(plain)
  parse_statements(statements, labels)
}

// The first pass. Returns the statements, and the address of each label. Every line ends at an LF.
fn find_statements(source: [u8]) -> (List<Statement>, Map<Text, Size>) fails BadLine {
  var labels = Map<Text, Size>(), statements = List<Statement>()
  for index, line in source.split('\n').list() {
    line_number = index + 1
    whole_line = line.utf8() else fail BadLine { line_number, mistake: :not_utf8 }
    var text = whole_line.cut('#').0.trim()
    if text.cut(':') is (label, some(rest)) {
      if not is_label(label) { fail BadLine { line_number, mistake: :bad_label } }
      if labels.has(label) { fail BadLine { line_number, mistake: :repeated_label } }
      labels[label] = statements.size
      text = rest.trim()
    }

    if text.is_empty() { continue }
    if statements.size == max_instructions {
      fail BadLine { line_number, mistake: :too_many_instructions }
    }

    statements.push(Statement { line_number, text })
  }

  (statements, labels)
}

// The second pass.
fn parse_statements(statements: [Statement], labels: Map<Text, Size>) -> List<Instruction>
    fails BadLine {
  statements.map(statement => {
    parse_instruction(statement.text, labels, statements.size) catch mistake {
      fail BadLine { line_number: statement.line_number, mistake }
    }
  })
}

// A line ends at LF, CR LF or a lone CR.
fn with_lf_endings(source: [u8]) -> List<u8> { source.replace("\r\n", "\n").replace("\r", "\n") }

// Returns the number of the line that has the byte at `offset`. A line's ending is part of it.
fn line_of(source: [u8], offset: Size) -> Int {
  require offset < source.size

  var before = with_lf_endings(source[..offset + 1])
  _ = before.pop()
  before.count(byte => byte == '\n') + 1
}

fn is_label(word: Str) -> Bool {
  word.get(0) is some(first)
    and not first.is_digit()
    and word.bytes.all(byte => byte.is_letter() or byte.is_digit() or byte == '_')
}

const blanks = ascii_set(" \t")
const signs = ascii_set("+-")

fn parse_instruction(text: Str, labels: Map<Text, Size>, program_size: Size) -> Instruction
    fails Mistake {
  (mnemonic, rest) = text.cut_in(blanks)
  op = Op.all.first_where(op => op.mnemonic == mnemonic) else fail :unknown_mnemonic
  words = if rest is some(list) { list.split(',').map(word => word.trim()) } else { [] }
  if words.size != op.operands.size { fail :operand_count }

  var instruction = Instruction { op }
  for index, operand in op.operands {
    word = words[index]
    match operand {
      :destination => instruction.destination = parse_register(word)
      :left => instruction.left = parse_register(word)
      :right => instruction.right = parse_register(word)
      :value => (instruction.right, instruction.immediate) = parse_value(word, op.takes_angle())
      :target => {
        address = labels.get(word) else word.parse_digits(10) else fail :bad_target
        if address >= program_size { fail :bad_target }
        instruction.immediate = i32.of(address) else fail :bad_target
      }
    }
  }

  instruction
}

fn parse_register(word: Str) -> Register fails Mistake {
  digits = word.strip_prefix("r") else fail :bad_register
  number = digits.parse_digits(10) else fail :bad_register
  Register.of(number) else fail :bad_register
}

// Reads a register, a number, or both, as in r1+20.
fn parse_value(word: Str, is_angle: Bool) -> (Register, i32) fails Mistake {
  if not word.starts_with("r") { return (0, parse_number(word, is_angle)) }
  (name, rest) = word.cut_in(signs)
  register = parse_register(name.trim())
  offset = rest else return (register, 0)

  // A minus is the number's own sign, so no other can follow it, and r1-+5 is refused. A plus only
  // joins the register to a number, which may have a sign, as in r1+-5.
  if word.bytes.get(name.size) == '-' {
    (register, parse_after_sign(offset.trim(), is_negative: true, is_angle: is_angle))
  } else {
    (register, parse_number(offset.trim(), is_angle))
  }
}

// Reads a number that has one sign, or none.
fn parse_number(word: Str, is_angle: Bool) -> i32 fails Mistake {
  unsigned = word.strip_prefix("-") else word.trim_prefix("+")
  parse_after_sign(unsigned, is_negative: word.starts_with("-"), is_angle: is_angle)
}

// Returns the lowest and highest numbers that are allowed, and the mistake that names them. A
// decimal number is signed, and a hexadecimal one may also be any pattern of 32 bits. An angle
// wraps round a turn, so it can be anything short of a whole turn in either direction.
table range_of(is_angle: Bool, is_hex: Bool) -> (Int, Int, Mistake) {
  false | false => (-0x80000000, 0x7fffffff, :decimal_range)
  false | true  => (-0x80000000, 0xffffffff, :hex_range)
  true  | false => (-0xffffffff, 0xffffffff, :decimal_angle_range)
  true  | true  => (-0xffffffff, 0xffffffff, :hex_angle_range)
}

fn parse_after_sign(unsigned: Str, is_negative: Bool, is_angle: Bool) -> i32 fails Mistake {
  is_hex = unsigned.starts_with("0x")
  digits = unsigned.trim_prefix("0x")

  // A number that's clamped is far outside every range.
  magnitude = digits.bytes.parse_size_clamped(if is_hex { 16 } else { 10 }) else fail :bad_number
  number = if is_negative { -magnitude } else { magnitude }
  (lowest, highest, out_of_range) = range_of(is_angle, is_hex)
  if not (lowest <= number <= highest) { fail out_of_range }
  i32.wrap(number)
}

// Returns source for the program, with each instruction's address in a comment.
pub fn listing(program: [Instruction]) -> Text {
  var text = ""
  for address, instruction in program {
    text.add("{disassemble(instruction).pad_end(27)} # {address}\n")
  }

  text
}

pub fn disassemble(instruction: Instruction) -> Text {
  words = instruction.op.operands.map(operand => match operand {
    :destination => "r{instruction.destination}"
    :left => "r{instruction.left}"
    :right => "r{instruction.right}"
    :value => value_text(instruction.right, instruction.immediate)
    :target => "{instruction.immediate}"
  })

  mnemonic = instruction.op.mnemonic
  if words.is_empty() { mnemonic } else { "{mnemonic} {words.join(", ")}" }
}

fn value_text(register: Register, immediate: i32) -> Text {
  if register == 0 { return "{immediate}" }
  if immediate == 0 { return "r{register}" }
  if immediate < 0 { "r{register}{immediate}" } else { "r{register}+{immediate}" }
}
