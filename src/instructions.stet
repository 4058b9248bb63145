// The instruction set and its encoding. A program is a series of eight-byte instructions, and an
// instruction's address is its position in that series.
//
//   byte 0      the opcode
//   byte 1      the destination register
//   byte 2      the left register
//   byte 3      the right register
//   bytes 4-7   the immediate: a signed number, lowest byte first
//
// A field that an instruction doesn't use has to be zero.

must not panic

pub const instruction_size = 8
pub const register_count = 16
pub const max_instructions = 65_536
pub const max_program_bytes = max_instructions * instruction_size

pub type Register = u8 where it < register_count

// What an operand names. A `value` is the right register plus the immediate. Since r0 is always
// zero, that covers a plain number and a plain register, with no mode to decode.
pub type Operand = destination | left | right | value | target

pub table Op    | code: u8 | mnemonic: Str | ticks: u8 | operands: [Operand] {
  halt          | 0x00     | "halt"        | 1         | []
  set           | 0x01     | "set"         | 1         | [:destination, :value]
  add           | 0x02     | "add"         | 1         | [:destination, :left, :value]
  subtract      | 0x03     | "sub"         | 1         | [:destination, :left, :value]
  multiply      | 0x04     | "mul"         | 4         | [:destination, :left, :value]
  bit_and       | 0x05     | "and"         | 1         | [:destination, :left, :value]
  bit_or        | 0x06     | "or"          | 1         | [:destination, :left, :value]
  bit_xor       | 0x07     | "xor"         | 1         | [:destination, :left, :value]
  shift_left    | 0x08     | "shl"         | 1         | [:destination, :left, :value]
  shift_right   | 0x09     | "shr"         | 1         | [:destination, :left, :value]
  jump          | 0x10     | "jump"        | 1         | [:target]
  if_equal      | 0x11     | "beq"         | 1         | [:left, :right, :target]
  if_not_equal  | 0x12     | "bne"         | 1         | [:left, :right, :target]
  if_less       | 0x13     | "blt"         | 1         | [:left, :right, :target]
  if_not_less   | 0x14     | "bge"         | 1         | [:left, :right, :target]
  wait          | 0x20     | "wait"        | 1         | [:value]
  pulse         | 0x21     | "pulse"       | 1         | [:left, :value]
  measure       | 0x22     | "measure"     | 1         | [:destination, :value]
  set_frequency | 0x23     | "freq"        | 1         | [:value]
  set_phase     | 0x24     | "phase"       | 1         | [:value]
  rotate        | 0x25     | "rotate"      | 1         | [:value]
  acquire       | 0x26     | "acquire"     | 1         | [:left, :value]
  set_weight    | 0x27     | "weight"      | 1         | [:value]
  total         | 0x28     | "total"       | 1         | [:destination, :value]
}

// Whether it puts an event in the queue. A wait only moves the cursor, so it needs no slot.
pub fn Op.is_queued(self) -> Bool {
  self is :pulse | :measure | :set_frequency | :set_phase | :rotate | :acquire | :set_weight
}

pub fn Op.takes_angle(self) -> Bool { self is :set_frequency | :set_phase | :rotate }

pub data Instruction {
  op: Op,
  destination: Register = 0,
  left: Register = 0,
  right: Register = 0,
  immediate: i32 = 0,
}

pub table Flaw   | message: Str {
  too_many       | "a program holds at most 65,536 instructions (524,288 bytes)"
  incomplete     | "the file ends partway through it"
  unknown_opcode | "its opcode is unknown"
  bad_register   | "it names a register above r15"
  unused_field   | "a field that it doesn't use isn't zero"
  bad_target     | "it jumps outside the program"
}

pub data BadInstruction { address: Size, flaw: Flaw }

pub fn encode(program: [Instruction]) -> List<u8> {
  var bytes = List<u8>()
  for instruction in program {
    bytes.extend([
      instruction.op.code,
      instruction.destination,
      instruction.left,
      instruction.right,
    ])
    bytes.put_le32(u32.wrap(instruction.immediate))
  }

  bytes
}

// Checks the whole program, so that a flaw on a rare path is found before anything plays.
pub fn decode(bytes: [u8]) -> List<Instruction> fails BadInstruction {
  spec size = bytes.size / 8

  // It accepts exactly the files that aren't too long, and whose instructions are all whole and
  // valid, and reads each from its own bytes.
  claim succeeds
    == (bytes.size <= 524_288
      and bytes.size % 8 == 0
      and every at in 0..size { is_valid(word_at(bytes, at), size) })
  claim if succeeds {
    result.size == size and every at in 0..size { spells(word_at(bytes, at), result[at]) }
  }

  // A refusal names the first instruction too many, or else the one that's cut short, or else the
  // first one that's invalid.
  claim if fails BadInstruction(bad) {
    if bytes.size > 524_288 {
      bad.address == 65_536
    } else if bytes.size % 8 != 0 {
      bad.address == size
    } else {
      bad.address < size
        and not is_valid(word_at(bytes, bad.address), size)
        and every at in 0..bad.address { is_valid(word_at(bytes, at), size) }
    }
  }

  if bytes.size > max_program_bytes {
    fail BadInstruction { address: max_instructions, flaw: :too_many }
  }

  count = bytes.size / instruction_size
  if bytes.size % instruction_size != 0 {
    fail BadInstruction { address: count, flaw: :incomplete }
  }

  var program = List<Instruction>()
  for address in 0..count {
    start = address * instruction_size
    instruction = decode_one(bytes[start..start + instruction_size], count) catch flaw {
      fail BadInstruction { address, flaw }
    }

    program.push(instruction)
  }

  program
}

fn decode_one(bytes: [u8], program_size: Size) -> Instruction fails Flaw {
  require bytes.size == instruction_size
  claim succeeds == is_valid(bytes, program_size)
  claim if succeeds { spells(bytes, result) }

  instruction = Instruction {
    op: Op.all.first_where(op => op.code == bytes[0]) else fail :unknown_opcode,
    destination: Register.of(bytes[1]) else fail :bad_register,
    left: Register.of(bytes[2]) else fail :bad_register,
    right: Register.of(bytes[3]) else fail :bad_register,
    immediate: i32.wrap(bytes.load_le32(4)),
  }

  if instruction != instruction.without_unused_fields() { fail :unused_field }
  if instruction.op.operands.has(:target) and not (0 <= instruction.immediate < program_size) {
    fail :bad_target
  }

  instruction
}

pub fn Instruction.without_unused_fields(self) -> Instruction {
  var used = Instruction { op: @op }
  for operand in @op.operands {
    match operand {
      :destination => used.destination = @destination
      :left => used.left = @left
      :right => used.right = @right
      :value => (used.right, used.immediate) = (@right, @immediate)
      :target => used.immediate = @immediate
    }
  }

  used
}

// The rest is README.md's encoding, for the claims. It doesn't use the operands in Op's table.

spec fn word_at(bytes: [u8], address: Int) -> [u8] {
  require 0 <= address < bytes.size / 8

  bytes[8 * address..8 * address + 8]
}

spec fn number_in(word: [u8]) -> i32 {
  require word.size == 8

  i32.wrap(little_endian(word[4..8]))
}

spec fn spells(word: [u8], instruction: Instruction) -> Bool {
  word.size == 8
    and word[0] == instruction.op.code
    and word[1] == instruction.destination
    and word[2] == instruction.left
    and word[3] == instruction.right
    and number_in(word) == instruction.immediate
}

spec fn is_valid(word: [u8], program_size: Int) -> Bool {
  require word.size == 8

  (rd, ra, rb, number) = (word[1], word[2], word[3], number_in(word))
  has_target = 0 <= number < program_size
  rd < 16 and ra < 16 and rb < 16 and match word[0] {
    0x00 => rd == 0 and ra == 0 and rb == 0 and number == 0
    0x01 | 0x22 | 0x28 => ra == 0
    0x02..=0x09 => true
    0x10 => rd == 0 and ra == 0 and rb == 0 and has_target
    0x11..=0x14 => rd == 0 and has_target
    0x21 | 0x26 => rd == 0
    0x20 | 0x23..=0x25 | 0x27 => rd == 0 and ra == 0
    else => false
  }
}
