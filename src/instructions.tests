import ./helpers { well_formed }

const halt_bytes: List<u8> = [0, 0, 0, 0, 0, 0, 0, 0]

test "the encoding, worked by hand" {
  program = [
    Instruction { op: :add, destination: 1, left: 2, right: 15, immediate: -2 },
    Instruction { op: :pulse, left: 3, immediate: 0x1234 },
  ]

  bytes: List<u8> = [0x02, 1, 2, 15, 0xfe, 0xff, 0xff, 0xff, 0x21, 0, 3, 0, 0x34, 0x12, 0, 0]
  expect encode(program) == bytes
  expect decode(bytes) == program
}

// A round trip wouldn't notice two opcodes that had changed places.
fn op_with_code(code: u8) -> Op { decode([code, 0, 0, 0, 0, 0, 0, 0])[0].op }

test op_with_code {
  0x00 => :halt
  0x01 => :set
  0x02 => :add
  0x03 => :subtract
  0x04 => :multiply
  0x05 => :bit_and
  0x06 => :bit_or
  0x07 => :bit_xor
  0x08 => :shift_left
  0x09 => :shift_right
  0x10 => :jump
  0x11 => :if_equal
  0x12 => :if_not_equal
  0x13 => :if_less
  0x14 => :if_not_less
  0x20 => :wait
  0x21 => :pulse
  0x22 => :measure
  0x23 => :set_frequency
  0x24 => :set_phase
  0x25 => :rotate
  0x26 => :acquire
  0x27 => :set_weight
  0x28 => :total
}

test "decoding undoes encoding" (drawn: List<Instruction>) {
  program = well_formed(drawn)
  expect decode(encode(program)) == program
}

// Returns what's wrong with a program that has a halt and then these bytes.
fn flaw_after_halt(bytes: [u8]) -> Flaw? {
  _ = decode(halt_bytes + bytes) catch bad {
    expect bad.address == 1
    return bad.flaw
  }

  none
}

test flaw_after_halt {
  [0x20, 0, 0, 0, 0, 0, 0]                => :incomplete
  [0x0a, 0, 0, 0, 0, 0, 0, 0]             => :unknown_opcode
  [0x02, 16, 0, 0, 0, 0, 0, 0]            => :bad_register
  [0x02, 0, 16, 0, 0, 0, 0, 0]            => :bad_register
  [0x02, 0, 0, 16, 0, 0, 0, 0]            => :bad_register
  [0x00, 0, 0, 0, 0, 0, 0, 1]             => :unused_field
  [0x01, 1, 1, 0, 0, 0, 0, 0]             => :unused_field
  [0x10, 0, 0, 1, 0, 0, 0, 0]             => :unused_field
  [0x21, 1, 0, 0, 9, 0, 0, 0]             => :unused_field
  [0x26, 1, 0, 0, 9, 0, 0, 0]             => :unused_field
  [0x27, 0, 1, 0, 9, 0, 0, 0]             => :unused_field
  [0x28, 1, 1, 0, 9, 0, 0, 0]             => :unused_field
  [0x29, 0, 0, 0, 0, 0, 0, 0]             => :unknown_opcode
  [0x10, 0, 0, 0, 1, 0, 0, 0]             => none
  [0x10, 0, 0, 0, 2, 0, 0, 0]             => :bad_target
  [0x11, 0, 1, 2, 0xff, 0xff, 0xff, 0xff] => :bad_target
}
