import ./instructions { Instruction }

// Makes a valid program from generated instructions.
pub fn well_formed(drawn: [Instruction]) -> List<Instruction> {
  var program = drawn.map(instruction => instruction.without_unused_fields())
  for edit instruction in program {
    if instruction.op.operands.has(:target) {
      instruction.immediate = i32(Int(instruction.immediate).floor_mod(drawn.size))
    }
  }

  program
}

pub table Ending | text: Str {
  lf             | "\n"
  cr_lf          | "\r\n"
  cr             | "\r"
}
