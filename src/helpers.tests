import ./assembly
import ./instructions { Instruction }

// Assembles source whose lines may end at semicolons, so that a short program fits on one line.
pub fn assembled(source: Str) -> List<Instruction> { assembly.assemble(source.replace(";", "\n")) }

// Makes a valid program from generated instructions.
pub fn well_formed(drawn: [Instruction]) -> List<Instruction> {
  var program = drawn.map(instruction => instruction.without_unused_fields())
  for edit instruction in program {
    if instruction.op.operands.has(:target) {
      instruction.immediate = i32(Int(instruction.immediate).floor_mod(drawn.size))
    }
  }

  program
}

pub table Ending | text: Str {
  lf             | "\n"
  cr_lf          | "\r\n"
  cr             | "\r"
}
