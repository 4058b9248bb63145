// Reads the files that the command line names.

must only panic explicitly

import cli
import io
import ./assembly { BadLine }
import ./instructions { BadInstruction, Instruction }
import ./script { Script }

pub data BadSource { file: Text, line: BadLine }
pub data BadProgram { file: Text, instruction: BadInstruction }

pub fn assemble_source(file: cli.File) -> List<Instruction> {
  source = read_limited(file.path(), assembly.max_source_bytes)
  assembly.assemble(source) catch line { fail BadSource { file: file.text(), line } }
}

pub fn read_program(file: cli.File) -> List<Instruction> {
  // It's all that was decoded from all of the file.
  claim every contents: List<u8> {
    if succeeds and io.holds(file.path().display(), contents) {
      any instructions.decode(bytes) returned decoded { bytes == contents and result == decoded }
    }
  }

  bytes = read_limited(file.path(), instructions.max_program_bytes)
  instructions.decode(bytes) catch instruction {
    fail BadProgram { file: file.text(), instruction }
  }
}

// The results are only opened here. They're read as the run needs them.
pub fn open_results(file: cli.FileOrDash?, repeats: Bool) -> Script? {
  named = try file
  Script(io.reader_or_stdin(named.path()), repeats: repeats)
}

// Returns the file's bytes, or if it has more than `max_bytes`, as far as the first byte too many.
fn read_limited(path: Path, max_bytes: u32) -> List<u8> {
  claim never uses files except [files.read]
  claim every contents: List<u8> {
    if succeeds and io.holds(path.display(), contents) {
      result == contents[..min(contents.size, max_bytes + 1)]
    }
  }

  file = io.open(path)

  // `read_all` starts again if the file is rewritten meanwhile, but keeps nothing of one that's too
  // long. So it's no use for a pipe, which can only be read once.
  if file.stat().kind is :file {
    { return file.read_all(max_bytes) } catch io.Error { reason: :too_large, .. } {}
  }

  var reader = file.reader(max_bytes: Int(max_bytes) + 1)
  _ = reader.fill(Int(max_bytes) + 1)
  copy reader.buffered()
}
