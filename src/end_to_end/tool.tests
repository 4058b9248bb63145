// What the tests of whole commands share. They run the real main on a simulated machine.
import server/scenarios { CommandResult, write_file }
import ../helpers { assembled }
import ../instructions
import ../main

pub fn with_tool(scene: fn()) { scenarios.run(main.main, autostart: false, scene) }

pub fn write_program(source: Str) {
  write_file("program", instructions.encode(assembled(source)))
}

pub fn refusal(message: Str) -> CommandResult {
  CommandResult { exit_code: 2, stderr: "pulseq: {message}\n" }
}

pub fn bad_result_refusal(line_number: Int) -> CommandResult {
  refusal(
    "--results: line {line_number}: expected a decimal number that fits in 32 bits, "
      + "from -2147483648 to 2147483647"
  )
}

// Each shot acquires into bin 0 and then bin 1.
pub fn two_bin_shots(shots: Int) -> Text {
  "wait 50; set r1, {shots}; set r5, 2; shot: set r4, 0;"
    + "echo: acquire r4, 8; wait 20; add r4, r4, 1; bne r4, r5, echo;"
    + "sub r1, r1, 1; bne r1, r0, shot; halt"
}
