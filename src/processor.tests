import ./helpers { assembled }
import ./timeline { Late }

// Runs a program until it leaves its last instruction. Every measurement gives 7.
fn after_running(source: Str) -> Processor {
  program = assembled(source)
  var processor = Processor()
  while program.get(processor.address) is some(instruction) {
    _ = processor.execute(instruction, () => 7)
  }

  processor
}

fn compute(mnemonic: Str, a: i32, b: i32) -> i32 {
  after_running("set r1, {a}; set r2, {b}; {mnemonic} r3, r1, r2").registers[3]
}

test compute {
  "add", 2147483647, 1 => -2147483648
  "sub", 3, 5          => -2
  "mul", -3, 5         => -15
  "mul", 65536, 65537  => 65536
  "and", 12, 10        => 8
  "or", 12, 10         => 14
  "xor", 12, 10        => 6
  "shl", 3, 31         => -2147483648
  "shl", 3, 33         => 6
  "shr", -1, 28        => 15
}

fn is_taken(mnemonic: Str, a: i32, b: i32) -> Bool {
  source = "set r1, {a}; set r2, {b}; {mnemonic} r1, r2, end; set r3, 1; end: wait 0"
  after_running(source).registers[3] == 0
}

test "branches compare signed numbers" {
  a = each(i32(-1), i32(0), i32(1))
  b = each(i32(-1), i32(0), i32(1))
  expect is_taken("beq", a, b) == (a == b) and is_taken("bne", a, b) == (a != b)
  expect is_taken("blt", a, b) == (a < b) and is_taken("bge", a, b) == (a >= b)
}

expect after_running("set r0, 5; wait 9; measure r0, 1; set r1, r0+1").registers[1] == 1

fn ticks_to_run(lines: Str) -> Tick { after_running(lines).now }

test ticks_to_run {
  "add r1, r1, 1"                                        => 1
  "mul r1, r1, 2"                                        => 4
  "bne r0, r0, 0"                                        => 1
  "jump 1; set r1, 1"                                    => 4
  "wait 100; pulse r0, 50"                               => 2
  "wait 100; measure r1, 50; set r2, 1"                  => 3
  "wait 100; measure r1, 50; beq r1, r0, 0"              => 151
  "wait 100; measure r1, 50; beq r0, r1, 0"              => 151
  "wait 100; measure r1, 50; set r2, r1; beq r2, r0, 0"  => 152
  "wait 100; measure r1, 50; measure r2, 50; set r3, r1" => 151
  "wait 100; measure r1, 50; measure r1, 50; set r3, r1" => 201
  "wait 100; measure r1, 50; set r1, 1; beq r1, r0, 0"   => 4
}

fn ticks_to_average(lines: Str) -> Tick { ticks_to_run("wait 100; {lines}") }

test ticks_to_average {
  "acquire r0, 50; set r1, r0"                 => 3
  "acquire r0, 50; total r1, 0"                => 151
  "acquire r0, 50; total r0, 0"                => 151
  "acquire r0, 50; total r1, 1"                => 3
  "acquire r0, 50; total r1, 0; beq r1, r0, 0" => 152
  "acquire r0, 50; acquire r0, 5; total r1, 0" => 156
  "acquire r0, 50; pulse r0, 5; total r1, 0"   => 151
  "measure r1, 50; total r1, 0; set r2, r1"    => 4
  "measure r1, 50; total r2, r1"               => 151
  "measure r1, 50; wait 9; acquire r1, 5"      => 151
  "measure r1, 50; wait 9; acquire r0, r1"     => 151
  "measure r1, 50; wait 9; weight r1"          => 151
}

test "`total` needs no slot" {
  expect ticks_to_average("pulse r0, 1;".repeat(8) + "total r1, 0") == 10
}

test "a pulse can't answer a measurement on the tick that it ends" {
  expect after_running("wait 10; measure r1, 5; pulse r1, 1") fails Late { tick: 15, arrival: 16 }
  expect after_running("wait 10; measure r1, 5; wait 1; pulse r1, 1").now == 16
}

test "lengths that make no sense are refused" {
  expect after_running("wait -1") fails BadLength { ticks: -1 }
  expect after_running("wait 9; pulse r0, 0") fails BadLength { ticks: 0 }
  expect after_running("wait 9; measure r0, 0") fails BadLength { ticks: 0 }
}
