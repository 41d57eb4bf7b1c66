import ../arrive { Block, Checks, Operation, assemble }
import ../tests/helpers/programs { then_halt }

fn result_of(operation: Operation, left: u32, right: u32) -> u32 {
  image = assemble(then_halt([:input(:r1), :input(:r15), operation, :output(:r1)]))
  inputs = [left, right]
  var core = Core(image, inputs)
  core.run(100)[0]
}

test "arithmetic is unsigned, and wraps" {
  expect result_of(:set(:r1, 0xdead_beef), 1, 2) == 0xdead_beef
  expect result_of(:move(:r1, :r15), 1, 2) == 2
  expect result_of(:add_constant(:r1, 0xffff_ffff), 5, 0) == 4
  expect result_of(:add(:r1, :r15), 0xffff_ffff, 3) == 2
  expect result_of(:subtract(:r1, :r15), 2, 3) == 0xffff_ffff
  expect result_of(:multiply(:r1, :r15), 0x8000_0003, 2) == 6
  expect result_of(:bit_and(:r1, :r15), 12, 10) == 8
  expect result_of(:bit_or(:r1, :r15), 12, 10) == 14
  expect result_of(:bit_xor(:r1, :r15), 12, 10) == 6
  expect result_of(:shift_left(:r1, :r15), 0x8000_0001, 33) == 2
  expect result_of(:shift_right(:r1, :r15), 0x8000_0000, 63) == 1
}

test "the last word of memory can be used, and the next one traps" {
  outside = each(Operation.load(:r3, :r2, 6), Operation.store(:r3, :r2, 6))
  image = assemble(then_halt([
    :set(:r2, 250),
    :store(:r2, :r2, 5),
    :load(:r3, :r0, 255),
    :output(:r3),
    outside,
  ]))
  var core = Core(image)
  expect core.run(100) == [250]
  expect core.state == :trapped(:outside_memory) and core.pc == 5
}

test "an address is the whole of its register plus the whole of its constant, and wraps" {
  outside = each(Operation.load(:r3, :r0, 1 << 31), Operation.store(:r3, :r0, 1 << 31))
  image = assemble(then_halt([
    :set(:r2, 9),
    :store(:r2, :r2, 0xffff_ffff),
    :set(:r4, 0xffff_0008),
    :load(:r3, :r4, 0x1_0000),
    :output(:r3),
    outside,
  ]))
  var core = Core(image)
  expect core.run(100) == [9]
  expect core.state == :trapped(:outside_memory) and core.pc == 6
}

test "a run can be paused, and a halted core does nothing" {
  image = assemble(then_halt([:set(:r1, 7), :output(:r1)]))
  var core = Core(image)
  expect core.run(2) == [] and core.state == :running
  expect core.step() == 7
  expect core.run(100) == [] and core.state == :halted
  expect core.step() is none and core.cycles == 5 and core.check_cycles == 2
}

test "the core stops when its input runs out" {
  image = assemble(
    [Block { name: "echo", body: [:input(:r1), :output(:r1)], exit: :jump("echo") }],
    each(Checks.all),
  )
  inputs: List<u32> = [4, 5]
  var core = Core(image, inputs)
  expect core.run(100) == [4, 5] and core.state == :out_of_input
}

// This assembles to 0 set, 1 add, 2 check, 3 output, 4 check, 5 output, 6 check and 7 halt.
const two_outputs: List<Operation> = [:set(:r1, 7), :add(:r1, :r1), :output(:r1), :output(:r0)]

// Returns all of the outputs, how the run ended, and where.
fn disturbed(cycle: Size, faults: [Fault]) -> (List<u32>, State, Address) {
  image = assemble(then_halt(two_outputs))
  var core = Core(image)
  var outputs = core.run(cycle)
  for fault in faults { core.disturb(fault) }
  outputs += core.run(100)
  (outputs, core.state, core.pc)
}

test "a skipped or repeated instruction fails the next check" {
  expect disturbed(1, [:skip]) == ([], :trapped(:wrong_signature), 2)
  expect disturbed(2, [:jump(1)]) == ([], :trapped(:wrong_signature), 2)
  expect disturbed(3, [:skip]) == ([], :trapped(:wrong_signature), 4)
  expect disturbed(4, [:jump(0)]) == ([14], :trapped(:wrong_signature), 2)
}

test "a check that traps still takes its cycle" {
  image = assemble(then_halt(two_outputs))
  var core = Core(image)
  core.disturb(:skip)
  expect core.run(100) == [] and core.cycles == 2 and core.check_cycles == 1
}

test "an output whose check is skipped has no effect" {
  expect disturbed(2, [:skip]) == ([], :trapped(:unchecked), 3)
}

test "a passed check doesn't clear another output, or its own twice" {
  expect disturbed(3, [:jump(5)]) == ([], :trapped(:unchecked), 5)
  expect disturbed(4, [:jump(3)]) == ([14], :trapped(:unchecked), 3)
}

test "a stray jump can't end the program early" {
  expect disturbed(0, [:jump(7)]) == ([], :trapped(:unchecked), 7)
  expect disturbed(0, [:jump(6)]) == ([], :trapped(:wrong_signature), 6)
}

test "leaving the program traps" {
  expect disturbed(7, [:skip]) == ([14, 0], :trapped(:outside_program), 8)
  expect disturbed(1, [:jump(0xffff)]) == ([], :trapped(:outside_program), 0xffff)
}

test "faults that leave the counter where it was do nothing" {
  expect disturbed(3, [:jump(3)]) == ([14, 0], :halted, 7)
  expect disturbed(0, [:jump(0xffff), :skip]) == ([14, 0], :halted, 7)
  expect disturbed(8, [:skip]) == ([14, 0], :halted, 7)
}
