import ../arrive { Block, Checks, Operation, assemble }

fn straight(body: [Operation]) -> Image { assemble([Block { name: "start", body, exit: :halt }]) }

fn result_of(operation: Operation, left: u32, right: u32) -> u32 {
  image = straight([:input(:r1), :input(:r15), operation, :output(:r1)])
  inputs = [left, right]
  var core = Core(image, inputs)
  core.run(100)[0]
}

test "arithmetic is unsigned, and wraps" {
  expect result_of(:set(:r1, 0xdead_beef), 1, 2) == 0xdead_beef
  expect result_of(:move(:r1, :r15), 1, 2) == 2
  expect result_of(:add_constant(:r1, 0xffff_ffff), 5, 0) == 4
  expect result_of(:add(:r1, :r15), 0xffff_ffff, 3) == 2
  expect result_of(:subtract(:r1, :r15), 2, 3) == 0xffff_ffff
  expect result_of(:multiply(:r1, :r15), 0x8000_0003, 2) == 6
  expect result_of(:bit_and(:r1, :r15), 12, 10) == 8
  expect result_of(:bit_or(:r1, :r15), 12, 10) == 14
  expect result_of(:bit_xor(:r1, :r15), 12, 10) == 6
  expect result_of(:shift_left(:r1, :r15), 0x8000_0001, 33) == 2
  expect result_of(:shift_right(:r1, :r15), 0x8000_0000, 63) == 1
}

test "the last word of memory can be used, and the next one traps" {
  outside = each(Operation.load(:r3, :r2, 6), Operation.store(:r3, :r2, 6))
  image =
    straight([:set(:r2, 250), :store(:r2, :r2, 5), :load(:r3, :r0, 255), :output(:r3), outside])
  var core = Core(image)
  expect core.run(100) == [250]
  expect core.state == :trapped(:outside_memory) and core.pc == 5
}

test "a run can be paused, and a halted core does nothing" {
  image = straight([:set(:r1, 7), :output(:r1)])
  var core = Core(image)
  expect core.run(2) == [] and core.state == :running
  expect core.step() == 7
  expect core.run(100) == [] and core.state == :halted
  expect core.step() is none and core.cycles == 5 and core.check_cycles == 2
}

test "the core stops when its input runs out" {
  image = assemble(
    [Block { name: "echo", body: [:input(:r1), :output(:r1)], exit: :jump("echo") }],
    each(Checks.all),
  )
  inputs: List<u32> = [4, 5]
  var core = Core(image, inputs)
  expect core.run(100) == [4, 5] and core.state == :out_of_input
}
