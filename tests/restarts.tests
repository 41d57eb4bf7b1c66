// Programs that restart themselves.

import arrive { Block, Checks, Core, Experiment, Image, Operation, Register, assemble }
import ../demo/relay
import ./programs { summing, with_exit }

const summing_again: List<Block> = with_exit(summing, "done", :restart)
const only_restarts: List<Block> = [Block { name: "start", exit: :restart }]

fn under_each_policy(program: [Block], inputs: [u32]) -> Experiment {
  Experiment(assemble(program, each(Checks.all)), inputs, max_cycles: 10_000)
}

fn is_about_to_restart(core: Core) -> Bool {
  core.state == :running and core.image.code[core.pc].opcode == :restart
}

test "the summing program starts afresh for each input" {
  experiment = under_each_policy(summing_again, [10, 3, 0, 4])
  expect experiment.outputs == [55, 6, 0, 10] and experiment.final_state == :out_of_input
}

test "a restart takes one cycle, and leaves a new core with the inputs that are unread" {
  image = assemble(summing_again, each(Checks.all))
  inputs: List<u32> = [10, 3]
  var core = Core(image, inputs)
  while not is_about_to_restart(core) and core.cycles < 10_000 { _ = core.step() }

  before = copy core
  expect core.step() is none and core.cycles == before.cycles + 1
  expect (core.check_cycles, core.checks_passed) == (before.check_cycles, before.checks_passed)
  expect core.state == :running and core.unread_inputs == [3]

  fresh = Core(image)
  expect core.pc == fresh.pc and core.signature == fresh.signature and core.passed_check is none
  expect core.registers == fresh.registers and core.memory == fresh.memory
}

test "a relay that restarts forgets the fault, and one that jumps back doesn't" {
  readings = List.filled(4, u32(400)) + List.filled(3, u32(2500)) + List.filled(20, u32(400))
  restarting = under_each_policy(with_exit(relay.program, "trip", :restart), readings)
  expect restarting.outputs == [1, 0, 1] and restarting.final_state == :out_of_input

  jumping = under_each_policy(with_exit(relay.program, "trip", :jump("close")), readings)
  expect jumping.outputs == [1, 0, 1, 0, 1, 0, 1, 0, 1]
}

test "a restart zeroes the first and the last word of data" {
  body: List<Operation> = [
    :load(:r1, :r0, 0),
    :load(:r2, :r0, 255),
    :add(:r1, :r2),
    :output(:r1),
    :input(:r3),
    :store(:r3, :r0, 0),
    :store(:r3, :r0, 255),
  ]

  program = [Block { name: "start", body, exit: :restart }]
  expect under_each_policy(program, [7, 9]).outputs == [0, 0, 0]
}

test "a restart zeroes every register" {
  body = Register.all.map(register => Operation.output(register))
    + Register.all.map(register => Operation.input(register))
  program = [Block { name: "start", body, exit: :restart }]
  inputs = List.filled_by(16, index => u32(index + 1))
  expect under_each_policy(program, inputs).outputs == List.filled(32, u32(0))
}

test "more than one block may restart" {
  program = [
    Block { name: "start", body: [:input(:r1)], exit: :branch(:equal(:r1, :r0), "zero", "other") },
    Block { name: "zero", body: [:add_constant(:r2, 5), :output(:r2)], exit: :restart },
    Block { name: "other", body: [:add(:r2, :r1), :output(:r2)], exit: :restart },
  ]

  expect under_each_policy(program, [0, 3, 3, 0]).outputs == [5, 3, 3, 5]
}

test "a program that only restarts runs for all of `max_cycles`" {
  experiment = under_each_policy(only_restarts, [])
  expect experiment.outputs == [] and experiment.final_state == :running
  expect experiment.cost.cycles == 10_000
}
