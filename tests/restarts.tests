// What a restart does to the core, and how it's assembled.

import arrive { Block, Bound, Checks, Core, Experiment, Operation, Register, assemble }
import ../demo/relay
import ./helpers/glitches { cut_short, skip_at }
import ./helpers/programs { summing, with_exit }
import ./helpers/samples { Shape, deadlines, sample }

const summing_again: List<Block> = with_exit(summing, "done", :restart)
const only_restarts: List<Block> = [Block { name: "start", exit: :restart }]

fn under_each_policy(program: [Block], inputs: [u32]) -> Experiment {
  Experiment(assemble(program, each(Checks.all)), inputs, max_cycles: 10_000)
}

// Stops just before the next restart, and returns whether there is one.
fn run_to_restart(edit core: Core) -> Bool {
  while core.state == :running and core.cycles < 500 {
    if core.image.code[core.pc].opcode == :restart { return true }
    _ = core.step()
  }

  false
}

test "the summing program starts afresh for each input" {
  experiment = under_each_policy(summing_again, [10, 3, 0, 4])
  expect experiment.outputs == [55, 6, 0, 10] and experiment.final_state == :out_of_input
}

test "a restart takes one cycle, and leaves a new core with the inputs that are unread" {
  image = assemble(summing_again, each(Checks.all))
  inputs: List<u32> = [10, 3]
  var core = Core(image, inputs)
  expect run_to_restart(edit core)

  before = copy core
  expect core.step() is none and core.cycles == before.cycles + 1
  expect (core.check_cycles, core.checks_passed) == (before.check_cycles, before.checks_passed)
  expect core.state == :running and core.unread_inputs == [3]

  fresh = Core(image)
  expect core.pc == fresh.pc and core.signature == fresh.signature and core.passed_check is none
  expect core.registers == fresh.registers and core.memory == fresh.memory
}

test "a relay that restarts forgets the fault, and one that jumps back doesn't" {
  readings = List.filled(4, u32(400)) + List.filled(3, u32(2500)) + List.filled(20, u32(400))
  restarting = under_each_policy(with_exit(relay.program, "trip", :restart), readings)
  expect restarting.outputs == [1, 0, 1] and restarting.final_state == :out_of_input

  jumping = under_each_policy(with_exit(relay.program, "trip", :jump("close")), readings)
  expect jumping.outputs == [1, 0, 1, 0, 1, 0, 1, 0, 1]
}

test "a restart zeroes the first and the last word of data" {
  body: List<Operation> = [
    :load(:r1, :r0, 0),
    :load(:r2, :r0, 255),
    :add(:r1, :r2),
    :output(:r1),
    :input(:r3),
    :store(:r3, :r0, 0),
    :store(:r3, :r0, 255),
  ]

  program = [Block { name: "start", body, exit: :restart }]
  expect under_each_policy(program, [7, 9]).outputs == [0, 0, 0]
}

test "a restart zeroes every register" {
  body = Register.all.map(register => Operation.output(register))
    + Register.all.map(register => Operation.input(register))
  program = [Block { name: "start", body, exit: :restart }]
  inputs = List.filled_by(16, index => u32(index + 1))
  expect under_each_policy(program, inputs).outputs == List.filled(32, u32(0))
}

test "more than one block may restart" {
  program = [
    Block { name: "start", body: [:input(:r1)], exit: :branch(:equal(:r1, :r0), "zero", "other") },
    Block { name: "zero", body: [:add_constant(:r2, 5), :output(:r2)], exit: :restart },
    Block { name: "other", body: [:add(:r2, :r1), :output(:r2)], exit: :restart },
  ]

  expect under_each_policy(program, [0, 3, 3, 0]).outputs == [5, 3, 3, 5]
}

test "a program that only restarts runs for all of `max_cycles`" {
  experiment = under_each_policy(only_restarts, [])
  expect experiment.outputs == [] and experiment.final_state == :running
  expect experiment.cost.cycles == 10_000
}

test "after a restart, any program runs as it would from power-on" (seed: u64, checks: Checks) {
  drawn = sample(seed, each(Shape.all))
  image = assemble(drawn.program, checks, each(deadlines))
  var core = Core(image, drawn.inputs)
  while run_to_restart(edit core) {
    _ = core.step()
    var restarted = copy core, fresh = Core(image, core.unread_inputs)
    expect restarted.run(100) == fresh.run(100) and restarted.state == fresh.state
    expect restarted.registers == fresh.registers and restarted.memory == fresh.memory
    expect restarted.cycles == core.cycles + fresh.cycles
  }
}

test "the listing shows a restart with its correction" {
  image = assemble(only_restarts, :outputs)
  expect image.listing() == "    0  00000000  restart, correct by 017e0c76\n"
  expect image.correction_count() == 1
}

test "a restart closes a loop, and gets just the check that any other loop would" {
  expect assemble(only_restarts, :outputs).latency_bound() == :unbounded(0)

  (checks, deadline): (Checks, Int?) =
    each((:loops, none), (:blocks, none), (:instructions, none), (:outputs, 2))
  image = assemble(only_restarts, checks, deadline)
  expect image.code.map(instruction => instruction.opcode) == [:check, :restart]
  expect image.latency_bound() == :bounded(Bound { cycles: 2, route: [1, 0] })
}

test "no number of restarts puts a stray core back on course" {
  program = [Block { name: "start", body: [:set(:r1, 1)], exit: :restart }]
  experiment = Experiment(assemble(program, :outputs), [], max_cycles: 1000)
  expect experiment.inject([skip_at(0)]).verdict == cut_short(:max_cycles, 1000)

  var core = Core(experiment.image)
  core.disturb(:skip)
  while run_to_restart(edit core) {
    _ = core.step()
    expect core.signature != experiment.image.signatures[0]
  }
}
