// Assembling with a deadline.

import arrive { Block, Bound, Checks, Experiment, Glitch, Image, Operation, ProgramError, assemble }
import ../demo/relay
import ./bounds { expect_none_astray_past }
import ./programs { adds, then_halt }

fn opcodes(image: Image) -> Text { image.code.map(each_one => each_one.opcode.name).join(" ") }

fn size_and_checks(image: Image) -> (Int, Int) { (image.code.size, image.check_count()) }

fn block_for_each(body: [Operation]) -> List<Block> {
  blocks = List.filled_by(body.size, at => {
    Block { name: "b{at}", body: [body[at]], exit: :jump("b{at + 1}") }
  })

  blocks + [Block { name: "b{body.size}", exit: :halt }]
}

test "a deadline that's met already leaves the relay's image as it is" {
  image = assemble(relay.program, deadline: each(12, 13, Int.max_value()))
  expect image.listing() == assemble(relay.program).listing()
}

test "one more check gives the relay a bound of 7" {
  image = assemble(relay.program, deadline: 7)
  cost = Experiment(image, relay.readings(100), max_cycles: 10_000).cost
  expect (cost.instructions, cost.checks, cost.check_cycles, cost.cycles) == (24, 5, 209, 1346)
  expect image.latency_bound() is :bounded(Bound { cycles: 7, .. })
}

test "the relay catches every glitch within each deadline" {
  set_time_limit(120s)
  deadline = each(2..=13)
  image = assemble(relay.program, each(Checks.all), deadline)
  experiment = Experiment(image, relay.readings(100), max_cycles: 10_000)
  expect experiment.outputs == [1, 0]

  // Every address past the end is alike, so the first and the last stand for them all.
  skips = experiment.every_skip()
  addresses = List.filled_by(image.code.size + 1, at => u16(at)) + [u16.max_value()]
  jumps = addresses.flat_map(at => skips.map(skip => Glitch { ..skip, fault: :jump(at) }))
  expect_none_astray_past(deadline, experiment, skips + jumps)
}

test "ten adds need three more checks for a deadline of 4, in one block or in many" {
  expect size_and_checks(assemble(then_halt(adds(10)), deadline: 4)) == (15, 4)
  expect size_and_checks(assemble(block_for_each(adds(10)), deadline: 4)) == (15, 4)
}

test "marked checks stay, and count toward the deadline" {
  body = adds(1) + [Operation.check] + adds(1) + [Operation.check] + adds(8)
  expect size_and_checks(assemble(then_halt(body), deadline: 4)) == (16, 5)
}

test "an output ends a route, so it needs no check after it" {
  image = assemble(then_halt([:output(:r1), :add_constant(:r1, 1)]), deadline: 2)
  expect opcodes(image) == "check output add_constant check halt"
  expect image.latency_bound() == :bounded(Bound { cycles: 2, route: [2, 3] })
}

test "a check can go between a branch and the jump after it" {
  program = [Block { name: "spin", exit: :branch(:equal(:r1, :r2), "spin", "spin") }]
  expect opcodes(assemble(program, :outputs, deadline: 2)) == "check branch_equal check jump"
}

test "a deadline below 2 is refused, even where it would be met" {
  deadline = each(1, 0, -1, Int.min_value())
  expect assemble(then_halt([]), each(Checks.all), deadline) fails :deadline_too_short(deadline)
  expect assemble([], deadline: deadline) fails :deadline_too_short(deadline)
  expect "{ProgramError.deadline_too_short(1)}"
    == "a deadline of 1 is too short, since 2 cycles is the least"
}
