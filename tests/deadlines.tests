// That a deadline is met, by adding checks that are all needed.

import arrive { Block, Bound, Checks, Exit, Experiment, Operation, assemble }
import random
import ../demo/relay
import ./helpers/plain_routes { expect_just_enough_checks }
import ./helpers/programs { adds, block_for_each, opcodes, size_and_checks, summing, then_halt }
import ./helpers/samples { Shape, quiet_sample, reached_blocks, sample }

test "README.md's example meets its deadline" {
  expect assemble(summing, checks: :loops, deadline: 3).latency_bound()
    == :bounded(Bound { cycles: 3, route: [0, 1, 2] })
}

test "a deadline that's met already leaves the relay's image as it is" {
  image = assemble(relay.program, deadline: each(12, 13, Int.max_value()))
  expect image.listing() == assemble(relay.program).listing()
}

test "one more check gives the relay a bound of 7" {
  image = assemble(relay.program, deadline: 7)
  cost = Experiment(image, relay.readings(100), max_cycles: 10_000).cost
  expect (cost.instructions, cost.checks, cost.check_cycles, cost.cycles) == (24, 5, 209, 1346)
  expect image.latency_bound() is :bounded(Bound { cycles: 7, .. })
}

test "ten adds need three more checks for a deadline of 4, in one block or in many" {
  expect size_and_checks(assemble(then_halt(adds(10)), deadline: 4)) == (15, 4)
  expect size_and_checks(assemble(block_for_each(adds(10)), deadline: 4)) == (15, 4)
}

test "marked checks stay, and count toward the deadline" {
  body = adds(1) + [Operation.check] + adds(1) + [Operation.check] + adds(8)
  expect size_and_checks(assemble(then_halt(body), deadline: 4)) == (16, 5)
}

test "an output ends a route, so it needs no check after it" {
  image = assemble(then_halt([:output(:r1), :add_constant(:r1, 1)]), deadline: 2)
  expect opcodes(image) == "check output add_constant check halt"
  expect image.latency_bound() == :bounded(Bound { cycles: 2, route: [2, 3] })
}

test "a check can go between a branch and the jump after it" {
  program = [Block { name: "spin", exit: :branch(:equal(:r1, :r2), "spin", "spin") }]
  expect opcodes(assemble(program, :outputs, deadline: 2)) == "check branch_equal check jump"
}

test "any program meets its deadline by added checks alone, and needs each of them" (seed: u64) {
  set_time_limit(120s)
  shape = each(Shape.all)
  var rng = random.stream(seed, 3)
  for drawn in [sample(seed, shape), quiet_sample(seed, shape)] {
    deadline = 2 + rng.below(if rng.chance(0.5) { 8 } else { 80 })
    for checks in Checks.all { expect_just_enough_checks(drawn.program, checks, deadline) }
  }
}

// Where loops overlap and have no checks, one that's added for a loop or for the deadline could
// easily make another needless.
test "every program of three branching blocks meets its deadline, and needs each added check" {
  set_time_limit(120s)
  program = List.filled_by(3, at => Block {
    name: "b{at}",
    body: adds(each(0, 2)),
    exit: :branch(:equal(:r1, :r2), "b{each(0..3)}", "b{each(0..3)}"),
  })

  for deadline in 2..=12 {
    expect_just_enough_checks(reached_blocks(program), :outputs, deadline)
  }
}

test "a program that meets its deadline already gets the same image" (seed: u64, checks: Checks) {
  program = sample(seed, each(Shape.all)).program
  image = assemble(program, checks)
  :bounded(bound) = image.latency_bound() else return
  expect assemble(program, checks, max(bound.cycles, 2)).listing() == image.listing()
}

test "a straight line gets the fewest checks, however it's cut up" (seed: u64, checks: Checks) {
  var rng = random.new(seed), program = List<Block>()
  count = 1 + rng.below(12)
  for at in 0..count {
    body = List.filled_by(rng.below(12), _ => match rng.below(20) {
      0 => Operation.check
      1 => Operation.output(:r1)
      else => Operation.add_constant(:r1, 1)
    })

    exit: Exit = if at == count - 1 { :halt } else { :jump("b{at + 1}") }
    program.push(Block { name: "b{at}", body, exit })
  }

  // Each run of adds has to be split into parts that leave a cycle for the check.
  rng.shuffle(edit program[1..])
  image = assemble(program, checks)
  runs = image.code.split_where(instruction => instruction.opcode != :add_constant)
  for deadline in 2..=20 {
    fewest = runs.sum(run => max(run.size.ceil_div(deadline - 1) - 1, 0))
    expect assemble(program, checks, deadline).check_count() == image.check_count() + fewest
  }
}
