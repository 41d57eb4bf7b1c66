// Assembling with a deadline.

import arrive {
  Block, Bound, Checks, Detection, Exit, Experiment, Glitch, Operation, ProgramError, assemble,
}
import random
import ../demo/relay
import ./helpers/glitches { every_glitch, expect_none_astray_past, jump_at, skip_at }
import ./helpers/plain_routes { expect_just_enough_checks }
import ./helpers/programs { adds, block_for_each, opcodes, size_and_checks, summing, then_halt }
import ./helpers/samples { Shape, quiet_sample, reached_blocks, sample }

test "README.md's example meets its deadline" {
  expect assemble(summing, checks: :loops, deadline: 3).latency_bound()
    == :bounded(Bound { cycles: 3, route: [0, 1, 2] })
}

test "a deadline that's met already leaves the relay's image as it is" {
  image = assemble(relay.program, deadline: each(12, 13, Int.max_value()))
  expect image.listing() == assemble(relay.program).listing()
}

test "one more check gives the relay a bound of 7" {
  image = assemble(relay.program, deadline: 7)
  cost = Experiment(image, relay.readings(100), max_cycles: 10_000).cost
  expect (cost.instructions, cost.checks, cost.check_cycles, cost.cycles) == (24, 5, 209, 1346)
  expect image.latency_bound() is :bounded(Bound { cycles: 7, .. })
}

test "the relay catches every glitch within each deadline" {
  set_time_limit(120s)
  deadline = each(2..=13)
  image = assemble(relay.program, each(Checks.all), deadline)
  experiment = Experiment(image, relay.readings(100), max_cycles: 10_000)
  expect experiment.outputs == [1, 0]
  expect_none_astray_past(deadline, experiment, every_glitch(experiment))
}

test "ten adds need three more checks for a deadline of 4, in one block or in many" {
  expect size_and_checks(assemble(then_halt(adds(10)), deadline: 4)) == (15, 4)
  expect size_and_checks(assemble(block_for_each(adds(10)), deadline: 4)) == (15, 4)
}

test "marked checks stay, and count toward the deadline" {
  body = adds(1) + [Operation.check] + adds(1) + [Operation.check] + adds(8)
  expect size_and_checks(assemble(then_halt(body), deadline: 4)) == (16, 5)
}

test "an output ends a route, so it needs no check after it" {
  image = assemble(then_halt([:output(:r1), :add_constant(:r1, 1)]), deadline: 2)
  expect opcodes(image) == "check output add_constant check halt"
  expect image.latency_bound() == :bounded(Bound { cycles: 2, route: [2, 3] })
}

test "a check can go between a branch and the jump after it" {
  program = [Block { name: "spin", exit: :branch(:equal(:r1, :r2), "spin", "spin") }]
  expect opcodes(assemble(program, :outputs, deadline: 2)) == "check branch_equal check jump"
}

// The fewest checks aren't promised here, but a careless choice costs one for each branch.
test "a long loop of branches needs few checks, whichever arms are the slower" {
  (taken, other) = each((5, 1), (1, 5))
  var program = List<Block>()
  for at in 0..20 {
    next = "b{(at + 1) % 20}"
    program += [
      Block { name: "b{at}", body: adds(2), exit: :branch(:equal(:r1, :r2), "t{at}", "o{at}") },
      Block { name: "t{at}", body: adds(taken), exit: :jump(next) },
      Block { name: "o{at}", body: adds(other), exit: :jump(next) },
    ]
  }

  // Both of the last arms close the loop, so each gets a check, as it would from `:loops`.
  expect assemble(program, :outputs, deadline: 1000).check_count() == 2

  // Halving the loop takes up to three more, in one branch's slower arm and in both of the next's.
  expect assemble(program, :outputs, deadline: 100).check_count() <= 5
}

test "a deadline below 2 is refused, even where it would be met" {
  deadline = each(1, 0, -1, Int.min_value())
  expect assemble(then_halt([]), each(Checks.all), deadline) fails :deadline_too_short(deadline)
  expect assemble([], deadline: deadline) fails :deadline_too_short(deadline)
  expect "{ProgramError.deadline_too_short(1)}"
    == "a deadline of 1 is too short, since 2 cycles is the least"
}

test "any program meets its deadline by added checks alone, and needs each of them" (seed: u64) {
  set_time_limit(120s)
  shape = each(Shape.all)
  var rng = random.stream(seed, 3)
  for drawn in [sample(seed, shape), quiet_sample(seed, shape)] {
    deadline = 2 + rng.below(if rng.chance(0.5) { 8 } else { 80 })
    for checks in Checks.all { expect_just_enough_checks(drawn.program, checks, deadline) }
  }
}

// Where loops overlap and have no checks, one that's added for a loop or for the deadline could
// easily make another needless.
test "so does each program of three blocks that only branch and add" {
  set_time_limit(120s)
  program = List.filled_by(3, at => Block {
    name: "b{at}",
    body: adds(each(0, 2)),
    exit: :branch(:equal(:r1, :r2), "b{each(0..3)}", "b{each(0..3)}"),
  })

  for deadline in 2..=12 {
    expect_just_enough_checks(reached_blocks(program), :outputs, deadline)
  }
}

test "a program that meets its deadline already gets the same image" (seed: u64, checks: Checks) {
  program = sample(seed, each(Shape.all)).program
  image = assemble(program, checks)
  :bounded(bound) = image.latency_bound() else return
  expect assemble(program, checks, max(bound.cycles, 2)).listing() == image.listing()
}

test "a straight line gets the fewest checks, however it's cut up" (seed: u64, checks: Checks) {
  var rng = random.new(seed), program = List<Block>()
  count = 1 + rng.below(12)
  for at in 0..count {
    body = List.filled_by(rng.below(12), _ => match rng.below(20) {
      0 => Operation.check
      1 => Operation.output(:r1)
      else => Operation.add_constant(:r1, 1)
    })

    exit: Exit = if at == count - 1 { :halt } else { :jump("b{at + 1}") }
    program.push(Block { name: "b{at}", body, exit })
  }

  // Each run of adds has to be split into parts that leave a cycle for the check.
  rng.shuffle(edit program[1..])
  image = assemble(program, checks)
  runs = image.code.split_where(instruction => instruction.opcode != :add_constant)
  for deadline in 2..=20 {
    fewest = runs.sum(run => max(run.size.ceil_div(deadline - 1) - 1, 0))
    expect assemble(program, checks, deadline).check_count() == image.check_count() + fewest
  }
}

test "any program catches its glitches within its deadline" (seed: u64, checks: Checks) {
  drawn = quiet_sample(seed, each(Shape.all))
  deadline = each(2, 3, 7, 30)
  experiment = Experiment(assemble(drawn.program, checks, deadline), drawn.inputs, max_cycles: 500)
  glitches = experiment.every_skip() + experiment.random_jumps(200, seed: 1)
  expect_none_astray_past(deadline, experiment, glitches)
}

test "a burst can outlast the deadline, by skipping the check" {
  experiment = Experiment(assemble(relay.program, deadline: 7), relay.readings(100), 10_000)
  burst = [9, 15].map(cycle => skip_at(cycle))
  expect experiment.inject(burst[..1]).verdict is :caught(Detection { latency: 7, .. })
  expect experiment.inject(burst).verdict is :caught(Detection { latency: 12, .. })
}

test "any burst is missed, or ends within the deadline of its last glitch" (
  seed: u64,
  checks: Checks,
) {
  drawn = quiet_sample(seed, each(Shape.all))
  deadline = each(2, 3, 7, 30)
  experiment = Experiment(assemble(drawn.program, checks, deadline), drawn.inputs, max_cycles: 500)
  var rng = random.stream(seed, 6)
  for _ in 0..20 {
    // The first is a skip, so it has an effect if the core is still running.
    first = rng.below(experiment.cost.cycles)
    var burst: List<Glitch> = [skip_at(first)], last = first
    for _ in 0..1 + rng.below(4) {
      last += 1 + rng.below(deadline)
      address = rng.below(experiment.image.code.size)
      burst.push(if rng.chance(0.5) { skip_at(last) } else { jump_at(last, to: address) })
    }

    expect match experiment.inject(burst).verdict {
      :no_effect => false
      :missed(_) => true
      :caught(detection) => first + detection.latency <= last + deadline
      :cut_short(cutoff) => first + cutoff.cycles_astray <= last + deadline
    }
  }
}
