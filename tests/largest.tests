// Programs that fill the memory, or nearly.

import arrive { Block, Bound, Checks, Experiment, Operation, assemble }
import random
import ./helpers/glitches { caught, skip_at }
import ./helpers/programs { adds, block_for_each, then_halt, with_exit }

test "a chain of blocks that fills the memory runs to its last address" {
  set_time_limit(120s)
  program = block_for_each(adds(65_534))
  experiment = Experiment(assemble(program), [], max_cycles: 200_000)
  expect experiment.final_state == :halted and experiment.cost.cycles == 65_536

  // Skipping the halt wraps the counter round, and the whole program runs again before its check.
  trial = experiment.inject([skip_at(65_535)])
  expect trial.verdict == caught(:wrong_signature, 65_535)
}

fn ring(count: Size) -> List<Block> {
  List.filled_by(count, index => Block {
    name: "b{index}",
    body: [:add_constant(:r1, 1)],
    exit: :jump("b{(index + 1) % count}"),
  })
}

test "a ring of any size has one check, which catches a skip" {
  set_time_limit(120s)
  count = each(1, 9, 300, 65_534)
  experiment = Experiment(assemble(ring(count), :loops), [], max_cycles: 200_000)
  expect experiment.final_state == :running and experiment.cost.checks == 1

  // Skipping the check itself is the slowest to catch, since that takes another whole trip.
  expect experiment.inject_each([skip_at(0), skip_at(count)])
    == [caught(:wrong_signature, count), caught(:wrong_signature, count + 2)]
}

// A check folds the signature into itself, so a long run of them could fall into a cycle.
test "a memory that's full of checks can be signed" {
  set_time_limit(120s)
  program = then_halt(List.filled(65_535, Operation.check))
  experiment = Experiment(assemble(program), [], max_cycles: 200_000)
  expect experiment.final_state == :halted and experiment.cost.check_cycles == 65_535
}

test "a straight line that fills the memory is bounded by its whole length" {
  set_time_limit(120s)
  expect assemble(then_halt(adds(65_534))).latency_bound()
    == :bounded(Bound { cycles: 65_535, route: List.filled_by(65_535, at => u16(at)) })
}

test "a ring that fills the memory has a bound just when it has a check" {
  set_time_limit(120s)
  expect assemble(ring(65_535), :outputs).latency_bound() == :unbounded(0)
  expect assemble(ring(65_534), :loops).latency_bound()
    == :bounded(Bound { cycles: 65_536, route: List.filled_by(65_536, at => u16.wrap(at - 1)) })
}

test "a program is too large if its deadline's checks don't fit, and its size includes them" {
  set_time_limit(120s)
  full = then_halt(adds(65_534))
  expect assemble(full, deadline: 65_535).code == assemble(full).code
  expect assemble(full, deadline: 65_534) fails :too_large(65_537)
  expect assemble(full, deadline: 2) fails :too_large(131_069)
  expect assemble(ring(70_000), :outputs, deadline: 2) fails :too_large(140_002)
}

test "a deadline's checks may fill the memory" {
  set_time_limit(120s)
  image = assemble(ring(32_767), :outputs, deadline: 2)
  expect image.code.size == 65_536 and image.latency_bound() is :bounded(Bound { cycles: 2, .. })
}

test "one long block that jumps to itself gets a check for each stretch of its deadline" {
  set_time_limit(120s)
  image = assemble([Block { name: "a", body: adds(60_000), exit: :jump("a") }], :outputs, 1000)
  expect (image.code.size, image.check_count()) == (60_062, 61)
  expect image.latency_bound() is :bounded(Bound { cycles: 1000, .. })
}

test "a tangle of loops that takes most of the memory meets short and long deadlines" {
  set_time_limit(120s)
  var rng = random.new(1)
  count = 30_000
  program = List.filled_by(count, index => Block {
    name: "b{index}",
    exit: :branch(:equal(:r1, :r2), "b{rng.below(count)}", "b{(index + 1) % count}"),
  })

  deadline = each(20, 1000, Int.max_value())
  image = assemble(program, each(Checks.outputs, Checks.loops), deadline)
  expect image.code.size > 50_000
  expect image.latency_bound() is :bounded(bound) and bound.cycles <= deadline
}

test "a nest of loops that takes most of the memory meets short and long deadlines" {
  set_time_limit(120s)
  depth = 15_000
  tops = List.filled_by(depth, level => Block {
    name: "top {level}",
    body: adds(1),
    exit: :jump(if level + 1 == depth { "end {level}" } else { "top {level + 1}" }),
  })

  ends = List.filled_by(depth, level => Block {
    name: "end {level}",
    exit: :branch(:equal(:r1, :r2), "top {level}", "end {level - 1}"),
  })

  program = tops + ends + [Block { name: "end -1", exit: :halt }]
  deadline = each(3, 1000)
  image = assemble(program, each(Checks.outputs, Checks.loops), deadline)
  expect image.latency_bound() is :bounded(bound) and bound.cycles <= deadline
}

test "a program that fills the memory may restart from its last address" {
  set_time_limit(120s)
  program = with_exit(then_halt(adds(65_533) + [Operation.output(:r9)]), "start", :restart)
  experiment = Experiment(assemble(program, :outputs), [], max_cycles: 200_000)
  expect experiment.cost.instructions == 65_536 and experiment.outputs == [65_533, 65_533, 65_533]
  expect assemble(program, :loops) fails :too_large(65_537)

  // Skipping the restart wraps the counter round to the start, with nothing zeroed.
  expect experiment.inject([skip_at(65_535)]).verdict == caught(:wrong_signature, 65_534)
}
