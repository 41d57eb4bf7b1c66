// Which of the two plans a deadline's checks follow, in programs with joins and loops.

import arrive { Block, Checks, Exit, Experiment, Image, Operation, Register, assemble }
import random { Rng }
import ./helpers/plain_routes { expect_just_enough_checks }
import ./helpers/programs {
  adds, opcodes, ordinary_switch, size_and_checks, starting_with, summing, with_exit,
}

// Each case has a marked check, and they all join in a block that has five adds and an output.
fn checked_switch(name: Str, cases: Size, exit: Exit) -> List<Block> {
  join = "{name} join"
  var program = List<Block>()
  for at in 0..cases {
    next = if at + 1 == cases { join } else { "{name} test {at + 1}" }
    program += [
      Block {
        name: "{name} test {at}",
        body: [:check, :set(:r2, u32(at))],
        exit: :branch(:equal(:r4, :r2), "{name} action {at}", next),
      },
      Block { name: "{name} action {at}", body: [:set(:r3, u32(at))], exit: :jump(join) },
    ]
  }

  program + [Block { name: join, body: adds(5) + [Operation.output(:r3)], exit }]
}

fn codes(count: Size) -> List<u32> { List.filled_by(count, code => u32(code)) }

test "one check at a switch's join serves all of its cases" {
  set_time_limit(120s)
  (cases, instructions) = each((1000, 5010), (12_000, 60_010))
  image = assemble(checked_switch("a", cases, :halt), deadline: each(6..=9))
  expect (image.code.size, image.check_count()) == (instructions, cases + 3)
}

test "a switch that's too large is refused with just one check counted at its join" {
  set_time_limit(120s)
  expect assemble(checked_switch("a", 14_000, :halt), deadline: 7) fails :too_large(70_010)
}

// Its join has five adds, and branches to itself or else to a block that outputs and halts.
fn switch_into_a_loop(cases: Size) -> List<Block> {
  checked_switch("a", cases, :halt).filter(block => block.name != "a join") + [
    Block { name: "a join", body: adds(5), exit: :branch(:equal(:r1, :r2), "a join", "done") },
    Block { name: "done", body: [:output(:r3)], exit: :halt },
  ]
}

test "one check in a loop takes the place of ten outside it, but not of nine" {
  expect size_and_checks(assemble(switch_into_a_loop(8), deadline: 7)) == (60, 20)
  expect size_and_checks(assemble(switch_into_a_loop(9), deadline: 7)) == (57, 13)
}

test "two ways back to a loop's top make a join" {
  program = [
    Block { name: "a", body: adds(2), exit: :jump("b") },
    Block { name: "b", body: adds(1), exit: :branch(:equal(:r1, :r2), "b", "b") },
  ]

  expect opcodes(assemble(program, deadline: 3))
    == "add_constant add_constant check add_constant check branch_equal jump"
}

test "one way into a loop and one way back don't make a join" {
  program = [
    Block { name: "a", body: adds(1), exit: :jump("b") },
    Block { name: "b", body: adds(2), exit: :branch(:equal(:r1, :r2), "a", "b") },
  ]

  expect opcodes(assemble(program, deadline: 4))
    == "check add_constant add_constant add_constant check branch_equal check jump"
}

test "the first plan is taken if the two tie" {
  program = [Block { name: "a", body: adds(1), exit: :branch(:equal(:r1, :r2), "a", "a") }]
  expect opcodes(assemble(program, deadline: 3)) == "add_constant check branch_equal check jump"
}

test "ten switches in a row need one check each" {
  var program = List<Block>()
  for at in 0..10 {
    program += checked_switch("{at}", 100, if at == 9 { :halt } else { :jump("{at + 1} test 0") })
  }

  expect assemble(program, deadline: each(6..=9)).code.size == 5082
}

test "an ordinary switch needs one check among its tests, and one at its join" {
  program = starting_with(ordinary_switch(codes(16)), "done", adds(20))
  expect assemble(program, deadline: each(21..=29)).check_count() <= 4
}

// The fewest checks aren't promised here, but a careless choice costs one for each branch.
test "a long loop of branches needs few checks, whichever arms are the slower" {
  (taken, other) = each((5, 1), (1, 5))
  var program = List<Block>()
  for at in 0..20 {
    next = "b{(at + 1) % 20}"
    program += [
      Block { name: "b{at}", body: adds(2), exit: :branch(:equal(:r1, :r2), "t{at}", "o{at}") },
      Block { name: "t{at}", body: adds(taken), exit: :jump(next) },
      Block { name: "o{at}", body: adds(other), exit: :jump(next) },
    ]
  }

  // Both of the last arms close the loop, so each gets a check, as it would from `:loops`.
  expect assemble(program, :outputs, deadline: 1000).check_count() == 2

  // Halving the loop takes up to three more, in one branch's slower arm and in both of the next's.
  expect assemble(program, :outputs, deadline: 100).check_count() <= 5
}

// Its arms have any lengths, and it goes on to the next switch after its join.
fn any_switch(edit rng: Rng, number: Int, exit: Exit) -> List<Block> {
  var program = checked_switch("{number}", 2 + rng.below(30), exit)
  is_marked = rng.chance(0.5)
  for edit block in program {
    if not is_marked {
      block.body.retain(operation => operation is not :check | :output(_))
    }

    block.body = adds(rng.below(if block.name.ends_with("join") { 30 } else { 4 })) + block.body
  }

  program
}

test "no row of switches gets more checks than it would with one marked at each join" (
  seed: u64,
  checks: Checks,
) {
  set_time_limit(120s)
  var rng = random.new(seed), program = List<Block>()
  count = 1 + rng.below(3)
  end: Exit = if checks != :outputs and rng.chance(0.5) { :restart } else { :halt }
  for at in 0..count {
    program += any_switch(
      edit rng,
      at,
      if at + 1 == count { end } else { :jump("{at + 1} test 0") },
    )
  }

  var by_hand = copy program
  for at in 0..count { by_hand = starting_with(by_hand, "{at} join", [:check]) }
  for deadline in 2..=45 {
    expect assemble(program, checks, deadline).check_count()
      <= assemble(by_hand, checks, deadline).check_count()
  }
}

test "a deadline's check goes after the summing program's loop, and not in it" {
  (exit, cycles): (Exit, Int) = each((:halt, 5017), (:restart, 5018))
  program = with_exit(starting_with(summing, "done", adds(10)), "done", exit)
  cost = Experiment(assemble(program, deadline: each(11, 12)), [1000], max_cycles: 10_000).cost
  expect (cost.check_cycles, cost.cycles) == (1003, cycles)
}

// Loops one inside the next. The one at `measured` counts to the input, and the others to three.
// Each may be tested at its top or its bottom, and by either arm of a branch.
fn any_nest(edit rng: Rng, depth: Size, measured: Int, exit: Exit) -> List<Block> {
  var program: List<Block> = [
    Block { name: "start", body: [:input(:r2), :set(:r0, 3)], exit: :jump("enter 0") },
  ]

  for level in 0..depth {
    counter = Register.all[3 + level]
    limit: Register = if level == measured { :r2 } else { :r0 }
    (top, test, inside, after) = ("top {level}", "test {level}", "inside {level}", "after {level}")
    is_tested_first = rng.chance(0.5)
    decision: Exit = if rng.chance(0.5) {
      :branch(:equal(counter, limit), after, top)
    } else {
      :branch(:less(counter, limit), top, after)
    }

    program += [
      Block {
        name: "enter {level}",
        body: [:set(counter, 0)],
        exit: :jump(if is_tested_first { test } else { top }),
      },
      Block { name: test, exit: decision },
      Block {
        name: top,
        body: [:add_constant(counter, 1)],
        exit: :jump(if level + 1 == depth { inside } else { "enter {level + 1}" }),
      },
      Block { name: inside, exit: :jump(test) },
      Block { name: after, exit: if level == 0 { exit } else { :jump("inside {level - 1}") } },
    ]
  }

  program
}

fn checks_for_one_more_trip(image: Image) -> Int {
  Experiment(image, [3], max_cycles: 10_000).cost.check_cycles
    - Experiment(image, [2], max_cycles: 10_000).cost.check_cycles
}

test "no check goes in a loop if as few would do with one marked at its exit" (seed: u64) {
  set_time_limit(120s)
  var rng = random.new(seed)
  depth = 1 + rng.below(3)
  measured = rng.below(depth)
  after = "after {measured}"
  nest = any_nest(edit rng, depth, measured, each(:halt, :restart, :jump("start")))
  program = starting_with(nest, after, adds(10 + rng.below(60)))
  by_hand = starting_with(program, after, [:check])

  // With these deadlines, only the long run of adds calls for checks.
  :bounded(bound) = assemble(nest).latency_bound() else panic("each loop has a check")
  for deadline in bound.cycles + 1..=80 {
    (chosen, marked) = (assemble(program, :loops, deadline), assemble(by_hand, :loops, deadline))
    if marked.check_count() <= chosen.check_count() {
      expect checks_for_one_more_trip(chosen) <= checks_for_one_more_trip(marked)
    }
  }
}

// The second plan seldom wins in other random programs.
test "switches and nests meet their deadlines, and need each added check" (seed: u64) {
  set_time_limit(120s)
  var rng = random.new(seed)
  depth = 1 + rng.below(3)
  nest = any_nest(edit rng, depth, 0, :jump("0 test 0"))
  program = starting_with(nest, "after {rng.below(depth)}", adds(rng.below(30)))
    + any_switch(edit rng, 0, if rng.chance(0.5) { :halt } else { :restart })
  deadline = 2 + rng.below(30)
  for checks in Checks.all { expect_just_enough_checks(program, checks, deadline) }
}
