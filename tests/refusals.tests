// What `assemble` refuses, and in what order. The limit on size is tested in largest.tests.

import arrive { Block, Checks, Instruction, Operation, ProgramError, assemble }
import random
import ../demo/relay
import ./helpers/programs { adds, then_halt, with_exit }
import ./helpers/samples { Shape, deadlines, reached_blocks, rough_sample }

fn refusal(program: [Block], checks: Checks = :loops, deadline: Int? = none) -> Text? {
  _ = assemble(program, checks, deadline) catch e { return "{e}" }
  none
}

fn cut_off(name: Str) -> Text { "the block \"{name}\" can't be reached from the first" }

fn with_an_island(count: Size) -> List<Block> {
  island = [Block { name: "b", exit: :jump("a") }, Block { name: "a", exit: :jump("b") }]
  then_halt(adds(count)) + island
}

test "a relay that can't get to its trip is refused" {
  program = with_exit(relay.program, "decide", :branch(:less(:r6, :r7), "measure", "close"))
  expect refusal(program, each(Checks.all), each(deadlines)) == cut_off("trip")
}

test "blocks that only reach each other are refused, before the program's size is" {
  set_time_limit(120s)
  expect refusal(with_an_island(each(0, 70_000))) == cut_off("b")
}

test "a deadline below 2 is refused, even where it would be met" {
  deadline = each(1, 0, -1, Int.min_value())
  expect assemble(then_halt([]), each(Checks.all), deadline) fails :deadline_too_short(deadline)
  expect assemble([], deadline: deadline) fails :deadline_too_short(deadline)
  expect "{ProgramError.deadline_too_short(1)}"
    == "a deadline of 1 is too short, since 2 cycles is the least"
}

test "a mistake in the names or the deadline is refused before a block that can't be reached" {
  program = with_an_island(0)
  expect assemble(with_exit(program, "a", :jump("strat"))) fails :unknown_block("strat")
  expect assemble(program + [program[2]]) fails :duplicate_block("a")
  expect assemble(program, deadline: 1) fails :deadline_too_short(1)
}

test "both arms of a branch count as reached, whatever its condition" {
  program = [
    Block { name: "start", exit: :branch(:equal(:r0, :r0), "always", "never") },
    Block { name: "always", exit: :halt },
    Block { name: "never", exit: :halt },
  ]

  expect assemble(program).code.count(instruction => instruction.opcode == :halt) == 2
}

// The constant of each `set` that some legal route comes to.
fn constants_reached(code: [Instruction]) -> List<u32> {
  var seen = Set<Int>(), waiting: List<Int> = [0]
  while waiting.pop() is some(at) {
    if not seen.add(at) { continue }
    if code[at].opcode is not :halt | :jump | :restart { waiting.push(at + 1) }
    if code[at].opcode is :jump | :branch_equal | :branch_less { waiting.push(code[at].target) }
  }

  seen.keys().filter(at => code[at].opcode == :set).map(at => code[at].operand).sorted()
}

test "any program gets all of its blocks, or is refused for the first that it can't reach" (
  seed: u64,
  checks: Checks,
) {
  var rng = random.stream(seed, 4), rough = rough_sample(seed, each(Shape.all)).program
  rng.shuffle(edit rough[1..])
  reached = reached_blocks(rough)
  deadline = each(deadlines)
  expect refusal(rough, checks, deadline)
    == rough.first_where(block => not reached.has(block)).map(block => cut_off(block.name))

  // Each block sets its own number, so that it can be found in the image.
  numbered = List.filled_by(reached.size, at => {
    Block { ..reached[at], body: [Operation.set(:r1, u32(at))] }
  })

  expect constants_reached(assemble(numbered, checks, deadline).code)
    == List.filled_by(reached.size, at => u32(at))
}
