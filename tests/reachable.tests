// Programs with a block that can't be reached from the first.

import arrive { Block, Checks, assemble }
import ../demo/relay
import ./programs { adds, deadlines, with_exit }

fn refusal(program: [Block], checks: Checks = :loops, deadline: Int? = none) -> Text? {
  _ = assemble(program, checks, deadline) catch e { return "{e}" }
  none
}

fn cut_off(name: Str) -> Text { "the block \"{name}\" can't be reached from the first" }

fn with_an_island(count: Size) -> List<Block> {
  [
    Block { name: "start", body: adds(count), exit: :halt },
    Block { name: "b", exit: :jump("a") },
    Block { name: "a", exit: :jump("b") },
  ]
}

test "a relay that can't get to its trip is refused" {
  program = with_exit(relay.program, "decide", :branch(:less(:r6, :r7), "measure", "close"))
  expect refusal(program, each(Checks.all), each(deadlines)) == cut_off("trip")
}

test "blocks that only reach each other are refused, before the program's size is" {
  set_time_limit(120s)
  expect refusal(with_an_island(each(0, 70_000))) == cut_off("b")
}

test "the other refusals come first" {
  program = with_an_island(0)
  expect assemble(with_exit(program, "a", :jump("strat"))) fails :unknown_block("strat")
  expect assemble(program + [program[2]]) fails :duplicate_block("a")
  expect assemble(program, deadline: 1) fails :deadline_too_short(1)
}

test "both arms of a branch count as reached, whatever its condition" {
  program = [
    Block { name: "start", exit: :branch(:equal(:r0, :r0), "always", "never") },
    Block { name: "always", exit: :halt },
    Block { name: "never", exit: :halt },
  ]

  expect assemble(program).code.count(instruction => instruction.opcode == :halt) == 2
}
