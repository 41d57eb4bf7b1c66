// Where a deadline's checks go, in programs with joins and loops.

import arrive { Block, Exit, Operation, assemble }
import ./programs { adds, ordinary_switch, starting_with }

// Each case has a marked check, and they all join in a block that has five adds and an output.
fn checked_switch(name: Str, cases: Size, exit: Exit) -> List<Block> {
  join = "{name} join"
  var program = List<Block>()
  for at in 0..cases {
    next = if at + 1 == cases { join } else { "{name} test {at + 1}" }
    program += [
      Block {
        name: "{name} test {at}",
        body: [:check, :set(:r2, u32(at))],
        exit: :branch(:equal(:r4, :r2), "{name} action {at}", next),
      },
      Block { name: "{name} action {at}", body: [:set(:r3, u32(at))], exit: :jump(join) },
    ]
  }

  program + [Block { name: join, body: adds(5) + [Operation.output(:r3)], exit }]
}

fn codes(count: Size) -> List<u32> { List.filled_by(count, code => u32(code)) }

test "one check at a switch's join serves all of its cases" {
  set_time_limit(120s)
  (cases, instructions) = each((1000, 5010), (12_000, 60_010))
  image = assemble(checked_switch("a", cases, :halt), deadline: each(6..=9))
  expect (image.code.size, image.check_count()) == (instructions, cases + 3)
}

test "ten switches in a row need one check each" {
  var program = List<Block>()
  for at in 0..10 {
    program += checked_switch("{at}", 100, if at == 9 { :halt } else { :jump("{at + 1} test 0") })
  }

  expect assemble(program, deadline: each(6..=9)).code.size == 5082
}

test "an ordinary switch needs one check among its tests, and one at its join" {
  program = starting_with(ordinary_switch(codes(16)), "done", adds(20))
  expect assemble(program, deadline: each(21..=29)).check_count() <= 4
}
