import ../tests/helpers/samples { Shape, sample }

const is_low: Condition = :less(:r1, :r2)

fn placed_exits(blocks: [Block]) -> List<Exit<u32>> { place(blocks).map(block => block.exit) }

test "a join comes after both of its arms, however the blocks are listed" {
  blocks = [
    Block { name: "start", exit: :branch(is_low, "low", "high") },
    Block { name: "join", exit: :halt },
    Block { name: "low", body: [:set(:r1, 1)], exit: :jump("join") },
    Block { name: "high", body: [:set(:r1, 2)], exit: :jump("join") },
  ]

  expect placed_exits(blocks) == [:branch(is_low, 2, 1), :jump(3), :jump(3), :halt]
  expect place(blocks)[1].body == [:set(:r1, 2)]
}

test "only the jump that closes a loop goes backward" {
  blocks = [
    Block { name: "start", exit: :jump("test") },
    Block { name: "body", exit: :jump("test") },
    Block { name: "test", exit: :branch(is_low, "done", "body") },
    Block { name: "done", exit: :halt },
  ]

  expect placed_exits(blocks) == [:jump(1), :branch(is_low, 3, 2), :jump(1), :halt]
}

fn targets_of(exit: Exit<u32>) -> List<u32> {
  match exit {
    :halt => []
    :restart => [0]
    :jump(to) => [to]
    :branch(_, taken, other) => [taken, other]
  }
}

// The blocks that `start` leads to without ever going backward.
fn reached_forward(exits: [Exit<u32>], start: Int) -> Set<Int> {
  var reached = Set.of([start])
  for at in start..exits.size {
    if not reached.has(at) { continue }
    for to in targets_of(exits[at]) {
      if to > at { reached.add(to) }
    }
  }

  reached
}

// `:loops` checks each exit that goes backward, so any other would cost a needless check.
test "in any program, an exit that goes backward closes a loop" (seed: u64) {
  exits = placed_exits(sample(seed, each(Shape.all)).program)
  expect reached_forward(exits, 0).size == exits.size
  for at, exit in exits {
    for to in targets_of(exit) {
      if to <= at { expect reached_forward(exits, to).has(at) }
    }
  }
}

test "a block that no route reaches is refused" {
  blocks = [Block { name: "start", exit: :halt }, Block { name: "spare", exit: :jump("start") }]
  expect place(blocks) fails :unreachable_block("spare")
}

test "a mistake in the names is refused, even where no route reaches it" {
  start = Block { name: "start", exit: :halt }
  expect place([]) fails :no_blocks
  expect place([start, start]) fails :duplicate_block("start")
  expect place([start, Block { name: "spare", exit: :jump("strat") }]) fails :unknown_block("strat")
}

test "a refusal says what's wrong" {
  expect "{ProgramError.no_blocks}" == "a program needs at least one block"
  expect "{ProgramError.duplicate_block("start")}" == "two blocks are named \"start\""
  expect "{ProgramError.unknown_block("strat")}" == "no block is named \"strat\""
  expect "{ProgramError.too_large(70_000)}"
    == "the program needs 70000 instructions, and memory holds 65536"
}
