import ../arrive { assemble }
import ../tests/helpers/programs { adds, opcodes, then_halt }
import ../tests/helpers/samples { Shape, huge_sample, sample }
import ./blocks { Block, place }

const countdown: List<Block> = [
  Block { name: "start", body: [:input(:r1)], exit: :jump("count") },
  Block {
    name: "count",
    body: [:add_constant(:r2, 1)],
    exit: :branch(:less(:r2, :r1), "count", "done"),
  },
  Block { name: "done", body: [:output(:r2)], exit: :halt },
]

test "each policy puts its checks where it says" {
  expect opcodes(assemble(countdown, :outputs))
    == "input add_constant branch_less check output check halt"
  expect opcodes(assemble(countdown, :loops))
    == "input add_constant check branch_less check output check halt"
  expect opcodes(assemble(countdown, :blocks))
    == "input check add_constant check branch_less check output check halt"
  expect opcodes(assemble(countdown, :instructions))
    == "check input check add_constant check branch_less check output check halt"
}

// A block's opcodes, with every check that README.md asks for. Where one is there already, it
// serves.
fn plain_opcodes(block: PlacedBlock, position: Int, checks: Checks) -> List<Text> {
  (ending, goes_back): (List<Text>, Bool) = match block.exit {
    :halt => (["halt"], false)
    :restart => (["restart"], true)
    :jump(to) => (if to == position + 1 { [] } else { ["jump"] }, to <= position)
    :branch(condition, taken, to) => {
      name = if condition is :equal(_, _) { "branch_equal" } else { "branch_less" }
      (if to == position + 1 { [name] } else { [name, "jump"] }, min(taken, to) <= position)
    }
  }

  var wanted = block.body.map(operation => "{"{operation}".cut('(').0}")
  if checks == :blocks or (checks == :loops and goes_back) { wanted.push("exit") }

  var names = List<Text>()
  for name in wanted + ending {
    needs_check =
      name is "output" | "halt" | "exit" or (checks == :instructions and name != "check")
    if needs_check and names.last() != "check" { names.push("check") }
    if name != "exit" { names.push(name) }
  }

  names
}

fn expect_plain_layout(program: [Block], checks: Checks) {
  blocks = place(program)
  var names = List<Text>(), starts = List<Int>(), destinations = List<u32>()
  for position, block in blocks {
    starts.push(names.size)
    names += plain_opcodes(block, position, checks)
    if block.exit is :branch(_, taken, _) { destinations.push(taken) }
    if block.exit is :jump(to) | :branch(_, _, to) and to != position + 1 { destinations.push(to) }
    if block.exit == :restart { destinations.push(0) }
  }

  code = lay_out(blocks, checks)
  expect code.map(each_one => "{each_one.opcode}") == names
  expect code.filter(each_one => each_one.opcode.jumps).map(jump => Int(jump.target))
    == destinations.map(to => starts[to])
}

test "each policy adds just its own checks to any program" (seed: u64) {
  expect_plain_layout(sample(seed, each(Shape.all)).program, each(Checks.all))
}

test "a program that nearly fills the memory gets just those checks too" {
  set_time_limit(120s)
  program = huge_sample().program
  expect lay_out(place(program), :instructions).size > 55_000
  for checks in Checks.all { expect_plain_layout(program, checks) }
}

test "targets are right in a program with a branch at nearly every address" {
  set_time_limit(120s)
  count = 65_534
  var program = List.filled_by(count, index => Block {
    name: "b{index}",
    exit: :branch(:equal(:r1, :r2), "b{min(index + 2, count)}", "b{index + 1}"),
  })

  program.push(Block { name: "b{count}", exit: :halt })
  expect_plain_layout(program, :loops)
}

test "a branch is linked to the start of its block" {
  expect lay_out(place(countdown), :blocks)[4]
    == Instruction { opcode: :branch_less, a: :r2, b: :r1, target: 2 }
}

test "a marked check is kept, and serves the output after it" {
  program = then_halt([:check, :input(:r1), :check, :output(:r1)])
  expect opcodes(assemble(program, each(Checks.all))) == "check input check output check halt"
}

test "an output that starts a block doesn't rely on the block before it" {
  program = [
    Block { name: "start", body: [:check], exit: :jump("again") },
    Block { name: "again", body: [:output(:r1)], exit: :jump("again") },
  ]

  expect opcodes(assemble(program, :outputs)) == "check check output jump"
}

test "a program may fill the memory, counting its checks, but no more" {
  expect lay_out(place(then_halt(adds(65_534))), :outputs).size == 65_536
  expect lay_out(place(then_halt(adds(65_535))), :outputs) fails :too_large(65_537)
}
