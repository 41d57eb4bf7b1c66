import ./blocks { Block, place }

const countdown: List<Block> = [
  Block { name: "start", body: [:input(:r1)], exit: :jump("count") },
  Block {
    name: "count",
    body: [:add_constant(:r2, 1)],
    exit: :branch(:less(:r2, :r1), "count", "done"),
  },
  Block { name: "done", body: [:output(:r2)], exit: :halt },
]

fn opcodes(program: [Block], checks: Checks) -> Text {
  lay_out(place(program), checks).map(each_one => each_one.opcode.name).join(" ")
}

test "each policy puts its checks where it says" {
  expect opcodes(countdown, :outputs) == "input add_constant branch_less check output check halt"
  expect opcodes(countdown, :loops)
    == "input add_constant check branch_less check output check halt"
  expect opcodes(countdown, :blocks)
    == "input check add_constant check branch_less check output check halt"
  expect opcodes(countdown, :instructions)
    == "check input check add_constant check branch_less check output check halt"
}

test "a branch is linked to the start of its block" {
  expect lay_out(place(countdown), :blocks)[4]
    == Instruction { opcode: :branch_less, a: :r2, b: :r1, target: 2 }
}

test "a marked check is kept, and serves the output after it" {
  program = [
    Block { name: "start", body: [:check, :input(:r1), :check, :output(:r1)], exit: :halt },
  ]
  expect opcodes(program, each(Checks.all)) == "check input check output check halt"
}

test "an output that starts a block doesn't rely on the block before it" {
  program = [
    Block { name: "start", body: [:check], exit: :jump("again") },
    Block { name: "again", body: [:output(:r1)], exit: :jump("again") },
  ]

  expect opcodes(program, :outputs) == "check check output jump"
}

fn straight_line(size: Size) -> List<Block> {
  [Block { name: "start", body: List.filled(size, Operation.add(:r1, :r2)), exit: :halt }]
}

test "a program may fill the memory, counting its checks, but no more" {
  expect lay_out(place(straight_line(65_534)), :outputs).size == 65_536
  expect lay_out(place(straight_line(65_535)), :outputs) fails :too_large(65_537)
}
