// Programs that several files use, and ways to build and look at others.

import arrive { Block, Exit, Image, Operation }

// README.md's program, which adds up the numbers from 1 to its input.
pub const summing: List<Block> = [
  Block { name: "start", body: [:input(:r1)], exit: :jump("test") },
  Block { name: "test", exit: :branch(:equal(:r2, :r1), "done", "add") },
  Block { name: "add", body: [:add_constant(:r2, 1), :add(:r3, :r2)], exit: :jump("test") },
  Block { name: "done", body: [:output(:r3)], exit: :halt },
]

// It outputs 100 more than its input if that's one of the codes, and otherwise 999.
pub fn ordinary_switch(codes: [u32]) -> List<Block> {
  tests = codes.map(code => "is {code}") + ["unknown"]
  var program: List<Block> = [Block { name: "start", body: [:input(:r1)], exit: :jump(tests[0]) }]
  for index, code in codes {
    program += [
      Block {
        name: tests[index],
        body: [:set(:r2, code)],
        exit: :branch(:equal(:r1, :r2), "do {code}", tests[index + 1]),
      },
      Block { name: "do {code}", body: [:set(:r3, 100 + code)], exit: :jump("done") },
    ]
  }

  program += [
    Block { name: "unknown", body: [:set(:r3, 999)], exit: :jump("done") },
    Block { name: "done", body: [:output(:r3)], exit: :halt },
  ]

  program
}

// The program with these operations at the start of the block of this name.
pub fn starting_with(program: [Block], name: Str, first: [Operation]) -> List<Block> {
  program.map(block => {
    if block.name == name { Block { ..block, body: first + block.body } } else { block }
  })
}

// The program with another exit for the block of this name.
pub fn with_exit(program: [Block], name: Str, exit: Exit) -> List<Block> {
  program.map(block => if block.name == name { Block { ..block, exit } } else { block })
}

pub fn adds(count: Size) -> List<Operation> { List.filled(count, Operation.add_constant(:r9, 1)) }

pub fn then_halt(take body: List<Operation>) -> List<Block> {
  [Block { name: "start", body, exit: :halt }]
}

// A chain of blocks with one operation each, and then one that halts.
pub fn block_for_each(body: [Operation]) -> List<Block> {
  blocks = List.filled_by(body.size, at => {
    Block { name: "b{at}", body: [body[at]], exit: :jump("b{at + 1}") }
  })

  blocks + [Block { name: "b{body.size}", exit: :halt }]
}

pub fn opcodes(image: Image) -> Text { image.code.map(each_one => each_one.opcode.name).join(" ") }

pub fn size_and_checks(image: Image) -> (Int, Int) { (image.code.size, image.check_count()) }
