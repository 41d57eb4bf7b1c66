// A program as its author writes it, and the order in which its blocks go into memory.

import graph { Graph }
import ./instruction { Register, max_instructions }

// The first register gets the result, as in `:subtract(a, b)` for a = a - b. Arithmetic wraps.
pub type Operation =
  | set(Register, u32)
  | move(Register, Register)
  | add_constant(Register, u32)
  | add(Register, Register)
  | subtract(Register, Register)
  | multiply(Register, Register)
  | bit_and(Register, Register)
  | bit_or(Register, Register)
  | bit_xor(Register, Register)
  // A shift uses the low five bits of its count.
  | shift_left(Register, Register)
  | shift_right(Register, Register)
  // The word of data is the one at the second register plus the constant.
  | load(Register, Register, u32)
  | store(Register, Register, u32)
  | input(Register)
  | output(Register)
  // Marks a point at which the signature is checked.
  | check

// Numbers are compared as unsigned.
pub type Condition = equal(Register, Register) | less(Register, Register)

// A branch goes to the first block if its condition holds, and otherwise to the second. A restart
// zeroes the registers and the data, and goes to the start of the program.
pub type Exit<Label> = halt | jump(Label) | branch(Condition, Label, Label) | restart

// A program is a list of blocks, and starts at the first.
pub data Block { name: Text, body: List<Operation> = [], exit: Exit<Text> }

// A block whose exit refers to the others by their positions in memory order.
pub data PlacedBlock { body: [Operation], exit: Exit<u32> }

// A glitch that lands on an ordinary instruction takes a cycle for that, and one for a check.
pub const least_deadline = 2

pub type ProgramError =
  | no_blocks
  | duplicate_block(Text)
  | unknown_block(Text)
  | unreachable_block(Text)
  | too_large(Size)
  | deadline_too_short(Int)

ProgramError is Shown {
  fn text(self) -> Text {
    match self {
      :no_blocks => "a program needs at least one block"
      :duplicate_block(name) => "two blocks are named \"{name}\""
      :unknown_block(name) => "no block is named \"{name}\""
      :unreachable_block(name) => "the block \"{name}\" can't be reached from the first"
      :too_large(size) =>
        "the program needs {size} instructions, and memory holds {max_instructions}"
      :deadline_too_short(cycles) =>
        "a deadline of {cycles} is too short, since {least_deadline} cycles is the least"
    }
  }
}

// Puts the blocks in reverse postorder. Each then follows a block that leads to it, and only a jump
// that closes a loop goes backward.
pub fn place(blocks: [Block]) -> List<PlacedBlock> fails ProgramError {
  claim if succeeds { result.size > 0 and stay_inside(result) }

  if blocks.is_empty() { fail :no_blocks }
  exits = resolved_exits(blocks)
  successors = exits.map(exit => exit.targets().map(target => Int(target)))

  // allow(slow-guard): The list of starts that it checks has one item.
  order = Graph.of_lists(successors).postorder([0]).reversed()

  var positions = List<u32?>.filled(blocks.size, none)
  for position, index in order {
    invariant every known in positions {
      if known is some(earlier) { earlier < position }
    }

    positions[index] = u32(position)
  }

  if positions.find(none) is some(index) { fail :unreachable_block(blocks[index].name) }

  order.map(index => PlacedBlock {
    body: blocks[index].body,
    exit: relabeled(exits[index], target => positions[target] else panic("every block is placed")),
  })
}

// Each block's exit, with indexes into `blocks` in place of names.
fn resolved_exits(blocks: [Block]) -> List<Exit<u32>> fails ProgramError {
  var indexes = Map<Str, u32>()
  for index, block in blocks {
    if indexes.put(block.name, u32(index)) is not none { fail :duplicate_block(block.name) }
  }

  blocks.map(block => {
    relabeled(block.exit, name => indexes.get(name) else fail ProgramError.unknown_block(name))
  })
}

fn relabeled<Label, E>(exit: Exit<Label>, number_of: fn(Label) -> u32 fails E) -> Exit<u32>
    fails E {
  match exit {
    :halt => :halt
    :restart => :restart
    :jump(target) => :jump(number_of(target))
    :branch(condition, taken, other) => :branch(condition, number_of(taken), number_of(other))
  }
}

// The blocks that an exit names. The last is best placed next, where it needs no jump.
pub fn Exit.targets<Label: Copy>(self) -> List<Label> {
  match self {
    :halt | :restart => []
    :jump(target) => [target]
    :branch(_, taken, other) => [taken, other]
  }
}

// Whether the exit needs no jump at its end, if the block at `position` comes next.
pub fn falls_to(exit: Exit<u32>, position: Int) -> Bool {
  exit is :jump(target) | :branch(_, _, target) and target == position
}

// The last block doesn't fall off the end.
pub spec fn stay_inside(blocks: [PlacedBlock]) -> Bool {
  every block in blocks {
    if block.exit is :jump(target) | :branch(_, _, target) { target < blocks.size }
  }
}
