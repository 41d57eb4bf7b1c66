// Random programs, with tangled loops, empty blocks, blocks that can't be reached and branches
// whose arms are the same.

import arrive { Block, Condition, Exit, Operation, Register }
import random { Rng }

pub data Sample { program: List<Block>, inputs: List<u32> }

pub fn sample(seed: u64) -> Sample {
  var rng = random.new(seed)
  count = 1 + rng.below(8)
  program = List.filled_by(count, index => Block {
    name: "b{index}",
    body: List.filled_by(rng.below(6), _ => any_operation(edit rng)),
    exit: any_exit(edit rng, count),
  })

  Sample { program, inputs: List.filled_by(rng.below(30), _ => any_number(edit rng)) }
}

// Most are small, so that they're often equal and often name a word of memory.
fn any_number(edit rng: Rng) -> u32 {
  if rng.chance(0.9) { u32(rng.below(4)) } else { u32.wrap(rng.next()) }
}

fn any_register(edit rng: Rng) -> Register { Register.all[rng.below(4) * 5] }

fn any_operation(edit rng: Rng) -> Operation {
  a = any_register(edit rng)
  b = any_register(edit rng)
  number = any_number(edit rng)
  match rng.below(22) {
    0 => :set(a, number)
    1 => :move(a, b)
    2 => :add_constant(a, number)
    3 => :add(a, b)
    4 => :subtract(a, b)
    5 => :multiply(a, b)
    6 => :bit_and(a, b)
    7 => :bit_or(a, b)
    8 => :bit_xor(a, b)
    9 => :shift_left(a, b)
    10 => :shift_right(a, b)
    11 => :load(a, b, number)
    12 => :store(a, b, number)
    13 => :check
    14..=17 => :input(a)
    else => :output(a)
  }
}

fn any_exit(edit rng: Rng, count: Int) -> Exit {
  taken = "b{rng.below(count)}"
  other = "b{rng.below(count)}"
  a = any_register(edit rng)
  b = any_register(edit rng)
  condition: Condition = if rng.chance(0.5) { :equal(a, b) } else { :less(a, b) }
  match rng.below(8) {
    0 => :halt
    1 | 2 => :jump(taken)
    else => :branch(condition, taken, other)
  }
}
