// Random programs, which have tangled loops, restarts, empty blocks and branches whose arms are the
// same.

import arrive {
  Block, Checks, Condition, CycleLimit, Exit, Experiment, Glitch, Operation, Register, assemble,
}
import random { Rng }
import ./glitches { jump_at, skip_at }

// The rules that hold without a deadline hold with one too.
pub const deadlines: List<Int?> = [none, 2, 5]

pub data Sample { program: List<Block>, inputs: List<u32> }

// A small program's blocks lead anywhere, so its loops are short. Most of a long one's lead to the
// next, so it has long loops and long jumps, and it uses every register.
pub type Shape = small | long

pub fn sample(seed: u64, shape: Shape) -> Sample { pruned(rough_sample(seed, shape)) }

// It may have blocks that can't be reached.
pub fn rough_sample(seed: u64, shape: Shape) -> Sample {
  var rng = random.new(seed)
  count = 1 + rng.below(if shape == :small { 8 } else { 100 })
  sample_of(edit rng, shape, count)
}

// With a check before each instruction, it takes nearly all of the memory.
pub fn huge_sample() -> Sample {
  var rng = random.new(1)
  pruned(sample_of(edit rng, :long, 11_000))
}

fn pruned(drawn: Sample) -> Sample { Sample { ..drawn, program: reached_blocks(drawn.program) } }

// The blocks that the first leads to, in the order given.
pub fn reached_blocks(program: [Block]) -> List<Block> {
  exits = Map<Text, Exit>.of(program, block => (block.name, block.exit))
  var seen = Set<Text>(), waiting: List<Text> = [program[0].name]
  while waiting.pop() is some(name) {
    if not seen.add(name) { continue }
    match exits[name] {
      :halt | :restart => {}
      :jump(next) => waiting.push(next)
      :branch(_, taken, other) => waiting += [taken, other]
    }
  }

  program.filter(block => seen.has(block.name))
}

// Its loops mostly have no check of their own, since it has few outputs and marked checks.
pub fn quiet_sample(seed: u64, shape: Shape) -> Sample {
  var drawn = sample(seed, shape), rng = random.stream(seed, 2)
  for edit block in drawn.program {
    block.body.retain(operation => operation is not :output(_) | :check or rng.chance(0.05))
  }

  drawn
}

fn sample_of(edit rng: Rng, shape: Shape, count: Int) -> Sample {
  registers = Register.all.filter(register => shape == :long or Int(register) % 5 == 0)
  program = List.filled_by(count, index => Block {
    name: "b{index}",
    body: List.filled_by(rng.below(6), _ => any_operation(edit rng, registers)),
    exit: if shape == :long and rng.chance(0.95) {
      onward_exit(edit rng, registers, index, count)
    } else {
      any_exit(edit rng, registers, count)
    },
  })

  input_count = rng.below(if shape == :small { 30 } else { 200 })
  Sample { program, inputs: List.filled_by(input_count, _ => any_number(edit rng)) }
}

// Most are small, so that they're often equal and often name a word of memory.
fn any_number(edit rng: Rng) -> u32 {
  if rng.chance(0.9) { u32(rng.below(4)) } else { u32.wrap(rng.next()) }
}

fn any_pair(edit rng: Rng, registers: [Register]) -> (Register, Register) {
  a = registers[rng.below(registers.size)]
  (a, registers[rng.below(registers.size)])
}

fn any_operation(edit rng: Rng, registers: [Register]) -> Operation {
  (a, b) = any_pair(edit rng, registers)
  number = any_number(edit rng)
  match rng.below(22) {
    0 => :set(a, number)
    1 => :move(a, b)
    2 => :add_constant(a, number)
    3 => :add(a, b)
    4 => :subtract(a, b)
    5 => :multiply(a, b)
    6 => :bit_and(a, b)
    7 => :bit_or(a, b)
    8 => :bit_xor(a, b)
    9 => :shift_left(a, b)
    10 => :shift_right(a, b)
    11 => :load(a, b, number)
    12 => :store(a, b, number)
    13 => :check
    14..=17 => :input(a)
    else => :output(a)
  }
}

fn any_condition(edit rng: Rng, registers: [Register]) -> Condition {
  (a, b) = any_pair(edit rng, registers)
  if rng.chance(0.5) { :equal(a, b) } else { :less(a, b) }
}

fn any_exit(edit rng: Rng, registers: [Register], count: Int) -> Exit {
  taken = "b{rng.below(count)}"
  other = "b{rng.below(count)}"
  condition = any_condition(edit rng, registers)
  match rng.below(9) {
    0 => :halt
    1 | 2 => :jump(taken)
    3 => :restart
    else => :branch(condition, taken, other)
  }
}

// The last block leads back to the first.
fn onward_exit(edit rng: Rng, registers: [Register], index: Int, count: Int) -> Exit {
  next = "b{(index + 1) % count}"
  far = "b{rng.below(count)}"
  condition = any_condition(edit rng, registers)
  match rng.below(10) {
    0 => :branch(condition, next, far)
    1 | 2 => :branch(condition, far, next)
    else => :jump(next)
  }
}

// The `max_cycles` of a random experiment.
pub const sample_cycles = 300

pub fn any_experiment(seed: u64, checks: Checks) -> Experiment {
  drawn = sample(seed, each(Shape.all))
  max_astray: CycleLimit? = each(none, 1 + random.stream(seed, 5).below(12))
  Experiment(
    assemble(drawn.program, checks, each(deadlines)),
    drawn.inputs,
    sample_cycles,
    max_astray,
  )
}

// Many share a cycle, some come about when the run is cut off, and a few leave the program.
pub fn any_glitches(seed: u64, experiment: Experiment, count: Size) -> List<Glitch> {
  var rng = random.stream(seed, 1)
  List.filled_by(count, _ => {
    cycles = [
      rng.below(4),
      rng.below(40),
      rng.below(sample_cycles),
      sample_cycles - 3 + rng.below(6),
    ]
    cycle = cycles[rng.below(4)]
    address = rng.below(experiment.image.code.size + 2)
    if rng.chance(0.3) { skip_at(cycle) } else { jump_at(cycle, to: address) }
  })
}
