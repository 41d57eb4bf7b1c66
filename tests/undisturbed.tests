// What assembled code does when no glitch strikes.

import arrive { Block, Checks, Core, Register, State, assemble }
import ./helpers/samples { Shape, deadlines, sample }

data Meaning { outputs: List<u32>, state: State }

// What a program means, worked out from its blocks, with no addresses, checks or signatures.
fn interpret(program: [Block], inputs: [u32], max_blocks: Int) -> Meaning {
  var values = Map<Register, Int>.of(Register.all, register => (register, 0))
  var memory = List.filled(256, 0), outputs = List<u32>(), used = 0, name = program[0].name
  for _ in 0..max_blocks {
    block = program.first_where(block => block.name == name) else panic("the block exists")
    for operation in block.body {
      match operation {
        :set(a, n) => values[a] = n
        :move(a, b) => values[a] = values[b]
        :add_constant(a, n) => values[a] = wrapped(values[a] + n)
        :add(a, b) => values[a] = wrapped(values[a] + values[b])
        :subtract(a, b) => values[a] = wrapped(values[a] - values[b])
        :multiply(a, b) => values[a] = wrapped(i128(values[a]) * values[b])
        :bit_and(a, b) => values[a] = values[a] & values[b]
        :bit_or(a, b) => values[a] = values[a] | values[b]
        :bit_xor(a, b) => values[a] = values[a] ^ values[b]
        :shift_left(a, b) => values[a] = wrapped(values[a] * 2.pow(values[b] % 32))
        :shift_right(a, b) => values[a] = values[a] / 2.pow(values[b] % 32)
        :load(_, b, n) | :store(_, b, n) if wrapped(values[b] + n) > 255 => {
          return Meaning { outputs, state: :trapped(:outside_memory) }
        }
        :load(a, b, n) => values[a] = memory[wrapped(values[b] + n)]
        :store(a, b, n) => memory[wrapped(values[b] + n)] = values[a]
        :input(a) => {
          values[a] = inputs.get(used) else return Meaning { outputs, state: :out_of_input }
          used += 1
        }
        :output(a) => outputs.push(u32(values[a]))
        :check => {}
      }
    }

    name = match block.exit {
      :halt => return Meaning { outputs, state: :halted }
      :restart => {
        for register in Register.all { values[register] = 0 }
        memory = List.filled(256, 0)
        program[0].name
      }
      :jump(next) => next
      :branch(:equal(a, b), taken, other) => if values[a] == values[b] { taken } else { other }
      :branch(:less(a, b), taken, other) => if values[a] < values[b] { taken } else { other }
    }
  }

  Meaning { outputs, state: :running }
}

fn wrapped(n: i128) -> Int { Int(u32.wrap(n)) }

test "a program does what its blocks say, wherever the checks go" (seed: u64, checks: Checks) {
  drawn = sample(seed, each(Shape.all))
  meaning = interpret(drawn.program, drawn.inputs, 150)
  image = assemble(drawn.program, checks, each(deadlines))
  var core = Core(image, drawn.inputs)

  // A sample's block has at most 7 instructions, and as many checks.
  outputs = core.run(150 * 14)
  if meaning.state == :running {
    expect outputs.first_items(meaning.outputs.size) == meaning.outputs
  } else {
    expect Meaning { outputs, state: core.state } == meaning
  }
}

test "a join of n routes has n - 1 corrections, and nothing else has any" (
  seed: u64,
  checks: Checks,
) {
  code = assemble(sample(seed, each(Shape.all)).program, checks, each(deadlines)).code
  for at in 0..code.size {
    jumps = code.filter(instruction => instruction.opcode.jumps and instruction.target == at)
    routes = jumps.size + Int(at == 0 or code[at - 1].opcode.continues)
    expect jumps.count(jump => jump.operand != 0) == routes - 1
  }
}

test "a caller who names no policy gets `:loops`" (seed: u64) {
  program = sample(seed, each(Shape.all)).program
  expect assemble(program).code == assemble(program, :loops).code
}
