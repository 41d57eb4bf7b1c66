test "each field has its own bits in the word" {
  branch = Instruction {
    opcode: :branch_less,
    a: :r10,
    b: :r3,
    target: 0xbeef,
    operand: 0x0123_4567,
  }

  expect branch.word() == 0x12a3_beef_0123_4567
}

test "no two opcodes have the same code" {
  expect Set.of(Opcode.all.map(opcode => opcode.code)).size == Opcode.all.size
}

test "the order of two instructions changes the signature" {
  first = Instruction { opcode: :set, a: :r1, operand: 5 }
  second = Instruction { opcode: :add, a: :r1, b: :r2 }
  expect second.fold_continuing(first.fold_continuing(0))
    != first.fold_continuing(second.fold_continuing(0))
}

test "a branch's two arms get different signatures" (signature: Signature, target: Address) {
  branch = Instruction { opcode: :branch_equal, target }
  expect branch.fold_jumping(signature) != branch.fold_continuing(signature)
}

// Small numbers, small negative ones, and flags.
fn ordinary_constants() -> List<u32> {
  List.filled_by(40, index => u32.wrap(index - 8)) + List.filled_by(32, bit => u32(1) << bit)
}

// Each opcode with each register, and with ordinary constants or nearby addresses if it takes them.
fn ordinary_instructions() -> List<Instruction> {
  var instructions = Set<Instruction>()
  for opcode in Opcode.all {
    instructions.extend(Register.all.map(a => Instruction { opcode, a }))
    if opcode is :set | :add_constant | :load | :store {
      instructions.extend(ordinary_constants().map(operand => Instruction { opcode, operand }))
    }

    if opcode.jumps {
      instructions.extend(List.filled_by(32, at => Instruction { opcode, target: u16(at) }))
    }
  }

  instructions.keys()
}

// The signature after each of these instructions, for each way that it can go.
fn signatures_after(instructions: [Instruction], signature: Signature) -> List<Signature> {
  var after = List<Signature>()
  for instruction in instructions {
    if instruction.opcode.continues { after.push(instruction.fold_continuing(signature)) }
    if instruction.opcode.jumps { after.push(instruction.fold_jumping(signature)) }
  }

  after
}

test "different runs of ordinary instructions share a signature no more often than by chance" {
  set_time_limit(120s)
  instructions = ordinary_instructions()
  after_one = signatures_after(instructions, each(0, 0x1234_5678))
  after_two = after_one.flat_map(signature => signatures_after(instructions, signature))
  signatures = after_one + after_two

  // Random numbers would repeat about 48 times, give or take 7.
  repeats = signatures.size - Set.of(signatures).size
  by_chance = (signatures.size * signatures.size / 2) >> 32
  expect repeats <= 2 * by_chance
}

// Every field is set, so a text that shows the wrong one, or one too many, can't match.
fn text_of(opcode: Opcode, operand: u32 = 0x00ab_cdef) -> Text {
  "{Instruction { opcode, a: :r10, b: :r3, target: 65_001, operand }}"
}

test "each opcode's text shows the fields that it uses" {
  expect Opcode.all.map(opcode => text_of(opcode)) == [
    "set r10, 11259375",
    "move r10, r3",
    "add_constant r10, 11259375",
    "add r10, r3",
    "subtract r10, r3",
    "multiply r10, r3",
    "bit_and r10, r3",
    "bit_or r10, r3",
    "bit_xor r10, r3",
    "shift_left r10, r3",
    "shift_right r10, r3",
    "load r10, [r3 + 11259375]",
    "store r10, [r3 + 11259375]",
    "input r10",
    "output r10",
    "check 00abcdef",
    "branch_equal r10, r3 to 65001, correct by 00abcdef",
    "branch_less r10, r3 to 65001, correct by 00abcdef",
    "jump to 65001, correct by 00abcdef",
    "halt",
    "restart, correct by 00abcdef",
  ]
}

test text_of {
  :set, 0xffff_ffff  => "set r10, 4294967295"
  :load, 0xffff_ffff => "load r10, [r3 + 4294967295]"
  :store, 0          => "store r10, [r3 + 0]"
  :check, 0          => "check 00000000"
  :branch_equal, 0   => "branch_equal r10, r3 to 65001"
  :jump, 0           => "jump to 65001"
  :jump, 1           => "jump to 65001, correct by 00000001"
  :jump, 0xffff_ffff => "jump to 65001, correct by ffffffff"
  :restart, 0        => "restart"
}
