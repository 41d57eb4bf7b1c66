test "each field has its own bits in the word" {
  branch = Instruction {
    opcode: :branch_less,
    a: :r10,
    b: :r3,
    target: 0xbeef,
    operand: 0x0123_4567,
  }

  expect branch.word() == 0x12a3_beef_0123_4567
}

test "no two opcodes have the same code" {
  expect Set.of(Opcode.all.map(opcode => opcode.code)).size == Opcode.all.size
}

test "the order of two instructions changes the signature" {
  first = Instruction { opcode: :set, a: :r1, operand: 5 }
  second = Instruction { opcode: :add, a: :r1, b: :r2 }
  expect second.fold_continuing(first.fold_continuing(0))
    != first.fold_continuing(second.fold_continuing(0))
}

test "a branch's two arms get different signatures" (signature: Signature, target: Address) {
  branch = Instruction { opcode: :branch_equal, target }
  expect branch.fold_jumping(signature) != branch.fold_continuing(signature)
}
