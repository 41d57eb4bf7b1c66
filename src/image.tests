// The arms at 1 and 3 join at 4.
const diamond: List<Instruction> = [
  Instruction { opcode: :branch_less, a: :r1, b: :r2, target: 3 },
  Instruction { opcode: :set, operand: 7 },
  Instruction { opcode: :jump, target: 4 },
  Instruction { opcode: :set, operand: 7 },
  Instruction { opcode: :check },
  Instruction { opcode: :halt },
]

test "both arms of a diamond arrive with the signature that its check expects" {
  image = sign(diamond)
  (code, start) = (image.code, image.signatures[0])
  taken = code[3].fold_continuing(code[0].fold_jumping(start))
  not_taken = code[2].fold_jumping(code[1].fold_continuing(code[0].fold_continuing(start)))
  expect taken == code[4].operand and not_taken == code[4].operand
}

test "only the second route into a join is corrected" {
  image = sign(diamond)
  expect image.code[0].operand == 0 and image.code[2].operand != 0
  expect image.correction_count() == 1 and image.check_count() == 1
}

test "a jump to itself is corrected back to the first signature" {
  image = sign([Instruction { opcode: :jump, target: 0 }])
  expect image.code[0].fold_jumping(image.signatures[0]) == image.signatures[0]
}

test "another seed is tried when two addresses would share a signature" {
  var code =
    List.filled_by(max_instructions - 1, at => Instruction { opcode: :set, operand: u32(at + 2) })
  code.push(Instruction { opcode: :jump, target: 0 })
  expect not has_no_repeats(expected_signatures(code, 0))
  expect Set.of(sign(code).signatures).size == max_instructions
}

test "a listing has a line for each address, in columns that fit the last one" {
  set_time_limit(120s)
  var code = List.filled(max_instructions - 1, Instruction { opcode: :add, a: :r1, b: :r2 })
  code.push(Instruction { opcode: :jump, target: 0 })
  image = sign(code)
  listing = image.listing()
  lines = listing.lines()
  expect lines.size == 65_536 and lines[0] == "    0  00000000  add r1, r2"
  for at, line in lines {
    expect line[..5].trim().to_int() == at
    expect line[7..15].parse_digits(16) == image.signatures[at]
    expect line[17..] == "{image.code[at]}"
  }
}
