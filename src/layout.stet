// Turns placed blocks into machine code with its checks, ready to be signed.

import ./blocks { Condition, Exit, Operation, PlacedBlock, ProgramError, falls_to, stay_inside }
import ./deadline { choose_checks }
import ./image { checks_in, has_its_checks, is_entrance, is_well_formed }
import ./insertion { insert_checks }
import ./instruction { Instruction, max_instructions }
import ./proofs/checked_loops { checks_its_loops }

// Where checks go. There's always one before each output and halt, and wherever a block marks one.
pub type Checks =
  // No others, so a loop with no output can run astray forever.
  | outputs
  // One at the end of each block that closes a loop, so a core that keeps running meets a check.
  | loops
  // One at the end of each block.
  | blocks
  // One before each instruction.
  | instructions

pub fn lay_out(blocks: [PlacedBlock], checks: Checks, deadline: Int? = none) -> List<Instruction>
    fails ProgramError {
  proved require blocks.size > 0 and stay_inside(blocks)
  claim if succeeds { is_well_formed(result) }
  claim if succeeds and deadline is none { checks_in(result) <= most_checks(blocks, checks) }
  claim if succeeds and checks != :outputs { checks_its_loops(result) }

  var code = List<Instruction>(), starts = List<Size>()
  for position, block in blocks {
    invariant has_its_checks(code) and restarts_name_the_first_block(code, starts)
    invariant if position == 0 { code.is_empty() }
    invariant checks_in(code) <= most_checks(blocks[..position], checks)
    invariant if checks != :outputs { checks_its_backward_jumps(code, starts) }
    invariant every start in starts { start == code.size or is_entrance(code, start) }
    invariant if position == blocks.size {
      ends_its_run(code) and every start in starts { start < code.size }
    }

    starts.push(code.size)
    code.append(block_code(block, position, checks))
  }

  if deadline is some(cycles) {
    plan = choose_checks(code, starts, cycles)
    insert_checks(edit code, edit starts, plan)
  }

  if code.size > max_instructions { fail :too_large(code.size) }
  code.map(instruction => linked(instruction, starts))
}

// How many checks README.md gives a program. It gets fewer where one check serves two purposes.
pub spec fn most_checks(blocks: [PlacedBlock], checks: Checks) -> Int {
  last = blocks.last() else return 0
  position = blocks.size - 1
  most_checks(blocks[..position], checks)
    + most_in_body(last.body, checks)
    + most_at_exit(last.exit, position, checks)
}

spec fn most_in_body(body: [Operation], checks: Checks) -> Int {
  if checks == :instructions { return body.size }
  body.count(operation => operation is :check | :output(_))
}

spec fn most_at_exit(exit: Exit<u32>, position: Int, checks: Checks) -> Int {
  if exit == :halt { return 1 }
  match checks {
    :outputs => 0
    :loops => Int(goes_back(exit, position))
    :blocks => 1
    :instructions => Int(exit is :branch(_, _, _)) + Int(not leads_on(exit, position))
  }
}

spec fn goes_back(exit: Exit<u32>, position: Int) -> Bool {
  match exit {
    :halt => false
    :restart => true
    :jump(target) => target <= position
    :branch(_, taken, other) => taken <= position or other <= position
  }
}

spec fn leads_on(exit: Exit<u32>, position: Int) -> Bool {
  exit is :jump(target) | :branch(_, _, target) and target == position + 1
}

pub spec fn can_be_linked(code: [Instruction], starts: [Size]) -> Bool {
  has_its_checks(code)
    and restarts_name_the_first_block(code, starts)
    and ends_its_run(code)
    and is_entrance(code, 0)
    and every start in starts { is_entrance(code, start) }
}

// `restarts_go_to_the_start`, for code that isn't linked yet.
spec fn restarts_name_the_first_block(code: [Instruction], starts: [Size]) -> Bool {
  (if starts.size > 0 { starts[0] == 0 }) and every instruction in code {
    if instruction.opcode == :restart { instruction.operand == 0 }
  }
}

spec fn ends_its_run(code: [Instruction]) -> Bool {
  code.size > 0 and not code[code.size - 1].opcode.continues
}

// `checks_its_loops`, for code that isn't linked yet.
pub spec fn checks_its_backward_jumps(code: [Instruction], starts: [Size]) -> Bool {
  every at, instruction in code {
    if instruction.opcode.jumps
        and starts.get(instruction.operand) is some(target)
        and target <= at {
      is_in_block_after_check(code, starts, at)
        or (is_in_block_after_check(code, starts, at - 1) and every start in starts { start != at })
    }
  }
}

spec fn is_in_block_after_check(code: [Instruction], starts: [Size], at: Int) -> Bool {
  follows_check(code, at) and every start in starts { start != at }
}

spec fn follows_check(code: [Instruction], at: Int) -> Bool {
  0 < at < code.size and code[at - 1].opcode == :check
}

// Until it's linked, a jump's operand holds the position of the block that it goes to.
fn linked(instruction: Instruction, starts: [Size]) -> Instruction {
  if not instruction.opcode.jumps { return instruction }
  Instruction { ..instruction, target: u16(starts[instruction.operand]), operand: 0 }
}

fn block_code(block: PlacedBlock, position: Size, checks: Checks) -> List<Instruction> {
  claim has_its_checks(result) and restarts_name_the_first_block(result, [])
  claim falls_to(block.exit, position + 1) or ends_its_run(result)
  claim checks_in(result)
    <= most_in_body(block.body, checks) + most_at_exit(block.exit, position, checks)
  claim every at, instruction in result {
    if checks != :outputs and instruction.opcode.jumps and instruction.operand <= position {
      follows_check(result, at) or follows_check(result, at - 1)
    }
  }

  checks_each = checks == :instructions
  var code = List<Instruction>()
  for at, operation in block.body {
    invariant checks_in(code) <= most_in_body(block.body[..at], checks)
    invariant every instruction in code { not instruction.opcode.jumps }

    emit(edit code, lowered(operation), checks_each)
  }

  if checks_exit(checks, block.exit, position) { end_with_check(edit code) }
  if block.exit is :branch(condition, taken, _) {
    emit(edit code, branch(condition, taken), checks_each)
  }

  if falls_to(block.exit, position + 1) { return code }

  last = match block.exit {
    :halt => Instruction { opcode: :halt }
    :restart => Instruction { opcode: :restart, operand: 0 }  // It's linked as a jump to block 0.
    :jump(target) | :branch(_, _, target) => Instruction { opcode: :jump, operand: target }
  }

  emit(edit code, last, checks_each)
  code
}

fn checks_exit(checks: Checks, exit: Exit<u32>, position: Size) -> Bool {
  match checks {
    :loops => exit == :restart or exit.targets().any(target => target <= position)
    :blocks => true
    :outputs | :instructions => false
  }
}

fn emit(edit code: List<Instruction>, instruction: Instruction, checks_each: Bool) {
  proved require has_its_checks(code)
  claim has_its_checks(code) and code.size > 0 and code[code.size - 1] == instruction

  if instruction.opcode.is_guarded or (checks_each and instruction.opcode != :check) {
    end_with_check(edit code)
  }

  code.push(instruction)
}

fn end_with_check(edit code: List<Instruction>) {
  if code.last()?.opcode != :check { code.push(Instruction { opcode: :check }) }
}

fn branch(condition: Condition, block: u32) -> Instruction {
  match condition {
    :equal(a, b) => Instruction { opcode: :branch_equal, a, b, operand: block }
    :less(a, b) => Instruction { opcode: :branch_less, a, b, operand: block }
  }
}

fn lowered(operation: Operation) -> Instruction {
  match operation {
    :set(a, operand) => Instruction { opcode: :set, a, operand }
    :move(a, b) => Instruction { opcode: :move, a, b }
    :add_constant(a, operand) => Instruction { opcode: :add_constant, a, operand }
    :add(a, b) => Instruction { opcode: :add, a, b }
    :subtract(a, b) => Instruction { opcode: :subtract, a, b }
    :multiply(a, b) => Instruction { opcode: :multiply, a, b }
    :bit_and(a, b) => Instruction { opcode: :bit_and, a, b }
    :bit_or(a, b) => Instruction { opcode: :bit_or, a, b }
    :bit_xor(a, b) => Instruction { opcode: :bit_xor, a, b }
    :shift_left(a, b) => Instruction { opcode: :shift_left, a, b }
    :shift_right(a, b) => Instruction { opcode: :shift_right, a, b }
    :load(a, b, operand) => Instruction { opcode: :load, a, b, operand }
    :store(a, b, operand) => Instruction { opcode: :store, a, b, operand }
    :input(a) => Instruction { opcode: :input, a }
    :output(a) => Instruction { opcode: :output, a }
    :check => Instruction { opcode: :check }
  }
}
