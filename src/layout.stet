// Turns placed blocks into machine code with its checks, ready to be signed.

import ./blocks { Condition, Exit, Operation, PlacedBlock, ProgramError, falls_to, stay_inside }
import ./deadline { choose_checks }
import ./draft {
  Draft, Line, can_be_linked, can_start_a_block, check_lines_in, checks_its_backward_jumps,
  checks_its_guarded_lines, ends_its_run, follows_check, restarts_name_the_first_block,
}
import ./image { checks_in, is_well_formed }
import ./insertion { with_checks }
import ./instruction { Instruction }
import ./proofs/checked_loops { checks_its_loops }

// Where checks go. There's always one before each output and halt, and wherever a block marks one.
pub type Checks =
  // No others, so a loop with no output can run astray forever.
  | outputs
  // One at the end of each block that closes a loop, so a core that keeps running meets a check.
  | loops
  // One at the end of each block.
  | blocks
  // One before each instruction.
  | instructions

pub fn lay_out(blocks: [PlacedBlock], checks: Checks, deadline: Int? = none) -> List<Instruction>
    fails ProgramError {
  proved require blocks.size > 0 and stay_inside(blocks)
  claim if succeeds { is_well_formed(result) }
  claim if succeeds and deadline is none { checks_in(result) <= most_checks(blocks, checks) }
  claim if succeeds and checks != :outputs { checks_its_loops(result) }

  draft = draft_of(blocks, checks)
  cycles = deadline else return draft.link()
  with_checks(draft, choose_checks(draft.flows(), cycles)).link()
}

// The blocks' lines, with the marked checks and the policy's.
fn draft_of(blocks: [PlacedBlock], checks: Checks) -> Draft {
  proved require blocks.size > 0 and stay_inside(blocks)
  claim can_be_linked(result.lines, result.starts)
  claim check_lines_in(result.lines) <= most_checks(blocks, checks)
  claim if checks != :outputs { checks_its_backward_jumps(result.lines, result.starts) }

  var lines = List<Line>(), starts = List<Size>()
  for position, block in blocks {
    invariant checks_its_guarded_lines(lines) and restarts_name_the_first_block(lines, starts)
    invariant if position == 0 { lines.is_empty() }
    invariant check_lines_in(lines) <= most_checks(blocks[..position], checks)
    invariant every start in starts { start == lines.size or can_start_a_block(lines, start) }

    // The last block has none to fall into, so it isn't empty, and it ends the run.
    invariant if position == blocks.size {
      ends_its_run(lines) and every start in starts { start < lines.size }
    }

    starts.push(lines.size)
    lines.append(block_lines(block, position, checks))
  }

  Draft { lines, starts }
}

// How many checks README.md gives a program. It gets fewer where one check serves two purposes.
pub spec fn most_checks(blocks: [PlacedBlock], checks: Checks) -> Int {
  last = blocks.last() else return 0
  position = blocks.size - 1
  most_checks(blocks[..position], checks)
    + most_in_body(last.body, checks)
    + most_at_exit(last.exit, position, checks)
}

spec fn most_in_body(body: [Operation], checks: Checks) -> Int {
  if checks == :instructions { return body.size }
  body.count(operation => operation is :check | :output(_))
}

spec fn most_at_exit(exit: Exit<u32>, position: Int, checks: Checks) -> Int {
  if exit == :halt { return 1 }
  match checks {
    :outputs => 0
    :loops => Int(goes_back(exit, position))
    :blocks => 1
    :instructions => Int(exit is :branch(_, _, _)) + Int(not leads_on(exit, position))
  }
}

spec fn goes_back(exit: Exit<u32>, position: Int) -> Bool {
  match exit {
    :halt => false
    :restart => true
    :jump(target) => target <= position
    :branch(_, taken, other) => taken <= position or other <= position
  }
}

spec fn leads_on(exit: Exit<u32>, position: Int) -> Bool {
  exit is :jump(target) | :branch(_, _, target) and target == position + 1
}

fn block_lines(block: PlacedBlock, position: Size, checks: Checks) -> List<Line> {
  claim checks_its_guarded_lines(result) and restarts_name_the_first_block(result, [])
  claim falls_to(block.exit, position + 1) or ends_its_run(result)
  claim check_lines_in(result)
    <= most_in_body(block.body, checks) + most_at_exit(block.exit, position, checks)
  claim every at, line in result {
    if checks != :outputs and line.opcode.jumps and line.block <= position {
      follows_check(result, at) or follows_check(result, at - 1)
    }
  }

  checks_each = checks == :instructions
  var lines = List<Line>()
  for at, operation in block.body {
    invariant check_lines_in(lines) <= most_in_body(block.body[..at], checks)
    invariant every line in lines { not line.opcode.jumps }

    emit(edit lines, lowered(operation), checks_each)
  }

  if checks_exit(checks, block.exit, position) { end_with_check(edit lines) }
  if block.exit is :branch(condition, taken, _) {
    emit(edit lines, branch(condition, taken), checks_each)
  }

  if falls_to(block.exit, position + 1) { return lines }

  last = match block.exit {
    :halt => Line { opcode: :halt }
    :restart => Line { opcode: :restart, block: 0 }
    :jump(target) | :branch(_, _, target) => Line { opcode: :jump, block: target }
  }

  emit(edit lines, last, checks_each)
  lines
}

fn checks_exit(checks: Checks, exit: Exit<u32>, position: Size) -> Bool {
  match checks {
    :loops => exit == :restart or exit.targets().any(target => target <= position)
    :blocks => true
    :outputs | :instructions => false
  }
}

fn emit(edit lines: List<Line>, line: Line, checks_each: Bool) {
  proved require checks_its_guarded_lines(lines)
  claim checks_its_guarded_lines(lines) and lines.size > 0 and lines[lines.size - 1] == line

  if line.opcode.is_guarded or (checks_each and line.opcode != :check) {
    end_with_check(edit lines)
  }

  lines.push(line)
}

fn end_with_check(edit lines: List<Line>) {
  if lines.last()?.opcode != :check { lines.push(Line { opcode: :check }) }
}

fn branch(condition: Condition, block: u32) -> Line {
  match condition {
    :equal(a, b) => Line { opcode: :branch_equal, a, b, block }
    :less(a, b) => Line { opcode: :branch_less, a, b, block }
  }
}

fn lowered(operation: Operation) -> Line {
  match operation {
    :set(a, constant) => Line { opcode: :set, a, constant }
    :move(a, b) => Line { opcode: :move, a, b }
    :add_constant(a, constant) => Line { opcode: :add_constant, a, constant }
    :add(a, b) => Line { opcode: :add, a, b }
    :subtract(a, b) => Line { opcode: :subtract, a, b }
    :multiply(a, b) => Line { opcode: :multiply, a, b }
    :bit_and(a, b) => Line { opcode: :bit_and, a, b }
    :bit_or(a, b) => Line { opcode: :bit_or, a, b }
    :bit_xor(a, b) => Line { opcode: :bit_xor, a, b }
    :shift_left(a, b) => Line { opcode: :shift_left, a, b }
    :shift_right(a, b) => Line { opcode: :shift_right, a, b }
    :load(a, b, constant) => Line { opcode: :load, a, b, constant }
    :store(a, b, constant) => Line { opcode: :store, a, b, constant }
    :input(a) => Line { opcode: :input, a }
    :output(a) => Line { opcode: :output, a }
    :check => Line { opcode: :check }
  }
}
