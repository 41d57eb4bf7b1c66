// Code that isn't linked yet. Its jumps name blocks and not addresses, so checks can still be
// inserted, and it may be too large for the memory.

import ./blocks { ProgramError }
import ./image { checks_in, is_well_formed }
import ./instruction { Instruction, Opcode, Register, max_instructions }
import ./proofs/checked_loops { checks_its_loops }
import ./routes { Flow }

// What will be one instruction. A jump, a branch or a restart goes to the block at the position
// `block`. Fields that an opcode doesn't use are zero.
pub data Line {
  opcode: Opcode,
  a: Register = :r0,
  b: Register = :r0,
  constant: u32 = 0,
  block: u32 = 0,
}

// `starts` has the index of each block's first line.
pub data Draft { lines: List<Line>, starts: List<Size> }

pub fn Draft.flows(self) -> List<Flow> {
  @lines.map(line => Flow { opcode: line.opcode, target: @starts[line.block] })
}

// Gives each jump its address. The corrections, and the signatures that checks expect, are still
// zero.
pub fn Draft.link(self) -> List<Instruction> fails ProgramError {
  proved require can_be_linked(@lines, @starts)
  claim if succeeds {
    is_well_formed(result) and checks_in(result) == check_lines_in(@lines)
  }

  claim if succeeds and checks_its_backward_jumps(@lines, @starts) { checks_its_loops(result) }

  if @lines.size > max_instructions { fail :too_large(@lines.size) }
  @lines.map(line => linked(line, @starts))
}

fn linked(line: Line, starts: [Size]) -> Instruction {
  target = if line.opcode.jumps { u16(starts[line.block]) } else { 0 }
  Instruction { opcode: line.opcode, a: line.a, b: line.b, target, operand: line.constant }
}

// What makes the code well formed once it's linked, if it fits.
pub spec fn can_be_linked(lines: [Line], starts: [Size]) -> Bool {
  checks_its_guarded_lines(lines)
    and restarts_name_the_first_block(lines, starts)
    and ends_its_run(lines)
    and can_start_a_block(lines, 0)
    and every start in starts { can_start_a_block(lines, start) }
}

pub spec fn checks_its_guarded_lines(lines: [Line]) -> Bool {
  every at, line in lines {
    if line.opcode.is_guarded { at > 0 and lines[at - 1].opcode == :check }
  }
}

pub spec fn restarts_name_the_first_block(lines: [Line], starts: [Size]) -> Bool {
  (if starts.size > 0 { starts[0] == 0 }) and every line in lines {
    if line.opcode == :restart { line.block == 0 }
  }
}

pub spec fn ends_its_run(lines: [Line]) -> Bool {
  lines.size > 0 and not lines[lines.size - 1].opcode.continues
}

pub spec fn can_start_a_block(lines: [Line], at: Int) -> Bool {
  0 <= at < lines.size and not lines[at].opcode.is_guarded
}

pub spec fn check_lines_in(lines: [Line]) -> Int { lines.count(line => line.opcode == :check) }

// What gives every loop a check once the code is linked.
pub spec fn checks_its_backward_jumps(lines: [Line], starts: [Size]) -> Bool {
  every at, line in lines {
    if line.opcode.jumps and starts.get(line.block) is some(target) and target <= at {
      is_in_block_after_check(lines, starts, at)
        or (is_in_block_after_check(lines, starts, at - 1)
          and every start in starts { start != at })
    }
  }
}

spec fn is_in_block_after_check(lines: [Line], starts: [Size], at: Int) -> Bool {
  follows_check(lines, at) and every start in starts { start != at }
}

pub spec fn follows_check(lines: [Line], at: Int) -> Bool {
  0 < at < lines.size and lines[at - 1].opcode == :check
}
