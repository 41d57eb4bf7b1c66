// What it means for every loop to have a check, and why a running core then soon meets one. Only
// proofs use this.

import ../image { is_well_formed }
import ../instruction { Instruction }

// No loop can be made without going backward, and no legal route does that without a check.
pub spec fn checks_its_loops(code: [Instruction]) -> Bool {
  every at, instruction in code {
    if instruction.opcode.jumps and instruction.target <= at {
      is_first_after_check(code, at) or is_second_after_check(code, at)
    }
  }
}

pub spec fn is_first_after_check(code: [Instruction], at: Int) -> Bool {
  0 < at < code.size and code[at - 1].opcode == :check and not is_target(code, at)
}

// A block may end with a check, a branch and a jump.
pub spec fn is_second_after_check(code: [Instruction], at: Int) -> Bool {
  is_first_after_check(code, at - 1) and not is_target(code, at)
}

pub spec fn is_target(code: [Instruction], at: Int) -> Bool {
  any instruction in code { instruction.opcode.jumps and instruction.target == at }
}

// The most cycles that it can take to get from here to a check and run it, if every loop has one.
// Just after a check, the core may still go back to the start. Elsewhere it can only go forward.
pub spec fn cycles_to_check(code: [Instruction], at: Size) -> Int {
  opaque

  claim 1 <= result <= code.size + 2

  if at >= code.size { return 1 }
  if is_first_after_check(code, at) { return code.size + 2 }
  if is_second_after_check(code, at) { return code.size + 1 }
  code.size - at
}

// Every instruction but a check brings the next check nearer, whichever way it goes.
pub proof fn a_check_gets_nearer(code: [Instruction], at: Size) {
  require is_well_formed(code) and at < code.size

  spec opcode = code[at].opcode
  claim if checks_its_loops(code) and opcode.continues and opcode != :check {
    cycles_to_check(code, at + 1) < cycles_to_check(code, at)
  }

  claim if checks_its_loops(code) and opcode.jumps {
    cycles_to_check(code, code[at].target) < cycles_to_check(code, at)
  }
}
