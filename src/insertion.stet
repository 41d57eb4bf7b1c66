// Inserts the checks that were chosen for a deadline.

part proofs/insertion

import ./deadline { Plan }
import ./instruction { Instruction }
import ./layout { can_be_linked, checks_its_backward_jumps }

// The code isn't linked yet, so it may be too large for the memory. A jump's operand is an index
// into `starts`, which are moved to match the code.
pub fn insert_checks(edit code: List<Instruction>, edit starts: List<Size>, plan: Plan) {
  proved require can_be_linked(code, starts)
  claim can_be_linked(code, starts)
  claim if checks_its_backward_jumps(old code, old starts) {
    checks_its_backward_jumps(code, starts)
  }

  var checked = List<Instruction>(), entrances = List<Size>()
  spec var origins: [Int] = []
  for at, instruction in code {
    invariant is_spread(code[..at], checked, entrances, origins)

    entrances.push(checked.size)
    if plan[at] {
      checked.push(Instruction { opcode: :check })
      spec origins = origins + [at]
    }

    checked.push(instruction)
    spec origins = origins + [at]
  }

  moved = starts.map(start => entrances[start])
  proof spreading_keeps_it_linkable(code, checked, entrances, origins, starts, moved)
  proof spreading_keeps_loops_checked(code, checked, entrances, origins, starts, moved)
  code = checked
  starts = moved
}
