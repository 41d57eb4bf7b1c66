// Inserts the checks that were chosen for a deadline.

part proofs/insertion

import ./deadline { Plan }
import ./draft { Draft, Line, can_be_linked, checks_its_backward_jumps }

// A check before a block's first line becomes the start of that block, so it's on every route in.
pub fn with_checks(draft: Draft, plan: Plan) -> Draft {
  proved require can_be_linked(draft.lines, draft.starts)
  claim can_be_linked(result.lines, result.starts)
  claim if checks_its_backward_jumps(draft.lines, draft.starts) {
    checks_its_backward_jumps(result.lines, result.starts)
  }

  Draft { lines, starts } = draft
  var checked = List<Line>(), entrances = List<Size>()
  spec var origins: [Int] = []
  for at, line in lines {
    invariant is_spread(lines[..at], checked, entrances, origins)

    entrances.push(checked.size)
    if plan[at] {
      checked.push(Line { opcode: :check })
      spec origins = origins + [at]
    }

    checked.push(line)
    spec origins = origins + [at]
  }

  moved = starts.map(start => entrances[start])
  proof spreading_keeps_loops_checked(lines, checked, entrances, origins, starts, moved)
  Draft { lines: checked, starts: moved }
}
