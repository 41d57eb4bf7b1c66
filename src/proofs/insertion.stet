// Why inserting checks, wherever they go, keeps a draft's lines in order and its loops checked.

part of insertion

// Whether `checked` is `lines` with at most one more check before each. `entrances` has the new
// index of each line or of its check, and `origins` maps both back.
spec fn is_spread(lines: [Line], checked: [Line], entrances: [Size], origins: [Int]) -> Bool {
  entrances.size == lines.size
    and origins.size == checked.size
    and (every at, entrance in entrances { entrance < checked.size and origins[entrance] == at })
    and (every at, origin in origins {
      0 <= origin < lines.size and entrances[origin] <= at <= entrances[origin] + 1
    })
    and (every at, origin in origins {
      is_last = at + 1 == origins.size or origins[at + 1] != origin
      if is_last { checked[at] == lines[origin] } else { checked[at].opcode == :check }
    })
    and (every at in 1..origins.size {
      origins[at] == origins[at - 1] + Int(entrances[origins[at]] == at)
    })
    and (every j in 0..origins.size {
      every i in 0..j { origins[i] <= origins[j] }
    })
    and (if lines.size > 0 {
      entrances[0] == 0 and origins[origins.size - 1] == lines.size - 1
    })
}

proof fn spreading_keeps_loops_checked(
  lines: [Line],
  checked: [Line],
  entrances: [Size],
  origins: [Int],
  starts: [Size],
  moved: [Size],
) {
  require can_be_linked(lines, starts) and is_spread(lines, checked, entrances, origins)
  require moved.size == starts.size
    and every block, start in starts { moved[block] == entrances[start] }
  claim if checks_its_backward_jumps(lines, starts) { checks_its_backward_jumps(checked, moved) }
}
