// A plain model of where a stray core can go, to check bounds and a deadline's checks against.

import arrive { Address, Block, Bound, Checks, Instruction, LatencyBound, assemble }

// Where a stray core may be in the next cycle, lowest first.
fn plain_steps(code: [Instruction], at: Int) -> List<Int> {
  target = Int(code[at].target)
  match code[at].opcode {
    :check | :output | :halt => []
    :jump => [target]
    :restart => [0]
    :branch_equal | :branch_less => [min(at + 1, target), max(at + 1, target)]
    else => [at + 1]
  }
}

fn is_on_unchecked_loop(code: [Instruction], at: Int) -> Bool {
  var seen = Set<Int>(), waiting = plain_steps(code, at)
  while waiting.pop() is some(next) {
    if seen.add(next) { waiting += plain_steps(code, next) }
  }

  seen.has(at)
}

pub fn plain_bound(code: [Instruction]) -> LatencyBound {
  addresses = List.filled_by(code.size, at => at)
  if addresses.find_where(at => is_on_unchecked_loop(code, at)) is some(at) {
    return :unbounded(u16(at))
  }

  // All routes grow by a cycle at a time, and stay in order. Of those that meet, the first goes on.
  var routes: List<List<Address>> = addresses.map(at => [u16(at)])
  loop {
    var longer = List<List<Address>>(), reached = Set<Int>()
    for route in routes {
      for next in plain_steps(code, route[route.size - 1]) {
        if reached.add(next) { longer.push(route + [u16(next)]) }
      }
    }

    if longer.is_empty() {
      return :bounded(Bound { cycles: routes[0].size, route: routes[0] })
    }

    routes = longer
  }
}

// The addresses of the added checks. It expects the rest to be the code as it was, with each jump
// going to the same instruction or to the check that was added before it.
fn added_checks(before: [Instruction], after: [Instruction]) -> List<Int> {
  var added = List<Int>(), entrances = List<Int>(), kept = List<Instruction>()
  for at, instruction in after {
    if entrances.size == kept.size { entrances.push(at) }
    if instruction.opcode == :check and before[kept.size].opcode != :check {
      added.push(at)
    } else {
      kept.push(unsigned(instruction))
    }
  }

  expect kept == before.map(instruction => {
    target = if instruction.opcode.jumps { u16(entrances[instruction.target]) } else { 0 }
    Instruction { ..unsigned(instruction), target }
  })

  added
}

fn unsigned(instruction: Instruction) -> Instruction {
  is_signed = instruction.opcode.jumps or instruction.opcode == :check
  if is_signed { Instruction { ..instruction, operand: 0 } } else { instruction }
}

// Whether some route is still going after the deadline, if the check at `left_out` weren't there.
fn misses(code: [Instruction], deadline: Int, left_out: Int? = none) -> Bool {
  var places = Set.of(List.filled_by(code.size, at => at))
  for _ in 0..deadline {
    steps = places.keys().flat_map(at => plain_steps(code, at))
    places = Set.of(steps.map(at => if at == left_out { at + 1 } else { at }))
  }

  not places.is_empty()
}

pub fn expect_just_enough_checks(program: [Block], checks: Checks, deadline: Int) {
  code = assemble(program, checks, deadline).code
  expect not misses(code, deadline)
  for at in added_checks(assemble(program, checks).code, code) {
    expect misses(code, deadline, left_out: at)
  }
}
