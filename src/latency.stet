// How long a core could stay astray after a single glitch, worked out from the code alone.

import ./image { is_well_formed }
import ./instruction { Address, Instruction }
import ./routes { catches, flows_of, latencies_in, stray_routes }

// The cycles are counted as a latency is, and the route has the address that each of them executes.
pub data Bound { cycles: Int, route: List<Address> }

pub type LatencyBound =
  | bounded(Bound)
  // This is the lowest address that lies on a loop with no check.
  | unbounded(Address)

LatencyBound is Shown {
  fn text(self) -> Text {
    match self {
      :bounded(bound) => {
        route = bound.route.map(at => "{at}").join(", ")
        "at most {cycles_text(bound.cycles)}, by the route {route}"
      }
      :unbounded(at) => "no bound, since address {at} is on a loop with no check"
    }
  }
}

pub fn cycles_text(count: Int) -> Text { count.with_noun("cycle", "cycles") }

// Whether a stray core that's here could still be running after this many cycles.
pub spec fn may_outlast(code: [Instruction], at: Int, cycles: Int) -> Bool {
  if cycles <= 0 { return true }
  instruction = code.get(at) else return false
  if instruction.opcode is :check | :output | :halt { return false }
  (instruction.opcode.continues and may_outlast(code, at + 1, cycles - 1))
    or (instruction.opcode.jumps and may_outlast(code, instruction.target, cycles - 1))
}

// Whether a stray core could get from one address to the other in a cycle, without trapping.
pub spec fn is_stray_step(code: [Instruction], from: Int, to: Int) -> Bool {
  instruction = code.get(from) else return false
  instruction.opcode is not :check | :output | :halt
    and ((instruction.opcode.continues and to == from + 1)
      or (instruction.opcode.jumps and to == instruction.target))
}

pub fn bound_of(code: [Instruction]) -> LatencyBound {
  proved require is_well_formed(code)

  // No route outlasts the bound, and one that starts where its route does takes all of it.
  claim if result is :bounded(bound) {
    every landing: Address, cycles: Size {
      if may_outlast(code, landing, cycles) { cycles < bound.cycles }
    }
  }

  claim if result is :bounded(bound) {
    bound.route.size > 0 and may_outlast(code, bound.route[0], bound.cycles - 1)
  }

  routes = stray_routes(flows_of(code))
  latencies = latencies_in(routes)
  if not counts_down(code, latencies) {
    at = routes.cycles().find_where(cycle => cycle is not none)
      else panic("only a loop keeps the latencies from counting down")
    return :unbounded(u16(at))
  }

  var at = latencies.find_min_by(latency => -latency) else panic("an image has code")
  worst = latencies[at]
  prove every landing in 0..code.size, cycles: Size {
    may_outlast(code, landing, cycles) == (cycles < latencies[landing])
  } by {
    latencies_are_exact(code, latencies, landing, cycles)
  }

  var route: List<Address> = [u16(at)]
  while routes.successors(at).min_by(next => (-latencies[next], next)) is some(next) {
    at = next
    route.push(u16(at))
  }

  :bounded(Bound { cycles: worst, route })
}

// Whether each address has a latency of one more than the slowest that can come next.
fn counts_down(code: [Instruction], latencies: [Int]) -> Bool {
  proved require is_well_formed(code) and latencies.size == code.size
  claim if result { are_latencies(code, latencies) }

  for at, instruction in code {
    onward = if instruction.opcode.continues { latencies[at + 1] } else { 0 }
    away = if instruction.opcode.jumps { latencies[instruction.target] } else { 0 }
    rest = if catches(instruction.opcode) { 0 } else { max(onward, away) }
    if latencies[at] < 1 or latencies[at] - 1 != rest { return false }
  }

  true
}

spec fn are_latencies(code: [Instruction], latencies: [Int]) -> Bool {
  latencies.size == code.size and every at, instruction in code {
    onward = if instruction.opcode.continues { latencies.get(at + 1) else 0 } else { 0 }
    away = if instruction.opcode.jumps { latencies.get(instruction.target) else 0 } else { 0 }
    rest = if instruction.opcode is :check | :output | :halt { 0 } else { max(onward, away) }
    latencies[at] >= 1 and latencies[at] == 1 + rest
  }
}

proof fn latencies_are_exact(code: [Instruction], latencies: [Int], at: Int, cycles: Int) {
  require is_well_formed(code) and are_latencies(code, latencies) and 0 <= at < code.size
  decreases cycles
  claim may_outlast(code, at, cycles) == (cycles < latencies[at])

  if cycles <= 0 { return }
  if code[at].opcode.continues { latencies_are_exact(code, latencies, at + 1, cycles - 1) }
  if code[at].opcode.jumps {
    latencies_are_exact(code, latencies, code[at].target, cycles - 1)
  }
}
