// How long a core could stay astray after a single glitch, worked out from the code alone.

import graph { Graph }
import ./instruction { Address, Instruction, Opcode }

// The cycles are counted as a latency is, and the route has the address that each of them executes.
pub data Bound { cycles: Int, route: List<Address> }

pub type LatencyBound =
  | bounded(Bound)
  // This is the lowest address that lies on a loop with no check.
  | unbounded(Address)

LatencyBound is Shown {
  fn text(self) -> Text {
    match self {
      :bounded(bound) => {
        route = bound.route.map(at => "{at}").join(", ")
        "at most {bound.cycles.with_noun("cycle", "cycles")}, by the route {route}"
      }
      :unbounded(at) => "no bound, since address {at} is on a loop with no check"
    }
  }
}

pub fn bound_of(code: [Instruction]) -> LatencyBound {
  routes = stray_routes(code, jump => Int(jump.target))
  if routes.cycles().find_where(cycle => cycle is not none) is some(at) {
    return :unbounded(u16(at))
  }

  latencies = latencies_in(routes)
  var at = latencies.find_min_by(latency => -latency) else panic("an image has code")
  var route: List<Address> = [u16(at)]
  while routes.successors(at).min_by(next => (-latencies[next], next)) is some(next) {
    at = next
    route.push(u16(at))
  }

  :bounded(Bound { cycles: route.size, route })
}

// Where a core that's astray may go from each address, if every branch can go either way.
pub fn stray_routes(code: [Instruction], target_of: fn(Instruction) -> Int) -> Graph {
  Graph.filled_by(code.size, (edges, at) => {
    opcode = code[at].opcode
    if opcode.continues and not catches(opcode) { edges.add(at + 1) }
    if opcode.jumps { edges.add(target_of(code[at])) }
  })
}

fn catches(opcode: Opcode) -> Bool { opcode == :check or opcode.is_guarded }

// The most cycles that a stray core could run from each address, leaving out the steps that close
// a loop.
pub fn latencies_in(routes: Graph) -> List<Int> {
  var latencies = List.filled(routes.node_count, 0)
  for at in successors_first(routes) {
    latencies[at] = 1 + (routes.successors(at).map(next => latencies[next]).max() else 0)
  }

  latencies
}

// Each address comes after those that it leads to, unless that would close a loop.
pub fn successors_first(routes: Graph) -> List<u32> {
  routes.postorder(List.filled_by(routes.node_count, at => at))
}
