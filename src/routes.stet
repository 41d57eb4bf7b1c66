// Where control may go from each instruction, if every branch can go either way.

import graph { Graph }
import ./instruction { Instruction, Opcode }

// All that routes depend on, in a draft or in an image. The target is an index into the code, and
// only counts if the opcode jumps.
pub data Flow { opcode: Opcode, target: Size }

pub fn flows_of(code: [Instruction]) -> List<Flow> {
  code.map(instruction => Flow { opcode: instruction.opcode, target: instruction.target })
}

// Where a healthy core may go.
pub fn legal_routes(code: [Flow]) -> Graph { routes_until(code, _ => false) }

// Where a core that's astray may go before it's caught.
pub fn stray_routes(code: [Flow]) -> Graph { routes_until(code, catches) }

// Whether a core that's astray traps at this opcode.
pub fn catches(opcode: Opcode) -> Bool { opcode == :check or opcode.is_guarded }

fn routes_until(code: [Flow], ends_route: fn(Opcode) -> Bool) -> Graph {
  Graph.filled_by(code.size, (edges, at) => {
    Flow { opcode, target } = code[at]
    if ends_route(opcode) { return }
    if opcode.continues { edges.add(at + 1) }
    if opcode.jumps { edges.add(target) }
  })
}

// The most cycles that a stray core could run from each address, leaving out the steps that close
// a loop.
pub fn latencies_in(routes: Graph) -> List<Int> {
  var latencies = List.filled(routes.node_count, 0)
  for at in successors_first(routes) {
    var slowest = 0
    for next in routes.successors(at) { slowest = max(slowest, latencies[next]) }
    latencies[at] = 1 + slowest
  }

  latencies
}

// Each address comes after those that it leads to, unless that would close a loop.
pub fn successors_first(routes: Graph) -> List<u32> {
  routes.postorder(List.filled_by(routes.node_count, at => at))
}
