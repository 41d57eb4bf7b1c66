// How deep in loops each instruction is, which hints at how often it runs.

import graph { Graph, UnionFind }
import ./instruction { Instruction }

// How many loops each instruction is in. Loops that go back to the same top count as one. Only a
// jump that closes a loop may go backward.
pub fn loop_depths(code: [Instruction], target_of: fn(Instruction) -> Int) -> List<Int> {
  routes = Graph.filled_by(code.size, (edges, at) => {
    if code[at].opcode.continues { edges.add(at + 1) }
    if code[at].opcode.jumps { edges.add(target_of(code[at])) }
  })

  // A loop is what leads back to its top without going above it. Inner loops are found first, and
  // each is then merged into its top, so that the outer ones don't walk through it again.
  sources = routes.reversed()
  var depths = List.filled(code.size, 0), enclosing_tops = List<Size?>.filled(code.size, none)
  var merged = UnionFind.new()
  for top in reverse 0..code.size {
    var waiting = sources.successors(top).filter(from => from >= top)
    if not waiting.is_empty() { depths[top] = 1 }
    while waiting.pop() is some(from) {
      at = merged.find(from)
      if at <= top { continue }
      _ = merged.union(at, top)
      enclosing_tops[at] = top
      waiting.extend(sources.successors(at))
    }
  }

  for at, enclosing in enclosing_tops {
    if enclosing is some(top) { depths[at] += depths[top] }
  }

  depths
}
