// Finds a program's loops. How deep in them an instruction is hints at how often it runs.

import graph { Graph, UnionFind }

// How many loops of these routes each instruction is in. Loops that go back to the same top count
// as one. Only a step that closes a loop may go backward.
pub fn loop_depths(routes: Graph) -> List<Int> {
  // A loop is what leads back to its top without going above it. Inner loops are found first, and
  // each is then merged into its top, so that the outer ones don't walk through it again.
  sources = routes.reversed()
  var depths = List.filled(routes.node_count, 0)
  var enclosing_tops = List<Size?>.filled(routes.node_count, none)
  var merged = UnionFind.new()
  for top in reverse 0..routes.node_count {
    var waiting = sources.successors(top).filter(from => from >= top)
    if not waiting.is_empty() { depths[top] = 1 }
    while waiting.pop() is some(from) {
      at = merged.find(from)
      if at <= top { continue }
      _ = merged.union(at, top)
      enclosing_tops[at] = top
      waiting.extend(sources.successors(at))
    }
  }

  for at, enclosing in enclosing_tops {
    if enclosing is some(top) { depths[at] += depths[top] }
  }

  depths
}
