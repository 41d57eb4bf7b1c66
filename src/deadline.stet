// Adds the checks that a program needs in order to catch every single glitch within a deadline.

import graph { Graph }
import ./instruction { Instruction }
import ./latency { latencies_in, stray_routes, successors_first }

// The code isn't linked yet, so it may be too large for the memory. A jump's operand is an index
// into `starts`, which are moved to match the code.
pub fn meet_deadline(edit code: List<Instruction>, edit starts: List<Size>, deadline: Int) {
  is_wanted = wanted_checks(stray_routes(code, jump => starts[jump.operand]), deadline)

  var checked = List<Instruction>(), entrances = List<Size>()
  for at, instruction in code {
    entrances.push(checked.size)
    if is_wanted[at] { checked.push(Instruction { opcode: :check }) }
    checked.push(instruction)
  }

  code = checked
  starts = starts.map(start => entrances[start])
}

// What a stray core meets when a route brings it to an instruction.
type Arrival =
  | undecided
  // No check, and the search is still following the routes from there.
  | searching
  // No check, but it traps within this many cycles.
  | caught_within(Int)
  | added_check

// Whether each instruction needs a check before it.
//
// A depth-first search decides each one once, and only adds a check if leaving it out would close a
// loop or miss the deadline along instructions that were already left without one. Those never get
// one later, so no check becomes needless, and the time is linear whatever the deadline.
fn wanted_checks(routes: Graph, deadline: Int) -> List<Bool> {
  var arrivals = List.filled_by(routes.node_count, at => {
    if routes.successors(at).is_empty() { Arrival.caught_within(1) } else { Arrival.undecided }
  })

  // If a branch's quicker arm were followed first, it could use up the time that the slower needs.
  latencies = latencies_in(routes)
  slowest_first = routes.with_sorted_edges((one, other) => latencies[one] > latencies[other])

  // In this order, a check goes as far ahead of the next as it can, which gives a straight line the
  // fewest. A search only has more than one instruction to decide at the top of a loop.
  for landing in successors_first(routes) {
    search_from(landing, slowest_first, edit arrivals, deadline)
  }

  arrivals.map(arrival => arrival == :added_check)
}

// Follows a core that has landed here, and decides each instruction that it could come to. A check
// before the landing itself wouldn't help, so that's left for a route that arrives there.
fn search_from(landing: u32, routes: Graph, edit arrivals: List<Arrival>, deadline: Int) {
  var route: List<u32> = [landing]
  while route.last() is some(at) {
    next = routes.successors(at).first_where(next => arrivals[next] == :undecided) else {
      _ = route.pop()
      if route.is_empty() { return }
      cycles = cycles_from(at, routes, arrivals) else panic("each loop from here got a check")
      arrivals[at] = :caught_within(cycles)
      continue
    }

    if cycles_from(next, routes, arrivals) is some(cycles) and route.size + cycles <= deadline {
      arrivals[next] = :searching
      route.push(next)
    } else {
      arrivals[next] = :added_check
    }
  }
}

// The most cycles from here to a trap, if each undecided instruction got a check. It's none if this
// one would close a loop.
fn cycles_from(at: Size, routes: Graph, arrivals: [Arrival]) -> Int? {
  var slowest = 1
  for next in routes.successors(at) {
    if next == at or arrivals[next] == :searching { return none }
    if arrivals[next] is :caught_within(cycles) { slowest = max(slowest, cycles) }
  }

  1 + slowest
}
