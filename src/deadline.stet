// Adds the checks that a program needs in order to catch every single glitch within a deadline.

import graph { Graph }
import ./instruction { Instruction }
import ./layout { can_be_linked, checks_its_backward_jumps }
import ./latency { latencies_in, stray_routes, successors_first }
import ./nesting { loop_depths }

// The code isn't linked yet, so it may be too large for the memory. A jump's operand is an index
// into `starts`, which are moved to match the code.
pub fn meet_deadline(edit code: List<Instruction>, edit starts: List<Size>, deadline: Int) {
  proved require can_be_linked(code, starts)
  claim can_be_linked(code, starts)
  claim if checks_its_backward_jumps(old code, old starts) {
    checks_its_backward_jumps(code, starts)
  }

  routes = stray_routes(code, jump => starts[jump.operand])
  is_wanted = wanted_checks(routes, loop_depths(code, jump => starts[jump.operand]), deadline)

  var checked = List<Instruction>(), entrances = List<Size>()
  spec var origins: [Int] = []
  for at, instruction in code {
    invariant is_spread(code[..at], checked, entrances, origins)

    entrances.push(checked.size)
    if is_wanted[at] {
      checked.push(Instruction { opcode: :check })
      spec origins = origins + [at]
    }

    checked.push(instruction)
    spec origins = origins + [at]
  }

  moved = starts.map(start => entrances[start])
  proof spreading_keeps_it_linkable(code, checked, entrances, origins, starts, moved)
  proof spreading_keeps_loops_checked(code, checked, entrances, origins, starts, moved)
  code = checked
  starts = moved
}

// What a stray core meets when a route brings it to an instruction.
type Arrival =
  | undecided
  // No check, and the search is still following the routes from there.
  | searching
  // No check, but it traps within this many cycles.
  | caught_within(Int)
  | added_check

// Whether each instruction needs a check before it.
//
// The plain search puts each check as early as it can, which may be on every route into a join, or
// inside a loop. So a second plan starts from checks at the joins and the loops' exits. Parts of
// the code that no stray route connects don't affect each other, so each takes the plan that suits
// it.
fn wanted_checks(routes: Graph, depths: [Int], deadline: Int) -> List<Bool> {
  var is_wanted = has_check(search(routes, List.filled(routes.node_count, false), deadline))
  second = checks_favoring(favored_places(routes, depths), routes, deadline)
  parts = routes.connected_components()
  for part in 0..parts.count {
    members = parts.members(part)
    (cost, count) = cost_and_count(members, is_wanted, depths)
    (second_cost, second_count) = cost_and_count(members, second, depths)
    if second_count <= count and (second_cost, second_count) < (cost, count) {
      for at in members { is_wanted[at] = second[at] }
    }
  }

  is_wanted
}

// Trips depend on the data, so this is a guess.
const trips_per_loop = 10.0

// The cost is how often a plan's checks at these places would run. It's infinite in a nest of
// hundreds of loops, and there the count decides.
fn cost_and_count(places: [u32], is_wanted: [Bool], depths: [Int]) -> (F64, Int) {
  checks = places.filter(at => is_wanted[at])
  (checks.sum(at => trips_per_loop.pow(F64(depths[at]))), checks.size)
}

fn has_check(arrivals: [Arrival]) -> List<Bool> { arrivals.map(arrival => arrival == :added_check) }

// Whether routes join at each instruction, or one comes there out of a loop. It leaves out those on
// a loop with no check, where one pass couldn't tell whether a check is needless.
fn favored_places(routes: Graph, depths: [Int]) -> List<Bool> {
  sources = routes.reversed()
  unchecked_loops = routes.cycles()
  List.filled_by(routes.node_count, at => {
    // One way into a loop and one way back don't make a join.
    ahead = sources.successors(at).count(from => from < at)
    is_join = ahead >= 2 or sources.successors(at).size - ahead >= 2
    is_exit = sources.successors(at).any(from => depths[from] > depths[at])
    (is_join or is_exit) and unchecked_loops[at] is none
  })
}

// Puts a check at each favored place, adds the others that are needed, and then goes forward,
// dropping each favored one that's needless. That only lengthens routes, so the rest stay needed.
fn checks_favoring(is_favored: [Bool], routes: Graph, deadline: Int) -> List<Bool> {
  arrivals = search(routes, is_favored, deadline)
  var is_wanted = has_check(arrivals)

  // These have no loop, so each instruction has its turn after all that lead to it.
  open_routes = routes.filter_edges((_, to) => is_favored[to.target] or not is_wanted[to.target])
  var cycles_to = List.filled(routes.node_count, 0)
  for at in reverse successors_first(open_routes) {
    if is_favored[at] {
      onward = cycles_from(at, routes, arrivals) else panic("a favored place is on no loop")
      if cycles_to[at] + onward <= deadline { is_wanted[at] = false }
    }

    so_far = if is_wanted[at] { 1 } else { cycles_to[at] + 1 }
    for next in open_routes.successors(at) { cycles_to[next] = max(cycles_to[next], so_far) }
  }

  is_wanted
}

// Meets the deadline, given a check before each instruction that `is_given` marks.
//
// A depth-first search decides each of the others once, and only adds a check if leaving it out
// would close a loop or miss the deadline along instructions that were already left without one.
// Those never get one later, so no such check becomes needless, and the time is linear whatever the
// deadline.
fn search(routes: Graph, is_given: [Bool], deadline: Int) -> List<Arrival> {
  var arrivals: List<Arrival> = List.filled_by(routes.node_count, at => {
    if routes.successors(at).is_empty() { return :caught_within(1) }
    if is_given[at] { :added_check } else { :undecided }
  })

  // If a branch's quicker arm were followed first, it could use up the time that the slower needs.
  latencies = latencies_in(routes)
  slowest_first = routes.with_sorted_edges((one, other) => latencies[one] > latencies[other])

  // In this order, a check goes as far ahead of the next as it can, which gives a straight line the
  // fewest. A search only has more than one instruction to decide at the top of a loop.
  for landing in successors_first(routes) {
    search_from(landing, slowest_first, edit arrivals, deadline)
  }

  arrivals
}

// Follows a core that has landed here, and decides each instruction that it could come to. A check
// before the landing itself wouldn't help, so that's left for a route that arrives there.
fn search_from(landing: u32, routes: Graph, edit arrivals: List<Arrival>, deadline: Int) {
  var route: List<u32> = [landing]
  while route.last() is some(at) {
    next = routes.successors(at).first_where(next => arrivals[next] == :undecided) else {
      _ = route.pop()
      if route.is_empty() { return }
      cycles = cycles_from(at, routes, arrivals) else panic("each loop from here got a check")
      arrivals[at] = :caught_within(cycles)
      continue
    }

    if cycles_from(next, routes, arrivals) is some(cycles) and route.size + cycles <= deadline {
      arrivals[next] = :searching
      route.push(next)
    } else {
      arrivals[next] = :added_check
    }
  }
}

// The most cycles from here to a trap, if each undecided instruction got a check. It's none if this
// one would close a loop.
fn cycles_from(at: Size, routes: Graph, arrivals: [Arrival]) -> Int? {
  var slowest = 1
  for next in routes.successors(at) {
    if next == at or arrivals[next] == :searching { return none }
    if arrivals[next] is :caught_within(cycles) { slowest = max(slowest, cycles) }
  }

  1 + slowest
}

// Whether `checked` is the code with at most one more check before each instruction. `entrances`
// has the new address of each instruction or of its check, and `origins` maps both back.
spec fn is_spread(
  code: [Instruction],
  checked: [Instruction],
  entrances: [Size],
  origins: [Int],
) -> Bool {
  entrances.size == code.size
    and origins.size == checked.size
    and (every at, entrance in entrances { entrance < checked.size and origins[entrance] == at })
    and (every at, origin in origins {
      0 <= origin < code.size and entrances[origin] <= at <= entrances[origin] + 1
    })
    and (every at, origin in origins {
      is_last = at + 1 == origins.size or origins[at + 1] != origin
      if is_last { checked[at] == code[origin] } else { checked[at].opcode == :check }
    })
    and (every at in 1..origins.size {
      origins[at] == origins[at - 1] + Int(entrances[origins[at]] == at)
    })
    and (every j in 0..origins.size {
      every i in 0..j { origins[i] <= origins[j] }
    })
    and (if code.size > 0 {
      entrances[0] == 0 and origins[origins.size - 1] == code.size - 1
    })
}

proof fn spreading_keeps_it_linkable(
  code: [Instruction],
  checked: [Instruction],
  entrances: [Size],
  origins: [Int],
  starts: [Size],
  moved: [Size],
) {
  require can_be_linked(code, starts) and is_spread(code, checked, entrances, origins)
  require moved.size == starts.size
    and every block, start in starts { moved[block] == entrances[start] }
  claim can_be_linked(checked, moved)
}

proof fn spreading_keeps_loops_checked(
  code: [Instruction],
  checked: [Instruction],
  entrances: [Size],
  origins: [Int],
  starts: [Size],
  moved: [Size],
) {
  require can_be_linked(code, starts) and is_spread(code, checked, entrances, origins)
  require moved.size == starts.size
    and every block, start in starts { moved[block] == entrances[start] }
  claim if checks_its_backward_jumps(code, starts) { checks_its_backward_jumps(checked, moved) }
}
