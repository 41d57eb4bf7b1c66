// Chooses the checks that a program needs in order to catch every single glitch within a deadline.

import graph { Graph }
import ./loops { loop_depths }
import ./routes { Flow, latencies_in, legal_routes, stray_routes, successors_first }

// Whether each instruction gets a check before it.
pub type Plan = List<Bool>

// Compares README.md's two plans. Parts of the code that no stray route connects don't affect each
// other, so each part takes the plan that suits it.
pub fn choose_checks(code: [Flow], deadline: Int) -> Plan {
  routes = stray_routes(code)
  depths = loop_depths(legal_routes(code))
  search = Search(routes, deadline)
  first = first_plan(search)
  second = second_plan(search, joins_and_loop_exits(routes, depths))

  parts = routes.connected_components()
  takes_second = List.filled_by(parts.count, part => {
    members = parts.members(part)
    is_better(price_of(second, members, depths), than: price_of(first, members, depths))
  })

  List.filled_by(routes.node_count, at => {
    if takes_second[parts.labels[at]] { second[at] } else { first[at] }
  })
}

// How many checks a plan has in one part of the code, and how often they would run in all. That's
// infinite in a nest of hundreds of loops, and there the count decides.
data Price { checks: Int, runs: F64 }

// Trips depend on the data, so this is a guess.
const trips_per_loop = 10.0

fn price_of(plan: Plan, part: [u32], depths: [Int]) -> Price {
  checks = part.filter(at => plan[at])
  Price { checks: checks.size, runs: checks.sum(at => trips_per_loop.pow(F64(depths[at]))) }
}

// No saving of time is worth another check.
fn is_better(price: Price, than: Price) -> Bool {
  price.checks <= than.checks and (price.runs, price.checks) < (than.runs, than.checks)
}

// Puts each check as far ahead of the next as the deadline allows, which may be on every route into
// a join, or inside a loop.
fn first_plan(search: Search) -> Plan {
  no_checks = List.filled(search.routes.node_count, false)
  search.starting_from(no_checks).map(arrival => arrival.is_check())
}

// Adds the checks that are needed beside the starting ones, and then goes forward, dropping each
// starting check that's needless. That only lengthens routes, so the added ones stay needed.
fn second_plan(search: Search, starting_checks: Plan) -> Plan {
  arrivals = search.starting_from(starting_checks)
  var plan = arrivals.map(arrival => arrival.is_check())

  // These have no loop, so each instruction has its turn after all that lead to it.
  open_routes = search.routes.filter_edges((_, to) => arrivals[to.target] != :added_check)
  var cycles_to = List.filled(plan.size, 0)
  for at in reverse successors_first(open_routes) {
    if arrivals[at] == :starting_check {
      onward = search.cycles_from(at, arrivals) else panic("a starting check is on no loop")
      if cycles_to[at] + onward <= search.deadline { plan[at] = false }
    }

    so_far = if plan[at] { 1 } else { cycles_to[at] + 1 }
    for next in open_routes.successors(at) { cycles_to[next] = max(cycles_to[next], so_far) }
  }

  plan
}

// A check wherever routes join, or one comes out of a loop. It leaves out the places on a loop with
// no check, where one pass couldn't tell whether a check is needless.
fn joins_and_loop_exits(routes: Graph, depths: [Int]) -> Plan {
  sources = routes.reversed()
  unchecked_loops = routes.cycles()
  List.filled_by(routes.node_count, at => {
    // One way into a loop and one way back don't make a join.
    ahead = sources.successors(at).count(from => from < at)
    is_join = ahead >= 2 or sources.successors(at).size - ahead >= 2
    is_exit = sources.successors(at).any(from => depths[from] > depths[at])
    (is_join or is_exit) and unchecked_loops[at] is none
  })
}

// What a stray core meets when a route brings it to an instruction.
type Arrival =
  | undecided
  // No check, and the search is still following the routes from there.
  | searching
  // No check, but it traps within this many cycles.
  | caught_within(Int)
  // A check that the plan had before the search.
  | starting_check
  // A check that the search found to be needed.
  | added_check

fn Arrival.is_check(self) -> Bool { self is :starting_check | :added_check }

// The search by which both plans add their checks, and the order in which it goes.
data Search { routes: Graph, landings: List<u32>, deadline: Int }

fn Search.new(routes: Graph, deadline: Int) -> Search {
  latencies = latencies_in(routes)
  Search {
    // If a branch's quicker arm were followed first, it could use up the time that the slower
    // needs.
    routes: routes.with_sorted_edges((one, other) => latencies[one] > latencies[other]),
    // In this order, a check goes as far ahead of the next as it can, which gives a straight line
    // the fewest. A landing only has more than one instruction to decide at the top of a loop.
    landings: successors_first(routes),
    deadline,
  }
}

// Adds to these checks until the deadline is met.
//
// A depth-first search decides each other instruction once, and only adds a check if leaving it out
// would close a loop or miss the deadline along instructions that were already left without one.
// Those never get one later, so no such check becomes needless, and the time is linear whatever the
// deadline.
fn Search.starting_from(self, checks: Plan) -> List<Arrival> {
  var arrivals: List<Arrival> = List.filled_by(@routes.node_count, at => {
    if @routes.successors(at).is_empty() { return :caught_within(1) }
    if checks[at] { :starting_check } else { :undecided }
  })

  for landing in @landings { @follow(landing, edit arrivals) }

  arrivals
}

// Follows a core that has landed here, and decides each instruction that it could come to. A check
// before the landing itself wouldn't help, so that's left for a route that arrives there.
fn Search.follow(self, landing: u32, edit arrivals: List<Arrival>) {
  var route: List<u32> = [landing]
  while route.last() is some(at) {
    next = @routes.successors(at).first_where(next => arrivals[next] == :undecided) else {
      _ = route.pop()
      if route.is_empty() { return }
      cycles = @cycles_from(at, arrivals) else panic("each loop from here got a check")
      arrivals[at] = :caught_within(cycles)
      continue
    }

    if @cycles_from(next, arrivals) is some(cycles) and route.size + cycles <= @deadline {
      arrivals[next] = :searching
      route.push(next)
    } else {
      arrivals[next] = :added_check
    }
  }
}

// The most cycles from here to a trap, if each undecided instruction got a check. It's none if this
// one would close a loop.
fn Search.cycles_from(self, at: Size, arrivals: [Arrival]) -> Int? {
  var slowest = 1
  for next in @routes.successors(at) {
    if next == at or arrivals[next] == :searching { return none }
    if arrivals[next] is :caught_within(cycles) { slowest = max(slowest, cycles) }
  }

  1 + slowest
}
