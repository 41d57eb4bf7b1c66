// The latency bound of an image.

import arrive { Block, Bound, Checks, LatencyBound, assemble }
import ../demo/relay
import ./helpers/plain_routes { plain_bound }
import ./helpers/programs { summing, then_halt }
import ./helpers/samples { Shape, quiet_sample, sample }

fn bound(program: [Block], checks: Checks) -> LatencyBound {
  assemble(program, checks).latency_bound()
}

test "the summing program's bound goes by the lower of two equally slow routes" {
  expect bound(summing, :loops) == :bounded(Bound { cycles: 5, route: [0, 1, 2, 3, 4] })
  expect bound(summing, :blocks) == :bounded(Bound { cycles: 4, route: [3, 4, 5, 6] })
  expect bound(summing, :outputs) == :unbounded(1)
}

test "the relay's slowest route starts just after its loop's check" {
  expect bound(relay.program, :loops)
    == :bounded(Bound { cycles: 12, route: [17, 5, 6, 7, 8, 9, 10, 11, 12, 13, 14, 16] })
  expect bound(relay.program, :blocks) is :bounded(Bound { cycles: 9, .. })
  expect bound(relay.program, :instructions) is :bounded(Bound { cycles: 2, .. })
  expect bound(relay.program, :outputs) == :unbounded(5)
}

test "a program that only halts has a bound of 1" {
  expect bound(then_halt([]), each(Checks.all)) == :bounded(Bound { cycles: 1, route: [0] })
}

test "a bound says what it is" {
  expect "{bound(summing, :loops)}" == "at most 5 cycles, by the route 0, 1, 2, 3, 4"
  expect "{bound(then_halt([]), :loops)}" == "at most 1 cycle, by the route 0"
  expect "{bound(summing, :outputs)}" == "no bound, since address 1 is on a loop with no check"
}

test "any program's bound is the one that a plain search finds" (seed: u64, checks: Checks) {
  shape = each(Shape.all)
  for drawn in [sample(seed, shape), quiet_sample(seed, shape)] {
    image = assemble(drawn.program, checks)
    expect image.latency_bound() == plain_bound(image.code)
  }
}
