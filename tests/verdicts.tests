// What's reported of runs that get past a check, and of runs that end before they reach one.

import arrive { Checks, CycleLimit, Experiment, Glitch, Summary, Trial, assemble }
import ../demo/relay
import ./helpers/glitches { caught, cut_short, jump_at, skip_at }
import ./helpers/programs { summing, then_halt, with_exit }
import ./helpers/samples { Shape, any_glitches, quiet_sample, sample_cycles }

fn sum_to(last: u32, checks: Checks) -> Experiment {
  Experiment(assemble(summing, checks), [last], max_cycles: 1000)
}

// It assembles to 0 add_constant, 1 add_constant, 2 check, 3 output, 4 input, 5 check and 6 halt.
fn small(
  inputs: [u32],
  max_cycles: CycleLimit = 100,
  max_astray: CycleLimit? = none,
) -> Experiment {
  program = then_halt([:add_constant(:r1, 1), :add_constant(:r1, 1), :output(:r1), :input(:r2)])
  Experiment(assemble(program), inputs, max_cycles, max_astray)
}

// These cancel out, since they run the second addition twice in place of each one once.
const pair: List<Glitch> = [skip_at(0), jump_at(1, to: 1)]

test "README.md's example misses nothing" {
  experiment = sum_to(10, :loops)
  glitches = experiment.every_skip() + experiment.random_jumps(1000, seed: 1)
  summary = Summary.of(experiment.inject_each(glitches))
  expect (summary.caught, summary.missed, summary.cut_short, summary.no_effect) == (879, 0, 87, 90)
  expect experiment.inject([jump_at(5, to: 0)]).verdict == cut_short(:input, 1)
}

test "a core that loops astray is cut short, and has no latency" {
  verdicts = sum_to(0, :outputs).inject_each([jump_at(1, to: 2)])
  expect verdicts == [cut_short(:max_cycles, 999)]
  expect Summary.of(verdicts) == Summary { cut_short: 1, worst_latency: none }
}

test "glitches that get past a check are missed, however the run ends" {
  expect small([7]).inject(pair) == Trial { verdict: :missed(:halted), outputs: [2] }
  expect small([]).inject(pair) == Trial { verdict: :missed(:out_of_input), outputs: [2] }
}

test "a later trap doesn't hide that glitches got past a check" {
  expect small([7]).inject(pair + [skip_at(4)])
    == Trial { verdict: :missed(:trapped(:wrong_signature)), outputs: [2] }
}

test "a check counts in the very last cycle, and not before it has run" {
  expect small([7], max_cycles: 2).inject(pair).verdict == cut_short(:max_cycles, 2)
  expect small([7], max_cycles: 3).inject(pair) == Trial { verdict: :missed(:running), outputs: [] }
  expect small([7], max_cycles: 2).inject(pair[..1]).verdict == caught(:wrong_signature, 2)
}

test "a program's own bad load catches a glitch like any other trap" {
  program = then_halt([:set(:r1, 1), :load(:r2, :r0, 256)])
  experiment = Experiment(assemble(program), [], max_cycles: 100)
  expect experiment.final_state == :trapped(:outside_memory)
  expect experiment.inject([skip_at(0)]).verdict == caught(:outside_memory, 1)
}

test "a check that passed just before the glitch doesn't make it a miss" {
  expect small([]).inject([skip_at(3)]) == Trial { verdict: cut_short(:input, 1), outputs: [] }
}

test "a glitch can lose the relay's trip with no trap, if the input then runs out" {
  image = assemble(with_exit(relay.program, "trip", :restart), deadline: 7)
  readings = List.filled(4, u32(400)) + List.filled(3, u32(2500))
  experiment = Experiment(image, readings, max_cycles: 10_000)
  expect experiment.outputs == [1, 0, 1]
  expect experiment.inject([jump_at(95, to: 5)])
    == Trial { verdict: cut_short(:input, 1), outputs: [1] }
}

test "an input that runs out in the very last cycle is what cuts the run short" {
  expect small([], max_cycles: 1).inject([jump_at(0, to: 4)]).verdict == cut_short(:input, 1)
}

test "`max_astray` ends a run that would take billions of cycles" {
  (max_cycles, limit) = each((1 << 40, "max_astray"), (1042, "max_astray"), (1041, "max_cycles"))
  experiment = Experiment(assemble(summing, :outputs), [10], max_cycles, max_astray: 1000)
  skip = skip_at(41)
  verdict = experiment.inject([skip]).verdict
  expect "{verdict}" == "cut short by {limit} after 1,000 cycles"
  expect experiment.inject_each([skip]) == [verdict]
}

test "`max_astray` leaves the undisturbed run alone, and yields to the input" {
  experiment = Experiment(assemble(summing), [10], max_cycles: 1 << 40, max_astray: 1)
  expect experiment.outputs == [55] and experiment.cost == sum_to(10, :loops).cost
  expect experiment.inject([]) == Trial { verdict: :no_effect, outputs: [55] }
  expect experiment.inject([jump_at(5, to: 0)]).verdict == cut_short(:input, 1)
}

test "`max_astray` keeps every skip of a long run cheap" {
  set_time_limit(120s)
  image = assemble(relay.program, :outputs)
  experiment = Experiment(image, relay.readings(10_000), max_cycles: 1_000_000, max_astray: 100)
  summary = Summary.of(experiment.inject_each(experiment.every_skip()))
  expect experiment.cost.cycles == 110_040
  expect (summary.caught, summary.worst_latency, summary.cut_short) == (10_100, 100, 99_940)
}

test "what happens in the last cycle of `max_astray` counts, and nothing after it does" {
  expect small([7], max_astray: 2).inject(pair)
    == Trial { verdict: cut_short(:max_astray, 2), outputs: [] }
  expect small([7], max_astray: 3).inject(pair) == Trial { verdict: :missed(:running), outputs: [] }
  expect small([7], max_astray: 4).inject(pair + [skip_at(each(4, 5))])
    == Trial { verdict: :missed(:running), outputs: [2] }
  expect small([7], max_astray: 4).inject(pair)
    == Trial { verdict: :missed(:running), outputs: [2] }
  expect small([7], max_astray: 2).inject(pair[..1]).verdict == caught(:wrong_signature, 2)
}

test "a run that ends within `max_astray` is as it would be without" (seed: u64, count: u8) {
  drawn = quiet_sample(seed, each(Shape.all))
  unlimited = Experiment(assemble(drawn.program, each(Checks.all)), drawn.inputs, sample_cycles)
  glitches = any_glitches(seed, unlimited, 1 + count % 4)
  trial = unlimited.inject(glitches)
  needed = match trial.verdict {
    :no_effect => 1
    :missed(_) => sample_cycles
    :caught(detection) => detection.latency
    :cut_short(cutoff) => cutoff.cycles_astray
  }

  for max_astray in [needed, needed + 1, 1 << 56] {
    expect Experiment(unlimited.image, drawn.inputs, sample_cycles, max_astray).inject(glitches)
      == trial
  }
}
