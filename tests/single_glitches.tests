// That one glitch does no harm, and how soon it's caught.

import arrive { Block, Bound, Checks, Experiment, Trial, assemble }
import ../demo/relay
import ./helpers/glitches { caught, every_glitch, expect_none_astray_past, jump_at }
import ./helpers/programs { with_exit }
import ./helpers/samples {
  Shape, any_experiment, any_glitches, deadlines, quiet_sample, sample, sample_cycles,
}

test "one glitch never leads to a wrong output" (seed: u64, checks: Checks) {
  experiment = any_experiment(seed, checks)
  for glitch in any_glitches(seed, experiment, 20) {
    outputs = experiment.inject([glitch]).outputs
    expect outputs == experiment.outputs.first_items(outputs.size)
  }
}

test "with checks in its loops, a stray jump to any address is soon caught" (seed: u64, cycle: u8) {
  checks = each(Checks.loops, Checks.blocks, Checks.instructions)

  // A core that runs out of input stops short of its next check, so this one has enough.
  drawn = sample(seed, each(Shape.all))
  image = assemble(drawn.program, checks)
  size = image.code.size
  cycles = sample_cycles + size
  experiment = Experiment(image, drawn.inputs + List.filled(cycles, u32(1)), cycles)
  limit = match checks {
    :instructions => 2
    :blocks => 8  // A branch and a jump, and then a sample's five operations and their check.
    else => size + 2
  }

  jumps = List.filled_by(size + 1, at => jump_at(cycle % 50, to: at))
  for verdict in experiment.inject_each(jumps) {
    expect verdict is :no_effect or (verdict is :caught(detection) and detection.latency <= limit)
  }
}

test "no single glitch stays astray for longer than the bound" (seed: u64, checks: Checks) {
  drawn = quiet_sample(seed, each(Shape.all))
  experiment = Experiment(assemble(drawn.program, checks), drawn.inputs, max_cycles: 500)
  :bounded(Bound { cycles, .. }) = experiment.image.latency_bound() else {
    expect checks == :outputs
    return
  }

  glitches = experiment.every_skip() + experiment.random_jumps(200, seed: 1)
  expect_none_astray_past(cycles, experiment, glitches)
}

test "the relay catches every glitch within each deadline" {
  set_time_limit(120s)
  deadline = each(2..=13)
  image = assemble(relay.program, each(Checks.all), deadline)
  experiment = Experiment(image, relay.readings(100), max_cycles: 10_000)
  expect experiment.outputs == [1, 0]
  expect_none_astray_past(deadline, experiment, every_glitch(experiment))
}

test "any program catches its glitches within its deadline" (seed: u64, checks: Checks) {
  drawn = quiet_sample(seed, each(Shape.all))
  deadline = each(2, 3, 7, 30)
  experiment = Experiment(assemble(drawn.program, checks, deadline), drawn.inputs, max_cycles: 500)
  glitches = experiment.every_skip() + experiment.random_jumps(200, seed: 1)
  expect_none_astray_past(deadline, experiment, glitches)
}

test "a relay that restarts catches every glitch within its bound" {
  program = with_exit(relay.program, "trip", :restart)
  image = assemble(program, each(Checks.all), each(deadlines))
  experiment = Experiment(image, relay.readings(4) + relay.readings(4), max_cycles: 10_000)
  expect experiment.outputs == [1, 0, 1, 0, 1, 0, 1, 0, 1, 0, 1]

  cycles = if image.latency_bound() is :bounded(bound) { bound.cycles } else { 10_000 }
  expect_none_astray_past(cycles, experiment, every_glitch(experiment))
}

test "a stray jump to a restart is caught by the next check" {
  // That's 0 input, 1 check, 2 output, 3 check and 4 restart.
  program = [Block { name: "echo", body: [:input(:r1), :output(:r1)], exit: :restart }]
  experiment = Experiment(assemble(program), [7, 8, 9], max_cycles: 100)
  expect experiment.inject([jump_at(6, to: 4)])
    == Trial { verdict: caught(:wrong_signature, 3), outputs: [7] }
}
