// Several glitches in one run, which may outlast a deadline or cancel each other out.

import arrive { Checks, Core, Detection, Experiment, Glitch, Instruction, Trial, assemble }
import random
import ../demo/relay
import ./helpers/glitches { jump_at, silently_caught, skip_at }
import ./helpers/programs { ordinary_switch }
import ./helpers/samples { Shape, quiet_sample, sample }

test "a burst can outlast the deadline, by skipping the check" {
  experiment = Experiment(assemble(relay.program, deadline: 7), relay.readings(100), 10_000)
  burst = [9, 15].map(cycle => skip_at(cycle))
  expect experiment.inject(burst[..1]).verdict is :caught(Detection { latency: 7, .. })
  expect experiment.inject(burst).verdict is :caught(Detection { latency: 12, .. })
}

test "any burst is missed, or ends within the deadline of its last glitch" (
  seed: u64,
  checks: Checks,
) {
  drawn = quiet_sample(seed, each(Shape.all))
  deadline = each(2, 3, 7, 30)
  experiment = Experiment(assemble(drawn.program, checks, deadline), drawn.inputs, max_cycles: 500)
  var rng = random.stream(seed, 6)
  for _ in 0..20 {
    // The first is a skip, so it has an effect if the core is still running.
    first = rng.below(experiment.cost.cycles)
    var burst: List<Glitch> = [skip_at(first)], last = first
    for _ in 0..1 + rng.below(4) {
      last += 1 + rng.below(deadline)
      address = rng.below(experiment.image.code.size)
      burst.push(if rng.chance(0.5) { skip_at(last) } else { jump_at(last, to: address) })
    }

    expect match experiment.inject(burst).verdict {
      :no_effect => false
      :missed(_) => true
      :caught(detection) => first + detection.latency <= last + deadline
      :cut_short(cutoff) => first + cutoff.cycles_astray <= last + deadline
    }
  }
}

// Its cases differ only in small constants and nearby addresses, which could easily cancel out.
fn switch(codes: [u32], input: u32) -> Experiment {
  Experiment(assemble(ordinary_switch(codes), :loops), [input], max_cycles: 100)
}

test "a detour through another case's test is caught" {
  expect switch([0, 2, 4, 6], 2).inject([jump_at(3, to: 7), jump_at(5, to: 5)])
    == silently_caught(:wrong_signature, 9)
}

test "a detour into another case's action is caught" {
  expect switch([0, 2, 4], 4).inject([jump_at(1, to: 5), jump_at(3, to: 13)])
    == silently_caught(:wrong_signature, 4)
}

// The test for 2 is at address 3 and branches to 15, and the last is at 7 and branches to 11. Its
// code is the one number that makes them fold in alike, found by solving README.md's formula.
test "two jumps that cancel out are missed, and their wrong output is reported" {
  experiment = switch([0, 2, 4, 0x9050_a232], 2)
  detour = [jump_at(3, to: 7), jump_at(5, to: 5)]
  expect experiment.outputs == [102]
  expect experiment.inject(detour) == Trial { verdict: :missed(:halted), outputs: [999] }
  expect experiment.inject_each(detour).all(verdict => verdict is :caught(_))
  expect pairs_that_cancel(experiment).has(detour)
}

// A wrong signature stays wrong, so the only second jump that can get past a check is one to the
// address that expects the signature which the core has by then.
fn pairs_that_cancel(experiment: Experiment) -> List<List<Glitch>> {
  signatures = experiment.image.signatures
  var pairs = List<List<Glitch>>()
  for cycle in 0..experiment.cost.cycles {
    for landing in 0..signatures.size {
      var core = Core(experiment.image, experiment.inputs)
      _ = core.run(cycle)
      if landing == core.pc { continue }
      core.disturb(:jump(u16(landing)))
      while core.state == :running {
        if signatures.find(core.signature) is some(way_back) {
          pairs.push([jump_at(cycle, to: landing), jump_at(core.cycles, to: way_back)])
        }

        _ = core.step()
      }
    }
  }

  pairs
}

test "no pair of jumps gets a wrong output from a switch of 2 to 16 cases" {
  set_time_limit(120s)
  var wrong = 0
  for spacing in 1..=2 {
    for count in 2..=16 {
      codes = List.filled_by(count, index => u32(index * spacing))
      for code in codes {
        experiment = switch(codes, code)
        expect experiment.outputs == [100 + code]
        wrong += pairs_that_cancel(experiment).count(pair => {
          experiment.inject(pair).outputs.any(value => value != 100 + code)
        })
      }
    }
  }

  expect wrong == 0
}

// A correction only serves the signature, so it's no part of what an instruction does.
fn next_action(core: Core) -> Instruction? {
  instruction = try core.image.code.get(core.pc)
  if instruction.opcode.jumps { Instruction { ..instruction, operand: 0 } } else { instruction }
}

// A second jump could take a core that's astray to any address that expects its signature. That's
// harmless only if it has done just what it would have anyway. The seeds are fixed, since among
// enough programs some signatures would match by chance.
test "only the very same instructions give a stray core a signature that's expected somewhere" {
  set_time_limit(120s)
  drawn = sample(u64(each(0..2000)), :small)
  image = assemble(drawn.program)
  var start = Core(image, drawn.inputs)
  while start.state == :running and start.cycles < 20 {
    for landing in 0..image.code.size {
      if landing == start.pc { continue }
      var undisturbed = copy start, stray = copy start, has_done_the_same = true
      stray.disturb(:jump(u16(landing)))
      while stray.state == :running {
        if image.signatures.has(stray.signature) {
          expect has_done_the_same and stray.signature == undisturbed.signature
        }

        if next_action(stray) != next_action(undisturbed) { has_done_the_same = false }
        _ = stray.step()
        _ = undisturbed.step()
      }
    }

    _ = start.step()
  }
}
