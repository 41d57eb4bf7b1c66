// Pairs of stray jumps in a switch, whose cases differ only in small constants and nearby
// addresses.

import arrive { Core, Experiment, Glitch, Trial, assemble }
import ./helpers/glitches { jump_at, silently_caught }
import ./helpers/programs { ordinary_switch }

fn switch(codes: [u32], input: u32) -> Experiment {
  Experiment(assemble(ordinary_switch(codes), :loops), [input], max_cycles: 100)
}

test "a detour through another case's test is caught" {
  expect switch([0, 2, 4, 6], 2).inject([jump_at(3, to: 7), jump_at(5, to: 5)])
    == silently_caught(:wrong_signature, 9)
}

test "a detour into another case's action is caught" {
  expect switch([0, 2, 4], 4).inject([jump_at(1, to: 5), jump_at(3, to: 13)])
    == silently_caught(:wrong_signature, 4)
}

// The test for 2 is at address 3 and branches to 15, and the last is at 7 and branches to 11. Its
// code is the one number that makes them fold in alike, found by solving README.md's formula.
test "two jumps that cancel out are missed, and their wrong output is reported" {
  experiment = switch([0, 2, 4, 0x9050_a232], 2)
  detour = [jump_at(3, to: 7), jump_at(5, to: 5)]
  expect experiment.outputs == [102]
  expect experiment.inject(detour) == Trial { verdict: :missed(:halted), outputs: [999] }
  expect experiment.inject_each(detour).all(verdict => verdict is :caught(_))
  expect pairs_that_cancel(experiment).has(detour)
}

// A wrong signature stays wrong, so the only second jump that can get past a check is one to the
// address that expects the signature which the core has by then.
fn pairs_that_cancel(experiment: Experiment) -> List<List<Glitch>> {
  signatures = experiment.image.signatures
  var pairs = List<List<Glitch>>()
  for cycle in 0..experiment.cost.cycles {
    for landing in 0..signatures.size {
      var core = Core(experiment.image, experiment.inputs)
      _ = core.run(cycle)
      if landing == core.pc { continue }
      core.disturb(:jump(u16(landing)))
      while core.state == :running {
        if signatures.find(core.signature) is some(way_back) {
          pairs.push([jump_at(cycle, to: landing), jump_at(core.cycles, to: way_back)])
        }

        _ = core.step()
      }
    }
  }

  pairs
}

test "no pair of jumps gets a wrong output from a switch of 2 to 16 cases" {
  set_time_limit(120s)
  var wrong = 0
  for spacing in 1..=2 {
    for count in 2..=16 {
      codes = List.filled_by(count, index => u32(index * spacing))
      for code in codes {
        experiment = switch(codes, code)
        expect experiment.outputs == [100 + code]
        wrong += pairs_that_cancel(experiment).count(pair => {
          experiment.inject(pair).outputs.any(value => value != 100 + code)
        })
      }
    }
  }

  expect wrong == 0
}
