import ../arrive { Block, Checks, Operation, assemble }
import ../tests/helpers/glitches { caught, cut_short, jump_at, silently_caught, skip_at }
import ../tests/helpers/programs { then_halt }

// Counts up to its input. With checks only at outputs, that's 0 input, 1 add_constant,
// 2 branch_equal, 3 jump, 4 check, 5 output, 6 check and 7 halt.
fn count_to(last: u32, checks: Checks, max_cycles: CycleLimit) -> Experiment {
  program = [
    Block { name: "start", body: [:input(:r1)], exit: :jump("count") },
    Block {
      name: "count",
      body: [:add_constant(:r2, 1)],
      exit: :branch(:equal(:r2, :r1), "done", "count"),
    },
    Block { name: "done", body: [:output(:r2)], exit: :halt },
  ]

  Experiment(assemble(program, checks), [last], max_cycles)
}

fn count_to_three(checks: Checks) -> Experiment { count_to(3, checks, max_cycles: 100) }

test "a run with no glitches is the undisturbed one" {
  experiment = count_to_three(:outputs)
  expect experiment.outputs == [3] and experiment.final_state == :halted
  expect experiment.inject([]) == Trial { verdict: :no_effect, outputs: [3] }
  expect experiment.inject_each([]) == []
}

test "verdicts come in the order of their glitches" {
  glitches = [
    skip_at(9),
    skip_at(1),
    skip_at(13),
    jump_at(1, to: 0),
    jump_at(1, to: 1),
    skip_at(1 << 56),
  ]

  expect count_to_three(:outputs).inject_each(glitches) == [
    caught(:unchecked, 1),
    caught(:wrong_signature, 11),
    :no_effect,
    cut_short(:input, 1),
    :no_effect,
    :no_effect,
  ]
}

test "a loop that overshoots its end is only caught if it has a check" {
  expect count_to_three(:outputs).inject([skip_at(0)]).verdict == cut_short(:max_cycles, 100)
  expect count_to_three(:loops).inject([skip_at(0)]).verdict == caught(:wrong_signature, 2)
}

test "latency is counted from the first glitch that has an effect" {
  undone = [skip_at(0), jump_at(0, to: 0)]
  burst = [jump_at(5, to: 5), skip_at(1), undone[0], undone[1]]
  expect count_to_three(:outputs).inject(undone) == Trial { verdict: :no_effect, outputs: [3] }
  expect count_to_three(:outputs).inject(burst) == silently_caught(:unchecked, 5)
}

test "every glitch of a long burst strikes" {
  body = List.filled(1000, Operation.add_constant(:r1, 1)) + [Operation.output(:r1)]
  image = assemble(then_halt(body), :outputs)
  experiment = Experiment(image, [], max_cycles: 2000)

  // Each skip is made up for by a jump back, which runs an instruction just like the skipped one.
  burst = List.filled_by(1000, cycle => {
    if cycle % 2 == 0 { skip_at(cycle) } else { jump_at(cycle, to: cycle) }
  })

  expect experiment.inject(burst) == Trial { verdict: :missed(:halted), outputs: [1000] }
  expect experiment.inject(burst[..999]) == silently_caught(:wrong_signature, 1000)
}

test "a check in a loop costs one instruction, and a cycle on each trip" {
  expect count_to_three(:outputs).cost
    == Cost { instructions: 8, checks: 2, corrections: 1, cycles: 13, check_cycles: 2 }
  expect count_to_three(:loops).cost
    == Cost { instructions: 9, checks: 3, corrections: 1, cycles: 16, check_cycles: 5 }
}

test "checks are all that a policy adds" {
  cost = count_to_three(each(Checks.all)).cost
  expect cost.instructions - cost.checks == 6 and cost.cycles - cost.check_cycles == 11
}

test "the ready-made glitches cover the whole run and the whole program" {
  experiment = count_to_three(:outputs)
  expect experiment.every_skip() == List.filled_by(13, cycle => skip_at(cycle))

  jumps = experiment.random_jumps(2000, seed: 1)
  expect jumps.all(glitch => glitch.cycle < 13 and glitch.fault is :jump(0..=7))
  expect Set.of(jumps).size == 13 * 8
  expect jumps == experiment.random_jumps(2000, seed: 1)
  expect jumps != experiment.random_jumps(2000, seed: 2)
}

test "a long run is followed to its end, wherever its glitches strike" {
  set_time_limit(120s)

  // It takes three cycles to count one, so a skipped count is made up three cycles later.
  experiment = count_to(200_000, :outputs, max_cycles: 1_000_000)
  expect experiment.outputs == [200_000] and experiment.cost.cycles == 600_004

  glitches = [skip_at(600_001), skip_at(300_001), skip_at(1), skip_at(600_004)]
  verdicts = [
    caught(:wrong_signature, 1),
    caught(:wrong_signature, 300_002),
    caught(:wrong_signature, 600_002),
    :no_effect,
  ]

  expect experiment.inject_each(glitches) == verdicts
  expect glitches.map(glitch => experiment.inject([glitch]).verdict) == verdicts
}

test "the ready-made glitches cover a long run of a long program" {
  set_time_limit(120s)
  program = [
    Block { name: "ring", body: List.filled(63_999, Operation.add(:r1, :r2)), exit: :jump("ring") },
  ]
  experiment = Experiment(assemble(program, :outputs), [], max_cycles: 320_000)
  expect experiment.every_skip() == List.filled_by(320_000, cycle => skip_at(cycle))

  // Each eighth of the run should get 50 jumps to each eighth of the program.
  var counts = Map<(Int, Int), Int>()
  for glitch in experiment.random_jumps(3200, seed: 1) {
    :jump(address) = glitch.fault else panic("it's a jump")
    counts.increment((glitch.cycle / 40_000, Int(address) / 8000))
  }

  expect counts.size == 64 and counts.all((_, count) => 25 <= count <= 75)
}

test "a verdict's text says how the run ended" {
  expect "{Verdict.no_effect}" == "no effect"
  expect "{Verdict.missed(:running)}" == "missed (running)"
  expect "{Verdict.missed(:out_of_input)}" == "missed (out_of_input)"
  expect "{Verdict.missed(:trapped(:wrong_signature))}" == "missed (trapped later: wrong signature)"
  expect "{cut_short(:input, 1)}" == "cut short by the input after 1 cycle"
  expect "{cut_short(:max_cycles, 999)}" == "cut short by max_cycles after 999 cycles"
  expect "{caught(:wrong_signature, 12)}" == "caught in 12 cycles (wrong signature)"
  expect "{caught(:unchecked, 1)}" == "caught in 1 cycle (output or halt without its check)"
  expect "{caught(:outside_program, 1)}" == "caught in 1 cycle (outside the program)"
  expect "{caught(:outside_memory, 2)}" == "caught in 2 cycles (outside the data memory)"
}
