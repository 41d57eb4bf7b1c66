import arrive { Block, Detection, Experiment, Glitch, assemble }

test "a chain of blocks that fills the memory runs to its last address" {
  set_time_limit(120s)
  count = 65_534
  var program = List.filled_by(count, index => Block {
    name: "b{index}",
    body: [:add_constant(:r1, 1)],
    exit: :jump("b{index + 1}"),
  })

  program.push(Block { name: "b{count}", exit: :halt })
  experiment = Experiment(assemble(program), [], max_cycles: 200_000)
  expect experiment.final_state == :halted and experiment.cost.cycles == 65_536

  // Skipping the halt wraps the counter round, and the whole program runs again before its check.
  trial = experiment.inject([Glitch { cycle: 65_535, fault: :skip }])
  expect trial.verdict == :caught(Detection { trap: :wrong_signature, latency: 65_535 })
}
