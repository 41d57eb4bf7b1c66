// Times the core, a large batch of glitches, and programs that fill the memory.

import arrive { Block, Core, Experiment, Summary, assemble }
import random
import ../demo/relay

fn timed(work: fn() -> Text fails arrive.ProgramError) {
  start = Clock.monotonic()
  done = work()
  Console.print("{done} in {(Clock.monotonic() - start).ms()} ms")
}

// Each of these blocks may skip the next, so nearly all of them are joins.
fn full_memory() -> List<Block> {
  count = 32_767
  var program = List.filled_by(count, index => Block {
    name: "b{index}",
    body: [:add_constant(:r1, 0x9000_0000)],
    exit: :branch(:equal(:r1, :r0), "b{min(index + 2, count)}", "b{index + 1}"),
  })

  program.push(Block { name: "b{count}", exit: :halt })
  program
}

// Loops that overlap in every way, and have no checks but a deadline's.
fn tangle() -> List<Block> {
  var rng = random.new(1)
  count = 35_000
  List.filled_by(count, index => Block {
    name: "b{index}",
    exit: :branch(:equal(:r1, :r2), "b{rng.below(count)}", "b{(index + 1) % count}"),
  })
}

fn time_deadline(program: [Block], deadline: Int) {
  timed(() => {
    image = assemble(program, :outputs, deadline)
    :bounded(bound) = image.latency_bound() else panic("a deadline gives a bound")
    "Assembled {image.code.size.with_commas()} instructions with a bound of {bound.cycles}"
  })
}

fn time_jumps(experiment: Experiment, count: Size) {
  glitches = experiment.random_jumps(count, seed: 1)
  timed(() => {
    summary = Summary.of(experiment.inject_each(glitches))
    "Caught {summary.caught.with_commas()} stray jumps and missed {summary.missed}"
  })
}

fn main() {
  image = assemble(relay.program)
  readings = relay.readings(20_000_000)
  timed(() => {
    var core = Core(image, readings)
    _ = core.run(1 << 40)
    "Ran the relay for {core.cycles.with_commas()} cycles"
  })

  time_jumps(Experiment(image, relay.readings(100_000), max_cycles: 1 << 40), 5_000_000)

  unchecked = assemble(relay.program, :outputs)
  experiment = Experiment(unchecked, relay.readings(10_000), max_cycles: 1 << 40, max_astray: 100)
  timed(() => {
    summary = Summary.of(experiment.inject_each(experiment.every_skip()))
    "Caught {summary.caught.with_commas()} skips and cut {summary.cut_short.with_commas()} short"
  })

  program = full_memory()
  timed(() => "Assembled {assemble(program).code.size.with_commas()} instructions")
  time_jumps(Experiment(assemble(program), [], max_cycles: 1 << 40), 5_000)

  time_deadline(program, 65_535)
  for deadline in [20, 1000, 65_535] { time_deadline(tangle(), deadline) }
}
