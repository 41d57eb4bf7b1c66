# Did It Arrive Properly

Electrical noise can knock a controller's program counter off course. `arrive` is a Stet package
for studying one defense. It assembles blocks of code for an invented processor, whose core folds
each instruction that it executes into a running signature. At marked points, called checks, the
core traps if that signature is wrong. You inject glitches, which are skipped instructions and stray
jumps, and learn which were caught, how quickly, and what the checks cost.

## Running an experiment

Add the package to your project with `stet add PATH/TO/THIS/FOLDER lab/arrive`. This program
assembles a loop, runs it undisturbed, skips one instruction, and then tries 1,056 glitches one at a
time. Save it as src/main.stet, and run it with `stet run src/main.stet`.

```stet
import lab/arrive { Block, Experiment, Glitch, Summary, assemble }

// Adds up the numbers from 1 to its input.
const program: List<Block> = [
  Block { name: "start", body: [:input(:r1)], exit: :jump("test") },
  Block { name: "test", exit: :branch(:equal(:r2, :r1), "done", "add") },
  Block { name: "add", body: [:add_constant(:r2, 1), :add(:r3, :r2)], exit: :jump("test") },
  Block { name: "done", body: [:output(:r3)], exit: :halt },
]

fn main() {
  experiment = Experiment(assemble(program, checks: :loops), inputs: [10], max_cycles: 1000)
  Console.print("{experiment.outputs}")
  Console.print("checks took {experiment.cost.check_cycles} of {experiment.cost.cycles} cycles")

  trial = experiment.inject([Glitch { cycle: 2, fault: :skip }])
  Console.print("{trial.verdict}")

  glitches = experiment.every_skip() + experiment.random_jumps(1000, seed: 1)
  summary = Summary.of(experiment.inject_each(glitches))
  Summary { caught, missed, cut_short, no_effect, .. } = summary
  Console.print("{caught} caught, {missed} missed, {cut_short} cut short, {no_effect} no effect")
}
```

```text
[55]
checks took 12 of 56 cycles
caught in 2 cycles (wrong signature)
879 caught, 0 missed, 87 cut short, 90 no effect
```

These are the package's calls, which the later sections explain.

- `assemble(blocks, checks = :loops, deadline = none)` returns a signed `Image`. It fails if the
  deadline is below 2, there are no blocks, a name is repeated or unknown, a block can't be reached,
  or the code doesn't fit.
- `image.listing()` shows each instruction and the signature that's expected there. They're also in
  `image.code` and `image.signatures`.
- `image.latency_bound()` gives the most cycles that a single glitch could go uncaught, and the
  slowest route.
- `Experiment(image, inputs, max_cycles, max_astray = none)` makes an undisturbed run, and keeps its
  `outputs`, `final_state` and `cost`.
- `experiment.every_skip()` and `experiment.random_jumps(count, seed)` make lists of glitches.
- `experiment.inject(glitches)` makes one run with all of the glitches, and returns its verdict and
  outputs.
- `experiment.inject_each(glitches)` gives each glitch its own run and verdict.
- `Summary.of(verdicts)` counts the four verdicts apart, with the mean and worst latency of the
  glitches that were caught.
- `Core(image, inputs)` is a processor to drive yourself, with `step()`, `run(max_cycles)` and
  `disturb(fault)`.

## Reading a verdict

A core is *astray* from the first glitch that has an effect, which means that it changes which
instruction comes next. A run gets the first of these verdicts that fits:

- `:no_effect` means that no glitch had an effect.
- `:missed` means that some check passed while the core was astray. It says how the run ended, which
  may be in a later trap.
- `:caught` means that the run trapped. It gives the trap and the *latency*, which is the number of
  cycles astray, including the one that trapped. A program's own bad load or store counts as a trap
  like any other, even if it would have happened with no glitch.
- `:cut_short` means that the input, `max_cycles` or `max_astray` ran out first. It says which, and
  for how many cycles the core had been astray, counted as a latency is. The 87 glitches that were
  cut short above went back to the `input`.

A core that stays astray can use up all of `max_cycles`. To keep such runs short, give the
experiment a `max_astray` of 1 or more. A run then ends once it has been astray for that many
cycles. Later glitches don't strike, and its outputs are those so far. It's cut short by
`max_astray`, or if a check had passed, it's missed and still running. If the core stops in that
last cycle, or `max_cycles` runs out in it, the verdict is as it would be with no `max_astray`. The
undisturbed run and its cost aren't affected.

## Writing a program

A program is a list of blocks, and starts at the first. Each block has a name, a body of operations,
which [src/blocks.stet](src/blocks.stet) lists, and an exit, which is `:jump`, `:branch`, `:halt` or
`:restart`. The assembler works out the signature that's expected at each address. Where routes
join, it puts *corrections* in their jumps, so that they all arrive with the same one.

Every block has to be reachable from the first, or `:unreachable_block` names the first in your list
that isn't. The data is ignored, so both arms of a branch count as reached.

### Where the checks go

There's always a check before each output and halt, and wherever a block has `:check`. The *policy*
that you give `assemble` as `checks` decides the others:

- `:outputs` adds none.
- `:loops` adds one at the end of each block that closes a loop.
- `:blocks` adds one at the end of each block.
- `:instructions` adds one before each instruction.

Where the same block has a check there already, it serves. Blocks never share one.

The demo lists and glitches an overcurrent relay. Run it from this folder with
`stet build demo/main.stet -o tmp/demo && tmp/demo`. It ends by comparing the four policies and two
deadlines, with latencies in cycles:

```text
checks             of code  of time  caught  missed  cut short  no effect  mean latency  worst  bound
outputs              13.6%     0.3%   10702       0          0        438         316.0   1142   none
loops                17.4%     8.5%   10837       0          0        406           4.2     12     12
blocks               29.6%    21.6%   11100       0          0        350           2.8      9      9
instructions         50.0%    50.0%   11986       0          0        288           1.4      2      2
loops, deadline 7    20.8%    15.5%   10972       0          0        374           2.9      7      7
loops, deadline 4    26.9%    26.7%   11177       0          0        375           2.1      4      4
```

### Restarting

A restart is a soft reset. With this as its last block, the summing program above outputs
`[55, 6, 0, 10]` on the inputs 10, 3, 0 and 4, and then stops out of input:

```stet
Block { name: "done", body: [:output(:r3)], exit: :restart }
```

A restart is one instruction, `restart` in the listing, and takes one cycle. The core is then as it
was at power-on, at the start of the first block with every register and every word of data zero.
It keeps running, and outputs nothing. Any number of blocks may restart, the first among them, and a
program needn't have a halt.

The world outside doesn't restart. The next input is the first one not yet read, and the outputs so
far stay in the results. Cycles and costs go on counting, and `max_cycles` covers the whole run.

For checks and signatures, a restart is a jump to the first block:

- It carries a correction, which brings a healthy core back to the first signature. A core that's
  astray still has a wrong one afterward, so the next check traps, and no glitch is hidden.
- It closes a loop, so every policy but `:outputs` puts a check before it, and the routes of a
  latency bound go on through it.
- Unlike a halt, it doesn't need that check. So a glitch that lands on a restart does zero the
  registers and the data before it's caught.

## Bounding the latency

The worst latency in an experiment is no promise, but an image's latency bound is, and it takes no
inputs and no run. Give `assemble` a deadline in cycles, beside any policy, and it adds checks until
the bound is no more than that. Try this in the `main` above:

```stet
Console.print("{assemble(program).latency_bound()}")
Console.print("{assemble(program, checks: :outputs).latency_bound()}")

match assemble(program, checks: :loops, deadline: 3).latency_bound() {
  :bounded(bound) => Console.print("{bound.cycles} cycles, through {bound.route}")
  :unbounded(address) => Console.print("the loop at {address} needs a check")
}
```

```text
at most 5 cycles, by the route 0, 1, 2, 3, 4
no bound, since address 1 is on a loop with no check
3 cycles, through [0, 1, 2]
```

The bound is the most cycles that a core could run after a single glitch, counted as a latency is.
It ignores the data, so real runs may never reach it: the glitch may land on any address, every
branch may then go either way, inputs never run out, and loads and stores never trap. So a route
ends at its first check, and landing on a check, an output or a halt takes 1 cycle.

- `:bounded` also has the slowest route, as the addresses executed, which shows where a check would
  help. Of equally slow routes, it's the one with the lower address where they first differ.
- `:unbounded` means that some loop has no check, and has the lowest address on such a loop.

### What a deadline adds

A deadline only adds checks, which are like any others in the listing, the costs and the verdicts.
The policy's and the marked ones stay, and count toward it.

- No added check is needless: without any one of them, the deadline would be missed. So a program
  that meets it already gets the very same image.
- A program with no branch and no loop gets the fewest checks that will do. For others the fewest
  isn't promised, and a longer deadline can even take more checks than a shorter one.
- Any deadline of 2 or more can be met, memory allowing, and a smaller one fails with
  `:deadline_too_short`. If the checks don't fit, the size in `:too_large` includes them.

To choose the checks, the assembler compares two plans:

1. The first plan works backward, and puts each check as far ahead of the next as the deadline
   allows.
2. The second plan starts with a check wherever routes join or leave a loop, adds the rest in the
   same way, and then, working forward, drops each that's needless. One way into a loop and one way
   back aren't a join.

Each part of the program that checks cut off from the rest takes the second plan if that has no more
checks, and they would run less often, supposing that every loop makes ten trips. Where both plans'
checks would run equally often, it takes the plan with fewer, and the first if they tie on that too.
So one check at a join can serve in place of one on each route, and one after a loop in place of one
inside it.

Guessing ten trips can cost time. Where many routes join at a loop's top, one check there replaces
theirs, and then runs on every trip, however many the loop really makes.

No other plan is tried, and the second isn't taken if it has more checks, however much time it would
save. Loops that go back to the same instruction count as one, and the second plan ignores a join on
a loop with no check of its own, as under `:outputs`. If you know a better place, mark it with
`:check`.

## What the checks can't promise

**Only the program counter is protected.** Glitches in data, such as one that makes a comparison
come out wrong, are neither modeled nor caught.

**Cut short doesn't mean safe.** Under `:outputs` with no deadline, a core may stay astray forever.
Also, reading past the last input stops the core and isn't a trap. An input needs no check before
it, so whatever the deadline, a stray core may stop there just as a healthy one does. Let the demo's
relay restart after "trip", with a deadline of 7. On four readings of 400 and three of 2500 it
outputs `[1, 0, 1]`, but with a jump to 5 at cycle 95 it outputs `[1]`, and never opens the breaker.

**A burst of glitches can outlast the bound or a deadline.** Both are for a single glitch, and a
later one can skip the check that would have caught it. With a deadline of 7, skips at cycles 9 and
15 keep the demo's relay astray for 12 cycles. What does hold is counted from a burst's last glitch:
within the bound, and so within the deadline, the core traps, unless the input, `max_cycles` or
`max_astray` runs out first, or the glitches cancel out so that a check passes, which is reported as
missed. So allow for the length of the burst on top of the deadline.

**Two faults can cancel out,** so that the checks pass and a wrong value may be output. Scrambling
keeps small constants and nearby addresses from doing that more often than chance, which is about 1
in 2^32 for a pair of faults. But no formula rules out every cancellation, and constants can be
chosen to make one. A signature also depends on the instructions executed and not on where they sit,
so running the very same instructions from other addresses passes.

## The processor

The processor has 16 registers and 256 words of data, all of 32 bits, and room for 65,536
instructions, which take a cycle each. An instruction has a 32-bit header (opcode, two registers and
a target) and a 32-bit operand, and is folded into the signature by this formula:

    stirred   = (signature ^ scramble(scramble(header))) * 0x9e3779b1
    signature = rotate_left(stirred, 15) ^ scramble(operand)

    scramble(x) = spread(spread(spread(x) * 0x045d9f3b) * 0x045d9f3b)
    spread(x)   = x ^ (x >> 16)

A check's operand is the signature that it expects. A jump's, a branch's or a restart's is its
correction: one route into a join sets the signature there, and the others are corrected to match,
at no cost in words or cycles. A branch that isn't taken folds in its inverted header and an operand
of zero.

## What's proved

These hold for every program that assembles, with or without restarts or a deadline, on any inputs.
They're about the assembled code. That it does what your blocks say, such as restarting where a
block has `:restart`, is only tested. The rules about whole runs are stated in
[proved.stet](proved.stet), and the others on the types and functions that they're about.

### With no faults
- A program never fails a check, and none of its outputs is held back. It only stops at a halt, at
  an input when there's none left, or at a load or store whose address is outside the data memory.
- All routes into a join arrive with exactly the same signature.
- A restart takes one cycle and outputs nothing. From then on, the core does just what a new one
  would on the inputs that are still unread, step for step.

### With one skip or stray jump that moves the program counter
- Nothing more is output, the core never halts normally, and any check that it reaches traps.
- It's never reported as missed, by `inject` or by `inject_each`.
- Unless the input runs out first, the core traps within the image's latency bound, and within the
  deadline under any policy. Under any policy but `:outputs`, it also traps within two cycles more
  than the image has instructions.

These rely on two things that are checked on every assembly. Each address must have its own
signature, or the assembler signs the code again from another starting value. And the added checks
must meet the deadline, or it panics, since the search that chooses them isn't proved.

### With any number of faults
- `step`, `run` and `inject` return just the values of those outputs that ran straight after a
  passed check at the address before them. Those values may be wrong, if the faults cancel out.
- Counting from the last of them, the core traps, passes a check or runs out of input within the
  image's latency bound, and so within the deadline. That leaves out a core that passed a check in
  the cycle before, and is still at the address after it.
- `inject` reports no effect just when no glitch changed which instruction came next.
- It reports a miss just when a check passed after a glitch had an effect. So a run that outputs
  anything after that, or halts normally, is reported as missed.
- `inject` follows no run for more than `max_astray` cycles astray. Neither it nor `inject_each`
  reports more cycles than that, or blames `max_astray` for a run that had fewer.

The rest of what an experiment reports is only tested: that each glitch really strikes, and at its
cycle, whether it was caught or cut short, its latency, and when `inject_each` reports no effect.

### Of the code and the reports
- With any policy but `:outputs`, every loop has a check.
- Without a deadline, a program has no more checks than its outputs, halts, marked checks and policy
  call for. This counts each block whose exit goes backward in memory as closing a loop. That it
  really closes one is only tested, and so is that one check serves where a block needs two.
- A latency bound is exactly the length of the slowest route, which is checked on every call before
  a number is given. The route that comes with it is only tested, and so is that there's a bound
  whenever every loop has a check.
- A deadline below 2 is refused.
- Every bit of an instruction's header and operand goes into the signature, by the formula above.
  The one exception is the correction of a branch that isn't taken.
- A summary has the right count of each kind of verdict, and the right total and worst latency.
- A step never allocates memory.

## What's only tested

The random programs have up to 100 blocks. Single cases fill the memory, or run for 600,000 cycles.

- A valid program assembles, with every block in its image and reachable there, and the others are
  refused.
- The assembled code computes what a plain interpreter of its blocks does.
- The rest of each verdict, with its latency or cycles astray, and the costs agree with a plain
  processor that reads encoded words. The outputs before a glitch are those of the undisturbed run,
  and a run that ends within `max_astray` is as it would be without one.
- Each policy puts its checks exactly where a plain layout does, and only joins get corrections.
- A bound's route, and the address that's given where there's no bound, agree with a plain search.
- Every deadline of 2 or more is met by added checks alone, and none of those is needless. A
  straight line gets the fewest, and the size in a refusal includes them.
- No program gets more checks than the first plan has. Random switches get no more than with one
  marked at each join, and in random nests, none goes in a loop if as few would do with one marked
  at its exit.
- `:instructions` catches a stray jump within two cycles, unless the input or `max_cycles` runs out
  first.
- Ordinary instructions cancel no more often than chance, and no pair of jumps gets a wrong output
  from 30 switches of 2 to 16 cases.
- Examples check the ready-made glitches, the mean latency, the shares of the cost, listings,
  messages, and which plan is taken where the two are close.

## Speed

These figures come from bench/main.stet, which is built like the demo. It uses one core, and the
ranges allow for a machine that's busy with other work.

- The core runs 150 to 300 million instructions a second, and `inject_each` judges about 3 million
  glitches of the relay a second.
- A full memory assembles in about 10 ms. Meeting a deadline and giving the bound takes 30 to 100 ms
  in all, whatever the deadline. The benchmark's tangle of loops is the slowest, at 50 ms or more.
- A glitch costs as many cycles as it stays uncaught, so with no `max_astray`, one that's cut short
  may take all of `max_cycles`. With a `max_astray` of 100, the relay's 110,040 skips on 10,000
  readings under `:outputs` take 40 to 80 ms.

A program whose constants are crafted to make signatures repeat can take minutes to assemble, so
don't assemble programs from strangers.

## Finding your way in the code

[arrive.stet](arrive.stet) is all that callers see, and the rest is in src/. To assemble a program,
`blocks` puts its blocks in order, and `layout` turns them into a `draft`. For a deadline,
`deadline` chooses more checks, with the help of `routes` and `loops`, and `insertion` puts them in.
The draft is then linked, and `image` signs it. `latency` gives an image's bound, `core` runs it,
`experiment` glitches it, and `report` has the verdicts and costs. Only proofs use src/proofs/.

Each module's own tests are beside it. Those of the whole package are in tests/, with their shared
helpers in tests/helpers/. A change has to pass `stet prove --thorough` and `stet test --thorough`.
