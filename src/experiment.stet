// Injects glitches into runs of a program, and reports which were caught and how quickly.

import random
import ./core { Core, Fault, State, Trap }
import ./image { Image }
import ./report { Cost }

// The fault strikes once `cycle` instructions have been executed.
pub data Glitch { cycle: Size, fault: Fault }

// The latency counts the cycles after the glitch, including the one that trapped.
pub data Detection { trap: Trap, latency: Int }

pub type Verdict =
  // The glitch came after the run had ended, or sent the core where it was going anyway.
  | no_effect
  | caught(Detection)
  // The core went astray, and hadn't trapped when the run ended in this state.
  | missed(State)

Verdict is Shown {
  fn text(self) -> Text {
    match self {
      :no_effect => "no effect"
      :caught(found) => "caught in {found.latency.with_noun("cycle", "cycles")} ({found.trap})"
      :missed(state) => "missed ({state})"
    }
  }
}

pub data Trial { verdict: Verdict, outputs: List<u32> }

pub type CycleLimit = Size where it > 0

// A program and its inputs, and what an undisturbed run of them does.
pub type Experiment {
  pub readonly image: Image,
  pub readonly inputs: List<u32>,
  pub readonly max_cycles: CycleLimit,
  pub readonly outputs: List<u32>,
  pub readonly final_state: State,
  pub readonly cost: Cost,
}

// A controller may loop forever, and so may one that has gone astray, so every run is cut off after
// `max_cycles`.
pub fn Experiment.new(
  take image: Image,
  take inputs: List<u32>,
  max_cycles: CycleLimit,
) -> Experiment {
  var core = Core(image, inputs)
  outputs = core.run(max_cycles)
  final_state = core.state
  cost = Cost {
    instructions: image.code.size,
    checks: image.check_count(),
    corrections: image.correction_count(),
    cycles: core.cycles,
    check_cycles: core.check_cycles,
  }

  Experiment { image, inputs, max_cycles, outputs, final_state, cost }
}

// A skip of each instruction that the undisturbed run executes.
pub fn Experiment.every_skip(self) -> List<Glitch> {
  List.filled_by(@cost.cycles, cycle => Glitch { cycle, fault: :skip })
}

// Stray jumps, spread evenly over the run's cycles and the program's addresses. None leaves the
// program, since catching those takes no checks. The same seed gives the same glitches.
pub fn Experiment.random_jumps(self, count: Size, seed: Int) -> List<Glitch> {
  var rng = random.new(seed)
  List.filled_by(count, _ => Glitch {
    cycle: rng.below(@cost.cycles),
    fault: :jump(u16(rng.below(@image.code.size))),
  })
}

// Makes one run in which all of these glitches strike. They may be in any order, and the latency is
// counted from the first that has an effect.
pub fn Experiment.inject(self, glitches: [Glitch]) -> Trial {
  spec ended = @run_with(glitches).core
  claim result.outputs == ended.checked_outputs()
  claim (result.verdict is :missed(_)) == (ended.excursion().checks_passed > 0)

  // Nothing that a stray core outputs goes unreported, and nor does a halt that looks normal.
  claim if ended.excursion().outputs > 0 or (ended.has_strayed() and ended.state == :halted) {
    result.verdict is :missed(_)
  }

  claim if glitches.size <= 1 { result.verdict is not :missed(_) }

  GlitchedRun { core, outputs, strayed_at } = @run_with(glitches)
  Trial { verdict: strayed_at.map(cycle => judge(core, cycle)) else :no_effect, outputs }
}

// The core as the run left it, and the cycle of the first glitch that had an effect.
data GlitchedRun { core: Core, outputs: List<u32>, strayed_at: Int? }

fn Experiment.run_with(self, glitches: [Glitch]) -> GlitchedRun {
  claim result.core.image == @image and result.outputs == result.core.checked_outputs()

  var core = Core(@image, @inputs), outputs = List<u32>(), strayed_at: Int? = none
  due = glitches.filter(glitch => glitch.cycle < @max_cycles).sorted_by(glitch => glitch.cycle)
  for together in due.chunks_by(glitch => glitch.cycle) {
    outputs += core.run(together[0].cycle - core.cycles)
    intended = core.pc
    for glitch in together { core.disturb(glitch.fault) }
    if core.pc != intended and strayed_at is none { strayed_at = core.cycles }
  }

  outputs += core.run(@max_cycles - core.cycles)
  GlitchedRun { core, outputs, strayed_at }
}

// Gives each glitch a run of its own, and returns their verdicts in the same order.
pub fn Experiment.inject_each(self, glitches: [Glitch]) -> List<Verdict> {
  claim result.size == glitches.size and result.all(verdict => verdict is not :missed(_))

  var order = List.filled_by(glitches.size, index => index)
  order.sort_by_int(index => glitches[index].cycle)

  // The runs are all alike until their glitches strike, so each is forked from one undisturbed
  // core.
  var verdicts = List.filled(glitches.size, Verdict.no_effect), undisturbed = Core(@image, @inputs)
  for index in order {
    glitch = glitches[index]
    if glitch.cycle >= @max_cycles { break }
    _ = undisturbed.run(glitch.cycle - undisturbed.cycles)

    var core = copy undisturbed
    core.disturb(glitch.fault)
    if core.pc == undisturbed.pc { continue }
    _ = core.run(@max_cycles - glitch.cycle)
    verdicts[index] = judge(core, glitch.cycle)
  }

  verdicts
}

fn judge(core: Core, strayed_at: Int) -> Verdict {
  :trapped(trap) = core.state else return :missed(core.state)
  :caught(Detection { trap, latency: core.cycles - strayed_at })
}
