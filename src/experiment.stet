// Injects glitches into runs of a program, and reports which were caught and how quickly.

import random
import ./core { Core, Fault, State }
import ./image { Image }
import ./report { Cost, Cutoff, Detection, Limit, Trial, Verdict }

// The fault strikes once `cycle` instructions have been executed.
pub data Glitch { cycle: Size, fault: Fault }

pub type CycleLimit = Size where it > 0

// A program and its inputs, and what an undisturbed run of them does.
pub type Experiment {
  pub readonly image: Image,
  pub readonly inputs: List<u32>,
  pub readonly max_cycles: CycleLimit,
  pub readonly max_astray: CycleLimit?,
  pub readonly outputs: List<u32>,
  pub readonly final_state: State,
  pub readonly cost: Cost,
}

// A controller may loop forever, and so may one that has gone astray, so every run is cut off after
// `max_cycles`. A run with glitches also ends once it has been astray for `max_astray` cycles.
pub fn Experiment.new(
  take image: Image,
  take inputs: List<u32>,
  max_cycles: CycleLimit,
  max_astray: CycleLimit? = none,
) -> Experiment {
  var core = Core(image, inputs)
  outputs = core.run(max_cycles)
  final_state = core.state
  cost = Cost {
    instructions: image.code.size,
    checks: image.check_count(),
    corrections: image.correction_count(),
    cycles: core.cycles,
    check_cycles: core.check_cycles,
  }

  Experiment { image, inputs, max_cycles, max_astray, outputs, final_state, cost }
}

// A skip of each instruction that the undisturbed run executes.
pub fn Experiment.every_skip(self) -> List<Glitch> {
  List.filled_by(@cost.cycles, cycle => Glitch { cycle, fault: :skip })
}

// Stray jumps, spread evenly over the run's cycles and the program's addresses. None leaves the
// program, since catching those takes no checks. The same seed gives the same glitches.
pub fn Experiment.random_jumps(self, count: Size, seed: Int) -> List<Glitch> {
  var rng = random.new(seed)
  List.filled_by(count, _ => Glitch {
    cycle: rng.below(@cost.cycles),
    fault: :jump(u16(rng.below(@image.code.size))),
  })
}

// Makes one run in which all of these glitches strike. They may be in any order, and the run is
// judged from the first that has an effect.
pub fn Experiment.inject(self, glitches: [Glitch]) -> Trial {
  spec ended = @run_with(glitches).0.core
  claim result.outputs == ended.checked_outputs()
  claim (result.verdict == :no_effect) == not ended.has_strayed()
  claim (result.verdict is :missed(_)) == (ended.excursion().checks_passed > 0)

  // Nothing that a stray core outputs goes unreported, and nor does a halt that looks normal.
  claim if ended.excursion().outputs > 0 or (ended.has_strayed() and ended.state == :halted) {
    result.verdict is :missed(_)
  }

  claim if glitches.size <= 1 { result.verdict is not :missed(_) }

  // No run is followed for longer than `max_astray`, whatever its verdict.
  claim if @max_astray is some(most) { ended.excursion().cycles <= most }
  claim keeps_to(@max_astray, result.verdict)

  (run, outputs) = @run_with(glitches)
  Trial { verdict: @judge(run), outputs }
}

// No verdict tells of more cycles than `max_astray`, or blames it for a run that had fewer.
spec fn keeps_to(max_astray: CycleLimit?, verdict: Verdict) -> Bool {
  match verdict {
    :no_effect | :missed(_) => true
    :cut_short(cutoff) if cutoff.limit == :max_astray =>
      max_astray is some(most) and cutoff.cycles_astray == most
    :cut_short(cutoff) => if max_astray is some(most) { cutoff.cycles_astray <= most } else { true }
    :caught(detection) => if max_astray is some(most) { detection.latency <= most } else { true }
  }
}

// The run as it ended, and its outputs.
fn Experiment.run_with(self, glitches: [Glitch]) -> (Run, List<u32>) {
  spec ended = result.0
  claim ended.core.image == @image and result.1 == ended.core.checked_outputs()
  claim ended.knows_where_it_strayed()
  claim if glitches.size <= 1 { ended.core.excursion().checks_passed == 0 }
  claim if ended.strayed_at is not none { @has_ended(ended) }

  var run = Run { core: Core(@image, @inputs) }, outputs = List<u32>()
  due = glitches.sorted_by(glitch => glitch.cycle)
  groups = due.chunks_by(glitch => glitch.cycle)
  proof groups_come_in_order(due)
  for at, together in groups {
    invariant run.knows_where_it_strayed()
    invariant if at > 0 and run.core.state == :running {
      run.core.cycles == groups[at - 1][0].cycle
    }

    invariant if at == 0 { run.core.fault_count() == 0 and run.strayed_at is none }
    invariant if glitches.size <= 1 { run.core.fault_count() <= 1 }

    if together[0].cycle >= @end_of(run) { break }
    outputs += run.advance_to(together[0].cycle)
    run.strike(together)
  }

  outputs += run.advance_to(@end_of(run))
  (run, outputs)
}

// So a running core executes something between one group of glitches and the next.
proof fn groups_come_in_order(due: [Glitch]) {
  require every at in 1..due.size { due[at - 1].cycle <= due[at].cycle }

  spec groups = due.chunks_by(glitch => glitch.cycle)
  claim if due.size > 0 { groups[0][0] == due[0] }
  claim every at in 1..groups.size { groups[at - 1][0].cycle < groups[at][0].cycle }

  if due.size > 0 { groups_come_in_order(due[groups[0].size..]) }
}

// Gives each glitch a run of its own, and returns their verdicts in the same order.
pub fn Experiment.inject_each(self, glitches: [Glitch]) -> List<Verdict> {
  claim result.size == glitches.size and result.all(verdict => verdict is not :missed(_))
  claim result.all(verdict => keeps_to(@max_astray, verdict))

  var order = List.filled_by(glitches.size, index => index)
  order.sort_by_int(index => glitches[index].cycle)

  // The runs are all alike until their glitches strike, so each is forked from one undisturbed run.
  var verdicts = List.filled(glitches.size, Verdict.no_effect)
  var undisturbed = Run { core: Core(@image, @inputs) }
  for index in order {
    // Each fork gets the only fault of its run, which is why none is missed.
    invariant undisturbed.core.fault_count() == 0 and undisturbed.strayed_at is none
    invariant verdicts.all(verdict => verdict is not :missed(_))

    glitch = glitches[index]
    if glitch.cycle >= @end_of(undisturbed) { break }
    _ = undisturbed.advance_to(glitch.cycle)

    var run = Run { core: undisturbed.core }
    run.strike([glitch])
    if run.strayed_at is none { continue }
    _ = run.advance_to(@end_of(run))
    verdicts[index] = @judge(run)
  }

  verdicts
}

// A core, and how far it had got at the first glitch that had an effect.
data Run { core: Core, strayed_at: Progress? = none }

data Progress { cycles: Int, checks_passed: Int }

spec fn Run.knows_where_it_strayed(self) -> Bool {
  progress = @strayed_at else return not @core.has_strayed()
  @core.has_strayed()
    and @core.excursion().cycles == @core.cycles - progress.cycles
    and @core.excursion().checks_passed == @core.checks_passed - progress.checks_passed
}

// Goes on to this cycle, unless the core stops first, and returns what it output on the way.
fn Run.advance_to(edit self, cycle: Int) -> List<u32> {
  proved require @knows_where_it_strayed()
  claim @knows_where_it_strayed() and @strayed_at == old @strayed_at
  claim @core.checked_outputs() == (old @core).checked_outputs() + result
  claim @core.fault_count() == (old @core).fault_count()
  claim @core.cycles <= cycle and (@core.state != :running or @core.cycles == cycle)

  // A core that has strayed has then spent a cycle astray, unless it was at this cycle already.
  claim if @strayed_at is not none {
    @core.excursion().cycles > 0 or (old @core.state == :running and old @core.cycles == cycle)
  }

  @core.run(cycle - @core.cycles)
}

// The glitches share a cycle, so they have no effect if they leave the counter where it was.
fn Run.strike(edit self, together: [Glitch]) {
  proved require @knows_where_it_strayed()

  // Otherwise these could undo the last glitches before the core had executed anything astray.
  proved require @strayed_at is none or @core.excursion().cycles > 0
  claim @knows_where_it_strayed()
  claim @core.checked_outputs() == (old @core).checked_outputs()
  claim if (old @core).fault_count() == 0 { @core.fault_count() <= together.size }

  intended = @core.pc
  for struck, glitch in together {
    invariant if (old @core).fault_count() == 0 { @core.fault_count() <= struck }

    @core.disturb(glitch.fault)
  }

  if @core.pc != intended and @strayed_at is none {
    @strayed_at = Progress { cycles: @core.cycles, checks_passed: @core.checks_passed }
  }
}

// How many cycles the run may take in all.
fn Experiment.end_of(self, run: Run) -> Int {
  strayed_at = run.strayed_at else return @max_cycles
  most = @max_astray else return @max_cycles
  min(strayed_at.cycles + most, @max_cycles)
}

spec fn Experiment.has_ended(self, run: Run) -> Bool {
  run.core.cycles <= @end_of(run)
    and (run.core.state != :running or run.core.cycles == @end_of(run))
}

fn Experiment.judge(self, run: Run) -> Verdict {
  proved require run.knows_where_it_strayed()
  claim (result is :missed(_)) == (run.core.excursion().checks_passed > 0)

  strayed_at = run.strayed_at else return :no_effect
  if run.core.checks_passed > strayed_at.checks_passed { return :missed(run.core.state) }

  cycles_astray = run.core.cycles - strayed_at.cycles
  match run.core.state {
    :halted => :missed(:halted)  // It can only have halted by passing a check.
    :trapped(trap) => :caught(Detection { trap, latency: cycles_astray })
    :out_of_input => :cut_short(Cutoff { limit: :input, cycles_astray })
    :running => {
      limit: Limit = if run.core.cycles == @max_cycles { :max_cycles } else { :max_astray }
      :cut_short(Cutoff { limit, cycles_astray })
    }
  }
}
