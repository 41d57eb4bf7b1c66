import arrive {
  Checks, Core, Cost, Cutoff, CycleLimit, Detection, Experiment, Glitch, Instruction, Limit, State,
  Trial, Verdict, assemble,
}
import random
import ./helpers/glitches { jump_at, skip_at }
import ./helpers/samples { Shape, deadlines, quiet_sample, sample }

const max_cycles = 300

// A plain processor, which knows only the encoded words and the first signature.
data Machine {
  words: List<u64>,
  inputs: List<u32>,
  signature: u32,
  pc: Int = 0,
  executed: List<Int> = [],
  registers: List<u32> = List.filled(16, u32(0)),
  memory: List<u32> = List.filled(256, u32(0)),
  outputs: List<u32> = [],
}

fn Machine.step(edit self) -> State {
  word = @words.get(@pc) else return :trapped(:outside_program)
  (code, a, b) = (word >> 56, Int((word >> 52) & 15), Int((word >> 48) & 15))
  (x, y, operand) = (@registers[a], @registers[b], u32.wrap(word))

  follows_check = @executed.last() == @pc - 1 and @words[@pc - 1] >> 56 == 0x10
  if code is 0x0f | 0x14 and not follows_check { return :trapped(:unchecked) }
  if code is 0x0c | 0x0d and y +% operand > 255 { return :trapped(:outside_memory) }
  if code == 0x10 and @signature != operand { return :trapped(:wrong_signature) }
  if code == 0x0e and @inputs.is_empty() { return :out_of_input }
  if code == 0x14 { return :halted }

  results = [operand, y, x +% operand, x +% y, x -% y, x *% y, x & y, x | y, x ^ y]
  if code <= 0x09 { @registers[a] = results[Int(code) - 1] }
  if code == 0x0a { @registers[a] = x <<% (y % 32) }
  if code == 0x0b { @registers[a] = x >> (y % 32) }
  if code == 0x0c { @registers[a] = @memory[y +% operand] }
  if code == 0x0d { @memory[y +% operand] = x }
  if code == 0x0e { @registers[a] = @inputs.remove(0) }
  if code == 0x0f { @outputs.push(x) }
  if code == 0x15 {
    @registers = List.filled(16, u32(0))
    @memory = List.filled(256, u32(0))
  }

  is_taken = (code == 0x11 and x == y) or (code == 0x12 and x < y) or code == 0x13
  folded = if code is 0x11 | 0x12 and not is_taken { ~word & 0xffff_ffff_0000_0000 } else { word }
  product = (@signature ^ scramble(scramble(u32(folded >> 32)))) *% 0x9e37_79b1
  @signature = ((product <<% 15) | (product >> 17)) ^ scramble(u32.wrap(folded))
  @executed.push(@pc)
  @pc = if code == 0x15 { 0 } else if is_taken { Int((word >> 32) & 0xffff) } else { @pc + 1 }
  :running
}

fn scramble(value: u32) -> u32 {
  var x = value
  for _ in 0..2 { x = (x ^ (x / 65_536)) *% 0x045d_9f3b }
  x ^ (x / 65_536)
}

fn machine_for(experiment: Experiment) -> Machine {
  Machine {
    words: experiment.image.code.map(instruction => instruction.word()),
    inputs: experiment.inputs,
    signature: experiment.image.signatures[0],
  }
}

fn plain_trial(experiment: Experiment, glitches: [Glitch]) -> Trial {
  var machine = machine_for(experiment), state = State.running, latency: Int? = none
  var has_got_past = false, limit = Limit.max_cycles
  for cycle in 0..max_cycles {
    if experiment.max_astray is some(most) and latency == most {
      limit = :max_astray
      break
    }

    intended = machine.pc
    for glitch in glitches.filter(glitch => glitch.cycle == cycle) {
      machine.pc = if glitch.fault is :jump(address) {
        Int(address)
      } else {
        (machine.pc + 1) % 65_536
      }
    }

    if latency is not none or machine.pc != intended { latency = (latency else 0) + 1 }
    is_check = machine.words.get(machine.pc) is some(word) and word >> 56 == 0x10
    state = machine.step()
    if state != :running { break }
    if is_check and latency is not none { has_got_past = true }
  }

  cycles = latency else return Trial { verdict: :no_effect, outputs: machine.outputs }
  verdict: Verdict = match state {
    _ if has_got_past => :missed(state)
    :trapped(trap) => :caught(Detection { trap, latency: cycles })
    :out_of_input => :cut_short(Cutoff { limit: :input, cycles_astray: cycles })
    :running => :cut_short(Cutoff { limit, cycles_astray: cycles })
    :halted => panic("a halt follows a passed check")
  }

  Trial { verdict, outputs: machine.outputs }
}

fn any_experiment(seed: u64, checks: Checks) -> Experiment {
  drawn = sample(seed, each(Shape.all))
  max_astray: CycleLimit? = each(none, 1 + random.stream(seed, 5).below(12))
  Experiment(assemble(drawn.program, checks, each(deadlines)), drawn.inputs, max_cycles, max_astray)
}

// Many share a cycle, some come about when the run is cut off, and a few leave the program.
fn any_glitches(seed: u64, experiment: Experiment, count: Size) -> List<Glitch> {
  var rng = random.stream(seed, 1)
  List.filled_by(count, _ => {
    cycles = [rng.below(4), rng.below(40), rng.below(max_cycles), max_cycles - 3 + rng.below(6)]
    cycle = cycles[rng.below(4)]
    address = rng.below(experiment.image.code.size + 2)
    if rng.chance(0.3) { skip_at(cycle) } else { jump_at(cycle, to: address) }
  })
}

test "an undisturbed run costs what it does on a plain processor" (seed: u64, checks: Checks) {
  experiment = any_experiment(seed, checks)
  var machine = machine_for(experiment), state = State.running, fetched = List<u64>()
  while state == :running and fetched.size < max_cycles {
    fetched.push(machine.words[machine.pc])
    state = machine.step()
  }

  expect experiment.outputs == machine.outputs and experiment.final_state == state
  expect experiment.cost == Cost {
    instructions: machine.words.size,
    checks: machine.words.count(word => word >> 56 == 0x10),
    corrections: machine.words.count(
      word => word >> 56 is 0x11..=0x13 | 0x15 and u32.wrap(word) != 0
    ),
    cycles: fetched.size,
    check_cycles: fetched.count(word => word >> 56 == 0x10),
  }
}

test "single glitches get the verdicts that a plain processor gives" (seed: u64, checks: Checks) {
  experiment = any_experiment(seed, checks)
  glitches = any_glitches(seed, experiment, 20)
  expect experiment.inject_each(glitches)
    == glitches.map(glitch => plain_trial(experiment, [glitch]).verdict)
}

test "so does a burst of them in one run" (seed: u64, checks: Checks, count: u8) {
  experiment = any_experiment(seed, checks)
  glitches = any_glitches(seed, experiment, count % 8)
  expect experiment.inject(glitches) == plain_trial(experiment, glitches)
}

// Few bursts cancel out by luck, so these run an instruction's twin in its place and jump back.
test "so does a burst that gets past a check" (seed: u64, checks: Checks, count: u8) {
  experiment = any_experiment(seed, checks)
  code = experiment.image.code
  var core = Core(experiment.image, experiment.inputs)
  while core.state == :running and core.cycles < 40 {
    if code.find_last_where(other => other == code[core.pc]) is some(twin) and twin != core.pc {
      detour = [jump_at(core.cycles, to: twin), jump_at(core.cycles + 1, to: core.pc + 1)]

      glitches = detour + any_glitches(seed, experiment, count % 3)
      expect experiment.inject(glitches) == plain_trial(experiment, glitches)
    }

    _ = core.step()
  }
}

test "a run that ends within `max_astray` is as it would be without" (seed: u64, count: u8) {
  drawn = quiet_sample(seed, each(Shape.all))
  unlimited = Experiment(assemble(drawn.program, each(Checks.all)), drawn.inputs, max_cycles)
  glitches = any_glitches(seed, unlimited, 1 + count % 4)
  trial = unlimited.inject(glitches)
  needed = match trial.verdict {
    :no_effect => 1
    :missed(_) => max_cycles
    :caught(detection) => detection.latency
    :cut_short(cutoff) => cutoff.cycles_astray
  }

  for max_astray in [needed, needed + 1, 1 << 56] {
    expect Experiment(unlimited.image, drawn.inputs, max_cycles, max_astray).inject(glitches)
      == trial
  }
}

test "one glitch never leads to a wrong output" (seed: u64, checks: Checks) {
  experiment = any_experiment(seed, checks)
  for glitch in any_glitches(seed, experiment, 20) {
    outputs = experiment.inject([glitch]).outputs
    expect outputs == experiment.outputs.first_items(outputs.size)
  }
}

// A correction only serves the signature, so it's no part of what an instruction does.
fn next_action(core: Core) -> Instruction? {
  instruction = try core.image.code.get(core.pc)
  if instruction.opcode.jumps { Instruction { ..instruction, operand: 0 } } else { instruction }
}

// A second jump could take a core that's astray to any address that expects its signature. That's
// harmless only if it has done just what it would have anyway. The seeds are fixed, since among
// enough programs some signatures would match by chance.
test "only the very same instructions give a stray core a signature that's expected somewhere" {
  set_time_limit(120s)
  drawn = sample(u64(each(0..2000)), :small)
  image = assemble(drawn.program)
  var start = Core(image, drawn.inputs)
  while start.state == :running and start.cycles < 20 {
    for landing in 0..image.code.size {
      if landing == start.pc { continue }
      var undisturbed = copy start, stray = copy start, has_done_the_same = true
      stray.disturb(:jump(u16(landing)))
      while stray.state == :running {
        if image.signatures.has(stray.signature) {
          expect has_done_the_same and stray.signature == undisturbed.signature
        }

        if next_action(stray) != next_action(undisturbed) { has_done_the_same = false }
        _ = stray.step()
        _ = undisturbed.step()
      }
    }

    _ = start.step()
  }
}

test "with checks in its loops, a stray jump to any address is soon caught" (seed: u64, cycle: u8) {
  checks = each(Checks.loops, Checks.blocks, Checks.instructions)

  // A core that runs out of input stops short of its next check, so this one has enough.
  drawn = sample(seed, each(Shape.all))
  image = assemble(drawn.program, checks)
  size = image.code.size
  cycles = max_cycles + size
  experiment = Experiment(image, drawn.inputs + List.filled(cycles, u32(1)), cycles)
  limit = match checks {
    :instructions => 2
    :blocks => 8  // A branch and a jump, and then a sample's five operations and their check.
    else => size + 2
  }

  jumps = List.filled_by(size + 1, at => jump_at(cycle % 50, to: at))
  for verdict in experiment.inject_each(jumps) {
    expect verdict is :no_effect or (verdict is :caught(detection) and detection.latency <= limit)
  }
}
