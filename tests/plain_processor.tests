// Costs and verdicts, against a plain model of the processor.

import arrive {
  Checks, Core, Cost, Cutoff, Detection, Experiment, Glitch, Limit, State, Trial, Verdict,
}
import ./helpers/glitches { jump_at }
import ./helpers/samples { any_experiment, any_glitches, sample_cycles }

// A plain processor, which knows only the encoded words and the first signature.
data Machine {
  words: List<u64>,
  inputs: List<u32>,
  signature: u32,
  pc: Int = 0,
  executed: List<Int> = [],
  registers: List<u32> = List.filled(16, u32(0)),
  memory: List<u32> = List.filled(256, u32(0)),
  outputs: List<u32> = [],
}

fn Machine.step(edit self) -> State {
  word = @words.get(@pc) else return :trapped(:outside_program)
  (code, a, b) = (word >> 56, Int((word >> 52) & 15), Int((word >> 48) & 15))
  (x, y, operand) = (@registers[a], @registers[b], u32.wrap(word))

  follows_check = @executed.last() == @pc - 1 and @words[@pc - 1] >> 56 == 0x10
  if code is 0x0f | 0x14 and not follows_check { return :trapped(:unchecked) }
  if code is 0x0c | 0x0d and y +% operand > 255 { return :trapped(:outside_memory) }
  if code == 0x10 and @signature != operand { return :trapped(:wrong_signature) }
  if code == 0x0e and @inputs.is_empty() { return :out_of_input }
  if code == 0x14 { return :halted }

  results = [operand, y, x +% operand, x +% y, x -% y, x *% y, x & y, x | y, x ^ y]
  if code <= 0x09 { @registers[a] = results[Int(code) - 1] }
  if code == 0x0a { @registers[a] = x <<% (y % 32) }
  if code == 0x0b { @registers[a] = x >> (y % 32) }
  if code == 0x0c { @registers[a] = @memory[y +% operand] }
  if code == 0x0d { @memory[y +% operand] = x }
  if code == 0x0e { @registers[a] = @inputs.remove(0) }
  if code == 0x0f { @outputs.push(x) }
  if code == 0x15 {
    @registers = List.filled(16, u32(0))
    @memory = List.filled(256, u32(0))
  }

  is_taken = (code == 0x11 and x == y) or (code == 0x12 and x < y) or code == 0x13
  folded = if code is 0x11 | 0x12 and not is_taken { ~word & 0xffff_ffff_0000_0000 } else { word }
  product = (@signature ^ scramble(scramble(u32(folded >> 32)))) *% 0x9e37_79b1
  @signature = ((product <<% 15) | (product >> 17)) ^ scramble(u32.wrap(folded))
  @executed.push(@pc)
  @pc = if code == 0x15 { 0 } else if is_taken { Int((word >> 32) & 0xffff) } else { @pc + 1 }
  :running
}

fn scramble(value: u32) -> u32 {
  var x = value
  for _ in 0..2 { x = (x ^ (x / 65_536)) *% 0x045d_9f3b }
  x ^ (x / 65_536)
}

fn machine_for(experiment: Experiment) -> Machine {
  Machine {
    words: experiment.image.code.map(instruction => instruction.word()),
    inputs: experiment.inputs,
    signature: experiment.image.signatures[0],
  }
}

fn plain_trial(experiment: Experiment, glitches: [Glitch]) -> Trial {
  var machine = machine_for(experiment), state = State.running, latency: Int? = none
  var has_got_past = false, limit = Limit.max_cycles
  for cycle in 0..sample_cycles {
    if experiment.max_astray is some(most) and latency == most {
      limit = :max_astray
      break
    }

    intended = machine.pc
    for glitch in glitches.filter(glitch => glitch.cycle == cycle) {
      machine.pc = if glitch.fault is :jump(address) {
        Int(address)
      } else {
        (machine.pc + 1) % 65_536
      }
    }

    if latency is not none or machine.pc != intended { latency = (latency else 0) + 1 }
    is_check = machine.words.get(machine.pc) is some(word) and word >> 56 == 0x10
    state = machine.step()
    if state != :running { break }
    if is_check and latency is not none { has_got_past = true }
  }

  cycles = latency else return Trial { verdict: :no_effect, outputs: machine.outputs }
  verdict: Verdict = match state {
    _ if has_got_past => :missed(state)
    :trapped(trap) => :caught(Detection { trap, latency: cycles })
    :out_of_input => :cut_short(Cutoff { limit: :input, cycles_astray: cycles })
    :running => :cut_short(Cutoff { limit, cycles_astray: cycles })
    :halted => panic("a halt follows a passed check")
  }

  Trial { verdict, outputs: machine.outputs }
}

test "an undisturbed run costs what it does on a plain processor" (seed: u64, checks: Checks) {
  experiment = any_experiment(seed, checks)
  var machine = machine_for(experiment), state = State.running, fetched = List<u64>()
  while state == :running and fetched.size < sample_cycles {
    fetched.push(machine.words[machine.pc])
    state = machine.step()
  }

  expect experiment.outputs == machine.outputs and experiment.final_state == state
  expect experiment.cost == Cost {
    instructions: machine.words.size,
    checks: machine.words.count(word => word >> 56 == 0x10),
    corrections: machine.words.count(
      word => word >> 56 is 0x11..=0x13 | 0x15 and u32.wrap(word) != 0
    ),
    cycles: fetched.size,
    check_cycles: fetched.count(word => word >> 56 == 0x10),
  }
}

test "single glitches get the verdicts that a plain processor gives" (seed: u64, checks: Checks) {
  experiment = any_experiment(seed, checks)
  glitches = any_glitches(seed, experiment, 20)
  expect experiment.inject_each(glitches)
    == glitches.map(glitch => plain_trial(experiment, [glitch]).verdict)
}

test "a burst gets the verdict and outputs that a plain processor gives" (
  seed: u64,
  checks: Checks,
  count: u8,
) {
  experiment = any_experiment(seed, checks)
  glitches = any_glitches(seed, experiment, count % 8)
  expect experiment.inject(glitches) == plain_trial(experiment, glitches)
}

// Few bursts cancel out by luck, so these run an instruction's twin in its place and jump back.
test "a burst that gets past a check is judged as on a plain processor" (
  seed: u64,
  checks: Checks,
  count: u8,
) {
  experiment = any_experiment(seed, checks)
  code = experiment.image.code
  var core = Core(experiment.image, experiment.inputs)
  while core.state == :running and core.cycles < 40 {
    if code.find_last_where(other => other == code[core.pc]) is some(twin) and twin != core.pc {
      detour = [jump_at(core.cycles, to: twin), jump_at(core.cycles + 1, to: core.pc + 1)]

      glitches = detour + any_glitches(seed, experiment, count % 3)
      expect experiment.inject(glitches) == plain_trial(experiment, glitches)
    }

    _ = core.step()
  }
}
