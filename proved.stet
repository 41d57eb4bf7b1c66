// The package's promises, each as a function that makes the real calls. This file is only here for
// its proofs, and the package's users can't import it.

import ./arrive { Block, Checks, Core, Fault, Image, ProgramError, assemble }

// An undisturbed program never fails a check, whatever its inputs and however long it runs. It only
// stops at a halt, at an input when there's none left, or at a load or store past the 256 words.
pub fn undisturbed_programs_pass(image: Image, inputs: [u32], cycles: Size) -> Bool {
  claim result

  var core = Core(image, inputs)
  _ = core.run(cycles)
  next = core.image.code.get(core.pc) else return false
  match core.state {
    :running => true
    :halted => next.opcode == :halt
    :out_of_input => next.opcode == :input and core.unread_inputs.is_empty()
    :trapped(:outside_memory) =>
      next.opcode is :load | :store and core.registers[Int(next.b)] +% next.operand >= 256
    :trapped(:wrong_signature | :unchecked | :outside_program) => false
  }
}

// Nor is any of its outputs held back.
pub fn undisturbed_outputs_take_effect(image: Image, inputs: [u32], cycles: Size) -> Bool {
  claim result

  var core = Core(image, inputs)
  _ = core.run(cycles)
  next = core.image.code[core.pc]
  if core.state != :running or next.opcode != :output { return true }

  // It has just passed the output's own check.
  prove core.passed_check is some(at) and Int(at) + 1 == core.pc
  value = core.registers[Int(next.a)]
  core.step() == value
}

// In one silent cycle, a restart leaves an undisturbed core just like a new one that's given the
// inputs which are still unread.
pub fn a_restart_is_a_power_on(image: Image, inputs: [u32], cycles: Size) -> Bool {
  claim result

  var core = Core(image, inputs)
  _ = core.run(cycles)
  if core.state != :running or core.image.code[core.pc].opcode != :restart { return true }
  fresh = Core(image, core.unread_inputs)
  core.step() is none and core.cycles == cycles + 1 and are_alike(core, fresh)
}

// So from then on it does what the new one would, for as long as they run.
pub fn alike_cores_stay_alike(edit one: Core, edit other: Core, cycles: Size) -> Bool {
  require one.image == other.image and are_alike(one, other)
  claim result

  for _ in 0..cycles {
    invariant are_alike(one, other)

    if one.step() != other.step() { return false }
  }

  are_alike(one, other)
}

// This leaves out only the counts of cycles and checks.
fn are_alike(one: Core, other: Core) -> Bool {
  one.state == other.state
    and one.pc == other.pc
    and one.signature == other.signature
    and one.passed_check == other.passed_check
    and one.registers == other.registers
    and one.memory == other.memory
    and one.unread_inputs == other.unread_inputs
}

// Whatever faults strike, a step only outputs if the step before it executed the check at the
// address before it, and the signature was the one that's expected there.
pub fn outputs_follow_their_checks(edit core: Core, faults: [Fault]) -> Bool {
  claim result

  (check_address, checked_signature) = (core.pc, core.signature)
  _ = core.step()
  for fault in faults { core.disturb(fault) }
  output_address = core.pc
  if core.step() is none { return true }

  core.image.code[output_address].opcode == :output
    and Int(check_address) + 1 == output_address
    and core.image.code[check_address].opcode == :check
    and checked_signature == core.image.signatures[check_address]
}

// The first step has no check before it, so it never outputs.
pub fn the_first_step_is_silent(image: Image, inputs: [u32], faults: [Fault]) -> Bool {
  claim result

  var core = Core(image, inputs)
  for fault in faults { core.disturb(fault) }
  core.step() is none
}

// After one skip or stray jump, nothing is output, the program doesn't halt as if all were well,
// and any check that it reaches traps.
pub fn one_fault_never_gets_past(
  image: Image,
  inputs: [u32],
  before: Size,
  fault: Fault,
  after: Size,
) -> Bool {
  claim result

  var core = Core(image, inputs)
  _ = core.run(before)
  if core.state != :running or fault == :jump(core.pc) { return true }
  core.disturb(fault)
  if not core.run(after).is_empty() or core.state == :halted { return false }

  if core.state != :running or core.image.code.get(core.pc)?.opcode != :check { return true }
  _ = core.step()
  core.state == :trapped(:wrong_signature)
}

// With any policy but `:outputs`, one fault is caught within the program's length plus two cycles,
// unless the input runs out first.
pub fn one_fault_is_soon_caught(
  program: [Block],
  checks: Checks,
  deadline: Int?,
  inputs: [u32],
  before: Size,
  fault: Fault,
) -> Bool fails ProgramError {
  claim if succeeds { result }

  image = assemble(program, checks, deadline)
  var core = Core(image, inputs)
  _ = core.run(before)
  if checks == :outputs or core.state != :running or fault == :jump(core.pc) { return true }
  core.disturb(fault)
  _ = core.run(image.code.size + 2)
  core.state is :trapped(_) | :out_of_input
}

// No single fault leaves a core running for as many cycles as the image's bound.
pub fn one_fault_never_outlasts_the_bound(
  image: Image,
  inputs: [u32],
  before: Size,
  fault: Fault,
) -> Bool {
  claim result

  :bounded(bound) = image.latency_bound() else return true
  var core = Core(image, inputs)
  _ = core.run(before)
  if core.state != :running or fault == :jump(core.pc) { return true }
  core.disturb(fault)
  _ = core.run(bound.cycles)
  core.state is :trapped(_) | :out_of_input
}

// With a deadline, under any policy, one fault is caught within that many cycles, unless the input
// runs out first.
pub fn one_fault_is_caught_by_the_deadline(
  program: [Block],
  checks: Checks,
  deadline: Size,
  inputs: [u32],
  before: Size,
  fault: Fault,
) -> Bool fails ProgramError {
  claim if succeeds { result }

  image = assemble(program, checks, deadline)
  var core = Core(image, inputs)
  _ = core.run(before)
  if core.state != :running or fault == :jump(core.pc) { return true }
  core.disturb(fault)
  _ = core.run(deadline)
  core.state is :trapped(_) | :out_of_input
}

// Whatever faults have struck a core, counting from the last of them it traps, passes a check or
// runs out of input within the image's bound, and so within its deadline.
pub fn a_check_follows_a_burst_within_the_bound(edit core: Core) -> Bool {
  claim result

  :bounded(bound) = core.image.latency_bound() else return true
  has_just_passed = core.passed_check is some(at) and Int(at) + 1 == core.pc
  if core.state != :running or has_just_passed { return true }
  checks_passed = core.checks_passed
  _ = core.run(bound.cycles)
  core.state is :trapped(_) | :out_of_input or core.checks_passed > checks_passed
}
