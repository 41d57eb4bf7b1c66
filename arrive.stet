// A core that folds executed instructions into a running signature and checks it at marked points,
// catching jumps that a glitch sent to the wrong place.

pub module

import ./src/blocks
import ./src/core
import ./src/experiment
import ./src/image
import ./src/instruction
import ./src/latency
import ./src/layout
import ./src/proofs/checked_loops
import ./src/report

// Writing a program.
pub type Block = blocks.Block
pub type Condition = blocks.Condition
pub type Exit = blocks.Exit<Text>
pub type Operation = blocks.Operation
pub type Register = instruction.Register

// Assembling it.
pub type Address = instruction.Address
pub type Checks = layout.Checks
pub type Image = image.Image
pub type Instruction = instruction.Instruction
pub type Opcode = instruction.Opcode
pub type ProgramError = blocks.ProgramError
pub type Signature = instruction.Signature

// How long a glitch could go uncaught in it.
pub type Bound = latency.Bound
pub type LatencyBound = latency.LatencyBound

// Running it.
pub type Core = core.Core
pub type Fault = core.Fault
pub type State = core.State
pub type Trap = core.Trap

// Injecting glitches.
pub type Cost = report.Cost
pub type Cutoff = report.Cutoff
pub type CycleLimit = experiment.CycleLimit
pub type Detection = report.Detection
pub type Experiment = experiment.Experiment
pub type Glitch = experiment.Glitch
pub type Limit = report.Limit
pub type Summary = report.Summary
pub type Trial = report.Trial
pub type Verdict = report.Verdict

// Lays out a program with its checks, works out the signature that's expected at each address, and
// adds corrections where routes join. The program starts at its first block.
//
// With a deadline, it adds checks until the image's latency bound is no more than that many cycles.
pub fn assemble(program: [Block], checks: Checks = :loops, deadline: Int? = none) -> Image
    fails ProgramError {
  claim if succeeds and deadline is none {
    result.check_count() <= layout.most_checks(blocks.place(program), checks)
  }

  claim if succeeds and checks != :outputs { checked_loops.checks_its_loops(result.code) }
  claim if succeeds and deadline is some(cycles) {
    cycles >= 2 and result.latency_bound() is :bounded(bound) and bound.cycles <= cycles
  }

  if deadline is some(cycles) and cycles < blocks.least_deadline {
    fail :deadline_too_short(cycles)
  }

  signed = image.sign(layout.lay_out(blocks.place(program), checks, deadline))

  // The search that chooses the checks isn't proved, so its answer is checked.
  if deadline is some(cycles) and not meets(signed, cycles) {
    panic("the added checks meet the deadline")
  }

  signed
}

fn meets(signed: Image, deadline: Int) -> Bool {
  signed.latency_bound() is :bounded(bound) and bound.cycles <= deadline
}
