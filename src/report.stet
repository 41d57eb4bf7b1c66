// What an experiment reports: the checks' cost, each run's verdict, and a summary of many.

import ./core { State, Trap }
import ./latency { cycles_text }

// The size of a program, and the time that an undisturbed run took. Both include the checks.
// Corrections cost neither, since they ride in the spare operands of jumps and branches.
pub data Cost {
  instructions: Size,
  checks: Size,
  corrections: Size,
  cycles: Int,
  check_cycles: Int,
}

// The fraction of the code that is checks, from 0 to 1.
pub fn Cost.code_share(self) -> F64 { F64(@checks) / F64(@instructions) }

// The fraction of the run that was spent on checks, from 0 to 1.
pub fn Cost.time_share(self) -> F64 { F64(@check_cycles) / F64(@cycles) }

// The latency counts the cycles after the glitch, including the one that trapped.
pub data Detection { trap: Trap, latency: Int }

// What ran out.
pub type Limit = input | max_cycles | max_astray

// The cycles are counted as a latency is, so they include one that found no input.
pub data Cutoff { limit: Limit, cycles_astray: Int }

// A run gets the first of these that fits.
pub type Verdict =
  // The glitch came after the run had ended, or sent the core where it was going anyway.
  | no_effect
  // A check passed after the core went astray. The run ended in this state, which may be a trap.
  | missed(State)
  | caught(Detection)
  // The core was still astray when the run ended, and might never have been caught.
  | cut_short(Cutoff)

Verdict is Shown {
  fn text(self) -> Text {
    match self {
      :no_effect => "no effect"
      :missed(:trapped(trap)) => "missed (trapped later: {trap})"
      :missed(state) => "missed ({state})"
      :caught(found) => "caught in {cycles_text(found.latency)} ({found.trap})"
      :cut_short(cutoff) => {
        limit = if cutoff.limit == :input { "the input" } else { cutoff.limit.name }
        "cut short by {limit} after {cycles_text(cutoff.cycles_astray)}"
      }
    }
  }
}

pub data Trial { verdict: Verdict, outputs: List<u32> }

// How many glitches got each verdict. The latencies are of those that were caught.
pub data Summary {
  caught: Int = 0,
  missed: Int = 0,
  cut_short: Int = 0,
  no_effect: Int = 0,
  total_latency: Int = 0,
  worst_latency: Int? = none,
}

pub fn Summary.of(verdicts: [Verdict]) -> Summary {
  claim result.caught == verdicts.count(verdict => verdict is :caught(_))
  claim result.missed == verdicts.count(verdict => verdict is :missed(_))
  claim result.cut_short == verdicts.count(verdict => verdict is :cut_short(_))
  claim result.caught + result.missed + result.cut_short + result.no_effect == verdicts.size
  claim result.total_latency == verdicts.sum(verdict => latency_of(verdict) else 0)

  // The worst latency is one that occurred, and none was longer.
  claim (result.worst_latency is none) == (result.caught == 0)
  claim if result.worst_latency is some(worst) {
    verdicts.any(verdict => latency_of(verdict) == worst)
      and verdicts.all(verdict => (latency_of(verdict) else worst) <= worst)
  }

  var summary = Summary {}
  for verdict in verdicts {
    match verdict {
      :no_effect => summary.no_effect += 1
      :missed(_) => summary.missed += 1
      :cut_short(_) => summary.cut_short += 1
      :caught(detection) => {
        summary.caught += 1
        summary.total_latency += detection.latency
        summary.worst_latency = max(detection.latency, summary.worst_latency else detection.latency)
      }
    }
  }

  summary
}

spec fn latency_of(verdict: Verdict) -> Int? {
  if verdict is :caught(detection) { detection.latency } else { none }
}

// Returns none if nothing was caught.
pub fn Summary.mean_latency(self) -> F64? {
  if @caught == 0 { none } else { F64(@total_latency) / F64(@caught) }
}
