// What a program's checks cost, and what they catch.

import ./experiment { Verdict }

// The size of a program, and the time that an undisturbed run took. Both include the checks.
// Corrections cost neither, since they ride in the spare operands of jumps and branches.
pub data Cost {
  instructions: Size,
  checks: Size,
  corrections: Size,
  cycles: Int,
  check_cycles: Int,
}

// The fraction of the code that is checks, from 0 to 1.
pub fn Cost.code_share(self) -> F64 { F64(@checks) / F64(@instructions) }

// The fraction of the run that was spent on checks, from 0 to 1.
pub fn Cost.time_share(self) -> F64 { F64(@check_cycles) / F64(@cycles) }

// How many glitches got each verdict. The latencies are of those that were caught.
pub data Summary {
  caught: Int = 0,
  missed: Int = 0,
  cut_short: Int = 0,
  no_effect: Int = 0,
  total_latency: Int = 0,
  worst_latency: Int? = none,
}

pub fn Summary.of(verdicts: [Verdict]) -> Summary {
  claim result.caught == verdicts.count(verdict => verdict is :caught(_))
  claim result.missed == verdicts.count(verdict => verdict is :missed(_))
  claim result.cut_short == verdicts.count(verdict => verdict is :cut_short(_))
  claim result.caught + result.missed + result.cut_short + result.no_effect == verdicts.size
  claim result.total_latency == verdicts.sum(verdict => latency_of(verdict) else 0)

  // The worst latency is one that occurred, and none was longer.
  claim (result.worst_latency is none) == (result.caught == 0)
  claim if result.worst_latency is some(worst) {
    verdicts.any(verdict => latency_of(verdict) == worst)
      and verdicts.all(verdict => (latency_of(verdict) else worst) <= worst)
  }

  var summary = Summary {}
  for verdict in verdicts {
    match verdict {
      :no_effect => summary.no_effect += 1
      :missed(_) => summary.missed += 1
      :cut_short(_) => summary.cut_short += 1
      :caught(detection) => {
        summary.caught += 1
        summary.total_latency += detection.latency
        summary.worst_latency = max(detection.latency, summary.worst_latency else detection.latency)
      }
    }
  }

  summary
}

spec fn latency_of(verdict: Verdict) -> Int? {
  if verdict is :caught(detection) { detection.latency } else { none }
}

// Returns none if nothing was caught.
pub fn Summary.mean_latency(self) -> F64? {
  if @caught == 0 { none } else { F64(@total_latency) / F64(@caught) }
}
