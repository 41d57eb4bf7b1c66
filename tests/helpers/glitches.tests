// Short ways to write glitches, and what should become of them.

import arrive { Cutoff, Detection, Experiment, Glitch, Limit, Trap, Trial, Verdict }

pub fn skip_at(cycle: Size) -> Glitch { Glitch { cycle, fault: :skip } }

pub fn jump_at(cycle: Size, to: Size) -> Glitch { Glitch { cycle, fault: :jump(u16(to)) } }

// A skip, and a jump to each address, at every cycle of the undisturbed run. Every address past the
// end is alike, so the first and the last stand for them all.
pub fn every_glitch(experiment: Experiment) -> List<Glitch> {
  skips = experiment.every_skip()
  addresses = List.filled_by(experiment.image.code.size + 1, at => at) + [65_535]
  skips + addresses.flat_map(at => skips.map(skip => jump_at(skip.cycle, to: at)))
}

pub fn caught(trap: Trap, latency: Int) -> Verdict { :caught(Detection { trap, latency }) }

// A run that was caught before it output anything.
pub fn silently_caught(trap: Trap, latency: Int) -> Trial {
  Trial { verdict: caught(trap, latency), outputs: [] }
}

pub fn cut_short(limit: Limit, cycles_astray: Int) -> Verdict {
  :cut_short(Cutoff { limit, cycles_astray })
}

pub fn expect_none_astray_past(cycles: Int, experiment: Experiment, glitches: [Glitch]) {
  for verdict in experiment.inject_each(glitches) {
    expect match verdict {
      :no_effect => true
      :missed(_) => false
      :caught(detection) => detection.latency <= cycles
      :cut_short(cutoff) => cutoff.cycles_astray <= cycles
    }
  }
}
