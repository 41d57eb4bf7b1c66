// Short ways to write glitches, and what should become of them.

import arrive { Experiment, Glitch }

pub fn expect_none_astray_past(cycles: Int, experiment: Experiment, glitches: [Glitch]) {
  for verdict in experiment.inject_each(glitches) {
    expect match verdict {
      :no_effect => true
      :missed(_) => false
      :caught(detection) => detection.latency <= cycles
      :cut_short(cutoff) => cutoff.cycles_astray <= cycles
    }
  }
}
