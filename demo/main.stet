// A program that uses the package. It shows a signed relay, glitches it, and compares the places
// where checks can go.

import arrive { Checks, Experiment, Glitch, Summary, assemble }
import unicode
import ./relay

fn relay_with(checks: Checks, deadline: Int? = none) -> Experiment {
  Experiment(assemble(relay.program, checks, deadline), relay.readings(100), max_cycles: 10_000)
}

fn show_false_trips(experiment: Experiment) {
  trip = experiment.image.code.find_last_where(instruction => instruction.opcode == :output)
    else panic("the relay has an output")

  Console.print(
    "Undisturbed, it outputs {experiment.outputs}: 1 closes the breaker and 0 opens it."
  )
  for address in [trip, trip - 2] {
    trial = experiment.inject([Glitch { cycle: 50, fault: :jump(u16(address)) }])
    Console.print("A stray jump to {address} outputs {trial.outputs}, and is {trial.verdict}.")
  }
}

fn comparison_rows() -> List<List<Text>> {
  Checks.all.map(checks => comparison_row(checks))
    + [7, 4].map(deadline => comparison_row(:loops, deadline))
}

fn comparison_row(checks: Checks, deadline: Int? = none) -> List<Text> {
  experiment = relay_with(checks, deadline)
  glitches = experiment.every_skip() + experiment.random_jumps(10_000, seed: 1)
  summary = Summary.of(experiment.inject_each(glitches))
  [
    if deadline is some(cycles) { "{checks.name}, deadline {cycles}" } else { checks.name },
    percent(experiment.cost.code_share()),
    percent(experiment.cost.time_share()),
    "{summary.caught}",
    "{summary.missed}",
    "{summary.cut_short}",
    "{summary.no_effect}",
    summary.mean_latency()?.to_fixed(1) else "-",
    summary.worst_latency.map(cycles => "{cycles}") else "-",
    if experiment.image.latency_bound() is :bounded(bound) { "{bound.cycles}" } else { "none" },
  ]
}

fn percent(share: F64) -> Text { "{(share * 100.0).to_fixed(1)}%" }

fn main() {
  experiment = relay_with(:loops)
  Console.print("{experiment.image.listing()}")
  show_false_trips(experiment)

  var rows: List<List<Text>> = [
    [
      "checks", "of code", "of time", "caught", "missed", "cut short", "no effect", "mean latency",
      "worst", "bound",
    ],
  ]
  rows += comparison_rows()
  alignments = [unicode.Align.left] + List.filled(9, unicode.Align.right)
  Console.print("\n{unicode.format_table(rows, alignments).trim_end()}")
}
