import ../tests/helpers/glitches { caught, cut_short }

test "only the glitches that were caught have a latency" {
  summary = Summary.of([
    caught(:wrong_signature, 4),
    :missed(:running),
    :no_effect,
    cut_short(:input, 50),
    cut_short(:max_cycles, 60),
    caught(:unchecked, 1),
  ])

  expect summary == Summary {
    caught: 2,
    missed: 1,
    cut_short: 2,
    no_effect: 1,
    total_latency: 5,
    worst_latency: 4,
  }

  expect summary.mean_latency() == 2.5
}

test "the worst latency is the longest, wherever it comes" {
  latencies = each([9, 2, 4], [2, 9, 4], [2, 4, 9])
  summary = Summary.of(latencies.map(latency => caught(:wrong_signature, latency)))
  expect summary.worst_latency == 9 and summary.mean_latency() == 5.0
}

test "there's no latency if nothing was caught" {
  summary = Summary.of([:missed(:running), :missed(:trapped(:wrong_signature))])
  expect summary.mean_latency() is none and summary.worst_latency is none
}

test "a share is of the whole, checks included" {
  cost = Cost { instructions: 8, checks: 2, corrections: 1, cycles: 10, check_cycles: 5 }
  expect cost.code_share() == 0.25 and cost.time_share() == 0.5
}
