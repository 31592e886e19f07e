fn Blame.add_all(edit self, lookups: [(u32, u32)]) {
  var extras = Extras {}
  for k, (_, extra) in lookups { extras.probes[k] = extra }
  @add(lookups.map(lookup => lookup.0), extras)
}

// Runs start at slots 5, 63 and 190.
fn three_runs() -> Blame { Blame([(u64(1) << 5) | (u64(1) << 63), 0, u64(1) << 62, 0]) }

test "a lookup is charged to the run that it starts in, even around the end" {
  var blame = three_runs()
  blame.add_all([(5, 1), (62, 1), (63, 4), (130, 5), (190, 2), (4, 1)])
  expect blame.worst(3).map(run => (run.start, run.extra_probes)) == [(63, 9), (190, 3), (5, 2)]

  blame.add_all([(6, 3), (7, 4)])
  expect blame.worst(2).map(run => (run.start, run.extra_probes)) == [(5, 9), (63, 9)]
}

test "large totals are exact" {
  var blame = three_runs()
  blame.add_all([(5, 65_535), (63, 7)])
  expect blame.large.is_empty()

  blame.add_all([(5, 1), (200, 4_000_000_000), (200, 4_000_000_000)])
  expect blame.worst(3).map(run => run.extra_probes) == [8_000_000_000, 65_536, 7]
}
