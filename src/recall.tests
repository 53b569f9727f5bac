import ./runs { Outcome }

test "a test that was settled on an earlier day isn't run again" {
  fast: List<(Str, Outcome)> = each(
    [("fast", clean)],
    [("fast", :out_of_range)],
    [("fast", slipped), ("fast", slipped)],
    [("fast", :cut_short), ("fast", slipped), ("fast", :cut_short), ("fast", clean)],
  )
  var schedule = new_schedule(9, fast)
  expect schedule.play(clean) == "slow on plate-25"
  expect schedule.play(clean) == "flow on plate-40"
  expect schedule.play(clean) == "nothing"
}

test "a first run that was cut short is done over, and can still be repeated" {
  var schedule = new_schedule(5, [("slow", clean), ("fast", :cut_short), ("fast", :cut_short)])
  expect schedule.play(slipped) == "fast on plate-25"
  expect schedule.play(clean) == "flow on plate-40"
  expect schedule.play(slipped) == "fast on serrated-25"
  expect schedule.records[1].status is :slipped_again
}

test "a repeat that was cut short is done over on a roughened fixture, after the first runs" {
  var schedule = new_schedule(4, [("fast", slipped), ("fast", :cut_short)])
  expect schedule.play(clean) == "slow on plate-25"
  expect schedule.play(clean) == "flow on plate-40"
  expect schedule.play(clean) == "fast on serrated-25"
}

test "the last aliquot goes to a first run, and not to an earlier day's repeat" {
  schedule = new_schedule(3, [("fast", slipped), ("slow", :cut_short)])
  expect schedule.records[..2].map(record => record.status) == [:open, :out_of_aliquots]
}
