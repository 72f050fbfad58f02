// Three runs of 30 minutes, with 10 spare minutes after the first and 5 after the second.
fn three_runs(first_reports: List<Report> = [], second_reports: List<Report> = []) -> List<Run> {
  [
    Run { id: 1, start: 0, end: 30, reports: first_reports },
    Run { id: 2, start: 40, end: 70, reports: second_reports },
    Run { id: 3, start: 75, end: 105 },
  ]
}

fn late(minutes: Delay, from: Minute = 0) -> List<Report> { [Report { from, minutes }] }

test "spare minutes absorb a delay" {
  expect start_delays(three_runs()) == [0, 0, 0]
  expect start_delays(three_runs(late(10))) == [10, 0, 0]
  expect start_delays(three_runs(late(11))) == [11, 1, 0]
  expect start_delays(three_runs(late(max_delay))) == [360, 350, 345]
}

test "reporting a delay that was passed on doesn't count it twice" {
  expect start_delays(three_runs(late(20), late(10, from: 40))) == [20, 10, 5]
}

test "a delay partway through a run leaves its earlier part alone" {
  runs = three_runs(late(20, from: 15))
  expect start_delays(runs) == [0, 10, 5]
  expect runs[0].time_at(0, 14) == 14 and runs[0].time_at(0, 15) == 35
}

expect start_delays([]).is_empty()
