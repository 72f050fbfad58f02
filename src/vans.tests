import ./runs { Report }

// Three runs of 30 minutes, with 10 spare minutes after the first and 5 after the second.
fn van(first_reports: List<Report>, second_reports: List<Report> = []) -> Van {
  Van([
    Run { id: 1, start: 0, end: 30, reports: first_reports },
    Run { id: 2, start: 40, end: 70, reports: second_reports },
    Run { id: 3, start: 75, end: 105 },
  ])
}

// The delay of a handoff in the middle of each run.
fn handoff_delays(van: Van) -> List<Delay> {
  [van.delay_at(0, 15), van.delay_at(1, 55), van.delay_at(2, 90)]
}

test "a report reaches the handoffs from its time on, less the spare minutes between" {
  expect handoff_delays(van([Report { from: 15, minutes: 20 }])) == [20, 10, 5]
  expect handoff_delays(van([Report { from: 16, minutes: 20 }])) == [0, 10, 5]
  expect handoff_delays(van([Report { from: 30, minutes: 15 }])) == [0, 5, 0]
}

test "a later run's report neither adds to a delay that was passed on, nor cancels it" {
  first: List<Report> = [Report { from: 0, minutes: 20 }]
  expect handoff_delays(van(first, [Report { from: 40, minutes: 12 }])) == [20, 12, 7]
  expect handoff_delays(van(first, [Report { from: 40, minutes: 0 }])) == [20, 10, 5]
}
