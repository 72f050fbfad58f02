import ./runs { Report }

// The van is planned 5 minutes before the first run. The last run is shorter than the order's ride.
fn shift_with_van(delay: Delay, reports: List<Report> = []) -> Shift {
  Shift {
    runs: [
      Run { id: 1, start: 0, end: 30, reports },
      Run { id: 2, start: 40, end: 70 },
      Run { id: 3, start: 75, end: 85 },
    ],
    handoffs: [Handoff { id: 1, run: 0, planned: -5, delay }],
    orders: [Order { reference: "A", handoff: 0, ride: 20, due: 30, bags: [Bag { label: "1" }] }],
  }
}

fn delivered(shift: Shift, waits: Waits = [none, none, none]) -> (Size?, Minute?) {
  timetable = shift.timetable(waits)
  (timetable.pickups[0], timetable.deliveries[0])
}

test "bags that arrive as the run starts go with it, and a minute later they take the next" {
  expect delivered(shift_with_van(5)) == (some(0), some(20))
  expect delivered(shift_with_van(6)) == (some(1), some(60))
}

test "a run that waits leaves as the bags arrive, and delays the next runs" {
  shift = shift_with_van(25)
  expect shift.timetable([0, none, none]).delays == [20, 10, 5]
  expect delivered(shift, [0, none, none]) == (some(0), some(40))
}

test "a later run can wait for bags that were left" {
  expect delivered(shift_with_van(47), [none, 0, none]) == (some(1), some(62))
}

test "a courier who is late anyway takes late bags, unless that delay comes after the start" {
  expect delivered(shift_with_van(15, [Report { from: 0, minutes: 10 }])) == (some(0), some(30))
  expect delivered(shift_with_van(15, [Report { from: 1, minutes: 10 }])) == (some(1), some(60))
}

test "a short run gives an order its whole ride, and after the last run bags are stranded" {
  expect delivered(shift_with_van(80)) == (some(2), some(95))
  expect delivered(shift_with_van(81)) == (none, none)
}

test "a report from partway through a run delays only the deliveries from then on" {
  expect delivered(shift_with_van(0, [Report { from: 20, minutes: 7 }])) == (some(0), some(27))
  expect delivered(shift_with_van(0, [Report { from: 21, minutes: 7 }])) == (some(0), some(20))
}

test "a delivery's delay is the longer of a wait and a report, and not their sum" {
  shift = shift_with_van(15, [Report { from: 5, minutes: 7 }])
  expect delivered(shift, [0, none, none]) == (some(0), some(30))
}

// The first run has left a handoff whose orders have these rides. The second is planned to take 10.
fn shift_with_left(rides: [Size], reports: List<Report> = []) -> Shift {
  Shift {
    runs: [
      Run { id: 1, start: -400, end: 0 },
      Run { id: 2, start: 0, end: 10, reports },
      Run { id: 3, start: 15, end: 25 },
    ],
    handoffs: [Handoff { id: 1, run: 1, planned: -400, delay: 0, is_left: true }],
    orders: rides.map(ride => Order { reference: "A", handoff: 0, ride, due: 0, bags: [] }),
  }
}

test "only the longest ride lengthens a run, and spare minutes absorb what it adds" {
  timetable = shift_with_left([18, 30, 5]).timetable([none, none, none])
  expect timetable.deliveries == [18, 30, 5]
  expect timetable.delays == [0, 0, 15] and timetable.end_delays == [0, 20, 15]
  expect shift_with_left([15]).timetable([none, none, none]).delays == [0, 0, 0]
}

test "past a run's planned end, the delay is the one at that end" {
  shift = shift_with_left([9, 30], [Report { from: 10, minutes: 7 }])
  timetable = shift.timetable([none, none, none])
  expect timetable.deliveries == [9, 37] and timetable.end_delays == [0, 27, 22]
}

test "a ride that's too long is stranded, and the longest of the others still counts" {
  timetable = shift_with_left([371, 370, 5]).timetable([none, none, none])
  expect timetable.pickups == [1] and timetable.deliveries == [none, 370, 5]
  expect timetable.end_delays == [0, 360, 355]
  expect shift_with_left([371, 5]).timetable([none, none, none]).end_delays == [0, 0, 0]
}
