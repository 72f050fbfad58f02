// One courier's runs, and how a delay passes from each to the next.

// A time, in whole minutes since 1970 began.
pub type Minute = Int

pub const max_delay = 360

// How many minutes something is behind its plan.
pub type Delay = Int where 0 <= it <= max_delay

// A courier's word that all of a run that was planned for `from` or later is this far behind.
pub data Report { from: Minute, minutes: Delay }

// `start` and `end` are as planned.
pub data Run { id: Int, start: Minute, end: Minute, reports: List<Report> = [] } where start < end

pub fn are_in_order(runs: [Run]) -> Bool {
  every i in 1..runs.size { runs[i - 1].end <= runs[i].start }
}

// The longest delay that's reported for what was planned at this time.
pub spec fn reported(reports: [Report], planned: Int) -> Int {
  claim 0 <= result <= max_delay
  claim every report in reports {
    if report.from <= planned { result >= report.minutes }
  }

  claim result == 0 or any report in reports { report.from <= planned and result == report.minutes }

  last = reports.last() else return 0
  max(
    reported(reports[..reports.size - 1], planned),
    if last.from <= planned { last.minutes } else { 0 },
  )
}

// A run's reports once there's a new one, which may say that the run has gone.
pub fn with_report(reports: [Report], new: Report, gone: Bool) -> List<Report> {
  claim result.has(new) and every report in result { report == new or reports.has(report) }

  // Nothing changes for the part of the run before it.
  claim every planned: Int {
    if planned < new.from { reported(result, planned) == reported(reports, planned) }
  }

  // Setting off erases no delay that's still to come.
  claim every report in reports {
    if gone and report.from > new.from { reported(result, report.from) >= report.minutes }
  }

  // Unless it corrects its own part of the run, it only raises the rest to its minutes.
  claim if gone and new.minutes >= reported(reports, new.from) {
    every planned: Int {
      if planned >= new.from {
        reported(result, planned) == max(new.minutes, reported(reports, planned))
      }
    }
  }

  // Any other report takes one back.
  claim if not gone and new.minutes >= reported(reports, new.from - 1) {
    every planned: Int {
      if planned >= new.from { reported(result, planned) == new.minutes }
    }
  }

  kept = reports.filter(report => {
    report.from < new.from or (gone and report.from > new.from and report.minutes > new.minutes)
  })

  kept + [new]
}

// The delay at a planned time in a run that starts `start_delay` late. A report gives the whole
// delay, including any that was passed on, so delays are never added up.
pub fn Run.delay_at(self, start_delay: Delay, planned: Minute) -> Delay {
  claim result >= start_delay
  claim every report in @reports {
    if report.from <= planned { result >= report.minutes }
  }

  claim result == start_delay
    or any report in @reports { report.from <= planned and result == report.minutes }

  claim result == max(start_delay, reported(@reports, planned))

  var delay = start_delay
  for report in @reports {
    if report.from <= planned and report.minutes > delay { delay = report.minutes }
  }

  delay
}

// When a run that starts `start_delay` late gets to what was planned for `planned`.
pub fn Run.time_at(self, start_delay: Delay, planned: Minute) -> Minute {
  claim result - planned == @delay_at(start_delay, planned)

  planned + @delay_at(start_delay, planned)
}

// How late each run starts, for a courier who waits for nobody and takes no left orders.
pub fn start_delays(runs: [Run]) -> List<Delay> {
  require are_in_order(runs)
  claim result.size == runs.size

  // No courier starts a run before finishing the previous one.
  claim every i in 1..runs.size {
    runs[i].start + result[i] >= runs[i - 1].time_at(result[i - 1], runs[i - 1].end)
  }

  // No report is lost.
  claim every i in 0..runs.size { result[i] >= runs[i].delay_at(0, runs[i].start) }

  // Spare minutes absorb all that they can: a run starts as soon as those two allow.
  claim every i in 0..runs.size {
    result[i] == runs[i].delay_at(0, runs[i].start)
      or (i > 0
        and runs[i].start + result[i] == runs[i - 1].time_at(result[i - 1], runs[i - 1].end))
  }

  // A delay never grows by being passed on.
  claim every limit: Int {
    if are_reports_within(runs, limit) and limit >= 0 {
      every delay in result { delay <= limit }
    }
  }

  var delays = List<Delay>()
  for i, run in runs {
    var delay = run.delay_at(0, run.start)
    if i > 0 {
      previous = runs[i - 1]
      overrun = previous.time_at(delays[i - 1], previous.end) - run.start
      if overrun > delay { delay = overrun }
    }

    delays.push(delay)
  }

  delays
}

pub spec fn are_reports_within(runs: [Run], limit: Int) -> Bool {
  every run in runs {
    every report in run.reports { report.minutes <= limit }
  }
}
