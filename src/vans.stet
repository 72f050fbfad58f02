// How a van's reports reach the handoffs on its runs. A van drops its bags and waits for nobody.
import ./runs { Delay, Minute, Run, are_in_order, are_reports_within, reported, start_delays }

// How late a van is at what was planned for `planned`, in its run at this position. That's what it
// reported of that part, or what the spare minutes leave of its previous run's delay.
pub spec fn van_delay(runs: [Run], run: Int, planned: Int) -> Int {
  claim result >= 0

  if not (0 <= run < runs.size) { return 0 }
  own = reported(runs[run].reports, max(planned, runs[run].start))
  if run == 0 { return own }
  max(own, van_delay(runs, run - 1, runs[run - 1].end) - (runs[run].start - runs[run - 1].end))
}

// All the minutes that are planned between runs, from the one at `first` to the one at `last`.
pub spec fn spare_minutes(runs: [Run], first: Int, last: Int) -> Int {
  if not (0 <= first < last < runs.size) { return 0 }
  spare_minutes(runs, first, last - 1) + runs[last].start - runs[last - 1].end
}

// A report reaches every later handoff, less only the spare minutes in between.
pub proof fn no_report_is_lost(runs: [Run], earlier: Int, run: Int, planned: Int) {
  require 0 <= earlier <= run < runs.size
  claim every report in runs[earlier].reports {
    if report.from <= (if earlier == run { planned } else { runs[earlier].end }) {
      van_delay(runs, run, planned) >= report.minutes - spare_minutes(runs, earlier, run)
    }
  }

  if earlier < run { no_report_is_lost(runs, earlier, run - 1, runs[run - 1].end) }
}

// A handoff is only late by what's left of one report, once every spare minute has absorbed its
// share.
pub proof fn no_delay_is_made_up(runs: [Run], run: Int, planned: Int) {
  require are_in_order(runs), 0 <= run < runs.size
  claim van_delay(runs, run, planned) == 0 or any earlier in 0..run + 1 {
    any report in runs[earlier].reports {
      van_delay(runs, run, planned) == report.minutes - spare_minutes(runs, earlier, run)
    }
  }

  if run > 0 { no_delay_is_made_up(runs, run - 1, runs[run - 1].end) }
}

// So it's never later than the longest that the van reported.
pub proof fn no_delay_grows(runs: [Run], run: Int, planned: Int, limit: Int) {
  require are_in_order(runs), limit >= 0, are_reports_within(runs, limit)
  claim van_delay(runs, run, planned) <= limit

  if 0 < run < runs.size { no_delay_grows(runs, run - 1, runs[run - 1].end, limit) }
}

// A van's runs, with how late each starts, so that that's worked out once for all of its handoffs.
pub type Van { pub readonly runs: List<Run>, delays: List<Delay> }
  claim @delays.size == @runs.size
  claim every i, run in @runs { @delays[i] == van_delay(@runs, i, run.start) }

pub fn Van.new(runs: [Run]) -> Van {
  require are_in_order(runs)
  claim result.runs == runs

  Van { runs, delays: start_delays(runs) }
}

pub fn Van.delay_at(self, run: Size, planned: Minute) -> Delay {
  require run < @runs.size
  claim result == van_delay(@runs, run, planned)

  @runs[run].delay_at(@delays[run], planned)
}
