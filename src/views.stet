// A forecast as it's sent.
import json { Json }
import ./runs { Delay, Run }
import ./times { Time }

pub data Timing is Json { planned: Time, expected: Time, delay_minutes: Delay }

fn timing(planned: Int, delay: Delay) -> Timing {
  Timing {
    planned: Time { minute: planned },
    expected: Time { minute: planned + delay },
    delay_minutes: delay,
  }
}

pub data RunView is Json { id: Int, start: Timing, end: Timing }

pub fn run_view(run: Run, start_delay: Delay) -> RunView {
  RunView {
    id: run.id,
    start: timing(run.start, start_delay),
    end: timing(run.end, run.delay_at(start_delay, run.end)),
  }
}

pub data ForecastView is Json { runs: List<RunView> }
