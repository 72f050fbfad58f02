// Times as they're sent and stored: in RFC 3339, on a whole minute.
import time { Timestamp }
import ./runs { Minute }

// Türkiye keeps UTC+3 all year.
const istanbul_offset = 180

// The start of the year 9999, which leaves room for a delay before years need a fifth digit.
const too_late = Moment.from_seconds(253_370_764_800)

pub data Time { minute: Minute }

pub Time is Shown {
  fn text(self) -> Text {
    Timestamp.of(Moment.from_seconds(@minute * 60)).format_with_offset(istanbul_offset)
  }
}

pub Time is FromText {
  misfit = "must be a whole minute from 1970 to 9998, such as 2027-03-01T14:05:00+03:00"

  fn read(text: Str) -> Time? {
    stamp = Timestamp.parse(text) catch _ { return none }
    (seconds, nanoseconds) = stamp.to_parts()
    if seconds % 60 != 0 or nanoseconds != 0 { return none }
    if not Moment.epoch() <= stamp.moment() < too_late { return none }
    Time { minute: seconds / 60 }
  }
}

// Nothing is before a `from` that's left out.
pub fn is_before(start: Time, from: Time?) -> Bool {
  from is some(time) and start.minute < time.minute
}

expect Time.read("2027-03-01T21:05:00Z").map(it => "{it}") == "2027-03-02T00:05:00+03:00"
expect Time.read("1970-01-01T03:01:00+03:00") == Time { minute: 1 }
expect Time.read(each("2027-03-01T14:05:30Z", "2027-03-01T14:05:00.000000001Z", "14:05")) is none
expect Time.read(each("1969-12-31T23:59:00Z", "9999-01-01T00:00:00Z")) is none
