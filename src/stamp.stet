// A time from a log. It keeps its offset from UTC, so that it's shown as the vendor's clock read.
import time

pub data Stamp { moment: Moment, offset: time.Offset }

pub Stamp is Shown {
  fn text(self) -> Text { time.Timestamp.of(@moment).format_with_offset(@offset) }
}

pub Stamp is FromText {
  misfit = "must be a time such as 2027-01-05T09:30:00.250+01:00"

  fn read(text: Str) -> Stamp? {
    (timestamp, offset) = time.Timestamp.parse_zoned(text) catch _ { return none }
    Stamp { moment: timestamp.moment(), offset }
  }
}

fn Stamp.wall_clock(self) -> Moment { @moment + Duration.from_seconds(@offset * 60) }

pub fn Stamp.clock_time(self) -> Text {
  clock = time.time_of_day(@wall_clock())
  "{clock.hour.zero_pad(2)}:{clock.minute.zero_pad(2)}:{clock.second.zero_pad(2)}.{clock.ms.zero_pad(3)}"
}

// The date, and the offset that gives its clock times a meaning.
pub data Day { date: time.Date, offset: time.Offset }

pub fn Stamp.day(self) -> Day { Day { date: time.date(@wall_clock()), offset: @offset } }

pub Day is Shown {
  fn text(self) -> Text {
    sign = if @offset < 0 { "-" } else { "+" }
    minutes = @offset.abs()
    "{@date} (UTC{sign}{(minutes / 60).zero_pad(2)}:{(minutes % 60).zero_pad(2)})"
  }
}

expect Stamp { moment: Moment.epoch(), offset: -210 }.clock_time() == "20:30:00.000"
expect "{Stamp { moment: Moment.epoch(), offset: -210 }.day()}" == "1969-12-31 (UTC-03:30)"
