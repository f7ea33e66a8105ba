// Times as a log writes them.
import time

// An instant, and how far the home's clocks were ahead of UTC then. Delays are measured between
// instants, so they stay right when the clocks change.
pub data Stamp { at: Moment, offset: Duration }

// Reads a time such as 2027-01-08T07:30:00, with an optional fraction and UTC offset. Also returns
// whether it had an offset. Anything finer than a millisecond is dropped.
pub fn parse(text: Str) -> (Stamp, Bool)? {
  (day, rest) = text.cut('T')
  clock = try rest
  if time.TimeOfDay.parse(clock) is some(time_of_day) {
    return (Stamp { at: (try time.Date.parse(day)).at(time_of_day), offset: 0s }, false)
  }

  (timestamp, minutes) = time.Timestamp.parse_zoned(text) catch _ { return none }
  (Stamp { at: Moment.from_ms(timestamp.moment().ms()), offset: 1m * minutes }, true)
}

pub fn Stamp.date(self) -> time.Date { time.date(@at + @offset) }
pub fn Stamp.time_of_day(self) -> time.TimeOfDay { time.time_of_day(@at + @offset) }

pub type Weekday = monday | tuesday | wednesday | thursday | friday | saturday | sunday

pub fn Stamp.weekday(self) -> Weekday { Weekday.all[@date().weekday() - 1] }

// Returns the first instant, from this one on, at which the clocks show that time.
pub fn Stamp.next(self, wanted: time.TimeOfDay) -> Moment {
  ahead = wanted.ms_since_midnight() - @time_of_day().ms_since_midnight()
  @at + Duration.from_ms(ahead.floor_mod(24h.ms()))
}

pub Stamp is Shown {
  fn text(self) -> Text { "{@date()} {@time_of_day()}" }
}

test "a time is shown as the home's clocks showed it" {
  (plain, plain_has_offset) = parse("2027-01-08T23:30:00.250") else panic("it's a time")
  expect "{plain}" == "2027-01-08 23:30:00.250" and not plain_has_offset
  (zoned, has_offset) = parse("2027-01-08T23:30:00-05:00") else panic("it's a time")
  expect "{zoned}" == "2027-01-08 23:30:00" and has_offset
  expect zoned.at - plain.at == 5h - 250ms
}

expect parse(each("", "2027-01-08", "2027-02-30T10:00:00", "2027-01-08T25:00:00")) is none
