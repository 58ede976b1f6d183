// Dates and times as the desk writes them. It works in UTC, as flight schedules do.
import time

const weekdays: [Str; 7] = ["Mon", "Tue", "Wed", "Thu", "Fri", "Sat", "Sun"]

fn day_and_month(day: time.Date) -> Text {
  "{day.day} {time.month_names[day.month - 1].first_bytes(3)}"
}

// As in "1 Mar 2027".
pub fn date(day: time.Date) -> Text { "{day_and_month(day)} {day.year}" }

// As in "Mon 1 Mar".
pub fn weekday(at: Moment) -> Text {
  day = time.date(at)
  "{weekdays[day.weekday() - 1]} {day_and_month(day)}"
}

// As in "09:05Z". This is private, so that nothing shows a time without saying which day it's on.
fn clock(at: Moment) -> Text {
  shown = time.time_of_day(at)
  "{shown.hour.zero_pad(2)}:{shown.minute.zero_pad(2)}Z"
}

// As in "Mon 1 Mar 09:05Z".
pub fn soon(at: Moment) -> Text { "{weekday(at)} {clock(at)}" }

// `as_of` is on the day that the reader has in mind, so only another day is named.
pub fn brief(at: Moment, as_of: Moment) -> Text {
  if time.date(at) == time.date(as_of) { clock(at) } else { soon(at) }
}

// As in "1 Mar 2027 09:05Z".
pub fn full(at: Moment) -> Text { "{date(time.date(at))} {clock(at)}" }

expect soon(Moment.from_seconds(1_803_891_930)) == "Mon 1 Mar 09:05Z"
expect full(Moment.from_seconds(1_798_761_599)) == "31 Dec 2026 23:59Z"
expect brief(Moment.epoch() + 23h + 59m, Moment.epoch()) == "23:59Z"
expect brief(Moment.epoch() + 24h, Moment.epoch() + 23h + 59m) == "Fri 2 Jan 00:00Z"
