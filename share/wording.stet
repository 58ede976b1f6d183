// The words that explain a call list and its log. None ends in a period, since most stand alone.
import time
import ./call_terms { Bar, Line, Outcome, Standing, Step }
import ./roster_terms { Span }
import ./utc

// An entry can last a year, so one that runs into another year names them both.
pub fn span(entry: Span) -> Text {
  Span { kind, starts, ends } = entry
  if time.date(starts).year == time.date(ends).year {
    "{kind.label} from {utc.soon(starts)} to {utc.soon(ends)}"
  } else {
    "{kind.label} from {utc.full(starts)} to {utc.full(ends)}"
  }
}

pub fn bar(reason: Bar) -> Text {
  match reason {
    :other_position => "Works in another position"
    :unavailable(availability) => availability.label
    :not_qualified => "Not qualified on this aircraft"
    :qualification_ends(day) => "Only qualified through {utc.date(day)}"
    :booked(number) => "Holds trip {number}, which overlaps"
    :rostered(entry) => span(entry)
    :near_duty(entry) => "Too little rest: {span(entry)}"
    :near_trip(number) => "Too little rest: holds trip {number}"
  }
}

pub fn standing(status: Standing, as_of: Moment) -> Text {
  match status {
    :to_ring => "Not rung yet"
    :waiting(until) => "Message left, and has until {utc.brief(until, as_of)} to reply"
    :accepted(at) => "Accepted at {utc.brief(at, as_of)}"
    :declined(at) => "Declined at {utc.brief(at, as_of)}"
    :timed_out(left_at, until) =>
      "Message left at {utc.brief(left_at, as_of)}, and no reply by {utc.brief(until, as_of)}"
    :barred(reason) => bar(reason)
  }
}

pub fn outcome(logged: Outcome, as_of: Moment) -> Text {
  match logged {
    :message(reply_by) => "Message left, reply by {utc.brief(reply_by, as_of)}"
    :declined => "Declined"
    :accepted => "Accepted"
    :reset => "Last entry taken back, to be rung again"
  }
}

pub fn step(next: Step, lines: [Line], now: Moment) -> Text {
  match next {
    :ring(id) => "Ring {name_of(lines, id)}"
    :award(id) => "Award it to {name_of(lines, id)}"
    :wait(until, some(id)) =>
      "{name_of(lines, id)} accepted, but senior crew have {time_left(until, now)} to reply"
    :wait(until, none) => "Wait up to {time_left(until, now)} for a reply"
    :nobody_left => "Nobody is left to ring"
  }
}

fn name_of(lines: [Line], id: Str) -> Text {
  lines.first_where(line => line.id == id)?.name else panic("a step names someone on its list")
}

// When something was done, and who did it.
pub fn signature(at: Moment, by: Str) -> Text { "{utc.full(at)} · {by}" }

// This rounds up, so that it never says that there's no time left while there is.
pub fn time_left(until: Moment, now: Moment) -> Text {
  minutes = max(0, (until - now).micros().ceil_div(1m.micros()))
  (days, hours) = (minutes / (24 * 60), minutes / 60)
  if days >= 2 { return "{days} days" }
  if hours == 0 { return "{minutes} min" }
  if minutes % 60 == 0 { "{hours} h" } else { "{hours} h {minutes % 60} min" }
}

expect time_left(Moment.epoch() + 1s, Moment.epoch()) == "1 min"
expect time_left(Moment.epoch() + 2h, Moment.epoch()) == "2 h"
expect time_left(Moment.epoch() + 47h + 5m, Moment.epoch()) == "47 h 5 min"
expect time_left(Moment.epoch() + 71h, Moment.epoch()) == "2 days"
