// Calls, and where each person stands on a trip's call list.
import time
import ./crew_terms { Availability }
import ./roster_terms { Span }

pub type ReplyMinutes = Int where 1 <= it <= 1440, "Choose from 1 to 1,440 minutes, which is a day."

// What a scheduler can log. `reset` takes back a mistake, so that the person has to be rung again.
pub table Choice | label: Str {
  message        | "Left a message"
  declined       | "Declined"
  accepted       | "Accepted"
  reset          | "Logged by mistake, so ring them again"
}

// A choice as it's saved.
pub type Outcome = message(reply_by: Moment) | declined | accepted | reset

// Why someone isn't eligible for a trip. Each text is the number of a trip that they hold. `booked`
// and `rostered` overlap it, and the last two leave too little rest.
pub type Bar =
  | other_position
  | unavailable(Availability)
  | not_qualified
  | qualification_ends(time.Date)
  | booked(Text)
  | rostered(Span)
  | near_duty(Span)
  | near_trip(Text)

pub type Standing =
  | to_ring
  | waiting(until: Moment)
  | accepted(at: Moment)
  | declined(at: Moment)
  | timed_out(message_at: Moment, until: Moment)
  | barred(Bar)

// Nobody junior can have the trip while this is true.
pub fn Standing.holds_place(self) -> Bool { self is :to_ring | :waiting(_) | :accepted(_) }

// One person on a call list.
pub data Line { key id: Text, name: Text, number: Int, hired: time.Date, standing: Standing }

// The most senior person has the lowest key.
pub fn Line.seniority(self) -> (Int, Int) { (@hired.day_number(), @number) }

// What the desk should do next. Each text is a crew member's id.
pub type Step = ring(Text) | wait(until: Moment, accepted_by: Text?) | award(Text) | nobody_left
