// What the desk knows about a trip. A form shows the message that follows each `where`.
import ./crew_terms { Position }

pub type Route = Text
  where not it.is_blank() and it.char_count() <= 80, "Enter a route of up to 80 characters."

pub type Note = Text where it.char_count() <= 500, "Keep the note to 500 characters."

pub type Reason = Text
  where not it.is_blank() and it.char_count() <= 500, "Say why, in up to 500 characters."

pub const most_rest_hours = 48

pub type RestHours = Int where 0 <= it <= most_rest_hours, "Choose from 0 to 48 whole hours."

// Whatever is over by the result can't leave anyone short of rest for a trip that reports at
// `starts`.
pub fn rested_by(starts: Moment) -> Moment { starts - 1h * most_rest_hours }

// One seat on a trip. `starts` is the report time, and `ends` is the release. `rest_hours` is the
// minimum that was set when it was opened.
pub data Plan {
  number: Text,
  route: Route,
  aircraft: Text,
  position: Position,
  starts: Moment,
  ends: Moment,
  note: Note = "",
  rest_hours: RestHours = 0,
} where starts < ends

pub fn Plan.overlaps(self, other: Plan) -> Bool {
  // They overlap just when there's an instant that's in both, counting a start but not an end.
  claim result == (max(@starts, other.starts) < min(@ends, other.ends))

  @starts < other.ends and other.starts < @ends
}

pub table Status | label: Str {
  open           | "Open"
  covered        | "Covered"
  uncovered      | "Not covered"
  canceled       | "Canceled"
}
