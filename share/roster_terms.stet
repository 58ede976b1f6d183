// What a crew member's roster says.
import ./trip_terms { Plan }

pub table Kind | label: Str {
  duty         | "Duty"
  away         | "Away"
}

pub const longest_span_days = 366
pub const most_pasted_rows = 10_000

// A stretch of time that someone is on duty or away.
pub data Span { kind: Kind, starts: Moment, ends: Moment }
  where starts < ends and ends - starts <= 24h * longest_span_days

pub fn Span.overlaps(self, plan: Plan) -> Bool {
  // They overlap just when there's an instant that's in both, counting a start but not an end.
  claim result == (max(@starts, plan.starts) < min(@ends, plan.ends))

  @starts < plan.ends and plan.starts < @ends
}
