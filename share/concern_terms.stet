// A concern is a doubt about whether someone was passed over for a trip.
import ./trip_terms { Reason }

// The server raises all but the first by itself, in src/audit.
pub type Cause =
  | complaint(Reason)
  | changed_while_open
  | corrected
  | winner_ineligible
  | rostered_while_open
  | corrected_but_rostered
  | mistaken_entry

// These are the ones that can be dismissed in one go. A correction's or a mistaken entry's isn't,
// though it may mention the roster.
pub fn Cause.is_roster_concern(self) -> Bool { self is :rostered_while_open }

pub table Finding | label: Str {
  passed_over     | "Passed over"
  not_passed_over | "Not passed over"
}

pub const own_case = "This is your own case, so another supervisor has to rule on it."

// What an award's concerns add up to.
pub table Verdict | label: Str {
  in_order        | "In proper order"
  to_review       | "To review"
  passed_over     | "Someone passed over"
}

// Takes each concern's finding, which is none until a supervisor has ruled.
pub fn verdict(findings: [Finding?]) -> Verdict {
  // An award is never called proper while there's a doubt about it.
  claim (result is :in_order) == every finding in findings { finding == :not_passed_over }
  claim (result is :passed_over) == any finding in findings { finding == :passed_over }

  if findings.any(finding => finding == :passed_over) { return :passed_over }
  if findings.any(finding => finding is none) { :to_review } else { :in_order }
}
