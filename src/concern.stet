// A concern and its ruling, as they're saved. Both are private to the desk and the crew member.
import ../share/concern_terms { Cause, Finding }
import ../share/trip_terms { Reason }
import ./stamp { Stamp }

// The trip's id, the crew member's, and the concern's own.
pub type ConcernKey = (Text, Text, Text)

// Someone who may have been passed over for a trip.
pub data Miss { trip_id: Text, crew_id: Text }

// A concern that the server is to raise by itself.
pub data Flag { miss: Miss, cause: Cause }

pub data Concern { cause: Cause, stamp: Stamp }
pub data Ruling { finding: Finding, reason: Reason, stamp: Stamp }
