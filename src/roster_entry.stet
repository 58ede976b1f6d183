// An entry on someone's roster, as it's saved.
//
// Each change to the rosters makes a new version of them. That says exactly which came first, an
// entry or an award, where their stamps might be equal or the clock might have been set back.
import server/store
import ../share/roster_terms { Span }
import ./stamp { Stamp }

// `version` is the first without the entry. A mistake counts as never having been true.
pub data Withdrawal { stamp: Stamp, version: Int, is_mistake: Bool = false }

// `version` is the first with it. `is_own` is set if it came from an account of that crew member's.
pub data RosterEntry {
  crew_id: Text,
  span: Span,
  added: Stamp,
  version: Int,
  is_own: Bool,
  withdrawal: Withdrawal? = none,
}

pub data EntryIndexes { ends: store.Index<(Text, Moment)> }

pub EntryIndexes is store.Indexes<Text, RosterEntry> {
  fn add_keys(edit self, _id: Text, entry: RosterEntry) {
    @ends.add((entry.crew_id, entry.span.ends))
  }
}

pub fn RosterEntry.stands(self) -> Bool { @withdrawal is none }
