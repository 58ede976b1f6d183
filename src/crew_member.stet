// A crew member as they're saved. Their phone number is in a private table of its own.
import server/store
import ../share/crew_terms { Record }
import ./stamp { Stamp }

pub data Revision { record: Record, stamp: Stamp, has_new_phone: Bool = false }

// `history` is oldest first, and ends with the revision that gave them `record`.
pub data CrewMember { record: Record, history: List<Revision> }

pub data CrewIndexes { number: store.Index<Int> }

pub CrewIndexes is store.Indexes<Text, CrewMember> {
  fn add_keys(edit self, _id: Text, member: CrewMember) { @number.add_unique(member.record.number) }
}

// Says whether a row went from `earlier` to `later` by adding one revision, which has this stamp.
pub fn is_revised(earlier: CrewMember?, later: CrewMember?, stamp: Stamp) -> Bool {
  member = later else return false
  latest = member.history.last() else return false
  kept = member.history[..member.history.size - 1]
  is_history_kept = if earlier is some(was) { kept == was.history } else { kept.is_empty() }
  is_history_kept and latest.record == member.record and latest.stamp == stamp
}
