// A crew member as they're saved. Their phone number is in a private table of its own.
import time
import server/store
import ../share/crew_terms { Record }
import ../share/trip_terms { Plan }
import ./proper_order
import ./stamp { Stamp }

// `true_since` is set if the revision mends a mistake, and is the day that it should have been
// made. `is_whole` says whether an edit backdates the whole record. Older edits don't have it.
pub data Revision {
  record: Record,
  stamp: Stamp,
  true_since: time.Date? = none,
  has_new_phone: Bool = false,
  is_whole: Bool? = none,
}

// `history` is oldest first, and ends with the revision that gave them `record`.
pub data CrewMember { record: Record, history: List<Revision> }

pub data CrewIndexes { number: store.Index<Int> }

pub CrewIndexes is store.Indexes<Text, CrewMember> {
  fn add_keys(edit self, _id: Text, member: CrewMember) { @number.add_unique(member.record.number) }
}

// What their record should have said at a moment, going by the corrections that were made later.
pub fn CrewMember.true_record_at(self, moment: Moment) -> Record? {
  latest = @history.find_last_where(it => it.stamp.at <= moment)
  @corrected(latest, latest else 0, moment)
}

// The same, at the moment that they were awarded a trip. They were fit for it then, so a revision
// that says otherwise came later, even if its stamp doesn't show that.
pub fn CrewMember.true_record_at_win(self, plan: Plan, moment: Moment) -> Record? {
  latest = @history.find_last_where(
    it => it.stamp.at <= moment and proper_order.is_fit_for(it.record, plan)
  )
  @corrected(latest, latest else 0, moment)
}

// What one revision should have said, going by the corrections that were made after `until`. This
// is none unless it was in force at some time between the two moments.
pub fn CrewMember.true_revision(self, index: Size, from: Moment, until: Moment) -> Record? {
  latest = @history.find_last_where(it => it.stamp.at <= until) else return @true_record_at(until)
  if index == latest { return @true_record_at(until) }
  if @first_in_force(from) <= index < latest { @corrected(index, latest + 1, until) } else { none }
}

// Gives the revision `base` each correction from `first` on that reaches back to the moment.
fn CrewMember.corrected(self, base: Size?, first: Int, moment: Moment) -> Record? {
  var record = base.map(i => @history[i].record)
  for i in first..@history.size {
    revision = @history[i]
    if not (revision.true_since is some(day) and day.start_of_day() <= moment) { continue }

    // Adding someone with a date backdates their whole record too.
    if i == 0 or @backdates_whole_record(i) {
      record = revision.record
    } else if edit record is some(past) {
      repeat_edit(edit past, @history[i - 1].record, revision.record)
    }
  }

  record
}

// Says whether an edit vouches for all of their record, and not just for what it changed.
pub fn CrewMember.backdates_whole_record(self, index: Size) -> Bool {
  revision = @history[index]
  if revision.is_whole is some(is_whole) { return is_whole }

  // Before there was a box to tick, a date with no change meant that. Reordered qualifications
  // counted as a change then, so this compares exactly.
  index > 0
    and revision.true_since is not none
    and revision.record == @history[index - 1].record
    and not revision.has_new_phone
}

// Gives an older record just the details that differ between `was` and `now`.
fn repeat_edit(edit past: Record, was: Record, now: Record) {
  // A new field won't compile until it's listed here.
  Record { name, number, position, hired, availability, qualifications } = now
  if name != was.name { past.name = name }
  if number != was.number { past.number = number }
  if position != was.position { past.position = position }
  if hired != was.hired { past.hired = hired }
  if availability != was.availability { past.availability = availability }
  past.qualifications.retain(it => was.qualification(it.aircraft) == now.qualification(it.aircraft))
  past.qualifications.append(qualifications.filter(it => was.qualification(it.aircraft) != it))
}

// Says whether a revision was still their latest at a moment, or was made after it.
pub spec fn CrewMember.is_in_force_since(self, index: Int, moment: Moment) -> Bool {
  every later in 0..@history.size { later <= index or @history[later].stamp.at >= moment }
}

// Returns where those revisions begin in `history`.
pub fn CrewMember.first_in_force(self, moment: Moment) -> Size {
  claim every i in 0..@history.size { (i >= result) == @is_in_force_since(i, moment) }

  @history.find_last_where(it => it.stamp.at < moment) else 0
}

// Says whether a row went from `earlier` to `later` by adding one revision, which has this stamp.
pub fn is_revised(earlier: CrewMember?, later: CrewMember?, stamp: Stamp) -> Bool {
  member = later else return false
  latest = member.history.last() else return false
  kept = member.history[..member.history.size - 1]
  is_history_kept = if earlier is some(was) { kept == was.history } else { kept.is_empty() }
  is_history_kept and latest.record == member.record and latest.stamp == stamp
}
