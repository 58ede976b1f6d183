// The changes to someone's record, in words.
import server/backend { User }
import ../share/crew_terms { Record }
import ../share/utc
import ./access
import ./names
import ./state { State }

pub data ShownRevision { at: Moment, by: Text, changes: List<Text> }

// Gives the newest first.
export query list(user: User, db: State, id: Text) -> List<ShownRevision> {
  member = access.crew_member(db, user.role, id, :work_the_desk)
  history = member.history
  var shown = List<ShownRevision>()
  for i, revision in reverse history {
    var changes: List<Text> = if i == 0 {
      ["Added to the crew list"]
    } else {
      differences(history[i - 1].record, revision.record)
    }

    if revision.has_new_phone { changes.push("Phone number changed") }
    if revision.true_since is some(day) {
      what = if member.backdates_whole_record(i) { "Whole record backdated" } else { "Backdated" }
      changes.push("{what} to {utc.date(day)}")
    }

    shown.push(ShownRevision {
      at: revision.stamp.at,
      by: names.who_did(db, revision.stamp),
      changes,
    })
  }

  shown
}

fn differences(was: Record, now: Record) -> List<Text> {
  var compared: List<(Text, Text, Text)> = [
    ("Name", was.name, now.name),
    ("Employee number", "{was.number}", "{now.number}"),
    ("Position", was.position.label, now.position.label),
    ("Hire date", utc.date(was.hired), utc.date(now.hired)),
    ("Status", was.availability.label, now.availability.label),
  ]

  for aircraft in Set.of((was.qualifications + now.qualifications).map(held => held.aircraft)) {
    compared.push((aircraft, qualification(was, aircraft), qualification(now, aircraft)))
  }

  compared.filter(((_, from, to)) => from != to).map(((what, from, to)) => "{what}: {from} → {to}")
}

fn qualification(record: Record, aircraft: Str) -> Text {
  held = record.qualification(aircraft) else return "not qualified"
  held.valid_through.map(day => "qualified through {utc.date(day)}") else "qualified"
}
