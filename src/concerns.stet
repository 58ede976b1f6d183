// Questioning an award, and ruling on it.
import calls
import server/backend { Tx, User }
import server/private_rows { Private }
import ../share/concern_terms { Cause, Finding, Verdict }
import ../share/trip_terms { Reason }
import ./access
import ./concern { Concern, ConcernKey, Flag, Miss, Ruling }
import ./concern_rules
import ./doubt
import ./names
import ./stamp { Stamp }
import ./state { State }
import ./trip { Trip }

pub data ShownRuling { finding: Finding, reason: Text, at: Moment, by: Text }

// `is_own_case` is set if the reader won the trip, or the concern is for them.
pub data Shown {
  key id: Text,
  trip_id: Text,
  crew_id: Text,
  crew_name: Text,
  cause: Cause,
  at: Moment,
  by: Text,
  ruling: ShownRuling?,
  is_own_case: Bool,
}

// For a key that's been saved. It fails if the user may not see that concern.
pub fn get(db: State, user: User, key: ConcernKey) -> Concern {
  access.concern_row(db, user, db.concerns.get(key) else panic("a concern is never deleted"))
}

pub fn shown(db: State, user: User, key: ConcernKey) -> Shown {
  (trip_id, crew_id, id) = key
  Concern { cause, stamp } = get(db, user, key)
  Shown {
    id,
    trip_id,
    crew_id,
    crew_name: db.crew_name(crew_id),
    cause,
    at: stamp.at,
    by: names.who_did(db, stamp),
    ruling: shown_ruling(db, user, key),
    is_own_case: access.is_party_to(db, user.id, trip_id, crew_id),
  }
}

fn shown_ruling(db: State, user: User, key: ConcernKey) -> ShownRuling? {
  Ruling { finding, reason, stamp } = access.concern_row(db, user, try db.rulings.get(key))
  ShownRuling { finding, reason, at: stamp.at, by: names.who_did(db, stamp) }
}

pub fn on_trip(db: State, user: User, trip_id: Str) -> List<Shown> {
  db.concerns.all().under(trip_id).keys().map(key => shown(db, user, key))
}

pub fn of_person(db: State, user: User, trip_id: Str, crew_id: Str) -> List<Shown> {
  db.concerns.all().under((trip_id, crew_id)).keys().map(key => shown(db, user, key))
}

// The concerns that have no ruling yet, in the order that their trips were opened.
pub fn waiting(db: State) -> List<ConcernKey> {
  claim every key: ConcernKey {
    result.has(key) == (db.concerns.row(key) is not none and db.rulings.row(key) is none)
  }

  db.concerns.all().keys().filter(key => not db.rulings.has(key))
}

pub fn verdict_of(raised: [Shown]) -> Verdict {
  concern_terms.verdict(raised.map(concern => concern.ruling?.finding))
}

// For the doubts that the server raises by itself.
pub fn raise(edit db: State, edit tx: Tx, flags: [Flag]) {
  proved require every flag in flags { flag.cause is not :complaint(_) }
  spec stamp = Stamp(old db, old tx)
  claim doubt.adds_no_complaint(old db, db, stamp)
  claim doubt.adds_only(old db, db, flags, stamp)
  claim every miss: Miss {
    every cause: Cause {
      doubt.is_raised(old db, db, miss, Concern { cause, stamp }) == flags.has(Flag { miss, cause })
    }
  }

  for done, flag in flags {
    invariant doubt.adds_only(old db, db, flags, stamp)
    invariant every i in 0..done {
      doubt.is_raised(old db, db, flags[i].miss, Concern { cause: flags[i].cause, stamp })
    }

    add(edit db, edit tx, flag.miss, Concern { cause: flag.cause, stamp: Stamp(db, tx) })
  }
}

fn add(edit db: State, edit tx: Tx, miss: Miss, raised: Concern) {
  db.concerns.insert((miss.trip_id, miss.crew_id, tx.new_id()), Private(miss.crew_id, raised))
}

export mutation complain(
  user: User,
  edit db: State,
  edit tx: Tx,
  trip_id: Text,
  crew_id: Text,
  reason: Reason,
) {
  // Nothing that anyone else has recorded stops someone from speaking for themselves.
  claim if user.id == tx.user_id
      and concern_rules.is_yet_to_be_heard(old db, user.id, trip_id, crew_id) {
    succeeds
  }

  trip = access.trip_to_question(db, tx, trip_id, crew_id)
  is_first_hand = access.is_account_of(db, tx.user_id, crew_id)
  if complaint_refusal(db, user, trip_id, trip, crew_id, is_first_hand) is some(why) {
    fail calls.invalid(why)
  }

  complaint = Concern { cause: :complaint(reason), stamp: Stamp(db, tx) }
  add(edit db, edit tx, Miss { trip_id, crew_id }, complaint)

  // So this is the only complaint of its kind.
  prove every key: ConcernKey {
    if identical(db.concerns.row(key), (old db).concerns.row(key)) {
      if key.0 == trip_id and key.1 == crew_id {
        concern_rules.complaint_at(db, key) != is_first_hand
      }
    } else {
      key.0 == trip_id and key.1 == crew_id and concern_rules.complaint_at(db, key) == is_first_hand
    }
  }
}

// Each person gets one complaint that's first hand, from an account of their own, and one that
// isn't.
pub fn complaint_refusal(
  db: State,
  user: User,
  trip_id: Text,
  trip: Trip,
  crew_id: Text,
  is_first_hand: Bool,
) -> Text? {
  award = trip.award else return "That trip hasn't been awarded."
  if award.winner.id == crew_id { return "{db.crew_name(crew_id)} was awarded that trip." }
  if has_complaint(db, user, trip_id, crew_id, is_first_hand) {
    return "{db.crew_name(crew_id)} has already questioned that award."
  }

  none
}

fn has_complaint(db: State, user: User, trip_id: Text, crew_id: Text, is_first_hand: Bool) -> Bool {
  claim if succeeds and not result {
    every key: ConcernKey {
      if key.0 == trip_id and key.1 == crew_id {
        concern_rules.complaint_at(db, key) != is_first_hand
      }
    }
  }

  claim if is_first_hand and concern_rules.is_yet_to_be_heard(db, user.id, trip_id, crew_id) {
    succeeds and not result
  }

  db.concerns.all().under((trip_id, crew_id)).keys().any(key => {
    Concern { cause, stamp } = get(db, user, key)
    cause is :complaint(_) and access.is_account_of(db, stamp.by, crew_id) == is_first_hand
  })
}

export mutation rule(
  edit db: State,
  edit tx: Tx,
  trip_id: Text,
  crew_id: Text,
  id: Text,
  finding: Finding,
  reason: Reason,
) {
  access.permit(tx.role, :supervise)
  key = (trip_id, crew_id, id)
  if not db.concerns.has(key) { fail calls.not_found("There's no such concern.") }
  if db.rulings.has(key) {
    fail calls.invalid("This has already been ruled on, and that's final.")
  }

  if access.is_party_to(db, tx.user_id, trip_id, crew_id) {
    fail calls.forbidden(concern_terms.own_case)
  }

  db.rulings.insert(key, Private(crew_id, Ruling { finding, reason, stamp: Stamp(db, tx) }))
}
