// Proves what someone who doesn't work the desk can get from each query. Nothing calls this code.
// Add each new query to it.
import time
import server/backend { Now, User }
import ./archive
import ./call_sheet
import ./crew
import ./crew_history
import ./fleet
import ./home
import ./own_calls
import ./reply_time
import ./rest
import ./state { State }
import ./trips

// This doesn't ask access.stet, or a mistake there would change the rule along with the code.
fn is_off_the_desk(user: User) -> Bool { user.role < 1 }

pub type DeskQuery =
  | month_of_trips(time.YearMonth?)
  | fairness(time.YearMonth?)
  | waiting_count
  | call_sheet(Text)
  | crew_list
  | crew_details(Text)
  | crew_history(Text)
  | fleet
  | reply_time
  | rest
  | trip_like(Text?)

pub fn desk_queries_are_refused(user: User, db: State, now: Now, asked: DeskQuery) -> Bool
    fails nothing {
  claim result

  if not is_off_the_desk(user) { return true }
  ask(user, db, now, asked) catch _ { return true }
  false
}

fn ask(user: User, db: State, now: Now, asked: DeskQuery) {
  match asked {
    :month_of_trips(month) => _ = archive.trips(user, db, now, month)
    :fairness(month) => _ = archive.fairness(user, db, now, month)
    :waiting_count => _ = archive.waiting_count(user, db)
    :call_sheet(id) => _ = call_sheet.get(user, db, now, id)
    :crew_list => _ = crew.list(user, db)
    :crew_details(id) => _ = crew.details(user, db, id)
    :crew_history(id) => _ = crew_history.list(user, db, id)
    :fleet => _ = fleet.list(user, db)
    :reply_time => _ = reply_time.minutes(user, db)
    :rest => _ = rest.hours(user, db)
    :trip_like(id) => _ = trips.like(user, db, id)
  }
}

pub fn own_calls_are_their_own(user: User, db: State, now: Now, crew_id: Text) -> Bool
    fails nothing {
  claim result

  if not is_off_the_desk(user) { return true }
  shown = own_calls.get(user, db, now, crew_id) catch _ { return true }
  db.crew_accounts.get(user.id) == shown.crew_id
}

pub fn home_is_their_own(user: User, db: State, now: Now) -> Bool fails nothing {
  claim result

  if not is_off_the_desk(user) { return true }
  screen = home.get(user, db, now) catch _ { return true }
  match screen {
    :desk(_) => false
    :crew(shown) => db.crew_accounts.get(user.id) == shown.crew_id
    :unlinked => true
  }
}
