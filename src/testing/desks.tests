// The desks that scenes start from.
import server/scenarios { TestClient, wait }
import ../crew
import ../fleet
import ../roster_import
import ../trips { NewTrip }
import ./accounts { invited, signed_in }
import ./samples { day, tuesday_trip, volunteer }
import ./steps { call_off, give, log_call, revise }

// Signs the supervisor in, and gives the airline two aircraft types.
pub fn supervisor_with_fleet() -> TestClient {
  supervisor = signed_in("admin")
  for aircraft in ["A320", "E190"] { supervisor.send(Server.fleet.add(aircraft)) }
  supervisor
}

// Sam is a scheduler. The captains are Ann, Bo and Cy, in order of seniority, and trip 101 is open.
pub data Desk { supervisor: TestClient, sam: TestClient, ann: Text, bo: Text, cy: Text, trip: Text }

pub fn open_desk() -> Desk {
  (supervisor, (sam, _)) = (supervisor_with_fleet(), invited("sam", :scheduler))
  cy = supervisor.send(Server.crew.add(volunteer("Cy", 100, "2019-06-01")))
  ann = supervisor.send(Server.crew.add(volunteer("Ann", 300, "2001-06-01")))
  bo = supervisor.send(Server.crew.add(volunteer("Bo", 200, "2010-06-01")))
  trip = sam.send(Server.trips.open(tuesday_trip("101", 6, 14)))
  Desk { supervisor, sam, ann, bo, cy, trip }
}

// Ann is logged as declining, and Bo is awarded the trip.
pub fn desk_after_award() -> Desk {
  desk = open_desk()
  log_call(desk.sam, desk.trip, desk.ann, :declined)
  give(desk.sam, desk.trip, desk.bo)
  desk
}

// Ann isn't qualified, and wasn't when the trip was opened.
pub fn desk_without_ann() -> Desk {
  var desk = open_desk()
  revise(desk.supervisor, desk.ann, record => record.qualifications.clear())
  wait(1s)
  desk.trip = desk.sam.send(Server.trips.open(tuesday_trip("202", 15, 20)))
  desk
}

pub data PastedDesk { desk: Desk, ten: Text, eleven: Text }

// Trips 10 and 11 are open, and Ann and Bo have since been given Duties that overlap both.
pub fn after_paste() -> PastedDesk {
  desk = open_desk()
  call_off(desk.sam, desk.trip, :open)
  thursday = day("2027-03-04")
  ten = desk.sam.send(Server.trips.open(tuesday_trip("10", 6, 14)))
  eleven = desk.sam.send(Server.trips.open(NewTrip {
    ..tuesday_trip("11", 6, 14),
    start_day: thursday,
    end_day: thursday,
  }))

  rows = """
    300\tDuty\t2027-03-02 10:00\t2027-03-02 18:00
    300\tDuty\t2027-03-04 10:00\t2027-03-04 18:00
    200\tDuty\t2027-03-02 10:00\t2027-03-02 18:00
    200\tDuty\t2027-03-04 10:00\t2027-03-04 18:00
    """
  _ = desk.supervisor.send(Server.roster_import.add_rows(rows))
  PastedDesk { desk, ten, eleven }
}

// Cy is then awarded both.
pub fn four_waiting() -> PastedDesk {
  pasted = after_paste()
  for trip in [pasted.ten, pasted.eleven] { give(pasted.desk.sam, trip, pasted.desk.cy) }
  pasted
}
