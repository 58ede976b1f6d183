import tasks
import server/scenarios { TestClient }
import ./archive
import ./audit { correct, doubts }
import ./awards { give }
import ./calling { Desk, open_desk }
import ./concerns { Shown, concerns_on, decide, promoted }
import ./crew { day, revise, volunteer }
import ./main { play }
import ./own_calls { crew_account }
import ./people { invited }
import ./roster_import
import ./rosters { enter, entries_of }
import ./trips { NewTrip, call_off, tuesday_trip }

with scenarios

data Pasted { desk: Desk, ten: Text, eleven: Text }

// Trips 10 and 11 are open, and Ann and Bo have since been given Duties that overlap both.
fn after_paste() -> Pasted {
  desk = open_desk()
  call_off(desk.sam, desk.trip, :open)
  thursday = day("2027-03-04")
  ten = desk.sam.send(Server.trips.open(tuesday_trip("10", 6, 14)))
  eleven = desk.sam.send(Server.trips.open(NewTrip {
    ..tuesday_trip("11", 6, 14),
    start_day: thursday,
    end_day: thursday,
  }))

  rows = """
    300\tDuty\t2027-03-02 10:00\t2027-03-02 18:00
    300\tDuty\t2027-03-04 10:00\t2027-03-04 18:00
    200\tDuty\t2027-03-02 10:00\t2027-03-02 18:00
    200\tDuty\t2027-03-04 10:00\t2027-03-04 18:00
    """
  _ = desk.supervisor.send(Server.roster_import.add_rows(rows))
  Pasted { desk, ten, eleven }
}

// Cy is then awarded both.
fn four_waiting() -> Pasted {
  pasted = after_paste()
  for trip in [pasted.ten, pasted.eleven] { give(pasted.desk.sam, trip, pasted.desk.cy) }
  pasted
}

fn waiting_for(client: TestClient) -> List<Shown> {
  client.send(Server.archive.fairness(none)).waiting.map(case => copy case.concern)
}

fn ids_of(listed: [Shown]) -> List<Text> { listed.map(concern => copy concern.id) }

test "only a supervisor dismisses, with something ticked and a reason that fits a ruling" {
  play(() => {
    Desk { supervisor, sam, ann, .. } = four_waiting().desk
    ids = ids_of(waiting_for(sam))
    for other in [sam, crew_account(supervisor, ann, "ann")] {
      expect other.send(Server.dismissal.dismiss(ids, "Published roster")) fails e
        and e.kind is :forbidden
    }

    expect supervisor.send(Server.dismissal.dismiss([], "Published roster")) fails e
      and e.message == "Tick at least one concern."
    for reason in ["   ", "x".repeat(501)] {
      body = "\{\"ticked\": [\"{ids[0]}\"], \"reason\": \"{reason}\"}"
      expect supervisor.post("/_calls/dismissal/dismiss", body).contains("Say why")
    }

    expect ids.size == 4 and ids_of(waiting_for(sam)) == ids
    expect supervisor.send(Server.dismissal.dismiss(ids + ids, "Published roster"))
      == Tally { dismissed: 4, waiting: 0 }
  })
}

test "a concern of any other kind is left waiting, even if its id is sent" {
  play(() => {
    Pasted { desk, ten, .. } = after_paste()
    Desk { supervisor, sam, ann, bo, cy, .. } = desk
    di = supervisor.send(Server.crew.add(volunteer("Di", 400, "2002-06-01")))
    ed = supervisor.send(Server.crew.add(volunteer("Ed", 500, "2020-06-01")))
    flo = supervisor.send(Server.crew.add(volunteer("Flo", 600, "2021-06-01")))
    revise(supervisor, di, record => { record.availability = :on_leave })
    _ = enter(supervisor, ed, :duty, "Tue 10:00", "Tue 18:00")
    give(sam, ten, cy)
    sam.send(Server.concerns.complain(ten, ann, "Why?"))
    supervisor.send(Server.rosters.withdraw(entries_of(sam, bo)[0].id, true))
    for id in [ed, flo] {
      correct(supervisor, id, "2027-01-01", record => { record.hired = day("2003-06-01") })
    }

    correct(supervisor, cy, "2027-01-01", record => { record.availability = :on_leave })
    others: List<Text> = [
      "Ann complained",
      "Bo mistaken",
      "Di changed",
      "Ed corrected but rostered",
      "Flo corrected",
      "Flo lost out",
    ]
    before = concerns_on(sam, ten)
    expect doubts(sam, ten).sorted() == (others + ["Ann rostered", "Bo rostered"]).sorted()
    expect supervisor.send(Server.dismissal.dismiss(ids_of(before), "Published roster"))
      == Tally { dismissed: 2, waiting: 0 }
    expect waiting_for(sam) == before.filter(it => it.cause is not :rostered_while_open)
  })
}

test "a supervisor's own case is left waiting, even if its id is sent" {
  play(() => {
    Desk { supervisor, sam, ann, cy, .. } = four_waiting().desk
    dismissing = Server.dismissal.dismiss(ids_of(waiting_for(sam)), "Published roster")
    expect promoted(supervisor, cy, "cy").send(dismissing) == Tally { dismissed: 0, waiting: 4 }
    expect promoted(supervisor, ann, "ann").send(dismissing) == Tally { dismissed: 2, waiting: 2 }
    expect waiting_for(sam).map(it => copy it.crew_name) == ["Ann", "Ann"]
  })
}

test "two supervisors dismiss at once while one concern is upheld, and each is ruled on once" {
  play(() => {
    Pasted { desk, ten, eleven } = four_waiting()
    judges = [copy desk.supervisor, invited("vera", :supervisor).0]
    listed = waiting_for(desk.sam)
    simulate(only: [], () => {
      counts = tasks.map_index(3, i => {
        if i < 2 {
          return judges[i].send(Server.dismissal.dismiss(ids_of(listed), "Roster")).dismissed
        }

        if decide(judges[1], listed[0], :passed_over) fails _ { 0 } else { 1 }
      })

      rulings =
        [ten, eleven].flat_map(trip => concerns_on(desk.sam, trip)).filter_map(it => it.ruling)
      expect counts.sum() == 4
        and counts == [
          rulings.count(it => it.reason == "Roster" and it.by == "Supervisor"),
          rulings.count(it => it.reason == "Roster" and it.by == "vera"),
          rulings.count(it => it.finding is :passed_over),
        ]
    })
  })
}
