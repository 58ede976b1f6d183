import tasks
import server/scenarios { wait }
import ./call_sheet
import ./crew
import ./main { play }
import ./trips
import ./testing/desks { Desk, open_desk }
import ./testing/samples { tuesday_trip, volunteer }
import ./testing/steps { call_off, give, log_call, revise, row_for, step_of }

with scenarios

test "a trip waits for each senior person, and then records why they were skipped" {
  play(() => {
    Desk { sam, ann, bo, cy, trip, .. } = open_desk()
    log_call(sam, trip, ann, :declined)
    log_call(sam, trip, bo, :message)
    expect sam.send(Server.awards.award(trip, cy)) fails e
      and e.message == "Cy hasn't accepted this trip."
    expect give(sam, trip, cy) fails e
      and e.message
        == "Bo is senior to Cy, and comes first. Message left, and has until 09:15Z to reply."
    wait(15m)
    sam.send(Server.awards.award(trip, cy))

    award = sam.send(Server.call_sheet.get(trip)).award else panic("it's been awarded")
    expect award.skipped.map(line => "{line.name}: {wording.standing(line.standing, award.at)}")
      == ["Ann: Declined at 09:00Z", "Bo: Message left at 09:00Z, and no reply by 09:15Z"]
  })
}

test "an award from a screen that's behind is refused if someone senior has appeared" {
  play(() => {
    Desk { supervisor, sam, ann, trip, .. } = open_desk()
    log_call(sam, trip, ann, :accepted)
    _ = supervisor.send(Server.crew.add(volunteer("Zed", 900, "1999-01-01")))
    expect sam.send(Server.awards.award(trip, ann)) fails e
      and e.message == "Zed is senior to Ann, and comes first. Not rung yet."
  })
}

test "a trip doesn't go to someone who has stopped being eligible, or after it has reported" {
  play(() => {
    Desk { supervisor, sam, ann, bo, trip, .. } = open_desk()
    log_call(sam, trip, ann, :accepted)
    revise(supervisor, ann, record => record.qualifications.clear())
    expect sam.send(Server.awards.award(trip, ann)) fails e and e.message.contains("Not qualified")
    log_call(sam, trip, bo, :accepted)
    wait(21h)
    expect sam.send(Server.awards.award(trip, bo)) fails e and e.message.contains("too late")
  })
}

test "someone is skipped for a trip that overlaps theirs, until theirs is canceled" {
  play(() => {
    Desk { sam, ann, bo, trip, .. } = open_desk()
    overlapping = sam.send(Server.trips.open(tuesday_trip("202", 13, 20)))
    just_after = sam.send(Server.trips.open(tuesday_trip("303", 14, 20)))
    just_before = sam.send(Server.trips.open(tuesday_trip("404", 1, 6)))
    give(sam, trip, ann)
    expect row_for(sam, overlapping, ann).line.standing == :barred(:booked("101"))
    expect step_of(sam, overlapping) == :ring(bo)
    expect step_of(sam, just_after) == :ring(ann) and step_of(sam, just_before) == :ring(ann)

    expect call_off(sam, trip, :open) fails e and e.code == "changed_elsewhere"
    call_off(sam, trip, :covered)
    expect step_of(sam, overlapping) == :ring(ann)
  })
}

test "two schedulers award one trip at once, and the second is told who has it" {
  play(() => {
    Desk { supervisor, sam, ann, trip, .. } = open_desk()
    log_call(sam, trip, ann, :accepted)
    simulate(only: [], () => {
      desks = [copy supervisor, copy sam]
      replies = tasks.map_index(2, i => desks[i].post_call(Server.awards.award(trip, ann)))
      expect replies.count(reply => reply.status() == 200) == 1
      expect replies.count(reply => reply.contains("already been awarded to Ann")) == 1
    })
  })
}

test "two schedulers give one person overlapping trips at once, and only one succeeds" {
  play(() => {
    Desk { supervisor, sam, ann, trip, .. } = open_desk()
    trips = [copy trip, sam.send(Server.trips.open(tuesday_trip("202", 13, 20)))]
    for id in trips { log_call(sam, id, ann, :accepted) }
    simulate(only: [], () => {
      desks = [copy supervisor, copy sam]
      replies = tasks.map_index(2, i => desks[i].post_call(Server.awards.award(trips[i], ann)))
      expect replies.count(reply => reply.status() == 200) == 1
      expect replies.count(reply => reply.contains("which overlaps")) == 1
    })
  })
}

test "an award is saved once, even if the server crashes or its disk fails" {
  play(() => {
    Desk { sam, ann, trip, .. } = open_desk()
    log_call(sam, trip, ann, :accepted)
    same_call = sam.with_header("idempotency-key", "the-award")
    _ = simulate(() => same_call.post_call(Server.awards.award(trip, ann)))
    same_call.send(Server.awards.award(trip, ann))
    expect sam.send(Server.call_sheet.get(trip)).log.map(event => event.what)
      == ["Awarded to Ann", "Ann: Accepted", "Trip opened"]
  })
}
