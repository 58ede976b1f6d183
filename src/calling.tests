import calls { Edit }
import server/scenarios { kill, start, wait }
import ./call_sheet
import ./main { play }
import ./reply_time
import ./trips
import ./testing/desks { Desk, open_desk }
import ./testing/samples { tuesday_trip }
import ./testing/steps { call_off, give, log_call, revise, row_for, step_of }

with scenarios

test "nobody is rung out of turn, or when they aren't eligible" {
  play(() => {
    Desk { supervisor, sam, ann, bo, trip, .. } = open_desk()
    expect log_call(sam, trip, bo, :accepted) fails e
      and e.message == "It isn't Bo's turn. Ring Ann."
    revise(supervisor, ann, record => { record.availability = :on_leave })
    expect log_call(sam, trip, ann, :accepted) fails e
      and e.message == "Ann isn't eligible for this trip. On leave."
    log_call(sam, trip, bo, :accepted)
  })
}

test "the server takes just the choices that the sheet offers" {
  play(() => {
    Desk { sam, ann, bo, trip, .. } = open_desk()
    log_call(sam, trip, ann, each(Choice.message, Choice.declined, Choice.accepted))
    for crew_id in [bo, ann] {
      for choice in Choice.all {
        is_offered = row_for(sam, trip, crew_id).choices.has(choice)
        expect is_offered != (log_call(sam, trip, crew_id, choice, note: "why") fails _)
      }
    }
  })
}

test "a message keeps its reply time through a new setting and a restart" {
  play(() => {
    Desk { supervisor, sam, ann, bo, cy, trip } = open_desk()
    log_call(sam, trip, ann, :message)
    _ = supervisor.send(Server.reply_time.set(Edit.of(15, 2)))
    log_call(sam, trip, bo, :message)
    log_call(sam, trip, cy, :accepted)
    kill()
    start([])
    wait(14m)
    expect row_for(sam, trip, ann).line.standing is :waiting(_)
    expect row_for(sam, trip, bo).line.standing is :timed_out(_, _)
    wait(1m)
    expect step_of(sam, trip) == :award(cy)
    expect sam.send(Server.reply_time.set(Edit.of(2, 1))) fails e and e.kind is :forbidden
  })
}

test "a scheduler is told when a colleague has just logged the same person" {
  play(() => {
    Desk { supervisor, sam, ann, trip, .. } = open_desk()
    as_it_was = Seen.of(row_for(sam, trip, ann).turn)
    log_call(supervisor, trip, ann, :accepted)
    expect sam.send(Server.calling.log(as_it_was, :declined)) fails e
      and e.message.starts_with("Someone else has just logged a call for Ann.")
  })
}

test "a mistake is taken back with a reason, and stays in the log" {
  play(() => {
    Desk { sam, ann, trip, .. } = open_desk()
    log_call(sam, trip, ann, :declined)
    expect log_call(sam, trip, ann, :reset) fails e and e.message == "Say what the mistake was."
    log_call(sam, trip, ann, :reset, note: "Wrong row")
    expect step_of(sam, trip) == :ring(ann)
    expect sam.send(Server.call_sheet.get(trip)).log.map(event => event.what)
      == ["Ann: Last entry taken back, to be rung again", "Ann: Declined", "Trip opened"]
  })
}

test "someone who has taken an overlapping trip can still withdraw their yes" {
  play(() => {
    Desk { sam, ann, bo, trip, .. } = open_desk()
    other = sam.send(Server.trips.open(tuesday_trip("202", 7, 9)))
    log_call(sam, trip, ann, :accepted)
    give(sam, other, ann)
    log_call(sam, trip, ann, :declined)
    call_off(sam, other, :covered)
    expect step_of(sam, trip) == :ring(bo)
  })
}

test "nothing is logged once a trip has reported, or been canceled" {
  play(() => {
    Desk { sam, ann, trip, .. } = open_desk()
    logging = Server.calling.log(Seen.of(row_for(sam, trip, ann).turn), :accepted)
    wait(21h)
    expect sam.send(logging) fails e
      and e.message == "It's too late, since this trip reported at Tue 2 Mar 06:00Z."
    call_off(sam, trip, :uncovered)
    expect sam.send(logging) fails e and e.message == "This trip has been canceled."
  })
}
