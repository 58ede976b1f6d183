// Running out of time isn't a turn for someone whose page said "Skipped" during their reply time.
import calls { Edit }
import test_tabs { css }
import server/saved_state
import server/scenarios { kill, move_clock, start, wait }
import ../awards
import ../crew { Details }
import ../main { play }
import ../own_calls
import ../roles { Role }
import ../roster_entry { Withdrawal }
import ../rosters
import ../stamp { Stamp }
import ../trip { Call }
import ../testing/accounts { crew_account }
import ../testing/desks { Desk, open_desk }
import ../testing/forged { entry_row, force_call, force_entry, two_captains }
import ../testing/samples { day, disqualify, noon, qualify }
import ../testing/steps {
  concerns_on, correct, decide, doubts, enter, give, log_call, revise, stop_the_clock, verdict_on,
}

with scenarios

// Ann was left a message at 09:00, and it's now 09:01.
fn desk_after_message() -> Desk {
  desk = open_desk()
  log_call(desk.sam, desk.trip, desk.ann, :message)
  wait(1m)
  desk
}

fn give_duty(desk: Desk) -> Text {
  enter(desk.supervisor, desk.ann, :duty, "Tue 10:00", "Tue 18:00")
}

test "a Duty during someone's reply time raises a roster concern, even if it's withdrawn"
    with test_tabs {
  play(() => {
    desk = desk_after_message()
    Desk { supervisor, sam, bo, trip, .. } = desk
    duty = give_duty(desk)
    withdrawn_at = each(none, some(10), some(18))
    for minute in 2..=20 {
      wait(1m)
      if minute == withdrawn_at {
        supervisor.send(Server.rosters.withdraw(duty, each(false, true)))
      }
    }

    give(sam, trip, bo)
    expect verdict_on(sam, trip) == :to_review and doubts(sam, trip) == ["Ann rostered"]
    tab = supervisor.open_tab("/fairness")
    tab.click("Dismiss roster concerns")
    expect tab.count(css("dialog tbody tr")) == 1 and tab.has_text(css("dialog tbody"), "Ann")
  })
}

test "an edit that rules someone out during their reply time raises a concern, even if it's undone"
    with test_tabs {
  play(() => {
    Desk { supervisor, sam, ann, bo, trip, .. } = desk_after_message()
    was = supervisor.send(Server.crew.details(ann)).record
    revise(supervisor, ann, record => match each(0..4) {
      0 => record.availability = :on_leave
      1 => record.position = :purser
      2 => record.qualifications.clear()
      else => record.qualifications[0].valid_through = day("2027-03-01")
    })

    wait(9m)
    if each(false, true) {
      revise(supervisor, ann, record => { record = was })
    }

    wait(10m)
    give(sam, trip, bo)
    expect verdict_on(sam, trip) == :to_review and doubts(sam, trip) == ["Ann changed"]
    expect not supervisor.open_tab("/fairness").is_visible("Dismiss roster concerns")
  })
}

test "their one concern is a roster concern if an entry ruled them out then or at the award" {
  play(() => {
    desk = desk_after_message()
    Desk { supervisor, sam, ann, bo, trip, .. } = desk
    revise(supervisor, ann, disqualify)
    is_in_reply_time = each(false, true)
    if is_in_reply_time { supervisor.send(Server.rosters.withdraw(give_duty(desk))) }
    wait(19m)
    if not is_in_reply_time { _ = give_duty(desk) }
    give(sam, trip, bo)
    expect doubts(sam, trip) == ["Ann rostered"]
  })
}

type Harmless =
  | duty_afterwards
  | duty_and_refusal
  | duty_before
  | leave_before
  | own_away
  | new_phone
  | duty_on_another_day
  | duty_and_own_away
  | duty_and_new_message

test "a turn still counts if nobody else's change cut it short, or if it was declined" {
  play(() => {
    desk = open_desk()
    Desk { supervisor, sam, ann, bo, trip, .. } = desk
    (anns, what) = (crew_account(supervisor, ann, "ann"), each(Harmless.all))
    if what is :duty_before { supervisor.send(Server.rosters.withdraw(give_duty(desk))) }
    if what is :leave_before {
      revise(supervisor, ann, disqualify)
      revise(supervisor, ann, qualify)
    }

    log_call(sam, trip, ann, :message)
    wait(1m)
    match what {
      :duty_afterwards => {
        wait(15m)
        _ = give_duty(desk)
      }
      :duty_and_refusal => {
        _ = give_duty(desk)
        wait(4m)
        log_call(sam, trip, ann, :declined)
      }
      :duty_before | :leave_before => {}
      :own_away => _ = enter(anns, ann, :away, "Tue 00:00", "Wed 00:00")
      :new_phone => {
        was = supervisor.send(Server.crew.details(ann))
        change = Edit.of(was, Details { ..was, phone: "555 0111" })
        _ = supervisor.send(Server.crew.update(ann, change))
      }
      :duty_on_another_day => _ = enter(supervisor, ann, :duty, "Thu 10:00", "Thu 18:00")
      :duty_and_own_away => {
        _ = give_duty(desk)
        _ = enter(anns, ann, :away, "Tue 00:00", "Wed 00:00")
      }
      :duty_and_new_message => {
        supervisor.send(Server.rosters.withdraw(give_duty(desk)))
        log_call(sam, trip, ann, :reset, note: "She couldn't answer")
        log_call(sam, trip, ann, :message)
      }
    }

    wait(19m)
    give(sam, trip, bo)
    expect verdict_on(sam, trip) == :in_order
  })
}

test "a dismissed Duty that cut a turn short goes back to review if it was a mistake" {
  play(() => {
    desk = desk_after_message()
    Desk { supervisor, sam, bo, trip, .. } = desk
    duty = give_duty(desk)
    wait(19m)
    give(sam, trip, bo)
    expect doubts(sam, trip) == ["Ann rostered"]
    decide(supervisor, concerns_on(sam, trip)[0], :not_passed_over)
    supervisor.send(Server.rosters.withdraw(duty, true))
    expect doubts(sam, trip) == ["Ann rostered", "Ann mistaken"]
      and verdict_on(sam, trip) == :to_review
    expect sam.send(Server.own_calls.get(bo)).trips[0].is_theirs
  })
}

test "a correction doesn't count a turn that was cut short either" {
  play(() => {
    Desk { supervisor, sam, ann, bo, trip, .. } = open_desk()
    for id in [ann, bo] { log_call(sam, trip, id, :message) }
    duty = enter(supervisor, bo, :duty, "Tue 10:00", "Tue 18:00")
    supervisor.send(Server.rosters.withdraw(duty))
    wait(20m)
    give(sam, trip, ann)
    expect doubts(sam, trip).is_empty()
    if each(false, true) {
      correct(supervisor, ann, "2027-03-01", disqualify)
      expect doubts(sam, trip) == ["Bo lost out"]
    } else {
      correct(supervisor, bo, "2027-03-01", record => { record.hired = day("1999-01-01") })
      expect doubts(sam, trip) == ["Bo corrected but rostered"]
    }
  })
}

test "whether an entry was withdrawn before the message doesn't depend on the clock" {
  play(() => {
    desk = open_desk()
    Desk { supervisor, sam, ann, bo, trip, .. } = desk
    stop_the_clock(supervisor)
    is_before = each(false, true)
    if is_before { supervisor.send(Server.rosters.withdraw(give_duty(desk))) }
    log_call(sam, trip, ann, :message)
    move_clock(each(0s, -5m))
    if not is_before { supervisor.send(Server.rosters.withdraw(give_duty(desk))) }
    kill()
    start([])
    wait(30m)
    give(sam, trip, bo)
    expect doubts(sam, trip) == if is_before { List<Text>() } else { ["Ann rostered"] }
  })
}

test "a message that an earlier version saved goes by the time of the withdrawal" {
  var db = two_captains()
  is_before = each(false, true)
  force_entry(edit db, entry_row(:duty, 8, 12))
  for key in db.entries.all().keys() {
    stamp = Stamp { by: "vera", at: if is_before { noon - 20m } else { noon - 19m } }
    _ = db.entries.update(key, entry => {
      entry.added.at = stamp.at - 1s
      entry.withdrawal = Withdrawal { stamp, version: entry.version + 1 }
    })
  }

  message = Call {
    crew_id: "ann",
    outcome: :message(noon),
    stamp: Stamp { by: "sam", at: noon - 20m },
  }

  _ = db.trips.update("a", trip => trip.calls.push(message))
  force_call(edit db, "bo", :accepted)
  var tx = saved_state.fake_tx("sam", noon, Role.scheduler.rank())
  awards.award(edit db, edit tx, "a", "bo")
  expect db.concerns.size() == if is_before { 0 } else { 1 }
}
