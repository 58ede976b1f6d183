// Plays generated days at the desk against the real server, and compares every attempt to award a
// trip with a plain model that shares no code with it.
import server/scenarios { wait }
import ../share/call_terms { Choice }
import ./awards
import ./main { play }
import ./trips
import ./testing/desks { Desk, open_desk }
import ./testing/samples { tuesday_trip }
import ./testing/steps { call_off, log_call, revise }

// People are numbered by seniority. Trip 1 overlaps both of the others, which don't overlap.
type Index = Int where 0 <= it <= 2

type Move =
  | ring_round(trip: Index, first: Choice, second: Choice, third: Choice)
  | log(trip: Index, person: Index, choice: Choice)
  | wait_eight_minutes
  | switch_leave(person: Index)
  | cancel(trip: Index)

data ModelTrip {
  choices: [Choice; 3] = [:reset; 3],
  logged_at: [Int; 3] = [0; 3],
  holder: Index? = none,
  is_canceled: Bool = false,
}

data Model {
  trips: [ModelTrip; 3] = [ModelTrip {}; 3],
  is_on_leave: [Bool; 3] = [false; 3],
  minute: Int = 0,
}

fn Model.is_eligible(self, trip: Index, person: Index) -> Bool {
  overlapping: List<Index> = if trip == 1 { [0, 2] } else { [1] }
  not @is_on_leave[person]
    and not overlapping.any(
      other => @trips[other].holder == person and not @trips[other].is_canceled
    )
}

fn Model.may_award(self, trip: Index, person: Index) -> Bool {
  ModelTrip { choices, logged_at, holder, is_canceled } = @trips[trip]
  for senior in 0..person {
    is_out_of_time = choices[senior] is :message and @minute >= logged_at[senior] + 15
    is_done = choices[senior] is :declined or is_out_of_time
    if @is_eligible(trip, senior) and not is_done { return false }
  }

  holder is none and not is_canceled and choices[person] is :accepted and @is_eligible(trip, person)
}

data Game { desk: Desk, people: [Text; 3], trips: [Text; 3], model: Model = Model {} }

// The server may refuse a call as out of turn. The model only follows those that it takes.
fn Game.log(edit self, trip: Index, person: Index, choice: Choice) {
  if @model.trips[trip].holder is not none or @model.trips[trip].is_canceled { return }
  log_call(@desk.sam, @trips[trip], @people[person], choice, note: "why") catch refusal {
    expect refusal.kind is :invalid
    return
  }

  @model.trips[trip].choices[person] = choice
  @model.trips[trip].logged_at[person] = @model.minute
}

fn Game.make(edit self, move: Move) {
  match move {
    :ring_round(trip, first, second, third) => for person, choice in [first, second, third] {
      @log(trip, person, choice)
    }
    :log(trip, person, choice) => @log(trip, person, choice)
    :wait_eight_minutes => {
      wait(8m)
      @model.minute += 8
    }
    :switch_leave(person) => {
      is_away = not @model.is_on_leave[person]
      revise(@desk.supervisor, @people[person], record => {
        record.availability = if is_away { :on_leave } else { :volunteering }
      })

      @model.is_on_leave[person] = is_away
    }
    :cancel(trip) if not @model.trips[trip].is_canceled => {
      call_off(
        @desk.sam,
        @trips[trip],
        if @model.trips[trip].holder is none { :open } else { :covered },
      )
      @model.trips[trip].is_canceled = true
    }
    :cancel(_) => {}
  }
}

// The juniors are tried first, so that the server has every chance to give a trip to the wrong one.
fn Game.try_every_award(edit self) {
  for trip in 0..3 {
    for person in reverse 0..3 {
      is_refused = @desk.sam.send(Server.awards.award(@trips[trip], @people[person])) fails e
        and e.kind is :invalid
      expect is_refused != @model.may_award(trip, person)
      if not is_refused { @model.trips[trip].holder = person }
    }
  }
}

test "a trip is awarded exactly when a plain model says that it may be" (moves: [Move; 12])
    with scenarios {
  set_time_limit(5m)
  play(() => {
    desk = open_desk()
    [second, third] = [tuesday_trip("202", 13, 16), tuesday_trip("303", 14, 20)].map(
      details => desk.sam.send(Server.trips.open(details))
    ) else never
    var game = Game {
      desk,
      people: [desk.ann, desk.bo, desk.cy],
      trips: [desk.trip, second, third],
    }

    for move in moves {
      game.make(move)
      game.try_every_award()
    }
  })
}
