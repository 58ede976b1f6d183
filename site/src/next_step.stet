// The card that tells a scheduler what to do next about a trip.
import calls { Seen }
import icons { Icon }
import widgets/dialog
import ../../share/call_terms { Choice }
import ../../share/trip_terms { Note }
import ../../share/utc
import ../../share/wording
import ../../src/awards
import ../../src/call_sheet { Calling, Row, Sheet }
import ../../src/calling { Turn }
import ./trip_parts { StepIcon, tone_of }

// `turn` is whose it is, if the card says to ring someone.
data Card { turn: Turn?, own_calls: Int, other_calls: Int }

fn card_for(calling: Calling) -> Card {
  turn = if calling.step is :ring(id) { some(row_of(calling, id).turn) } else { none }
  Card { turn, own_calls: calling.own_calls, other_calls: calling.other_calls }
}

// Someone else can put another person on the card while the scheduler is on the phone. This
// notices, so that an answer isn't logged against the wrong name. `calls.deciding_on` would also
// stop a scheduler for their own calls. `last` is none until the card has said to ring someone.
data Watch { last: Card? = none, has_changed: Bool = false }

fn Watch.see(edit self, card: Card) {
  if @last is some(was) {
    is_own_doing = card.own_calls > was.own_calls and card.other_calls == was.other_calls
    if card.turn != was.turn and not is_own_doing { @has_changed = true }
  }

  if @last is not none or card.turn is not none { @last = card }
}

// They've been told that this turn has passed, so its going from the card doesn't stop them again.
fn Watch.excuse(edit self, turn: Turn) {
  @has_changed = false
  if @last?.turn == turn { @last = none }
}

pub view NextStep(sheet: Sheet, calling: Calling) {
  // This is kept here, and not in `Ring`, so that it lasts through whatever the card shows.
  var watch = Watch {}
  live card = card_for(calling)

  task follow {
    restart on @card

    @watch.see(@card)
  }

  <div class="next-step {tone_of(calling.step)}">
    <p class="eyebrow"><StepIcon step={calling.step}/>"Next step"</p>
    match calling.step {
      :ring(id) => <Ring
        row={row_of(calling, id)}
        sheet={sheet}
        reply_minutes={calling.reply_minutes}
        watch={edit @watch}
      />
      :award(id) => <Award row={row_of(calling, id)} sheet={sheet}/>
      :wait(until, accepted_by) => {
        <h2>"Wait until {utc.brief(until, sheet.now)}"</h2>
        <p>"{wording.step(calling.step, calling.rows.map(row => row.line), sheet.now)}."</p>
        if accepted_by is none {
          <p class="muted">"Everyone who is eligible has been rung."</p>
        }
        if until >= sheet.plan.starts {
          <p class="alert danger">
            "That isn't before the report time. Keep trying to reach them."
          </p>
        }
      }
      :nobody_left => {
        <h2>"Nobody is left to ring"</h2>
        <p>
          "No eligible volunteer wants this trip so far. A late yes still counts until the report time."
        </p>
      }
    }
  </div>
}

fn row_of(calling: Calling, id: Str) -> Row {
  calling.rows.first_where(row => row.id == id) else panic("a step names someone on its list")
}

// It's typed about one person, and only ever saved with their call.
data TypedNote { crew_id: Text, name: Text, text: Note }

view Ring(row: Row, sheet: Sheet, reply_minutes: Int, edit watch: Watch) {
  var typed: TypedNote? = none
  live note: Note = if @typed is some(typed) and typed.crew_id == row.id { typed.text } else { "" }

  fn log(choice: Choice) {
    if @watch.has_changed {
      @watch.has_changed = false
      fail calls.invalid(
        "That wasn't saved, because this card has changed, and is now for {row.line.name}. If that's who you rang, press again."
      )
    }

    turn = copy row.turn

    // allow(unchecked-edit): `Watch` has made the check that `deciding_on` would.
    await Server.calling.log(Seen.of(turn), choice, @note) catch error {
      if error.code == "changed_elsewhere" { @watch.excuse(turn) }
      fail error
    }

    @typed = none
  }

  <div class="who">
    <h2>"Ring {row.line.name}"</h2>
    <a class="phone" href="tel:{row.phone}">{row.phone}</a>
  </div>
  <input
    aria-label="Note on this call"
    placeholder="Note on this call (optional)"
    maxlength="500"
    value={@note}
    on.input={@typed = TypedNote { crew_id: row.id, name: row.line.name, text: value }}
  />
  <div class="row">
    <button on.click={await log(:message)}><Icon name={icons.voicemail}/>"Left a message"</button>
    <button on.click={await log(:declined)}><Icon name={icons.x}/>"Declined"</button>
    <button on.click={await log(:accepted)}><Icon name={icons.check}/>"Accepted"</button>
    <small class="muted">
      "A message gives them {reply_minutes.with_noun("minute", "minutes")}."
    </small>
  </div>
  if @typed is some(typed) and typed.crew_id != row.id and not typed.text.is_blank() {
    <p class="alert warning">"Your note about {typed.name} wasn't saved: “{typed.text}”"</p>
  }
  if sheet.now + 1m * reply_minutes >= sheet.plan.starts {
    <p class="alert warning">"After a message, their reply time would run past the report time."</p>
  }
}

view Award(row: Row, sheet: Sheet) {
  fn award(crew_id: Text, name: Text) {
    question = "Award trip {sheet.plan.number} to {name}?"
    if await dialog.confirm(question, detail: "An award can't be changed.", accept: "Award") {
      await Server.awards.award(sheet.id, crew_id)
    }
  }

  <div class="who">
    <h2>"Award it to {row.line.name}"</h2>
    <a class="phone" href="tel:{row.phone}">{row.phone}</a>
  </div>
  <p>
    "They've accepted, and every eligible senior person has declined or used up their reply time."
  </p>
  <div class="row">
    <button class="primary" on.click={await award(row.id, row.line.name)}>"Award the trip"</button>
  </div>
}
