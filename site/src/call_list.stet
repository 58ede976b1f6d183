// A trip's call list, from the most senior person down, with where each of them stands.
import calls
import icons { Icon }
import widgets/dialog
import ../../share/call_terms { Line, Standing }
import ../../share/utc
import ../../share/wording
import ../../src/call_sheet { Calling, Row }
import ../../src/calling

// How many people are shown below the last one that the desk has reached.
const rows_ahead = 4

pub view CallList(calling: Calling, now: Moment) {
  var shows_everyone = false
  live reached = calling.rows.find_last_where(row => not row.choices.is_empty())
  live shown_count = if not @shows_everyone and @reached is some(last) {
    min(calling.rows.size, last + 1 + rows_ahead)
  } else {
    calling.rows.size
  }

  <h2>"Call list"</h2>
  if calling.rows.is_empty() {
    <p class="empty">"Nobody on the crew list works in this position."</p>
  }
  <ol class="ladder">
    for i, row in calling.rows[..@shown_count] {
      is_next = calling.step == :ring(row.id) or calling.step == :award(row.id)
      <Rung rank={i + 1} line={row.line} as_of={now} is_marked={is_next}>
        if is_next { <span class="badge primary">"Next"</span> }
        if row.line.standing is :waiting(until) {
          <span class="badge warning">"{wording.time_left(until, now)} left"</span>
        }
        if row.choices.has(:reset) { <ReplyButton row={row} now={now}/> }
      </Rung>
    }
  </ol>
  if @shown_count < calling.rows.size {
    <button on.click={@shows_everyone = true}>
      "Show {calling.rows.size - @shown_count} more"
    </button>
  }
  if not calling.dropped.is_empty() {
    <h2>"Rung earlier, and no longer on this list"</h2>
    <ul class="ladder">
      for row in calling.dropped {
        <Rung rank={none} line={row.line} as_of={now} is_marked={false}>
          <ReplyButton row={row} now={now}/>
        </Rung>
      }
    </ul>
  }
}

pub view Rung(rank: Int?, line: Line, as_of: Moment, is_marked: Bool, children: view()) {
  <li class={tone_of(line.standing)} class.marked={is_marked}>
    <span class="rank">{rank.map(place => "{place}") else "–"}</span>
    <div class="person">
      <a href="/crew/{line.id}">{line.name}</a>
      <small>"Hired {utc.date(line.hired)} · No. {line.number}"</small>
    </div>
    <p class="standing">
      <StandingIcon standing={line.standing}/>{wording.standing(line.standing, as_of)}
    </p>
    <div class="actions">children()</div>
  </li>
}

table tone_of(standing: Standing) -> Literal {
  :to_ring     => "to-ring"
  :waiting(_)  => "to-wait"
  :accepted(_) => "to-award"
  _            => "quiet"
}

view StandingIcon(standing: Standing) {
  match standing {
    :to_ring => <Icon name={icons.phone}/>
    :waiting(_) => <Icon name={icons.voicemail}/>
    :accepted(_) => <Icon name={icons.check}/>
    :declined(_) => <Icon name={icons.x}/>
    :timed_out(_, _) => <Icon name={icons.timer_off}/>
    :barred(_) => <Icon name={icons.ban}/>
  }
}

// For someone who rings back or changes their mind, or whose call was logged wrongly.
view ReplyButton(row: Row, now: Moment) {
  live decision = calls.deciding_on(row.turn)
  var is_open = false

  <button class="small" aria-label="Update {row.line.name}" on.click={@is_open = true}>
    "Update"
  </button>
  if @is_open {
    <dialog.Dialog aria-label="Log a reply" on.close={@is_open = false}>
      <form
        on.submit={
          await Server.calling.log(@decision.seen, form)
          @is_open = false
        }
      >
        <hgroup>
          <h2>{row.line.name}</h2>
          <p>
            <a href="tel:{row.phone}">{row.phone}</a>
            " · {wording.standing(row.line.standing, now)}"
          </p>
        </hgroup>
        <fieldset name="entry">
          <legend>"What has happened since?"</legend>
          for choice in row.choices {
            <label>
              <input type="radio" name="entry" value={choice.name} required/>{choice.label}
            </label>
          }
        </fieldset>
        <label>"Note" <textarea name="note"></textarea></label>
        <footer>
          <button type="button" on.click={@is_open = false}>"Close"</button>
          <button class="primary">"Log it"</button>
        </footer>
      </form>
    </dialog.Dialog>
  }
}
