// The desk's board, which has every trip that isn't over, and what to do next about each.
import icons { Icon }
import ../../share/utc
import ../../src/board { Board, CoveredTrip, OpenTrip }
import ./trip_parts { StepIcon, Strip, tone_of }

pub view DeskBoard(board: Board) {
  <title>"Crew desk"</title>
  <header>
    <hgroup><h1>"Crew desk"</h1><p>"It's {utc.soon(board.now)}. All times are UTC."</p></hgroup>
    <a class="button primary" href="/trips/new"><Icon name={icons.plus}/>"Open a trip"</a>
  </header>
  if board.needs_setting_up {
    <p class="alert">
      <span>
        "To begin, a supervisor adds the aircraft types in Settings, and then the "
        <a href="/crew">"crew list"</a> "."
      </span>
    </p>
  }
  <Totals open={board.open}/>
  <div class="stack" id="open">
    <h2>"Needs cover"</h2>
    if board.open.is_empty() and board.missed.is_empty() {
      <p class="empty">"No trip needs cover right now."</p>
    }
    <ul class="strips">
      for trip in board.missed {
        <Strip plan={trip.plan} href="/trips/{trip.id}" tone="trouble">
          <p><Icon name={icons.triangle_alert}/>"Not covered by its report time"</p>
        </Strip>
      }
      for trip in board.open {
        <Strip plan={trip.plan} href="/trips/{trip.id}" tone={tone_of(trip.step)}>
          <p><StepIcon step={trip.step}/>{trip.advice}</p>
          <small>{trip.progress}</small>
        </Strip>
      }
    </ul>
  </div>
  if not board.covered.is_empty() {
    <div class="stack" id="covered">
      <h2>"Covered"</h2>
      <ul class="strips">
        for trip in board.covered { <CoveredStrip trip={trip}/> }
      </ul>
    </div>
  }
}

view Totals(open: List<OpenTrip>) {
  <dl class="stats">
    <div class="to-award">
      <dt>"Ready to award"</dt><dd>{open.count(trip => trip.step is :award(_))}</dd>
    </div>
    <div class="to-ring">
      <dt>"Someone to ring"</dt><dd>{open.count(trip => trip.step is :ring(_))}</dd>
    </div>
    <div class="to-wait">
      <dt>"Waiting for replies"</dt><dd>{open.count(trip => trip.step is :wait(_, _))}</dd>
    </div>
    <div class="trouble">
      <dt>"Nobody left"</dt><dd>{open.count(trip => trip.step is :nobody_left)}</dd>
    </div>
  </dl>
}

view CoveredStrip(trip: CoveredTrip) {
  <Strip
    plan={trip.plan}
    href="/trips/{trip.id}"
    tone={if trip.problem is none { "quiet" } else { "trouble" }}
  >
    if trip.problem is some(problem) {
      <p><Icon name={icons.triangle_alert}/>"{trip.crew_name} may not be able to fly it"</p>
      <small>{problem}</small>
    } else {
      <p><Icon name={icons.user_check}/>{trip.crew_name}</p>
    }
  </Strip>
}
