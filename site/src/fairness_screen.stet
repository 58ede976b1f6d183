// Whether anyone was passed over, and the concerns that a supervisor still has to rule on.
import icons { Icon }
import time
import ../../share/concern_terms { Verdict }
import ../../share/utc
import ../../src/archive { Case }
import ./concern_parts { ConcernCard }
import ./dismissal { DismissButton }
import ./layout { Shell }
import ./month_picker { MonthPicker, month_name }

view FairnessScreen(edit month: time.YearMonth? = none) at "/fairness" in Shell {
  live fairness = await Server.archive.fairness(@month)

  <title>"Fairness"</title>
  <header>
    <hgroup><h1>"Fairness"</h1><p>"Was anyone unfairly passed over?"</p></hgroup>
    <MonthPicker month={@fairness.month} on.pick={@month = value}/>
  </header>
  <Answer verdicts={@fairness.verdicts} month={@fairness.month}/>
  <div class="stack" id="waiting">
    <div class="row">
      <h2>"Waiting for a ruling, from any month"</h2>
      if @fairness.may_rule { <DismissButton waiting={@fairness.waiting}/> }
    </div>
    if @fairness.waiting.is_empty() { <p class="empty">"Nothing is waiting."</p> }
    for case in @fairness.waiting { <CaseCard case={case} may_rule={@fairness.may_rule}/> }
  </div>
  if not @fairness.ruled.is_empty() {
    <div class="stack" id="ruled">
      <h2>"Rulings on trips in {month_name(@fairness.month)}"</h2>
      for case in @fairness.ruled { <CaseCard case={case} may_rule={false}/> }
    </div>
  }
}

view Answer(verdicts: List<Verdict>, month: time.YearMonth) {
  live passed_over = verdicts.count(verdict => verdict is :passed_over)
  live to_review = verdicts.count(verdict => verdict is :to_review)
  live tone: Literal = if @passed_over > 0 {
    "trouble"
  } else if @to_review > 0 {
    "to-wait"
  } else {
    "to-award"
  }

  <div class="next-step {@tone}">
    <p class="eyebrow"><Icon name={icons.scale}/>"Trips in {month_name(month)}"</p>
    <h2>
      if @passed_over > 0 {
        "Someone was passed over in {@passed_over.with_noun("award", "awards")}"
      } else if @to_review > 0 {
        "{@to_review.with_noun("award is", "awards are")} in doubt"
      } else if verdicts.is_empty() {
        "No trips have been awarded"
      } else {
        "Nobody was passed over"
      }
    </h2>
    <p class="muted">
      "The desk can't award a trip out of order. An award comes up for review if a crew member questions it, or if a change to the crew list or a roster may have cost someone their turn."
    </p>
  </div>
  <dl class="stats">
    <div class="quiet"><dt>"Awards"</dt><dd>{verdicts.size}</dd></div>
    <div class="to-award">
      <dt>"In proper order"</dt><dd>{verdicts.count(verdict => verdict is :in_order)}</dd>
    </div>
    <div class="to-wait"><dt>"To review"</dt><dd>{@to_review}</dd></div>
    <div class="trouble"><dt>"Someone passed over"</dt><dd>{@passed_over}</dd></div>
  </dl>
}

view CaseCard(case: Case, may_rule: Bool) {
  <ConcernCard concern={case.concern} may_rule={may_rule}>
    <a href="/crew/{case.concern.crew_id}">{case.concern.crew_name}</a>
    " on "
    <a href="/trips/{case.concern.trip_id}">
      "{case.plan.number}, {utc.weekday(case.plan.starts)}"
    </a>
  </ConcernCard>
}
