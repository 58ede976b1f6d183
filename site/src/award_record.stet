// Who got a trip, and why each more senior person didn't.
import icons { Icon }
import locale
import ../../share/concern_terms { Verdict }
import ../../share/utc
import ../../src/call_sheet { Awarded }
import ./call_list { Rung }
import ./concern_parts { ConcernCard, RecordComplaintDialog, VerdictBadge }

pub view AwardRecord(trip_id: Text, award: Awarded) {
  var is_complaining = false

  <div class="next-step {tone_of(award.verdict)}">
    <p class="eyebrow"><Icon name={icons.badge_check}/>"Awarded"</p>
    <div class="who">
      <h2>{award.winner.name}</h2><div><VerdictBadge verdict={award.verdict}/></div>
    </div>
    <p>"Awarded by {award.by} on {utc.full(award.at)}. {summary(award)}"</p>
  </div>
  for concern in award.concerns {
    <ConcernCard concern={concern} may_rule={award.may_rule}>{concern.crew_name}</ConcernCard>
  }
  <h2>"The call list at the award"</h2>
  <ol class="ladder">
    for i, line in award.skipped {
      <Rung rank={i + 1} line={line} as_of={award.at} is_marked={false}/>
    }
    <Rung rank={award.skipped.size + 1} line={award.winner} as_of={award.at} is_marked={true}/>
  </ol>
  <button on.click={@is_complaining = true}><Icon name={icons.flag}/>"Record a complaint"</button>
  if @is_complaining {
    <RecordComplaintDialog trip_id={trip_id} on.close={@is_complaining = false}/>
  }
}

table tone_of(verdict: Verdict) -> Literal {
  :in_order    => "to-award"
  :to_review   => "to-wait"
  :passed_over => "trouble"
}

fn summary(award: Awarded) -> Text {
  if award.skipped.is_empty() { return "Nobody was more senior." }
  counts: List<(Int, Text)> = [
    (award.skipped.count(line => line.standing is :declined(_)), "declined"),
    (award.skipped.count(line => line.standing is :timed_out(_, _)), "ran out of time"),
    (award.skipped.count(line => line.standing is :barred(_)), "couldn't be offered it"),
  ]

  parts = counts.filter(((count, _)) => count > 0).map(((count, what)) => "{count} {what}")
  "Of {award.skipped.size.with_noun("more senior person", "more senior people")}, {locale.list(parts)}."
}
