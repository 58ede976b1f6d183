// Who got a trip, and why each more senior person didn't.
import icons { Icon }
import locale
import ../../share/utc
import ../../src/call_sheet { Awarded }
import ./call_list { Rung }

pub view AwardRecord(award: Awarded) {
  <div class="next-step to-award">
    <p class="eyebrow"><Icon name={icons.badge_check}/>"Awarded"</p>
    <h2>{award.winner.name}</h2>
    <p>"Awarded by {award.by} on {utc.full(award.at)}. {summary(award)}"</p>
  </div>
  <h2>"The call list at the award"</h2>
  <ol class="ladder">
    for i, line in award.skipped { <Rung rank={i + 1} line={line} is_marked={false}/> }
    <Rung rank={award.skipped.size + 1} line={award.winner} is_marked={true}/>
  </ol>
}

fn summary(award: Awarded) -> Text {
  if award.skipped.is_empty() { return "Nobody was more senior." }
  counts: List<(Int, Text)> = [
    (award.skipped.count(line => line.standing is :declined(_)), "declined"),
    (award.skipped.count(line => line.standing is :timed_out(_, _)), "ran out of time"),
    (award.skipped.count(line => line.standing is :barred(_)), "couldn't be offered it"),
  ]

  parts = counts.filter(((count, _)) => count > 0).map(((count, what)) => "{count} {what}")
  "Of {award.skipped.size.with_noun("more senior person", "more senior people")}, {locale.list(parts)}."
}
