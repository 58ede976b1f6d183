// How a trip and its next step look, wherever they're listed.
import icons { Icon }
import ../../share/call_terms { Step }
import ../../share/trip_terms { Plan, Status }
import ../../share/utc

// A row like a flight strip. Its children say where the trip stands.
pub view Strip(plan: Plan, children: view(), href: Href? = none, tone: Literal = "quiet") {
  <li class="strip {tone}">
    <div class="when">
      <strong>{utc.brief(plan.starts, plan.starts)}</strong>
      <small>{utc.weekday(plan.starts)}</small>
    </div>
    <div class="what">
      <p>
        if href is some(address) {
          <a class="trip-number" href={address}>{plan.number}</a>
        } else {
          <span class="trip-number">{plan.number}</span>
        }
        " {plan.route}"
      </p>
      <small>
        "{plan.position.label} · {plan.aircraft} · until {utc.soon(plan.ends)}"
        if plan.rest_hours > 0 { " · {plan.rest_hours} h rest" }
      </small>
    </div>
    <div class="state">children()</div>
  </li>
}

pub table tone_of(step: Step) -> Literal {
  :ring(_)     => "to-ring"
  :wait(_, _)  => "to-wait"
  :award(_)    => "to-award"
  :nobody_left => "trouble"
}

pub view StepIcon(step: Step) {
  match step {
    :ring(_) => <Icon name={icons.phone_outgoing}/>
    :wait(_, _) => <Icon name={icons.hourglass}/>
    :award(_) => <Icon name={icons.badge_check}/>
    :nobody_left => <Icon name={icons.triangle_alert}/>
  }
}

pub view StatusBadge(status: Status) {
  <span
    class="badge"
    class.primary={status is :open}
    class.success={status is :covered}
    class.danger={status is :uncovered}
  >
    {status.label}
  </span>
}
