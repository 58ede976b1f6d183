// How concerns are shown, raised and ruled on.
import text_search
import widgets/combobox
import widgets/dialog
import ../../share/concern_terms { Cause, Finding, Verdict }
import ../../share/wording
import ../../src/concerns { Shown }
import ../../src/crew

pub view VerdictBadge(verdict: Verdict) {
  <span
    class="badge"
    class.success={verdict is :in_order}
    class.warning={verdict is :to_review}
    class.danger={verdict is :passed_over}
  >
    {verdict.label}
  </span>
}

// Its children are the heading.
pub view ConcernCard(concern: Shown, may_rule: Bool, children: view()) {
  <div class="concern {tone_of(concern.ruling?.finding)}">
    <div class="row">
      <strong>children()</strong>
      <span class="end"><FindingText concern={concern}/></span>
    </div>
    <div>
      <p>{explanation(concern.cause)}</p>
      <small>{wording.signature(concern.at, concern.by)}</small>
    </div>
    if concern.ruling is some(ruling) {
      <div class="ruling">
        <p>"Ruling: {ruling.reason}"</p>
        <small>{wording.signature(ruling.at, ruling.by)}</small>
      </div>
    } else if may_rule and concern.is_own_case {
      <p class="muted">{concern_terms.own_case}</p>
    } else if may_rule {
      <RuleButton concern={concern}/>
    }
  </div>
}

pub view FindingText(concern: Shown) {
  finding = concern.ruling?.finding

  <span class="finding {tone_of(finding)}">{finding?.label else "Waiting for a supervisor"}</span>
}

table tone_of(finding: Finding?) -> Literal {
  none               => "to-wait"
  some(:passed_over) => "trouble"
  _                  => "quiet"
}

fn explanation(cause: Cause) -> Text {
  match cause {
    :complaint(reason) => "Questioned the award: “{reason}”"
    :changed_while_open => "The crew list was changed while this trip was open. Without that change, the award would have had to wait for them."
    :rostered_while_open => "Someone else added to their roster while this trip was open. Without that, and any change to the crew list in that time, the award would have had to wait for them."
    :corrected => "The crew list was corrected after the award. On the corrected list, the award would have had to wait for them."
    :corrected_but_rostered => "The crew list was corrected after the award. On the corrected list, the award would have had to wait for them, but for what someone else added to their roster while the trip was open."
    :mistaken_entry => "An entry on their roster that ruled them out was entered by mistake. Without it, and any change that was made while the trip was open, the award would have had to wait for them."
    :winner_ineligible => "After a correction to the crew list, the winner turned out not to be eligible. This person was the most senior who could have had the trip instead."
  }
}

view RuleButton(concern: Shown) {
  var is_open = false

  <div>
    <button aria-label="Rule on {concern.crew_name}" on.click={@is_open = true}>
      "Rule on this"
    </button>
  </div>
  if @is_open {
    <dialog.Dialog aria-label="Ruling" on.close={@is_open = false}>
      <form
        on.submit={await Server.concerns.rule(concern.trip_id, concern.crew_id, concern.id, form)}
      >
        <h2>"Was {concern.crew_name} unfairly passed over?"</h2>
        <p class="muted">"A ruling is final, and they can read it. The award stays as it is."</p>
        <fieldset name="finding" aria-label="Finding">
          for finding in Finding.all {
            <label>
              <input type="radio" name="finding" value={finding.name} required/>{finding.label}
            </label>
          }
        </fieldset>
        <label>"Reason, and any remedy" <textarea name="reason" required></textarea></label>
        <footer>
          <button type="button" on.click={@is_open = false}>"Close"</button>
          <button class="primary">"Record the ruling"</button>
        </footer>
      </form>
    </dialog.Dialog>
  }
}

// For a crew member who complains to the desk.
pub view RecordComplaintDialog(trip_id: Text, on.close) {
  var typed = ""
  live everyone = Server.crew.list()
  live options = @everyone.map(
    listed => listed
      .map(it => combobox.Option { value: it.id, label: "{it.record.name} ({it.record.number})" })
      .filter(option => text_search.contains(option.label, @typed))
  )

  <dialog.Dialog aria-label="Record a complaint" on.close={on.close()}>
    <form
      on.submit={
        // allow(unchecked-edit): This only adds a concern, and its options replace nothing.
        await Server.concerns.complain(trip_id, form)
        on.close()
      }
    >
      <h2>"Record a complaint"</h2>
      <div class="picker">
        <label for="complainant">"Who thinks that they were passed over?"</label>
        <combobox.SearchableSelect
          id="complainant"
          name="crew_id"
          placeholder="Type a name"
          options={@options}
          on.search={@typed = value}
          required
        />
      </div>
      <label>"What they said" <textarea name="reason" required></textarea></label>
      <footer>
        <button type="button" on.click={on.close()}>"Close"</button>
        <button class="primary">"Send for review"</button>
      </footer>
    </form>
  </dialog.Dialog>
}
