// One crew member's record, and how it has changed.
import icons { Icon }
import widgets/dialog
import widgets/toasts
import ../../src/account
import ../../src/crew
import ../../src/crew_history { ShownRevision }
import ../../src/own_calls
import ../../src/people
import ./layout { Field, Shell }
import ./own_trips { OwnTrips }
import ./record_facts { RecordFacts }
import ./roster { AddButton, RosterTable }
import ./timeline { Timeline, TimelineItem }

view CrewMemberScreen(id: Text) at "/crew/{id}" in Shell {
  live me = await Server.account.me()
  live details = await Server.crew.details(id)
  live history = await Server.crew_history.list(id)
  live calls = await Server.own_calls.get(id)
  live record = @details.record

  <title>{@record.name}</title>
  <header>
    <hgroup>
      <h1>{@record.name}</h1>
      <p>"{@record.position.label} · Employee no. {@record.number}"</p>
    </hgroup>
    if @me.supervises {
      <div class="row">
        <InviteButton crew_id={id} name={@record.name}/>
        <a class="button" href="/crew/{id}/edit"><Icon name={icons.pencil}/>"Edit"</a>
      </div>
    }
  </header>
  <dl class="facts card">
    <RecordFacts record={@record}/>
    <div><dt>"Phone"</dt><dd>{@details.phone}</dd></div>
  </dl>
  <RosterTable roster={@calls.roster}>
    <AddButton crew_id={id} kinds={@calls.roster.may_add}/>
  </RosterTable>
  <div class="with-sidebar">
    <div class="stack">
      <h2>"Trips they were rung or skipped for"</h2><OwnTrips own={@calls} is_for_desk={true}/>
    </div>
    <History revisions={@history}/>
  </div>
}

view InviteButton(crew_id: Text, name: Text) {
  var is_open = false

  <button on.click={@is_open = true}><Icon name={icons.mail}/>"Invite to sign in"</button>
  if @is_open {
    <dialog.Dialog aria-label="Invite to sign in" on.close={@is_open = false}>
      <form
        on.submit={
          await Server.people.invite_crew(crew_id, form)
          @is_open = false
          toasts.show("The invitation is on its way.", kind: :success)
        }
      >
        <h2>"Invite {name}"</h2>
        <p class="muted">"They'll see their own roster and calls, and can question an award."</p>
        <Field label="Their email" name="email" type="email" required autofocus autocomplete="off"/>
        <footer>
          <button type="button" on.click={@is_open = false}>"Close"</button>
          <button class="primary">"Send the invitation"</button>
        </footer>
      </form>
    </dialog.Dialog>
  }
}

view History(revisions: List<ShownRevision>) {
  <aside class="stack">
    <Timeline heading="Changes to this record">
      for i, revision in revisions key i {
        <TimelineItem at={revision.at} by={revision.by}>
          for change in revision.changes { <p>{change}</p> }
        </TimelineItem>
      }
    </Timeline>
  </aside>
}
