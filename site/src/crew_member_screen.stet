// One crew member's record, and how it has changed.
import icons { Icon }
import ../../share/utc
import ../../src/account
import ../../src/crew { Details }
import ../../src/crew_history { Entry }
import ./crew_list_screen { AvailabilityStatus }
import ./layout { Shell }

view CrewMemberScreen(id: Text) at "/crew/{id}" in Shell {
  live me = await Server.account.me()
  live details = await Server.crew.details(id)
  live history = await Server.crew_history.list(id)
  live record = @details.record

  <title>{@record.name}</title>
  <header>
    <hgroup>
      <h1>{@record.name}</h1>
      <p>"{@record.position.label} · Employee no. {@record.number}"</p>
    </hgroup>
    if @me.supervises {
      <a class="button" href="/crew/{id}/edit"><Icon name={icons.pencil}/>"Edit"</a>
    }
  </header>
  <Facts details={@details}/>
  <div class="columns top">
    <History entries={@history}/>
  </div>
}

view Facts(details: Details) {
  record = details.record

  <dl class="facts card">
    <div><dt>"Hired"</dt><dd>{utc.date(record.hired)}</dd></div>
    <div><dt>"Status"</dt><dd><AvailabilityStatus availability={record.availability}/></dd></div>
    <div><dt>"Phone"</dt><dd>{details.phone}</dd></div>
    <div>
      <dt>"Qualified on"</dt>
      <dd class="row">
        if record.qualifications.is_empty() { "Nothing yet" }
        for held in record.qualifications { <span class="badge">{held.label()}</span> }
      </dd>
    </div>
  </dl>
}

view History(entries: List<Entry>) {
  <section>
    <h2>"Changes to this record"</h2>
    <ol class="log">
      for i, entry in entries key i {
        <li>
          for change in entry.changes { <p>{change}</p> }
          <small>"{utc.full(entry.at)} · {entry.by}"</small>
        </li>
      }
    </ol>
  </section>
}
