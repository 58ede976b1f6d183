// The crew list, in order of seniority.
import fields
import icons { Icon }
import time
import extra/data_table { DataTable, FilterOption }
import ../../share/crew_terms { Availability, Position }
import ../../share/utc
import ../../src/account
import ../../src/crew { Listed }
import ./layout { Shell }
import ./record_facts { AvailabilityStatus }

data CrewRow {
  id: Text,
  name: Text,
  rank: Int?,
  number: Text,
  position: Position,
  hired: time.Date,
  aircraft: Text,
  availability: Availability,
  phone: Text,
}

CrewRow is fields.Fields

fn row_for(listed: Listed) -> CrewRow {
  record = listed.record
  CrewRow {
    id: listed.id,
    name: record.name,
    rank: listed.rank,
    number: "{record.number}",
    position: record.position,
    hired: record.hired,
    aircraft: record.qualifications.map(held => held.label()).join(", "),
    availability: record.availability,
    phone: listed.phone,
  }
}

fn columns() -> List<data_table.Column> {
  positions = Position.all.map(it => FilterOption { value: it.name, label: it.label })
  statuses = Availability.all.map(it => FilterOption { value: it.name, label: it.label })
  [
    data_table.column("name", "Name"),
    data_table.column("position", "Position", options: positions),
    data_table.column("rank", "Seniority"),
    data_table.column("hired", "Hired"),
    data_table.column("number", "Employee no.", sortable: false),
    data_table.column("aircraft", "Qualified on", cell_class: "wrap"),
    data_table.column("availability", "Status", options: statuses),
    data_table.column("phone", "Phone", sortable: false),
  ]
}

view CrewListScreen() at "/crew" in Shell {
  live me = await Server.account.me()
  live everyone = await Server.crew.list()
  live rows = @everyone.map(listed => row_for(listed))
  live table = data_table.table(@rows, row => row.id, columns())
  live volunteers = @rows.count(row => row.availability is :volunteering)

  <title>"Crew list"</title>
  <header>
    <hgroup>
      <h1>"Crew list"</h1>
      <p>
        "{@volunteers.with_noun("volunteer", "volunteers")}. The longest service comes first in each position."
      </p>
    </hgroup>
    if @me.supervises {
      <div class="row">
        <a class="button" href="/crew/import"><Icon name={icons.clipboard_paste}/>"Paste a list"</a>
        <a class="button" href="/crew/rosters"><Icon name={icons.calendar_days}/>"Paste rosters"</a>
        <a class="button primary" href="/crew/new">
          <Icon name={icons.user_plus}/>"Add a crew member"
        </a>
      </div>
    }
  </header>
  <DataTable table={@table} label="Crew" empty="Nobody is on the crew list yet.">
    view cell(row, field) {
      match field {
        "name" => <a class="row-link" href="/crew/{row.id}">{row.name}</a>
        "position" => "{row.position.label}"
        "hired" => "{utc.date(row.hired)}"
        "availability" => <AvailabilityStatus availability={row.availability}/>
        else => "{@table.cell_text(row, field)}"
      }
    }
  </DataTable>
}
