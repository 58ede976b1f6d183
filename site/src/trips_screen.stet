// Every trip in a month, and what became of it.
import fields
import time
import extra/data_table { DataTable, FilterOption }
import ../../share/concern_terms { Verdict }
import ../../share/crew_terms { Position }
import ../../share/trip_terms { Status }
import ../../share/utc
import ../../src/archive { PastTrip }
import ./concern_parts { VerdictBadge }
import ./layout { Shell }
import ./month_picker { MonthPicker, month_name }
import ./trip_parts { StatusBadge }

data TripRow {
  id: Text,
  number: Text,
  starts: Moment,
  route: Text,
  position: Position,
  status: Status,
  crew_name: Text?,
  skipped: Int?,
  verdict: Verdict?,
}

TripRow is fields.Fields

fn row_for(trip: PastTrip) -> TripRow {
  TripRow {
    id: trip.id,
    number: trip.plan.number,
    starts: trip.plan.starts,
    route: trip.plan.route,
    position: trip.plan.position,
    status: trip.status,
    crew_name: trip.result?.crew_name,
    skipped: trip.result?.seniors_skipped,
    verdict: trip.result?.verdict,
  }
}

fn columns() -> List<data_table.Column> {
  positions = Position.all.map(it => FilterOption { value: it.name, label: it.label })
  statuses = Status.all.map(it => FilterOption { value: it.name, label: it.label })
  verdicts = Verdict.all.map(it => FilterOption { value: it.name, label: it.label })
  [
    data_table.column("number", "Trip"),
    data_table.column("starts", "Report"),
    data_table.column("route", "Route", cell_class: "wrap"),
    data_table.column("position", "Position", options: positions),
    data_table.column("status", "Status", options: statuses),
    data_table.column("crew_name", "Awarded to"),
    data_table.column("skipped", "Seniors skipped"),
    data_table.column("verdict", "Fairness", options: verdicts),
  ]
}

view TripsScreen(edit month: time.YearMonth? = none) at "/trips" in Shell {
  live found = await Server.archive.trips(@month)
  live rows = @found.trips.map(trip => row_for(trip))
  live table = data_table.table(@rows, row => row.id, columns(), default_sort: "-starts")

  <title>"Trips"</title>
  <header>
    <hgroup><h1>"Trips"</h1><p>"Every trip that came to the desk, by its report time."</p></hgroup>
    <MonthPicker month={@found.month} on.pick={@month = value}/>
  </header>
  <DataTable table={@table} label="Trips" empty="No trips report in {month_name(@found.month)}.">
    view cell(row, field) {
      match field {
        "number" => <a class="row-link trip-number" href="/trips/{row.id}">{row.number}</a>
        "starts" => "{utc.soon(row.starts)}"
        "position" => "{row.position.label}"
        "status" => <StatusBadge status={row.status}/>
        "verdict" => if row.verdict is some(verdict) { <VerdictBadge verdict={verdict}/> }
        else => "{@table.cell_text(row, field)}"
      }
    }
  </DataTable>
}
