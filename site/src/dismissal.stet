// Where a supervisor dismisses many roster concerns with one reason.
import fields
import extra/data_table
import widgets/dialog
import widgets/toasts
import ../../share/utc
import ../../src/archive { Case }
import ../../src/dismissal { Tally }

pub view DismissButton(waiting: List<Case>) {
  // The list is kept as it was when it opened, so nothing joins it behind the supervisor's back.
  var listed: List<Case>? = none
  live roster_cases = waiting.filter(case => case.concern.cause.is_roster_concern())

  if @roster_cases.any(case => not case.concern.is_own_case) {
    <button class="end" on.click={@listed = @roster_cases}>"Dismiss roster concerns"</button>
  }
  if @listed is some(cases) { <DismissDialog cases={cases} on.close={@listed = none}/> }
}

data CaseRow { id: Text, person: Text, trip: Text }

CaseRow is fields.Fields

fn row_for(case: Case) -> CaseRow {
  CaseRow {
    id: case.id,
    person: case.concern.crew_name,
    trip: "{case.plan.number}, {utc.weekday(case.plan.starts)}",
  }
}

fn columns() -> List<data_table.Column> {
  [
    data_table.column("person", "Person", sortable: false, cell_class: "wrap"),
    data_table.column("trip", "Trip", sortable: false, cell_class: "wrap"),
  ]
}

view DismissDialog(cases: List<Case>, on.close) {
  live rows = cases.filter(case => not case.concern.is_own_case).map(case => row_for(case))
  live own_cases = cases.size - @rows.size

  // It has no pages or search, which would hide rows that are ticked.
  live table = data_table.table(@rows, row => row.id, columns(), is_paged: false, selectable: true)

  task tick_all { @table.select_all() }

  <dialog.Dialog aria-label="Roster concerns" on.close={on.close()}>
    <form
      on.submit={
        // allow(unchecked-edit): This only adds rulings, and one that was made meanwhile stays.
        tally = await Server.dismissal.dismiss(@table.selected_rows().map(row => copy row.id), form)
        toasts.show(report(tally), kind: :success, duration: 15s)
        on.close()
      }
    >
      <h2>"Dismiss these roster concerns?"</h2>
      <p class="muted">
        "Someone else added to each person's roster while the trip was open. Each ticked concern is ruled “Not passed over”. A ruling is final, and they can read it."
      </p>
      <data_table.Table table={@table} label="Concerns" cards={false} style.max-height="35dvh">
        // One person is often on several rows, so each checkbox names the trip too.
        view row(index, row) {
          named = data_table.Row { ..row, label: "{row.record.person} on {row.record.trip}" }
          <data_table.TableRow table={@table} index={index} row={named}/>
        }
      </data_table.Table>
      <small class="muted">
        "{@table.selected.size.with_commas()} of {@rows.size.with_commas()} ticked."
        if @own_cases > 0 {
          " Another supervisor has to rule on {@own_cases.with_commas()} more, in your own case."
        }
      </small>
      <label>"Reason" <textarea name="reason" required></textarea></label>
      <footer>
        <button type="button" on.click={on.close()}>"Close"</button>
        <button class="primary">"Dismiss them"</button>
      </footer>
    </form>
  </dialog.Dialog>
}

fn report(tally: Tally) -> Text {
  waiting = tally.waiting.with_noun("roster concern is", "roster concerns are")
  "Dismissed {tally.dismissed.with_noun("concern", "concerns")}. {waiting} still waiting."
}
