// One crew member's roster, as they see it, and as the desk does on their record.
import fields
import icons { Icon }
import extra/data_table
import widgets/dialog
import ../../share/roster_terms { Kind }
import ../../share/utc
import ../../share/wording
import ../../src/rosters { Roster, ShownEntry }
import ./layout { Field }

data EntryRow { id: Text, kind: Text, starts: Text, ends: Text, added: Text }

EntryRow is fields.Fields

fn row_for(entry: ShownEntry) -> EntryRow {
  EntryRow {
    id: entry.id,
    kind: entry.span.kind.label,
    starts: utc.full(entry.span.starts),
    ends: utc.full(entry.span.ends),
    added: wording.signature(entry.added.at, entry.added.by),
  }
}

fn columns() -> List<data_table.Column> {
  [
    data_table.column("kind", "Kind", sortable: false),
    data_table.column("starts", "From", sortable: false),
    data_table.column("ends", "To", sortable: false),
    data_table.column("added", "Added", sortable: false, cell_class: "wrap"),
    data_table.column("status", "Status", cell_class: "wrap", has_data: false),
  ]
}

// This is short, so that on their record their trips aren't far below it.
const page_size = 10

// Its children go beside the heading.
pub view RosterTable(roster: Roster, children: view() = view() {}) {
  var query = data_table.Query { page_size }
  live entries = Map.of(roster.entries, entry => (entry.id, entry))
  live rows = roster.entries.map(entry => row_for(entry))
  live table = data_table.table(@rows, row => row.id, columns(), @query, on.query: @query = value)

  <div class="stack" id="roster">
    <div class="row"><h2>"Roster"</h2>children()</div>
    if roster.entries.is_empty() {
      <p class="empty">"Nothing is on the roster."</p>
    } else {
      <data_table.Table table={@table} label="Roster">
        view cell(row, field) {
          if field == "status" and @entries.get(row.id) is some(entry) {
            <EntryStatus entry={entry} may_mark_mistake={roster.may_mark_mistakes} key={row.id}/>
          } else {
            "{@table.cell_text(row, field)}"
          }
        }
      </data_table.Table>
      if roster.entries.size > page_size { <data_table.Footer table={@table}/> }
    }
  </div>
}

view EntryStatus(entry: ShownEntry, may_mark_mistake: Bool) {
  if entry.withdrawn is some(withdrawn) {
    <div class="withdrawn">
      {if entry.is_mistake { "Entered by mistake" } else { "Withdrawn" }} <small>
        {wording.signature(withdrawn.at, withdrawn.by)}
      </small>
    </div>
  } else {
    <div class="row">
      <span class="status" class.success={not entry.is_over}>
        {if entry.is_over { "Over" } else { "Stands" }}
      </span>
      if entry.may_withdraw {
        <WithdrawButton entry={entry} may_mark_mistake={may_mark_mistake}/>
      }
    </div>
  }
}

pub view AddButton(crew_id: Text, kinds: List<Kind>, on.add) {
  var is_open = false
  live title = if kinds.has(:duty) { "Add an entry" } else { "Add time away" }

  if kinds.is_empty() { return }
  <button class="end" on.click={@is_open = true}><Icon name={icons.plus}/>{@title}</button>
  if @is_open {
    <dialog.Dialog aria-label="New entry" on.close={@is_open = false}>
      <form
        on.submit={
          _ = await Server.rosters.add(crew_id, form)
          form.reset()
          @is_open = false
          on.add()
        }
      >
        <h2>{@title}</h2>
        <label>
          "Kind"
          <select name="kind">
            for kind in kinds { <option value={kind.name}>{kind.label}</option> }
          </select>
        </label>
        <div class="field-pairs">
          <Field label="Start date" name="start_day" type="date" required/>
          <Field label="Start time (UTC)" name="start_time" value="00:00" type="time" required/>
          <Field label="End date" name="end_day" type="date" required/>
          <Field label="End time (UTC)" name="end_time" value="00:00" type="time" required/>
        </div>
        <small class="hint">"For a whole day, end at 00:00 on the next one."</small>
        <footer>
          <button type="button" on.click={@is_open = false}>"Close"</button>
          <button class="primary">"Add it"</button>
        </footer>
      </form>
    </dialog.Dialog>
  }
}

view WithdrawButton(entry: ShownEntry, may_mark_mistake: Bool) {
  var is_open = false
  var is_mistake = false
  live described = wording.span(entry.span)

  <button class="small" aria-label="Withdraw {@described}" on.click={@is_open = true}>
    "Withdraw"
  </button>
  if @is_open {
    <dialog.Dialog aria-label="Withdraw an entry" on.close={@is_open = false}>
      <form on.submit={await Server.rosters.withdraw(entry.id, @is_mistake)}>
        <h2>"Withdraw this entry?"</h2>
        <p>"{@described}."</p>
        <p class="muted">"It stays on record, and no longer rules out any trip."</p>
        if may_mark_mistake {
          <div>
            <label><input type="checkbox" checked={edit @is_mistake}/>"Entered by mistake"</label>
            <small class="hint">
              "It then counts as never having been true, and any award that missed them because of it goes to review. This can't be marked later."
            </small>
          </div>
        }
        <footer>
          <button type="button" on.click={@is_open = false}>"Keep it"</button>
          <button class="danger">"Withdraw it"</button>
        </footer>
      </form>
    </dialog.Dialog>
  }
}
