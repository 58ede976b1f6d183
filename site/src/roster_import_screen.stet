// Where a supervisor pastes in roster entries.
import ../../share/roster_terms { most_pasted_rows }
import ../../src/roster_import { Pasted }
import ./layout { Shell }
import ./paste_form { PasteForm }

const columns: List<(Text, Text)> = [
  ("Employee number", "13336"),
  ("Kind", "Duty or Away"),
  ("Start", "2027-03-02 06:00"),
  ("End", "2027-03-02 14:00"),
]

view RosterImportScreen() at "/crew/rosters" in Shell {
  var pasted: Pasted? = none

  <title>"Paste rosters"</title>
  <hgroup>
    <h1>"Paste rosters"</h1>
    <p>"Copy up to {most_pasted_rows.with_commas()} rows from a spreadsheet. All times are UTC."</p>
  </hgroup>
  <PasteForm
    columns={columns}
    hint="A row that repeats a standing entry or an earlier row is skipped."
    leave_label="Close"
    add_label="Add them"
    on.submit={
      @pasted = none
      @pasted = await Server.roster_import.add_rows(form)
      form.reset()
    }
  >
    if @pasted is some(Pasted { added, skipped }) {
      <p class="alert success" role="status">
        "Added {added.with_noun("entry", "entries")}, and skipped {skipped.with_commas()}."
      </p>
    }
  </PasteForm>
}
