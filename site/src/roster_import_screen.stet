// Where a supervisor pastes in roster entries.
import router
import ../../share/roster_terms { most_pasted_rows }
import ../../src/roster_import { Pasted }
import ./layout { Shell }

view RosterImportScreen() at "/crew/rosters" in Shell {
  var pasted: Pasted? = none

  <title>"Paste rosters"</title>
  <hgroup>
    <h1>"Paste rosters"</h1>
    <p>"Copy up to {most_pasted_rows.with_commas()} rows from a spreadsheet. All times are UTC."</p>
  </hgroup>
  <form
    class="card"
    on.submit={
      @pasted = none
      @pasted = await Server.roster_import.add_rows(form)
      form.reset()
    }
  >
    <dl class="facts">
      <div><dt>"1. Employee number"</dt><dd>"13336"</dd></div>
      <div><dt>"2. Kind"</dt><dd>"Duty or Away"</dd></div>
      <div><dt>"3. Start"</dt><dd>"2027-03-02 06:00"</dd></div>
      <div><dt>"4. End"</dt><dd>"2027-03-02 14:00"</dd></div>
    </dl>
    <div>
      <label>
        "Rows" <textarea class="pasted" name="rows" required data-never-store=""></textarea>
      </label>
      <small class="hint">
        "A row that repeats a standing entry or an earlier row is skipped."
      </small>
    </div>
    if @pasted is some(Pasted { added, skipped }) {
      <p class="alert success" role="status">
        "Added {added.with_noun("entry", "entries")}, and skipped {skipped.with_commas()}."
      </p>
    }
    <footer>
      <button type="button" on.click={router.push("/crew")}>"Close"</button>
      <button class="primary">"Add them"</button>
    </footer>
  </form>
}
