// Where a supervisor pastes in a crew list.
import router
import widgets/toasts
import ../../share/crew_terms { Position }
import ../../src/crew_import
import ./layout { Shell }

view CrewImportScreen() at "/crew/import" in Shell {
  <title>"Paste a crew list"</title>
  <hgroup>
    <h1>"Paste a crew list"</h1>
    <p>
      "Copy the rows from a spreadsheet. Everyone is added as a volunteer, with no expiry dates."
    </p>
  </hgroup>
  <form
    class="card"
    on.submit={
      added = await Server.crew_import.add_rows(form)
      form.reset()
      toasts.show("Added {added.with_noun("crew member", "crew members")}.", kind: :success)
      router.push("/crew")
    }
  >
    <dl class="facts">
      <div><dt>"1. Name"</dt><dd>"Aoife Brennan"</dd></div>
      <div><dt>"2. Employee number"</dt><dd>"13336"</dd></div>
      <div><dt>"3. Position"</dt><dd>"First officer"</dd></div>
      <div><dt>"4. Hire date"</dt><dd>"2009-05-17"</dd></div>
      <div><dt>"5. Phone"</dt><dd>"+44 7700 900248"</dd></div>
      <div><dt>"6. Aircraft"</dt><dd>"A320, E190"</dd></div>
    </dl>
    <div>
      <label>
        "Rows" <textarea class="pasted" name="rows" required data-never-store=""></textarea>
      </label>
      <small class="hint">
        "The positions are: {Position.all.map(it => it.label).join(", ")}."
      </small>
    </div>
    <footer>
      <button type="button" on.click={router.push("/crew")}>"Cancel"</button>
      <button class="primary">"Add them all"</button>
    </footer>
  </form>
}
