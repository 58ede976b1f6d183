// Where a supervisor pastes in a crew list.
import router
import widgets/toasts
import ../../share/crew_terms { Position }
import ../../src/crew_import
import ./layout { Shell }
import ./paste_form { PasteForm }

const columns: List<(Text, Text)> = [
  ("Name", "Aoife Brennan"),
  ("Employee number", "13336"),
  ("Position", "First officer"),
  ("Hire date", "2009-05-17"),
  ("Phone", "+44 7700 900248"),
  ("Aircraft", "A320, E190"),
]

view CrewImportScreen() at "/crew/import" in Shell {
  <title>"Paste a crew list"</title>
  <hgroup>
    <h1>"Paste a crew list"</h1>
    <p>
      "Copy the rows from a spreadsheet. Everyone is added as a volunteer, with no expiry dates."
    </p>
  </hgroup>
  <PasteForm
    columns={columns}
    hint="The positions are: {Position.all.map(it => it.label).join(", ")}."
    leave_label="Cancel"
    add_label="Add them all"
    on.submit={
      added = await Server.crew_import.add_rows(form)
      form.reset()
      toasts.show("Added {added.with_noun("crew member", "crew members")}.", kind: :success)
      router.push("/crew")
    }
  />
}
