// The form that rows from a spreadsheet are pasted into, for the crew list and for the rosters.
import router

// `columns` has each one's name and an example. Its children go between the rows and the buttons.
pub view PasteForm(
  columns: List<(Text, Text)>,
  hint: Text,
  leave_label: Str,
  add_label: Str,
  children: view(),
  ...form,
) {
  <form class="card" ...>
    <dl class="facts">
      for i, (name, example) in columns key i {
        <div><dt>"{i + 1}. {name}"</dt><dd>{example}</dd></div>
      }
    </dl>
    <div>
      <label>
        "Rows" <textarea class="pasted" name="rows" required data-never-store=""></textarea>
      </label>
      <small class="hint">{hint}</small>
    </div>
    children()
    <footer>
      <button type="button" on.click={router.push("/crew")}>{leave_label}</button>
      <button class="primary">{add_label}</button>
    </footer>
  </form>
}
