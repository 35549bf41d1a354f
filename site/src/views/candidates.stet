// The codes that the table leaves unlinked to themselves, for the author to tick and carry on.
import extra/data_table
import ../workspace

pub view Candidates() {
  live columns = [
    data_table.column("code", "Code", cell_class: "code"),
    data_table.column("old_label", "Old label", cell_class: "wrap"),
    data_table.column("new_label", "New label", cell_class: "wrap"),
  ]

  // The labels are part of a row's id, so a tick doesn't outlast a change to what it was about.
  live table = data_table.table(
    workspace.candidates,
    row => "{row.code}\n{row.old_label}\n{row.new_label}",
    @columns,
    is_paged: false,
    selectable: true,
  )

  live ticked = @table.selected_rows().map(row => row.code)

  fn add_rows() {
    workspace.carry_on(@ticked)
    @table.clear_selection()
  }

  <section class="panel" id="candidates">
    <header>
      <h3>"Codes that may carry on"</h3>
      <span class="badge warning">{workspace.candidates.size.with_noun("code", "codes")}</span>
      <button class="small end" disabled={@ticked.is_empty()} on.click={add_rows()}>
        "Add ticked codes to my own rows"
      </button>
    </header>
    <p class="hint">
      "The new edition still has these codes, but their label has changed, or their rows lead elsewhere. "
      "Tick those that carry on, to link each to itself."
    </p>
    <data_table.Table table={@table} label="Codes that may carry on" style.max-height="24rem"/>
  </section>
}
