// The change report, as a table to search and as files to keep.
import icons { Icon }
import extra/data_table { DataTable, FilterOption }
import ../core/changes { Effect }
import ../core/conversion { Conversion }
import ../core/report { Row }
import ../core/tones
import ../exporting
import ../workspace

// `new_list` is none while a decision is waiting, and the report can't be downloaded until then.
pub view ReportTable(outcome: Conversion, new_list: Text?) {
  live rows = report.rows(workspace.crosswalk, outcome)
  live columns = [
    data_table.column("effect", "Change", options: effect_options(@rows)),
    data_table.column("code", "Code", cell_class: "code"),
    data_table.column("label", "Label", cell_class: "wrap"),
    data_table.column("successors", "Successors", cell_class: "wrap"),
    data_table.column("reasons", "Reason", cell_class: "wrap"),
  ]
  live table = data_table.table(@rows, row => "{row.effect.name} {row.code}", @columns)

  fn download_document(list: Str) {
    exporting.download(
      report.to_text(workspace.rule, list, workspace.crosswalk, outcome),
      "-report.txt",
    )
  }

  <section class="panel report">
    <header>
      <h3>
        if new_list is none { "Change report so far" } else { "Change report" }
      </h3>
      if new_list is some(list) {
        <div class="row end">
          <button on.click={download_document(list)}>
            <Icon name={icons.file_text}/>"Download report"
          </button>
          <button on.click={exporting.download(report.to_csv(@rows), "-report.csv")}>
            <Icon name={icons.sheet}/>"Download CSV"
          </button>
        </div>
      }
    </header>
    <DataTable table={@table} label="Changes">
      view cell(row, field) {
        if field == "effect" {
          <span class="effect tone-{tones.of_effect(row.effect).name}">{row.effect.label}</span>
        } else {
          "{@table.cell_text(row, field)}"
        }
      }
    </DataTable>
  </section>
}

fn effect_options(rows: [Row]) -> List<FilterOption> {
  present = Effect.all.filter(effect => rows.any(row => row.effect == effect))
  present.map(effect => FilterOption { value: effect.name, label: effect.label })
}
