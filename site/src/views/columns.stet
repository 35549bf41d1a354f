// The choices for reading a published table, with a preview of its first rows.
import fields
import extra/data_table
import ../core/cells { Line, Separator }
import ../core/published { Column, Format }
import ../workspace

const preview_lines = 6

pub view ReadingSwitch() {
  <div class="segmented" role="group" aria-label="How the table is read">
    for is_published in [false, true] {
      <button
        class="small"
        aria-pressed={workspace.format.is_published == is_published}
        on.click={workspace.set_format(Format { ..workspace.format, is_published })}
      >
        if is_published { "Published" } else { "Typed" }
      </button>
    }
  </div>
}

pub view Columns() {
  live format = workspace.format
  live separator = @format.separator
  live lines = cells.read(workspace.text(:link_table), @separator, most_lines: preview_lines)
  live names = column_names(@lines, @format)

  <section class="panel" id="columns">
    <header><h3>"Columns of the link table"</h3></header>
    <div class="row choices">
      <label>
        "Cells are parted by"
        <select
          value={@separator}
          on.change={workspace.set_format(Format { ..@format, separator: value })}
        >
          for choice in Separator.all { <option value={choice.name}>{choice.title}</option> }
        </select>
      </label>
      <ColumnPicker
        title="Old codes"
        names={@names}
        chosen={@format.old_column}
        on.choose={workspace.set_format(Format { ..@format, old_column: value })}
      />
      <ColumnPicker
        title="New codes"
        names={@names}
        chosen={@format.new_column}
        on.choose={workspace.set_format(Format { ..@format, new_column: value })}
      />
      <label>
        <input
          type="checkbox"
          checked={@format.has_heading}
          on.change={workspace.set_format(Format { ..@format, has_heading: checked })}
        />
        "The first line is a heading"
      </label>
      <label>
        <input
          type="checkbox"
          checked={@format.ignores_dots}
          on.change={workspace.set_format(Format { ..@format, ignores_dots: checked })}
        />
        "Ignore dots"
      </label>
    </div>
    if workspace.needs_columns {
      <p class="alert warning" role="status">
        "Choose a column of old codes, and a different one of new codes."
      </p>
    }
    <Preview lines={@lines} names={@names} format={@format}/>
  </section>
}

// A column is known by its number, and by its heading if it has one.
fn column_names(lines: [Line], format: Format) -> List<Text> {
  width = lines.map(line => line.cells.size).max() else 0
  List.filled_by(width, at => {
    heading: Text = if format.has_heading { lines[0].cells.get(at)?.text() else "" } else { "" }
    if heading.is_empty() { "Column {at + 1}" } else { "Column {at + 1}: {heading}" }
  })
}

view ColumnPicker(title: Str, names: [Text], chosen: Column?, on.choose: Column?) {
  <label>
    {title}
    <select value={chosen} on.change={on.choose(value)}>
      <option value="">"Choose a column"</option>
      for at, name in names key at { <option value="{at + 1}">{name}</option> }
      if chosen is some(column) and column > names.size {
        <option value="{column}">"Column {column} (missing)"</option>
      }
    </select>
  </label>
}

data PreviewRow { line: Int, cells: List<Text> }
PreviewRow is fields.Fields

// Each column's field is its number.
view Preview(lines: [Line], names: [Text], format: Format) {
  live rows = lines[if format.has_heading { min(1, lines.size) } else { 0 }..].map(
    line => PreviewRow { line: line.whole.line, cells: line.cells.map(cell => cell.text()) }
  )
  live columns = [data_table.column("line", "Line", sortable: false, cell_class: "muted")]
    + List.filled_by(names.size, at => preview_column(at + 1, names[at], format))
  live table = data_table.table(@rows, row => "{row.line}", @columns)

  <data_table.Table
    table={@table}
    label="First rows"
    empty="The table has no rows yet."
    cards={false}
  >
    view cell(row, field) {
      if field.to_int() is some(column) {
        {row.cells.get(column - 1) else ""}
      } else {
        "{row.line}"
      }
    }
  </data_table.Table>
}

fn preview_column(column: Column, name: Str, format: Format) -> data_table.Column {
  if column == format.old_column {
    data_table.column("{column}", "{name} (old codes)", cell_class: "old-codes", has_data: false)
  } else if column == format.new_column {
    data_table.column("{column}", "{name} (new codes)", cell_class: "new-codes", has_data: false)
  } else {
    data_table.column("{column}", name, cell_class: "muted", has_data: false)
  }
}
