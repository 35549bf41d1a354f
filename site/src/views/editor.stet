// One of the things to paste, with what's wrong with it.
import icons { Icon }
import uploads
import extra/code_view { CodeField, Mark }
import ../core/source { Problem }
import ../opening
import ../workspace { Input }
import ./columns { ReadingSwitch }

const most_problems_shown = 8

// A browser takes seconds to lay out a field with a whole classification in it.
const largest_opened = 200_000
const preview_lines = 10

pub view Editor(input: Input, children: view()) {
  var wants_to_edit = false
  live is_large = workspace.text(input).size > largest_opened
  live problems = workspace.problems(input)
  live shown = @problems[..min(@problems.size, most_problems_shown)].map(problem => problem)

  fn open(files: [File]) {
    if files.first() is some(file) { opening.open_input(input, file) }
  }

  <uploads.DropZone class="panel editor" id="input-{input.name}" on.files={open(value)}>
    <header>
      <h3>{input.title}</h3>
      if input != :own_rows or not workspace.is_empty(input) or not @problems.is_empty() {
        <Status input={input} problems={@problems}/>
      }
      <uploads.FileButton
        class="ghost small end"
        aria-label="Open a file for {input.title}"
        multiple={false}
        on.files={open(value)}
      >
        <Icon name={icons.file_up}/>"File"
      </uploads.FileButton>
    </header>
    if input == :list {
      <input
        id="rule-name"
        aria-label="Rule’s name"
        placeholder="Name this rule"
        value={workspace.rule.name}
        on.input={workspace.rename_rule(value)}
      />
    }
    if @is_large and not @wants_to_edit {
      <Preview input={input} on.open={@wants_to_edit = true}/>
    } else {
      <Field input={input} marks={@shown.filter_map(to_mark)}/>
    }
    if input == :link_table { <ReadingSwitch/> }
    if not @shown.is_empty() {
      <ul class="problems">
        for index, problem in @shown key index {
          <li class="{problem.severity.name}">
            if problem.word is some(word) { <b>"Line {word.line}: "</b> }
            {problem.message}
          </li>
        }
        if @problems.size > @shown.size {
          <li>"And {(@problems.size - @shown.size).with_commas()} more."</li>
        }
      </ul>
    }
    <div class="hint">children()</div>
  </uploads.DropZone>
}

fn to_mark(problem: Problem) -> Mark? {
  word = try problem.word
  Mark { line: word.line, start: word.start, end: word.end }
}

view Status(input: Input, problems: [Problem]) {
  live errors = problems.count(problem => problem.severity == :error)
  live noun = match input {
    :link_table => "link"
    :own_rows => "row"
    else => "code"
  }

  if workspace.waits_for(input) is some(needed) {
    <span class="badge">"Needs the {needed.title.lower_ascii()}"</span>
  } else if input == :link_table and workspace.needs_columns {
    <span class="badge warning">"Needs its columns"</span>
  } else if @errors > 0 {
    <span class="badge danger">{@errors.with_noun("error", "errors")}</span>
  } else if workspace.is_empty(input) {
    <span class="badge warning">"No {@noun}s yet"</span>
  } else {
    <span class="badge primary">{workspace.count(input).with_noun(@noun, "{@noun}s")}</span>
  }
}

view Preview(input: Input, on.open) {
  live start = workspace.text(input).first_bytes(2000).lines().map(line => "{line}")
  live line_count = workspace.text(input).trim_end().count("\n") + 1

  <div class="preview">
    <code_view.Lines text={@start[..min(@start.size, preview_lines)].join("\n")}/>
    <footer class="row">
      <small>{@line_count.with_noun("line", "lines")}" in all"</small>
      <button class="small end" aria-label="Edit {input.title}" on.click={on.open()}>"Edit"</button>
    </footer>
  </div>
}

// A CodeField edits a var, so this keeps one in step with the saved text, in both directions.
view Field(input: Input, marks: [Mark]) {
  var draft = workspace.text(input)
  live saved = workspace.text(input)

  task follow_saved {
    restart on @saved

    @draft = @saved
  }

  task save_draft {
    restart on @draft

    if @draft != @saved { workspace.set_text(input, @draft) }
  }

  <CodeField
    aria-label={input.title}
    language={if input == :list { "sh" } else { "" }}
    placeholder="Paste here, or drop a file"
    value={edit @draft}
    marks={marks}
  />
}
