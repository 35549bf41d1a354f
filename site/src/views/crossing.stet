// Draws one group: its old codes on the left, its new ones on the right, and the links between.
import ../core/conversion { Conversion }
import ../core/edition { Concept }
import ../core/groups { Group }
import ../core/links { Link }
import ../core/tones { Tone }
import ../workspace

pub view Crossing(group: Group, outcome: Conversion) {
  <div class="crossing">
    <ul class="side old" aria-label="Old codes">
      for at in group.old_codes {
        <Card
          concept={workspace.old_edition.concept(at)}
          tone={tones.of_old_code(outcome, at)}
          note={if outcome.is_listed[at] { "" } else { "excluded" }}
        />
      }
    </ul>
    <div class="wires">
      <svg viewBox="0 0 100 100" preserveAspectRatio="none" aria-hidden="true">
        for index, link in group.links key index {
          (start, end) = wire_ends(group, link)
          <path
            class="wire tone-{tones.of_link(outcome, link).name}"
            class.from-excluded={not outcome.is_listed[link.from]}
            d="M0 {start}C50 {start} 50 {end} 100 {end}"
          />
        }
        if group.links.is_empty() { <path class="wire tone-lost" d="M0 50H45M45 30V70"/> }
      </svg>
    </div>
    <ul class="side new" aria-label="New codes">
      for at in group.new_codes {
        <Card
          concept={workspace.new_edition.concept(at)}
          tone={tones.of_new_code(outcome, at)}
          note={new_note(outcome, at)}
        />
      }
      if group.new_codes.is_empty() { <li class="nothing">"Nothing in the new edition"</li> }
    </ul>
  </div>
}

// Each side shares the drawing's height evenly among its codes. The ends are in percent of that.
fn wire_ends(group: Group, link: Link) -> (F64, F64) {
  (middle_of_row(group.old_codes, link.from), middle_of_row(group.new_codes, link.to))
}

fn middle_of_row(sorted_codes: [Int], code: Int) -> F64 {
  row = sorted_codes.partition_point(other => other < code)
  (F64(row) + 0.5) * 100.0 / F64(sorted_codes.size)
}

fn new_note(outcome: Conversion, at: Int) -> Str {
  match outcome.choice(at) {
    some(:include) => "included"
    some(:leave_out) => "left out"
    none => if outcome.verdicts[at] == :waiting { "to decide" } else { "" }
  }
}

view Card(concept: Concept, tone: Tone, note: Str) {
  <li class="code-card tone-{tone.name}">
    <b class="code">{concept.code}</b>
    <span class="name">{concept.label}</span>
    if not note.is_empty() { <small>{note}</small> }
  </li>
}

pub view Legend() {
  <ul class="legend" aria-label="Colors">
    for tone in Tone.all { <li class="tone-{tone.name}">{tone.meaning}</li> }
  </ul>
}
