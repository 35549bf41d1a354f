// The second stage, which shows the author what their shorthand really takes in.
import ../core/expansion { SpelledLine }
import ../workspace
import ./code_tree { CodeTree }
import ./stage_bar { StageHeader }

const most_chips = 40

pub view ExpandStage() {
  live lines = expansion.spell_out(workspace.old_edition, workspace.reading.lines)

  <StageHeader title="The shorthand, spelled out" next={:translate}>
    "The list takes in {workspace.listed_count.with_commas()} of the old edition’s "
    "{workspace.count(:old_tree).with_noun("code", "codes")}. All the rest count as excluded."
  </StageHeader>
  <div class="pair">
    <section class="panel">
      <h3>"Line by line"</h3>
      <ol class="lines">
        for line in @lines row_height 90 { <LineRow line={line}/> }
      </ol>
    </section>
    <section class="panel">
      <h3>"In the old edition"</h3>
      <CodeTree
        edition={workspace.old_edition}
        is_taken={workspace.reading.is_listed}
        label="The old edition’s tree"
      />
    </section>
  </div>
}

view LineRow(line: SpelledLine) {
  <li class="line">
    <header>
      <small>"Line {line.number}"</small>
      <b class="code">{line.text}</b>
    </header>
    <Chips label="Takes in" codes={line.taken}/>
    <Chips label="Takes out" codes={line.taken_out} is_struck={true}/>
  </li>
}

view Chips(label: Str, codes: [Int], is_struck: Bool = false) {
  if not codes.is_empty() {
    <small class="caption">"{label} {codes.size.with_commas()}"</small>
    <p class="chips">
      for at in codes[..min(codes.size, most_chips)] {
        concept = workspace.old_edition.concept(at)
        <span class="chip code" class.struck={is_struck} title={concept.label}>{concept.code}</span>
      }
      if codes.size > most_chips {
        <small>"and {(codes.size - most_chips).with_commas()} more"</small>
      }
    </p>
  }
}
