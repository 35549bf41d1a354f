// The first stage, where the list, both trees and the links are pasted.
import ../workspace
import ./candidates { Candidates }
import ./columns { Columns }
import ./editor { Editor }
import ./overview_map { OverviewMap }
import ./stage_bar { StageHeader }

pub view PasteStage() {
  <StageHeader title="Paste a list, both editions and the links" next={:expand}>
    "The page starts with an invented example, to edit or replace. Nothing that you paste leaves this browser."
  </StageHeader>
  <div class="list-and-map">
    <Editor input={:list}>
      <dl class="syntax">
        <dt><code>"FV12"</code></dt><dd>"a code, or a whole branch"</dd>
        <dt><code>"FV11.0-FV11.2"</code></dt><dd>"a range, in the tree’s order"</dd>
        <dt><code>"FV1*"</code>" "<code>"FV1?.0"</code></dt><dd>"any ending, any one character"</dd>
        <dt><code>"… except FV10.8"</code></dt><dd>"out of this line"</dd>
        <dt><code>"except FV10.8"</code></dt><dd>"out of all the lines above"</dd>
      </dl>
    </Editor>
    <OverviewMap/>
  </div>
  <div class="editions">
    <Editor input={:old_tree}>
      "One code to a line, and then its label. Indent a code to put it under another."
    </Editor>
    <Editor input={:link_table}>
      if workspace.format.is_published {
        "The file as it was published. Choose its columns below. "
      } else {
        "An old code, and then its successors. Columns from a spreadsheet work too. "
      }
      "A code with no row carries on, if its label is the same in the new edition."
    </Editor>
    <Editor input={:new_tree}>
      "If nothing is indented, in either tree, a code goes under the longest one that begins it."
    </Editor>
  </div>
  if workspace.format.is_published { <Columns/> }
  <div class="additions" class.with-candidates={not workspace.candidates.is_empty()}>
    <Editor input={:own_rows}>
      "Optional rows, such as "<code>"FV12.2 -> 4F3.B"</code>". "
      "They add links, and never take away one that the table gives."
    </Editor>
    if not workspace.candidates.is_empty() { <Candidates/> }
  </div>
}
