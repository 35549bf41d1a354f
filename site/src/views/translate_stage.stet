// The third stage, which draws where each listed code goes.
import ../core/conversion { Conversion }
import ../core/groups { Group, Kind }
import ./crossing { Crossing, Legend }
import ./stage_bar { StageHeader }

pub view TranslateStage(outcome: Conversion) {
  var chosen: Kind? = none
  live all_groups = groups.find(outcome)
  live shown = @all_groups.filter(group => @chosen is none or @chosen == some(group.kind))

  <StageHeader title="Where each code goes" next={:decide}>
    "A split or a merger within the list keeps its meaning. "
    "A blend doesn’t, since one new code also takes in an old code that the list excludes."
  </StageHeader>
  <div class="toolbar">
    <div class="row" role="group" aria-label="Show">
      <button class="small" aria-pressed={@chosen is none} on.click={@chosen = none}>
        "All {@all_groups.size.with_commas()}"
      </button>
      for kind in Kind.all {
        count = @all_groups.count(group => group.kind == kind)
        if count > 0 {
          <button class="small" aria-pressed={@chosen == some(kind)} on.click={@chosen = kind}>
            "{kind.plural} {count.with_commas()}"
          </button>
        }
      }
    </div>
    <Legend/>
  </div>
  <ul class="panel groups">
    for group in @shown key (group.old_codes[0], group.new_codes.first() else -1) row_height 90 {
      <GroupRow group={group} outcome={outcome}/>
    }
  </ul>
}

view GroupRow(group: Group, outcome: Conversion) {
  <li class="group">
    <h3 class="kind-{group.kind.name}">{group.kind.title}</h3>
    <Crossing group={group} outcome={outcome}/>
  </li>
}
