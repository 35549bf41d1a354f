// An edition's tree, with the codes that a list takes in ticked.
import icons { Icon }
import extra/tree_view
import extra/viewers/trees
import ../core/edition { Edition, Node }
import ../core/expansion { Tally }

// A larger branch starts closed if all of it is taken, since it has no surprises.
const most_codes_opened = 60

pub view CodeTree(edition: Edition, is_taken: [Bool], label: Str) {
  live tallies = expansion.tally(edition, is_taken)
  live outline = build_outline(edition, @tallies)
  live tree = tree_view.tree(@outline)

  <tree_view.Rows tree={@tree} label={label} class="code-tree">
    view row(it) {
      <tree_view.TreeRow tree={@tree} row={it}>
        if edition.find(it.id) is some(at) {
          <NodeText node={edition.nodes[at]} tally={@tallies[at]} is_leaf={edition.is_leaf(at)}/>
        }
      </tree_view.TreeRow>
    }
  </tree_view.Rows>
}

fn build_outline(edition: Edition, tallies: [Tally]) -> trees.Tree {
  trees.from_records(
    List.filled_by(edition.size(), at => at),
    at => trees.Item {
      id: edition.code(at),
      label: edition.code(at),
      starts_open: starts_open(tallies[at]),
    },
    at => edition.nodes[at].parent.map(parent => "{edition.code(parent)}"),
  )
}

fn starts_open(tally: Tally) -> Bool {
  tally.taken > 0 and (tally.taken < tally.total or tally.total <= most_codes_opened)
}

view NodeText(node: Node, tally: Tally, is_leaf: Bool) {
  <span class="node" class.taken={tally.taken > 0} class.leaf={is_leaf}>
    if is_leaf {
      <Icon name={if tally.taken > 0 { icons.circle_check } else { icons.circle }}/>
    }
    <b class="code">{node.code}</b>
    <span class="name">{node.label}</span>
    if not is_leaf {
      <small>"{tally.taken.with_commas()} of {tally.total.with_commas()}"</small>
    } else if tally.taken > 0 {
      <span class="sr-only">"on the list"</span>
    }
  </span>
}
