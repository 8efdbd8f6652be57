// Makes a layout's parts from a valid arrangement, for just the panes that the layout has.

import /layout/pane { Pane, Panes }
import /layout/tree { DividerId, Split, Tree, join }
import ./arrangement { Arrangement, Step, tabs_of }

// A pane that's missing is left out as its group is made, so no tree here gets deeper than the
// layout's own panes allow, however deep the save is.
pub fn rebuild_tree(steps: [Step], panes: Panes, edit next_divider: DividerId) -> Tree {
  var trees = List<Tree>()
  for step in steps {
    match step {
      :group(tabs) => trees.push(:group(tabs.filter(tab => panes.has(tab))))
      :split(cut) => {
        second = trees.pop() else panic("a split comes after its sides")
        first = trees.pop() else panic("a split comes after its sides")
        trees.push(join(Split {
          divider: next_divider,
          axis: cut.axis,
          ratio: cut.ratio,
          first,
          second,
        }))

        next_divider += 1
      }
    }
  }

  trees.pop() else :group([])
}

// Each pane keeps only its minimum.
pub fn reset_panes(edit panes: Panes, arrangement: Arrangement) {
  for _, edit state in panes { state = Pane { minimum: state.minimum } }
  for id in tabs_of(arrangement.steps) {
    if edit panes.get(id) is some(state) { state.status = :closed }
  }

  for id in arrangement.open {
    if edit panes.get(id) is some(state) { state.status = :open }
  }

  for at, id in arrangement.selected {
    if edit panes.get(id) is some(state) { state.selected_at = at + 1 }
  }
}
