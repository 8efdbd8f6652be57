// Takes from a layout the parts that are saved.

import /layout/pane { PaneId, Panes, find }
import /layout/tree { Tree }
import ./arrangement { Arrangement, Cut, Step, tabs_of }

pub fn capture(tree: Tree, panes: Panes, maximized: PaneId?) -> Arrangement {
  var steps = List<Step>()
  if tree is not :group([]) { add_steps(tree, edit steps) }

  placed = tabs_of(steps)
  selected = placed.filter(pane => find(panes, pane).selected_at > 0)
  Arrangement {
    steps,
    open: placed.filter(pane => find(panes, pane).status is :open).sorted(),
    selected: selected.sorted_by(pane => find(panes, pane).selected_at),
    maximized,
  }
}

fn add_steps(tree: Tree, edit steps: List<Step>) {
  match tree {
    :group(tabs) => steps.push(:group(tabs))
    :split(split) => {
      add_steps(split.first, edit steps)
      add_steps(split.second, edit steps)

      // A drag leaves a ratio in pixels, which would tell of the window's size.
      steps.push(:split(Cut { axis: split.axis, ratio: split.ratio.reduced() }))
    }
  }
}
