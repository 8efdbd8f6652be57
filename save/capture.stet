// Takes from a layout the parts that are saved.

import /layout/pane { PaneId, Panes, find, is_open, selected_at, selections_differ }
import /layout/tree { Tree, is_tidy, places }
import ./arrangement { Arrangement, Cut, Step, tabs_of, times_placed, turn_of }
import ./outline { outline, outline_from, steps_give_the_tree, steps_of, with_only }

pub fn capture(tree: Tree, panes: Panes, maximized: PaneId?) -> Arrangement {
  proved require is_tidy(tree) and selections_differ(panes)
  proved require every id: PaneId { places(tree, id) <= 1 }
  proved require if maximized is some(id) { places(tree, id) > 0 }
  proved require every id: PaneId {
    selected_at(panes, id) == 0 or selected_at(panes, id) > 0 and places(tree, id) > 0
  }

  claim result.is_possible() and result.maximized == maximized
  claim every id: PaneId { times_placed(result.steps, id) == places(tree, id) }
  claim every kept: Panes {
    outline_from(result.steps, kept) == outline(with_only(tree, kept))
  } by {
    steps_give_the_tree([], tree, kept)
  }

  claim every id: PaneId {
    result.open.has(id) == (places(tree, id) > 0 and is_open(panes, id))
  }

  claim every id: PaneId { result.selected.has(id) == (selected_at(panes, id) > 0) }
  claim every one: PaneId, other: PaneId {
    (turn_of(result.selected, one) < turn_of(result.selected, other))
      == (selected_at(panes, one) < selected_at(panes, other))
  }

  var steps = List<Step>()
  if tree is not :group([]) { add_steps(tree, edit steps) }
  proof steps_give_the_tree([], tree, panes)

  placed = tabs_of(steps)
  selected = placed.filter(pane => find(panes, pane).selected_at > 0)
  Arrangement {
    steps,
    open: placed.filter(pane => find(panes, pane).status is :open).sorted(),
    selected: selected.sorted_by(pane => find(panes, pane).selected_at),
    maximized,
  }
}

fn add_steps(tree: Tree, edit steps: List<Step>) {
  claim steps == old steps + steps_of(tree)

  match tree {
    :group(tabs) => steps.push(:group(tabs))
    :split(split) => {
      add_steps(split.first, edit steps)
      add_steps(split.second, edit steps)

      // A drag leaves a ratio in pixels, which would tell of the window's size.
      steps.push(:split(Cut { axis: split.axis, ratio: split.ratio.reduced() }))
    }
  }
}
