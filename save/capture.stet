// Takes from a layout the parts that are saved.

import /layout/pane { PaneId, Panes, find, is_open, selected_at }
import /layout/tree { Tree, is_tidy, places }
import ./arrangement { Arrangement, Cut, Step, tabs_of, times_placed, turn_of }
import ./outline { outline, outline_from, steps_give_the_tree, steps_of, with_only }

pub fn capture(tree: Tree, panes: Panes, maximized: PaneId?) -> Arrangement {
  proved require is_tidy(tree)
  proved require every id: PaneId { places(tree, id) <= 1 }
  proved require if maximized is some(id) { places(tree, id) > 0 }

  claim result.is_possible() and result.maximized == maximized
  claim every id: PaneId { times_placed(result.steps, id) == places(tree, id) }
  claim every kept: Panes {
    outline_from(result.steps, kept) == outline(with_only(tree, kept))
  } by {
    steps_give_the_tree([], tree, kept)
  }

  claim every id: PaneId {
    result.open.count_of(id) == if is_open(panes, id) { places(tree, id) } else { 0 }
  }

  claim every id: PaneId {
    result.selected.count_of(id) == if selected_at(panes, id) > 0 { places(tree, id) } else { 0 }
  }

  claim is_in_order(result.selected, panes)

  var steps = List<Step>()
  if tree is not :group([]) { add_steps(tree, edit steps) }
  proof steps_give_the_tree([], tree, panes)

  placed = tabs_of(steps)
  Arrangement {
    steps,
    open: open_of(placed, panes),
    selected: selected_of(placed, panes),
    maximized,
  }
}

fn add_steps(tree: Tree, edit steps: List<Step>) {
  claim steps == old steps + steps_of(tree)

  match tree {
    :group(tabs) => steps.push(:group(tabs))
    :split(split) => {
      add_steps(split.first, edit steps)
      add_steps(split.second, edit steps)

      // A drag leaves a ratio in pixels, which would tell of the window's size.
      steps.push(:split(Cut { axis: split.axis, ratio: split.ratio.reduced() }))
    }
  }
}

fn open_of(placed: [PaneId], panes: Panes) -> List<PaneId> {
  claim result.is_sorted()
  claim every id: PaneId {
    result.count_of(id) == if is_open(panes, id) { placed.count_of(id) } else { 0 }
  }

  placed.filter(id => find(panes, id).status is :open).sorted()
}

fn selected_of(placed: [PaneId], panes: Panes) -> List<PaneId> {
  claim is_in_order(result, panes)
  claim every id: PaneId {
    result.count_of(id) == if selected_at(panes, id) > 0 { placed.count_of(id) } else { 0 }
  }

  selected = placed.filter(id => find(panes, id).selected_at > 0)
  selected.sorted_by(id => find(panes, id).selected_at)
}

// Whether each of these panes comes after any that was selected before it.
pub spec fn is_in_order(selected: [PaneId], panes: Panes) -> Bool {
  every one in selected {
    every other in selected {
      selected_at(panes, one) >= selected_at(panes, other)
        or turn_of(selected, one) < turn_of(selected, other)
    }
  }
}
