// What a save holds. It's flat, so reading one takes no more stack for a deep tree.

import /layout/geometry { Axis }
import /layout/pane { PaneId }
import /layout/share { Ratio }

pub data Cut { axis: Axis, ratio: Ratio }

// A split comes after the steps of its first side and then its second, and joins those two.
pub type Step = group(List<PaneId>) | split(Cut)

pub data Arrangement {
  steps: List<Step>,
  // In ascending order.
  open: List<PaneId>,
  // The latest is last. A pane that has only ever been reopened isn't among them.
  selected: List<PaneId>,
  // It may be closed.
  maximized: PaneId?,
}

// Returns the panes that have a place.
pub fn tabs_of(steps: [Step]) -> List<PaneId> { steps.flat_map(step => step.tabs()) }

fn Step.tabs(self) -> List<PaneId> {
  match self {
    :group(tabs) => tabs
    :split(_) => []
  }
}

// Whether it's the arrangement of some layout, in the one form that saving would give it.
pub fn Arrangement.is_valid(self) -> Bool {
  panes = tabs_of(@steps)
  placed = Set.of(panes)
  is_one_tree(@steps)
    and placed.size == panes.size
    and is_subset(@open, placed)
    and @open.is_sorted()
    and is_subset(@selected, placed)
    and (if @maximized is some(pane) { placed.has(pane) } else { true })
}

// Whether each of `panes` is placed, and is listed only once.
fn is_subset(panes: [PaneId], placed: Set<PaneId>) -> Bool {
  panes.all(pane => placed.has(pane)) and Set.of(panes).size == panes.size
}

// No steps at all are the empty tree.
fn is_one_tree(steps: [Step]) -> Bool {
  var trees = 0
  for step in steps {
    match step {
      :group(tabs) if tabs.size > 0 => trees += 1
      :split(cut) if trees >= 2 and cut.ratio.is_reduced() => trees -= 1
      else => return false
    }
  }

  trees <= 1
}
