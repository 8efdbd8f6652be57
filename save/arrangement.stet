// What a save holds. It's flat, so reading one takes no more stack for a deep tree.

import /layout/geometry { Axis }
import /layout/pane { PaneId, Status }
import /layout/share { Ratio }

pub data Cut { axis: Axis, ratio: Ratio }

// A split comes after the steps of its first side and then its second, and joins those two.
pub type Step = group(List<PaneId>) | split(Cut)

pub data Arrangement {
  steps: List<Step>,
  // In ascending order.
  open: List<PaneId>,
  // The latest is last. A pane may be missing, since reopening didn't select in older releases.
  selected: List<PaneId>,
  // It may be closed.
  maximized: PaneId?,
}

// How many times these steps place a pane.
pub spec fn times_placed(steps: [Step], pane: PaneId) -> Int {
  claim result >= 0

  steps.sum(step => if step is :group(tabs) { tabs.count_of(pane) } else { 0 })
}

// How many of these steps are splits.
pub spec fn splits_in(steps: [Step]) -> Int { steps.count(step => step is :split(_)) }

// How many trees are still to be joined after these steps.
pub spec fn trees_after(steps: [Step]) -> Int {
  steps.sum(step => if step is :group(_) { 1 } else { -1 })
}

// Whether no group is empty, and each split has two sides and a ratio in its lowest terms.
pub spec fn are_sound(steps: [Step]) -> Bool {
  every at, step in steps {
    match step {
      :group(tabs) => tabs.size > 0
      :split(cut) => trees_after(steps[..at]) >= 2 and cut.ratio.is_reduced()
    }
  }
}

pub spec fn Arrangement.is_possible(self) -> Bool {
  are_sound(@steps)
    and trees_after(@steps) <= 1
    and (every id: PaneId { times_placed(@steps, id) <= 1 })
    and (every id: PaneId { @open.count_of(id) <= times_placed(@steps, id) })
    and (every id: PaneId { @selected.count_of(id) <= times_placed(@steps, id) })
    and @open.is_sorted()
    and (if @maximized is some(id) { times_placed(@steps, id) > 0 } else { true })
}

pub spec fn Arrangement.status_of(self, id: PaneId) -> Status {
  if @open.has(id) { :open } else if times_placed(@steps, id) > 0 { :closed } else { :never_opened }
}

// Where a pane comes among those that were selected, counting from 1, or 0 if it's not there.
pub spec fn turn_of(selected: [PaneId], id: PaneId) -> Int {
  claim 0 <= result <= selected.size
  claim if selected.has(id) { result > 0 and selected[result - 1] == id } else { result == 0 }

  last = selected.last() else return 0
  if last == id { selected.size } else { turn_of(selected[..selected.size - 1], id) }
}

// Returns the panes that have a place.
pub fn tabs_of(steps: [Step]) -> List<PaneId> {
  claim every id: PaneId { result.count_of(id) == times_placed(steps, id) }

  var placed = List<PaneId>()
  for step in steps {
    if step is :group(tabs) { placed.extend(tabs) }
  }

  placed
}

// Whether it's the arrangement of some layout, in the one form that saving would give it.
pub fn Arrangement.is_valid(self) -> Bool {
  claim result == @is_possible()

  placed = tabs_of(@steps)
  is_one_tree(@steps)
    and has_no_repeats(placed)
    and is_subset(@open, placed)
    and @open.is_sorted()
    and is_subset(@selected, placed)
    and (if @maximized is some(pane) { placed.has(pane) } else { true })
}

// Whether each of `panes` is placed, and is listed only once.
fn is_subset(panes: [PaneId], placed: [PaneId]) -> Bool {
  claim result == every id: PaneId { panes.count_of(id) <= min(placed.count_of(id), 1) }

  members = Set.of(placed)
  panes.all(pane => members.has(pane)) and has_no_repeats(panes)
}

fn has_no_repeats(panes: [PaneId]) -> Bool {
  claim result == every id: PaneId { panes.count_of(id) <= 1 }

  Set.of(panes).size == panes.size
}

// No steps at all are the empty tree.
fn is_one_tree(steps: [Step]) -> Bool {
  claim result == (are_sound(steps) and trees_after(steps) <= 1)

  var trees = 0
  for at, step in steps {
    invariant trees == trees_after(steps[..at]) and are_sound(steps[..at])

    match step {
      :group(tabs) if tabs.size > 0 => trees += 1
      :split(cut) if trees >= 2 and cut.ratio.is_reduced() => trees -= 1
      else => return false
    }
  }

  trees <= 1
}
