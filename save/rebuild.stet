// Makes a layout's parts from a valid arrangement, for just the panes that the layout has.

import /layout/pane { PaneId, Panes }
import /layout/tree { DividerId, Split, Tree, is_tidy, join, places, splits }
import ./arrangement {
  Arrangement, Step, are_sound, splits_in, tabs_of, times_placed, trees_after, turn_of,
}
import ./outline { outline, outline_from, outlines_after }

// A pane that's missing is left out as its group is made, so no tree here gets deeper than the
// layout's own panes allow, however deep the save is.
pub fn rebuild_tree(steps: [Step], panes: Panes, edit next_divider: DividerId) -> Tree {
  proved require are_sound(steps) and trees_after(steps) <= 1

  claim every id: PaneId {
    places(result, id) == if panes.has(id) { times_placed(steps, id) } else { 0 }
  }

  claim is_tidy(result)
  claim outline(result) == outline_from(steps, panes)
  claim next_divider >= old next_divider
  claim every id: DividerId {
    splits(result, id) <= if old next_divider <= id < next_divider { 1 } else { 0 }
  }

  var trees = List<Tree>()
  for at, step in steps {
    invariant trees.size == trees_after(steps[..at])
    invariant next_divider == old next_divider + splits_in(steps[..at])
    invariant trees.map(outline) == outlines_after(steps[..at], panes)
    invariant every tree in trees { is_tidy(tree) }
    invariant every id: PaneId {
      trees.sum(tree => places(tree, id))
        == if panes.has(id) { times_placed(steps[..at], id) } else { 0 }
    }

    invariant every id: DividerId {
      trees.sum(tree => splits(tree, id))
        <= if old next_divider <= id < next_divider { 1 } else { 0 }
    }

    match step {
      :group(tabs) => trees.push(:group(tabs.filter(tab => panes.has(tab))))
      :split(cut) => {
        second = trees.remove(trees.size - 1)
        first = trees.remove(trees.size - 1)
        trees.push(join(Split {
          divider: next_divider,
          axis: cut.axis,
          ratio: cut.ratio,
          first,
          second,
        }))

        next_divider = next_divider.checked_add(1) else out_of_divider_ids()
      }
    }
  }

  trees.pop() else :group([])
}

// This is the one panic that `load`'s claim excuses, so nothing else belongs in it.
pub fn out_of_divider_ids() -> never { panic("the count of dividers stays below 2^63") }

// Each pane keeps only its minimum.
pub fn reset_panes(edit panes: Panes, arrangement: Arrangement) {
  claim every id: PaneId { panes.get(id)?.minimum == (old panes).get(id)?.minimum }
  claim every id, state in panes { state.status == arrangement.status_of(id) }
  claim every id, state in panes { state.selected_at == turn_of(arrangement.selected, id) }

  placed = Set.of(tabs_of(arrangement.steps))
  open = Set.of(arrangement.open)
  turns = turns_of(arrangement.selected)
  for id, edit state in panes {
    invariant every done, it in panes {
      _rest.has(done)
        or it.status == arrangement.status_of(done)
          and it.selected_at == turn_of(arrangement.selected, done)
    }

    state.status = if open.has(id) {
      :open
    } else if placed.has(id) {
      :closed
    } else {
      :never_opened
    }

    state.selected_at = turns.get(id) else 0
  }
}

fn turns_of(selected: [PaneId]) -> Map<PaneId, Int> {
  claim every id: PaneId { (result.get(id) else 0) == turn_of(selected, id) }

  var turns = Map<PaneId, Int>()
  for at, pane in selected { turns[pane] = at + 1 }

  turns
}
