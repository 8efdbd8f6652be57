// What it means for a tree to come back from a save. These terms are only for claims.

import /layout/pane { PaneId, Panes }
import /layout/tree { Split, Tree, is_tidy, places }
import ./arrangement { Cut, Step, are_sound, times_placed, trees_after }

// Returns the tree without its dividers' ids, and with its proportions in their lowest terms.
pub spec fn outline(tree: Tree) -> Tree {
  claim (result is :group([])) == (tree is :group([]))

  :split(split) = tree else return tree
  :split(Split {
    divider: 0,
    axis: split.axis,
    ratio: split.ratio.reduced(),
    first: outline(split.first),
    second: outline(split.second),
  })
}

// Returns the tree with just these panes. If a side is left empty, the other takes its split's
// place.
pub spec fn with_only(tree: Tree, panes: Panes) -> Tree {
  match tree {
    :group(tabs) => :group(tabs.filter(tab => panes.has(tab)))
    :split(split) => joined(Split {
      ..split,
      first: with_only(split.first, panes),
      second: with_only(split.second, panes),
    })
  }
}

spec fn joined(split: Split) -> Tree {
  if split.first is :group([]) { return split.second }
  if split.second is :group([]) { split.first } else { :split(split) }
}

proof fn nothing_is_left_out(tree: Tree, panes: Panes) {
  about with_only(tree, panes)
  claim if is_tidy(tree) and every id: PaneId { places(tree, id) == 0 or panes.has(id) } {
    with_only(tree, panes) == tree
  }

  if tree is :split(split) {
    nothing_is_left_out(split.first, panes)
    nothing_is_left_out(split.second, panes)
  }
}

// Returns the steps that stand for a tree, unless it's the empty one.
pub spec fn steps_of(tree: Tree) -> [Step] {
  claim trees_after(result) == 1
  claim every id: PaneId { times_placed(result, id) == places(tree, id) }

  match tree {
    :group(tabs) => [:group(tabs)]
    :split(split) => steps_of(split.first)
      + steps_of(split.second)
      + [:split(Cut { axis: split.axis, ratio: split.ratio.reduced() })]
  }
}

// Returns the outline of the tree that these steps make, with just these panes.
pub spec fn outline_from(steps: [Step], panes: Panes) -> Tree {
  outlines_after(steps, panes).last() else :group([])
}

// Returns the outlines of the trees that these steps leave, with just these panes.
pub spec fn outlines_after(steps: [Step], panes: Panes) -> [Tree] {
  last = steps.last() else return []
  trees = outlines_after(steps[..steps.size - 1], panes)
  match last {
    :group(tabs) => trees + [:group(tabs.filter(tab => panes.has(tab)))]
    :split(_) if trees.size < 2 => trees
    :split(cut) => {
      (first, second) = (trees[trees.size - 2], trees[trees.size - 1])
      trees[..trees.size - 2]
        + [joined(Split { divider: 0, axis: cut.axis, ratio: cut.ratio, first, second })]
    }
  }
}

// A tree's steps are sound, and add just that tree to whatever earlier steps have left.
pub proof fn steps_give_the_tree(earlier: [Step], tree: Tree, panes: Panes) {
  spec all = earlier + steps_of(tree)

  claim outlines_after(all, panes)
    == outlines_after(earlier, panes) + [outline(with_only(tree, panes))]
  claim if are_sound(earlier)
      and trees_after(earlier) >= 0
      and is_tidy(tree)
      and tree is not :group([]) {
    are_sound(all)
  }

  if tree is :split(split) {
    steps_give_the_tree(earlier, split.first, panes)
    steps_give_the_tree(earlier + steps_of(split.first), split.second, panes)
    prove all[..all.size - 1] == earlier + steps_of(split.first) + steps_of(split.second)
  } else {
    prove all[..all.size - 1] == earlier
  }
}
