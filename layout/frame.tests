import ./pane { Pane }
import ./tree { Tree, docked }
import ./visible { open_part }

fn rect(x: Int, y: Int, width: Int, height: Int) -> Rect { Rect { x, y, width, height } }

// Panes 1 and 2 are tabs on the left, and pane 3 is on the right. Each is 10 times its id at least.
fn frame_with(open: [PaneId], width: Int) -> Frame {
  tree: Tree = docked(:group([1, 2]), 3, :edge(:right), 7)
  panes = Map.of([1, 2, 3], id => {
    minimum = Extent { width: 10 * id, height: 10 * id }
    (id, Pane { minimum, status: if open.has(id) { :open } else { :closed }, selected_at: id })
  })

  lay_out(open_part(tree, panes, 4), rect(0, 0, width, 50), panes)
}

test "each group and divider gets a rectangle" {
  expect frame_with([1, 2, 3], 204) == Frame {
    groups: [
      Group { rect: rect(0, 0, 150, 50), tabs: [1, 2], front: 2 },
      Group { rect: rect(154, 0, 50, 50), tabs: [3], front: 3 },
    ],
    dividers: [Divider { id: 7, axis: :horizontal, rect: rect(150, 0, 4, 50) }],
    minimum: Extent { width: 54, height: 30 },
  }
}

test "in the smallest window, each group has just its largest tab's minimum" {
  expect frame_with([1, 2, 3], 54).groups.map(group => group.rect.width) == [20, 30]
}

test "a closed tab is left out, and so is its minimum" {
  frame = frame_with([1, 3], 44)
  expect frame.groups[0] == Group { rect: rect(0, 0, 10, 50), tabs: [1], front: 1 }
}

test "a split with only closed panes on one side has no divider" {
  frame = frame_with([each(1, 3)], 204)
  expect frame.groups.map(group => group.rect) == [rect(0, 0, 204, 50)]
  expect frame.dividers.is_empty()
}

expect frame_with([], 204).groups.is_empty()
