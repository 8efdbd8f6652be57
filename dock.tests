// Docking, closing, maximizing, previews and drags. Reopening and saving have files in tests/.

import ./layout/geometry { max_pixels }
import ./layout/tree { Side }
import ./tests/helpers { beside, drag_nth, five_panes, sketch, three_tabs, with_tabs, workbench }

expect sketch(workbench()) == "[1] at 0,0 200x204; 2 [3] at 204,0 200x100; [4] at 204,104 200x100"

test "a pane that's added takes no room until it's docked" {
  var layout = workbench()
  layout.add(5, 50, 20)
  expect layout.frame() == workbench().frame() and not layout.is_open(5)
  layout.dock(5, :edge(:bottom))
  expect sketch(layout)
    == "[1] at 0,0 200x150; 2 [3] at 204,0 200x73; [4] at 204,77 200x73; [5] at 0,154 404x50"
}

test "a removed pane's neighbor gets its space, and its id can be used again" {
  var layout = workbench()
  layout.remove(4)
  expect sketch(layout) == "[1] at 0,0 200x204; 2 [3] at 204,0 200x204"
  layout.add(4, 0, 0)
}

test "selecting a tab moves nothing" {
  var layout = workbench()
  layout.select(2)
  expect sketch(layout) == "[1] at 0,0 200x204; [2] 3 at 204,0 200x100; [4] at 204,104 200x100"
}

test "changing a minimum doesn't change which tab is in front" {
  var layout = workbench()
  front = each(2, 3)
  layout.select(front)
  layout.set_minimum(each(2, 3), 60, 30)
  expect layout.frame().groups[1].front == front
}

test "a background tab's minimum counts" {
  var layout = workbench()
  layout.set_minimum(2, 300, 150)
  expect sketch(layout) == "[1] at 0,0 100x204; 2 [3] at 104,0 300x150; [4] at 104,154 300x50"
  expect layout.frame().minimum == Extent { width: 354, height: 174 }
}

test "a window that's shrunk and grown again looks as it did" {
  var layout = workbench()
  layout.resize(54, 24)
  expect sketch(layout) == "[1] at 0,0 25x24; 2 [3] at 29,0 25x10; [4] at 29,14 25x10"
  layout.resize(404, 204)
  expect layout.frame() == workbench().frame()
}

test "a shortage is shared a split at a time, so the most deeply nested panes lose the most" {
  var layout = Layout.new(68, 100, 4)
  for pane in 1..=10 {
    layout.add(pane, 10, 10)
    layout.reopen(pane)
  }

  expect layout.frame().minimum.width == 136
  expect widths(layout) == [0, 0, 2, 3, 4, 4, 5, 5, 5, 5]
}

test "three panes in a row stay within two pixels of a fair share of a window that's too small" {
  needs = [150, 400, 200]
  var layout = Layout.new(758, 100, 4)
  side: Side = each(:left, :right)
  for pane in 0..3 { layout.add(pane, needs[pane], 0) }
  for at in 0..3 {
    layout.dock(if side is :right { at } else { 2 - at }, :edge(side))
  }

  for width in 100..=758 {
    layout.resize(width, 100)
    for pane, given in widths(layout) {
      fair = F64((width - 8) * needs[pane]) / F64(needs.sum())
      expect (F64(given) - fair).abs() <= 2.0
    }
  }
}

test "a size out of range is refused" {
  var layout = workbench()
  size = each(-1, max_pixels + 1)
  expect Layout.new(10, 10, size) fails :bad_size
  expect layout.resize(10, size) fails :bad_size
  expect layout.add(5, size, 10) fails :bad_size
  expect layout.set_minimum(1, 10, size) fails :bad_size
}

test "a request has to name the right panes" {
  var layout = workbench()
  layout.add(5, 0, 0)
  expect layout.add(5, 0, 0) fails :duplicate_pane
  expect layout.remove(9) fails :unknown_pane
  expect layout.set_minimum(9, 0, 0) fails :unknown_pane
  expect layout.dock(9, :into(1)) fails :unknown_pane
  expect layout.dock(1, :into(9)) fails :unknown_pane
  expect layout.dock(1, :into(5)) fails :closed_pane
  expect layout.select(5) fails :closed_pane
  expect layout.select(9) fails :unknown_pane
  expect layout.maximize(9) fails :unknown_pane
  expect layout.close(9) fails :unknown_pane
  expect layout.reopen(9) fails :unknown_pane
}

test "a closed pane's space goes to its neighbor, and its divider goes" {
  var layout = workbench()
  layout.close(1)
  expect sketch(layout) == "2 [3] at 0,0 404x100; [4] at 0,104 404x100"
  expect layout.frame().dividers.size == 1
}

test "closing the front tab shows the one that was selected before it" {
  var layout = workbench()
  layout.dock(4, :before(2))
  layout.select(2)
  layout.close(2)
  expect sketch(layout) == "[1] at 0,0 200x204; [4] 3 at 204,0 200x204"
}

test "a group's only open tab stays with its closed ones if it's dropped beside itself" {
  var layout = workbench()
  layout.close(2)
  before = layout.frame()
  layout.dock(3, beside(3, :right))
  expect layout.frame() == before

  layout.reopen(2)
  var expected = workbench()
  expected.select(2)
  expect layout.frame() == expected.frame()
}

test "a lone tab that's dropped on any side of itself keeps its position among the closed tabs" {
  var layout = three_tabs(closed: [1, 3])
  layout.dock(2, beside(2, each(Side.all)))
  layout.reopen(1)
  layout.reopen(3)
  expect sketch(layout) == with_tabs("1 2 [3]")
  expect layout.frame().dividers == three_tabs().frame().dividers
}

test "the preview of a lone tab beside itself is the frame that's on screen" {
  layout = three_tabs(closed: [1, 3])
  preview = layout.preview(2, beside(2, :top))
  expect preview.rect == Rect { x: 204, y: 0, width: 600, height: 604 } and preview.fits
  expect preview.frame == layout.frame()
}

test "dropping a lone tab beside itself ends any maximize" {
  var layout = three_tabs(closed: [1, 3])
  layout.maximize(each(2, 4))
  layout.dock(2, beside(2, :left))
  expect layout.maximized_pane() is none
  layout.reopen(1)
  expect sketch(layout) == with_tabs("[1] 2")
}

test "a tab that was closed while maximized reopens in its group after a lone tab's drop" {
  var layout = three_tabs(closed: [3])
  layout.maximize(1)
  layout.close(1)
  layout.dock(2, beside(2, :left))
  layout.reopen(1)
  expect sketch(layout) == with_tabs("[1] 2")
}

test "a tab that's dropped beside itself leaves another open tab, even one behind a maximize" {
  var layout = three_tabs(closed: [3])
  if each(true, false) { layout.maximize(2) }
  layout.dock(2, beside(2, :right))
  layout.reopen(3)
  expect sketch(layout) == "[4] at 0,0 200x604; 1 [3] at 204,0 298x604; [2] at 506,0 298x604"
}

test "a closed tab that's dropped beside its group's only open one leaves the group" {
  var layout = three_tabs(closed: [1, 3])
  layout.dock(1, beside(2, :right))
  layout.reopen(3)
  expect sketch(layout) == "[4] at 0,0 200x604; 2 [3] at 204,0 298x604; [1] at 506,0 298x604"
}

test "a lone tab that's dropped beside another group leaves its closed tabs" {
  var layout = three_tabs(closed: [1, 3])
  layout.dock(2, beside(4, :bottom))
  layout.reopen(1)
  layout.reopen(3)
  expect sketch(layout) == "[4] at 0,0 200x300; [2] at 0,304 200x300; 1 [3] at 204,0 600x604"
}

test "a lone tab that's dropped at the window's edge leaves its closed tabs" {
  var layout = three_tabs(closed: [1, 3])
  layout.dock(2, :edge(:right))
  layout.reopen(1)
  layout.reopen(3)
  expect sketch(layout) == "[4] at 0,0 149x604; 1 [3] at 153,0 447x604; [2] at 604,0 200x604"
}

test "a closed tab can't be dropped beside itself" {
  var layout = three_tabs(closed: [1, 2, 3])
  expect layout.dock(2, beside(2, :right)) fails :closed_pane
  expect layout == three_tabs(closed: [1, 2, 3])
}

test "a closed pane that's docked gives up its old place" {
  var layout = workbench()
  layout.close(1)
  layout.dock(1, :into(4))
  expect sketch(layout) == "2 [3] at 0,0 404x100; 4 [1] at 0,104 404x100"
}

test "a maximized pane is alone in the window until it's restored" {
  var layout = workbench()
  layout.maximize(2)
  layout.resize(300, 100)
  expect sketch(layout) == "[2] at 0,0 300x100"

  layout.resize(404, 204)
  layout.restore()
  expect layout.frame() == workbench().frame() and layout.maximized_pane() is none
}

test "the frame's minimum leaves out the panes behind a maximized one" {
  var layout = three_tabs()
  layout.maximize(4)
  expect layout.frame().minimum == Extent { width: 100, height: 100 }
  layout.resize(100, 100)
  layout.restore()
  expect layout.frame().minimum == Extent { width: 204, height: 100 }
  expect sketch(layout) == "[4] at 0,0 48x100; 1 2 [3] at 52,0 48x100"
}

test "docking, or selecting another pane, ends a maximize" {
  var layout = workbench()
  layout.maximize(1)
  layout.select(1)
  expect layout.maximized_pane() == 1
  if each(true, false) { layout.select(4) } else { layout.dock(1, :into(4)) }
  expect layout.maximized_pane() is none
}

test "a new pane that has a removed one's id isn't maximized" {
  var layout = workbench()
  layout.maximize(1)
  layout.remove(1)
  layout.add(1, 0, 0)
  layout.reopen(1)
  expect layout.maximized_pane() is none
}

test "removing another pane doesn't end a maximize" {
  var layout = workbench()
  layout.maximize(2)
  layout.remove(each(1, 3, 4))
  expect sketch(layout) == "[2] at 0,0 404x204"
}

test "a preview allows for the space that the pane leaves behind" {
  preview = workbench().preview(1, beside(4, :right))
  expect preview.rect == Rect { x: 204, y: 104, width: 200, height: 100 } and preview.fits
  expect preview.frame.groups[0].rect.width == 404
}

test "a preview says when the window would be too small" {
  var layout = workbench()
  layout.add(5, 296, 20)
  expect layout.preview(5, :edge(:left)).fits
  layout.set_minimum(5, 297, 20)
  expect not layout.preview(5, :edge(:left)).fits
  layout.set_minimum(5, 0, 205)
  expect not layout.preview(5, :edge(:left)).fits
}

test "a preview doesn't fit if a divider would be too thin, even with each pane at its minimum" {
  var layout = Layout.new(3, 100, 4)
  for pane in 1..=2 { layout.add(pane, 0, 0) }
  layout.reopen(1)
  expect not layout.preview(2, :edge(:right)).fits
}

expect workbench().preview(1, :before(9)) fails :unknown_pane

// Panes 1 to 4 are side by side, 100 wide, and need 20. They're docked in one of several orders, so
// that the splits are nested in different ways.
fn row_of_four() -> Layout {
  var layout = Layout.new(412, 100, 4)
  for pane in 1..=4 { layout.add(pane, 20, 20) }
  docks: List<(PaneId, Drop)> = each(
    [(1, :edge(:right)), (2, :edge(:right)), (3, :edge(:right)), (4, :edge(:right))],
    [(4, :edge(:left)), (3, :edge(:left)), (2, :edge(:left)), (1, :edge(:left))],
    [(1, :edge(:left)), (3, :edge(:right)), (2, beside(1, :right)), (4, beside(3, :right))],
  )

  for (pane, drop) in docks { layout.dock(pane, drop) }
  for at in 0..3 { drag_nth(edit layout, at, 100 + 104 * at) }
  expect widths(layout) == [100, 100, 100, 100]
  layout
}

fn widths(layout: Layout) -> List<Int> { layout.frame().groups.map(group => group.rect.width) }

fn widths_after_drag(at: Int, position: Int) -> List<Int> {
  var layout = row_of_four()
  drag_nth(edit layout, at, position)
  widths(layout)
}

test "a short drag changes only the two panes beside the divider" {
  expect widths_after_drag(1, 234) == [100, 130, 70, 100]
}

test "a longer drag pushes the nearest dividers first" {
  expect widths_after_drag(0, 200) == [200, 20, 80, 100]
  expect widths_after_drag(2, 108) == [60, 20, 20, 300]
}

test "a drag stops when every pane ahead of it is at its minimum" {
  expect widths_after_drag(1, Int.max_value()) == [100, 260, 20, 20]
  expect widths_after_drag(1, Int.min_value()) == [20, 20, 260, 100]
}

test "pushed dividers stay where they were pushed" {
  var layout = row_of_four()
  drag_nth(edit layout, 0, 200)
  drag_nth(edit layout, 0, 100)
  expect widths(layout) == [100, 120, 80, 100]
}

test "a push goes on out through a split that runs the other way" {
  var layout = workbench()
  layout.dock(3, beside(2, :right))
  drag_nth(edit layout, 1, 124)
  expect sketch(layout)
    == "[1] at 0,0 70x204; [2] at 74,0 50x100; [3] at 128,0 276x100; [4] at 74,104 330x100"
}

test "a drag never takes from a pane that's short of its minimum" {
  var layout = workbench()
  layout.resize(54, 204)
  drag_nth(edit layout, 0, 40)
  drag_nth(edit layout, 1, 50)
  expect sketch(layout) == "[1] at 0,0 25x204; 2 [3] at 29,0 25x50; [4] at 29,54 25x150"
}

test "a drag keeps a ratio that a small window is overruling elsewhere" {
  var layout = workbench()
  drag_nth(edit layout, 0, 60)
  layout.resize(154, 204)
  drag_nth(edit layout, 1, 50)
  layout.resize(404, 204)
  expect widths(layout) == [60, 340, 340]
}

test "only a divider that's on screen can be dragged" {
  var layout = workbench()
  divider = layout.frame().dividers[0].id
  if each(true, false) { layout.close(1) } else { layout.maximize(1) }
  expect layout.drag(divider, 10) fails :unknown_divider
}

test "a window with no open pane has no divider to drag" {
  var layout = five_panes()
  expect layout.drag(0, 10) fails :unknown_divider
}
