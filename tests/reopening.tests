// Where a closed pane reopens, when that shows it, and when it only undoes a close.

import /dock { Layout }
import /layout/pane { PaneId }
import /layout/tree { Side }
import ./helpers {
  beside, drag_nth, five_panes, layout_of, loaded, sketch, three_tabs, with_tabs, workbench,
}

// ## Going back to its place

test "closed panes can be reopened in any order" {
  var layout = workbench(), closed: List<PaneId> = [1, 2, 3, 4]
  for pane in closed { layout.close(pane) }
  expect layout.frame().groups.is_empty()

  var expected = workbench()
  while not closed.is_empty() {
    pane = closed.remove(each(0..closed.size))
    layout.reopen(pane)
    expected.select(pane)
  }

  expect layout.frame() == expected.frame()
}

test "a closed pane keeps its place when its neighbors leave" {
  var layout = workbench()
  layout.close(4)
  layout.dock(2, :into(1))
  layout.remove(3)
  expect sketch(layout) == "1 [2] at 0,0 404x204"
  layout.reopen(4)
  expect sketch(layout) == "1 [2] at 0,0 200x204; [4] at 204,0 200x204"
}

test "a small pane whose neighbors have left reopens with all of the space that they shared" {
  var layout = three_tabs()
  layout.dock(5, beside(1, :bottom))
  drag_nth(edit layout, 1, 500)
  expect sketch(layout).ends_with("[5] at 204,504 600x100")
  layout.close(5)
  for pane in 1..=3 { layout.dock(pane, :into(4)) }
  layout.reopen(5)
  expect sketch(layout) == "4 1 2 [3] at 0,0 200x604; [5] at 204,0 600x604"
}

test "a pane that had no pixels reopens with none" {
  var layout = three_tabs()
  layout.set_minimum(4, 0, 0)
  drag_nth(edit layout, 0, 0)
  layout.close(4)
  layout.select(1)
  layout.reopen(4)
  expect sketch(layout) == "[4] at 0,0 0x604; [1] 2 3 at 4,0 800x604"
}

// ## Coming to the front

test "a reopened tab comes to the front, and the others keep their order of selection" {
  var layout = three_tabs()
  layout.close(2)
  layout.select(1)
  layout.reopen(2)
  expect sketch(layout) == with_tabs("1 [2] 3")
  layout.close(2)
  expect sketch(layout) == with_tabs("[1] 3")
}

test "tabs are selected in the order that they're reopened" {
  var layout = three_tabs()
  layout.close(1)
  layout.close(2)
  drag_nth(edit layout, 0, 300)
  layout.reopen(2)
  layout.reopen(1)
  expect sketch(layout) == "[4] at 0,0 300x604; [1] 2 3 at 304,0 500x604"
  layout.close(1)
  expect sketch(layout) == "[4] at 0,0 300x604; [2] 3 at 304,0 500x604"
}

test "reopening an open pane or an unknown one changes nothing" {
  var layout = three_tabs()
  layout.maximize(4)
  layout.reopen(1)
  expect layout.reopen(9) fails :unknown_pane
  expect layout.maximized_pane() == 4
  layout.restore()
  expect sketch(layout) == with_tabs("1 2 [3]")
}

// ## A first opening

test "a pane that was never docked opens at the right edge" {
  var layout = workbench()
  layout.add(5, 0, 0)
  layout.reopen(5)
  expect sketch(layout).ends_with("[5] at 304,0 100x204")
}

// Panes 1 to 3 are added at once, as a tool does at startup, and none is docked.
fn at_startup() -> Layout {
  var layout = Layout.new(1000, 600, 4)
  for pane in 1..=3 { layout.add(pane, 50, 50) }
  layout
}

// Pane 1 is docked on the left and pane 2 at the given edge. Pane 3 has never been open.
fn two_docked(edge: Side) -> Layout {
  var layout = at_startup()
  layout.dock(1, :edge(:left))
  layout.dock(2, :edge(edge))
  layout
}

const third_on_the_right = "[1] at 0,0 747x447; [2] at 0,451 747x149; [3] at 751,0 249x600"

test "a first opening takes the whole right edge, beside a pane docked at the bottom" {
  var layout = two_docked(:bottom)
  layout.reopen(3)
  expect sketch(layout) == third_on_the_right
}

test "a first opening goes to the right of a pane docked at the right edge" {
  var layout = two_docked(:right)
  layout.reopen(3)
  expect sketch(layout) == "[1] at 0,0 557x600; [2] at 561,0 186x600; [3] at 751,0 249x600"
}

test "first openings line up in the order of opening, and not of adding" {
  var layout = at_startup()
  for pane in [3, 2, 1] { layout.reopen(pane) }
  expect sketch(layout) == "[3] at 0,0 557x600; [2] at 561,0 186x600; [1] at 751,0 249x600"
}

test "a first opening takes more than a quarter if its minimum needs it" {
  var layout = two_docked(:bottom)
  layout.set_minimum(3, 400, 50)
  layout.reopen(3)
  expect sketch(layout) == "[1] at 0,0 596x447; [2] at 0,451 596x149; [3] at 600,0 400x600"
}

test "a first opening ends another pane's maximize" {
  var layout = three_tabs()
  layout.maximize(each(3, 4))
  layout.reopen(5)
  expect layout.maximized_pane() is none
  expect sketch(layout) == "[4] at 0,0 149x604; 1 2 [3] at 153,0 447x604; [5] at 604,0 200x604"
}

test "after its first opening, a pane has a place to go back to" {
  var layout = two_docked(:bottom)
  layout.reopen(3)
  drag_nth(edit layout, 1, 800)
  layout.close(3)
  layout.reopen(3)
  expect sketch(layout) == "[1] at 0,0 800x447; [2] at 0,451 800x149; [3] at 804,0 196x600"

  layout.close(3)
  layout.dock(2, :edge(:right))
  layout.reopen(3)
  expect sketch(layout) == "[1] at 0,0 596x600; [3] at 600,0 147x600; [2] at 751,0 249x600"
}

test "a pane that's removed and added again has a first opening again" {
  var layout = at_startup()
  layout.dock(1, :edge(:left))
  layout.dock(3, :edge(:left))
  layout.remove(3)
  layout.add(3, 50, 50)
  layout.dock(2, :edge(:bottom))
  layout.reopen(3)
  expect sketch(layout) == third_on_the_right
}

test "closing, previewing or a refused drop doesn't use up a first opening" {
  var layout = at_startup()
  layout.dock(1, :edge(:left))
  layout.close(3)
  _ = layout.preview(3, :into(1))
  expect layout.dock(3, :into(2)) fails :closed_pane
  layout.dock(2, :edge(:bottom))
  layout.reopen(3)
  expect sketch(layout) == third_on_the_right
}

// ## With a maximize

test "reopening ends another pane's maximize" {
  var layout = three_tabs()
  layout.close(4)
  layout.maximize(1)
  layout.reopen(4)
  expect layout.maximized_pane() is none and sketch(layout) == with_tabs("1 2 [3]")
}

test "reopening ends the maximize of another pane that's closed" {
  var layout = three_tabs()
  layout.close(4)
  layout.maximize(2)
  layout.close(2)
  layout.reopen(4)
  layout.reopen(2)
  expect layout.maximized_pane() is none and sketch(layout) == with_tabs("1 [2] 3")
}

test "closing a maximized pane shows the others, and reopening it maximizes it again" {
  var layout = workbench()
  layout.maximize(1)
  layout.close(1)
  expect layout.frame().groups.size == 2 and layout.maximized_pane() is none
  expect layout.maximize(1) fails :closed_pane
  layout.reopen(1)
  expect layout.maximized_pane() == 1
}

test "a pane that was closed while maximized reopens in its place after a drag" {
  var layout = workbench()
  layout.maximize(1)
  layout.close(1)
  drag_nth(edit layout, 0, 50)
  layout.reopen(1)
  expect sketch(layout) == "[1] at 0,0 200x204; 2 [3] at 204,0 200x50; [4] at 204,54 200x150"
}

test "a pane that was closed while maximized reopens maximized after a resize" {
  var layout = three_tabs()
  layout.select(2)
  layout.maximize(2)
  layout.close(2)
  layout.resize(1004, 604)
  layout.reopen(2)
  expect layout.maximized_pane() == 2 and sketch(layout) == "[2] at 0,0 1004x604"
}

// ## At once

test "a pane that's closed and reopened at once is as it was, even if hidden or saved between" {
  var before = three_tabs()
  if each(true, false) { before.maximize(each(2, 4)) }
  pane = each(1..=4)

  var layout = copy before
  layout.close(pane)
  if each(true, false) { _ = layout.save() }
  layout.reopen(pane)
  expect sketch(layout) == sketch(before) and layout.save() == before.save()
}

test "it's still at once after refusals, a preview, and closing or reopening that does nothing" {
  var layout = three_tabs()
  layout.close(2)
  expect layout.select(2) fails :closed_pane
  expect layout.resize(-1, 0) fails :bad_size
  _ = layout.preview(2, :edge(:top))
  layout.close(2)
  layout.close(5)
  layout.reopen(1)
  layout.reopen(2)
  expect layout == three_tabs()
}

test "it's still at once after a resize, a minimum or a restore that changes nothing" {
  var layout = three_tabs()
  layout.close(2)
  layout.resize(804, 604)
  layout.set_minimum(1, 100, 100)
  layout.restore()
  expect layout.load("junk") fails :damaged_save
  layout.reopen(2)
  expect sketch(layout) == with_tabs("1 2 [3]")
  expect layout.save() == "dock:1:4/1,2,3/h1,3:1,2,3,4:1,2,3,4::8d6e0406."
}

test "after any other request, a tab that was closed in the background reopens in front" {
  var layout = three_tabs()
  layout.close(2)
  match each(0..13) {
    0 => layout.resize(1004, 604)
    1 => layout.add(6, 100, 100)
    2 => layout.set_minimum(1, 50, 50)
    3 => layout.remove(each(4, 5))
    4 => layout.dock(4, :edge(:top))
    5 => layout.close(4)
    6 => layout.reopen(5)
    7 => layout.select(4)
    8 => layout.maximize(4)
    9 => {
      layout.maximize(4)
      layout.restore()
    }
    10 => drag_nth(edit layout, 0, 300)
    11 => layout.load(layout.save())
    else => {
      save = layout.save()
      layout = layout_of([1, 2, 3])
      layout.load(save)
    }
  }

  layout.reopen(2)
  expect sketch(layout).contains("1 [2] 3")
}

test "after a resize, a pane that was closed behind a maximized one is shown" {
  var layout = three_tabs()
  layout.maximize(1)
  layout.close(4)
  layout.resize(1004, 604)
  layout.reopen(4)
  expect sketch(layout) == "[4] at 0,0 250x604; 1 2 [3] at 254,0 750x604"
}

test "it's no longer at once after a resize, even if another undoes that" {
  var layout = three_tabs()
  layout.close(2)
  layout.resize(1004, 604)
  layout.resize(804, 604)
  layout.reopen(2)
  expect sketch(layout) == with_tabs("1 [2] 3")
}

test "a new size counts even for a pane that has nothing to reopen behind" {
  (width, save) = each(
    (1004, "dock:1:4/1,2,3/h1,3:1,2,3,4:2,3,1,4::62b418cb."),
    (804, "dock:1:4/1,2,3/h1,3:1,2,3,4:2,3,4,1::281d1cbc."),
  )

  var layout = three_tabs()
  layout.select(1)
  layout.close(4)
  layout.resize(width, 604)
  layout.reopen(4)
  expect layout.save() == save
}

test "a restore counts if it ends a closed pane's maximize" {
  var layout = three_tabs()
  layout.maximize(2)
  layout.close(2)
  layout.restore()
  layout.reopen(2)
  expect layout.maximized_pane() is none and sketch(layout) == with_tabs("1 [2] 3")
}

test "a drag counts even if it moves nothing" {
  var layout = three_tabs(closed: [2])
  drag_nth(edit layout, 0, 200)
  layout.reopen(2)
  expect sketch(layout) == with_tabs("1 [2] 3")
  expect layout.frame().dividers == three_tabs().frame().dividers
}

test "only the latest of two closes can be undone" {
  var layout = three_tabs(closed: [1, 2])
  layout.reopen(2)
  expect sketch(layout) == with_tabs("2 [3]")
  layout.reopen(1)
  expect sketch(layout) == with_tabs("[1] 2 3")
}

test "reopening at once doesn't end the maximize of another pane that's closed" {
  var layout = three_tabs()
  layout.maximize(2)
  layout.close(2)
  layout.close(4)
  layout.reopen(4)
  expect layout.maximized_pane() is none and sketch(layout) == with_tabs("1 [3]")
  layout.reopen(2)
  expect layout.maximized_pane() == 2 and sketch(layout) == "[2] at 0,0 804x604"
}

// ## After a load

test "a pane whose place came from a save is shown, and loading reopens nothing" {
  var saved = three_tabs()
  saved.close(2)
  saved.select(1)
  saved.maximize(4)

  var layout = loaded(five_panes(), saved.save())
  expect layout.maximized_pane() == 4
  layout.reopen(2)
  expect layout.maximized_pane() is none and sketch(layout) == with_tabs("1 [2] 3")
}

test "a tab that was closed just before a save comes to the front after a load" {
  var layout = three_tabs()
  layout.close(2)
  save = layout.save()
  expect save == "dock:1:4/1,2,3/h1,3:1,3,4:1,2,3,4::05db70a1."
  if each(true, false) {
    layout.reopen(2)
    expect sketch(layout) == with_tabs("1 2 [3]")
  }

  if each(true, false) { layout = five_panes() }
  layout.load(save)
  layout.reopen(2)
  expect sketch(layout) == with_tabs("1 [2] 3")
}

test "the pane that a save of version 2 names as just closed is like any other closed one" {
  var layout = three_tabs()
  layout.load("dock:2:4/1,2,3/h1,3:1,3,4:1,2,3,4:4:2:1ec656e0.")
  expect layout.maximized_pane() == 4
  expect layout.save() == "dock:1:4/1,2,3/h1,3:1,3,4:1,2,3,4:4:52625336."
  layout.reopen(2)
  expect layout.maximized_pane() is none and sketch(layout) == with_tabs("1 [2] 3")
}

test "the pane that a save of version 2 names reopens maximized if it was closed that way" {
  var layout = three_tabs()
  layout.load("dock:2:4/1,2,3/h1,3:1,3,4:1,2,3,4:2:2:1a4b2a52.")
  expect layout.maximized_pane() is none and sketch(layout) == with_tabs("1 [3]")
  layout.reopen(2)
  expect layout.maximized_pane() == 2
  expect layout.save() == "dock:1:4/1,2,3/h1,3:1,2,3,4:1,3,4,2:2:e3e1de2a."
}
