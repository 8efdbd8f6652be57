// When reopening shows a pane, and when it only undoes a close.

import ./helpers { drag_nth, five_panes, layout_of, loaded, sketch, three_tabs, with_tabs }

test "a reopened tab comes to the front, and the others keep their order of selection" {
  var layout = three_tabs()
  layout.close(2)
  layout.select(1)
  layout.reopen(2)
  expect sketch(layout) == with_tabs("1 [2] 3")
  layout.close(2)
  expect sketch(layout) == with_tabs("[1] 3")
}

test "tabs are selected in the order that they're reopened" {
  var layout = three_tabs()
  layout.close(1)
  layout.close(2)
  drag_nth(edit layout, 0, 300)
  layout.reopen(2)
  layout.reopen(1)
  expect sketch(layout) == "[4] at 0,0 300x604; [1] 2 3 at 304,0 500x604"
  layout.close(1)
  expect sketch(layout) == "[4] at 0,0 300x604; [2] 3 at 304,0 500x604"
}

test "reopening ends another pane's maximize" {
  var layout = three_tabs()
  layout.close(4)
  layout.maximize(1)
  layout.reopen(4)
  expect layout.maximized_pane() is none and sketch(layout) == with_tabs("1 2 [3]")
}

test "so does a first opening" {
  var layout = three_tabs()
  layout.maximize(3)
  layout.reopen(5)
  expect layout.maximized_pane() is none
  expect sketch(layout) == "[4] at 0,0 149x604; 1 2 [3] at 153,0 447x604; [5] at 604,0 200x604"
}

test "reopening ends the maximize of another pane that's closed" {
  var layout = three_tabs()
  layout.close(4)
  layout.maximize(2)
  layout.close(2)
  layout.reopen(4)
  layout.reopen(2)
  expect layout.maximized_pane() is none and sketch(layout) == with_tabs("1 [2] 3")
}

test "a pane that was closed while maximized reopens maximized after a resize" {
  var layout = three_tabs()
  layout.select(2)
  layout.maximize(2)
  layout.close(2)
  layout.resize(1004, 604)
  layout.reopen(2)
  expect layout.maximized_pane() == 2 and sketch(layout) == "[2] at 0,0 1004x604"
}

test "reopening an open pane or an unknown one changes nothing" {
  var layout = three_tabs()
  layout.maximize(4)
  layout.reopen(1)
  expect layout.reopen(9) fails :unknown_pane
  expect layout.maximized_pane() == 4
  layout.restore()
  expect sketch(layout) == with_tabs("1 2 [3]")
}

test "a pane whose place came from a save is shown, and loading reopens nothing" {
  var saved = three_tabs()
  saved.close(2)
  saved.select(1)
  saved.maximize(4)

  var layout = loaded(five_panes(), saved.save())
  expect layout.maximized_pane() == 4
  layout.reopen(2)
  expect layout.maximized_pane() is none and sketch(layout) == with_tabs("1 [2] 3")
}

test "a pane that's closed and reopened at once is as it was, even if hidden or saved between" {
  var before = three_tabs()
  if each(true, false) { before.maximize(each(2, 4)) }
  pane = each(1..=4)

  var layout = copy before
  layout.close(pane)
  if each(true, false) { _ = layout.save() }
  layout.reopen(pane)
  expect sketch(layout) == sketch(before) and layout.save() == before.save()
}

test "it's still at once after refusals, a preview, and closing or reopening that does nothing" {
  var layout = three_tabs()
  layout.close(2)
  expect layout.select(2) fails :closed_pane
  expect layout.resize(-1, 0) fails :bad_size
  _ = layout.preview(2, :edge(:top))
  layout.close(2)
  layout.close(5)
  layout.reopen(1)
  layout.reopen(2)
  expect layout == three_tabs()
}

test "after any other request, a tab that was closed in the background reopens in front" {
  var layout = three_tabs()
  layout.close(2)
  match each(0..13) {
    0 => layout.resize(1004, 604)
    1 => layout.add(6, 100, 100)
    2 => layout.set_minimum(1, 50, 50)
    3 => layout.remove(each(4, 5))
    4 => layout.dock(4, :edge(:top))
    5 => layout.close(4)
    6 => layout.reopen(5)
    7 => layout.select(4)
    8 => layout.maximize(4)
    9 => {
      layout.maximize(4)
      layout.restore()
    }
    10 => drag_nth(edit layout, 0, 300)
    11 => layout.load(layout.save())
    else => {
      save = layout.save()
      layout = layout_of([1, 2, 3])
      layout.load(save)
    }
  }

  layout.reopen(2)
  expect sketch(layout).contains("1 [2] 3")
}

test "after a resize, a pane that was closed behind a maximized one is shown" {
  var layout = three_tabs()
  layout.maximize(1)
  layout.close(4)
  layout.resize(1004, 604)
  layout.reopen(4)
  expect sketch(layout) == "[4] at 0,0 250x604; 1 2 [3] at 254,0 750x604"
}

test "a tab that was closed just before a save comes to the front after a load" {
  var layout = three_tabs()
  layout.close(2)
  save = layout.save()
  expect save == "dock:1:4/1,2,3/h1,3:1,3,4:1,2,3,4::05db70a1."
  if each(true, false) {
    layout.reopen(2)
    expect sketch(layout) == with_tabs("1 2 [3]")
  }

  if each(true, false) { layout = five_panes() }
  layout.load(save)
  layout.reopen(2)
  expect sketch(layout) == with_tabs("1 [2] 3")
}

test "the pane that a save of version 2 names as just closed is like any other closed one" {
  var layout = three_tabs()
  layout.load("dock:2:4/1,2,3/h1,3:1,3,4:1,2,3,4:4:2:1ec656e0.")
  expect layout.maximized_pane() == 4
  expect layout.save() == "dock:1:4/1,2,3/h1,3:1,3,4:1,2,3,4:4:52625336."
  layout.reopen(2)
  expect layout.maximized_pane() is none and sketch(layout) == with_tabs("1 [2] 3")
}

test "it's still at once after a resize, a minimum or a restore that changes nothing" {
  var layout = three_tabs()
  layout.close(2)
  layout.resize(804, 604)
  layout.set_minimum(1, 100, 100)
  layout.restore()
  expect layout.load("junk") fails :damaged_save
  layout.reopen(2)
  expect sketch(layout) == with_tabs("1 2 [3]")
  expect layout.save() == "dock:1:4/1,2,3/h1,3:1,2,3,4:1,2,3,4::8d6e0406."
}

test "it's no longer at once after a resize, even if another undoes that" {
  var layout = three_tabs()
  layout.close(2)
  layout.resize(1004, 604)
  layout.resize(804, 604)
  layout.reopen(2)
  expect sketch(layout) == with_tabs("1 [2] 3")
}

test "a new size counts even for a pane that has nothing to reopen behind" {
  (width, save) = each(
    (1004, "dock:1:4/1,2,3/h1,3:1,2,3,4:2,3,1,4::62b418cb."),
    (804, "dock:1:4/1,2,3/h1,3:1,2,3,4:2,3,4,1::281d1cbc."),
  )

  var layout = three_tabs()
  layout.select(1)
  layout.close(4)
  layout.resize(width, 604)
  layout.reopen(4)
  expect layout.save() == save
}

test "a restore counts if it ends a closed pane's maximize" {
  var layout = three_tabs()
  layout.maximize(2)
  layout.close(2)
  layout.restore()
  layout.reopen(2)
  expect layout.maximized_pane() is none and sketch(layout) == with_tabs("1 [2] 3")
}
