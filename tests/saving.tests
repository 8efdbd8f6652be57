// Saving, listing and loading, through the calls that a host makes.

import /dock { Layout, SavedPane, saved_panes }
import /layout/tree { Beside }

fn layout_of(panes: [Int], width: Int = 804, height: Int = 604, thickness: Int = 4) -> Layout {
  var layout = Layout.new(width, height, thickness)
  for pane in panes { layout.add(pane, 100, 100) }
  layout
}

fn new_layout() -> Layout { layout_of([1, 2, 3, 4, 5]) }

fn divider_of(layout: Layout) -> Int { layout.frame().dividers[0].id }

// Pane 4 is on the left. On the right, tabs 1, 2 and 3 are above pane 5, and 2 and 5 are closed.
fn arranged(take layout: Layout, position: Int) -> Layout {
  layout.dock(1, :edge(:left))
  layout.dock(2, :into(1))
  layout.dock(3, :into(1))
  layout.dock(4, :edge(:left))
  layout.dock(5, :beside(Beside { pane: 1, side: :bottom }))
  layout.drag(divider_of(layout), position)
  layout.select(1)
  layout.select(2)
  layout.close(2)
  layout.close(5)
  layout
}

fn original() -> Layout { arranged(new_layout(), 300) }

// These were written by hand, with checksums from zlib.
const original_save = "dock:1:4/1,2,3/5/v1,1/h3,5:1,3,4:3,4,5,1,2::5ef7fa1b."
const empty_save = "dock:1:::::03e6f7fb."
const later_save = "dock:2:anything:44767df5."

// Each group's tabs, with the one in front in brackets, and its rectangle.
fn sketch(layout: Layout) -> Text {
  layout.frame().groups
    .map(group => {
      tabs = group.tabs.map(tab => if tab == group.front { "[{tab}]" } else { "{tab}" }).join(" ")
      "{tabs} at {group.rect.x},{group.rect.y} {group.rect.width}x{group.rect.height}"
    })
    .join("; ")
}

const original_sketch = "[4] at 0,0 300x604; [1] 3 at 304,0 500x604"

expect sketch(original()) == original_sketch
expect original().save() == original_save
expect new_layout().save() == empty_save

test "the window, the minimums and panes that were never open make no difference to a save" {
  var layout = original()
  layout.resize(150, 604)
  layout.add(6, 100, 100)
  layout.set_minimum(4, 700, 100)
  expect layout.save() == original_save
}

test "the same proportions are saved alike, whatever window they were dragged in" {
  expect arranged(layout_of([5, 4, 3, 2, 1], 1608, 904, 8), 600).save() == original_save
}

test "the dividers' ids and the number of selections make no difference to a save" {
  var layout = new_layout()
  for pane in 1..=5 { layout.dock(pane, :edge(:top)) }
  for pane in 1..=5 { layout.remove(pane) }
  for pane in 1..=5 { layout.add(pane, 100, 100) }
  expect arranged(layout, 300).save() == original_save
}

test "a listing has each pane that has a place, in ascending order" {
  listed = saved_panes(original_save).map(pane => (pane.id, pane.is_open))
  expect listed == [(1, true), (2, false), (3, true), (4, true), (5, false)]
  expect saved_panes(empty_save).is_empty()
}

test "a listing tells a later version from damage" {
  expect saved_panes(later_save) fails :later_version
  expect saved_panes(original_save.replace("dock:1", "dock:2")) fails :damaged_save
}
