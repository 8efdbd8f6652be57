// Saves that a release has written, which every later one has to load. Never change or remove one.

import /dock { Layout, saved_panes }
import ./helpers { layout_of, loaded, sketch }

// Returns a layout that has loaded the save, and has just the panes that it places.
fn layout_from(save: Str) -> Layout {
  loaded(layout_of(saved_panes(save).map(pane => pane.id)), save)
}

test "version 1: no panes" { expect sketch(layout_from("dock:1:::::03e6f7fb.")) == "" }

test "version 1: tabs, both kinds of split, and closed panes" {
  var layout = layout_from("dock:1:4/1,2,3/5/v1,1/h3,5:1,3,4:3,4,5,1,2::5ef7fa1b.")
  expect sketch(layout) == "[4] at 0,0 300x604; [1] 3 at 304,0 500x604"
  layout.reopen(2)
  layout.reopen(5)
  expect sketch(layout) == "[4] at 0,0 300x604; 1 [2] 3 at 304,0 500x300; [5] at 304,304 500x300"
}

test "version 1: a pane that was closed while maximized, and no selections" {
  var layout = layout_from("dock:1:1/2/h3,1:2::1:3dfbc5ad.")
  expect sketch(layout) == "[2] at 0,0 804x604"
  layout.reopen(1)
  expect layout.maximized_pane() == 1
  layout.restore()
  expect sketch(layout) == "[1] at 0,0 600x604; [2] at 604,0 200x604"
}

test "version 1: the extreme ids, an open maximize, and a side that has no share" {
  (low, high) = (Int.min_value(), Int.max_value())
  var layout = layout_from(
    "dock:1:-9223372036854775808/9223372036854775807/v0,1:-9223372036854775808,"
      + "9223372036854775807:9223372036854775807,-9223372036854775808:9223372036854775807:db49ad31."
  )
  expect layout.maximized_pane() == high
  layout.restore()
  layout.set_minimum(low, 0, 0)
  expect sketch(layout) == "[{low}] at 0,0 804x0; [{high}] at 0,4 804x600"
}

test "version 2: a background tab that was just closed" {
  var layout = layout_from("dock:2:4/1,2,3/h1,3:1,3,4:1,2,3,4::2:58965d3a.")
  expect sketch(layout) == "[4] at 0,0 200x604; 1 [3] at 204,0 600x604"
  layout.reopen(2)
  expect sketch(layout) == "[4] at 0,0 200x604; 1 [2] 3 at 204,0 600x604"
}
