// Saving, listing and loading, through the calls that a host makes.

import random
import /dock { Layout, Problem, saved_panes }
import /save/envelope { seal }
import ./helpers { beside, dock_three_tabs, drag_nth, five_panes, layout_of, loaded, sketch }

// Pane 4 is on the left. On the right, tabs 1, 2 and 3 are above pane 5, and 2 and 5 are closed.
fn arranged(take layout: Layout, position: Int) -> Layout {
  dock_three_tabs(edit layout)
  layout.dock(5, beside(1, :bottom))
  drag_nth(edit layout, 0, position)
  layout.select(1)
  layout.select(2)
  layout.close(2)
  layout.close(5)
  layout
}

fn original() -> Layout { arranged(five_panes(), 300) }

// These were written by hand, with checksums from zlib.
const original_save = "dock:1:4/1,2,3/5/v1,1/h3,5:1,3,4:3,4,5,1,2::5ef7fa1b."
const original_in_version_2 = "dock:2:4/1,2,3/5/v1,1/h3,5:1,3,4:3,4,5,1,2::5:ec213642."
const empty_save = "dock:1:::::03e6f7fb."
const later_save = "dock:3:anything:abb416cb."

const original_sketch = "[4] at 0,0 300x604; [1] 3 at 304,0 500x604"

expect sketch(original()) == original_sketch
expect original().save() == original_save
expect five_panes().save() == empty_save

test "the window, the minimums and panes that were never open make no difference to a save" {
  var layout = original()
  layout.resize(150, 604)
  layout.add(6, 100, 100)
  layout.set_minimum(4, 700, 100)
  expect layout.save() == original_save
}

test "whether a pane has just been closed makes no difference to a save" {
  var layout = original()
  layout.maximize(1)
  layout.restore()
  expect layout.save() == original_save
}

test "the same proportions are saved alike, whatever window they were dragged in" {
  expect arranged(layout_of([5, 4, 3, 2, 1], 1608, 904, 8), 600).save() == original_save
}

test "the dividers' ids and the number of selections make no difference to a save" {
  var layout = five_panes()
  for pane in 1..=5 { layout.dock(pane, :edge(:top)) }
  for pane in 1..=5 { layout.remove(pane) }
  for pane in 1..=5 { layout.add(pane, 100, 100) }
  expect arranged(layout, 300).save() == original_save
}

test "a listing has each pane that has a place, in ascending order" {
  save = each(original_save, original_in_version_2)
  listed = saved_panes(save).map(pane => (pane.id, pane.is_open))
  expect listed == [(1, true), (2, false), (3, true), (4, true), (5, false)]
  expect saved_panes(empty_save).is_empty()
}

test "a listing tells a later version from damage" {
  expect saved_panes(later_save) fails :later_version
  expect saved_panes(original_save.replace("dock:1", "dock:3")) fails :damaged_save
  expect saved_panes(original_in_version_2.replace("dock:2", "dock:3")) fails :damaged_save
}

test "closed panes reopen where they were, whatever order the panes were added in" {
  var layout = loaded(layout_of([5, 4, 3, 2, 1]), each(original_save, original_in_version_2))
  expect sketch(layout) == original_sketch and layout.save() == original_save
  layout.reopen(2)
  layout.reopen(5)
  expect sketch(layout) == "[4] at 0,0 300x604; 1 [2] 3 at 304,0 500x300; [5] at 304,304 500x300"
}

test "a layout keeps its own window and minimums, and the saved proportions outlast them" {
  var layout = layout_of([1, 2, 3, 4, 5], 1608, 904, 8)
  layout.set_minimum(4, 700, 100)
  layout.load(original_save)
  expect sketch(layout) == "[4] at 0,0 700x904; [1] 3 at 708,0 900x904"
  expect layout.save() == original_save
  layout.set_minimum(4, 100, 100)
  expect sketch(layout) == "[4] at 0,0 600x904; [1] 3 at 608,0 1000x904"
}

test "a save loads into a window that's too small" {
  var layout = loaded(layout_of([1, 2, 3, 4, 5], 150), original_save)
  expect sketch(layout) == "[4] at 0,0 73x604; [1] 3 at 77,0 73x604"
  layout.resize(804, 604)
  expect sketch(layout) == original_sketch
}

test "a pane that the layout lacks is left out, and one that the save lacks starts afresh" {
  var layout = layout_of([1, 3, 5, 6])
  layout.dock(6, :edge(:left))
  layout.load(original_save)
  expect sketch(layout) == "[1] 3 at 0,0 804x604"
  expect layout.frame().dividers.is_empty() and not layout.is_open(6)
  expect layout.reopen(4) fails :unknown_pane
  layout.reopen(5)
  layout.reopen(6)
  expect sketch(layout) == "[1] 3 at 0,0 600x300; [5] at 0,304 600x300; [6] at 604,0 200x604"
}

test "a drag that was under way is refused after a load" {
  var layout = original()
  noted = layout.frame().dividers[0].id
  layout.reopen(5)
  used = layout.frame().dividers.map(divider => divider.id)
  layout.load(original_save)
  expect sketch(layout) == original_sketch
  expect layout.drag(noted, 200) fails :unknown_divider
  layout.reopen(5)
  expect layout.frame().dividers.all(divider => not used.has(divider.id))
}

test "a load replaces the whole arrangement, even with an empty one" {
  var layout = loaded(original(), original_save)
  layout.dock(4, :into(1))
  layout.maximize(4)
  layout.load(original_save)
  expect sketch(layout) == original_sketch and layout.maximized_pane() is none

  layout.load(layout_of([]).save())
  expect layout.frame().groups.is_empty()
  layout.reopen(5)
  expect sketch(layout) == "[5] at 0,0 804x604"
}

test "a pane that was closed while maximized reopens maximized, unless it was left out" {
  var before = original()
  before.maximize(3)
  before.close(3)

  var layout = loaded(five_panes(), before.save())
  expect sketch(layout) == "[4] at 0,0 300x604; [1] at 304,0 500x604"
  expect layout.maximized_pane() is none
  layout.reopen(3)
  expect layout.maximized_pane() == 3

  var lacking = loaded(layout_of([1, 2, 4, 5]), before.save())
  lacking.add(3, 100, 100)
  lacking.reopen(3)
  expect lacking.maximized_pane() is none
  expect sketch(lacking).ends_with("[3] at 604,0 200x604")
}

fn expect_refusal(edit layout: Layout, bytes: [u8], problem: Problem) {
  frame = layout.frame()
  var problems = List<Problem>()
  layout.load(bytes) catch refusal { problems.push(refusal) }
  _ = saved_panes(bytes) catch refusal { problems.push(refusal) }
  expect problems == [problem, problem]
  expect layout.frame() == frame and layout.save() == original_save
}

test "a save that's cut short, doubled or of a later version is refused" {
  var layout = original()
  save = each(original_save, original_in_version_2)
  for size in 0..save.size {
    expect_refusal(edit layout, save.bytes[..size], :damaged_save)
  }

  expect_refusal(edit layout, save + save, :damaged_save)
  expect_refusal(edit layout, later_save, :later_version)
}

test "a save with any one byte changed is refused" {
  var layout = original()
  save = each(original_save, original_in_version_2)
  for at, byte in save.bytes {
    var bytes = copy save.bytes
    for other in 0..=255 {
      bytes[at] = u8(other)
      if other != byte { expect_refusal(edit layout, bytes, :damaged_save) }
    }
  }
}

test "a save that's impossible is refused, even if the layout lacks the pane that makes it so" {
  var layout = original()
  expect_refusal(edit layout, seal("1", each("1/1/h1,1:1::", "1,9,9:1::")), :damaged_save)
}

test "a save is of version 2 just if it names a pane that was just closed" {
  var layout = original()
  expect saved_panes(seal("2", "1,2:1:::2")).size == 2
  expect_refusal(edit layout, seal("1", "1,2:1:::2"), :damaged_save)
  expect_refusal(edit layout, seal("2", "1,2:1::"), :damaged_save)
}

test "a line ending after a save is ignored" {
  text = each(original_save, original_in_version_2) + each("\n", "\r\n")
  expect loaded(five_panes(), text).save() == original_save
  expect saved_panes(text) == saved_panes(original_save)
}

// A checksum stops nearly all random bytes, so these are edits that have a right one.
test "a forged save is refused, or gives a layout that works" (seed: u64) {
  var rng = random.new(seed)
  (version, ending) = each(("1", ""), ("2", ":2"))
  alphabet = "0123456789,/:-hv".bytes
  for _ in 0..50 {
    var body = concat(["4/1,2,3/5/v1,1/h3,5:1,3,4:3,4,5,1,2:3", ending])
    for _ in 0..=rng.below(3) {
      at = rng.below(body.size - 2)
      body.remove_range(at, at + rng.below(3))
      if rng.below(2) == 0 { body.insert(at, alphabet[rng.below(alphabet.size)]) }
    }

    // Saving again leaves out the last field of version 2.
    text = body.utf8_lossy()
    check_forgery(
      seal(version, text),
      seal("1", if version == "2" { text.cut_last(':').0 } else { text }),
    )
  }
}

fn check_forgery(save: Str, saved_again: Str) {
  listed = saved_panes(save) catch _ {
    var layout = original()
    return expect_refusal(edit layout, save, :damaged_save)
  }

  ids = listed.map(pane => pane.id)
  var layout = loaded(layout_of(ids), save)
  expect layout.save() == saved_again
  expect listed.all(pane => layout.is_open(pane.id) == pane.is_open)

  for id in ids { layout.reopen(id) }
  layout.restore()
  for divider in layout.frame().dividers { layout.drag(divider.id, 400) }
  expect layout.frame().groups.flat_map(group => group.tabs).sorted() == ids
}
