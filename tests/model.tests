// A slow and plain layout, which follows README.md and NOTES.md and uses none of the library's
// logic. It has no tree to prune or repair. Each pane just lists the splits that it's in, and a
// split shows if it has open panes on both sides.

import /layout/frame { Divider, Frame, Group }
import /layout/geometry { Axis, Extent, Rect }
import /layout/tree { Drop, Side }
import ./drag_model { Span }

// One side of the split that has this index.
data Half { split: Int, is_first: Bool }

// `path` begins with the outermost split. Panes that have the same one are tabs of a group.
data Place { pane: Int, path: List<Half> }

// The user wants the first side to have `share` of every `whole` pixels.
data Split { axis: Axis, share: Int, whole: Int }

pub type Model {
  pub window: Rect,
  pub thickness: Int,
  pub minimums: Map<Int, Extent> = Map(),
  pub open: Set<Int> = Set(),
  maximized: Int? = none,
  // A group's tabs are in this order.
  places: List<Place> = [],
  splits: List<Split> = [],
  // The latest is last.
  selections: List<Int> = [],
  // Reopening this pane now would be "at once".
  just_closed: Int? = none,
}

pub fn Model.new(window: Rect, thickness: Int) -> Model { Model { window, thickness } }

pub fn Model.has_place(self, pane: Int) -> Bool { @places.any(it => it.pane == pane) }

pub fn Model.maximized_pane(self) -> Int? {
  if @maximized is some(pane) and @open.has(pane) { pane } else { none }
}

pub fn Model.add(edit self, pane: Int, minimum: Extent) {
  @minimums[pane] = minimum
  @just_closed = none
}

pub fn Model.close(edit self, pane: Int) {
  if @open.has(pane) { @just_closed = pane }
  _ = @open.swap_remove(pane)
}

pub fn Model.reopen(edit self, pane: Int) {
  if @open.has(pane) { return }
  if not @has_place(pane) { @put(pane, :edge(:right)) }
  @open.add(pane)
  if @just_closed != pane { @select(pane) }
  @just_closed = none
}

pub fn Model.select(edit self, pane: Int) {
  @selections.push(pane)
  if @maximized != pane { @maximized = none }
  @just_closed = none
}

pub fn Model.set_maximized(edit self, pane: Int?) {
  @maximized = pane
  @just_closed = none
}

pub fn Model.restore(edit self) {
  if @maximized is not none { @set_maximized(none) }
}

pub fn Model.resize(edit self, window: Rect) {
  if window != @window { @just_closed = none }
  @window = window
}

pub fn Model.set_minimum(edit self, pane: Int, minimum: Extent) {
  if minimum != @minimums[pane] { @just_closed = none }
  @minimums[pane] = minimum
}

pub fn Model.remove(edit self, pane: Int) {
  @close(pane)
  @just_closed = none
  _ = @minimums.swap_remove(pane)
  @places.retain(it => it.pane != pane)
  @selections.retain(it => it != pane)
  if @maximized == pane { @maximized = none }
}

// Takes the arrangement of a model that was saved, and keeps the window, the panes and the
// minimums.
pub fn Model.load(edit self, saved: Model) {
  self = Model { ..saved, window: @window, thickness: @thickness, minimums: @minimums }
  for place in saved.places {
    if not @minimums.has(place.pane) { @remove(place.pane) }
  }

  @just_closed = none
}

pub fn Model.dock(edit self, pane: Int, drop: Drop) {
  stays = drop is :beside(beside) and beside.pane == pane and @open_tabs_with(pane) == [pane]
  if not stays { @put(pane, drop) }
  @open.add(pane)
  @selections.push(pane)
  @set_maximized(none)
}

// Returns the open tabs of a pane's group, even those that are behind a maximized pane.
fn Model.open_tabs_with(self, pane: Int) -> List<Int> {
  @open.keys().filter(it => @path_of(it) == @path_of(pane))
}

fn Model.put(edit self, pane: Int, drop: Drop) {
  old_index = @places.find_where(it => it.pane == pane)
  (index, path) = match drop {
    :edge(side) => (@places.size, @split([], side, 4))
    :beside(beside) => (@places.size, @split(@path_of(beside.pane), beside.side, 2))
    :into(target) => (@places.size, @path_of(target))
    :before(target) => (@index_of(target), @path_of(target))
  }

  @places.insert(index, Place { pane, path })
  if old_index is some(at) {
    _ = @places.remove(if at < index { at } else { at + 1 })
  }
}

fn Model.index_of(self, pane: Int) -> Int {
  @places.find_where(it => it.pane == pane) else panic("the pane has no place")
}

fn Model.path_of(self, pane: Int) -> List<Half> { @places[@index_of(pane)].path }

// Frees one of `parts` equal parts of the space at `path`, and returns the path to that part.
fn Model.split(edit self, path: [Half], side: Side, parts: Int) -> List<Half> {
  is_first = side is :left | :top
  freed = Half { split: @splits.size, is_first }
  axis: Axis = if side is :left | :right { :horizontal } else { :vertical }
  @splits.push(Split { axis, share: if is_first { 1 } else { parts - 1 }, whole: parts })
  for edit place in @places {
    if place.path.first_items(path.size) == path {
      place.path.insert(path.size, Half { ..freed, is_first: not is_first })
    }
  }

  path + [freed]
}

fn Model.shown(self) -> List<Place> {
  if @maximized_pane() is some(pane) { return [Place { pane, path: [] }] }
  @places.filter(it => @open.has(it.pane))
}

data Fork { split: Int, first: List<Place>, second: List<Place> }

// Returns the outermost split that divides these panes, or none if they're one group.
fn fork_of(places: [Place]) -> Fork? {
  for depth, half in places[0].path {
    first = places.filter(it => it.path[depth].is_first)
    second = places.filter(it => not it.path[depth].is_first)
    if first.size > 0 and second.size > 0 { return Fork { split: half.split, first, second } }
  }

  none
}

fn Model.needed(self, places: [Place], axis: Axis) -> Int {
  fork = fork_of(places) else return @needed_by(places.map(it => it.pane), axis)
  (first, second) = (@needed(fork.first, axis), @needed(fork.second, axis))
  if @splits[fork.split].axis == axis { first + @thickness + second } else { max(first, second) }
}

fn Model.needed_by(self, tabs: [Int], axis: Axis) -> Int {
  lengths =
    tabs.map(it => if axis is :horizontal { @minimums[it].width } else { @minimums[it].height })
  lengths.max() else panic("a group is never empty")
}

// Returns the rectangles of the first side, the divider and the second side.
fn Model.cut(self, fork: Fork, rect: Rect) -> (Rect, Rect, Rect) {
  split = @splits[fork.split]
  length = rect.length(split.axis)
  room = max(length - @thickness, 0)
  needs = (@needed(fork.first, split.axis), @needed(fork.second, split.axis))
  first = if needs.0 + needs.1 > room {
    Int(i128(room) * needs.0 / (needs.0 + needs.1))
  } else {
    (room * split.share / split.whole).clamp(needs.0, room - needs.1)
  }

  (
    rect.band(split.axis, 0, first),
    rect.band(split.axis, first, length - room),
    rect.band(split.axis, first + length - room, room - first),
  )
}

// A divider's id is the index of its split, which needn't be the id that the library gives it.
pub fn Model.frame(self) -> Frame {
  var frame = Frame { groups: [], dividers: [], minimum: Extent { width: 0, height: 0 } }
  shown = @shown()
  if shown.is_empty() { return frame }

  frame.minimum = Extent { width: @needed(shown, :horizontal), height: @needed(shown, :vertical) }
  @draw(shown, @window, edit frame)
  frame
}

fn Model.draw(self, places: [Place], rect: Rect, edit frame: Frame) {
  fork = fork_of(places) else {
    tabs = places.map(it => it.pane)
    front = @selections.last_where(it => tabs.has(it)) else tabs[0]
    frame.groups.push(Group { rect, tabs, front })
    return
  }

  (first, divider, second) = @cut(fork, rect)
  @draw(fork.first, first, edit frame)
  frame.dividers.push(Divider { id: fork.split, axis: @splits[fork.split].axis, rect: divider })
  @draw(fork.second, second, edit frame)
}

// Returns the span of each of the frame's groups, even one that has no pixels.
pub fn Model.spans(self, axis: Axis) -> List<Span> {
  dividers = @frame().dividers
  @frame().groups.map(group => {
    var span = Span { from: none, to: none, minimum: @needed_by(group.tabs, axis) }

    // At each end, it's the innermost divider that counts.
    for half in @path_of(group.front) {
      if dividers.find_where(it => it.id == half.split and it.axis == axis) is some(at) {
        if half.is_first { span.to = at } else { span.from = at }
      }
    }

    span
  })
}

// Ends a drag that leaves the frame's dividers at these positions.
pub fn Model.move_dividers(edit self, positions: [Int]) {
  var by_split = Map<Int, Int>()
  for at, divider in @frame().dividers { by_split[divider.id] = positions[at] }
  @refit(@shown(), @window, by_split)
  @set_maximized(none)
}

// A split only gets new proportions if its old ones would put its divider in the wrong place.
fn Model.refit(edit self, places: [Place], rect: Rect, positions: Map<Int, Int>) {
  fork = fork_of(places) else return
  axis = @splits[fork.split].axis
  if @cut(fork, rect).1.start(axis) != positions[fork.split] {
    share = positions[fork.split] - rect.start(axis)
    @splits[fork.split] = Split { axis, share, whole: rect.length(axis) - @thickness }
  }

  (first, _, second) = @cut(fork, rect)
  @refit(fork.first, first, positions)
  @refit(fork.second, second, positions)
}
