// Lays out dockable panes for a program in C, which keeps the windows and the mouse.

// A panic would end the host's process, so each index and sum is proved to be in range.
must only panic explicitly

// The spec functions that the claims below use.
part claims/terms

import ./layout/drag { dragged }
import ./layout/frame {
  Frame, has_pixel, keeps_minimums, keeps_thickness, lay_out, layers, shows_latest_tabs,
  times_drawn, times_shown,
}
import ./layout/geometry { Axis, Extent, Length, Pixels, Rect, max_pixels }
import ./layout/moves { Drag }
import ./layout/pane { Pane, PaneId, Panes, Status, find, selected_at, selections_differ }
import ./layout/place { has_landed, is_lone_tab, keeps_places }
import ./layout/sides { draws_places, places_are_drawn }
import ./layout/tree {
  DividerId, Drop, Ratios, Tree, docked, is_tidy, places, splits, stays_in_group, with_ratios,
  without,
}
import ./layout/visible {
  Node, axis_of, could_fit, leaf_of, minimum_is_needed, open_part, position_of,
  ratios_reach_the_screen,
}
import ./save/arrangement { Arrangement, tabs_of, times_placed, turn_of }
import ./save/body { read_body, saved_version, write_body }
import ./save/capture { capture }
import ./save/envelope { is_intact, is_printable, seal, unseal }
import ./save/outline { outline, outline_from, with_only }
import ./save/rebuild { out_of_divider_ids, rebuild_tree, reset_panes }
import ./save/version_2 { read_old_body }

// Why a request was refused. A refused request changes nothing.
pub type Problem =
  // A size is negative, or above `max_pixels`.
  | bad_size
  // No pane has this id.
  | unknown_pane
  // A pane already has this id.
  | duplicate_pane
  // The request needs a pane to be open.
  | closed_pane
  // No divider on screen has this id.
  | unknown_divider
  // The bytes aren't an intact save, or what they say is impossible.
  | damaged_save
  // The save is intact, but its format is a later release's. Don't overwrite it.
  | later_version

// A pane that a save has a place for.
pub data SavedPane { id: PaneId, is_open: Bool }

// What a drop would do.
pub data Preview {
  // Where the dropped pane would be.
  rect: Rect,
  // Whether the window has room for every pane's minimum and for the dividers.
  fits: Bool,
  // The whole layout, since a drop may move the other panes too.
  frame: Frame,
}

// The panes of one window. The C header lists its `every method` claims as not proved, but a
// release proves each of them for every method that it covers.
pub type Layout {
  window: Rect,
  divider_thickness: Pixels,
  panes: Panes = Map(),
  tree: Tree = :group([]),
  // It has no effect while its pane is closed, but it's kept so that reopening undoes closing.
  maximized: PaneId? = none,
  // The pane that was closed last, for as long as reopening it would be "at once". Each request
  // that counts clears this, apart from a close, which sets it. They all count, even if they move
  // nothing, except for these:
  // - one that's refused, or only reads
  // - closing a closed pane, or reopening an open one
  // - resizing to the same size, or setting a minimum to what it already is
  // - restoring when there's no maximize, not even a closed pane's
  just_closed: PaneId? = none,
  next_divider: DividerId = 0,
  selections: Int = 0,
}
  // **No pane is lost.** Each one has exactly one place once it has been open, and none until then.
  claim every id: PaneId {
    places(@tree, id) == if @panes.has(id) and not @was_never_opened(id) { 1 } else { 0 }
  }

  // No two dividers have the same id, and the next id is unused.
  claim every id: DividerId {
    splits(@tree, id) <= if id < @next_divider { 1 } else { 0 }
  }

  // The next selection is later than any so far.
  claim every id: PaneId { 0 <= selected_at(@panes, id) <= @selections }

  // A save relies on these. No group is empty, only a pane that has a place can be maximized or
  // have been selected, and no two were selected at once.
  claim is_tidy(@tree)
  claim if @maximized is some(id) { places(@tree, id) > 0 }
  claim every id: PaneId { selected_at(@panes, id) == 0 or places(@tree, id) > 0 }
  claim selections_differ(@panes)
  claim if @just_closed is some(id) { @status_of(id) is :closed }

  // The rules are kept for the window and the minimums that the host gave.
  claim every method except [resize] { @window == old @window }
  claim every method { @divider_thickness == old @divider_thickness }
  claim every method except [add, remove, set_minimum] {
    every id: PaneId { @pane_minimum(id) == (old self).pane_minimum(id) }
  }

  // A divider's id is never used again, so one that the host kept can't move some other divider.
  claim every method {
    @next_divider >= old @next_divider and every id: DividerId {
      id >= old @next_divider or splits(@tree, id) <= splits(old @tree, id)
    }
  }

  // No other request makes a pane come or go.
  claim every method except [remove, dock, close, reopen, load] {
    every id: PaneId { @is_open(id) == (old self).is_open(id) }
  }

  // A pane counts as never opened from when it's added until it first opens, apart from a load.
  claim every method except [add, remove, load] {
    every id: PaneId {
      @was_never_opened(id) == ((old self).was_never_opened(id) and not @is_open(id))
    }
  }

  // No other request changes the order in which the panes were selected.
  claim every method except [remove, dock, reopen, select, load] {
    every id: PaneId { selected_at(@panes, id) == selected_at(old @panes, id) }
  }

  // **A closed pane keeps its place.** Only these requests move a pane or a divider, and their own
  // claims say what they leave alone.
  claim every method except [remove, dock, reopen, drag, load] { identical(@tree, old @tree) }

  // Only these requests start or end a maximize.
  claim every method except [remove, dock, reopen, select, maximize, restore, drag, load] {
    @maximized == old @maximized
  }

  // Only a close makes a pane count as just closed.
  claim every method except [close] { @just_closed is none or @just_closed == old @just_closed }

  // A request that succeeds counts. These five may not, and their own claims say when they do.
  claim every method except [close, reopen, resize, set_minimum, restore] {
    fails or @just_closed is none
  }

// ## The calls that C makes

// Makes a layout that has no panes yet.
export fn Layout.new(width: Int, height: Int, divider_thickness: Int) -> Layout fails Problem {
  claim succeeds == (is_size(width) and is_size(height) and is_size(divider_thickness))
  claim if succeeds { result.has_window(width, height) }
  claim if succeeds {
    result.divider_thickness == divider_thickness and result.panes.is_empty()
  }

  claim if succeeds { result.maximized is none }

  Layout { window: window_of(width, height), divider_thickness: pixels(divider_thickness) }
}

// Call this when the window's size changes. If it has this size already, nothing changes.
export fn Layout.resize(edit self, width: Int, height: Int) fails Problem {
  claim succeeds == (is_size(width) and is_size(height))
  claim if fails { identical(self, old self) } else { @has_window(width, height) }

  // Nothing else changes, so a window that's shrunk and grown again looks as it did.
  claim identical(self, Layout { ..old self, window: @window, just_closed: @just_closed })
  claim if succeeds {
    @just_closed == if (old self).has_window(width, height) { old @just_closed } else { none }
  }

  window = window_of(width, height)
  if window == @window { return }
  @window = window
  @just_closed = none
}

// Adds a pane, which is closed and has no place until it's docked or reopened.
export fn Layout.add(edit self, pane: PaneId, min_width: Int, min_height: Int) fails Problem {
  claim succeeds == (is_size(min_width) and is_size(min_height) and not (old @panes).has(pane))
  claim if fails { identical(self, old self) }
  claim identical(self, Layout { ..old self, panes: @panes, just_closed: @just_closed })
  claim if succeeds { @has_new_minimum(old self, pane, min_width, min_height) }
  claim if succeeds {
    every id: PaneId {
      @was_never_opened(id) == (id == pane or (old self).was_never_opened(id))
    }
  }

  minimum = Extent { width: pixels(min_width), height: pixels(min_height) }
  if @panes.has(pane) { fail :duplicate_pane }

  @panes[pane] = Pane { minimum }
  @just_closed = none
}

// Forgets a pane and its place for good, as when it moves to another window.
export fn Layout.remove(edit self, pane: PaneId) fails Problem {
  claim fails == not (old @panes).has(pane)
  claim if fails { identical(self, old self) }
  claim not @panes.has(pane)
  claim keeps_places(@tree, old @tree, pane)
  claim every id: PaneId {
    id == pane or identical(@panes.get(id), (old @panes).get(id))
  }

  // It ends that pane's maximize, and no other's.
  claim if succeeds {
    @maximized == if old @maximized == pane { none } else { old @maximized }
  }

  _ = @panes.swap_remove(pane) else fail :unknown_pane
  @tree = without(@tree, pane)
  if @maximized == pane { @maximized = none }
  @just_closed = none
}

// Changes a pane's minimum size. If it has this one already, nothing changes.
export fn Layout.set_minimum(edit self, pane: PaneId, width: Int, height: Int) fails Problem {
  claim succeeds == (is_size(width) and is_size(height) and (old @panes).has(pane))
  claim if fails { identical(self, old self) }
  claim if succeeds { @has_new_minimum(old self, pane, width, height) }
  claim identical(self, Layout { ..old self, panes: @panes, just_closed: @just_closed })
  claim if (old self).has_minimum(pane, width, height) {
    identical(self, old self)
  } else {
    fails or @just_closed is none
  }

  minimum = Extent { width: pixels(width), height: pixels(height) }
  edit state = @panes.get(pane) else fail :unknown_pane
  if minimum == state.minimum { return }
  state.minimum = minimum
  @just_closed = none
}

// Moves a pane to `drop`, opens it and selects it, and restores a pane that's maximized. The pane
// that `drop` names has to be open. A group's only open tab stays where it is if it's dropped
// beside itself.
export fn Layout.dock(edit self, pane: PaneId, drop: Drop) fails Problem {
  claim if fails { identical(self, old self) }
  claim fails
    == old (not @panes.has(pane) or drop.target() is some(target) and not @is_open(target))
  claim if succeeds {
    every id: PaneId { @should_show(id) == (id == pane or (old self).is_open(id)) }
  }

  claim if succeeds { @maximized is none and @has_selected_since(old self, pane) }
  claim keeps_places(@tree, old @tree, pane)

  // **A lone tab stays in its group,** and any other drop goes where it was asked to.
  spec stays = drop is :beside(_) and drop.target() == pane and (old self).is_only_open_tab(pane)
  claim if stays { identical(@tree, old @tree) }
  claim if succeeds and not stays { has_landed(@tree, old @tree, pane, drop) }

  if drop.target() is some(target) { @check_open(target) }
  edit state = @panes.get(pane) else fail :unknown_pane
  state.status = :open
  if not stays_in_group(@tree, pane, drop, @panes) {
    @tree = docked(@tree, pane, drop, @next_divider)
    @next_divider += 1
  }

  // This can't be left to `select`, which mustn't be given an open pane that's "just closed".
  @just_closed = none
  @maximized = none
  @select(pane)
}

// Returns what `dock` would do, or refuses as it would. Free it with `dock_drop_Preview`.
export fn Layout.preview(self, pane: PaneId, drop: Drop) -> Preview fails Problem {
  claim if succeeds {
    any group in result.frame.groups { group.tabs.has(pane) and group.rect == result.rect }
  }

  // `fits` says whether the window is large enough, and then no pane is squeezed.
  claim if succeeds {
    result.fits == every axis: Axis { @window.length(axis) >= result.frame.minimum.along(axis) }
  }

  claim if succeeds and result.fits {
    every axis: Axis { keeps_minimums(result.frame.groups, axis, @panes) }
  }

  var draft = copy self
  draft.dock(pane, drop)
  frame = draft.frame()
  group = frame.groups.first_where(group => group.tabs.has(pane))
    else panic("a pane is on screen once it's docked")

  fits = @window.width >= frame.minimum.width and @window.height >= frame.minimum.height
  Preview { rect: group.rect, fits, frame }
}

// Hides a pane, and gives its space to its neighbors. It's fine if it's closed already.
export fn Layout.close(edit self, pane: PaneId) fails Problem {
  claim fails == not (old @panes).has(pane)
  claim if fails { identical(self, old self) }
  claim every id: PaneId { @is_open(id) == (id != pane and (old self).is_open(id)) }
  claim identical(self, Layout { ..old self, panes: @panes, just_closed: @just_closed })
  claim @just_closed == if (old self).is_open(pane) { pane } else { old @just_closed }

  edit state = @panes.get(pane) else fail :unknown_pane
  if state.status is :open {
    state.status = :closed
    @just_closed = pane
  }
}

// Puts a closed pane back where it belongs and selects it, which brings it to the front of its
// group and ends any other pane's maximize. A pane that has never been open goes where a drop at
// the window's right edge would put it. If it's open already, nothing changes, even if it's hidden.
// Reopening a pane straight after closing it only undoes that, so one that was hidden is hidden
// again. To show the pane in those cases too, call `select` next.
export fn Layout.reopen(edit self, pane: PaneId) fails Problem {
  claim fails == not (old @panes).has(pane)
  claim if fails { identical(self, old self) }
  claim if succeeds {
    every id: PaneId { @is_open(id) == (id == pane or (old self).is_open(id)) }
  }

  // Only a first opening changes where this pane belongs, and no other pane loses its place.
  claim (old self).was_never_opened(pane) or identical(@tree, old @tree)
  claim keeps_places(@tree, old @tree, pane)

  // **A reopened pane is shown.** It's selected, unless it was open or has only just been closed.
  spec selects = not (old self).is_open(pane) and not (old self).was_just_closed(pane)
  claim if (old self).is_open(pane) { identical(self, old self) }
  claim (old self).is_open(pane) or fails or @just_closed is none
  claim if succeeds and selects { @has_selected_since(old self, pane) }
  claim selects or every id: PaneId { selected_at(@panes, id) == selected_at(old @panes, id) }
  claim if succeeds {
    @maximized == if selects and old @maximized != pane { none } else { old @maximized }
  }

  edit state = @panes.get(pane) else fail :unknown_pane
  match state.status {
    :open => return
    :never_opened => return @dock(pane, :edge(:right))
    :closed => state.status = :open
  }

  // **Closing is safe,** so a pane that's reopened at once is left just as it was.
  is_at_once = @just_closed.take() == pane
  if not is_at_once { @select(pane) }
}

// Brings an open pane to the front of its group, and restores any other pane that's maximized.
export fn Layout.select(edit self, pane: PaneId) fails Problem {
  claim fails == not (old self).is_open(pane)
  claim if fails { identical(self, old self) } else { @has_selected_since(old self, pane) }
  claim if succeeds {
    @maximized == if old @maximized == pane { pane } else { none }
  }

  @check_open(pane)
  @just_closed = none
  @selections += 1
  @panes[pane] = Pane { ..find(@panes, pane), selected_at: @selections }
  if @maximized != pane { @maximized = none }
}

// Shows an open pane alone, in the whole window. The others stay open behind it.
export fn Layout.maximize(edit self, pane: PaneId) fails Problem {
  claim fails == not (old self).is_open(pane)
  claim if fails { identical(self, old self) } else { @maximized_pane() == pane }
  claim if succeeds {
    identical(self, Layout { ..old self, maximized: pane, just_closed: none })
  }

  @check_open(pane)
  @maximized = pane
  @just_closed = none
}

// Shows all of the open panes again, after `maximize`. If there's no maximize, not even a closed
// pane's, nothing changes.
export fn Layout.restore(edit self) {
  claim identical(self, Layout { ..old self, maximized: none, just_closed: @just_closed })
  claim @just_closed == if (old self).has_maximize() { none } else { old @just_closed }

  if @maximized is none { return }
  @maximized = none
  @just_closed = none
}

// Returns the pane that's shown alone, if there is one.
export fn Layout.maximized_pane(self) -> PaneId? {
  claim every id: PaneId { (result == id) == (@maximized == id and @is_open(id)) }

  if @maximized is some(pane) and @is_open(pane) { pane } else { none }
}

// Moves a divider so that its left or top edge is as near to `position` as the minimums allow. It
// pushes other dividers if it has to, and those stay where they're pushed.
export fn Layout.drag(edit self, divider: DividerId, position: Int) fails Problem {
  claim fails == ((old self).divider_axis(divider) is none)
  claim if fails { identical(self, old self) } else { @maximized is none }

  // The panes, the tabs and the groups stay as they were, and so does any split that's off screen.
  claim identical(@panes, old @panes)
  claim if succeeds {
    any ratios: Ratios {
      @tree == with_ratios(old @tree, ratios)
        and every id, _ in ratios { (old self).divider_axis(id) is not none }
    }
  }

  // **A divider follows my mouse,** and pushes others only when it has to.
  claim if succeeds and @on_screen() returns screen {
    (old self).on_screen() is some(before)
      and screen is some(after)
      and Drag {
        before,
        after,
        window: @window,
        panes: @panes,
        divider,
        wanted: position,
      }.is_best()
  }

  root = @on_screen() else fail :unknown_divider
  ratios = dragged(root, @window, divider, position) else fail :unknown_divider
  proof ratios_reach_the_screen(@tree, ratios, @panes, @divider_thickness)
  @tree.set_ratios(ratios)
  @just_closed = none

  // A pane that was closed while it was maximized would otherwise reopen on top of this change.
  @maximized = none
}

// Returns what to draw. Free it with `dock_drop_Frame`.
export fn Layout.frame(self) -> Frame {
  // **No gaps and no overlaps.**
  claim if result.groups.size > 0 {
    every x: Int, y: Int {
      layers(result, x, y) == if has_pixel(@window, x, y) { 1 } else { 0 }
    }
  }

  // **No pane is lost or shown twice,** and there's no divider to spare.
  claim every id: PaneId {
    times_shown(result, id) == if @should_show(id) { 1 } else { 0 }
  }

  claim result.dividers.size == max(result.groups.size - 1, 0)

  // A closed pane is never shown, even if it was closed while it was maximized.
  claim every id: PaneId { @is_open(id) or times_shown(result, id) == 0 }

  // An id names one divider, and it's drawn where the claims of `drag` take it to be.
  claim every id: DividerId {
    times_drawn(result, id) == if @divider_axis(id) is none { 0 } else { 1 }
  }

  claim every divider in result.dividers {
    @divider_axis(divider.id) == divider.axis
      and @divider_position(divider.id) == divider.rect.start(divider.axis)
  }

  // Panes are drawn where they belong: as tabs in that order, or on those sides of their divider.
  claim if @on_screen() is some(root) { draws_places(result.groups, @tree, root, @window) }

  // Dividers are as thick as the host asked, unless the window is too small.
  claim every axis: Axis {
    if @window.length(axis) >= result.minimum.along(axis) {
      keeps_thickness(result.dividers, axis, @divider_thickness)
    }
  }

  // Each group shows the tab that was selected most recently, including by docking or reopening.
  claim shows_latest_tabs(result.groups, @panes)

  // **No pane is squeezed without need.** `result.minimum` is enough, and so is any window in which
  // some choice of the dividers' positions would give each pane its minimum.
  claim every axis: Axis {
    if @window.length(axis) >= result.minimum.along(axis) {
      keeps_minimums(result.groups, axis, @panes)
    }
  }

  claim if @on_screen() is some(root) {
    every axis: Axis {
      if could_fit(root, @window.length(axis), axis, @panes) {
        keeps_minimums(result.groups, axis, @panes)
      }
    }
  }

  // And `result.minimum` asks for no more than any such window has.
  claim if @on_screen() is some(root) {
    every axis: Axis, length: Length {
      if could_fit(root, length, axis, @panes) { result.minimum.along(axis) <= length }
    }
  }

  claim if result.groups.is_empty() { result.minimum == Extent { width: 0, height: 0 } }

  root = @on_screen()
  proof if root is some(node) {
    prove every axis: Axis, length: Length {
      if could_fit(node, length, axis, @panes) { node.minimum().along(axis) <= length }
    } by {
      minimum_is_needed(node, length, axis, @panes)
    }
  }

  frame = lay_out(root, @window, @panes)
  proof if root is some(node) { places_are_drawn(frame.groups, @tree, node, @window) }
  frame
}

// Returns the arrangement as one line of printable ASCII, with no zero byte after it. Free it with
// `dock_drop_Text`.
export fn Layout.save(self) -> Text {
  claim is_printable(result) and is_intact(result)
  claim unseal(result) is some(sealed) and sealed.version == "1".bytes
  claim read_save(result) returns saved and @is_captured_in(saved)

  arrangement = capture(@tree, @panes, @maximized)
  prove every id: PaneId { arrangement.status_of(id) == @status_of(id) }
  prove every id: PaneId {
    arrangement.selected.has(id) == (selected_at(@panes, id) > 0)
  }

  prove @is_captured_in(arrangement)
  seal(saved_version, write_body(arrangement))
}

// Replaces the whole arrangement with a save's, and keeps the window, the panes and their minimums.
// A saved pane that the layout lacks is left out, and one that the save lacks is as if it had just
// been added. Every divider gets a new id, and any closed pane is shown when it's reopened. `save`
// may be any bytes at all.
export fn Layout.load(edit self, save: [u8]) fails Problem {
  claim if fails { identical(self, old self) }

  // No divider has an id that the host may have kept.
  claim if succeeds {
    every id: DividerId { id >= old @next_divider or splits(@tree, id) == 0 }
  }

  // No bytes abort the host. This is only whole with `rebuilding_never_panics` in proved.stet,
  // which shows that the exception takes a count of dividers that reaches 2^63.
  claim never panics except [out_of_divider_ids]
  claim terminates

  claim if read_save(save) fails problem { fails problem } else { succeeds }
  claim if read_save(save) returns arrangement { @is_rebuilt_from(arrangement) }

  arrangement = read_save(save)
  reset_panes(edit @panes, arrangement)
  @tree = rebuild_tree(arrangement.steps, @panes, edit @next_divider)
  prove every id: PaneId {
    places(@tree, id)
      == if @panes.get(id) is some(state) and state.status is not :never_opened { 1 } else { 0 }
  } by {
    prove arrangement.open.count_of(id) <= times_placed(arrangement.steps, id) <= 1
  }

  @selections = arrangement.selected.size
  @maximized = if arrangement.maximized is some(pane) and @panes.has(pane) { pane } else { none }
  @just_closed = none
}

// Returns the panes that a save places, in ascending order of id, or refuses as `load` would. Free
// them with `dock_drop_SavedPaneList`.
export fn saved_panes(save: [u8]) -> List<SavedPane> fails Problem {
  claim never panics
  claim terminates
  claim if read_save(save) fails problem { fails problem } else { succeeds }
  claim if succeeds {
    every at in 1..result.size { result[at - 1].id < result[at].id }
  }

  claim if succeeds and read_save(save) returns arrangement {
    every entry: SavedPane {
      result.has(entry)
        == (arrangement.status_of(entry.id) == if entry.is_open { :open } else { :closed })
    }
  }

  arrangement = read_save(save)
  open = Set.of(arrangement.open)
  ids = tabs_of(arrangement.steps).sorted()
  prove every id: PaneId { ids.count_of(id) <= 1 }
  prove every at in 1..ids.size { ids[at - 1] < ids[at] }
  listed = ids.map(id => SavedPane { id, is_open: open.has(id) })
  prove every id: PaneId { ids.has(id) == (times_placed(arrangement.steps, id) > 0) }
  prove every id: PaneId { not open.has(id) or ids.has(id) }
  prove every at, id in ids { listed[at] == SavedPane { id, is_open: open.has(id) } }
  prove every id in ids { listed.has(SavedPane { id, is_open: open.has(id) }) }
  listed
}

// A pane that was never added isn't open.
export fn Layout.is_open(self, pane: PaneId) -> Bool { @panes.get(pane)?.status == :open }

// ## Helpers

// Returns the groups and splits that are shown, or none if no pane is open.
fn Layout.on_screen(self) -> Node? {
  if @maximized_pane() is some(pane) { return leaf_of([pane], @panes) }
  open_part(@tree, @panes, @divider_thickness)
}

fn Layout.check_open(self, pane: PaneId) fails Problem {
  if not @panes.has(pane) { fail :unknown_pane }
  if not @is_open(pane) { fail :closed_pane }
}

fn read_save(save: [u8]) -> Arrangement fails Problem {
  claim if succeeds { result.is_possible() }
  claim if unseal(save) is none { fails :damaged_save }
  claim (fails :later_version)
    == (unseal(save) is some(sealed)
      and sealed.version != "1".bytes
      and sealed.version != "2".bytes)

  contents = unseal(save) else fail :damaged_save
  arrangement = if contents.version == saved_version.bytes {
    read_body(contents.body)
  } else if contents.version == "2".bytes {
    read_old_body(contents.body)
  } else {
    fail :later_version
  }

  arrangement else fail :damaged_save
}

// The exports take any number and refuse a bad one, since C would abort on a range in a signature.
fn pixels(size: Int) -> Pixels fails Problem { Pixels.of(size) else fail :bad_size }

fn window_of(width: Int, height: Int) -> Rect fails Problem {
  Rect { x: 0, y: 0, width: pixels(width), height: pixels(height) }
}
