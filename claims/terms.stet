// The terms that the claims in dock.stet and proved.stet use. None of this is built.

part of dock

// ## The window and the minimums

spec fn is_size(size: Int) -> Bool { 0 <= size <= max_pixels }

pub spec fn Layout.has_window(self, width: Int, height: Int) -> Bool {
  @window.x == 0 and @window.y == 0 and @window.width == width and @window.height == height
}

spec fn Layout.pane_minimum(self, pane: PaneId) -> Extent? { @panes.get(pane)?.minimum }

pub spec fn Layout.has_minimum(self, pane: PaneId, width: Int, height: Int) -> Bool {
  @pane_minimum(pane) is some(minimum) and minimum.width == width and minimum.height == height
}

// Whether `pane` has the given minimum, and every other has what it had in `before`.
spec fn Layout.has_new_minimum(
  self,
  before: Layout,
  pane: PaneId,
  width: Int,
  height: Int,
) -> Bool {
  @has_minimum(pane, width, height)
    and every id: PaneId { id == pane or @pane_minimum(id) == before.pane_minimum(id) }
}

// ## Opening, closing, selecting and maximizing

// A pane that was never added counts as never opened.
spec fn Layout.status_of(self, id: PaneId) -> Status { @panes.get(id)?.status else :never_opened }

pub spec fn Layout.was_never_opened(self, pane: PaneId) -> Bool {
  @panes.get(pane)?.status == :never_opened
}

// Whether reopening this pane now would be "at once".
pub spec fn Layout.was_just_closed(self, pane: PaneId) -> Bool { @just_closed == pane }

// Returns the same layout, except that no pane has just been closed.
pub spec fn Layout.with_at_once_ended(self) -> Layout { Layout { ..self, just_closed: none } }

// A tab that's hidden behind a maximized pane counts as open.
pub spec fn Layout.is_only_open_tab(self, pane: PaneId) -> Bool {
  @is_open(pane) and is_lone_tab(@tree, pane, @panes)
}

// Whether `pane`, and no other, has been selected since `before`. So it's now the latest.
pub spec fn Layout.has_selected_since(self, before: Layout, pane: PaneId) -> Bool {
  every id: PaneId {
    id == pane
      or selected_at(before.panes, id) == selected_at(@panes, id) < selected_at(@panes, pane)
  }
}

// Whether a pane is maximized, even one that's closed.
pub spec fn Layout.has_maximize(self) -> Bool { @maximized is not none }

// ## What's on screen

spec fn Layout.should_show(self, pane: PaneId) -> Bool {
  if @maximized_pane() is some(only) { pane == only } else { @is_open(pane) }
}

// This is none unless the divider is on screen.
spec fn Layout.divider_axis(self, divider: DividerId) -> Axis? {
  axis_of(try @on_screen(), divider)
}

spec fn Layout.divider_position(self, divider: DividerId) -> Int {
  if @on_screen() is some(root) { position_of(root, @window, divider) } else { 0 }
}

// ## A layout and what a save holds

// What saving promises: the arrangement has all that a save of this layout has to.
spec fn Layout.is_captured_in(self, arrangement: Arrangement) -> Bool {
  (every kept: Panes {
    outline_from(arrangement.steps, kept) == outline(with_only(@tree, kept))
  })
    and (every id: PaneId { arrangement.status_of(id) == @status_of(id) })
    and (every id: PaneId {
      (turn_of(arrangement.selected, id) == 0) == (selected_at(@panes, id) == 0)
    })
    and (every one: PaneId, other: PaneId {
      (turn_of(arrangement.selected, one) < turn_of(arrangement.selected, other))
        == (selected_at(@panes, one) < selected_at(@panes, other))
    })
    and arrangement.maximized == @maximized
}

// What loading promises: the layout is what the arrangement gives for its panes.
spec fn Layout.is_rebuilt_from(self, arrangement: Arrangement) -> Bool {
  outline(@tree) == outline_from(arrangement.steps, @panes)
    and (every id, state in @panes {
      state.status == arrangement.status_of(id)
        and state.selected_at == turn_of(arrangement.selected, id)
    })
    and @maximized == if arrangement.maximized is some(id) and @panes.has(id) { id } else { none }
}

// Whether these are just the panes that have a place, each with whether it's open.
pub spec fn Layout.is_listed_as(self, listed: [SavedPane]) -> Bool {
  every entry: SavedPane {
    listed.has(entry) == (places(@tree, entry.id) > 0 and entry.is_open == @is_open(entry.id))
  }
}

// ## A loaded layout and the one that was saved

// Whether it has the arrangement of `saved`, as far as it has the same panes.
pub spec fn Layout.has_same_arrangement(self, saved: Layout) -> Bool {
  outline(@tree) == outline(with_only(saved.tree, @panes))
    and (every id, state in @panes { state.status == saved.status_of(id) })
    and @has_same_selection_order(saved)
    and @maximized == if saved.maximized is some(id) and @panes.has(id) { id } else { none }
}

// Whether the same panes have been selected, in the same order.
pub spec fn Layout.has_same_selection_order(self, saved: Layout) -> Bool {
  every one: PaneId, other: PaneId {
    if @panes.has(one) and @panes.has(other) {
      (selected_at(@panes, one) == 0) == (selected_at(saved.panes, one) == 0)
        and (selected_at(@panes, one) < selected_at(@panes, other))
          == (selected_at(saved.panes, one) < selected_at(saved.panes, other))
    }
  }
}

// Whether it has the same window, thickness, panes and minimums.
pub spec fn Layout.has_same_setup(self, other: Layout) -> Bool {
  @window == other.window
    and @divider_thickness == other.divider_thickness
    and every id: PaneId { @pane_minimum(id) == other.pane_minimum(id) }
}

// Whether it has the same groups, splits and proportions, whatever the dividers' ids.
pub spec fn Layout.has_same_outline(self, other: Layout) -> Bool {
  outline(@tree) == outline(other.tree)
}
