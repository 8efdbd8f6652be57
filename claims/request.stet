// A request as a value, so that `reopening_at_once_undoes_closing` can be about any list of them.

part of proved

// Each call that can change a layout, with its arguments.
pub type Request =
  | resize((Int, Int))
  | add((PaneId, Int, Int))
  | remove(PaneId)
  | set_minimum((PaneId, Int, Int))
  | dock((PaneId, Drop))
  | close(PaneId)
  | reopen(PaneId)
  | select(PaneId)
  | maximize(PaneId)
  | restore
  | drag((DividerId, Int))
  | load(List<u8>)

fn Request.make(self, edit layout: Layout) fails Problem {
  claim if fails or @is_idle_in(old layout) { identical(layout, old layout) }

  match self {
    :resize((width, height)) => layout.resize(width, height)
    :add((pane, width, height)) => layout.add(pane, width, height)
    :remove(pane) => layout.remove(pane)
    :set_minimum((pane, width, height)) => layout.set_minimum(pane, width, height)
    :dock((pane, drop)) => layout.dock(pane, drop)
    :close(pane) => layout.close(pane)
    :reopen(pane) => layout.reopen(pane)
    :select(pane) => layout.select(pane)
    :maximize(pane) => layout.maximize(pane)
    :restore => layout.restore()
    :drag((divider, position)) => layout.drag(divider, position)
    :load(save) => layout.load(save)
  }
}

// Whether it's one of the requests that don't count, even though they succeed.
spec fn Request.is_idle_in(self, layout: Layout) -> Bool {
  match self {
    :resize((width, height)) => layout.has_window(width, height)
    :set_minimum((pane, width, height)) => layout.has_minimum(pane, width, height)
    :close(pane) => not layout.is_open(pane)
    :reopen(pane) => layout.is_open(pane)
    :restore => not layout.has_maximize()
    else => false
  }
}
