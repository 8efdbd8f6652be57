// The layouts that tests start from, and the one way that they write a layout down.

import /dock { Layout }
import /layout/pane { PaneId }
import /layout/tree { Beside, Drop, Side }

pub fn beside(pane: PaneId, side: Side) -> Drop { :beside(Beside { pane, side }) }

// Each group's tabs, with the one in front in brackets, and its rectangle.
pub fn sketch(layout: Layout) -> Text {
  layout.frame().groups
    .map(group => {
      tabs = group.tabs.map(tab => if tab == group.front { "[{tab}]" } else { "{tab}" }).join(" ")
      "{tabs} at {group.rect.x},{group.rect.y} {group.rect.width}x{group.rect.height}"
    })
    .join("; ")
}

// Drags the divider that has this index in the frame.
pub fn drag_nth(edit layout: Layout, at: Int, position: Int) {
  layout.drag(layout.frame().dividers[at].id, position)
}

pub fn loaded(take layout: Layout, save: Str) -> Layout {
  layout.load(save)
  layout
}

// Pane 1 is on the left. On the right, tabs 2 and 3 are above pane 4. Each needs 50 by 20.
pub fn workbench() -> Layout {
  var layout = Layout.new(404, 204, 4)
  for pane in 1..=4 { layout.add(pane, 50, 20) }
  layout.dock(1, :edge(:left))
  layout.dock(2, beside(1, :right))
  layout.dock(3, :into(2))
  layout.dock(4, beside(2, :bottom))
  layout
}

// Each pane needs 100 by 100, and none has been open.
pub fn layout_of(
  panes: [PaneId],
  width: Int = 804,
  height: Int = 604,
  thickness: Int = 4,
) -> Layout {
  var layout = Layout.new(width, height, thickness)
  for pane in panes { layout.add(pane, 100, 100) }
  layout
}

pub fn five_panes() -> Layout { layout_of([1, 2, 3, 4, 5]) }

// Puts pane 4 on the left, and tabs 1, 2 and 3 on the right, with 3 in front.
pub fn dock_three_tabs(edit layout: Layout) {
  layout.dock(1, :edge(:left))
  layout.dock(2, :into(1))
  layout.dock(3, :into(1))
  layout.dock(4, :edge(:left))
}

// Those four panes are docked, and the given ones are then closed. Pane 5 has never been open.
pub fn three_tabs(closed: [PaneId] = []) -> Layout {
  var layout = five_panes()
  dock_three_tabs(edit layout)
  for pane in closed { layout.close(pane) }
  layout
}

// The sketch of `three_tabs`, with these tabs on the right.
pub fn with_tabs(tabs: Str) -> Text { "[4] at 0,0 200x604; {tabs} at 204,0 600x604" }
