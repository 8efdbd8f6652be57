# Notes

## Rules that must always hold
1. **No gaps and no overlaps.** While a pane is open, each pixel of the window belongs to exactly one
   pane or divider, and nothing sticks out, however small the window is.
2. **No pane is squeezed without need.** No pane is below its minimum while the window is large
   enough for them all, as they are arranged and with their dividers.
3. **Closing is safe, and a reopened pane is shown.** If I reopen a pane "at once", as README.md defines
   that, I get the same layout back, and the same order of selections. Any other closed pane that I
   reopen is selected and shown, as it always is after a load. Either way, it goes back to the same place.
4. **No pane is lost or shown twice,** wherever I drop it, and no empty group or pointless divider is
   left behind.
5. **The preview doesn't lie.** A drop gives just the layout that its preview showed.
6. **A divider follows my mouse** as far as the minimums allow, and moves other dividers only when it
   has to push them.
7. **A refused request changes nothing.**
8. **A pane that I open for the first time** appears just where a drop at the right edge would put
   it, whatever I did before.
9. **A lone tab stays in its group.** If I drop a group's only open tab beside itself, every closed
   pane still reopens just where it would have without that drop.
10. **A save brings my layout back.** If I save, and load into a layout with the same window,
    thickness, panes and minimums, I get the same layout, and it answers every later request as the
    original would, apart from the dividers' ids. The one exception is that a load ends "at once".
11. **No bytes can harm a layout.** Whatever I load, either it's refused and nothing changes, or I get
    a layout that keeps every other rule. No bytes abort the host, then or later, or take time or
    memory out of proportion to their length. The stack that's needed depends only on the panes that
    the host has added.
12. **A save outlasts its release.** Every later release loads it.

## Other rules that a user would notice
### Sizes
- The library never rearranges panes to make them fit, and it allows a drop that needs a larger window.
- A group needs the largest minimum of its open tabs, so selecting a tab never moves a divider.
- Resizing keeps each split's proportions to within a pixel, as far as the minimums allow. Shrinking the
  window and growing it again changes nothing.
- In a window that's too small, a split's two sides fall short in proportion to what they need,
  including the dividers inside them. A divider gets thinner only if its split has no room for it.
  So equal panes needn't be shortened equally, and the most deeply nested ones lose the most.
- A pane that's shown may have no pixels, if its minimum is 0 or the window is too small.
- The last pane may be closed, and then nothing covers the window.

### Docking, closing and selecting
- A pane that's dropped beside a group takes half of that group's space, and one that's dropped at the
  window's edge takes a quarter of the window, as far as the minimums allow.
- A lone tab that's dropped beside itself moves no pane and no divider, but it's still a drop, so it
  selects the pane and ends any maximize. A tab that's hidden behind a maximized pane counts as open.
- When a group's last pane closes or leaves, its space goes to the other side of its split. A closed
  pane keeps its place however many panes are closed, and even if its neighbors move away.
- Closing a closed pane, or reopening an open one, does nothing and isn't refused.
- It makes no difference when a pane was added, or what other panes were never opened. One that's
  removed and added again starts afresh.
- A group shows the open tab that was selected most recently. Loading selects nothing.

### Dragging
- A drag never takes pixels from a pane that's short of them.
- A divider that was pushed stays there when the dragged one goes back.
- A drag changes a split's proportions only if the old ones would put its divider in the wrong place,
  so those that a small window is overruling come back when it grows. It leaves a split that's off
  screen alone, and such a split's divider can't be dragged.
- A divider keeps its id, even while it's off screen, and no other divider ever gets that id.

### Maximizing
- A maximized pane is shown without the other tabs of its group, and the frame's minimum is its own.
- A maximize ends when the user restores, docks any pane, drags, removes that pane, or maximizes or
  selects another, including by reopening it. A load replaces it with the save's. Closing the pane shows
  the others, but it reopens maximized unless one of those has happened since.

### Saves
- Loading keeps the layout's window, thickness, panes and minimums. A window that's too small is no
  reason to refuse, and nor is a save with no panes.
- Saving straight after a load of version 1 gives the same text, if no pane was left out.
- The line endings that are ignored after a save are any run of carriage returns and line feeds.
- A save that breaks a rule of the format is damaged even if its checksum is right, and even if the
  layout lacks the pane that breaks it. One that keeps the rules loads, whether or not any requests
  could have made it.
- An intact save of a later version is refused as that, whatever its body holds.
