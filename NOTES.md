# Notes

## Open questions about the spec
None.

## Rules that must always hold
1. **No gaps and no overlaps.** While a pane is open, each pixel of the window belongs to exactly one
   pane or divider, and nothing sticks out, however small the window is.
2. **No pane is squeezed without need.** No pane is below its minimum while the window is large
   enough for them all.
3. **Closing is safe.** If I close a pane and reopen it at once, with only requests that don't count
   between, I get the same layout back, and the same order of selections.
4. **No pane is lost or shown twice,** wherever I drop it, and no empty group or pointless divider is
   left behind.
5. **The preview doesn't lie.** A drop gives just the layout that its preview showed.
6. **A divider follows my mouse** as far as the minimums allow, and moves other dividers only when it
   has to push them.
7. **A refused request changes nothing.**
8. **A pane that I open for the first time** appears just where a drop at the right edge would put
   it, whatever I did before.
9. **A lone tab stays in its group.** If I drop a group's only open tab beside itself, every closed
   pane still reopens just where it would have without that drop.
10. **A save brings my layout back.** If I save, and load into a layout with the same window,
    thickness, panes and minimums, I get the same layout, and it answers every later request as the
    original would, apart from the dividers' ids. The one exception is that a load ends "at once".
11. **No bytes can harm a layout.** Whatever I load, either it's refused and nothing changes, or I get
    a layout that keeps every other rule. No bytes abort the host, then or later, or take time or
    memory out of proportion to their length. The stack that's needed depends only on the panes that
    the host has added.
12. **A save outlasts its release.** Every later release loads it.
13. **A reopened pane is shown.** When I turn from my work to reopen a pane, I can see it. If it's at
    once, rule 3 applies instead. After any load, a closed pane that I reopen is selected and shown.
14. **Showing a pane doesn't move it.** It reopens in the same place whether or not it's selected.

## Other rules that a user would notice
The owner has decided the first seven.
- A hidden pane that's closed and reopened at once is hidden again, however long the user took.
- "Large enough" means large enough for the panes as they are arranged, dividers included. The library
  never rearranges panes to make them fit, and it allows a drop that needs a larger window. It reports
  the size that's needed.
- A tab strip is part of its pane's rectangle. The host draws it, and counts it in the pane's minimum.
- Nothing covers a window that has no open pane. The last pane may be closed, and the host then draws
  its own background.
- In a window that's too small, a split's two sides fall short in proportion to what they need,
  including the dividers inside them. A divider gets thinner only if its split has no room for it.
  So equal panes needn't be shortened equally, and the most deeply nested ones lose the most.
- A group's only open tab that's dropped beside itself, on any side, moves no pane and no divider.
  It's still a drop, so it succeeds, selects the pane and ends any maximize. A tab that's hidden
  behind a maximized pane counts as open.
- An invalid `dock_Drop` isn't refused, and there's no limit on nesting. Such a drop, or a layout
  that's too deep for a thread's own stack, aborts the host unless it makes the call in `dock_TRY`.
  Nothing guards any other stack, so README.md gives safe limits, in panes that have a place.
- Resizing the window keeps each split's proportions, as far as the minimums allow. Shrinking it and
  growing it again changes nothing.
- A drag never takes pixels from a pane that's short of them.
- A group needs the largest minimum of its open tabs, so selecting a tab never moves a divider.
- Apart from that lone tab, a pane that's dropped beside a group takes half of that group's space, and
  one that's dropped at the window's edge takes a quarter of the window, as far as the minimums allow.
- When a group's last pane closes or leaves, its space goes to the other side of its split.
- A closed pane keeps its place however many panes are closed, and even if its neighbors move away.
- A pane has no place until it's first docked, reopened or loaded, so when it was added makes no
  difference, and nor do other panes that were never opened. One that's removed and added again starts
  afresh.
- A group shows the open tab that was selected most recently. Docking a pane selects it, and so does
  reopening a closed one, even for the first time, unless that's at once. Loading selects nothing.
- A pane is reopened "at once" if no request that counts has come since the one that closed it. These
  don't count: calls that only read, such as `save`; refusals; closing a closed pane; reopening an open
  one; resizing to the same size; setting a minimum to what it already is; and restoring when there's no
  maximize, not even a closed pane's.
- Every other request counts, wherever the closed pane was, and even if it moves nothing or is undone.
  That includes any load that succeeds. So only the latest close can be undone.
- Closing a closed pane, or reopening an open one, does nothing and isn't refused.
- A divider that was pushed stays there when the dragged one goes back.
- A drag changes a split's proportions only if the old ones would put its divider in the wrong place,
  so those that a small window is overruling come back when it grows.
- A divider keeps its id while it's off screen, and no other divider ever gets that id.
- A maximized pane is shown without the other tabs of its group. Docking any pane, selecting another
  or removing that one ends the maximize. So does reopening a closed pane, whenever that selects another.
- Closing a maximized pane shows the others. It reopens maximized, unless the user has docked,
  selected, dragged, maximized, restored or loaded since, or selected another pane by reopening it.
- A save has each pane's place, each split's exact proportions, which panes are open, the order in
  which they were selected, and any maximize, even of a closed pane. The window, the dividers'
  thickness and ids, the minimums and panes that were never opened make no difference to its text.
  So 300 to 500 pixels and 600 to 1,000 are saved alike. Nor does it say which pane was just closed.
- Loading replaces the whole arrangement, and keeps the layout's window, thickness, panes and minimums.
  A window that's too small is no reason to refuse, and nor is a save with no panes.
- A saved pane that the layout lacks is left out, as if it had been removed before saving. A pane that
  the save lacks is as if it had just been added.
- Every loaded divider gets an id that the layout has never used, so a drag that was under way is refused.
- Saving straight after a load of version 1 gives the same text, if no pane was left out. Any other
  spelling of a save, such as `04` for `4`, is damaged even if its checksum is right.
- Any run of carriage returns and line feeds after a save is ignored. A save that's cut short, has a
  byte changed or has anything else after it is damaged.
- A save is impossible, and so damaged, if it breaks a rule of the format in README.md, even for a pane
  that the layout lacks. One that keeps those rules loads, whether or not any requests could have made it.
- An intact save of a later version has its own problem, whatever its body holds.
