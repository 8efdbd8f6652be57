# Notes

## Open questions about the spec
- **What is "large enough for them all"?** It's taken to mean large enough for the panes as they are
  arranged, dividers included. The library never rearranges panes to make them fit, and it doesn't
  refuse a drop that needs a larger window. It reports the size that's needed.
- **Who makes room for tab strips?** Panes and dividers have to cover the window, so a strip is taken
  to be part of its pane's rectangle. The host draws it, and counts it in the pane's minimum.
- **What covers a window with no open pane?** Nothing does. The last pane may be closed, and the host
  then draws its own background.

## Rules that must always hold
1. **No gaps and no overlaps.** While a pane is open, each pixel of the window belongs to exactly one
   pane or divider, and nothing sticks out, however small the window is.
2. **No pane is squeezed without need.** No pane is below its minimum while the window is large
   enough for them all.
3. **Closing is safe.** If I close a pane and reopen it at once, I get the same layout back.
4. **No pane is lost or shown twice,** wherever I drop it, and no empty group or pointless divider is
   left behind.
5. **The preview doesn't lie.** A drop gives just the layout that its preview showed.
6. **A divider follows my mouse** as far as the minimums allow, and moves other dividers only when it
   has to push them.
7. **A refused request changes nothing.**
