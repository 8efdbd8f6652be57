# Reviews

## 2027-01-07, at 7096ec3
**No bug found.** All of this went through the released C library.
- About 2.5 million random steps, with windows from 0 to 2^31 - 1, minimums of 0, and extreme ids and
  drag positions. They checked the cover, the minimums, previews, refusals, closing and reopening, and
  that a loaded twin answers each later request alike. Shorter runs checked that a pane which is left
  out of a load is as if it had been removed.
- 400,000 forged saves with good checksums, against a validator written from README.md. Also odd
  versions, a null pointer with size 0, and 10 MB of junk, which took 0.6 s and 550 MB at worst.
- Five shapes of tree, with 1,000 and 16,000 panes. Times follow the number of panes. Each call that
  walks the tree fits the three stacks that README.md gives.
- README.md's two hosts, the second with a missing, empty, cut and later save, and the demo in valgrind.

### For the owner to decide
These are deliberate, or follow from a documented rule, but could hurt a user. Each starts as the
ticket's cases do, with pane 4 on the left, and tabs 1, 2 and 3 on the right with 3 in front.
1. **A save that's made straight after a close hides that pane after every load.** Close 2, and save.
   Then reopen 2, select it, dock 5 and resize the window. Load the save, and reopen 2: 3 is still in
   front. The same happens in a new layout with another window, where rule 10 doesn't apply. The ticket
   says that "a closed pane whose place came from a save" is selected. This is NOTES.md's open question,
   but it reaches further than "at once" suggests: to the next day's start, or each return to a workspace.
2. **A pane that's reopened at once can stay wholly out of sight.** Maximize 1, close 4, and reopen 4,
   however much later. Only pane 1 is on screen, as if the View menu were broken. It's the same question.
3. **A request that changes nothing still ends "at once".** Close 2, resize to the size that the window
   already has, or restore with nothing maximized, and reopen 2. Now 2 is in front, and not 3. So a host
   that calls `resize` on every repaint never gets rule 3 for a background tab.
4. **Closing a pane and then quitting can give a save that the last release refuses.** Close 4, resize,
   and save: it's version 2, although 4 has nothing to reopen behind.
5. **A reopened pane can have no pixels.** Give 4 a minimum of 0, drag the divider to 0, close 4,
   select 1, and reopen 4. It's at 0, 0, 0, 604, so rules 13 and 14 can't both hold.
6. **`frame.minimum` forgets the panes behind a maximized one.** Maximize 4, and it goes from 204 by 100
   to 100 by 100. A host that limits its window by it lets the user shrink to that, and a restore then
   gives each group 48 of the 100 pixels that it needs.
7. **Nesting has no limit, and too much aborts the host.** With 5,000 panes in a row and 128 KiB of
   stack, `load` succeeds, but `frame` and `save` abort. So does a `resize` straight after a `close`.

### A claim that says less than README.md did
`load`'s `never panics except [rebuild_tree]` is there for the count of dividers, but excuses any panic
that's written in that function. With `if steps.size == 7777 { panic("slip") }` added to a copy,
`stet prove` still passed. The function has no such panic today.
