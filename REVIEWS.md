# Reviews

## 2027-01-07, at 7096ec3
**No bug found.** All of this went through the released C library.
- About 2.5 million random steps, with windows from 0 to 2^31 - 1, minimums of 0, and extreme ids and
  drag positions. They checked the cover, the minimums, previews, refusals, closing and reopening, and
  that a loaded twin answers each later request alike. Shorter runs checked that a pane which is left
  out of a load is as if it had been removed.
- 400,000 forged saves with good checksums, against a validator written from README.md. Also odd
  versions, a null pointer with size 0, and 10 MB of junk, which took 0.6 s and 550 MB at worst.
- Five shapes of tree, with 1,000 and 16,000 panes. Times follow the number of panes. Each call that
  walks the tree fits the three stacks that README.md gives.
- README.md's two hosts, the second with a missing, empty, cut and later save, and the demo in valgrind.

### For the owner to decide
These are deliberate, or follow from a documented rule, but could hurt a user. Each starts as the
ticket's cases do, with pane 4 on the left, and tabs 1, 2 and 3 on the right with 3 in front.
1. **A save that's made straight after a close hides that pane after every load.** Close 2, and save.
   Then reopen 2, select it, dock 5 and resize the window. Load the save, and reopen 2: 3 is still in
   front. The same happens in a new layout with another window, where rule 10 doesn't apply. The ticket
   says that "a closed pane whose place came from a save" is selected. This is NOTES.md's open question,
   but it reaches further than "at once" suggests: to the next day's start, or each return to a workspace.
2. **A pane that's reopened at once can stay wholly out of sight.** Maximize 1, close 4, and reopen 4,
   however much later. Only pane 1 is on screen, as if the View menu were broken. It's the same question.
3. **A request that changes nothing still ends "at once".** Close 2, resize to the size that the window
   already has, or restore with nothing maximized, and reopen 2. Now 2 is in front, and not 3. So a host
   that calls `resize` on every repaint never gets rule 3 for a background tab.
4. **Closing a pane and then quitting can give a save that the last release refuses.** Close 4, resize,
   and save: it's version 2, although 4 has nothing to reopen behind.
5. **A reopened pane can have no pixels.** Give 4 a minimum of 0, drag the divider to 0, close 4,
   select 1, and reopen 4. It's at 0, 0, 0, 604, so rules 13 and 14 can't both hold.
6. **`frame.minimum` forgets the panes behind a maximized one.** Maximize 4, and it goes from 204 by 100
   to 100 by 100. A host that limits its window by it lets the user shrink to that, and a restore then
   gives each group 48 of the 100 pixels that it needs.
7. **Nesting has no limit, and too much aborts the host.** With 5,000 panes in a row and 128 KiB of
   stack, `load` succeeds, but `frame` and `save` abort. So does a `resize` straight after a `close`.

### A claim that says less than README.md did
`load`'s `never panics except [rebuild_tree]` is there for the count of dividers, but excuses any panic
that's written in that function. With `if steps.size == 7777 { panic("slip") }` added to a copy,
`stet prove` still passed. The function has no such panic today.

## 2027-01-07, at 1b3f7c5
**One minor bug, which takes a very deep layout on a coroutine.** None in the layouts or the saves.
This review looked where the last one didn't, again through the released C library.
- The release before the last ticket, side by side, for 200,000 random steps. Every pane had the same
  place and size. Each old save loaded alike, as did each new one of version 1 in the old release.
- 125,000 states of three panes, breadth first, with each of 62 requests but no drags. A reopened pane
  was in front unless it had just been closed, rule 3 held, and a loaded twin answered alike.
- Threads that make their first calls together or read one layout, drops with dirty padding, a heap that
  fails at each allocation, frames that outlive their layout, and a million steps with no growth in memory.
- Saves that end at an unreadable page, 200,000 ids that differ only in their high bits, and loading
  over and freeing a tree that's 300,000 deep in 128 KiB. Also the demo under eight sets of compiler flags.
- The calls that walk the tree, in `dock_TRY`, with up to 9,000 panes on threads of 32 KiB to 1 MiB.
  Each returned or gave `dock_OUT_OF_STACK`.

### Bug: on a coroutine, `dock_TRY` doesn't stop a layout that's too deep
- **Input.** In a window of 804 by 604, add panes 0 to 999, each 1 by 1, and reopen each in turn. Switch
  to a stack of 128 KiB with `makecontext` and `swapcontext`, and there call
  `dock_TRY(NULL, dock_Layout_frame(&layout))`.
- **The right answer** is `dock_OUT_OF_STACK`, as on a thread with that much stack. README.md promises it
  "for a layout that's too deep", with no exception, and it's the only protection that a host is offered.
- **What it did.** With a guard page under the stack, the host died of SIGSEGV. With a stack from
  `malloc`, it gave `dock_RETURNED`, and had changed about 50 KB of the host's memory below that stack.
  700 panes fit, and 750 didn't. `stet doc C-API` says that only a thread's own stack is tested, but
  README.md doesn't pass that on.

### For the owner to decide
These go on from the last review's seven. Cases 10 to 12 start as those do.

8. **Closed panes count toward the depth, and README.md doesn't say so.** Keep one pane open, and add,
   reopen, draw and close documents that each have a new id. No more than two panes are ever on screen,
   but the stack runs out at about the 180th document with 128 KiB, and the 5,100th with 1 MiB.
9. **README.md's host loses things that a copy of it would lose too.** It adds only the open documents,
   so a closed one's place is gone from the file after one run. It overwrites a damaged save without a
   word, even if an editor only added a space or a byte order mark. It drops any second line of the
   file, and replaces a symbolic link rather than the file that it names.
10. **A small pane can reopen with most of the window.** Dock 5 below the tabs, drag it to 100 high, and
    close it. Dock 1, 2 and 3 into 4's group, and reopen 5. It's at 204, 0, 600, 604, and the four panes
    in use go from the whole window to 200 wide. That follows from keeping its place as neighbors move.
11. **Undoing two closes in reverse order changes the front tab.** Close 1, close 2, reopen 2 and
    reopen 1. Now 1 is in front, and not 3. So a host that hides several panes and brings them back, as
    for a "hide all panels" key, doesn't get rule 3. It has to save and load instead.
12. **A reopening "at once" doesn't end a closed pane's maximize.** Maximize 2, close 2, close 4,
    reopen 4, and reopen 2. Pane 2 is maximized, and hides 4. The ticket says that reopening 4 ends that
    maximize, and ending it would have left the screen just as rule 3 asks.
