# dock
A layout of split panes and tab groups, as a library for a program in C. Your program keeps the
windows, the mouse and the drawing. It asks to dock, close, reopen or maximize a pane, or to drag a
divider, and gets back rectangles that cover the window exactly. It can save an arrangement as a line
of text, and load it again.

## Build it, and run the demo
```sh
stet release --lib c dock.stet -o dist/c
cc -O2 -iquote dist/c hosts/c/demo.c dist/c/libdock.a -pthread -o dist/demo
dist/demo
```
The demo is a small host that draws its layouts as text, and ends by switching between two workspaces.
All that it prints is in hosts/c/demo.txt.
```text
Drawing hovers over the right side of Model.
  [Parts]........|[Model]................|[Drawing]###############
  ...............|.......................|########################
  ...............|.......................|########################
  ...............|.......................|########################
  ...............|.......................|########################
  ...............|.......................|########################
  ...............|------------------------------------------------
  ...............|[Log]...........................................
  ...............|................................................
```

## Call it
```c
#include <stdio.h>
#include <stdlib.h>
#include "dock.h"

enum { MODEL, PARTS };  // You choose the panes' ids.

static void check(dock_NothingOrProblem outcome) {
  if (outcome.kind == dock_NothingOrProblem_failed) exit(1);  // outcome.failed says why.
}

int main(void) {
  dock_LayoutOrProblem made = dock_Layout_new(804, 600, 4);  // Dividers are 4 pixels thick.
  if (made.kind == dock_LayoutOrProblem_failed) return 1;
  dock_Layout *layout = &made.ok;

  dock_Drop left = {.kind = dock_Drop_edge, .edge = dock_Side_left};
  check(dock_Layout_add(layout, MODEL, 300, 200));  // Its minimum is 300 by 200.
  check(dock_Layout_add(layout, PARTS, 100, 100));
  check(dock_Layout_dock(layout, MODEL, &left));
  check(dock_Layout_dock(layout, PARTS, &left));

  dock_Frame frame = dock_Layout_frame(layout);
  for (size_t i = 0; i < frame.groups.size; i++) {
    dock_Group group = frame.groups.data[i];
    printf("pane %d: x %d, width %d\n", (int)group.front, (int)group.rect.x, (int)group.rect.width);
  }

  dock_drop_Frame(&frame);
  dock_drop_Layout(layout);
}
```
```text
pane 1: x 0, width 200
pane 0: x 204, width 600
```

Each of these follows `dock_Layout_`. The generated header, dist/c/dock.h, documents them.

| Call | What it does |
|-|-|
| `new`, `resize` | Sets the window's size. Make a layout for each window. |
| `add`, `set_minimum`, `remove` | Adds a closed pane, changes its minimum size, or forgets it. |
| `dock` | Moves a pane to a window's edge, beside a group, or among a group's tabs. A group's only open tab stays where it is if it's dropped beside itself. |
| `preview` | Returns the pane's rectangle and the whole frame after such a drop, and whether all would fit. |
| `close`, `reopen`, `is_open` | Hides a pane, or puts it back where it belongs and selects it, as below. One that has never been open goes along the right edge, as if it were dropped there. |
| `select` | Brings a tab to the front, and ends any other pane's maximize. |
| `maximize`, `restore`, `maximized_pane` | Shows one pane alone, or all of them again. |
| `drag` | Moves a divider toward a position. Its id stays the same throughout a drag. |
| `frame` | Returns the groups and dividers to draw, and the smallest window that they fit in. |
| `save`, `load` | Returns the arrangement as a line of text, or replaces it with a saved one. |

- A group's rectangle includes its tab strip, so count the strip in each pane's minimum.
- Sizes go from 0 to 2^31 - 1. A bad size or id is refused with a `dock_Problem`.
- The process aborts if a `dock_Drop` has an invalid `kind` or side, or if memory or a thread's stack runs
  out. To carry on instead, see `dock_TRY` below. **Nothing guards a coroutine's stack,** so there you
  have to keep to the limits below.
- A request takes time in proportion to the number of panes, and about a millisecond at most for 1,000.
- Don't use a layout on one thread while another changes it.

### Reopening a pane
Reopening a closed pane selects it, so it comes to the front of its group and ends any other pane's
maximize. That includes a first opening, and a pane whose place came from a save. A pane that was closed
while maximized reopens maximized, if nothing has ended that since.

There are two cases in which it doesn't select. To show the pane even then, call `select` next.
- A pane that's open already stays as it is, even if it's behind another.
- Closing a pane and reopening it **at once** gives the same layout back, so one that was hidden is
  hidden again. It's at once if no request that counts came between, however long the user took.

A request doesn't count if it's refused or only reads. Nor does closing a closed pane, reopening an open
one, resizing to the same size, setting a minimum to what it already is, or restoring when there's no
maximize, not even a closed pane's. So you can call `resize` on every repaint. All others count, so after
a load, any closed pane is shown when it's reopened.

### How many panes fit in a stack
There's no limit on nesting, so no request is refused for making a layout too deep for your stack. To be
safe, count the layout's **panes that have a place, open or closed.** A pane gets one when it's first
docked, reopened or loaded, and keeps it until you `remove` it or load a save that lacks it. Include any
that the call would give a place, even in a preview. It's always safe to count all that you've added and
not removed. With no more than these, every call fits, however the panes are arranged:

| Stack | Panes that have a place |
|-|-|
| 128 KiB | 51 |
| 1 MiB | 2,501 |
| 8 MiB | 20,001 |

- **Closing a pane doesn't lower the count.** If each new document gets a new id, `remove` those that
  won't be reopened. Otherwise the stack can run out with only two panes on screen.
- The table holds for threads and coroutines. It was measured on x86-64 Linux with next to none of the
  stack in use, so add what your own functions take. With 96 KiB or less, even two panes can be too many.

### Carrying on with `dock_TRY`
Inside `dock_TRY(heap, call)`, a call that would abort stops, and your program goes on. It gives
`dock_PANICKED` for an invalid `dock_Drop`, `dock_OUT_OF_STACK` for a layout that's too deep for the
thread's own stack, and `dock_RETURNED` if the call returned, which is the only time that there's a result.

**The guard doesn't work on any other stack,** such as that of a coroutine or a fiber (`makecontext`), or
a signal handler's (`sigaltstack`). There, with or without `dock_TRY`, a layout that's too deep runs off
the end. The process dies of a segmentation fault, or the call overwrites your memory and seems to
succeed. So keep to the table above, or make the call from a thread's own stack. Even on that, the guard
only covers the walk through the splits, so a call that starts with almost no stack left can crash.

**A stop isn't a refusal. After a `dock` that stops, the layout can't be used.** In both cases, what
you have left depends on the call, and on `heap`, which is NULL or points to a `dock_Heap`:

| The call that stopped | Its heap | The layout afterward |
|-|-|-|
| `dock` or `preview` | The one that the layout was made with | It's lost. All of the heap's memory is freed, including any frames and previews in it, so don't use or free them. Later calls with that heap give `dock_HEAP_LOST`. Build a new layout with a new heap. |
| `dock` | NULL | It's lost, and its memory leaks. Don't use or free it, though nothing stops you. Other layouts still work. |
| `preview` | Another one, or NULL | It's unchanged, and you can go on using it. With NULL, what the call had allocated leaks. |

A `dock_Heap` starts zeroed. If you make a layout with one, every call that changes or frees that
layout has to use the same one, and otherwise none of those calls may use a heap. So to try a drop
without risking the layout, preview it with a heap of its own, and then call `dock_free_heap` on that.
Other calls, such as `frame`, can run out of stack too, and need a `dock_TRY` of their own.

## Save it, and load it again
A save has each pane's place, open or closed, each split's exact proportions, the order in which the
panes were selected, and any maximize. It has nothing of the window, the dividers' thickness and ids,
the minimums, panes that were never opened, or which pane was just closed. To switch workspaces, save one
and load another.

This host loads at start, and saves at exit. `dock_saved_panes` needs no layout, and lists a save's
panes in ascending order of id, so that the host can bring back its documents first. It keeps a damaged
file under another name, says so, and then saves as usual. It leaves a later version's file alone.
```c
#include <errno.h>
#include <stdio.h>
#include <stdlib.h>
#include <sys/stat.h>
#include <unistd.h>
#include "dock.h"

// Moves a damaged save to a name that no other file has, and returns whether that worked.
static bool set_aside(const char *path) {
  char kept[FILENAME_MAX];
  snprintf(kept, sizeof kept, "%s.kept-XXXXXX", path);
  int reserved = mkstemp(kept);
  if (reserved >= 0) {
    close(reserved);
    if (rename(path, kept) == 0) {
      fprintf(stderr, "%s: the save is damaged, so it's been kept as %s\n", path, kept);
      return true;
    }
    unlink(kept);
  }
  fprintf(stderr, "%s: the save is damaged and can't be moved, so nothing will be saved\n", path);
  return false;
}

// Returns whether a new save may be written there.
static bool load_at_start(dock_Layout *layout, const char *path) {
  FILE *file = fopen(path, "rb");
  if (!file) return errno == ENOENT;
  // It reads all of the file, since anything that it skipped would be lost at exit.
  struct stat info;
  uint8_t *bytes = fstat(fileno(file), &info) == 0 ? malloc(info.st_size + 1) : NULL;
  dock_Bytes save = {bytes, bytes ? fread(bytes, 1, info.st_size + 1, file) : 0};
  bool was_read = feof(file) && !ferror(file);
  fclose(file);
  if (!was_read) {
    free(bytes);
    return false;
  }

  dock_SavedPaneListOrProblem listed = dock_saved_panes(save);
  bool is_loadable = listed.kind == dock_SavedPaneListOrProblem_ok;
  if (is_loadable) {
    for (size_t i = 0; i < listed.ok.size; i++) {
      // Ids from 100 to 199 are this host's documents. Only add panes that you know, but add the
      // closed ones too, or they lose their places.
      int64_t id = listed.ok.data[i].id;
      if (id >= 100 && id < 200) dock_Layout_add(layout, id, 300, 200);
    }
    dock_drop_SavedPaneList(&listed.ok);
    dock_Layout_load(layout, save);  // It accepts whatever the listing does.
  }
  free(bytes);
  if (is_loadable) return true;
  return listed.failed == dock_Problem_damaged_save && set_aside(path);
}

// It writes a draft first, so that a full disk doesn't cost the last save.
static bool save_at_exit(const dock_Layout *layout, const char *path, const char *draft) {
  FILE *file = fopen(draft, "wb");
  if (!file) return false;
  dock_Text save = dock_Layout_save(layout);  // It has no zero byte after it.
  bool written = fwrite(save.data, 1, save.size, file) == save.size && fputc('\n', file) != EOF;
  dock_drop_Text(&save);
  return fclose(file) == 0 && written && rename(draft, path) == 0;
}

int main(void) {
  dock_LayoutOrProblem made = dock_Layout_new(804, 600, 4);
  if (made.kind == dock_LayoutOrProblem_failed) return 1;
  dock_Layout *layout = &made.ok;
  for (int pane = 1; pane <= 2; pane++) {  // This arrangement stays if nothing is loaded.
    dock_Layout_add(layout, pane, 100, 100);
    dock_Layout_reopen(layout, pane);
  }

  bool may_overwrite = load_at_start(layout, "layout.txt");
  // The user works here.
  if (may_overwrite && !save_at_exit(layout, "layout.txt", "layout.new")) perror("layout.txt");
  dock_drop_Layout(layout);
}
```
- Add your panes before you load. A saved pane that the layout lacks is left out, as if it had been
  removed before saving. A pane that the save lacks is closed and has no place, as if it had just been added.
- Every loaded divider gets a new id, so a drag that was under way is refused.
- Loading and listing take any bytes, and ignore line endings after the save. They refuse a save that's
  cut short, changed, followed by anything else or impossible with `dock_Problem_damaged_save`, and an
  intact one of a later version with `dock_Problem_later_version`.
- Their time and memory follow the save's length, and neither recurses, however deep the save is. Later
  requests, `save` included, need stack for the panes that then have a place, as above.
  A save of 1,000 panes has about 17 KB, and takes a millisecond or so to write or load.

### The format
```text
dock:1:STEPS:OPEN:SELECTED:MAXIMIZED:CHECKSUM.
dock:2:STEPS:OPEN:SELECTED:MAXIMIZED:JUST_CLOSED:CHECKSUM.
dock:1:4/1,2,3/5/v1,1/h3,5:1,3,4:3,4,5,1,2::5ef7fa1b.
```
In the last of those, pane 4 has the left 3/8 of the window. On the right, tabs 1, 2 and 3 are above pane 5.
Panes 2 and 5 are closed.

| Field | What it holds |
|-|-|
| The version | 1 in every new save. An earlier release wrote 2 if a pane had just been closed. That still loads, and saving again gives version 1. A later version is any whole number above 2. |
| STEPS | The groups and splits, separated by `/`, or nothing if no pane has a place. A group is its tabs' ids in order, open or closed. A split comes after the steps of its left or top side and then those of the other. It's `h` for side by side or `v` for one above the other, and then the two sides' shares. |
| OPEN | The open panes, in ascending order. |
| SELECTED | The panes that have been selected, including by docking or reopening, with the latest last. |
| MAXIMIZED | The maximized pane, even if it's closed, or nothing. |
| JUST_CLOSED | One closed pane, which loads like any other. It's never empty. |
| CHECKSUM | The CRC-32, as in gzip, of all that comes before this field's colon, as eight lowercase hex digits. |

Numbers are decimal, with no `+`, no leading zero and no `-0`, and a list of them is separated by commas.
An id fits in 64 bits with a sign. Shares go from 0 to 2^31 - 1, and their greatest common divisor is 1.
The steps have to make one tree, with no empty group and no pane twice. The other fields may only name
panes of that tree, and none twice in one field.

Every version keeps the frame of `dock:VERSION:…:CHECKSUM.`, with no other period, so that an older
release can tell a later save from a damaged one. tests/old_saves.tests has saves that every release
has to load.

## What's proved
For every layout, and every window size:
- While a pane is open, each pixel of the window is in exactly one group or divider, and none of them
  reaches outside it.
- No pane is below its minimum if any positions of the dividers would give all of them theirs, or if
  the window is at least `frame.minimum`. That includes background tabs, and holds for widths and
  heights separately. No smaller window has room for those minimums and the dividers. While a pane is
  maximized, this rule and `frame.minimum` leave out all of the others.
- Each open pane is a tab of exactly one group, unless another pane is maximized, and no closed pane
  is shown. There's one divider fewer than there are groups. No two have the same id, and an id is
  never used again.
- Any two panes on screen are drawn in their places: as tabs of one group in their order, or each on
  its own side of the divider between them.
- In a window that's at least `frame.minimum`, dividers are as thick as you asked. A split that has
  room for its minimums is within a pixel of its proportions, unless a side is held at its minimum.
- Each group shows the open tab that was selected most recently, including by docking or reopening.
- A drag takes its divider as near to the mouse as any moves of the dividers could, and moves each
  other divider no more than it has to for that. It takes no pane below its minimum, or further below
  it. That holds in a window that's too small, and with minimums of 0.
- A drag leaves the panes, tabs and groups as they were, and the proportions of any split that's off
  screen.
- Dropping a group's only open tab beside itself succeeds, and gives the same layout as restoring and
  then selecting it. So every pane keeps its place, and closed ones reopen where they would have. A tab
  that's hidden behind a maximized pane counts as open.
- Any other drop puts its pane on the side or at the tab that was asked for. A new split gives it a
  half beside a group, or a quarter at the window's edge.
- A pane keeps its place, open or closed, until it's docked again or removed, or a save is loaded. Any
  two such panes stay in the same order as tabs, or on the same sides of the same split. Only a drag
  changes that split's proportions, so shrinking the window and growing it again gives the same rectangles.
- Closing an open pane and reopening it at once restores the whole layout, including the order of
  selections, whichever requests that don't count came between. It's too late by then to undo an earlier
  close in that way.
- Any other reopening of a closed pane selects it, and puts it on screen in front of its group. The
  others keep their order of selection. Reopening an open pane changes nothing.
- It's no longer "at once" after you dock, select, drag, maximize, add or remove, close another open pane,
  reopen a closed one, change the window's size or a minimum, or end a maximize by restoring. Only `close`
  makes it "at once" again.
- Reopening a pane that has no place yet gives the same layout as a drop at the right edge.
- Docking, dragging, restoring, selecting another pane or removing that one ends a maximize, and so does
  a reopening that selects another. No other request does, apart from `load` or another `maximize`,
  though it has no effect while its pane is closed.
- Maximizing a pane and then restoring leaves the panes as they were.
- A preview has the frame that the drop gives, and is refused just when the drop is. Its `fits` says
  whether the window is at least that frame's `minimum`.
- A request other than a load is refused just when a size is out of range, the pane to add exists
  already, or what it names is unknown, isn't open when it has to be, or is a divider that's off screen.
  A refused request changes nothing.
- No index or sum goes out of range, apart from counts such as the number of requests so far.

For every save, and any bytes at all:
- A save is of version 1, and is printable ASCII with no spaces. Every layout accepts it, and any other
  possible arrangement that's written in version 1 or 2.
- Loading it gives the saved groups, tabs, splits, proportions, open panes, order of selections and
  maximize, for the panes that the layout has. A split that's left with an empty side is dropped, and a
  pane that the save lacks counts as never opened. The window, thickness, panes and minimums are kept.
  Proportions come back in their lowest terms, which divide any length at the same pixel.
- A load that succeeds ends "at once". So any closed pane that's then reopened is selected, and is on
  screen in front of its group.
- Any bytes are either refused, and nothing changes, or give a layout for which all of the above holds,
  and whose dividers all have new ids.
- Loading and listing always end, and never run out of stack by recursing. Listing never panics, and nor
  does loading, unless it would take the count of all the dividers that the layout has had to 2^63.
- A save that's cut short, has any one byte changed, or has anything but line endings after it is
  refused as damaged.
- Listing refuses just what loading does, with the same problem. It gives the panes that had a place, in
  ascending order of id, and whether each was open.

**The header calls some of these "not proved", but they are.** It says that of each `every method`
claim on `Layout`, and those say what the other requests leave alone. `stet prove` and `stet release`
prove each one for every method that it covers, and fail if a method breaks it.
`stet prove dock.stet --list-claims -v` shows the verdict for each method.

### Where the proofs stop
- Proportions are proved of one split at a time, in the rectangle that it's given. No claim gives a
  pane's size in pixels after a drop, or says how a shortage is shared out. A pane that's "on screen"
  may have no pixels, if its minimum is 0 or the window is too small.
- The claims are about calls that return. Three assumptions are checked at run time, and abort the
  process if they fail: every pane in the tree has been added, a pane is on screen once it's docked,
  and the minimums add up to less than 2^63. Running out of stack or memory isn't ruled out.
- A loaded layout is proved to hold what the saved one did, and not to answer each later request alike.
- They're about the Stet source, and not the machine code or the C that passes values to it.

## What's only tested
Random sessions compare the whole frame, after each request, with a model of the layout and one that
drags a pixel at a time. Some have windows that are too small, minimums of 0 or the largest sizes. They
and the fixed tests cover:
- The rectangles that a drop gives, and those of a pane that reopens after other changes.
- Which side gets an odd pixel, and how a window that's too small is shared out.
- That a drag keeps a split's proportions if they still put its divider in the right place.
- That selecting a pane moves no rectangle.
- Which `dock_Problem` any other refusal gives, and that a later version has its own.
- That a loaded layout answers later requests as the saved one does, apart from "at once", and that a
  pane which is left out is as if it had been removed.
- That the window, thickness, dividers' ids, minimums and unopened panes make no difference to a save,
  and that saving straight after a load gives the same text, in version 1.
- That the format is the one above, that line endings are ignored, and that old saves still load.

test/hosts.sh tests the calls from C. It makes each of them at each row of the table of stacks, on a thread
and on a coroutine, and shows that a coroutine isn't guarded. It runs hosts/c/stops.c, which shows the
aborts, and each row of the table on `dock_TRY` for both invalid drops and deep layouts. That a `dock` with
no heap loses its layout is the rule in dock_rt.h, which no test can show, since it would have to use that
layout. hosts/c/saves.c lists and loads saves that are 200,000 splits deep in 256 KiB of stack. That their
time and memory follow their length was measured by hand.

test/sample_host.sh builds the host above that loads at start, and runs it on intact, damaged and later saves.
test/planted_abort.sh puts aborts in a copy of the load, and expects the proofs to catch each one.

## Where things are
| File | What it has |
|-|-|
| dock.stet | The calls that C makes |
| layout/tree.stet | Where each pane belongs once it has been open, even while it's closed |
| layout/visible.stet | The open part of that tree, with its minimums |
| layout/share.stet, layout/frame.stet | Sharing out pixels, and the rectangles that result |
| layout/drag.stet | Dragging and pushing dividers |
| layout/place.stet, layout/sides.stet | What the claims mean by keeping a place, and by being drawn in it |
| layout/moves.stet | What they mean by the best drag |
| layout/proofs/ | The proofs that a drag is the best one, and about a ratio's lowest terms |
| save/envelope.stet, save/body.stet | A save's text: its version and checksum, and what's between them |
| save/arrangement.stet | What a save holds, and which saves are possible |
| save/capture.stet, save/rebuild.stet | From a layout to an arrangement, and back |
| save/outline.stet, save/proofs/ | What the claims mean by the same tree, and the proofs about the text |
| proved.stet | The rules that span several calls |
| tests/, hosts/c/ | Random sessions and their models, and the demo and tests in C |
