# dock
This library lays out split panes and tab groups for a program in C, which this page calls the host.
The host keeps the windows, the mouse and the drawing. It asks to dock, close, reopen or maximize a
pane, or to drag a divider, and gets back rectangles that cover the window exactly. It can also save
an arrangement as a line of text, and load it again.

## Build it, and lay out two panes
Save this program as example.c.
```c
#include <stdio.h>
#include <stdlib.h>
#include "dock.h"

enum { MODEL, PARTS };  // You choose the panes' ids.

static void check(dock_NothingOrProblem outcome) {
  if (outcome.kind == dock_NothingOrProblem_failed) exit(1);  // outcome.failed says why.
}

int main(void) {
  dock_LayoutOrProblem made = dock_Layout_new(804, 600, 4);  // Dividers are 4 pixels thick.
  if (made.kind == dock_LayoutOrProblem_failed) return 1;
  dock_Layout *layout = &made.ok;

  dock_Drop left = {.kind = dock_Drop_edge, .edge = dock_Side_left};
  check(dock_Layout_add(layout, MODEL, 300, 200));  // Its minimum is 300 by 200.
  check(dock_Layout_add(layout, PARTS, 100, 100));
  check(dock_Layout_dock(layout, MODEL, &left));
  check(dock_Layout_dock(layout, PARTS, &left));

  dock_Frame frame = dock_Layout_frame(layout);
  for (size_t i = 0; i < frame.groups.size; i++) {
    dock_Group group = frame.groups.data[i];
    printf("pane %d: x %d, width %d\n", (int)group.front, (int)group.rect.x, (int)group.rect.width);
  }

  dock_drop_Frame(&frame);
  dock_drop_Layout(layout);
}
```
Then build the library and the program, and run it.
```sh
stet release --lib c dock.stet -o dist/c
cc -O2 -iquote dist/c example.c dist/c/libdock.a -pthread -o dist/example
dist/example
```
It prints where each pane goes. The second one that was docked took a quarter of the window.
```text
pane 1: x 0, width 200
pane 0: x 204, width 600
```
For a longer tour, build hosts/c/demo.c in the same way. It draws its layouts as text.

## What's proved
The compiler proves these rules for every layout, every window size and any bytes that are loaded.
- **The window is covered exactly.** While a pane is open, each pixel is in just one group or divider,
  and nothing sticks out. Each open pane is in just one group, unless another is maximized.
- **No pane is squeezed without need.** If any positions of the dividers would give the panes on screen
  their minimums, they have them. That includes background tabs.
- **Panes stay where they're put.** A drop gives the frame that its preview showed. It puts its pane where
  it was asked to, except that a group's only open tab stays where it is if it's dropped beside itself.
  Open or closed, a pane keeps its place until it's docked again or removed, or a save is loaded.
- **A divider follows the mouse** as far as the minimums allow, and pushes others no further than it has to.
- **Closing is safe.** Reopening a pane at once gives the same layout back. Any other reopening of a
  closed pane puts it in front of its group.
- **A refused request changes nothing,** and a request is only refused for a bad size, id or save, or
  because a pane that it needs is closed.
- **A save brings back the arrangement,** for the panes that the loading layout has. A save that's cut
  short, has one byte changed or has more than line endings after it is refused as damaged.
- **No bytes can harm a layout.** Loading and listing always end, and neither panics, unless the count of
  dividers would reach 2^63. The rules above hold for whatever is loaded.

The proofs are about the Stet source, and about calls that return. They don't rule out running out of
stack or memory, or a count overflowing. A few assumptions, such as that the minimums add up to less
than 2^63, are checked at run time and abort the process if they fail.

`stet prove --list-claims -v` gives every claim and its verdict. Trust that over the generated header,
which lists the `every method` claims as "not proved", although they are.

## What's only tested
Fixed tests, and random sessions that compare every frame with a slow model, cover the rest:
- They check each pane's exact pixels, including how a window that's too small is shared out, and when
  a drag keeps a split's proportions.
- They check which `dock_Problem` a refusal gives.
- They check that a loaded layout answers later requests as the saved one would, that a save's text has
  the format below and depends only on the arrangement, and that old saves still load.

Scripts run the library from C. They take both programs and the table of stacks straight from this page,
and try `dock_TRY` on invalid drops and deep layouts. Times and memory were only measured by hand.
`stet test --scripts` runs all of the tests.

## The calls
Each of these follows `dock_Layout_`, and the generated header, dist/c/dock.h, documents it.

| Call | What it does |
|-|-|
| `new`, `resize` | Sets the window's size. Make a layout for each window. |
| `add`, `set_minimum`, `remove` | Adds a closed pane, changes its minimum size, or forgets it. |
| `dock` | Moves a pane to a window's edge, beside a group, or among a group's tabs, and selects it. |
| `preview` | Returns the pane's rectangle and the whole frame after such a drop, and whether all would fit. |
| `close`, `reopen`, `is_open` | Hides a pane, puts it back where it belongs, or says whether it's open. |
| `select` | Brings a tab to the front, and ends any other pane's maximize. |
| `maximize`, `restore`, `maximized_pane` | Shows one pane alone, shows them all again, or says which is alone. |
| `drag` | Moves a divider toward a position. |
| `frame` | Returns the groups and dividers to draw, and the smallest window that they fit in. |
| `save`, `load` | Returns the arrangement as a line of text, or replaces it with a saved one. |

- A group's rectangle includes its tab strip, so count the strip in each pane's minimum.
- Sizes go from 0 to 2^31 - 1. A bad size or id is refused with a `dock_Problem`.
- A request takes time in proportion to the number of panes, and about a millisecond for 1,000.
- Don't use a layout on one thread while another changes it.

### Reopening a pane
Reopening a closed pane selects it. One that has never been open goes along the right edge, as if it
were dropped there. In two cases nothing is selected, so call `select` next if the pane has to be seen.
- A pane that's open already stays as it is, even if it's behind another.
- A pane that's reopened **at once** is as it was before it closed, so a hidden one is hidden again.

It's at once if no request that counts has come since the close, however long the user took. A request
doesn't count if it's refused or only reads. Nor does closing a closed pane, reopening an open one,
resizing to the same size, setting a minimum to what it already is, or restoring when there's no
maximize, not even a closed pane's. So you can call `resize` on every repaint. All other requests count,
even if they move nothing, and that includes a load or another close.

## When a call aborts
The process aborts if a `dock_Drop` has an invalid `kind` or side, or if memory or a thread's stack runs out.

### How many panes fit in a stack
No request is refused for nesting the panes too deeply, so count the layout's **panes that have a place,
open or closed.** A pane gets one when it's first docked, reopened or loaded, and keeps it until you
`remove` it or load a save that lacks it. So remove the documents that won't be reopened. Count any pane
that the call would place, even in a preview. With no more than these, every call fits on any stack of
that size:

| Stack | Panes that have a place |
|-|-|
| 128 KiB | 51 |
| 1 MiB | 2,501 |
| 8 MiB | 20,001 |

That was measured on x86-64 Linux with next to none of the stack in use, so add what your own functions
take. With 96 KiB or less, even two panes can be too many.

### Carrying on with `dock_TRY`
Inside `dock_TRY(heap, call)`, a call that would abort stops, and your program goes on. It gives
`dock_PANICKED` for an invalid `dock_Drop`, and `dock_OUT_OF_STACK` if any call, even `frame`, finds the
layout too deep. There's only a result if it gives `dock_RETURNED`.

**Only a thread's own stack is guarded.** On a coroutine's, a fiber's or a signal handler's, a layout
that's too deep crashes the process or silently overwrites your memory, with or without `dock_TRY`. Even on
a thread, a call that starts with almost no stack left can crash.

**A stop isn't a refusal, and can cost you the layout.** What's left depends on the call, and on `heap`,
which is NULL or points to a `dock_Heap` that started zeroed.

| The call that stopped | Its heap | The layout afterward |
|-|-|-|
| `dock` or `preview` | The one that the layout was made with | It's lost. All of the heap's memory is freed, including any frames and previews in it, so don't use or free them. Later calls with that heap give `dock_HEAP_LOST`. |
| `dock` | NULL | It's lost, and its memory leaks. Don't use or free it. Other layouts still work. |
| `preview` | Another one, or NULL | It's unchanged. With NULL, what the call had allocated leaks. |

Every call that changes or frees a layout has to use the heap that it was made with, or none if it had
none. To try a drop without risking the layout, preview it with a heap of its own, and then call
`dock_free_heap` on that.

## Saving and loading
A save has each pane's place, open or closed, each split's exact proportions, the order in which the
panes were selected, and any maximize. The window, the dividers' thickness and ids, the minimums, panes
that were never opened and which pane was just closed make no difference to it.

Loading replaces the whole arrangement, so add your panes first. A saved pane that the layout lacks is
left out, as if it had been removed before saving, and a pane that the save lacks is as if it had just
been added. Every loaded divider gets a new id, so a drag that was under way is refused.
`dock_saved_panes` needs no layout, and lists a save's panes in ascending order of id.

Loading and listing take any bytes, and ignore line endings after the save. They refuse an intact save of
a later version with `dock_Problem_later_version`, and anything else that breaks the format with
`dock_Problem_damaged_save`. Their time and memory follow the save's length, and neither recurses.

This host loads at start, and saves at exit. It keeps a damaged file under another name, says so, and
then saves as usual. It leaves a later version's file alone.
```c
#include <errno.h>
#include <stdio.h>
#include <stdlib.h>
#include <sys/stat.h>
#include <unistd.h>
#include "dock.h"

// Moves a damaged save to a name that no other file has, and returns whether that worked.
static bool set_aside(const char *path) {
  char kept[FILENAME_MAX];
  snprintf(kept, sizeof kept, "%s.kept-XXXXXX", path);
  int reserved = mkstemp(kept);
  if (reserved >= 0) {
    close(reserved);
    if (rename(path, kept) == 0) {
      fprintf(stderr, "%s: the save is damaged, so it's been kept as %s\n", path, kept);
      return true;
    }
    unlink(kept);
  }
  fprintf(stderr, "%s: the save is damaged and can't be moved, so nothing will be saved\n", path);
  return false;
}

// Returns whether a new save may be written there.
static bool load_at_start(dock_Layout *layout, const char *path) {
  FILE *file = fopen(path, "rb");
  if (!file) return errno == ENOENT;
  // It reads all of the file, since anything that it skipped would be lost at exit.
  struct stat info;
  uint8_t *bytes = fstat(fileno(file), &info) == 0 ? malloc(info.st_size + 1) : NULL;
  dock_Bytes save = {bytes, bytes ? fread(bytes, 1, info.st_size + 1, file) : 0};
  bool was_read = feof(file) && !ferror(file);
  fclose(file);
  if (!was_read) {
    free(bytes);
    return false;
  }

  dock_SavedPaneListOrProblem listed = dock_saved_panes(save);
  bool is_loadable = listed.kind == dock_SavedPaneListOrProblem_ok;
  if (is_loadable) {
    for (size_t i = 0; i < listed.ok.size; i++) {
      // Ids from 100 to 199 are this host's documents. Only add panes that you know, but add the
      // closed ones too, or they lose their places.
      int64_t id = listed.ok.data[i].id;
      if (id >= 100 && id < 200) dock_Layout_add(layout, id, 300, 200);
    }
    dock_drop_SavedPaneList(&listed.ok);
    dock_Layout_load(layout, save);  // It accepts whatever the listing does.
  }
  free(bytes);
  if (is_loadable) return true;
  return listed.failed == dock_Problem_damaged_save && set_aside(path);
}

// It writes a draft first, so that a full disk doesn't cost the last save.
static bool save_at_exit(const dock_Layout *layout, const char *path, const char *draft) {
  FILE *file = fopen(draft, "wb");
  if (!file) return false;
  dock_Text save = dock_Layout_save(layout);  // It has no zero byte after it.
  bool written = fwrite(save.data, 1, save.size, file) == save.size && fputc('\n', file) != EOF;
  dock_drop_Text(&save);
  return fclose(file) == 0 && written && rename(draft, path) == 0;
}

int main(void) {
  dock_LayoutOrProblem made = dock_Layout_new(804, 600, 4);
  if (made.kind == dock_LayoutOrProblem_failed) return 1;
  dock_Layout *layout = &made.ok;
  for (int pane = 1; pane <= 2; pane++) {  // This arrangement stays if nothing is loaded.
    dock_Layout_add(layout, pane, 100, 100);
    dock_Layout_reopen(layout, pane);
  }

  bool may_overwrite = load_at_start(layout, "layout.txt");
  // The user works here.
  if (may_overwrite && !save_at_exit(layout, "layout.txt", "layout.new")) perror("layout.txt");
  dock_drop_Layout(layout);
}
```

### The format
```text
dock:1:STEPS:OPEN:SELECTED:MAXIMIZED:CHECKSUM.
dock:1:4/1,2,3/5/v1,1/h3,5:1,3,4:3,4,5,1,2::5ef7fa1b.
```
In that example, pane 4 has the left 3/8 of the window. On the right, tabs 1, 2 and 3 are above pane 5.
Panes 2 and 5 are closed.

| Field | What it holds |
|-|-|
| STEPS | The groups and splits, separated by `/`, or nothing if no pane has a place. A group is its tabs' ids in order, open or closed. A split comes after the steps of its left or top side and then those of the other. It's `h` for side by side or `v` for one above the other, and then the two sides' shares. |
| OPEN | The open panes, in ascending order. |
| SELECTED | The panes that have been selected, with the latest last. |
| MAXIMIZED | The maximized pane, even if it's closed, or nothing. |
| CHECKSUM | The CRC-32, as in gzip, of all that comes before this field's colon, as eight lowercase hex digits. |

Numbers are decimal, with no `+`, no leading zero and no `-0`, and a list of them is separated by commas.
An id fits in 64 bits with a sign. Shares go from 0 to 2^31 - 1, and their greatest common divisor is 1.
The steps have to make one tree, with no empty group and no pane twice. The other fields may only name
panes of that tree, and none twice in one field.

Every new save is version 1. An earlier release also wrote version 2, which still loads. It has one more
field before the checksum, which has to name one closed pane and is otherwise ignored. A later version is
any whole number above 2, and keeps the form `dock:VERSION:…:CHECKSUM.`, with no other period, so that an
older release can tell it from damage.

## Where things are
| Path | What it has |
|-|-|
| dock.stet | The calls that C makes, and what each one claims |
| proved.stet | The rules that span several calls |
| claims/ | The terms that those two files use in their claims |
| layout/ | Where each pane belongs, how pixels are shared out, and how dividers are dragged |
| save/ | What a save holds, and how it's written and read |
| dock.tests, tests/ | The fixed tests, the random sessions and their models, and the old saves that have to load |
| hosts/c/, test/ | The demo and the tests in C, and the scripts that run them |
| NOTES.md | The rules that must always hold, and the finer ones that this page leaves out |
