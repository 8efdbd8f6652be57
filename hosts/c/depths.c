// Tests that every call fits in a stack, on a thread and on a coroutine, if a given number of panes
// have a place. They're nested as deep as they can be, in each way, and are open or closed.
#include "testing.h"

// Which side of each split has the rest of the panes.
typedef enum { FIRST, SECOND, EACH_IN_TURN, NESTINGS } Nesting;
typedef enum { ONE_AXIS, BOTH_AXES, AXES } Axes;
typedef enum { ALL_OPEN, ONLY_THE_ENDS_OPEN, OPENINGS } Opening;

static int panes;
static size_t open_panes;
static dock_Bytes deep_save;

static bool has_the_rest_first(int pane, Nesting nesting) {
  return nesting == FIRST || (nesting == EACH_IN_TURN && pane % 2 == 0);
}

// Each pane is split from all of those before it, so pane 0 is the deepest. A save builds that far
// faster than drops would.
static size_t write_save(char *text, Nesting nesting, Axes axes, Opening opening) {
  char *end = text + sprintf(text, "dock:1:");
  for (int pane = panes - 1; pane > 0; pane--) {
    if (!has_the_rest_first(pane, nesting)) end += sprintf(end, "%d/", pane);
  }
  *end++ = '0';
  for (int pane = 1; pane < panes; pane++) {
    if (has_the_rest_first(pane, nesting)) end += sprintf(end, "/%d", pane);
    end += sprintf(end, axes == BOTH_AXES && pane % 2 == 0 ? "/v1,1" : "/h1,1");
  }
  end += sprintf(end, ":0");
  for (int pane = 1; pane < panes; pane++) {
    if (opening == ALL_OPEN || pane == panes - 1) end += sprintf(end, ",%d", pane);
  }
  end += sprintf(end, "::");
  end += sprintf(end, ":%08x.", crc32(text, (size_t)(end - text)));
  return (size_t)(end - text);
}

// Drags the divider that's nearest to pane 0, which pushes those around it.
static void drag_the_deepest_divider(dock_Layout *layout, const dock_Frame *frame) {
  size_t at = 0;
  while (frame->groups.data[at].front != 0) at++;
  int64_t divider = frame->dividers.data[at < frame->dividers.size ? at : at - 1].id;
  EXPECT_OK(dock_Layout_drag(layout, divider, INT64_MAX));
  EXPECT_OK(dock_Layout_drag(layout, divider, INT64_MIN));
}

static void *make_every_call(void *unused) {
  dock_Layout layout = new_layout(dock_max_pixels, dock_max_pixels);
  for (int pane = 0; pane < panes; pane++) EXPECT_OK(dock_Layout_add(&layout, pane, 1, 1));
  dock_SavedPaneListOrProblem listed = dock_saved_panes(deep_save);
  EXPECT(listed.kind == dock_SavedPaneListOrProblem_ok && listed.ok.size == (size_t)panes);
  dock_drop_SavedPaneList(&listed.ok);

  dock_Drop drops[] = {
    {.kind = dock_Drop_edge, .edge = dock_Side_top},
    {.kind = dock_Drop_beside, .beside = {.pane = 0, .side = dock_Side_left}},
    {.kind = dock_Drop_into, .into = 0},
    {.kind = dock_Drop_before, .before = 0},
  };
  for (size_t at = 0; at < sizeof drops / sizeof *drops; at++) {
    for (int pane = 0; pane < panes; pane += panes - 1) {  // The deepest and the shallowest.
      EXPECT_OK(dock_Layout_load(&layout, deep_save));
      dock_PreviewOrProblem preview = dock_Layout_preview(&layout, pane, &drops[at]);
      EXPECT(preview.kind == dock_PreviewOrProblem_ok);
      dock_drop_Preview(&preview.ok);
      EXPECT_OK(dock_Layout_dock(&layout, pane, &drops[at]));
    }
  }

  EXPECT_OK(dock_Layout_load(&layout, deep_save));
  dock_Frame frame = dock_Layout_frame(&layout);
  EXPECT(frame.groups.size == open_panes);
  drag_the_deepest_divider(&layout, &frame);
  dock_drop_Frame(&frame);
  dock_Text save = dock_Layout_save(&layout);
  EXPECT_OK(dock_Layout_load(&layout, (dock_Bytes){(const uint8_t *)save.data, save.size}));
  dock_drop_Text(&save);
  EXPECT_OK(dock_Layout_close(&layout, 0));
  EXPECT_OK(dock_Layout_resize(&layout, 804, 604));
  EXPECT_OK(dock_Layout_set_minimum(&layout, 0, 2, 2));
  EXPECT_OK(dock_Layout_reopen(&layout, 0));
  EXPECT_OK(dock_Layout_select(&layout, 0));
  EXPECT_OK(dock_Layout_maximize(&layout, 0));
  EXPECT(dock_Layout_maximized_pane(&layout).is_some && dock_Layout_is_open(&layout, 0));
  dock_Layout_restore(&layout);
  EXPECT_OK(dock_Layout_remove(&layout, 0));
  EXPECT_OK(dock_Layout_add(&layout, 0, 1, 1));
  EXPECT_OK(dock_Layout_reopen(&layout, 0));
  dock_drop_Layout(&layout);
  return unused;
}

// The arguments are how many panes have a place, and the stack's size in KiB.
int main(int argc, char **argv) {
  EXPECT(argc == 3 && atoi(argv[1]) >= 2 && atoi(argv[2]) > 0);
  panes = atoi(argv[1]);
  size_t stack_bytes = (size_t)atoi(argv[2]) * 1024;
  char *text = malloc((size_t)panes * 32 + 64);
  EXPECT(text != NULL);

  for (Nesting nesting = 0; nesting < NESTINGS; nesting++) {
    for (Axes axes = 0; axes < AXES; axes++) {
      for (Opening opening = 0; opening < OPENINGS; opening++) {
        deep_save = (dock_Bytes){(const uint8_t *)text, write_save(text, nesting, axes, opening)};
        open_panes = opening == ALL_OPEN ? panes : 2;
        run_in_stack(stack_bytes, make_every_call, NULL);
        run_on_coroutine(stack_bytes, make_every_call, NULL);
      }
    }
  }
  free(text);
}
