// Tests that every call fits in a stack, on a thread and on a coroutine, if a given number of panes
// have a place. They're nested as deep as they can be, in each way, and are open or closed.
#include "deep_save.h"

// Drags the divider that's nearest to pane 0, which pushes those around it.
static void drag_the_deepest_divider(dock_Layout *layout, const dock_Frame *frame) {
  size_t at = 0;
  while (frame->groups.data[at].front != 0) at++;
  int64_t divider = frame->dividers.data[at < frame->dividers.size ? at : at - 1].id;
  EXPECT_OK(dock_Layout_drag(layout, divider, INT64_MAX));
  EXPECT_OK(dock_Layout_drag(layout, divider, INT64_MIN));
}

static void *make_every_call(void *argument) {
  const DeepSave *deep = argument;
  const int panes = deep->panes;
  dock_Bytes deep_save = write_save(*deep);
  dock_Layout layout = new_layout(dock_max_pixels, dock_max_pixels);
  for (int pane = 0; pane < panes; pane++) EXPECT_OK(dock_Layout_add(&layout, pane, 1, 1));
  dock_SavedPaneListOrProblem listed = dock_saved_panes(deep_save);
  EXPECT(listed.kind == dock_SavedPaneListOrProblem_ok && listed.ok.size == (size_t)panes);
  dock_drop_SavedPaneList(&listed.ok);

  dock_Drop drops[] = {
    {.kind = dock_Drop_edge, .edge = dock_Side_top},
    {.kind = dock_Drop_beside, .beside = {.pane = 0, .side = dock_Side_left}},
    {.kind = dock_Drop_into, .into = 0},
    {.kind = dock_Drop_before, .before = 0},
  };
  for (size_t at = 0; at < sizeof drops / sizeof *drops; at++) {
    for (int pane = 0; pane < panes; pane += panes - 1) {  // The deepest and the shallowest.
      EXPECT_OK(dock_Layout_load(&layout, deep_save));
      dock_PreviewOrProblem preview = dock_Layout_preview(&layout, pane, &drops[at]);
      EXPECT(preview.kind == dock_PreviewOrProblem_ok);
      dock_drop_Preview(&preview.ok);
      EXPECT_OK(dock_Layout_dock(&layout, pane, &drops[at]));
    }
  }

  EXPECT_OK(dock_Layout_load(&layout, deep_save));
  dock_Frame frame = dock_Layout_frame(&layout);
  EXPECT(frame.groups.size == (size_t)(deep->has_only_the_ends_open ? 2 : panes));
  drag_the_deepest_divider(&layout, &frame);
  dock_drop_Frame(&frame);
  dock_Text save = dock_Layout_save(&layout);
  EXPECT_OK(dock_Layout_load(&layout, (dock_Bytes){(const uint8_t *)save.data, save.size}));
  dock_drop_Text(&save);
  EXPECT_OK(dock_Layout_close(&layout, 0));
  EXPECT_OK(dock_Layout_resize(&layout, 804, 604));
  EXPECT_OK(dock_Layout_set_minimum(&layout, 0, 2, 2));
  EXPECT_OK(dock_Layout_reopen(&layout, 0));
  EXPECT_OK(dock_Layout_select(&layout, 0));
  EXPECT_OK(dock_Layout_maximize(&layout, 0));
  EXPECT(dock_Layout_maximized_pane(&layout).is_some && dock_Layout_is_open(&layout, 0));
  dock_Layout_restore(&layout);
  EXPECT_OK(dock_Layout_remove(&layout, 0));
  EXPECT_OK(dock_Layout_add(&layout, 0, 1, 1));
  EXPECT_OK(dock_Layout_reopen(&layout, 0));
  dock_drop_Layout(&layout);
  free((void *)deep_save.data);
  return NULL;
}

// The arguments are how many panes have a place, and the stack's size in KiB.
int main(int argc, char **argv) {
  EXPECT(argc == 3 && atoi(argv[1]) >= 2 && atoi(argv[2]) > 0);
  size_t stack_bytes = (size_t)atoi(argv[2]) * 1024;

  for (Shape shape = REST_FIRST; shape <= EACH_IN_TURN; shape++) {
    for (int has_both_axes = 0; has_both_axes <= 1; has_both_axes++) {
      for (int has_only_the_ends_open = 0; has_only_the_ends_open <= 1; has_only_the_ends_open++) {
        DeepSave deep = {atoi(argv[1]), shape, has_both_axes, has_only_the_ends_open};
        run_in_stack(stack_bytes, make_every_call, &deep);
        run_on_coroutine(stack_bytes, make_every_call, &deep);
      }
    }
  }
}
