// Tests the built library through its C header.
#include <stdio.h>
#include <stdlib.h>
#include "dock.h"

#define EXPECT(condition)                                             \
  do {                                                                \
    if (!(condition)) {                                               \
      fprintf(stderr, "%s:%d: %s\n", __FILE__, __LINE__, #condition); \
      exit(1);                                                        \
    }                                                                 \
  } while (0)

#define EXPECT_OK(call) EXPECT((call).kind == dock_NothingOrProblem_ok)

static bool is_refused(dock_NothingOrProblem outcome, dock_Problem problem) {
  return outcome.kind == dock_NothingOrProblem_failed && outcome.failed == problem;
}

static bool is_rect(dock_Rect rect, int64_t x, int64_t y, int64_t width, int64_t height) {
  return rect.x == x && rect.y == y && rect.width == width && rect.height == height;
}

static dock_Layout new_layout(int64_t width, int64_t height) {
  dock_LayoutOrProblem made = dock_Layout_new(width, height, 4);
  EXPECT(made.kind == dock_LayoutOrProblem_ok);
  return made.ok;
}

static dock_Drop beside(int64_t pane, dock_Side side) {
  return (dock_Drop){.kind = dock_Drop_beside, .beside = {.pane = pane, .side = side}};
}

// Pane 1 is on the left, and tabs 2 and 3 are on the right.
static dock_Layout workbench(void) {
  dock_Layout layout = new_layout(404, 200);
  dock_Drop drops[] = {
    {.kind = dock_Drop_edge, .edge = dock_Side_left},
    beside(1, dock_Side_right),
    {.kind = dock_Drop_into, .into = 2},
  };
  for (int pane = 1; pane <= 3; pane++) {
    EXPECT_OK(dock_Layout_add(&layout, pane, 50, 20));
    EXPECT_OK(dock_Layout_dock(&layout, pane, &drops[pane - 1]));
  }
  return layout;
}

static void test_a_frame_has_groups_and_dividers(void) {
  dock_Layout layout = workbench();
  dock_Frame frame = dock_Layout_frame(&layout);
  dock_drop_Layout(&layout);  // A frame owns its lists, so it outlives the layout.

  EXPECT(frame.groups.size == 2 && frame.dividers.size == 1);
  EXPECT(is_rect(frame.groups.data[0].rect, 0, 0, 200, 200));
  EXPECT(is_rect(frame.dividers.data[0].rect, 200, 0, 4, 200));
  EXPECT(frame.dividers.data[0].axis == dock_Axis_horizontal);

  dock_Group right = frame.groups.data[1];
  EXPECT(is_rect(right.rect, 204, 0, 200, 200));
  EXPECT(right.tabs.size == 2 && right.tabs.data[0] == 2 && right.front == 3);
  EXPECT(frame.minimum.width == 104 && frame.minimum.height == 20);
  dock_drop_Frame(&frame);
}

static void test_a_bad_request_is_refused_and_does_not_abort(void) {
  EXPECT(dock_Layout_new(-1, 10, 4).kind == dock_LayoutOrProblem_failed);

  dock_Layout layout = workbench();
  dock_Drop nowhere = beside(INT64_MIN, dock_Side_top);
  EXPECT(is_refused(dock_Layout_resize(&layout, INT64_MAX, 10), dock_Problem_bad_size));
  EXPECT(is_refused(dock_Layout_add(&layout, 1, 0, 0), dock_Problem_duplicate_pane));
  EXPECT(is_refused(dock_Layout_dock(&layout, 1, &nowhere), dock_Problem_unknown_pane));
  dock_drop_Layout(&layout);
}

int main(void) {
  test_a_frame_has_groups_and_dividers();
  test_a_bad_request_is_refused_and_does_not_abort();
}
