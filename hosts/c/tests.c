// Tests the built library through its C header.
#include "testing.h"

static dock_Drop beside(int64_t pane, dock_Side side) {
  return (dock_Drop){.kind = dock_Drop_beside, .beside = {.pane = pane, .side = side}};
}

// Pane 1 is on the left, and tabs 2 and 3 are on the right.
static dock_Layout workbench(void) {
  dock_Layout layout = new_layout(404, 200);
  dock_Drop drops[] = {
    {.kind = dock_Drop_edge, .edge = dock_Side_left},
    beside(1, dock_Side_right),
    {.kind = dock_Drop_into, .into = 2},
  };
  for (int pane = 1; pane <= 3; pane++) {
    EXPECT_OK(dock_Layout_add(&layout, pane, 50, 20));
    EXPECT_OK(dock_Layout_dock(&layout, pane, &drops[pane - 1]));
  }
  return layout;
}

static void test_a_frame_has_groups_and_dividers(void) {
  dock_Layout layout = workbench();
  dock_Frame frame = dock_Layout_frame(&layout);
  dock_drop_Layout(&layout);  // A frame owns its lists, so it outlives the layout.

  EXPECT(frame.groups.size == 2 && frame.dividers.size == 1);
  EXPECT(is_rect(frame.groups.data[0].rect, 0, 0, 200, 200));
  EXPECT(is_rect(frame.dividers.data[0].rect, 200, 0, 4, 200));
  EXPECT(frame.dividers.data[0].axis == dock_Axis_horizontal);

  dock_Group right = frame.groups.data[1];
  EXPECT(is_rect(right.rect, 204, 0, 200, 200));
  EXPECT(right.tabs.size == 2 && right.tabs.data[0] == 2 && right.front == 3);
  EXPECT(frame.minimum.width == 104 && frame.minimum.height == 20);
  dock_drop_Frame(&frame);
}

static void test_a_bad_request_is_refused_and_does_not_abort(void) {
  EXPECT(dock_Layout_new(-1, 10, 4).kind == dock_LayoutOrProblem_failed);

  dock_Layout layout = workbench();
  dock_Drop nowhere = beside(INT64_MIN, dock_Side_top);
  EXPECT(is_refused(dock_Layout_resize(&layout, INT64_MAX, 10), dock_Problem_bad_size));
  EXPECT(is_refused(dock_Layout_add(&layout, 1, 0, 0), dock_Problem_duplicate_pane));
  EXPECT(is_refused(dock_Layout_dock(&layout, 1, &nowhere), dock_Problem_unknown_pane));
  dock_drop_Layout(&layout);
}

static bool is_same_rect(dock_Rect a, dock_Rect b) { return is_rect(a, b.x, b.y, b.width, b.height); }

static void test_a_drag_is_undone_by_neither_closing_nor_maximizing(void) {
  dock_Layout layout = workbench();
  dock_Frame frame = dock_Layout_frame(&layout);
  int64_t divider = frame.dividers.data[0].id;
  dock_drop_Frame(&frame);

  EXPECT_OK(dock_Layout_drag(&layout, divider, INT64_MIN));
  EXPECT_OK(dock_Layout_maximize(&layout, 1));
  EXPECT_OK(dock_Layout_close(&layout, 1));
  EXPECT(!dock_Layout_maximized_pane(&layout).is_some);
  EXPECT(is_refused(dock_Layout_drag(&layout, divider, 300), dock_Problem_unknown_divider));
  EXPECT_OK(dock_Layout_reopen(&layout, 1));
  EXPECT(dock_Layout_maximized_pane(&layout).value == 1);
  dock_Layout_restore(&layout);

  frame = dock_Layout_frame(&layout);
  EXPECT(frame.groups.size == 2 && is_rect(frame.groups.data[0].rect, 0, 0, 50, 200));
  dock_drop_Frame(&frame);
  dock_drop_Layout(&layout);
}

// Each pane is docked beside the last, so the tree is as deep as it can be.
static void test_a_row_of_many_panes_in_the_largest_window(int count) {
  const int64_t side = dock_max_pixels, minimum = 1000;
  dock_Layout layout = new_layout(side, side);
  for (int pane = 0; pane < count; pane++) {
    dock_Drop drop = beside(pane - 1, dock_Side_right);
    EXPECT_OK(dock_Layout_add(&layout, pane, minimum, side));
    EXPECT_OK(pane == 0 ? dock_Layout_reopen(&layout, pane) : dock_Layout_dock(&layout, pane, &drop));
  }

  // The innermost divider pushes all of the others to the left.
  dock_Frame frame = dock_Layout_frame(&layout);
  EXPECT_OK(dock_Layout_drag(&layout, frame.dividers.data[count - 2].id, 0));
  dock_drop_Frame(&frame);
  frame = dock_Layout_frame(&layout);
  for (int pane = 0; pane < count; pane++) {
    int64_t x = pane * (minimum + 4), width = pane < count - 1 ? minimum : side - x;
    EXPECT(is_rect(frame.groups.data[pane].rect, x, 0, width, side));
  }
  dock_drop_Frame(&frame);

  dock_Drop drop = beside(count - 1, dock_Side_bottom);
  dock_PreviewOrProblem preview = dock_Layout_preview(&layout, 0, &drop);
  EXPECT(preview.kind == dock_PreviewOrProblem_ok && !preview.ok.fits);
  EXPECT_OK(dock_Layout_dock(&layout, 0, &drop));
  frame = dock_Layout_frame(&layout);
  EXPECT(is_same_rect(frame.groups.data[count - 1].rect, preview.ok.rect));
  dock_drop_Frame(&frame);
  dock_drop_Preview(&preview.ok);

  EXPECT_OK(dock_Layout_remove(&layout, count - 1));
  dock_drop_Layout(&layout);
}

// All are added at startup and opened in the opposite order, each outside all of the others.
static void test_many_panes_each_first_open_at_the_right_edge(int count) {
  const int64_t side = dock_max_pixels, room = side - 4, quarter = room - room * 3 / 4;
  dock_Layout layout = new_layout(side, side);
  for (int pane = 0; pane < count; pane++) EXPECT_OK(dock_Layout_add(&layout, pane, 1000, side));
  for (int pane = count - 1; pane >= 0; pane--) EXPECT_OK(dock_Layout_reopen(&layout, pane));

  dock_Frame frame = dock_Layout_frame(&layout);
  EXPECT(frame.groups.size == (size_t)count);
  for (int at = 0; at < count; at++) EXPECT(frame.groups.data[at].front == count - 1 - at);
  EXPECT(is_rect(frame.groups.data[count - 1].rect, side - quarter, 0, quarter, side));
  dock_drop_Frame(&frame);
  dock_drop_Layout(&layout);
}

// Pane 0 is in the most deeply nested group, and pane `count` is a closed tab there.
static void test_a_lone_tab_that_is_dropped_beside_itself_stays_in_its_group(int count) {
  dock_Layout layout = new_row(NULL, count);
  EXPECT_OK(dock_Layout_add(&layout, count, 10, 10));
  dock_Drop into = {.kind = dock_Drop_into, .into = 0}, itself = beside(0, dock_Side_right);
  EXPECT_OK(dock_Layout_dock(&layout, count, &into));
  EXPECT_OK(dock_Layout_close(&layout, count));

  EXPECT_OK(dock_Layout_dock(&layout, 0, &itself));
  EXPECT_OK(dock_Layout_reopen(&layout, count));
  dock_Frame frame = dock_Layout_frame(&layout);
  EXPECT(frame.groups.size == (size_t)count);
  dock_Group group = frame.groups.data[0];
  EXPECT(group.tabs.size == 2 && group.tabs.data[1] == count && group.front == count);
  dock_drop_Frame(&frame);
  dock_drop_Layout(&layout);
}

static void test_a_deep_layout_is_saved_and_loaded(int count) {
  dock_Layout layout = new_row(NULL, count);
  dock_Frame before = dock_Layout_frame(&layout);
  dock_Text save = dock_Layout_save(&layout);
  EXPECT_OK(dock_Layout_load(&layout, (dock_Bytes){(const uint8_t *)save.data, save.size}));

  dock_Frame after = dock_Layout_frame(&layout);
  EXPECT(after.groups.size == (size_t)count);
  for (int at = 0; at < count; at++) {
    EXPECT(is_same_rect(after.groups.data[at].rect, before.groups.data[at].rect));
  }
  dock_drop_Frame(&after);
  dock_drop_Text(&save);
  dock_drop_Frame(&before);
  dock_drop_Layout(&layout);
}

static void *test_deep_layouts(void *count) {
  test_a_row_of_many_panes_in_the_largest_window(*(int *)count);
  test_many_panes_each_first_open_at_the_right_edge(*(int *)count);
  test_a_lone_tab_that_is_dropped_beside_itself_stays_in_its_group(*(int *)count);
  test_a_deep_layout_is_saved_and_loaded(*(int *)count);
  return NULL;
}

// The arguments are how many panes the deep layouts have, and their stack's size in KiB.
int main(int argc, char **argv) {
  EXPECT(argc == 3 && atoi(argv[1]) >= 3 && atoi(argv[2]) > 0);
  test_a_frame_has_groups_and_dividers();
  test_a_bad_request_is_refused_and_does_not_abort();
  test_a_drag_is_undone_by_neither_closing_nor_maximizing();
  int count = atoi(argv[1]);
  run_in_stack((size_t)atoi(argv[2]) * 1024, test_deep_layouts, &count);
}
