// Tests that no save is too deep or too large for a small stack, and that bad bytes abort nothing.
#include <string.h>
#include "deep_save.h"

enum { SMALL_STACK = 256 * 1024, LARGE_STACK = 8 * 1024 * 1024 };

// A save of the open panes 0 to `panes - 1`, side by side.
typedef struct {
  dock_Bytes bytes;
  int panes;
  // If the first and the last are the only ones in a window of 804, this one is on the left, and
  // is this wide.
  int left, width;
} Row;

static void *list_and_load_the_ends(void *argument) {
  const Row *row = argument;
  dock_SavedPaneListOrProblem listed = dock_saved_panes(row->bytes);
  EXPECT(listed.kind == dock_SavedPaneListOrProblem_ok && listed.ok.size == (size_t)row->panes);
  for (int at = 0; at < row->panes; at++) {
    EXPECT(listed.ok.data[at].id == at && listed.ok.data[at].is_open);
  }
  dock_drop_SavedPaneList(&listed.ok);

  dock_Layout layout = new_layout(804, 604);
  int last = row->panes - 1;
  EXPECT_OK(dock_Layout_add(&layout, 0, 100, 100));
  EXPECT_OK(dock_Layout_add(&layout, last, 100, 100));
  EXPECT_OK(dock_Layout_load(&layout, row->bytes));
  dock_Frame frame = dock_Layout_frame(&layout);
  EXPECT(frame.groups.size == 2);
  dock_Group left = frame.groups.data[0], right = frame.groups.data[1];
  EXPECT(left.front == row->left && is_rect(left.rect, 0, 0, row->width, 604));
  EXPECT(right.front == last - row->left);
  EXPECT(is_rect(right.rect, row->width + 4, 0, 800 - row->width, 604));
  dock_drop_Frame(&frame);
  dock_drop_Layout(&layout);
  return NULL;
}

static void *save_2000_panes(void *save) {
  dock_Layout layout = new_row(NULL, 2000);
  *(dock_Text *)save = dock_Layout_save(&layout);
  dock_drop_Layout(&layout);
  return NULL;
}

static void test_a_save_from_a_large_stack_loads_in_a_small_one(void) {
  dock_Text save;
  run_in_stack(LARGE_STACK, save_2000_panes, &save);
  Row row = {{(const uint8_t *)save.data, save.size}, 2000, .left = 0, .width = 600};
  run_in_stack(SMALL_STACK, list_and_load_the_ends, &row);
  dock_drop_Text(&save);
}

static void test_a_huge_save_loads_in_a_small_stack(int panes, Shape shape) {
  dock_Bytes save = write_save((DeepSave){.panes = panes, .shape = shape});
  Row row = {save, panes, .left = shape == REST_FIRST ? 0 : panes - 1, .width = 300};
  run_in_stack(SMALL_STACK, list_and_load_the_ends, &row);
  free((void *)save.data);
}

static void expect_refusal(dock_Layout *layout, const void *data, size_t size, dock_Problem problem) {
  dock_Bytes bytes = {data, size};
  EXPECT(is_refused(dock_Layout_load(layout, bytes), problem));
  dock_SavedPaneListOrProblem listed = dock_saved_panes(bytes);
  EXPECT(listed.kind == dock_SavedPaneListOrProblem_failed && listed.failed == problem);
}

static void test_bytes_that_are_not_text_are_refused_and_do_not_abort(void) {
  char save[] = "dock:1:1/2/h3,1:2::1:3dfbc5ad.", later[] = "dock:3:anything:abb416cb.";
  dock_Layout layout = new_layout(804, 604);
  EXPECT_OK(dock_Layout_load(&layout, (dock_Bytes){(const uint8_t *)save, strlen(save)}));
  expect_refusal(&layout, later, strlen(later), dock_Problem_later_version);
  expect_refusal(&layout, NULL, 0, dock_Problem_damaged_save);
  expect_refusal(&layout, save, sizeof save, dock_Problem_damaged_save);  // With its zero byte.
  save[7] = (char)0xff;
  expect_refusal(&layout, save, strlen(save), dock_Problem_damaged_save);
  dock_drop_Layout(&layout);
}

// The argument is how many panes the huge saves have.
int main(int argc, char **argv) {
  EXPECT(argc == 2 && atoi(argv[1]) >= 2);
  test_bytes_that_are_not_text_are_refused_and_do_not_abort();
  test_a_save_from_a_large_stack_loads_in_a_small_one();
  test_a_huge_save_loads_in_a_small_stack(atoi(argv[1]), REST_FIRST);
  test_a_huge_save_loads_in_a_small_stack(atoi(argv[1]), REST_SECOND);
  test_a_huge_save_loads_in_a_small_stack(atoi(argv[1]), ONE_LARGE_GROUP);
}
