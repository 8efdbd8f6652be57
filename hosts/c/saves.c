// Tests that no save is too deep or too large for a small stack, and that bad bytes abort nothing.
#include <string.h>
#include "testing.h"

enum { SMALL_STACK = 256 * 1024, LARGE_STACK = 8 * 1024 * 1024 };

// A save of the open panes 1 to `panes`, in which the last is to the left of the first.
typedef struct {
  dock_Bytes bytes;
  int panes;
  // The last pane's width in a window of 804, if those two are the only ones.
  int width;
} Row;

static void *list_and_load_the_ends(void *argument) {
  const Row *row = argument;
  dock_SavedPaneListOrProblem listed = dock_saved_panes(row->bytes);
  EXPECT(listed.kind == dock_SavedPaneListOrProblem_ok && listed.ok.size == (size_t)row->panes);
  for (int at = 0; at < row->panes; at++) {
    EXPECT(listed.ok.data[at].id == at + 1 && listed.ok.data[at].is_open);
  }
  dock_drop_SavedPaneList(&listed.ok);

  dock_Layout layout = new_layout(804, 604);
  EXPECT_OK(dock_Layout_add(&layout, 1, 100, 100));
  EXPECT_OK(dock_Layout_add(&layout, row->panes, 100, 100));
  EXPECT_OK(dock_Layout_load(&layout, row->bytes));
  dock_Frame frame = dock_Layout_frame(&layout);
  EXPECT(frame.groups.size == 2);
  dock_Group left = frame.groups.data[0], right = frame.groups.data[1];
  EXPECT(left.front == row->panes && is_rect(left.rect, 0, 0, row->width, 604));
  EXPECT(right.front == 1 && is_rect(right.rect, row->width + 4, 0, 800 - row->width, 604));
  dock_drop_Frame(&frame);
  dock_drop_Layout(&layout);
  return NULL;
}

static void *save_2000_panes(void *save) {
  dock_Layout layout = new_layout(804, 604);
  dock_Drop left = {.kind = dock_Drop_edge, .edge = dock_Side_left};
  for (int pane = 1; pane <= 2000; pane++) {
    EXPECT_OK(dock_Layout_add(&layout, pane, 100, 100));
    EXPECT_OK(dock_Layout_dock(&layout, pane, &left));
  }
  *(dock_Text *)save = dock_Layout_save(&layout);
  dock_drop_Layout(&layout);
  return NULL;
}

static void test_a_save_from_a_large_stack_loads_in_a_small_one(void) {
  dock_Text save;
  run_in_stack(LARGE_STACK, save_2000_panes, &save);
  Row row = {{(const uint8_t *)save.data, save.size}, 2000, 200};
  run_in_stack(SMALL_STACK, list_and_load_the_ends, &row);
  dock_drop_Text(&save);
}

typedef enum { NESTED_ON_THE_LEFT, NESTED_ON_THE_RIGHT, ONE_LARGE_GROUP } Shape;

// No layout could be this deep, so the save is written by hand, from the format in README.md.
static void test_a_huge_save_loads_in_a_small_stack(int panes, Shape shape) {
  char *text = malloc((size_t)panes * 48 + 64), *end = text;
  EXPECT(text != NULL);
  end += sprintf(end, "dock:1:%d", panes);
  for (int pane = panes - 1; pane >= 1; pane--) {
    end += sprintf(end, shape == ONE_LARGE_GROUP && pane > 1 ? ",%d" : "/%d", pane);
    if (shape == NESTED_ON_THE_LEFT) end += sprintf(end, "/h3,5");
  }
  int splits = shape == NESTED_ON_THE_RIGHT ? panes - 1 : shape == ONE_LARGE_GROUP ? 1 : 0;
  for (int split = 0; split < splits; split++) end += sprintf(end, "/h3,5");
  for (int field = 0; field < 2; field++) {  // Every pane is open, and has been selected.
    for (int pane = 1; pane <= panes; pane++) end += sprintf(end, pane == 1 ? ":%d" : ",%d", pane);
  }
  *end++ = ':';
  end += sprintf(end, ":%08x.", crc32(text, (size_t)(end - text)));

  Row row = {{(const uint8_t *)text, (size_t)(end - text)}, panes, 300};
  run_in_stack(SMALL_STACK, list_and_load_the_ends, &row);
  free(text);
}

static void expect_refusal(dock_Layout *layout, const void *data, size_t size, dock_Problem problem) {
  dock_Bytes bytes = {data, size};
  EXPECT(is_refused(dock_Layout_load(layout, bytes), problem));
  dock_SavedPaneListOrProblem listed = dock_saved_panes(bytes);
  EXPECT(listed.kind == dock_SavedPaneListOrProblem_failed && listed.failed == problem);
}

static void test_bytes_that_are_not_text_are_refused_and_do_not_abort(void) {
  char save[] = "dock:1:1/2/h3,1:2::1:3dfbc5ad.", later[] = "dock:3:anything:abb416cb.";
  dock_Layout layout = new_layout(804, 604);
  EXPECT_OK(dock_Layout_load(&layout, (dock_Bytes){(const uint8_t *)save, strlen(save)}));
  expect_refusal(&layout, later, strlen(later), dock_Problem_later_version);
  expect_refusal(&layout, NULL, 0, dock_Problem_damaged_save);
  expect_refusal(&layout, save, sizeof save, dock_Problem_damaged_save);  // With its zero byte.
  save[7] = (char)0xff;
  expect_refusal(&layout, save, strlen(save), dock_Problem_damaged_save);
  dock_drop_Layout(&layout);
}

// The argument is how many panes the huge saves have.
int main(int argc, char **argv) {
  EXPECT(argc == 2 && atoi(argv[1]) >= 2);
  test_bytes_that_are_not_text_are_refused_and_do_not_abort();
  test_a_save_from_a_large_stack_loads_in_a_small_one();
  test_a_huge_save_loads_in_a_small_stack(atoi(argv[1]), NESTED_ON_THE_LEFT);
  test_a_huge_save_loads_in_a_small_stack(atoi(argv[1]), NESTED_ON_THE_RIGHT);
  test_a_huge_save_loads_in_a_small_stack(atoi(argv[1]), ONE_LARGE_GROUP);
}
