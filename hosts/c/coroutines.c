// Tests what README.md says about a coroutine's stack, which dock_TRY doesn't guard.
#include <signal.h>
#include <sys/resource.h>
#include <sys/wait.h>
#include <unistd.h>
#include "testing.h"

enum { STACK = 128 * 1024 };

static dock_Layout layout;

static void open_a_row(int panes) {
  layout = new_layout(804, 604);
  for (int pane = 0; pane < panes; pane++) {
    EXPECT_OK(dock_Layout_add(&layout, pane, 1, 1));
    EXPECT_OK(dock_Layout_reopen(&layout, pane));
  }
}

static void use_the_row(void) {
  dock_Frame frame = dock_Layout_frame(&layout);
  EXPECT(frame.groups.size == 51);

  dock_Drop top = {.kind = dock_Drop_edge, .edge = dock_Side_top};
  dock_PreviewOrProblem preview = dock_Layout_preview(&layout, 0, &top);
  EXPECT(preview.kind == dock_PreviewOrProblem_ok);
  EXPECT_OK(dock_Layout_dock(&layout, 0, &top));
  EXPECT_OK(dock_Layout_drag(&layout, frame.dividers.data[1].id, 700));

  dock_Text save = dock_Layout_save(&layout);
  EXPECT_OK(dock_Layout_load(&layout, (dock_Bytes){(const uint8_t *)save.data, save.size}));
  dock_drop_Text(&save);
  dock_drop_Preview(&preview.ok);
  dock_drop_Frame(&frame);
}

static void test_a_row_of_51_panes_fits(void) {
  open_a_row(51);
  run_on_coroutine(STACK, use_the_row);
  dock_drop_Layout(&layout);
}

static void try_frame(void) { (void)dock_TRY(NULL, dock_Layout_frame(&layout)); }

// If this ever fails because the call is stopped, README.md's warning can go.
static void test_a_row_of_1000_panes_overruns_the_stack_even_in_a_try(void) {
  open_a_row(1000);
  pid_t child = fork();
  EXPECT(child >= 0);
  if (child == 0) {
    EXPECT(setrlimit(RLIMIT_CORE, &(struct rlimit){0}) == 0);
    run_on_coroutine(STACK, try_frame);
    _exit(0);
  }

  int ending;
  EXPECT(waitpid(child, &ending, 0) == child);
  EXPECT(WIFSIGNALED(ending) && WTERMSIG(ending) == SIGSEGV);
  dock_drop_Layout(&layout);
}

int main(void) {
  test_a_row_of_51_panes_fits();
  test_a_row_of_1000_panes_overruns_the_stack_even_in_a_try();
}
