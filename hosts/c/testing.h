// What the tests in C have in common.
#include <pthread.h>
#include <stdio.h>
#include <stdlib.h>
#include <sys/mman.h>
#include <ucontext.h>
#include "dock.h"

#define EXPECT(condition)                                             \
  do {                                                                \
    if (!(condition)) {                                               \
      fprintf(stderr, "%s:%d: %s\n", __FILE__, __LINE__, #condition); \
      exit(1);                                                        \
    }                                                                 \
  } while (0)

#define EXPECT_OK(call) EXPECT((call).kind == dock_NothingOrProblem_ok)
#define EXPECT_RETURNS(heap, call) EXPECT(dock_TRY(heap, call) == dock_RETURNED)

static inline bool is_refused(dock_NothingOrProblem outcome, dock_Problem problem) {
  return outcome.kind == dock_NothingOrProblem_failed && outcome.failed == problem;
}

static inline bool is_rect(dock_Rect rect, int64_t x, int64_t y, int64_t width, int64_t height) {
  return rect.x == x && rect.y == y && rect.width == width && rect.height == height;
}

static inline dock_Layout new_layout(int64_t width, int64_t height) {
  dock_LayoutOrProblem made = dock_Layout_new(width, height, 4);
  EXPECT(made.kind == dock_LayoutOrProblem_ok);
  return made.ok;
}

// Panes 0 to `panes - 1` are side by side. Each opens outside all of the others, so the splits are
// nested as deep as they can be, and pane 0 is the deepest. `heap` may be NULL.
static inline dock_Layout new_row(dock_Heap *heap, int panes) {
  dock_LayoutOrProblem made;
  dock_NothingOrProblem outcome;
  EXPECT_RETURNS(heap, made = dock_Layout_new(dock_max_pixels, 100, 4));
  EXPECT(made.kind == dock_LayoutOrProblem_ok);
  for (volatile int pane = 0; pane < panes; pane++) {  // dock_TRY is built on setjmp.
    EXPECT_RETURNS(heap, outcome = dock_Layout_add(&made.ok, pane, 10, 10));
    EXPECT_OK(outcome);
    EXPECT_RETURNS(heap, outcome = dock_Layout_reopen(&made.ok, pane));
    EXPECT_OK(outcome);
  }
  return made.ok;
}

// Calls `run` on a thread that has this much stack, and waits for it.
static inline void run_in_stack(size_t stack_bytes, void *(*run)(void *), void *argument) {
  pthread_attr_t attributes;
  pthread_t thread;
  EXPECT(pthread_attr_init(&attributes) == 0);
  EXPECT(pthread_attr_setstacksize(&attributes, stack_bytes) == 0);
  EXPECT(pthread_create(&thread, &attributes, run, argument) == 0);
  EXPECT(pthread_join(thread, NULL) == 0);
  pthread_attr_destroy(&attributes);
}

// makecontext can't pass a pointer, so a coroutine finds its work here.
static struct {
  void *(*run)(void *);
  void *argument;
} coroutine_work;

static inline void do_coroutine_work(void) { coroutine_work.run(coroutine_work.argument); }

// Calls `run` on a coroutine that has this much stack. Touching the memory on either side of that
// stack kills the process. Each fence is wider than any one frame, so no call can step over it.
static inline void run_on_coroutine(size_t stack_bytes, void *(*run)(void *), void *argument) {
  const size_t fence = 1024 * 1024, size = fence + stack_bytes + fence;
  char *memory = mmap(NULL, size, PROT_NONE, MAP_PRIVATE | MAP_ANONYMOUS, -1, 0);
  EXPECT(memory != MAP_FAILED);
  EXPECT(mprotect(memory + fence, stack_bytes, PROT_READ | PROT_WRITE) == 0);

  ucontext_t caller, coroutine;
  EXPECT(getcontext(&coroutine) == 0);
  coroutine.uc_stack = (stack_t){.ss_sp = memory + fence, .ss_size = stack_bytes};
  coroutine.uc_link = &caller;
  coroutine_work.run = run;
  coroutine_work.argument = argument;
  makecontext(&coroutine, do_coroutine_work, 0);
  EXPECT(swapcontext(&caller, &coroutine) == 0);
  EXPECT(munmap(memory, size) == 0);
}
