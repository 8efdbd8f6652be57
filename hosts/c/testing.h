// What the tests in C have in common.
#include <pthread.h>
#include <stdio.h>
#include <stdlib.h>
#include "dock.h"

#define EXPECT(condition)                                             \
  do {                                                                \
    if (!(condition)) {                                               \
      fprintf(stderr, "%s:%d: %s\n", __FILE__, __LINE__, #condition); \
      exit(1);                                                        \
    }                                                                 \
  } while (0)

#define EXPECT_OK(call) EXPECT((call).kind == dock_NothingOrProblem_ok)

static inline bool is_refused(dock_NothingOrProblem outcome, dock_Problem problem) {
  return outcome.kind == dock_NothingOrProblem_failed && outcome.failed == problem;
}

static inline bool is_rect(dock_Rect rect, int64_t x, int64_t y, int64_t width, int64_t height) {
  return rect.x == x && rect.y == y && rect.width == width && rect.height == height;
}

static inline dock_Layout new_layout(int64_t width, int64_t height) {
  dock_LayoutOrProblem made = dock_Layout_new(width, height, 4);
  EXPECT(made.kind == dock_LayoutOrProblem_ok);
  return made.ok;
}

// Calls `run` on a thread that has this much stack, and waits for it.
static void run_in_stack(size_t stack_bytes, void *(*run)(void *), void *argument) {
  pthread_attr_t attributes;
  pthread_t thread;
  EXPECT(pthread_attr_init(&attributes) == 0);
  EXPECT(pthread_attr_setstacksize(&attributes, stack_bytes) == 0);
  EXPECT(pthread_create(&thread, &attributes, run, argument) == 0);
  EXPECT(pthread_join(thread, NULL) == 0);
  pthread_attr_destroy(&attributes);
}
