// What the tests in C have in common.
#include <pthread.h>
#include <stdio.h>
#include <stdlib.h>
#include "dock.h"

#define EXPECT(condition)                                             \
  do {                                                                \
    if (!(condition)) {                                               \
      fprintf(stderr, "%s:%d: %s\n", __FILE__, __LINE__, #condition); \
      exit(1);                                                        \
    }                                                                 \
  } while (0)

#define EXPECT_OK(call) EXPECT((call).kind == dock_NothingOrProblem_ok)

// Calls `run` on a thread that has this much stack, and waits for it.
static void run_in_stack(size_t stack_bytes, void *(*run)(void *), void *argument) {
  pthread_attr_t attributes;
  pthread_t thread;
  EXPECT(pthread_attr_init(&attributes) == 0);
  EXPECT(pthread_attr_setstacksize(&attributes, stack_bytes) == 0);
  EXPECT(pthread_create(&thread, &attributes, run, argument) == 0);
  EXPECT(pthread_join(thread, NULL) == 0);
  pthread_attr_destroy(&attributes);
}
