// Tests what README.md says about a call that stops, with and without dock_TRY, and about a
// coroutine's stack, which dock_TRY doesn't guard.
#include <signal.h>
#include <string.h>
#include <sys/resource.h>
#include <sys/wait.h>
#include <unistd.h>
#include "testing.h"

// A row of DEEP panes fits in the large stack, but not in the small one. SHALLOW panes fit in both.
enum { SHALLOW = 3, DEEP = 1000, SMALL_STACK = 128 * 1024, LARGE_STACK = 1024 * 1024 };

// A drop that stops in the small stack, if it's made in a row of this many panes.
typedef struct {
  int panes;
  dock_Drop drop;
  dock_TryStatus status;
} Fault;

static const Fault faults[] = {
  {SHALLOW, {.kind = 4}, dock_PANICKED},
  {SHALLOW, {.kind = dock_Drop_edge, .edge = 4}, dock_PANICKED},
  {SHALLOW, {.kind = dock_Drop_beside, .beside = {.pane = 1, .side = 4}}, dock_PANICKED},
  {DEEP, {.kind = dock_Drop_edge, .edge = dock_Side_top}, dock_OUT_OF_STACK},
};

static const dock_Drop valid_drop = {.kind = dock_Drop_into, .into = 1};

// A call for another thread to make. If it has a drop, that's of pane 0.
typedef struct {
  dock_Heap *heap;
  dock_Layout *layout;
  const dock_Drop *drop;
  dock_TryStatus status;
} Call;

static void *plain_dock(void *argument) {
  Call *call = argument;
  (void)dock_Layout_dock(call->layout, 0, call->drop);
  return NULL;
}

static void *plain_preview(void *argument) {
  Call *call = argument;
  (void)dock_Layout_preview(call->layout, 0, call->drop);
  return NULL;
}

static void *try_dock(void *argument) {
  Call *call = argument;
  call->status = dock_TRY(call->heap, dock_Layout_dock(call->layout, 0, call->drop));
  return NULL;
}

static void *try_preview(void *argument) {
  Call *call = argument;
  call->status = dock_TRY(call->heap, dock_Layout_preview(call->layout, 0, call->drop));
  return NULL;
}

static void *try_frame(void *argument) {
  Call *call = argument;
  call->status = dock_TRY(call->heap, dock_Layout_frame(call->layout));
  return NULL;
}

static dock_TryStatus in_small_stack(void *(*run)(void *), dock_Heap *heap, dock_Layout *layout,
                                     const dock_Drop *drop) {
  Call call = {.heap = heap, .layout = layout, .drop = drop};
  run_in_stack(SMALL_STACK, run, &call);
  return call.status;
}

// Returns true in a new process, which is meant to die, and so leaves no core file or message. In
// the caller's, it waits for that one to die of this signal, and then returns false.
static bool fork_to_die_of(int signal) {
  pid_t child = fork();
  EXPECT(child >= 0);
  if (child == 0) {
    EXPECT(setrlimit(RLIMIT_CORE, &(struct rlimit){0}) == 0);
    close(STDERR_FILENO);
    return true;
  }

  int ending;
  EXPECT(waitpid(child, &ending, 0) == child);
  EXPECT(WIFSIGNALED(ending) && WTERMSIG(ending) == signal);
  return false;
}

static void test_it_aborts_outside_a_try(const Fault *fault, void *(*run)(void *)) {
  dock_Layout layout = new_row(NULL, fault->panes);
  if (fork_to_die_of(SIGABRT)) {
    in_small_stack(run, NULL, &layout, &fault->drop);
    _exit(0);
  }
  dock_drop_Layout(&layout);
}

static void test_the_layout_is_lost_with_its_heap(const Fault *fault, void *(*run)(void *)) {
  dock_Heap heap = {0};
  dock_Layout layout = new_row(&heap, fault->panes);
  EXPECT(heap.size > 0);
  EXPECT(in_small_stack(run, &heap, &layout, &fault->drop) == fault->status);
  EXPECT(heap.size == 0);
  EXPECT(dock_TRY(&heap, dock_Layout_restore(&layout)) == dock_HEAP_LOST);

  // The host can start again with a new heap.
  dock_Heap new_heap = {0};
  layout = new_row(&new_heap, SHALLOW);
  EXPECT(in_small_stack(run, &new_heap, &layout, &valid_drop) == dock_RETURNED);
  dock_free_heap(&new_heap);
}

// The first layout leaks, since it may be neither used nor freed.
static void test_the_host_outlives_a_dock_that_has_no_heap(const Fault *fault) {
  dock_Layout lost = new_row(NULL, fault->panes), other = new_row(NULL, SHALLOW);
  EXPECT(in_small_stack(try_dock, NULL, &lost, &fault->drop) == fault->status);
  EXPECT_OK(dock_Layout_dock(&other, 0, &valid_drop));
  dock_drop_Layout(&other);
}

static void test_the_layout_outlives_a_preview(const Fault *fault, dock_Heap *heap,
                                               dock_Heap *preview_heap) {
  dock_Layout layout = new_row(heap, fault->panes);
  dock_Frame before = dock_Layout_frame(&layout);
  EXPECT(in_small_stack(try_preview, preview_heap, &layout, &fault->drop) == fault->status);
  if (preview_heap != NULL) {
    EXPECT(preview_heap->size == 0);
    dock_free_heap(preview_heap);
  }

  // If a preview returns, freeing its heap frees its result, and leaves the layout alone.
  dock_Heap next_heap = {0};
  EXPECT_RETURNS(&next_heap, dock_Layout_preview(&layout, 0, &valid_drop));
  EXPECT(next_heap.size > 0);
  dock_free_heap(&next_heap);
  EXPECT(next_heap.size == 0);

  dock_Frame after = dock_Layout_frame(&layout);
  EXPECT(after.groups.size == (size_t)fault->panes);
  for (size_t at = 0; at < after.groups.size; at++) {
    dock_Group was = before.groups.data[at], is = after.groups.data[at];
    EXPECT(is.front == was.front && memcmp(&is.rect, &was.rect, sizeof is.rect) == 0);
  }
  dock_drop_Frame(&before);
  dock_drop_Frame(&after);

  dock_NothingOrProblem outcome;
  EXPECT_RETURNS(heap, outcome = dock_Layout_dock(&layout, 0, &valid_drop));
  EXPECT_OK(outcome);
  EXPECT_RETURNS(heap, dock_drop_Layout(&layout));
  if (heap != NULL) dock_free_heap(heap);
}

static void test_a_frame_can_run_out_of_stack_too(void) {
  dock_Layout layout = new_row(NULL, DEEP);
  EXPECT(in_small_stack(try_frame, &(dock_Heap){0}, &layout, NULL) == dock_OUT_OF_STACK);
  EXPECT_OK(dock_Layout_dock(&layout, 0, &valid_drop));
  dock_drop_Layout(&layout);
}

// If this ever fails because the call is stopped, README.md's warning can go.
static void test_a_frame_overruns_a_coroutine_even_in_a_try(void) {
  dock_Layout layout = new_row(NULL, DEEP);
  if (fork_to_die_of(SIGSEGV)) {
    run_on_coroutine(SMALL_STACK, try_frame, &(Call){.layout = &layout});
    _exit(0);
  }
  dock_drop_Layout(&layout);
}

static void *run_tests(void *unused) {
  for (size_t at = 0; at < sizeof faults / sizeof *faults; at++) {
    const Fault *fault = &faults[at];
    test_it_aborts_outside_a_try(fault, plain_dock);
    test_it_aborts_outside_a_try(fault, plain_preview);
    test_the_layout_is_lost_with_its_heap(fault, try_dock);
    test_the_layout_is_lost_with_its_heap(fault, try_preview);
    test_the_host_outlives_a_dock_that_has_no_heap(fault);
    test_the_layout_outlives_a_preview(fault, NULL, NULL);
    test_the_layout_outlives_a_preview(fault, NULL, &(dock_Heap){0});
    test_the_layout_outlives_a_preview(fault, &(dock_Heap){0}, NULL);
    test_the_layout_outlives_a_preview(fault, &(dock_Heap){0}, &(dock_Heap){0});
  }
  test_a_frame_can_run_out_of_stack_too();
  return unused;
}

int main(void) {
  run_in_stack(LARGE_STACK, run_tests, NULL);
  test_a_frame_overruns_a_coroutine_even_in_a_try();
}
