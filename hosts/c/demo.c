// A small host. It plays what a user might do with the mouse, and draws each layout as text, with a
// character for each pixel.
#include <stdio.h>
#include <stdlib.h>
#include <string.h>
#include "dock.h"

enum { WIDTH = 64, HEIGHT = 9 };
enum { PARTS, MODEL, DRAWING, LOG, PANE_COUNT };

static const struct { const char *title; int min_width, min_height; } panes[PANE_COUNT] = {
  [PARTS] = {"Parts", 9, 2},
  [MODEL] = {"Model", 18, 3},
  [DRAWING] = {"Drawing", 18, 3},
  [LOG] = {"Log", 7, 2},
};

typedef char Screen[HEIGHT][WIDTH];

static void refused(dock_Problem problem) {
  fprintf(stderr, "a request was refused, with problem %d\n", problem);
  exit(1);
}

static void check(dock_NothingOrProblem outcome) {
  if (outcome.kind == dock_NothingOrProblem_failed) refused(outcome.failed);
}

static void fill(Screen screen, dock_Rect rect, char ink) {
  for (int64_t y = rect.y; y < rect.y + rect.height; y++) memset(&screen[y][rect.x], ink, rect.width);
}

// The tab strip is the top row of the group's own rectangle.
static void draw_tabs(Screen screen, const dock_Group *group) {
  if (group->rect.height == 0) return;
  int64_t x = group->rect.x, end = x + group->rect.width;
  for (size_t i = 0; i < group->tabs.size; i++) {
    int64_t tab = group->tabs.data[i];
    char label[32];
    snprintf(label, sizeof label, tab == group->front ? "[%s]" : " %s ", panes[tab].title);
    for (const char *c = label; *c && x < end; c++) screen[group->rect.y][x++] = *c;
  }
}

static void draw(const char *caption, const dock_Frame *frame, const dock_Rect *highlight) {
  Screen screen;
  memset(screen, ' ', sizeof screen);
  for (size_t i = 0; i < frame->groups.size; i++) fill(screen, frame->groups.data[i].rect, '.');
  if (highlight) fill(screen, *highlight, '#');
  for (size_t i = 0; i < frame->groups.size; i++) draw_tabs(screen, &frame->groups.data[i]);
  for (size_t i = 0; i < frame->dividers.size; i++) {
    dock_Divider divider = frame->dividers.data[i];
    fill(screen, divider.rect, divider.axis == dock_Axis_horizontal ? '|' : '-');
  }

  printf("%s\n", caption);
  for (int y = 0; y < HEIGHT; y++) printf("  %.*s\n", WIDTH, screen[y]);
}

static void show(const char *caption, const dock_Layout *layout) {
  dock_Frame frame = dock_Layout_frame(layout);
  draw(caption, &frame, NULL);
  dock_drop_Frame(&frame);
}

static void show_preview(const char *caption, const dock_Layout *layout, int pane, dock_Drop drop) {
  dock_PreviewOrProblem preview = dock_Layout_preview(layout, pane, &drop);
  if (preview.kind == dock_PreviewOrProblem_failed) refused(preview.failed);
  draw(caption, &preview.ok.frame, &preview.ok.rect);
  dock_drop_Preview(&preview.ok);
}

// Presses the mouse at x, y, and moves it by dx, dy. A real host would keep the divider's id from
// the press, and call `drag` at each move.
static void drag_mouse(dock_Layout *layout, int x, int y, int dx, int dy) {
  dock_Frame frame = dock_Layout_frame(layout);
  for (size_t i = 0; i < frame.dividers.size; i++) {
    dock_Divider divider = frame.dividers.data[i];
    dock_Rect rect = divider.rect;
    if (x < rect.x || x >= rect.x + rect.width || y < rect.y || y >= rect.y + rect.height) continue;
    int64_t position = divider.axis == dock_Axis_horizontal ? rect.x + dx : rect.y + dy;
    check(dock_Layout_drag(layout, divider.id, position));
  }
  dock_drop_Frame(&frame);
}

// Keeps the arrangement that's on screen in `leaving`, and shows the one in `entering`.
static void switch_workspace(dock_Layout *layout, dock_Text *leaving, const dock_Text *entering) {
  dock_drop_Text(leaving);
  *leaving = dock_Layout_save(layout);
  check(dock_Layout_load(layout, (dock_Bytes){(const uint8_t *)entering->data, entering->size}));
}

int main(void) {
  dock_LayoutOrProblem made = dock_Layout_new(WIDTH, HEIGHT, 1);
  if (made.kind == dock_LayoutOrProblem_failed) refused(made.failed);
  dock_Layout *layout = &made.ok;
  for (int pane = 0; pane < PANE_COUNT; pane++) {
    check(dock_Layout_add(layout, pane, panes[pane].min_width, panes[pane].min_height));
  }

  dock_Drop left = {.kind = dock_Drop_edge, .edge = dock_Side_left};
  dock_Drop bottom = {.kind = dock_Drop_edge, .edge = dock_Side_bottom};
  check(dock_Layout_dock(layout, MODEL, &left));
  check(dock_Layout_dock(layout, DRAWING, &(dock_Drop){.kind = dock_Drop_into, .into = MODEL}));
  check(dock_Layout_dock(layout, LOG, &bottom));
  check(dock_Layout_dock(layout, PARTS, &left));
  show("Four panes are docked.", layout);

  dock_Drop drop = {.kind = dock_Drop_beside, .beside = {.pane = MODEL, .side = dock_Side_right}};
  show_preview("Drawing hovers over the right side of Model.", layout, DRAWING, drop);
  check(dock_Layout_dock(layout, DRAWING, &drop));

  drag_mouse(layout, 15, 4, 9, 0);
  show("It's dropped. Then the left divider is dragged, and pushes the next.", layout);

  check(dock_Layout_close(layout, MODEL));
  show("Model is closed.", layout);
  check(dock_Layout_reopen(layout, MODEL));
  show("Model is reopened.", layout);

  check(dock_Layout_maximize(layout, LOG));
  show("Log is maximized.", layout);
  dock_Layout_restore(layout);

  // The second workspace starts as a copy of the first.
  dock_Text modeling = dock_Layout_save(layout), drafting = dock_Layout_save(layout);
  check(dock_Layout_close(layout, MODEL));
  check(dock_Layout_dock(layout, LOG, &(dock_Drop){.kind = dock_Drop_into, .into = PARTS}));
  drag_mouse(layout, 24, 4, -10, 0);
  show("A second workspace is arranged, for drafting.", layout);

  switch_workspace(layout, &drafting, &modeling);
  show("The user switches to the first workspace.", layout);
  switch_workspace(layout, &modeling, &drafting);
  show("The user switches back to the second.", layout);
  printf("The first is saved as %.*s\n", (int)modeling.size, modeling.data);
  printf("The second is saved as %.*s\n", (int)drafting.size, drafting.data);

  dock_drop_Text(&modeling);
  dock_drop_Text(&drafting);
  dock_drop_Layout(layout);
}
