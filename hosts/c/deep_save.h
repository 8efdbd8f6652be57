// Writes a save by hand, from the format in README.md. That's far faster than making drops, and the
// save can be deeper than any layout could be.
#include "testing.h"

// Each pane is split from all of those before it, so pane 0 is the deepest. This says which side of
// the split those are on. With ONE_LARGE_GROUP there's only one split, and pane 0 is its second side.
typedef enum { REST_FIRST, REST_SECOND, EACH_IN_TURN, ONE_LARGE_GROUP } Shape;

// The panes are 0 to `panes - 1`, and have all been selected. A split's first side has 3/8 of it.
typedef struct {
  int panes;
  Shape shape;
  bool has_both_axes;
  bool has_only_the_ends_open;
} DeepSave;

static inline uint32_t crc32(const char *text, size_t size) {
  uint32_t crc = ~0u;
  for (size_t at = 0; at < size; at++) {
    crc ^= (uint8_t)text[at];
    for (int bit = 0; bit < 8; bit++) crc = crc >> 1 ^ (crc & 1 ? 0xedb88320 : 0);
  }
  return ~crc;
}

static inline bool has_the_rest_first(int pane, Shape shape) {
  return shape == REST_FIRST || (shape == EACH_IN_TURN && pane % 2 == 0);
}

// Returns the end of what it wrote.
static inline char *write_steps(char *end, DeepSave save) {
  bool is_one_group = save.shape == ONE_LARGE_GROUP;
  for (int pane = save.panes - 1; pane > 0; pane--) {
    if (has_the_rest_first(pane, save.shape)) continue;
    end += sprintf(end, is_one_group && pane > 1 ? "%d," : "%d/", pane);
  }
  *end++ = '0';
  int splits = is_one_group ? 1 : save.panes - 1;
  for (int pane = 1; pane <= splits; pane++) {
    if (has_the_rest_first(pane, save.shape)) end += sprintf(end, "/%d", pane);
    end += sprintf(end, save.has_both_axes && pane % 2 == 0 ? "/v3,5" : "/h3,5");
  }
  return end;
}

// The caller frees the result's `data`.
static inline dock_Bytes write_save(DeepSave save) {
  char *text = malloc((size_t)save.panes * 48 + 64);
  EXPECT(text != NULL);
  char *end = write_steps(text + sprintf(text, "dock:1:"), save);

  end += sprintf(end, ":0");  // The open panes.
  for (int pane = 1; pane < save.panes; pane++) {
    if (!save.has_only_the_ends_open || pane == save.panes - 1) end += sprintf(end, ",%d", pane);
  }
  end += sprintf(end, ":0");  // The selected ones.
  for (int pane = 1; pane < save.panes; pane++) end += sprintf(end, ",%d", pane);
  *end++ = ':';  // None is maximized.

  end += sprintf(end, ":%08x.", crc32(text, (size_t)(end - text)));
  return (dock_Bytes){(const uint8_t *)text, (size_t)(end - text)};
}
