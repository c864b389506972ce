// Tests the library as a toolkit sees it, through its header.
#include <stdio.h>
#include <stdlib.h>
#include "momentum.h"

#define EXPECT(condition) \
  ((condition) ? (void)0 : (fprintf(stderr, "%s:%d: %s\n", __FILE__, __LINE__, #condition), exit(1)))

// Every result has `ok` as its first kind.
#define OK(call) EXPECT((call).kind == 0)
#define REFUSED(call, problem) \
  do { \
    __typeof__(call) result = (call); \
    EXPECT(result.kind != 0 && result.failed == momentum_Problem_##problem); \
  } while (0)

enum { PAGE = 1, LIST, CAROUSEL };
enum { X = momentum_Axis_horizontal, Y = momentum_Axis_vertical };

// Adds an area with a viewport of 300 pixels, and items of 100. A parent of 0 means none.
static void add_filled(momentum_Scroller *scroller, uint64_t area, uint64_t parent, momentum_Axis axis,
                       size_t count, momentum_Snap snap) {
  momentum_Item *items = calloc(count, sizeof *items);
  EXPECT(items);
  for (size_t i = 0; i < count; i++) items[i] = (momentum_Item){.size = 100, .snap = snap};

  momentum_U64OrNone outer = {.is_some = parent != 0, .value = parent};
  OK(momentum_Scroller_add_area(scroller, area, outer, axis == X ? momentum_Axes_horizontal : momentum_Axes_vertical));
  OK(momentum_Scroller_set_viewport(scroller, area, axis, 300));
  OK(momentum_Scroller_insert_items(scroller, area, axis, 0, (momentum_ItemSlice){items, count}));
  free(items);
}

static momentum_AreaOffset offset_of(const momentum_Scroller *scroller, uint64_t area) {
  momentum_AreaOffsetOrProblem result = momentum_Scroller_offset(scroller, area);
  OK(result);
  return result.ok;
}

static void insertion_holds_the_place(momentum_Scroller *scroller) {
  momentum_Item banner = {.size = 37, .snap = momentum_Snap_free};
  OK(momentum_Scroller_jump_to(scroller, LIST, Y, 250));
  OK(momentum_Scroller_insert_items(scroller, LIST, Y, 0, (momentum_ItemSlice){&banner, 1}));
  EXPECT(offset_of(scroller, LIST).y == 287);
  OK(momentum_Scroller_remove_items(scroller, LIST, Y, 0, 2));
  EXPECT(offset_of(scroller, LIST).y == 150);
}

static void bad_edits_are_refused(momentum_Scroller *scroller) {
  momentum_Item negative = {.size = -1}, huge = {.size = INT64_MAX};
  REFUSED(momentum_Scroller_offset(scroller, 99), no_such_area);
  REFUSED(momentum_Scroller_set_viewport(scroller, LIST, X, 10), wrong_axis);
  REFUSED(momentum_Scroller_set_item(scroller, LIST, Y, 0, &negative), negative_size);
  REFUSED(momentum_Scroller_set_item(scroller, LIST, Y, 0, &huge), too_long);
  REFUSED(momentum_Scroller_remove_items(scroller, LIST, Y, INT64_MIN, INT64_MIN), no_such_item);
}

// Runs a test on a page that holds a list, which holds a carousel.
static void run(void (*test)(momentum_Scroller *)) {
  momentum_Scroller scroller;
  momentum_Scroller_new(&scroller);
  add_filled(&scroller, PAGE, 0, Y, 10, momentum_Snap_free);
  add_filled(&scroller, LIST, PAGE, Y, 10, momentum_Snap_free);
  add_filled(&scroller, CAROUSEL, LIST, X, 10, momentum_Snap_start);
  test(&scroller);
  momentum_drop_Scroller(&scroller);
}

int main(void) {
  run(insertion_holds_the_place);
  run(bad_edits_are_refused);
  puts("The C tests passed.");
}
