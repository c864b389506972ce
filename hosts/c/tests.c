// Tests the library as a toolkit sees it, through its header.
#include <stdio.h>
#include <stdlib.h>
#include <time.h>
#include "momentum.h"

#define EXPECT(condition) \
  ((condition) ? (void)0 : (fprintf(stderr, "%s:%d: %s\n", __FILE__, __LINE__, #condition), exit(1)))

// Every result has `ok` as its first kind.
#define OK(call) EXPECT((call).kind == 0)
#define REFUSED(call, problem) \
  do { \
    __typeof__(call) result = (call); \
    EXPECT(result.kind != 0 && result.failed == momentum_Problem_##problem); \
  } while (0)

enum { PAGE = 1, LIST, CAROUSEL };
enum { X = momentum_Axis_horizontal, Y = momentum_Axis_vertical };

// Adds an area with a viewport of 300 pixels, and items of 100. A parent of 0 means none.
static void add_filled(momentum_Scroller *scroller, uint64_t area, uint64_t parent, momentum_Axis axis,
                       size_t count, momentum_Snap snap) {
  momentum_Item *items = calloc(count, sizeof *items);
  EXPECT(items);
  for (size_t i = 0; i < count; i++) items[i] = (momentum_Item){.size = 100, .snap = snap};

  momentum_U64OrNone outer = {.is_some = parent != 0, .value = parent};
  OK(momentum_Scroller_add_area(scroller, area, outer, axis == X ? momentum_Axes_horizontal : momentum_Axes_vertical));
  OK(momentum_Scroller_set_viewport(scroller, area, axis, 300));
  OK(momentum_Scroller_insert_items(scroller, area, axis, 0, (momentum_ItemSlice){items, count}));
  free(items);
}

static momentum_AreaOffset offset_of(const momentum_Scroller *scroller, uint64_t area) {
  momentum_AreaOffsetOrProblem result = momentum_Scroller_offset(scroller, area);
  OK(result);
  return result.ok;
}

static void insertion_holds_the_place(momentum_Scroller *scroller) {
  momentum_Item banner = {.size = 37, .snap = momentum_Snap_free};
  OK(momentum_Scroller_jump_to(scroller, LIST, Y, 250));
  OK(momentum_Scroller_insert_items(scroller, LIST, Y, 0, (momentum_ItemSlice){&banner, 1}));
  EXPECT(offset_of(scroller, LIST).y == 287);
  OK(momentum_Scroller_remove_items(scroller, LIST, Y, 0, 2));
  EXPECT(offset_of(scroller, LIST).y == 150);
}

static void bad_edits_are_refused(momentum_Scroller *scroller) {
  momentum_Item negative = {.size = -1}, huge = {.size = INT64_MAX};
  REFUSED(momentum_Scroller_offset(scroller, 99), no_such_area);
  REFUSED(momentum_Scroller_set_viewport(scroller, LIST, X, 10), wrong_axis);
  REFUSED(momentum_Scroller_set_item(scroller, LIST, Y, 0, &negative), negative_size);
  REFUSED(momentum_Scroller_set_item(scroller, LIST, Y, 0, &huge), too_long);
  REFUSED(momentum_Scroller_remove_items(scroller, LIST, Y, INT64_MIN, INT64_MIN), no_such_item);
}

static int64_t now;  // In microseconds.

// Moves a finger by (x, y) every 10 ms, ten times, and lifts it.
static momentum_Touch flick(momentum_Scroller *scroller, uint64_t area, int32_t x, int32_t y) {
  momentum_Point point = {.x = 0, .y = 0};
  OK(momentum_Scroller_touch_down(scroller, 7, area, now, &point));
  for (int i = 0; i < 10; i++) {
    point = (momentum_Point){.x = point.x + x, .y = point.y + y};
    OK(momentum_Scroller_touch_move(scroller, 7, now += 10000, &point));
  }

  momentum_TouchOrProblem lifted = momentum_Scroller_touch_up(scroller, 7, now);
  OK(lifted);
  return lifted.ok;
}

// Returns whether another frame is needed.
static bool next_frame(momentum_Scroller *scroller) {
  momentum_FrameOrProblem frame = momentum_Scroller_frame(scroller, now += 16000);
  OK(frame);
  momentum_AreaOffset list = frame.ok.offsets.data[1];
  EXPECT(list.area == LIST && list.y == offset_of(scroller, LIST).y);
  bool needs_another = frame.ok.needs_another;
  momentum_drop_Frame(&frame.ok);
  return needs_another;
}

// Returns how many frames it took.
static int come_to_rest(momentum_Scroller *scroller) {
  int64_t deadline = now + momentum_longest_fling;
  int frames = 1;
  for (; next_frame(scroller); frames++) EXPECT(now < deadline);
  return frames;
}

static void a_sideways_fling_snaps(momentum_Scroller *scroller) {
  momentum_Touch touch = flick(scroller, CAROUSEL, -10, -4);
  EXPECT(touch.lock == momentum_Lock_horizontal && touch.owner.value == CAROUSEL && !touch.may_be_tap);
  come_to_rest(scroller);
  EXPECT(offset_of(scroller, CAROUSEL).x == 400 && offset_of(scroller, LIST).y == 0);
}

static void the_page_gets_what_the_list_cannot_use(momentum_Scroller *scroller) {
  EXPECT(flick(scroller, CAROUSEL, -4, -20).owner.value == LIST);
  come_to_rest(scroller);
  EXPECT(offset_of(scroller, LIST).y == 700 && offset_of(scroller, PAGE).y == 192 + 943 - 700);
  EXPECT(offset_of(scroller, CAROUSEL).x == 0);
}

// Returns the area that took the turn, or 0 for none.
static uint64_t turn(momentum_Scroller *scroller, uint64_t area, momentum_Axis axis, int64_t distance) {
  momentum_U64OrNoneOrProblem taker = momentum_Scroller_turn_wheel(scroller, area, axis, now, distance);
  OK(taker);
  return taker.ok.is_some ? taker.ok.value : 0;
}

static void the_wheel_fills_the_list_and_then_the_page(momentum_Scroller *scroller) {
  REFUSED(momentum_Scroller_turn_wheel(scroller, 99, Y, now, 120), no_such_area);
  REFUSED(momentum_Scroller_turn_wheel(scroller, LIST, Y, -1, 120), bad_time);
  EXPECT(turn(scroller, CAROUSEL, Y, INT64_MIN) == 0 && turn(scroller, LIST, X, 120) == 0);
  EXPECT(turn(scroller, CAROUSEL, Y, 820) == LIST);
  EXPECT(come_to_rest(scroller) <= 13);
  EXPECT(offset_of(scroller, LIST).y == 700 && offset_of(scroller, PAGE).y == 120);
  EXPECT(turn(scroller, CAROUSEL, Y, INT64_MAX) == PAGE);
  come_to_rest(scroller);
  EXPECT(offset_of(scroller, PAGE).y == 700 && offset_of(scroller, CAROUSEL).x == 0);
}

static void a_marked_list_follows_its_end(momentum_Scroller *scroller) {
  momentum_Item row = {.size = 80, .snap = momentum_Snap_free};
  REFUSED(momentum_Scroller_set_follows_end(scroller, 99, Y, true), no_such_area);
  REFUSED(momentum_Scroller_set_follows_end(scroller, LIST, X, true), wrong_axis);
  OK(momentum_Scroller_jump_to(scroller, LIST, Y, INT64_MAX));
  OK(momentum_Scroller_set_follows_end(scroller, LIST, Y, true));
  OK(momentum_Scroller_insert_items(scroller, LIST, Y, 10, (momentum_ItemSlice){&row, 1}));
  EXPECT(come_to_rest(scroller) <= 14);
  EXPECT(offset_of(scroller, LIST).y == 780 && offset_of(scroller, PAGE).y == 0);

  momentum_Item huge = {.size = momentum_max_length - 1000, .snap = momentum_Snap_start};
  OK(momentum_Scroller_set_item(scroller, LIST, Y, 10, &huge));
  EXPECT(come_to_rest(scroller) <= 14 && offset_of(scroller, LIST).y == momentum_max_length - 300);

  OK(momentum_Scroller_set_follows_end(scroller, LIST, Y, false));
  OK(momentum_Scroller_set_viewport(scroller, LIST, Y, 100));
  EXPECT(come_to_rest(scroller) == 1 && offset_of(scroller, LIST).y == momentum_max_length - 300);
}

static void the_wildest_touches_do_no_harm(momentum_Scroller *scroller) {
  momentum_Point low = {INT32_MIN, INT32_MIN}, high = {INT32_MAX, INT32_MAX};
  OK(momentum_Scroller_set_scale(scroller, 10000));
  OK(momentum_Scroller_set_viewport(scroller, PAGE, Y, momentum_max_viewport));
  momentum_Item huge = {.size = momentum_max_length - 900, .snap = momentum_Snap_end};
  OK(momentum_Scroller_set_item(scroller, PAGE, Y, 9, &huge));

  REFUSED(momentum_Scroller_touch_down(scroller, 0, LIST, INT64_MAX, &low), bad_time);
  OK(momentum_Scroller_touch_down(scroller, INT64_MIN, LIST, momentum_max_time - 5000, &high));
  REFUSED(momentum_Scroller_touch_move(scroller, 0, 0, &low), no_such_finger);
  REFUSED(momentum_Scroller_touch_move(scroller, INT64_MIN, -1, &low), bad_time);
  OK(momentum_Scroller_touch_move(scroller, INT64_MIN, momentum_max_time, &low));
  REFUSED(momentum_Scroller_touch_cancel(scroller, -1), bad_time);
  OK(momentum_Scroller_touch_up(scroller, INT64_MIN, now));
  come_to_rest(scroller);
  // It rests within the huge item: the drag, less the slop and the list's share, and then the fling.
  EXPECT(offset_of(scroller, PAGE).y == (int64_t)UINT32_MAX - 800 - 700 + 754247);

  OK(momentum_Scroller_jump_to(scroller, PAGE, Y, momentum_max_length - momentum_max_viewport - 200000));
  flick(scroller, PAGE, 0, -10000);
  come_to_rest(scroller);
  EXPECT(offset_of(scroller, PAGE).y == momentum_max_length - momentum_max_viewport);
}

static double lap_ms(void) {
  static clock_t last;
  clock_t before = last;
  last = clock();
  return (double)(last - before) * 1000 / CLOCKS_PER_SEC;
}

// It prints its times, but doesn't judge them, since machines differ.
static void a_million_rows_and_a_thousand_areas(momentum_Scroller *scroller) {
  enum { ROWS = 1000000, FEED = 100 };
  momentum_Item row = {.size = 100, .snap = momentum_Snap_start};
  momentum_ItemSlice one_row = {&row, 1};
  add_filled(scroller, FEED, PAGE, Y, 10, momentum_Snap_start);
  for (int i = 1; i <= 1000; i++) add_filled(scroller, FEED + i, FEED, X, 10, momentum_Snap_center);

  lap_ms();
  for (int i = 10; i < ROWS; i++) OK(momentum_Scroller_insert_items(scroller, FEED, Y, i, one_row));
  printf("appending a million rows, one by one: %.1f ms\n", lap_ms());
  OK(momentum_Scroller_jump_to(scroller, FEED, Y, 50000000));
  flick(scroller, FEED + 1, 0, -10);
  printf("a flick: %.3f ms\n", lap_ms());
  for (int i = 0; i < 100; i++) OK(momentum_Scroller_insert_items(scroller, FEED, Y, 0, one_row));
  printf("inserting at the top during the fling: %.3f ms\n", lap_ms() / 100);
  int frames = come_to_rest(scroller);
  printf("a frame: %.3f ms\n", lap_ms() / frames);
  EXPECT(offset_of(scroller, FEED).y == 50000000 + 400 + 100 * 100);

  lap_ms();
  for (int i = 0; i < 100; i++) EXPECT(turn(scroller, FEED + 1, Y, 120) == FEED);
  printf("a turn of the wheel: %.3f ms\n", lap_ms() / 100);
  come_to_rest(scroller);
  EXPECT(offset_of(scroller, FEED).y == 50000000 + 400 + 200 * 100);
}

// A narrower window rewraps every row, and a toolkit may go through them either way, from anywhere.
// The limit is some hundred times what a pass should take.
static void a_million_rows_are_resized_in_turn(momentum_Scroller *scroller) {
  enum { ROWS = 1000000, FEED = 100, PASSES = 8 };
  add_filled(scroller, FEED, PAGE, Y, ROWS, momentum_Snap_free);
  OK(momentum_Scroller_jump_to(scroller, FEED, Y, ROWS / 2 * 100 + 7));

  lap_ms();
  for (int pass = 0; pass < PASSES; pass++) {
    int step = pass % 2 ? ROWS - 1 : 1, row = pass / 2 * (ROWS / 4);
    momentum_Item item = {.size = 120 - 20 * (pass % 3), .snap = momentum_Snap_free};
    if (pass == PASSES / 2) OK(momentum_Scroller_touch_down(scroller, 0, FEED, now, &(momentum_Point){0}));

    clock_t deadline = clock() + 10 * CLOCKS_PER_SEC;
    for (int done = 0; done < ROWS; done++, row = (row + step) % ROWS) {
      OK(momentum_Scroller_set_item(scroller, FEED, Y, row, &item));
      if (done % 1000 == 0) EXPECT(clock() < deadline);
    }

    EXPECT(offset_of(scroller, FEED).y == ROWS / 2 * item.size + 7);
  }

  printf("resizing a million rows, one by one: %.1f ms\n", lap_ms() / PASSES);
}

static void set_all(momentum_Scroller *scroller, uint64_t area, size_t count, int64_t size) {
  momentum_Item *items = calloc(count, sizeof *items);
  EXPECT(items);
  for (size_t i = 0; i < count; i++) items[i] = (momentum_Item){.size = size, .snap = momentum_Snap_start};
  OK(momentum_Scroller_set_items(scroller, area, Y, 0, (momentum_ItemSlice){items, count}));
  free(items);
}

static void a_million_rows_are_resized_at_once_during_a_fling(momentum_Scroller *scroller) {
  enum { ROWS = 1000000, FEED = 100 };
  add_filled(scroller, FEED, 0, Y, ROWS, momentum_Snap_start);
  OK(momentum_Scroller_set_viewport(scroller, FEED, Y, 600));
  set_all(scroller, FEED, ROWS, 50);
  OK(momentum_Scroller_jump_to(scroller, FEED, Y, 25000000));
  flick(scroller, FEED, 0, -30);
  for (int i = 0; i < 10; i++) EXPECT(next_frame(scroller));

  int64_t before = offset_of(scroller, FEED).y;
  lap_ms();
  set_all(scroller, FEED, ROWS, 60);
  double taken = lap_ms();
  printf("resizing a million rows at once, during a fling: %.1f ms\n", taken);
  EXPECT(taken < 1000);

  int64_t after = offset_of(scroller, FEED).y, last = after;
  EXPECT(after == before / 50 * 60 + before % 50);
  for (bool is_moving = true; is_moving; last = offset_of(scroller, FEED).y) {
    is_moving = next_frame(scroller);
    EXPECT(offset_of(scroller, FEED).y >= last);
  }

  EXPECT(last > after + 1000 && last % 60 == 0);
}

// Each edit asks where the log would rest. The limit is some hundred times what a pass should take.
static void a_million_lines_are_logged(momentum_Scroller *scroller) {
  enum { ROWS = 1000000, LOG = 100 };
  momentum_Item row = {.size = 100, .snap = momentum_Snap_start};
  add_filled(scroller, LOG, PAGE, Y, 3, momentum_Snap_start);
  OK(momentum_Scroller_set_follows_end(scroller, LOG, Y, true));

  lap_ms();
  clock_t deadline = clock() + 10 * CLOCKS_PER_SEC;
  for (int i = 3; i < ROWS; i++) {
    OK(momentum_Scroller_insert_items(scroller, LOG, Y, i, (momentum_ItemSlice){&row, 1}));
    if (i % 1000 == 0) EXPECT(next_frame(scroller) && clock() < deadline);
  }

  printf("following a million lines, one by one: %.1f ms\n", lap_ms());
  come_to_rest(scroller);
  EXPECT(offset_of(scroller, LOG).y == ROWS * 100 - 300);

  // A finger drags it back a row, and keeps it there while as many more arrive.
  OK(momentum_Scroller_touch_down(scroller, 0, LOG, now, &(momentum_Point){0}));
  OK(momentum_Scroller_touch_move(scroller, 0, now, &(momentum_Point){.y = 108}));
  deadline = clock() + 10 * CLOCKS_PER_SEC;
  for (int i = ROWS; i < 2 * ROWS; i++) {
    OK(momentum_Scroller_insert_items(scroller, LOG, Y, i, (momentum_ItemSlice){&row, 1}));
    if (i % 1000 == 0) EXPECT(clock() < deadline);
  }

  printf("a million more under a finger: %.1f ms\n", lap_ms());
  OK(momentum_Scroller_touch_cancel(scroller, now));
  come_to_rest(scroller);
  EXPECT(offset_of(scroller, LOG).y == ROWS * 100 - 400);
}

// Runs a test on a page that holds a list, which holds a carousel.
static void run(void (*test)(momentum_Scroller *)) {
  momentum_Scroller scroller;
  momentum_Scroller_new(&scroller);
  add_filled(&scroller, PAGE, 0, Y, 10, momentum_Snap_free);
  add_filled(&scroller, LIST, PAGE, Y, 10, momentum_Snap_free);
  add_filled(&scroller, CAROUSEL, LIST, X, 10, momentum_Snap_start);
  test(&scroller);
  momentum_drop_Scroller(&scroller);
}

int main(void) {
  run(insertion_holds_the_place);
  run(bad_edits_are_refused);
  run(a_sideways_fling_snaps);
  run(the_page_gets_what_the_list_cannot_use);
  run(the_wheel_fills_the_list_and_then_the_page);
  run(a_marked_list_follows_its_end);
  run(the_wildest_touches_do_no_harm);
  run(a_million_rows_and_a_thousand_areas);
  run(a_million_rows_are_resized_in_turn);
  run(a_million_rows_are_resized_at_once_during_a_fling);
  run(a_million_lines_are_logged);
  puts("The C tests passed.");
}
