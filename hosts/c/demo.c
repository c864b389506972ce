// A toolkit in miniature. It has a page that holds a feed, which holds a carousel. A script stands in
// for the touch screen and the mouse, and a line of text for each sixth frame stands in for painting.
#include <inttypes.h>
#include <stdio.h>
#include <stdlib.h>
#include "momentum.h"

enum { PAGE = 1, FEED, CAROUSEL };
enum { FRAME_TIME = 16667, FINGER = 0, NOTCH = 120 };

// Every result has `ok` as its first kind.
#define CHECK(call) ((call).kind == 0 ? (void)0 : (fprintf(stderr, "refused: %s\n", #call), exit(1)))

static momentum_Scroller scroller;
static int64_t now;  // In microseconds.

// Inserts up to ten equal items at the start of an area.
static void insert(uint64_t area, momentum_Axis axis, size_t count, int size, momentum_Snap snap) {
  momentum_Item items[10];
  for (size_t i = 0; i < count; i++) items[i] = (momentum_Item){.size = size, .snap = snap};
  CHECK(momentum_Scroller_insert_items(&scroller, area, axis, 0, (momentum_ItemSlice){items, count}));
}

static void build_window(void) {
  momentum_Scroller_new(&scroller);
  CHECK(momentum_Scroller_add_area(&scroller, PAGE, (momentum_U64OrNone){0}, momentum_Axes_vertical));
  CHECK(momentum_Scroller_add_area(&scroller, FEED, (momentum_U64OrNone){true, PAGE}, momentum_Axes_vertical));
  CHECK(momentum_Scroller_add_area(&scroller, CAROUSEL, (momentum_U64OrNone){true, FEED}, momentum_Axes_horizontal));
  CHECK(momentum_Scroller_set_viewport(&scroller, PAGE, momentum_Axis_vertical, 600));
  CHECK(momentum_Scroller_set_viewport(&scroller, FEED, momentum_Axis_vertical, 400));
  CHECK(momentum_Scroller_set_viewport(&scroller, CAROUSEL, momentum_Axis_horizontal, 300));
  insert(PAGE, momentum_Axis_vertical, 3, 400, momentum_Snap_free);
  insert(FEED, momentum_Axis_vertical, 10, 100, momentum_Snap_free);
  insert(CAROUSEL, momentum_Axis_horizontal, 3, 300, momentum_Snap_start);
}

// Draws an offset as a mark on a rail that runs from 0 to 600.
static void draw(int64_t offset) {
  int mark = (int)(offset < 0 ? offset - 39 : offset + 39) / 40;
  printf(" %4" PRId64 " ", offset);
  for (int cell = -3; cell <= 17; cell++) putchar(cell == mark ? '#' : cell < 0 || cell > 15 ? ' ' : '.');
}

// Returns whether another frame is needed.
static bool paint(void) {
  static int frames;
  static bool was_moving;
  momentum_FrameOrProblem frame = momentum_Scroller_frame(&scroller, now += FRAME_TIME);
  CHECK(frame);
  bool is_moving = frame.ok.needs_another;
  if (++frames % 6 == 0 || (was_moving && !is_moving)) {
    for (size_t i = 0; i < frame.ok.offsets.size; i++) {
      momentum_AreaOffset offset = frame.ok.offsets.data[i];
      draw(offset.area == CAROUSEL ? offset.x : offset.y);
    }
    putchar('\n');
  }

  momentum_drop_Frame(&frame.ok);
  return was_moving = is_moving;
}

static void print_heading(const char *title) {
  printf("\n%s\n%-9s%-27s%-27s%s\n", title, "", "page", "feed", "carousel");
}

// Moves a finger by (x, y) in each of several frames, lifts it, and paints until all is still.
static void swipe(const char *title, int x, int y, int frames) {
  print_heading(title);
  momentum_Point point = {.x = 150, .y = 300};
  CHECK(momentum_Scroller_touch_down(&scroller, FINGER, CAROUSEL, now, &point));
  while (frames--) {
    point.x += x;
    point.y += y;
    CHECK(momentum_Scroller_touch_move(&scroller, FINGER, now + FRAME_TIME, &point));
    paint();
  }

  CHECK(momentum_Scroller_touch_up(&scroller, FINGER, now));
  while (paint()) {}
}

// Turns the wheel over the carousel, by a notch every fourth frame, and paints until all is still.
static void spin(const char *title, momentum_Axis axis, int notches) {
  print_heading(title);
  for (int done = 0; done < abs(notches); done++) {
    CHECK(momentum_Scroller_turn_wheel(&scroller, CAROUSEL, axis, now, notches < 0 ? -NOTCH : NOTCH));
    for (int frame = 0; frame < 4; frame++) paint();
  }

  while (paint()) {}
}

static int64_t feed_offset(void) {
  momentum_AreaOffsetOrProblem offset = momentum_Scroller_offset(&scroller, FEED);
  CHECK(offset);
  return offset.ok.y;
}

// Makes the feed a chat, adds a line to its `count` items every third frame, and paints until all is still.
static void chat(const char *title, int count, int lines) {
  print_heading(title);
  CHECK(momentum_Scroller_jump_to(&scroller, FEED, momentum_Axis_vertical, INT64_MAX));
  CHECK(momentum_Scroller_set_follows_end(&scroller, FEED, momentum_Axis_vertical, true));
  momentum_Item line = {.size = 20, .snap = momentum_Snap_free};
  for (int done = 0; done < lines; done++) {
    CHECK(momentum_Scroller_insert_items(&scroller, FEED, momentum_Axis_vertical, count + done, (momentum_ItemSlice){&line, 1}));
    for (int frame = 0; frame < 3; frame++) paint();
  }

  while (paint()) {}
}

int main(void) {
  build_window();
  swipe("A pull at the top stretches the page.", 0, 10, 18);
  swipe("A short, crooked flick turns the carousel, and nothing else.", -8, -3, 6);
  spin("One sideways notch of the wheel turns it again.", momentum_Axis_horizontal, 1);
  spin("Seven notches glide through the feed, and on into the page.", momentum_Axis_vertical, 7);
  spin("Turning straight back stays with the page, which stops at its top.", momentum_Axis_vertical, -3);
  now += 1000000;
  spin("After a pause, the feed has the wheel again.", momentum_Axis_vertical, -5);
  swipe("A hard fling runs through the feed and the page, and bounces.", -5, -45, 6);

  printf("\nThe feed's seventh row is at pixel %" PRId64 ".\n", 6 * 100 - feed_offset());
  insert(FEED, momentum_Axis_vertical, 3, 77, momentum_Snap_free);
  printf("With three new rows above it, it's at pixel %" PRId64 ".\n", 3 * 77 + 6 * 100 - feed_offset());

  CHECK(momentum_Scroller_remove_items(&scroller, FEED, momentum_Axis_vertical, 0, 8));
  chat("Cut to five rows and marked as a chat, the feed keeps up with new lines.", 5, 15);
  printf("\nIts last line ends at pixel %" PRId64 " of 400.\n", 5 * 100 + 15 * 20 - feed_offset());
  momentum_drop_Scroller(&scroller);
}
