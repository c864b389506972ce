// Flings a list, and prints its offset at every tenth frame until it rests.
#include <inttypes.h>
#include <stdio.h>
#include <stdlib.h>
#include "momentum.h"

// A result's kind is 0 unless the call was refused.
#define CHECK(result) ((result).kind == 0 ? (void)0 : exit(1))

enum { LIST = 1, FINGER = 0, ROWS = 100 };

int main(void) {
  momentum_Scroller scroller;
  momentum_Scroller_new(&scroller);

  // The list has no parent. It shows 600 pixels of 100 rows, which are each 50 pixels tall.
  momentum_Item rows[ROWS];
  for (int i = 0; i < ROWS; i++) rows[i] = (momentum_Item){.size = 50, .snap = momentum_Snap_free};
  momentum_ItemSlice items = {rows, ROWS};
  momentum_U64OrNone no_parent = {.is_some = false};
  CHECK(momentum_Scroller_add_area(&scroller, LIST, no_parent, momentum_Axes_vertical));
  CHECK(momentum_Scroller_set_viewport(&scroller, LIST, momentum_Axis_vertical, 600));
  CHECK(momentum_Scroller_insert_items(&scroller, LIST, momentum_Axis_vertical, 0, items));

  // A finger lands, moves up by 10 pixels every 10 ms, and lifts. Times are in microseconds.
  int64_t now = 0;
  momentum_Point point = {.x = 150, .y = 400};
  CHECK(momentum_Scroller_touch_down(&scroller, FINGER, LIST, now, &point));
  for (int i = 0; i < 10; i++) {
    point.y -= 10;
    CHECK(momentum_Scroller_touch_move(&scroller, FINGER, now += 10000, &point));
  }
  CHECK(momentum_Scroller_touch_up(&scroller, FINGER, now));

  // Frames come 16 ms apart, for as long as the library asks for another.
  bool needs_another = true;
  for (int count = 1; needs_another; count++) {
    momentum_FrameOrProblem frame = momentum_Scroller_frame(&scroller, now += 16000);
    CHECK(frame);
    needs_another = frame.ok.needs_another;
    int64_t offset = frame.ok.offsets.data[0].y;
    if (count % 10 == 0 || !needs_another) printf("frame %d: offset %" PRId64 "\n", count, offset);
    momentum_drop_Frame(&frame.ok);
  }

  momentum_drop_Scroller(&scroller);
}
