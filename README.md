# momentum

This library does the scrolling for a desktop toolkit that's written in C. Your toolkit keeps layout and painting. It tells the library how large its scroll areas and their items are, and forwards touches and turns of the wheel. For each frame, the library says where to paint each area, and whether another frame is needed.

An area coasts after a fling, stretches at its edges and can snap to its items. Motion that one area can't use goes to the area around it. When content changes, the library holds the reader's place, or keeps a chat at its end. It's written in Stet, whose compiler proves many of those rules.

## Fling a list

This program is hosts/c/fling.c.

```c
// Flings a list, and prints its offset at every tenth frame until it rests.
#include <inttypes.h>
#include <stdio.h>
#include <stdlib.h>
#include "momentum.h"

// A result's kind is 0 unless the call was refused.
#define CHECK(result) ((result).kind == 0 ? (void)0 : exit(1))

enum { LIST = 1, FINGER = 0, ROWS = 100 };

int main(void) {
  momentum_Scroller scroller;
  momentum_Scroller_new(&scroller);

  // The list has no parent. It shows 600 pixels of 100 rows, which are each 50 pixels tall.
  momentum_Item rows[ROWS];
  for (int i = 0; i < ROWS; i++) rows[i] = (momentum_Item){.size = 50, .snap = momentum_Snap_free};
  momentum_ItemSlice items = {rows, ROWS};
  momentum_U64OrNone no_parent = {.is_some = false};
  CHECK(momentum_Scroller_add_area(&scroller, LIST, no_parent, momentum_Axes_vertical));
  CHECK(momentum_Scroller_set_viewport(&scroller, LIST, momentum_Axis_vertical, 600));
  CHECK(momentum_Scroller_insert_items(&scroller, LIST, momentum_Axis_vertical, 0, items));

  // A finger lands, moves up by 10 pixels every 10 ms, and lifts. Times are in microseconds.
  int64_t now = 0;
  momentum_Point point = {.x = 150, .y = 400};
  CHECK(momentum_Scroller_touch_down(&scroller, FINGER, LIST, now, &point));
  for (int i = 0; i < 10; i++) {
    point.y -= 10;
    CHECK(momentum_Scroller_touch_move(&scroller, FINGER, now += 10000, &point));
  }
  CHECK(momentum_Scroller_touch_up(&scroller, FINGER, now));

  // Frames come 16 ms apart, for as long as the library asks for another.
  bool needs_another = true;
  for (int count = 1; needs_another; count++) {
    momentum_FrameOrProblem frame = momentum_Scroller_frame(&scroller, now += 16000);
    CHECK(frame);
    needs_another = frame.ok.needs_another;
    int64_t offset = frame.ok.offsets.data[0].y;
    if (count % 10 == 0 || !needs_another) printf("frame %d: offset %" PRId64 "\n", count, offset);
    momentum_drop_Frame(&frame.ok);
  }

  momentum_drop_Scroller(&scroller);
}
```

Build the library and run the program from this folder. The first build takes a few minutes, because it checks the proofs.

```sh
stet release momentum.stet --lib c -o dist/c
cc -O2 -Idist/c hosts/c/fling.c dist/c/libmomentum.a -lm -o dist/fling
dist/fling
```

The program prints this. The finger drags the list by 92 pixels, and it then coasts for another 333.

```text
frame 10: offset 228
frame 20: offset 321
frame 30: offset 379
frame 40: offset 410
frame 50: offset 423
frame 54: offset 425
```

dist/c/momentum.h describes every call. hosts/c/demo.c builds in the same way, and is a small toolkit with nested areas, the wheel and a chat.

## Use it in a toolkit

Make one `momentum_Scroller` for each window, and use it from one thread at a time. Each name below begins with `momentum_Scroller_`.

| When | Call |
|-|-|
| A window opens, or changes screens | `new`, `set_scale`. Free it with `momentum_drop_Scroller` |
| A scroll area comes or goes | `add_area`, with an id of your choice and its parent's, and `remove_area` |
| Layout changes | `set_viewport`, `insert_items`, `remove_items`, `set_item`, `set_items` |
| A scroll bar moves an area | `jump_to` |
| An area is a chat or a log, or stops being one | `set_follows_end` |
| The wheel turns, or an arrow or page key is pressed | `turn_wheel` with the innermost area under the pointer, or for a key the one that has the focus |
| A finger lands, moves or lifts | `touch_down` with the innermost area under it, `touch_move`, `touch_up`, `touch_cancel` |
| You paint | `frame`, and then `momentum_drop_Frame`. Between frames, `offset` |

- Lengths are whole device pixels, and points are in the window's coordinates. Times are microseconds, on one clock for touches, turns and frames.
- Along each axis, an area's content is a list of items, each with a size and a way to snap. Fill a new area in one call or by appending, since an insertion at the top holds the place.
- Ask for a frame after any call that changes something, and keep asking while `needs_another` is true. Paint each area's content at (-x, -y).
- A touch's result says which area owns the gesture, and whether it may still be a tap. One that stops any motion can't be, but one that only pauses a chat's following can.
- Use `turn_wheel` for arrow and page keys too, with a line's or a viewport's distance. A distance is positive toward the end. The call returns the innermost area that took any of it, or none, and you may then use the event yourself.
- If you recognize a pinch, call `touch_cancel`. Otherwise the last finger to lift flings.
- A call with a bad id, size, index or time returns a `momentum_Problem`, and changes nothing.

A frame takes about 0.02 ms for 1,000 areas, however many items they have. With a million snapping rows, a release or a turn takes under 0.1 ms. Appending them all takes about 50 ms, and so does resizing them all by one `set_items`.

### Snapping

Each item is free, or snaps at its start, center or end. If any item along an axis snaps, the area rests only on *snap points*. Those are its two ends, each offset where such an item lines up with the viewport, and each offset where one section fills the viewport. A *section* is an item that snaps, with the free items that follow it. The free items before the first that snaps are a section too.

### A chat or a log

Add the area, set its viewport and fill it with the history. Then jump to its end, and mark it:

    momentum_Scroller_jump_to(&scroller, CHAT, momentum_Axis_vertical, INT64_MAX);
    momentum_Scroller_set_follows_end(&scroller, CHAT, momentum_Axis_vertical, true);

Areas start unmarked. The mark moves nothing by itself, so without the jump, a long history stays at its top. An empty chat needs no jump. After that, report changes as for any area, and ask for a frame after each:

- Append a new message with `insert_items`, and grow a reply with `set_item`.
- Call `set_viewport` as the keyboard opens and closes.
- Insert older messages at index 0, which holds the reader's place.

While the chat is at its end, or on its way there, the frames take it to each new end. Once it has got there, it's *following*. A touch only pauses that and may be a tap, and no forward drag, flick or turn stops it. Scrolling back does, and returning to the end resumes it, so mark the chat only once. For a button that shows the newest message, jump to `INT64_MAX` again.

## Limits

### Sizes and speed

- Content can be 2^40 pixels long, and a viewport 2^24.
- Calling `set_item` on every row is quick only in order, when a million rows take about 50 ms. Working outward from the view took 2.6 seconds for just 100,000 rows, and hiding rows one by one is as slow. Even in order, a million take up to a second if the area is flung, gliding or held, and longer if thousands of rows fit in a viewport. One call of `set_items` avoids all of these.
- Inserting a row at the top of a million takes about 0.5 ms, and removing a long log's first row costs about as much. Insert and trim in batches.
- Removing areas one by one is quadratic, and took 3 seconds for 10,000. Where you can, remove the area around them, which takes them all at once.

### Snapping and flings

- Free items in a short section that snaps at a center or an end may never show at rest. If they have to be read, make the list's items snap only at their starts.
- A pager with gaps between its pages can rest partway into a gap. Count one gap in its viewport, and it rests only on whole pages.
- A list that's bouncing still springs back to the old edge when rows load beyond it. Load them before it gets there, or stop the bounce by calling `jump_to` with the offset that it has once they're in.
- A fling into a parent that an edit has just displaced may rest a few pixels apart at different frame rates. Where a fling rests may also depend on the frame rate if it reaches a parent whose own fling is bound for an edge. There's no way around either.

### The wheel and keys

- Any turn moves a snapping list by at least one snap point. If a wheel reports parts of a notch, add them up and send whole notches.
- A held arrow key stays with the outer area, even once it's reversed and the inner one has room. The inner one gets it again after a pause of over 500 ms.

### Chats and logs

- A reader at the top of a log that's trimmed as it grows sees a gap. If a trim leaves the offset below 0, close the gap by calling `jump_to` with 0.
- A chat whose rows are all removed and inserted again goes to its end, even if the reader had scrolled back, because it was at its end while it was empty. Give the rows again by one `set_items`, which keeps the place.
- A marked pager can turn to its last page when the window is resized, because a wider viewport puts it at its end until its pages grow too. Take the mark off before `set_viewport` and `set_items`, and put it back after them.
- A chat that has just outgrown its viewport is still at 0, so a turn back goes to the page around it, and the chat runs on to its end. Once the frames have moved it, a turn back stops it.
- A fling in an inner area doesn't count toward where the chat around it would rest, until it's passed on. If a row arrives before then, a fling that would have reached the old end may fall short of the new one, and the chat doesn't follow. The reader then has to scroll the rest of the way.

### Bad input

- The library trusts your clock. A lift, a turn or a frame that's stamped far ahead can keep the frames going until then, so take all times from one steady clock.
- The process aborts if memory runs out, or if you pass a number that isn't one of an enum's constants.

## What's proved

The compiler proves these rules for every input, and none is left to a check at run time. Their exact wording is in the claims in momentum.stet and src/.

- **You keep your place.** When other items are inserted, removed or resized, the first visible item stays on exactly the same pixel. It does when it's resized too, unless it shrinks out of view. An edit changes no other area.
- **A gesture keeps its direction.** Once it's locked to one axis, moving the finger changes nothing along the other, and lifting it throws nothing that way.
- **The content follows the finger.** Once a gesture is locked, its areas share exactly what the finger moves, from the inside out, unless none of them scrolls or one is pulled by 2^50 pixels.
- **A tap stops nothing.** A landing finger may be a tap exactly when no other is down, and nothing under it is moving other than by following alone.
- **Motion ends somewhere sensible.** An area that was flung, dragged or wheeled stops within bounds, and on a snap point if it has any, unless `jump_to` stops it. One that's easing back from past an edge is still bound for that edge after items are removed.
- **Frames stop.** A frame asks for another exactly when something is moving. If nothing else is moving or steps in, a fling ends within 3.4 seconds, and the wheel's glide within 0.2 seconds of the last turn. Each edit puts either off by at most 0.4 seconds.
- **No fling comes from nowhere.** Only a release starts one, and no edit or mark adds to what it can pass on to a parent.
- **The wheel loses nothing.** Where nothing snaps, the areas that are offered a turn move their goals by exactly its distance, until they reach their ends. Each frame takes an area straight toward its goal, with no stretch or bounce, though that's only tested while some area is being flung.
- **Everything can be read.** Given a viewport above 0, every pixel of an item that snaps shows at some place where the area can rest. So does all of a list that snaps only at starts. A turn of at most a viewport skips none of those pixels.
- **A chat keeps to its end.** A marked area that's bound for its end is bound for the new one after any edit, and no other area starts to follow. No touch, edit, or forward drag, turn or release stops the following while the mark is on. The frames take it straight there, and move no other area for it, though that too is only tested during a fling.
- **A bad call does no harm.** A call is refused exactly when its id, size, index, scale or time is bad, and it then changes nothing. No call panics.

## What's only tested

- How scrolling feels is only tested. That includes a finger's speed, the length of a throw, the curves, the resistance at an edge, and when a flick turns a page.
- So is which way a gesture locks, which area owns it, which finger leads, whether a touch is still a tap when it lifts, and which area keeps the wheel through a run of turns.
- A release is proved to aim at the snap point that's nearest to where it would land, or for a flick at one ahead. It's only tested that the frames take it to that very point, that a parent gets all that's left, and that the frame rate makes no difference.
- It's only tested where the view goes when the item being read is removed, and that an insertion doesn't show in a fling's later frames. So is that `set_items` leaves the offset as `set_item` on each would.
- It's only tested that an area that's easing back skips nothing when items shrink, when its viewport changes, or when it's bound for a snap point and not an edge.
- It's only tested that a chat keeps up with a stream, and that the mark makes no difference once you've scrolled back. A turn back is proved to count from what the chat showed just after an edit has moved its end, but that's only tested after further edits and turns.
- The C interface, and which `momentum_Problem` a refusal gives, are only tested. The times above are measurements.

`stet prove --thorough` checks the proofs, and `stet test --thorough --scripts` runs the tests. Those in tests/ have a file for each subject, and tests/sessions.tests plays random sessions against the slow, plain rules in tests/plain.tests. NOTES.md has the rules that must always hold, and the smaller ones that this page leaves out. The claims cover some of those too, and the rest are only tested.
