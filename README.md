# momentum

This library does the scrolling for a desktop toolkit that's written in C. Your toolkit keeps layout and painting. It tells the library how large its scroll areas and their items are, and forwards touches and turns of the wheel. For each frame, the library says where to paint each area, and whether another frame is needed.

An area coasts after a fling, stretches at its edges and can snap to its items. Motion that one area can't use goes to the area around it. When content changes, the library holds the reader's place, or keeps a chat at its end. It's written in Stet, whose compiler proves many of those rules.

## Fling a list

This program is hosts/c/fling.c.

```c
// Flings a list, and prints its offset at every tenth frame until it rests.
#include <inttypes.h>
#include <stdio.h>
#include <stdlib.h>
#include "momentum.h"

// A result's kind is 0 unless the call was refused.
#define CHECK(result) ((result).kind == 0 ? (void)0 : exit(1))

enum { LIST = 1, FINGER = 0, ROWS = 100 };

int main(void) {
  momentum_Scroller scroller;
  momentum_Scroller_new(&scroller);

  // The list has no parent. It shows 600 pixels of 100 rows, which are each 50 pixels tall.
  momentum_Item rows[ROWS];
  for (int i = 0; i < ROWS; i++) rows[i] = (momentum_Item){.size = 50, .snap = momentum_Snap_free};
  momentum_ItemSlice items = {rows, ROWS};
  momentum_U64OrNone no_parent = {.is_some = false};
  CHECK(momentum_Scroller_add_area(&scroller, LIST, no_parent, momentum_Axes_vertical));
  CHECK(momentum_Scroller_set_viewport(&scroller, LIST, momentum_Axis_vertical, 600));
  CHECK(momentum_Scroller_insert_items(&scroller, LIST, momentum_Axis_vertical, 0, items));

  // A finger lands, moves up by 10 pixels every 10 ms, and lifts. Times are in microseconds.
  int64_t now = 0;
  momentum_Point point = {.x = 150, .y = 400};
  CHECK(momentum_Scroller_touch_down(&scroller, FINGER, LIST, now, &point));
  for (int i = 0; i < 10; i++) {
    point.y -= 10;
    CHECK(momentum_Scroller_touch_move(&scroller, FINGER, now += 10000, &point));
  }
  CHECK(momentum_Scroller_touch_up(&scroller, FINGER, now));

  // Frames come 16 ms apart, for as long as the library asks for another.
  bool needs_another = true;
  for (int count = 1; needs_another; count++) {
    momentum_FrameOrProblem frame = momentum_Scroller_frame(&scroller, now += 16000);
    CHECK(frame);
    needs_another = frame.ok.needs_another;
    int64_t offset = frame.ok.offsets.data[0].y;
    if (count % 10 == 0 || !needs_another) printf("frame %d: offset %" PRId64 "\n", count, offset);
    momentum_drop_Frame(&frame.ok);
  }

  momentum_drop_Scroller(&scroller);
}
```

Build the library and run the program from this folder. The first build takes a few minutes, because it checks the proofs.

```sh
stet release momentum.stet --lib c -o dist/c
cc -O2 -Idist/c hosts/c/fling.c dist/c/libmomentum.a -lm -o dist/fling
dist/fling
```

The program prints this. The finger drags the list by 92 pixels, and it then coasts for another 333.

```text
frame 10: offset 228
frame 20: offset 321
frame 30: offset 379
frame 40: offset 410
frame 50: offset 423
frame 54: offset 425
```

dist/c/momentum.h describes every call. hosts/c/demo.c builds in the same way, and is a small toolkit with nested areas, the wheel and a chat.

## Use it in a toolkit

Make one `momentum_Scroller` for each window, and use it from one thread at a time. Each name below begins with `momentum_Scroller_`.

| When | Call |
|-|-|
| A window opens, or changes screens | `new`, `set_scale`. Free it with `momentum_drop_Scroller` |
| A scroll area comes or goes | `add_area`, with an id of your choice and its parent's, and `remove_area` |
| Layout changes | `set_viewport`, `insert_items`, `remove_items`, `set_item`, `set_items` |
| A scroll bar moves an area | `jump_to` |
| An area is a chat or a log, or stops being one | `set_follows_end` |
| The wheel turns, or an arrow or page key is pressed | `turn_wheel` with the innermost area under the pointer, or for a key the one that has the focus |
| A finger lands, moves or lifts | `touch_down` with the innermost area under it, `touch_move`, `touch_up`, `touch_cancel` |
| You paint | `frame`, and then `momentum_drop_Frame`. Between frames, `offset` |

- Lengths are whole device pixels, and points are in the window's coordinates. Times are microseconds, on one clock for touches, turns and frames.
- Along each axis, an area's content is a list of items, each with a size and a way to snap. Fill a new area in one call or by appending, since an insertion at the top holds the place.
- Ask for a frame after any call that changes something, and keep asking while `needs_another` is true. Paint each area's content at (-x, -y).
- A touch's result says which area owns the gesture, and whether it may still be a tap. One that stops any motion can't be, but one that only pauses a chat's following can.
- Use `turn_wheel` for arrow and page keys too, with a line's or a viewport's distance. A distance is positive toward the end. The call returns the innermost area that took any of it, or none, and you may then use the event yourself.
- If you recognize a pinch, call `touch_cancel`. Otherwise the last finger to lift flings.
- A call with a bad id, size, index or time returns a `momentum_Problem`, and changes nothing.

A frame takes about 0.02 ms for 1,000 areas, however many items they have. With a million snapping rows, a release or a turn takes under 0.1 ms. Appending them all takes about 50 ms, and so does resizing them all by one `set_items`.

### Snapping

Each item is free, or snaps at its start, center or end. If any item along an axis snaps, the area rests only on *snap points*. Those are its two ends, each offset where such an item lines up with the viewport, and each offset where one section fills the viewport. A *section* is an item that snaps, with the free items that follow it. The free items before the first that snaps are a section too.

### A chat or a log

Add the area, set its viewport and fill it with the history. Then jump to its end, and mark it:

    momentum_Scroller_jump_to(&scroller, CHAT, momentum_Axis_vertical, INT64_MAX);
    momentum_Scroller_set_follows_end(&scroller, CHAT, momentum_Axis_vertical, true);

Areas start unmarked. The mark moves nothing by itself, so without the jump, a long history stays at its top. An empty chat needs no jump. After that, report changes as for any area, and ask for a frame after each:

- Append a new message with `insert_items`, and grow a reply with `set_item`.
- Call `set_viewport` as the keyboard opens and closes.
- Insert older messages at index 0, which holds the reader's place.

While the chat is at its end, or on its way there, the frames take it to each new end. That's called *following*. A touch only pauses it and may be a tap, and no forward drag, flick or turn stops it. Scrolling back does stop it, and returning to the end resumes it, so mark the chat only once. For a button that shows the newest message, jump to `INT64_MAX` again.

## Limits

### Sizes and speed

- Content can be 2^40 pixels long, and a viewport 2^24.
- Calling `set_item` on every row is quick only in order, when a million rows take about 50 ms. Working outward from the view took 2.6 seconds for just 100,000 rows, and hiding rows one by one is as slow. Even in order, a million take up to a second if the area is flung, gliding or held, and longer if thousands of rows fit in a viewport. One call of `set_items` avoids all of these.
- Inserting a row at the top of a million takes about 0.5 ms, and removing a long log's first row costs about as much. Insert and trim in batches.
- Removing areas one by one is quadratic, and took 3 seconds for 10,000. Where you can, remove the area around them, which takes them all at once.

### Snapping and flings

- Free items in a short section that snaps at a center or an end may never show at rest. If they have to be read, make the list's items snap only at their starts.
- A pager with gaps between its pages can rest partway into a gap. Count one gap in its viewport, and it rests only on whole pages.
- A list that's bouncing still springs back to the old edge when rows load beyond it. Load them before it gets there, or stop the bounce by calling `jump_to` with the offset that it has once they're in.
- A fling into a parent that an edit has just displaced may rest a few pixels apart at different frame rates. Where a fling rests may also depend on the frame rate if it reaches a parent whose own fling is bound for an edge. There's no way around either.

### The wheel and keys

- Any turn moves a snapping list by at least one snap point. If a wheel reports parts of a notch, add them up and send whole notches.
- A held arrow key stays with the outer area, even once it's reversed and the inner one has room. The inner one gets it again after a pause of over 500 ms.

### Chats and logs

- A reader at the top of a log that's trimmed as it grows sees a gap. If a trim leaves the offset below 0, close the gap by calling `jump_to` with 0.
- A chat whose rows are all removed and inserted again goes to its end, even if the reader had scrolled back, because it was at its end while it was empty. Give the rows again by one `set_items`, which keeps the place.
- A marked pager can turn to its last page when the window is resized, because a wider viewport puts it at its end until its pages grow too. Take the mark off before `set_viewport` and `set_items`, and put it back after them.
- A chat that has just outgrown its viewport is still at 0, so a turn back goes to the page around it, and the chat runs on to its end. Once the frames have moved it, a turn back stops it.
- A fling in an inner area doesn't count toward where the chat around it would rest, until it's passed on. If a row arrives before then, a fling that would have reached the old end may fall short of the new one, and the chat doesn't follow. The reader then has to scroll the rest of the way.

### Bad input

- The library trusts your clock. A lift, a turn or a frame that's stamped far ahead can keep the frames going until then, so take all times from one steady clock.
- The process aborts if memory runs out, or if you pass a number that isn't one of an enum's constants.

## What's proved

These are claims on the calls that C makes, in momentum.stet, two lemmas in src/layout.stet and one in src/track.stet. Each rule says where its proof stops, and two limits are shared:

- Time limits count from the times that you pass. A lift, a turn or a frame that's stamped far ahead can keep the frames going until then, and a turn that's up to 500 ms before the last one counts as at that one's time.
- "Without a fling" means that no area in the window is being flung along that axis. While one is, those rules are only tested.

A gesture's *owner* is the area that it scrolls first. A *glide* is the motion that the wheel starts, and its *goal* is where it will stop. An area is *bound for* the place where it would rest if it were left alone. *Snap points* are as above, so where nothing snaps, every offset within bounds is one.

- **The reader's place.** An insertion leaves the first visible item on exactly the same pixel, even during a drag or a fling. So does removing or changing other items, or resizing that one, alone or with many others, unless it shrinks out of view. If the area was at rest and its content filled the viewport, an insertion above that item leaves it at rest, even under a finger. Otherwise, later frames may move it.
  - Only tested: where the view goes when that item is removed or leaves the view, and that an insertion doesn't show in a fling's later frames.
- **Easing back.** An area that's past an edge, and is easing or bouncing back to it, is still bound for that edge after any `remove_items`.
  - Only tested: the same for items that shrink and for a viewport that goes to 0 and back, and that a removal never sends an area that's easing to a snap point past the row that it was bound for.
- **Edits and offsets.** New items take up the sizes that were given, and all the others keep their sizes and their ways to snap. An edit changes no other area, and touches, turns and frames change no content. `offset` and `frame` return the offsets that these claims are about.
- **Direction.** Once a gesture is locked, no call changes the lock until the last finger lifts or it's canceled. The areas under the first finger stay held until then, and no frame moves a held area. Along the other axis, moving a finger changes nothing, and lifting it throws nothing. There, a lift sets off only an area that the touch caught moving, or that an edit has since displaced or left behind its end. If nothing is moving along an axis, a frame changes nothing along it.
  - Only tested: which lock and which owner a gesture gets.
- **Taps.** A landing finger may be a tap exactly when no other is down, and neither its area nor one around it is moving, other than by just following its end.
  - Only tested: that it still may be when it lifts, if it has stayed within 8 points.
- **Sharing a drag.** Once a gesture is locked, the owner and the areas around it take exactly what the leading finger moves, unless none of them scrolls or one is pulled by 2^50 pixels. No area goes against the finger or further than it. Any stretch is undone first, then they scroll from the inside out, and only then does the outermost that scrolls stretch. If a finger lands on a stretch, or an edit leaves a held area further out of bounds, dragging straight back undoes that stretch pixel for pixel.
  - Only tested: how much of a finger's own pull past an edge shows, the way back after pulling further, adding up the first 8 points, and which finger leads after another lifts.
- **A release.** The owner is thrown by the last finger's speed, at the screen's scale. If the throw would pass its end, it coasts there. Otherwise it heads for the snap point that's nearest to where it would land, or the smaller of two that tie. A flick may take the nearest one ahead instead. An area that's following its end still goes there, if a forward throw would fall short.
  - Only tested: working out the speed, the throw's length and whether it's a flick, and that the frames then take the fling to that very point, or on to the parent.
- **What a fling passes on.** A release gives the owner at most the finger's throw to pass on, and no edit or mark adds to what's left of that. No frame leaves any area with more to pass on than the largest fling along that axis had.
  - Only tested: that the distance that an area has itself covered is taken off first, and that all of the rest still gets to the parent.
- **Sharing a turn.** A turn moves the goals of the areas that it's offered to, from the inside out, and changes no offset and no other goal. In a run of turns, it's offered only to the area that has the wheel and those around it. The innermost with room always moves, to the furthest snap point within the distance or else the next one ahead, and it's the one returned. Where nothing snaps, the areas take exactly its distance between them, unless they all reach their ends. One that's following counts as at its end. Once an edit has moved the end that a marked area is bound for, a turn back counts from the offset that it last showed, so one that it takes never leaves it going forward. A turn of 0, or one while a finger is down, changes nothing.
  - Only tested: which area gets the wheel for a run, which snap point an outer area picks for what's left over, and that a turn back still counts from there after further edits, forward turns, or frames with a fling.
- **A turn that's stamped too early.** A turn that's over 500 ms before the last one starts afresh, and every glide that was waiting for a later time rests within 0.2 seconds of it. No other turn changes an area that it isn't offered to.
- **A glide.** Each goal that a turn sets is within bounds, and on a snap point if there are any. If nothing else is moving or steps in, the frames stop within 0.2 seconds of the last turn. Without a fling, each frame keeps the goal, and shows the area between the last frame and that goal, so it never stretches or bounces. After an edit, a glide goes as near as the snap points allow to the distance that it had left, unless it's taking a marked area to its end.
  - Only tested: that it keeps moving while the wheel turns, and that a child's fling bounces off it.
- **Following the end.** A marked area that's bound for its end is bound for the new one after any edit, whether it's at rest, moving or under a finger. If it was at rest and nothing else is moving or steps in, it arrives within 0.4 seconds of the next frame. Without a fling, no frame changes where an area is bound, and one that's following goes straight there and moves no other.
  - Only tested: keeping up with a stream, and that a fling that's bound for the end rests there. That following never moves another area isn't proved for such a fling.
- **Who follows.** Areas start unmarked, and only `set_follows_end` changes a mark, which moves nothing. Only a marked area that's bound for its end starts to follow. A touch only pauses the following, and a drag that moves the area back stops it. No edit, forward drag, forward turn or forward release stops it while the mark is on.
  - Only tested: that an edit never takes any other area to its end in some other way, such as by lengthening its fling. So it's only tested that the mark makes no difference once you've scrolled back. It's also only tested that an area goes on following through the frames of a forward fling, whether that's its own or an inner area's.
- **No fling from nowhere.** Only a release starts a fling, and no edit turns an area that's easing or bouncing back into one. Without a fling, no area sets another off.
- **Rest.** An area that was flung, dragged or wheeled stops within bounds, and on a snap point if it has any, whatever touches, turns and edits come first. Only `jump_to` can stop it elsewhere. When no finger is down and no frame is needed, every area is still and within bounds.
- **Nothing is hidden.** Given a viewport above 0, every pixel of an item that snaps shows at some place where the area can rest. So does every pixel of a list whose snapping items all snap at their starts. In other lists, some free items may never show at rest. A turn of at most a viewport skips no pixel that shows at any place where the area can rest.
- **Frames stop.** What a release sets moving ends within 3.4 seconds, with all that it passes to parents, unless a later touch, turn or edit steps in. Each edit puts that off by at most 0.4 seconds. An area that an edit displaces is back within 0.4 seconds of the next frame, unless it takes over a fling. A frame asks for another exactly when something is moving.
- **Bad calls.** A call is refused exactly when its id, size, index, scale or time is bad. A refused call changes nothing, no call panics, and `touch_move` and `frame` always return. The process does still abort if memory runs out, or if C passes a number that isn't one of an enum's constants.
  - Only tested: which `Problem` a refusal gives.

No rule is left to a check at run time.

## What's only tested

Besides what's named above:

- How it feels: the curves, the bounce, and when a flick turns a page.
- That a fling rests in the same place at any frame rate. It may not if it reaches a parent whose own fling is bound for an edge.
- That an area whose content fits doesn't bounce.
- That `set_items` leaves the offset as `set_item` on each would, that a fling keeps going through it, and how long it takes.
- The C interface itself, by hosts/c/tests.c.

tests/sessions.tests plays random touches, turns, frames and edits, with up to three fingers, several scales, and areas that come and go. It checks each lock, owner and dragged pixel, and each turn's goals when there's no fling, against the plain rules in tests/plain.tests, where an area rests when it's let go, and where a fling ends when nothing snaps. It also marks areas at random, and compares each edit with an unmarked twin's, and with where a copy rests when it's left alone. NOTES.md has the rules that must always hold, and the smaller ones.
