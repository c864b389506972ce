# momentum

Scrolling with momentum, as a library for a toolkit that's written in C. The toolkit keeps layout and painting, and forwards touches and content sizes. The library turns those into coasting, edge stretch and snapping across nested scroll areas, and holds the reader's place when content changes.

## Build it

    stet release momentum.stet --lib c -o dist/c
    cc -O2 -Idist/c hosts/c/demo.c dist/c/libmomentum.a -lm -o dist/demo
    dist/demo

The demo is a small toolkit that draws three gestures as text. Start from its code. dist/c/momentum.h describes every call, and `test/hosts.sh` runs the C tests.

## Use it

Make one `momentum_Scroller` for each window, and use it from one thread at a time. Each name below begins with `momentum_Scroller_`.

| When | Call |
|-|-|
| A window opens, or changes screens | `new`, `set_scale`. Free it with `momentum_drop_Scroller` |
| A scroll area comes or goes | `add_area`, with an id of your choice and its parent's, and `remove_area` |
| Layout changes | `set_viewport`, `insert_items`, `remove_items`, `set_item` |
| A scroll bar or a key moves an area | `jump_to` |
| A finger lands, moves or lifts | `touch_down` with the innermost area under it, `touch_move`, `touch_up`, `touch_cancel` |
| You paint | `frame`, and then `momentum_drop_Frame`. Between frames, `offset` |

- Lengths are whole device pixels, and points are in the window's coordinates. Times are microseconds, on one clock for touches and frames.
- Along each axis, an area's content is a list of items, each with a size and a way to snap. Fill a new area in one call or by appending, since an insertion at the top holds the place.
- Ask for a frame after any call that changes something, and keep asking while `needs_another` is true. Paint each area's content at (-x, -y).
- A touch's result says which area owns the gesture, and whether it may still be a tap.
- A call with a bad id, size, index or time returns a `momentum_Problem`. Content can be 2^40 pixels long, and a viewport 2^24.

A frame takes about 0.01 ms for 1,000 areas, however many items they have. Choosing where to rest scans an area's items, at a release, at an edge or after an edit. With a million snapping rows, a release takes about 7 ms, and an insertion during a fling 3 ms, so insert in batches.

## What's proved

- **The reader's place.** An insertion leaves the first visible item on exactly the same pixel, even during a drag or a fling. If the area was at rest and its content filled the viewport, an insertion above that item leaves it at rest.
- **Direction.** A gesture's lock never changes as the finger moves. Moving the finger changes nothing along the other axis, and no frame moves an area that a finger holds. Lifting throws nothing along that axis, and sets off only an area that the touch caught moving, or that an edit displaced meanwhile.
- **Rest.** A flung area stops within bounds, and on a snap point if it has any, even if its content changes on the way. Only a new touch or `jump_to` can stop it elsewhere. When no finger is down and no frame is needed, every area is still and within bounds.
- **Frames stop.** What a release sets moving ends within 3.4 seconds, with all that it passes to parents, unless a later touch or edit steps in. A frame asks for another exactly when something is moving.
- **Sharing a drag.** What the areas use of a drag and what's left over add up to the drag.
- **Bad calls.** A refused call changes nothing, and no call panics. The process does still abort if memory runs out, or if C passes a number that isn't one of an enum's constants.

## What's only tested

- How it feels: release speed, the curves, the stretch, and which snap point a fling picks.
- Which area owns a gesture, the order in which areas get its motion, and that a fling's unused distance reaches the parent.
- That items' positions match the sizes that were given, that removing or resizing holds the place, and that an insertion above doesn't show in a fling's later frames.
- That a fling rests in the same place at any frame rate, when it's the only one.

tests/sessions.tests also plays random touches, frames and edits, and checks the rules against plain lists. NOTES.md has the open questions about the spec, and the smaller rules.
