# momentum

Scrolling with momentum, as a library for a toolkit that's written in C. The toolkit keeps layout and painting, and forwards touches, turns of the wheel and content sizes. The library turns those into coasting, gliding, edge stretch and snapping across nested scroll areas, and holds the reader's place when content changes, or keeps a chat at its end.

## Build it

    stet release momentum.stet --lib c -o dist/c
    cc -O2 -Idist/c hosts/c/demo.c dist/c/libmomentum.a -lm -o dist/demo
    dist/demo

The demo is a small toolkit that draws some gestures, turns of the wheel and a chat as text. Start from its code. dist/c/momentum.h describes every call, and `test/hosts.sh` runs the C tests.

## Use it

Make one `momentum_Scroller` for each window, and use it from one thread at a time. Each name below begins with `momentum_Scroller_`.

| When | Call |
|-|-|
| A window opens, or changes screens | `new`, `set_scale`. Free it with `momentum_drop_Scroller` |
| A scroll area comes or goes | `add_area`, with an id of your choice and its parent's, and `remove_area` |
| Layout changes | `set_viewport`, `insert_items`, `remove_items`, `set_item`, `set_items` |
| A scroll bar moves an area | `jump_to` |
| An area is a chat or a log, or stops being one | `set_follows_end` |
| The wheel turns, or an arrow or page key is pressed | `turn_wheel` with the innermost area under the pointer, or for a key the one that has the focus |
| A finger lands, moves or lifts | `touch_down` with the innermost area under it, `touch_move`, `touch_up`, `touch_cancel` |
| You paint | `frame`, and then `momentum_drop_Frame`. Between frames, `offset` |

- Lengths are whole device pixels, and points are in the window's coordinates. Times are microseconds, on one clock for touches, turns and frames.
- Along each axis, an area's content is a list of items, each with a size and a way to snap. Fill a new area in one call or by appending, since an insertion at the top holds the place.
- Ask for a frame after any call that changes something, and keep asking while `needs_another` is true. Paint each area's content at (-x, -y).
- A touch's result says which area owns the gesture, and whether it may still be a tap.
- Use `turn_wheel` for arrow and page keys too, with a line's or a viewport's distance. A distance is positive toward the end. The call returns the innermost area that took any of it, or none, and you may then use the event yourself.
- Send whole notches, since any turn moves a snapping list by a snap point. If a wheel reports parts of a notch, add them up first.
- If you recognize a pinch, call `touch_cancel`. Otherwise the last finger to lift flings.
- A call with a bad id, size, index or time returns a `momentum_Problem`. Content can be 2^40 pixels long, and a viewport 2^24.

Along an axis where any item snaps, an area rests only on snap points: wherever such an item lines up with the viewport, the area's two ends, and every offset at which one section fills the viewport. A section is an item that snaps, of any size, with the free items that follow it. The free items before the first that snaps are a section too. That has two limits:

- Free items in a short section that snaps at a center or an end may still be passed over.
- A pager with gaps between its pages should count one gap in its viewport, to rest only on whole pages.

A frame takes about 0.02 ms for 1,000 areas, however many items they have. Choosing where to rest scans only the items within a few viewports, so with a million snapping rows, a release or a turn takes under 0.1 ms. An insertion at the top of those takes about 0.5 ms, so insert in batches. Appending or resizing them all takes about 50 ms, whether that's by one `set_items` or one by one. One by one takes up to a second if the area is flung, gliding or held, and longer if thousands of rows fit in a viewport.

### A chat or a log

Add the area, set its viewport and fill it with the history. Then jump to its end, and mark it:

    momentum_Scroller_jump_to(&scroller, CHAT, momentum_Axis_vertical, INT64_MAX);
    momentum_Scroller_set_follows_end(&scroller, CHAT, momentum_Axis_vertical, true);

The mark moves nothing by itself, so without the jump, a long history stays at its top. An empty chat needs no jump. After that, report changes as for any area, and ask for a frame after each:

- Append a new message with `insert_items`, and grow a reply with `set_item`.
- Call `set_viewport` as the keyboard opens and closes.
- Insert older messages at index 0, which holds the reader's place.

While the chat is at its end, or on its way there, the frames take it to each new end. Scrolling back stops that, and returning to the end resumes it, so mark it only once. For a button that shows the newest message, jump to `INT64_MAX` again.

## What's proved

These are claims on the calls that C makes, in momentum.stet, two lemmas in src/layout.stet and one in src/track.stet. Each says where its proof stops.

- **The reader's place.** An insertion leaves the first visible item on exactly the same pixel, even during a drag or a fling. So does removing or changing other items, or resizing that one, alone or with many others, unless it shrinks out of view. If the area was at rest and its content filled the viewport, an insertion above that item leaves it at rest, even under a finger. Where the view goes when the item itself is removed or leaves the view is only tested, and so is that an insertion doesn't show in a fling's later frames.
- **Edits and offsets.** New items take up the sizes that were given, and all the others keep their sizes and their ways to snap. An edit changes no other area, and touches, turns and frames change no content. `offset` and `frame` return the offsets that these claims are about.
- **Direction.** Once a gesture is locked, no call changes the lock until the last finger lifts or it's canceled. Moving a finger changes nothing along the other axis. The areas under the first finger stay held until then, and no frame moves a held area. Lifting throws nothing along the other axis, and sets off only an area that the touch caught moving, or that an edit displaced or left behind its end meanwhile. If nothing is moving along an axis, a frame changes nothing along it. Which lock and which owner a gesture gets is only tested.
- **Sharing a drag.** Once a gesture is locked, the owner and the areas around it take exactly what the leading finger moves, unless none of them scrolls or one is pulled by 2^50 pixels. No area goes against the finger or further than it. Any stretch is undone first, then they scroll from the inside out, and only then does the outermost that scrolls stretch. If a finger lands on a stretch, or an edit leaves a held area further out of bounds, dragging straight back undoes that stretch pixel for pixel. How much of a finger's own pull past an edge shows is only tested. So are the way back after pulling further, adding up the first 8 points, and which finger leads after another lifts.
- **A release.** The owner gets the throw that the last finger's speed is worth at the screen's scale. It heads for the resting point that's nearest to where it would land (the smaller of two that tie), or for a flick maybe the nearest one ahead, or else coasts on to its end. One that's following its end goes there, if the throw would leave it on the way. Working out the speed, the throw's length and whether it's a flick is only tested. So is following the fling through its frames, to that very point or on to the parent.
- **Sharing a turn.** A turn moves the goals of the areas that it's offered to, from the inside out, and changes no offset and no other goal. It changes no other area at all, unless it's over 500 ms before the last turn. Then it starts afresh, and every glide that was waiting for a later time rests within 0.2 seconds of this one. Where nothing snaps, the areas take exactly its distance between them, unless they all reach their ends, and one that's following counts as there. The innermost with room always moves, to the furthest resting point within the distance or else the next one ahead, and it's the one returned. A turn of 0, or one while a finger is down, changes nothing. Within a run, a turn is offered from the owner outward. Which area becomes the owner is only tested, and so is which resting point an outer area that snaps picks for what's left over.
- **A glide.** Each goal that a turn sets is within bounds, and on a snap point if there are any. If nothing else is moving or steps in, the frames stop within 0.2 seconds of the last turn. Unless a fling is under way along its axis, a frame keeps a glide's goal, and shows it between the last frame and that goal, so it never stretches or bounces. After an edit, it's bound for the resting point that's nearest to the distance that it had left, unless it's taking a marked area to its end. That it keeps moving while the wheel turns is only tested, and so is that a child's fling bounces off it.
- **Following the end.** A marked area that's bound for its end is bound for the new one after any edit, whether it's at rest, moving or under a finger. Unless a fling is under way along its axis, no frame changes where an area is bound, and one that's following goes straight there and moves no other. If it was at rest and nothing else is moving or steps in, it arrives within 0.4 seconds of the next frame. A touch only pauses the following, a drag forward keeps it, and a drag back stops it. Only a marked area that's bound for its end ever starts to follow. Areas start unmarked, and only `set_follows_end` changes a mark, which moves nothing. Following while a fling is under way is only tested, and so is that such a fling ends where it was bound. So are keeping up with a stream, that a forward turn doesn't stop the following, and that the mark makes no difference at all to an area that's short of its end.
- **No fling from nowhere.** Only a release starts a fling, and no edit turns an area that's easing or bouncing back into one. Unless a fling is under way along an axis, no area sets another off along it.
- **Rest.** An area that was flung, dragged or wheeled stops within bounds, and on a snap point if it has any, whatever touches, turns and edits come first. Only `jump_to` can stop it elsewhere. When no finger is down and no frame is needed, every area is still and within bounds.
- **Nothing is hidden.** Given a viewport above 0, every pixel of an item that snaps shows at some place where the area can rest. So does every pixel of a list whose snapping items all snap at their starts. A turn of at most a viewport skips no pixel that shows at any such place.
- **Frames stop.** What a release sets moving ends within 3.4 seconds, with all that it passes to parents, unless a later touch, turn or edit steps in. An edit puts that off by at most 0.4 seconds, and an area that it displaces is back within 0.4 seconds of the next frame, unless it takes over a fling. A frame asks for another exactly when something is moving.
- **Bad calls.** A call is refused exactly when its id, size, index, scale or time is bad. A refused call changes nothing, no call panics, and `touch_move` and `frame` always return. Which `Problem` a refusal gives is only tested. The process does still abort if memory runs out, or if C passes a number that isn't one of an enum's constants.

No rule is left to a check at run time.

## What's only tested

Besides what's named above:

- How it feels: the curves, the bounce, and when a flick turns a page.
- That a fling rests in the same place at any frame rate. It may not if it reaches a parent whose own fling is bound for an edge.
- That an area whose content fits doesn't bounce.
- That `set_items` leaves the offset as `set_item` on each would, that a fling keeps going through it, and how long it takes.
- The C interface itself, by hosts/c/tests.c.

tests/sessions.tests plays random touches, turns, frames and edits, with up to three fingers, several scales, and areas that come and go. It checks each lock, owner and dragged pixel, and each turn's goals when there's no fling, against the plain rules in tests/plain.tests, where an area rests when it's let go, and where a fling ends when nothing snaps. It also marks areas at random, and compares each edit with an unmarked twin's, and with where a copy rests when it's left alone. NOTES.md has the rules that must always hold, and the smaller ones.
