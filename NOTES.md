# Notes

## Rules that must always hold
1. **I keep my place.** The item that I'm reading stays on exactly the same pixel when content is inserted above it, and when many items are resized at once, unless it shrinks out of view.
2. **Scrolling one way never moves anything the other way,** once the gesture is locked.
3. **Motion ends somewhere sensible.** What a fling or the wheel moves rests within bounds, and on a snap point if there are any. The wheel never stretches or bounces an area on the way.
4. **Frames stop.** Every fling ends, and when the library says that no frame is needed, nothing is moving.
5. **The content follows my finger.** Motion that a list can't use goes to the list around it, and none is lost or used twice. A fling never passes on more than my finger threw, whatever is edited or marked meanwhile.
6. **The wheel loses nothing.** Where nothing snaps, the areas that are offered my turns take exactly what I turn until they reach their ends, however fast I turn and at any frame rate. But once an edit has sent an area on to its new end, a turn back counts from what it last showed.
7. **I can read all of it.** Given a viewport above 0, every pixel of an item that snaps, and of any list whose snapping items all snap at their starts, shows at some place where the area can rest. Wheeling by at most a viewport at a time, and resting after each turn, skips no pixel that shows at any such place.
8. **Nothing is skipped.** An area that's only easing or bouncing back never scrolls on past content because what it showed was removed.
9. **A chat keeps to its end.** A marked area that's at its end, and that I leave alone, rests at its end whatever changes. Once it's following, it goes on until I scroll back, jump short of its end or take the mark off. Following never goes past the end, and never moves another area.
10. **I can scroll back.** If I've scrolled back, even by a pixel, the mark makes no difference, and an unmarked area never starts to follow. A turn back that a chat takes never leaves it going forward.
11. **A bad call does no harm.** It's refused, it changes nothing, and it doesn't crash the toolkit. But passing one of an enum's constants is the caller's duty, as passing a good pointer is.

## Other rules
Distances and speeds here are in points, which are pixels at a scale of 100%.

### Touches
- A gesture locks once it has gone more than 8 points, and those 8 don't scroll. It locks to the axis that it has gone furthest along. If the scale shrinks before then, what's already beyond the new 8 doesn't scroll either.
- A gesture that's nearer a diagonal than 2 to 1 goes both ways if the innermost scrolling area can. If only its lesser axis has anything to scroll, it takes that one.
- A gesture's owner is the innermost area with room to go its first way, or else the innermost that scrolls along that axis. Areas inside the owner don't move. If an area is removed during a gesture, those around it carry on.
- A first finger stops the area under it and those around it, even in a fling or a glide. A later finger stops nothing more, and is never a tap.
- A window has one gesture at a time. The newest finger leads it, and the last to lift flings at its own speed even if it never led, since two fingers that swipe together must fling whichever lifts last.
- If a finger stops a sideways fling and then scrolls down, the sideways area stays put until the finger lifts, and then settles on a snap point.
- A move or a frame with an earlier time than the last one for that finger or fling counts as at the same time. A fling starts at the time that its lift gives, so if that's before the finger's last move, its first frame skips ahead.

### Stretching
- A drag first undoes any stretch, then scrolls from the owner outward, and then stretches the outermost area that scrolls. A stretch never exceeds the viewport.
- A stretch that a finger lands on is undone pixel for pixel, whatever made it. So is all that shows once an edit has left a held area further out of bounds. Dragging further out resists, and that part retraces as it came. An edit that doesn't change the stretch loses none of the finger's pull.
- An area whose content fits its viewport doesn't scroll or stretch. But one that shrinks to fit under a finger, or is caught easing back after that, can be dragged back, and until then it counts as scrolling when the gesture locks.

### Flings
- Release speed comes from the last 70 ms of movement, and nothing before a pause of over 50 ms counts. There's no fling below 50 points a second. The top speed is 8,000.
- A fling picks the snap point that's nearest to where it would have stopped, or the smaller of two that tie. From about 300 points a second along that axis, it picks one ahead, unless that's over a viewport beyond where it would have stopped.
- A fling passes to the parent at the area's end, and the outermost area bounces. If a finger, the wheel or another fling has the parent, the child bounces.
- An area uses up the finger's own throw first, so if an edit then takes its room away, the parent gets at most what's left of that. Distance that snapping or following adds is never passed on.
- An area that's only easing or bouncing back passes nothing to its parent, however it's edited meanwhile.

### Edits and jumps
- The item being read is the first one that shows at all. Content that's inserted between two visible items pushes the later one along.
- If that item is resized, its start stays put. If it's removed or shrinks out of view, the next visible item stays put. If none is left, what followed them is shown.
- If holding the place leaves the area out of bounds, the next frames ease it back.
- An area that's easing or bouncing back to an edge rests at that edge if content is removed or shrinks, even all that it shows. One that's easing to a snap point goes no further than the content that it was bound for, or what followed that. A fling that's too weak to undo a stretch counts as easing back.
- A change of viewport, even to 0, leaves such an area bound for the same content, unless it's following its end. One that was returning to its start rests there, and one that was returning to its end does if the viewport is then put back.
- An area at rest, unless it's following its end, snaps again when its viewport or something in view changes size, but not for a change out of view, a tap or `jump_to`.
- `set_items` leaves the content and the offset as `set_item` would, called on each from first to last, and a drag or a fling carries on. Rule 1 wins in the one case where they differ: the area is stretched at its start, and several empty items before the one being read grow.
- `set_items` is one edit. Only the length that the content ends up with can be too long, and an empty list at any index from 0 to the count changes nothing.
- `jump_to` ends a fling or a glide where it says, even between snap points. But an area that a finger has dragged or caught snaps when the finger lifts.

### The wheel
- An area's goal is where the wheel is still taking it, or else the offset that it last showed, brought within bounds. A turn moves the goal by pixels, at any scale, and only frames move the offset. The area keeps moving while the turns keep coming.
- A turn is offered to the areas from the inside out, passing over those that don't scroll along its axis. Only what goes beyond an area's end is left for the next, and what none can use is dropped.
- The goal goes to the furthest snap point ahead that's within the distance. If there's none, it goes to the next one ahead, unless an inner area took part of this turn.
- An area takes a turn only if its goal moves, and it then drops its fling, bounce or easing. Other areas carry on, even a pager that was offered too little to turn a page.
- The wheel's owner is the outermost area whose goal the last turn moved. The next turn starts at the owner, if it's along the same axis, at most 500 ms later, and over the owner or an area inside it. If no area takes such a turn, the owner stays and the 500 ms start again.
- Any other turn starts afresh, and leaves no owner if no area takes it. Removing the owner also ends its run, but a touch or a jump doesn't.
- A time up to 500 ms before the last turn's counts as the same time, for the glide as well as the run. A turn that's earlier than that starts afresh, and glides from its own time. So does every glide in the window that was waiting for a later time, even if its area takes none of this turn.
- A turn of 0, or one while any finger is down, changes nothing, returns none and doesn't count as the last turn.
- After an edit, a glide that isn't taking a marked area to its end aims for the distance that it had left, and rests as near to there as the bounds and snap points allow. If it can't go just that far, its 0.2 seconds start again. It passes nothing on.

### Following the end
- Marking an area, or taking the mark off, changes only how it takes later edits, so one that's already on its way finishes the trip. One that's waiting under a finger does too, unless another edit comes first.
- An area is at its end if, left alone, it would rest there. That includes one whose content fits, and one that's flung, gliding or easing there. Under a finger, it's where it would rest if the finger lifted without a fling, so a pager that would snap back to its last page counts.
- Reaching a new end takes 0.2 seconds from the next frame if the area was at rest, and otherwise from the last frame, so it keeps up with a stream. Under a finger, it waits until the finger lifts.
- A fling or a glide that's bound for the end goes on to the new one in the time that it had left. If it has under 0.1 seconds left, or is already past the new end, following takes over. A fling that can reach the new end by itself keeps its pace, and passes on what's left.
- If that fling or glide came from further back, the area isn't following yet. A finger stops it, and that touch isn't a tap.
- A marked area that's flung forward while it's following, or from its very end, counts as following. A touch stops that fling, so it isn't a tap, but the area follows when the finger lifts.
- An area that's following passes a forward turn to the areas around it, as it would at the end. It takes an inner area's fling, which doesn't bounce, unless it has a fling of its own.
- Once an edit has sent an area on to a new end, whether that's further or nearer, a turn back counts from the offset that it last showed, whatever was carrying it there. That lasts until it rests or goes back, even if the mark comes off. An edit that's wholly above the view sends it nowhere new, so turns add up.
